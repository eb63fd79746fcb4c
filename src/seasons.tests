// Runs whole seasons of made-up days, in which the hours, the production times and the policy keep
// changing.
import json
import random { Rng }
import time
import ./model { Displaced, Model, model_of, slots_held, unconfirmed_skip }
import ./offices { Office, Shift }
import ./parties { Application, Book, Party, Reply, Trip }
import ./planner { Intake, Plan, plan }
import ./production { Production, Weekday }
import ./refusals { Refusal }
import ./reports { report }
import ./reserves { Percent, Policy }
import ./samples { applicant, intake_on, jan, office, shift, traveler, travels_on }
import ./slots { ClockTime, Slot }

// Returns the office as it stands on a day. Each date keeps its shifts, but for a rare closure.
fn drawn_office(edit rng: Rng, today: Int, minutes_per_person: u16) -> Office {
  days = List.filled_by(10, ahead => today + ahead)
  closed = if rng.below(8) == 0 { today + rng.below(10) } else { 0 }
  Office {
    shifts: [
      shift(days.filter(day => day % 7 > 1), "09:00", "10:20"),
      shift(days.filter(day => day % 3 == 0), "13:00", "13:30"),
      shift(days.filter(day => day % 2 == 0 and day != closed), "09:00", "09:45", "B"),
    ],
    production: Production {
      standard_days: if rng.below(4) == 0 { 9 } else { 6 },
      express_days: if rng.below(5) == 0 { 3 } else { 1 },
      delivery_days: 1,
      holidays: Set.of([jan(18)]),
    },
    past_urgent: [4, 1, 5, u32(rng.below(9))],
    policy: Policy {
      minutes_per_person: if rng.below(10) == 0 { 10 } else { minutes_per_person },
      cover_percent: 75,
      urgent_days: u16(3 + rng.below(2)),
    },
  }
}

fn drawn_application(edit rng: Rng, id: Str, today: Int) -> Application {
  leaves = today + rng.below(20)
  days_away = if rng.below(4) == 0 { 1 + rng.below(15) } else { 1 }
  Application {
    ..applicant(id, 1 + rng.below(2) * rng.below(4)),
    travel_date: if rng.below(3) == 0 { jan(today + rng.below(18)) } else { none },
    cannot_come: Set.of(List.filled_by(days_away, n => jan(leaves + n))),
    wants_earlier: rng.below(4) > 0,
  }
}

fn drawn_trip(edit rng: Rng, intake: Intake) -> Reply {
  travels_on(time.days_between(jan(0), intake.date) + rng.below(18))
}

fn drawn_reply(edit rng: Rng, party: Party, intake: Intake) -> Reply? {
  roll = rng.below(30)
  if roll == 0 { return :cancel }
  if roll == 1 { return :rebook((try party.appointment).slot.begins()) }
  if roll < 8 and party.appointment is some(held) and held.slot.date == intake.date {
    return :rebook(held.slot.begins())
  }

  if roll > 26 { return drawn_trip(edit rng, intake) }
  named = (try party.offer).slot.begins()
  has_passed = (named.date, named.time) < (intake.date, intake.time)
  if roll < 8 {
    :decline(named)
  } else if roll < 20 and not has_passed {
    :accept(named)
  } else {
    none
  }
}

fn draw_replies(edit rng: Rng, book: Book, edit intake: Intake) {
  for party in book.parties {
    if drawn_reply(edit rng, party, intake) is some(reply) { intake.replies[party.id()] = reply }
    has_begun = party.appointment is some(held)
      and (held.slot.date, held.slot.start) < (intake.date, intake.time)
    is_on_standard = party.application.travel_date is not none and party.service is some(:standard)
    if has_begun and is_on_standard and rng.below(6) == 0 { intake.replies[party.id()] = :expedite }
  }

  for watch in book.watched {
    roll = rng.below(20)
    if roll == 0 { intake.replies[watch.id] = :cancel }
    if roll is 1 | 2 { intake.replies[watch.id] = drawn_trip(edit rng, intake) }
    if roll > 16 and watch.service() is :standard { intake.replies[watch.id] = :expedite }
  }
}

// Checks for harm directly, without the model's view of who should get what.
fn expect_no_harm(planned: Plan, model: Model) {
  held = slots_held(planned.parties)
  for at, slot in held {
    expect model.is_covered(slot)
    for other in held[..at] {
      expect other.date != slot.date
        or other.counter != slot.counter
        or other.end <= slot.start
        or slot.end <= other.start
    }
  }

  for party in planned.parties {
    if party.offer is some(offer) {
      expect party.appointment is some(booked) and offer.slot.date < booked.slot.date
    }
  }

  // Planning again with no news changes nothing, so a lost report can be printed again.
  quiet = Intake { date: planned.now.date, time: planned.now.time }
  expect report(plan(planned.book(), planned.office, quiet)) == report(planned)
}

// By id, the slots that are on offer because their parties were emergencies.
type Offers = Map<Text, Slot>

// However many runs later a party stops being an emergency, and whatever the cause, it can have its
// slot on offer only if anyone could: after today, and with the whole reserve left beside it.
fn expect_held_time_for_emergencies(book: Book, model: Model, edit offers: Offers) {
  older = book.parties.filter_map(party => (party.application.id, try party.offer))
  for party in model.line {
    earlier = offers.swap_remove(party.id())
    offer = party.offer else continue
    if older.has((party.application.id, offer)) and earlier != offer.slot { continue }
    if model.is_emergency(party) {
      offers[party.id()] = offer.slot
    } else {
      expect offer.slot.date > model.intake.date and model.has_whole_reserve(offer.slot.date)
    }
  }
}

// An offer lapses when it begins, so one that's made for today begins no sooner than it has to.
fn expect_time_to_answer(book: Book, planned: Plan, model: Model) {
  older = slots_held(book.parties)
  for slot in planned.parties.filter_map(party => party.offer?.slot) {
    if slot.date != planned.now.date or older.has(slot) { continue }
    for gap in model.gaps(slot.date) {
      expect gap.minutes() < slot.minutes() or gap.end <= slot.end
    }
  }
}

// Routine newcomers make no difference at all to those who applied before them.
fn expect_newcomers_take_nothing(book: Book, intake: Intake, planned: Plan) {
  urgent = intake.applicants.filter(application => planned.is_urgent(Party { application }))
  without = plan(book, planned.office, Intake { ..intake, applicants: urgent })
  in_line = planned.parties.size - intake.applicants.size
  expect planned.parties[..in_line] == without.parties[..in_line]
}

// Sending the travel date that a party already has is the same as sending nothing.
fn expect_same_dates_change_nothing(book: Book, take intake: Intake, planned: Plan) {
  trips = book.parties.filter_map(
    party => (party.application.id, try party.application.travel_date)
  ) + book.watched.map(watch => (watch.id, watch.travel_date))
  for (id, travel_date) in trips {
    if travel_date >= intake.date and not intake.replies.has(id) {
      intake.replies[id] = :travel(Trip { travel_date })
    }
  }

  expect plan(book, planned.office, intake).book() == planned.book()
}

// Whoever would have had an appointment or an offer that's in time with no days to spare, and is
// urgent, has one.
fn expect_spare_days_strand_nobody(book: Book, intake: Intake, planned: Plan) {
  var hours = planned.office
  hours.policy.spare_days = 0
  without = plan(book, hours, intake)
  for at, party in planned.parties {
    if planned.is_urgent(party) and has_slot_in_time(without.parties[at], hours) {
      expect has_slot_in_time(party, hours)
    }
  }
}

fn has_slot_in_time(party: Party, hours: Office) -> Bool {
  slots_held([party]).any(slot => party.is_in_time(hours.production, slot.date))
}

// Those whose counter has closed agree to rebook, unless it was only their offer's counter.
fn with_rebookings(book: Book, take intake: Intake, displaced: [Text]) -> Intake {
  for party in book.parties {
    if not displaced.has(party.application.id) { continue }
    if intake.replies.get(party.id()) is some(:accept(_)) {
      _ = intake.replies.swap_remove(party.id())
    } else if party.appointment is some(held) {
      intake.replies[party.id()] = :rebook(held.slot.begins())
    }
  }

  intake
}

// Runs the library and the model, and returns the next book. If both refuse the run, the desk
// mends the intake and tries again.
fn compare(book: Book, hours: Office, intake: Intake, edit offers: Offers) -> Book {
  if unconfirmed_skip(book, intake) is some(date) {
    expect plan(book, hours, intake) fails Refusal.skips_appointments(date)
    return compare(book, hours, Intake { ..intake, skip_to: intake.date }, edit offers)
  }

  model = model_of(book, hours, intake) catch Displaced { ids } {
    expect plan(book, hours, intake) fails Refusal.no_counter_for(ids)
    return compare(book, hours, with_rebookings(book, intake, ids), edit offers)
  }

  planned = plan(book, hours, intake)
  desk = report(planned)
  expect planned.parties == model.line
  expect planned.book().parties == model.saved_line()
  expect planned.watched.sorted_by(watch => watch.id[..])
    == model.watched.sorted_by(watch => watch.id[..])
  expect desk.watched == model.watch_list()
  expect desk.not_in_time == model.not_in_time() + model.late_arrivals()
  expect desk.days.map(day => (day.date, day.reserved_minutes))
    == model.dates().map(date => (date, model.reserved_minutes(date)))
  expect desk.days.map(day => day.open_minutes)
    == model.dates().map(date => model.open_minutes(date))
  for entry in desk.appointments {
    party =
      model.line.first_where(other => other.id() == entry.id) else panic("the lines are equal")
    expect entry.arrives is some(arrives)
      and model.outlook(party) == (entry.service, arrives, entry.timing)
  }

  expect_no_harm(planned, model)
  expect_held_time_for_emergencies(book, model, edit offers)
  expect_spare_days_strand_nobody(book, intake, planned)
  expect_time_to_answer(book, planned, model)
  expect_newcomers_take_nothing(book, intake, planned)
  expect_same_dates_change_nothing(book, intake, planned)
  expect json.decode_saved<Book>(json.encode(planned.book())) == planned.book()
  planned.book()
}

test "a season agrees with the model" {
  set_time_limit(120s)
  seed = each(0..24)
  spare_days = u16(each(0, 1 + seed % 3))
  var rng = random.new(u64(seed)), book = Book.empty(), offers = Offers(), today = 4, minute = 0
  for run in 0..30 {
    var intake = Intake { date: jan(today), time: ClockTime { minute } }
    draw_replies(edit rng, book, edit intake)

    for n in 0..rng.below(3 + seed % 6) {
      intake.applicants.push(drawn_application(edit rng, "{run}.{n}", today))
    }

    var hours = drawn_office(edit rng, today, if seed % 2 == 0 { 15 } else { 20 })
    hours.policy.spare_days = spare_days
    book = compare(book, hours, intake, edit offers)

    // Some days have a second run, and some have none.
    days_on = if minute == 0 and rng.below(4) == 0 { 0 } else { 1 + rng.below(6) / 5 }
    minute = if days_on == 0 { 9 * 60 + 5 * rng.below(12) } else { 0 }
    today += days_on
  }
}

// Returns shifts that are in no order, may follow one another directly, and leave scraps of time.
fn odd_shifts(edit rng: Rng) -> List<Shift> {
  var shifts: List<Shift> = [shift([20], "22:00", "24:00", "C")]  // Any party fits in this one.
  for counter in ["A", "B"] {
    var opens = 9 * 60
    for _ in 0..rng.below(4) {
      closes = opens + 5 + 5 * rng.below(16)
      shifts.push(Shift {
        counter,
        opens: ClockTime { minute: opens },
        closes: ClockTime { minute: closes },
        dates: Set.of(List.filled_by(6, _ => jan(3 + rng.below(16)))),
      })

      opens = closes + 5 * rng.below(2)
    }
  }

  rng.shuffle(edit shifts)
  shifts
}

fn odd_office(edit rng: Rng, take shifts: List<Shift>) -> Office {
  Office {
    shifts,
    production: Production {
      standard_days: 3,
      express_days: u16(rng.below(4)),
      delivery_days: u16(rng.below(2)),
      weekend: List.filled_by(rng.below(4), _ => Weekday.all[rng.below(7)]),
      holidays: Set.of([jan(4 + rng.below(16))]),
    },
    past_urgent: List.filled_by(1 + rng.below(5), _ => u32(rng.below(8))),
    policy: Policy {
      minutes_per_person: u16(10 + 5 * rng.below(3)),
      cover_percent: 25 * rng.below(5),
      urgent_days: u16(1 + rng.below(9)),
      offer_days: u16(1 + rng.below(4)),
      spare_days: u16(rng.below(4)),
    },
  }
}

test "an odd office agrees with the model" (seed: u64) {
  set_time_limit(120s)
  var rng = random.new(seed), book = Book.empty(), offers = Offers()
  shifts = odd_shifts(edit rng)
  var hours = odd_office(edit rng, shifts)
  for today in 4..16 {
    if rng.below(4) == 0 { hours = odd_office(edit rng, shifts) }
    var intake = Intake { date: jan(today), time: ClockTime { minute: 530 + 5 * rng.below(12) } }
    draw_replies(edit rng, book, edit intake)

    for n in 0..rng.below(5) {
      intake.applicants.push(drawn_application(edit rng, "{today}.{n}", today))
    }

    book = compare(book, hours, intake, edit offers)
  }
}

// There are more emergencies than places, so one often gets what another's move has freed.
test "a rush of emergencies agrees with the model" (seed: u64) {
  set_time_limit(120s)
  var rng = random.new(seed), book = Book.empty(), offers = Offers()
  var hours = office([4, 5, 6, 7, 8, 9], reserve: u32(rng.below(9)))
  hours.shifts.push(shift([5, 7, 8], "09:00", "09:30", "B"))
  hours.production.weekend = [Weekday.all[rng.below(7)]]
  hours.policy = Policy { spare_days: u16(1 + rng.below(3)) }
  for today in 4..6 {
    var intake = intake_on(today)
    for n in 0..rng.below(20) {
      intake.applicants.push(Application {
        ..traveler("{today}.{n}", 9 + rng.below(4), 1 + rng.below(2) * rng.below(3)),
        cannot_come: Set.of(List.filled_by(rng.below(2) * rng.below(5), day => jan(4 + day))),
      })
    }

    book = compare(book, hours, intake, edit offers)
    hours.production.express_days += u16(rng.below(2))
  }
}

// Everyone is booked far ahead, and trips, production, hours and the policy then keep changing, so
// that parties with offers are often no longer emergencies.
test "emergencies that come and go agree with the model" (seed: u64) {
  set_time_limit(120s)
  var rng = random.new(seed), book = Book.empty(), offers = Offers()
  applicants = List.filled_by(6, n => drawn_application(edit rng, "{n}", 3))
  first = intake_on(3, applicants)
  book = compare(book, office([14, 15, 16]), first, edit offers)
  for run in 0..10 {
    today = 4 + run / 3
    var hours = office([4, 5, 6, 7, 8, 14, 15, 16], reserve: u32(2 + rng.below(4)))
    if rng.below(3) == 0 {
      hours.shifts.push(shift([9 + rng.below(5)], "09:00", "09:30", "B"))
    }

    hours.production.express_days = u16(rng.below(4))
    hours.policy = Policy { urgent_days: u16(2 + rng.below(6)), spare_days: u16(rng.below(2)) }

    var intake = Intake { date: jan(today), time: ClockTime { minute: 530 + 10 * (run % 3) } }
    if rng.below(3) == 0 { draw_replies(edit rng, book, edit intake) }
    for party in book.parties {
      if rng.below(5) == 0 { intake.replies[party.id()] = drawn_trip(edit rng, intake) }
    }

    if rng.below(2) == 0 {
      intake.applicants.push(traveler("e{run}", today + 3 + rng.below(4)))
    }

    book = compare(book, hours, intake, edit offers)
  }
}

// Runs 60 days of an office with 20 places a day, which 25 routine applicants a day keep full, and
// returns how many travelers weren't served and how many places were never used.
fn busy_season(cover_percent: Percent) -> (Int, Int) {
  var rng = random.new(7), book = Book.empty(), missed = Set<Text>(), unused = 0
  for today in 1..=60 {
    hours = Office {
      ..office([]),
      shifts: [shift(List.filled_by(21, ahead => today + ahead), "09:00", "14:00")],
      past_urgent: [0, 1, 2, 3, 4, 5, 6],
      policy: Policy { cover_percent, urgent_days: 5 },
    }

    var intake = intake_on(today)
    for n in 0..25 {
      intake.applicants.push(Application { ..applicant("{today}.{n}"), wants_earlier: false })
    }

    for n in 0..rng.below(7) {
      intake.applicants.push(traveler("{today}!{n}", today + 4 + rng.below(5)))
    }

    for party in book.parties {
      if party.offer is some(offer) { intake.replies[party.id()] = :accept(offer.slot.begins()) }
    }

    planned = plan(book, hours, intake)
    desk = report(planned)
    for entry in desk.not_in_time { missed.add(entry.id) }
    if today > 1 { unused += desk.days[0].open_minutes / 15 }
    book = planned.book()
  }

  (missed.size, unused)
}

test "in a full office, the reserve serves the emergencies and wastes little" {
  set_time_limit(120s)
  expect busy_season(0) == (150, 0)
  expect busy_season(90) == (0, 102)  // That's out of 1,180 places.
}
