// A slow, plain version of the planner, written from README.md and NOTES.md. It shares the
// library's data types and none of its logic, and works everything out afresh from the line each
// time.
import time { Date }
import ./offices { Office }
import ./parties { Appointment, Book, Offer, Party, Rebooking, Reply }
import ./planner { Intake }
import ./production { Service }
import ./reports { NotInTime, Reason, Timing, Watched }
import ./slots { ClockTime, Slot, When }
import ./watches { Watch }

pub data Model {
  office: Office,
  intake: Intake,
  line: List<Party>,
  watched: List<Watch> = [],
  awaited: List<Slot> = [],  // Where those that time is saved up for will sit.
}

pub data Displaced { ids: List<Text> }

// Returns the first day whose appointments the intake would skip without the desk's confirmation.
pub fn unconfirmed_skip(book: Book, intake: Intake) -> Date? {
  if intake.skip_to == intake.date { return none }
  last = try book.last_run
  after(last.date, 1)
    .through(after(intake.date, -1))
    .first_where(date => book.parties.any(party => party.appointment?.slot.date == date))
}

// The intake has to be valid. Fails if the shifts leave out a confirmed appointment.
pub fn model_of(book: Book, office: Office, intake: Intake) -> Model {
  var model = Model { office, intake, line: [] }
  for party in book.parties { model.carry(party) }
  for watch in book.watched { model.keep_watch(watch) }
  for application in intake.applicants { model.line.push(Party { application }) }

  lost =
    model.line.filter(party => party.appointment is some(held) and not model.is_covered(held.slot))
  if lost.size > 0 {
    fail Displaced { ids: lost.map(party => party.application.id) }
  }

  carried = copy model.line
  for at in 0..model.line.size { model.serve_emergency(at) }
  for at, was in carried {
    if not model.move_if_tight(at, was) { continue }
    for other in 0..model.line.size { model.serve_emergency(other) }
  }

  for at in 0..model.line.size { model.serve_in_turn(at) }
  model
}

fn Model.carry(edit self, take party: Party) {
  today = @intake.date
  reply: Reply? = @intake.replies.get(party.application.id)
  if reply is some(:cancel) { return }
  if party.appointment is some(held) and @has_begun(held.slot) and party.service is none {
    party.service = @named_service(held.slot.date, party.application.travel_date)
  }

  if reply is some(:travel(trip)) { party.application.travel_date = trip.travel_date }
  if reply is some(:accept(_)) and party.offer is some(offer) {
    party.appointment = Appointment { slot: offer.slot, booked_on: today }
  }

  if reply is some(:decline(named)) { party.application.cannot_come.add(named.date) }
  if reply is some(:rebook(named)) and party.appointment is some(held) {
    if @is_covered(held.slot) and not @has_begun(held.slot) {
      party.application.cannot_come.add(held.slot.date)
    } else {
      party.rebookings.push(Rebooking { named, run: When { date: today, time: @intake.time } })
    }
  }

  if reply is some(:rebook(_)) { party.appointment = none }
  if reply is some(:accept(_) | :decline(_) | :rebook(_)) { party.offer = none }

  if party.appointment is some(held) and held.slot.date < today {
    travel_date = party.application.travel_date else return
    return @keep_watch(Watch {
      id: party.application.id,
      seen: held.slot.date,
      travel_date,
      ordered: @service(party, held.slot),
    })
  }

  if reply is some(:expedite) { party.service = :express }
  if party.application.travel_date is some(travel) and travel < today {
    party.application.travel_date = none
  }

  if party.offer is some(offer) {
    if offer.answer_by < today or @has_begun(offer.slot) {
      party.application.wants_earlier = false
      party.offer = none
    } else if not @is_covered(offer.slot) or not @is_in_time(party, offer.slot.date) {
      party.offer = none
    } else if offer.is_for_emergency and not @is_emergency(party) {
      party.offer = none
    }
  }

  @line.push(party)
}

fn Model.has_begun(self, slot: Slot) -> Bool {
  slot.date < @intake.date or slot.date == @intake.date and slot.start.minute < @intake.time.minute
}

fn Model.keep_watch(edit self, take watch: Watch) {
  if @intake.replies.get(watch.id) is some(:cancel) { return }
  if @intake.replies.get(watch.id) is some(:expedite) { watch.expedited_on = @intake.date }
  if @intake.replies.get(watch.id) is some(:travel(trip)) { watch.travel_date = trip.travel_date }
  if @intake.date <= watch.travel_date { @watched.push(watch) }
}

fn Model.delivery(self, watch: Watch) -> Date {
  expedited_on = watch.expedited_on else return @arrival(watch.ordered, watch.seen)
  min(@arrival(:express, expedited_on), @arrival(:standard, watch.seen))
}

pub fn Model.saved_line(self) -> List<Party> {
  @line.map(party => {
    held = party.appointment else return Party { ..party, service: none }
    is_routine = party.application.travel_date is none and not @has_begun(held.slot)
    Party { ..party, service: if is_routine { none } else { @service(party, held.slot) } }
  })
}

fn Model.serve_emergency(edit self, at: Size) {
  party = @line[at]
  if party.offer is not none or not @is_emergency(party) { return }
  slots = @useful_dates(party).filter_map(date => @best_fit(party, date))
  slot = slots.last() else return
  is_offer_for_today = party.appointment is not none and slot.date == @intake.date
  @give(at, if is_offer_for_today { @last_fit_today(party) } else { slot }, is_for_emergency: true)
}

// Says whether the party was moved.
fn Model.move_if_tight(edit self, at: Size, was: Party) -> Bool {
  given =
    slots_held([@line[at]]).first_where(slot => not slots_held([was]).has(slot)) else return false
  if @is_safe(was, given.date) { return false }
  slots =
    @useful_dates(was).filter(date => date != @intake.date).filter_map(date => @best_fit(was, date))
  first = slots.first() else return false
  safe = slots.last_where(slot => @is_safe(was, slot.date))
  if safe is none and @arrival(:express, first.date) >= @arrival(:express, given.date) {
    return false
  }

  @line[at] = was
  @give(at, safe else first, is_for_emergency: true)
  true
}

fn Model.last_fit_today(self, party: Party) -> Slot {
  minutes = @minutes(party)
  fitting = @gaps(@intake.date).filter(gap => gap.end.minute - gap.start.minute >= minutes)
  gap = fitting.sorted_by(each => -each.end.minute)[0]
  Slot { ..gap, start: ClockTime { minute: gap.end.minute - minutes } }
}

fn Model.serve_in_turn(edit self, at: Size) {
  minutes = @minutes(@line[at])
  slots = @later_dates(@line[at])
    .filter(date => @room(date, @days_ahead(date)) >= minutes)
    .filter_map(date => @best_fit(@line[at], date))
  if slots.first() is some(slot) { @give(at, slot) }

  will_fit = @later_dates(@line[at])
    .filter(date => @room(date, 1) >= minutes)
    .filter_map(date => @best_fit(@line[at], date))
  if will_fit.first() is some(slot) { @awaited.push(slot) }
}

fn Model.give(edit self, at: Size, slot: Slot, is_for_emergency: Bool = false) {
  today = @intake.date
  if @line[at].appointment is none {
    @line[at].appointment = Appointment { slot, booked_on: today }
  } else {
    limit = after(today, @office.policy.offer_days)
    @line[at].offer = Offer {
      slot,
      made_on: today,
      answer_by: if slot.date < limit { slot.date } else { limit },
      is_for_emergency,
    }
  }
}

fn after(date: Date, days: Int) -> Date { date.plus_days(days) else panic("tests stay near 2027") }

fn Model.days_ahead(self, date: Date) -> Int { time.days_between(@intake.date, date) }

fn Model.minutes(self, party: Party) -> Int {
  party.application.people.size * @office.policy.minutes_per_person
}

pub fn Model.dates(self) -> List<Date> {
  @intake.date.through(after(@intake.date, 20))
    .filter(date => @office.shifts.any(shift => shift.dates.has(date)))
}

fn Model.useful_dates(self, party: Party) -> List<Date> {
  @dates()
    .filter(date => not party.application.cannot_come.has(date) and @is_in_time(party, date))
    .filter(date => if party.appointment is some(held) { date < held.slot.date } else { true })
}

// Returns the days after today that this party is in line for.
fn Model.later_dates(self, party: Party) -> List<Date> {
  is_content = @is_served(party) and not party.application.wants_earlier
  if party.offer is not none or is_content { return [] }
  @useful_dates(party).filter(date => date > @intake.date)
}

fn Model.is_in_time(self, party: Party, seen: Date) -> Bool {
  travel = party.application.travel_date else return true
  if travel <= seen { return false }
  production = @office.production
  working = seen.through(travel).count(date => seen < date < travel and @is_working_day(date))
  working >= Int(production.express_days) + production.delivery_days
}

fn Model.is_working_day(self, date: Date) -> Bool {
  not @office.production.holidays.has(date)
    and not @office.production.weekend.any(day => Int(day) + 1 == date.weekday())
}

fn Model.working_days_after(self, date: Date, days: Int) -> Date {
  if days == 0 { return date }
  next = after(date, 1)
  @working_days_after(next, if @is_working_day(next) { days - 1 } else { days })
}

fn Model.arrival(self, service: Service, seen: Date) -> Date {
  production = @office.production
  making = if service is :express { production.express_days } else { production.standard_days }
  @working_days_after(seen, Int(making) + production.delivery_days)
}

fn Model.timing(self, arrives: Date, travel: Date) -> Timing {
  if arrives >= travel { return :too_late }
  if @working_days_after(arrives, @office.policy.spare_days) < travel { :in_time } else { :tight }
}

fn Model.is_safe(self, party: Party, seen: Date) -> Bool {
  travel = party.application.travel_date else return true
  @timing(@arrival(:express, seen), travel) is :in_time
}

fn Model.named_service(self, seen: Date, travel_date: Date?) -> Service {
  travel = travel_date else return :standard
  if @timing(@arrival(:standard, seen), travel) is :in_time { :standard } else { :express }
}

fn Model.service(self, party: Party, slot: Slot) -> Service {
  if not @has_begun(slot) {
    return @named_service(slot.date, party.application.travel_date)
  }

  party.service else panic("it was fixed when the party was carried over")
}

// Returns the service, the arrival and the timing of a party's appointment.
pub fn Model.outlook(self, party: Party) -> (Service, Date, Timing)? {
  slot = (try party.appointment).slot
  service = @service(party, slot)
  arrives = @arrival(service, slot.date)
  travel = party.application.travel_date else return (service, arrives, :no_trip)
  (service, arrives, @timing(arrives, travel))
}

fn Model.is_served(self, party: Party) -> Bool {
  party.appointment is some(held) and @is_in_time(party, held.slot.date)
}

pub fn Model.is_emergency(self, party: Party) -> Bool {
  @is_urgent(party) and not @is_served(party)
}

fn Model.is_urgent(self, party: Party) -> Bool {
  edge = after(@intake.date, @office.policy.urgent_days)
  listed = @dates()
  party.application.travel_date is some(travel) and not after(edge, 1).through(travel).any(date => {
    is_long_enough = @office.shifts.any(
      shift => shift.dates.has(date) and shift.closes.minute - shift.opens.minute >= @minutes(party)
    )

    (is_long_enough or listed.all(each => each < date))
      and not party.application.cannot_come.has(date)
      and @is_in_time(party, date)
  })
}

pub fn Model.not_in_time(self) -> List<NotInTime> {
  @line.filter_map(party => {
    travel_date = try party.application.travel_date
    is_late = if @outlook(party) is some((_, _, timing)) {
      timing is :too_late
    } else {
      @is_urgent(party)
    }

    if not is_late { return none }
    NotInTime { id: party.application.id, travel_date, reason: @reason(party) }
  })
}

fn Model.reason(self, party: Party) -> Reason {
  if party.offer is not none { return :must_accept_offer }
  if not @is_in_time(party, @intake.date) { return :too_soon }
  if party.appointment is some(held) and @has_begun(held.slot) { :must_expedite } else { :no_room }
}

pub fn Model.watch_list(self) -> List<Watched> {
  @watched.sorted_by(watch => "{watch.travel_date} {watch.id}").map(watch => {
    (travel_date, arrives) = (watch.travel_date, @delivery(watch))
    Watched {
      id: watch.id,
      service: if watch.expedited_on is none { watch.ordered } else { :express },
      arrives,
      travel_date,
      timing: @timing(arrives, travel_date),
    }
  })
}

pub fn Model.late_arrivals(self) -> List<NotInTime> {
  @watch_list().filter(entry => entry.timing is :too_late).map(entry => {
    would_help = entry.service is :standard and @arrival(:express, @intake.date) < entry.travel_date
    NotInTime {
      id: entry.id,
      travel_date: entry.travel_date,
      reason: if would_help { :must_expedite } else { :arrives_late },
    }
  })
}

pub fn Model.is_covered(self, slot: Slot) -> Bool {
  @office.shifts.any(shift => {
    shift.counter == slot.counter
      and shift.dates.has(slot.date)
      and shift.opens.minute <= slot.start.minute
      and slot.end.minute <= shift.closes.minute
  })
}

pub fn slots_held(line: [Party]) -> List<Slot> {
  line.filter_map(party => party.appointment?.slot) + line.filter_map(party => party.offer?.slot)
}

// Finds the free stretches five minutes at a time, which is as fine as the tests' times get.
pub fn Model.gaps(self, date: Date, set_aside: [Slot] = []) -> List<Slot> {
  taken = (slots_held(@line) + set_aside).filter(slot => slot.date == date)
  var gaps = List<Slot>()
  for shift in @office.shifts {
    if not shift.dates.has(date) { continue }
    var start = shift.opens.minute
    for minute in shift.opens.minute..=shift.closes.minute by 5 {
      is_free = minute < shift.closes.minute
        and (date > @intake.date or minute >= @intake.time.minute)
        and not taken.any(
          slot => slot.counter == shift.counter and slot.start.minute <= minute < slot.end.minute
        )
      if is_free { continue }
      if start < minute {
        gaps.push(Slot {
          date,
          counter: shift.counter,
          start: ClockTime { minute: start },
          end: ClockTime { minute },
        })
      }

      start = minute + 5
    }
  }

  gaps
}

fn Model.best_fit(self, party: Party, date: Date) -> Slot? {
  minutes = @minutes(party)
  fitting = @gaps(date, @awaited).filter(gap => gap.end.minute - gap.start.minute >= minutes)
  gap = try fitting
    .sorted_by(each => (each.end.minute - each.start.minute, each.start.minute))
    .get(0)
  Slot { ..gap, end: ClockTime { minute: gap.start.minute + minutes } }
}

fn Model.free_places(self, date: Date) -> Int {
  @gaps(date).sum(gap => (gap.end.minute - gap.start.minute) / @office.policy.minutes_per_person)
}

fn Model.places_to_hold(self, days_ahead: Int) -> Int {
  (policy, past) = (@office.policy, @office.past_urgent)
  var full = 0, held = 0
  while past.count(count => count <= full) * 100 < past.size * policy.cover_percent { full += 1 }
  while held < full and held * policy.urgent_days < full * days_ahead { held += 1 }
  held
}

// Returns the minutes of a day that nobody has a call on, once it's this many days ahead.
fn Model.room(self, date: Date, days_ahead: Int) -> Int {
  places = @free_places(date) - @places_to_hold(days_ahead)
  saved =
    @awaited.filter(slot => slot.date == date).sum(slot => slot.end.minute - slot.start.minute)
  places * @office.policy.minutes_per_person - saved
}

pub fn Model.reserved_minutes(self, date: Date) -> Int {
  min(@free_places(date), @places_to_hold(@days_ahead(date))) * @office.policy.minutes_per_person
}

pub fn Model.has_whole_reserve(self, date: Date) -> Bool {
  @free_places(date) >= @places_to_hold(@days_ahead(date))
}

pub fn Model.open_minutes(self, date: Date) -> Int { max(@room(date, @days_ahead(date)), 0) }
