// The library's entry point: `plan` takes the book, the office and the day's intake, and shares out
// the counter time.
part terms/steps

import json { Json }
import time { Date }
import ./calendars { Calendar }
import ./offices { Office, counter_time, is_covered, reserve_due }
import ./parties { Application, Appointment, Book, Id, Offer, Party, Reply, promised }
import ./refusals { Refusal }
import ./slots { ClockTime, Slot, When, are_apart }
import ./terms/grounds {
  agreed_slot, cannot_seat, is_about_line, is_about_watch, is_justified, may_ask_to_expedite,
  watch_takes_reply,
}
import ./terms/promises {
  are_covered, clash, could_attend, first_watch, gets_in_turn, has_begun, has_no_clash, has_slot,
  has_spent_offer, has_unique_ids, honors, is_emergency, is_given, is_in_time, is_safe, is_settled,
  is_standing, is_stranded, is_timely, is_to_come, is_urgent, is_vacant, kept_watches, leaves_offer,
  marks_offers, new_watches, service_due, staying, suits, watching, would_prefer,
}
import ./terms/rules { keeps_order, keeps_reserves, turns_away_fairly }
import ./watches { Watch, is_for_new_watch }

// What has reached the desk since the last run.
pub data Intake {
  date: Date,
  time: ClockTime,
  skip_to: Date? = none,  // If this is `date`, the desk confirms that it has missed a run.
  replies: Map<Id, Reply> = Map(),
  applicants: List<Application> = [],
}

pub Intake is Json

pub type Plan {
  pub readonly office: Office,
  pub readonly now: When,
  pub readonly parties: List<Party>,
  pub readonly watched: List<Watch>,
  pub readonly calendar: Calendar,
}
  claim every date: Date { @calendar.taken_on(date) == promised(@parties, date) }
  claim every date: Date { @calendar.counter_on(date) <= counter_time(@office, date) }
  claim @calendar.follows(@office, @now.date)
  claim every slot: Slot {
    @calendar.is_free(slot) == is_vacant(@office, @now, @parties, slot)
  }
  claim has_no_clash(@parties)
  claim are_covered(@office, @parties)

// Fails with a Refusal if the inputs contradict each other.
pub fn plan(book: Book, office: Office, intake: Intake) -> Plan {
  // Each party in the result is at the same place in `before`, as it was before the run.
  spec stayers = staying(book.parties, intake.replies, intake.date)
  spec before = stayers + intake.applicants.map(application => Party { application })

  claim if succeeds { identical(result.office, office) }
  claim if succeeds {
    result.now.date == intake.date and result.now.time == intake.time
  }

  // Booked, offered and reserved minutes never exceed a day's counter time.
  claim if succeeds {
    every date: Date {
      promised(result.parties, date) + result.calendar.reserved_on(date)
        <= counter_time(office, date)
    }
  }

  // Each coming day holds the reserve that the past counts call for, or else every free place.
  claim if succeeds {
    every date: Date {
      result.calendar.days.has(date) == (date >= intake.date and offices.is_open(office, date))
        and if result.calendar.days.get(date) is some(day) {
          day.reserved_minutes() == min(reserve_due(office, intake.date, date), day.free_minutes())
        }
    }
  }

  // Held time goes only to emergencies: if anyone else is given a slot, it's not today, and its day
  // still has the whole of its reserve.
  claim if succeeds { keeps_reserves(result, before, before.size) }

  // Nor is it left on offer to someone who is no longer one. An offer records whether it was made
  // to an emergency, and if it was, its party still is one.
  claim if succeeds { marks_offers(office, intake.date, before, result.parties) }

  // Those already waiting go before newcomers. If a party would have preferred some slot, it wasn't
  // given to anyone further back in line but an emergency, and it isn't left open either.
  claim if succeeds { keeps_order(result, before, before.size) }

  // An emergency is turned away only if no slot that would do is vacant, or was given in this run
  // to anyone but an emergency ahead of them.
  claim if succeeds { turns_away_fairly(result, before, before.size) }

  // No two parties are sent to one counter at the same time, or to one that's closed.
  claim if succeeds {
    has_no_clash(result.parties) and are_covered(office, result.parties)
  }

  // The line keeps its order, nobody drops out of it, and newcomers join at its end. A confirmed
  // appointment never moves without agreement, and no day that a party has ruled out is forgotten.
  claim if succeeds { result.parties.size == stayers.size + intake.applicants.size }
  claim if succeeds {
    every at, was in stayers {
      honors(office, was, intake.replies.get(was.application.id), result.now, result.parties[at])
    }
  }

  claim if succeeds {
    every at, application in intake.applicants {
      identical(result.parties[stayers.size + at].application, application)
    }
  }

  // A new travel date is taken unless it has passed, and never costs a party its appointment.
  claim if succeeds {
    every _, reply in intake.replies {
      if reply is :travel(trip) { trip.travel_date >= intake.date }
    }
  }

  claim if succeeds {
    every was in book.parties {
      if intake.replies.get(was.application.id) is some(:travel(trip))
          and not (was.appointment is some(held) and held.slot.date < intake.date) {
        any party in result.parties {
          party.application.id == was.application.id
            and party.application.travel_date == trip.travel_date
            and (was.appointment is none or party.appointment == was.appointment)
        }
      }
    }
  }

  // A party whose counter the office takes away can still be given that day.
  claim if succeeds {
    every at, was in stayers {
      if was.appointment is some(held) and not is_covered(office, held.slot) {
        result.parties[at].application.cannot_come.has(held.slot.date)
          == was.application.cannot_come.has(held.slot.date)
      }
    }
  }

  // So can one that misses its appointment. Only an edited book has an offer on that day to
  // decline.
  claim if succeeds {
    every at, was in stayers {
      if was.appointment is some(held)
          and not is_to_come(held.slot, result.now)
          and was.offer?.slot.date != held.slot.date {
        result.parties[at].application.cannot_come.has(held.slot.date)
          == was.application.cannot_come.has(held.slot.date)
      }
    }
  }

  // The day of an appointment is never left behind without a run, unless the desk confirms it.
  claim if succeeds and intake.skip_to != intake.date {
    every was in book.parties {
      if was.appointment is some(held) and held.slot.date < intake.date {
        book.last_run is some(last) and held.slot.date <= last.date
      }
    }
  }

  // Whatever is newly booked or offered sees the whole family together, in time for any trip.
  claim if succeeds {
    every at, party in result.parties {
      every slot: Slot {
        if is_given(before[at], party, slot) { suits(office, party.application, slot) }
      }
    }
  }

  // No new slot has already begun, a new offer is for an earlier day, and every offer is in time.
  claim if succeeds {
    every at, party in result.parties { is_timely(result.now, before[at], party) }
  }

  claim if succeeds {
    every party in result.parties {
      if party.offer is some(offer) { is_in_time(office, party.application, offer.slot.date) }
    }
  }

  // An offer is kept until it's answered, lapses, is too late or loses its counter, or the
  // emergency that it was made to is over.
  claim if succeeds and has_no_clash(stayers) {
    every at, was in stayers {
      if is_standing(office.production, result.now, was, intake.replies.get(was.application.id))
          and was.offer is some(offer)
          and is_covered(office, offer.slot)
          and (not offer.is_for_emergency
            or is_emergency(office, intake.date, result.parties[at])) {
        result.parties[at].offer == offer
      }
    }
  }

  // An id stands for one party, so a reply can't be taken for a namesake's.
  claim if succeeds { has_unique_ids(result.parties, result.watched) }

  // A traveler is watched from the first run after their appointment's day until they cancel, or
  // the trip has gone by.
  claim if succeeds {
    result.watched == watching(book, office, intake.replies, intake.date)
  }

  // After that first run they can only cancel, expedite or change their trip. Only a traveler on
  // standard whose appointment has begun can expedite.
  claim if succeeds {
    every was in book.watched { watch_takes_reply(was, intake.replies.get(was.id)) }
  }

  claim if succeeds {
    every was in book.parties {
      if intake.replies.get(was.application.id) is some(:expedite) {
        may_ask_to_expedite(was, result.now) and service_due(office, result.now, was) == :standard
      }
    }
  }

  // There's nothing left for this intake to end or move, if it's run again.
  claim if succeeds {
    every party in result.parties {
      is_settled(party, intake.replies.get(party.application.id), result.now)
    }
  }

  // A run is refused only for a reason that's true of its inputs.
  claim if fails refusal { is_justified(refusal, book, office, intake) }

  now = When { date: intake.date, time: intake.time }
  if book.last_run is some(last) and now < last { fail Refusal.before_last_run(last) }

  // With a mistyped date, appointments would otherwise leave the line as ones that have passed.
  if intake.skip_to != now.date and book.first_day_skipped(now.date) is some(date) {
    fail Refusal.skips_appointments(date)
  }

  longest_shift = office.longest_shift(now.date) else fail Refusal.no_coming_shifts(now.date)

  // If such an intake were run again, it would cancel the application that it had made.
  for application in intake.applicants {
    if intake.replies.get(application.id) is some(:cancel) {
      fail Refusal.id_in_use(application.id)
    }
  }

  refuse_strangers(book, intake.replies)
  for id, reply in intake.replies {
    if reply is :travel(trip) and trip.travel_date < now.date {
      fail Refusal.travel_date_passed(id)
    }
  }

  newcomers = intake.applicants.map(application => Party { application })
  line = carried_over(book.parties, intake.replies, now, office) + newcomers
  watched = still_watched(book, intake.replies, now, office)
  prove line.size == before.size
    and every at, party in line { party.application.id == before[at].application.id }

  prove has_unique_ids(line, watched)
    == has_unique_ids(before, watching(book, office, intake.replies, intake.date))
  refuse_repeated_ids(line, watched)
  for application in intake.applicants {
    if office.minutes_for(application.people.size) > longest_shift {
      fail Refusal.longer_than_any_shift(application.id)
    }

    if application.travel_date is some(travel) and travel < now.date {
      fail Refusal.travel_date_passed(application.id)
    }
  }

  spec agreed = stayers.map(was => agreed_slot(was, intake.replies.get(was.application.id)))
  spec to_seat = line.map(party => party.appointment?.slot)
  prove every at, slot in to_seat {
    slot == if at < agreed.size { agreed[at] } else { none }
  }

  prove if cannot_seat(office, to_seat) { cannot_seat(office, agreed) }
  proof replies_cause_no_clash(stayers, line)
  prove every at in stayers.size..line.size {
    intake.replies.get(line[at].application.id) is none | some(:decline(_) | :expedite | :travel(_))
  }

  planned = share_out(office, now, line, watched)
  prove every at, party in planned.parties {
    every slot: Slot {
      if is_given(before[at], party, slot) { is_given(line[at], party, slot) }
    }
  }

  planned
}

// Newcomers are at the end of the line, so each pass reaches them last.
fn share_out(office: Office, now: When, line: [Party], watched: [Watch]) -> Plan {
  proved require has_none_passed(line, now)
  claim if fails refusal { is_about_shifts(refusal, office, now.date, line) }
  claim if succeeds {
    identical(result.office, office) and only_adds(office, line, result.parties)
  }

  claim if succeeds {
    result.now == now and keeps_reserves(result, line, line.size)
  }

  claim if succeeds { result.watched == watched }
  claim if succeeds { keeps_order(result, line, line.size) }
  claim if succeeds { keeps_offers(office, now.date, line, result.parties) }
  claim if succeeds { marks_offers(office, now.date, line, result.parties) }
  claim if succeeds {
    every at, party in result.parties { is_timely(now, line[at], party) }
  }

  claim if succeeds { turns_away_fairly(result, line, line.size) }

  var planned = Plan.seat(office, now, copy line, watched)
  planned.withdraw_spent_offers()
  for at in 0..line.size {
    invariant keeps_reserves(planned, line, 0)
    invariant marks_offers(office, now.date, line, planned.parties)
    invariant turns_away_fairly(planned, line, at)
    invariant every i, party in planned.parties {
      has_gained_nothing(line[i], party) or i < at and is_placed(office, now, line[i], party)
    }

    invariant every later in at..line.size {
      every slot: Slot {
        if has_slot(planned.parties[later], slot) { has_slot(line[later], slot) }
      }
    }

    planned.place_emergency(at)
  }

  // This comes after every emergency has had its turn, so it can't cost any of them a slot.
  planned.move_tight_slots(line)

  for at in 0..line.size {
    invariant every i, party in planned.parties { is_timely(now, line[i], party) }
    invariant keeps_reserves(planned, line, at)
    invariant marks_offers(office, now.date, line, planned.parties)
    invariant keeps_order(planned, line, at)
    invariant turns_away_fairly(planned, line, line.size)

    spec earlier = planned.parties[at]
    planned.give_open_time(at)
    prove every slot: Slot {
      if is_given(line[at], planned.parties[at], slot) {
        is_given(line[at], earlier, slot) or is_given(earlier, planned.parties[at], slot)
      }
    }

    prove every slot: Slot {
      if gets_in_turn(office, now.date, line[at], planned.parties[at], slot) {
        gets_in_turn(office, now.date, earlier, planned.parties[at], slot)
      }
    }

    prove every slot: Slot {
      if would_prefer(office, now.date, line[at], planned.parties[at], slot) {
        would_prefer(office, now.date, earlier, planned.parties[at], slot)
      }
    }

    prove keeps_reserves(planned, line, at + 1)
    prove keeps_order(planned, line, at + 1)
    prove turns_away_fairly(planned, line, line.size)
    planned.save_up_for(at)
  }

  planned
}

// Returns what to pass to the next run.
pub fn Plan.book(self) -> Book {
  claim result.last_run == @now and identical(result.watched, @watched)
  claim result.parties.size == @parties.size and every at, party in result.parties {
    identical(party, Party { ..@parties[at], service: party.service })
      and party.service
        == if party.application.travel_date is none and not has_begun(party, @now) {
          none
        } else {
          service_due(@office, @now, @parties[at])
        }
  }

  parties = @parties.map(party => party.with_service(@now, @office))
  Book { last_run: @now, parties, watched: @watched }
}

// A traveler is urgent if waiting for a day beyond the policy's `urgent_days` would be too late.
// Others can't use the reserve, or trips that are months away would drain it.
pub fn Plan.is_urgent(self, party: Party) -> Bool {
  claim result == is_urgent(@office, @now.date, party.application)

  travel = party.application.travel_date else return false
  minutes = @office.minutes_for(party.application.people.size)
  beyond = Int(@now.date.day_number()) + @office.policy.urgent_days + 1
  for number in beyond..travel.day_number() {
    invariant every other: Date {
      if beyond <= other.day_number() < number {
        not could_attend(@office, party.application, other)
      }
    }

    date = Date.from_day_number(number)
    prove date.day_number() == number by { time.date_round_trip_from_day(number) }
    prove every other: Date {
      (other.day_number() < number) == (other < date)
        and (number < other.day_number()) == (date < other)
    } by {
      time.epoch_day_is_monotonic(other, date)
      time.epoch_day_is_monotonic(date, other)
    }

    if party.can_come(date) and @calendar.may_have_shift(date, minutes) {
      return not party.is_in_time(@office.production, date)
    }
  }

  true
}

fn refuse_strangers(book: Book, replies: Map<Id, Reply>) {
  claim if succeeds {
    every id, _ in replies {
      (any was in book.parties { was.application.id == id })
        or any was in book.watched { was.id == id }
    }
  }

  claim if fails refusal {
    refusal is :not_in_book(id)
      and (any sender, _ in replies { sender == id })
      and (every was in book.parties { was.application.id != id })
      and every was in book.watched { was.id != id }
  }

  known =
    Set.of(book.parties.map(party => party.application.id) + book.watched.map(watch => watch.id))
  for id, _ in replies {
    if not known.has(id) { fail Refusal.not_in_book(id) }
  }
}

// Returns those who are still in line, after their replies.
fn carried_over(
  parties: [Party],
  replies: Map<Id, Reply>,
  now: When,
  office: Office,
) -> List<Party> {
  claim if succeeds {
    carries(office, staying(parties, replies, now.date), replies, now, result)
  }

  claim if succeeds {
    every party in result {
      if party.offer is some(offer) { party.is_in_time(office.production, offer.slot.date) }
    }
  }

  claim if succeeds { has_none_passed(result, now) }
  claim if succeeds {
    every was in parties {
      if replies.get(was.application.id) is some(:accept(_) | :rebook(_)) {
        any party in result { party.application.id == was.application.id }
      }
    }
  }

  claim if succeeds {
    every was in parties {
      if replies.get(was.application.id) is some(:expedite) {
        may_ask_to_expedite(was, now)
          and (was.appointment?.slot.date != now.date or service_due(office, now, was) == :standard)
      }
    }
  }

  claim if succeeds {
    every at, was in staying(parties, replies, now.date) {
      result[at].appointment?.slot == agreed_slot(was, replies.get(was.application.id))
    }
  }

  claim if fails refusal { is_about_line(refusal, parties, office, replies, now) }

  claim if succeeds {
    every at, was in staying(parties, replies, now.date) {
      (result[at].offer is none
          and not is_standing(office.production, now, was, replies.get(was.application.id)))
        or result[at].offer == was.offer and leaves_offer(replies.get(was.application.id))
    }
  }

  var line = List<Party>()
  for at, party in parties {
    invariant carries(office, staying(parties[..at], replies, now.date), replies, now, line)
    invariant every i, was in staying(parties[..at], replies, now.date) {
      (line[i].offer is none
          and not is_standing(office.production, now, was, replies.get(was.application.id)))
        or line[i].offer == was.offer and leaves_offer(replies.get(was.application.id))
    }

    reply = replies.get(party.id())
    if is_for_new_watch(reply, party, now.date) { continue }
    line.push(party.carried_to(reply, now, office) else continue)
  }

  line
}

// Returns those who were watched, and then those who have just left the line, but for the watches
// that end today.
fn still_watched(book: Book, replies: Map<Id, Reply>, now: When, office: Office) -> List<Watch> {
  claim if succeeds { result == watching(book, office, replies, now.date) }
  claim if fails refusal { is_about_watch(refusal, book, office, replies, now.date) }
  claim if succeeds {
    every was in book.watched { watch_takes_reply(was, replies.get(was.id)) }
  }

  claim if succeeds {
    every was in book.parties {
      if replies.get(was.application.id) is some(:expedite) {
        first_watch(office, was, :expedite, now.date)?.ordered != :express
      }
    }
  }

  var watched = List<Watch>()
  for at, watch in book.watched {
    invariant watched == kept_watches(book.watched[..at], replies, now.date)

    watched.push(watch.after_reply(replies.get(watch.id), now.date) else continue)
  }

  for at, party in book.parties {
    invariant watched
      == kept_watches(book.watched, replies, now.date)
        + new_watches(office, book.parties[..at], replies, now.date)

    reply = replies.get(party.id())
    watch = Watch.begin(party, reply, now, office) else continue
    own_reply: Reply? = if is_for_new_watch(reply, party, now.date) { reply } else { none }
    watched.push(watch.after_reply(own_reply, now.date) else continue)
  }

  watched.filter(watch => not watch.has_ended(now.date))
}

fn refuse_repeated_ids(line: [Party], watched: [Watch]) {
  claim succeeds == has_unique_ids(line, watched)
  claim if fails refusal { refusal is :id_in_use(_) }

  var ids = Set<Text>()
  for party in line {
    if not ids.add(party.id()) { fail Refusal.id_in_use(party.id()) }
  }

  for at, watch in watched {
    invariant every id: Text {
      ids.has(id)
        == ((any party in line { party.application.id == id })
          or any j in 0..at { watched[j].id == id })
    }

    if not ids.add(watch.id) { fail Refusal.id_in_use(watch.id) }
  }
}

// Starts a plan in which everyone has what they were already promised.
fn Plan.seat(office: Office, now: When, take line: List<Party>, watched: [Watch]) -> Plan {
  proved require has_none_passed(line, now)
  claim if fails refusal { is_about_shifts(refusal, office, now.date, old line) }
  claim if succeeds {
    identical(result.office, office)
      and result.now == now
      and result.watched == watched
      and only_adds(office, old line, result.parties)
  }

  claim if succeeds {
    every at, party in result.parties {
      every slot: Slot {
        if has_slot(party, slot) { has_slot((old line)[at], slot) }
      }
    }
  }

  claim if succeeds { keeps_offers(office, now.date, old line, result.parties) }
  claim if succeeds {
    every at, party in result.parties { has_gained_nothing((old line)[at], party) }
  }

  var calendar = Calendar(office, now.date), displaced = List<Text>()
  for at, party in line {
    invariant every date: Date { calendar.counter_on(date) <= counter_time(office, date) }
    invariant if displaced.is_empty() {
      every date: Date {
        calendar.taken_on(date) == line[..at].sum(each => each.booked_on(date))
      }
    }

    invariant if displaced.is_empty() { is_seated(office, now.date, calendar, line, at, 0) }
    invariant displaced.is_empty() or cannot_seat(office, line.map(each => each.appointment?.slot))

    if party.appointment is some(appointment) and not calendar.occupy(appointment.slot) {
      displaced.push(party.id())
    }
  }

  if not displaced.is_empty() { fail Refusal.no_counter_for(displaced) }

  // An offer isn't confirmed, so it's just withdrawn if its counter has closed.
  for at in 0..line.size {
    invariant only_adds(office, old line, line)
    invariant keeps_offers(office, now.date, old line, line)
    invariant every i, party in line {
      party.appointment == (old line)[i].appointment
        and (party.offer is none or party.offer == (old line)[i].offer)
    }

    invariant is_seated(office, now.date, calendar, line, line.size, at)
    invariant every date: Date { calendar.counter_on(date) <= counter_time(office, date) }
    invariant every date: Date {
      calendar.taken_on(date)
        == line.sum(each => each.booked_on(date)) + line[..at].sum(each => each.offered_on(date))
    }

    if line[at].offer is some(offer) and not calendar.occupy(offer.slot) { line[at].offer = none }
  }

  calendar.close_before(now.date, now.time)
  Plan { office, now, parties: line, watched, calendar }
}

// An emergency's offer may be of held time, so it's taken back once the emergency is over.
fn Plan.withdraw_spent_offers(edit self) {
  proved require has_none_passed(@parties, @now)
  claim @has_withdrawn(old self, @parties.size)

  for at in 0..@parties.size {
    invariant @has_withdrawn(old self, at)

    offer = @parties[at].offer else continue
    if offer.is_for_emergency and not @is_emergency(@parties[at]) { @take_back(at, offer.slot) }
  }
}

fn Plan.place_emergency(edit self, at: Size) {
  require at < @parties.size
  claim @only_serves(old self, at)
  claim every slot: Slot {
    not gets_in_turn(@office, @now.date, (old @parties)[at], @parties[at], slot)
  }

  claim serves_stranded(@office, @now, old @parties, @parties)

  claim every wanted: Slot {
    if is_stranded(@office, @now.date, @parties[at])
        and suits(@office, @parties[at].application, wanted) {
      not @calendar.is_free(wanted)
    }
  }

  party = @parties[at]
  if @is_stranded(party) and @last_slot_in_time(party) is some(slot) { @give(at, slot) }
}

fn Plan.is_stranded(self, party: Party) -> Bool {
  claim result == is_stranded(@office, @now.date, party)

  party.offer is none and @is_emergency(party)
}

// Says whether the party is an emergency: urgent, and with no appointment that's in time.
fn Plan.is_emergency(self, party: Party) -> Bool {
  claim result == is_emergency(@office, @now.date, party)

  not party.is_served(@office.production) and @is_urgent(party)
}

// Taking the last day that will do leaves the nearer reserves for people who must leave sooner.
fn Plan.last_slot_in_time(self, party: Party) -> Slot? {
  claim if result is some(slot) { party.would_take(slot.date) }
  claim every wanted: Slot {
    if suits(@office, party.application, wanted)
        and party.would_take(wanted.date)
        and @calendar.is_free(wanted) {
      result is not none
    }
  }

  claim if result is some(slot) { suits(@office, party.application, slot) }

  minutes = @office.minutes_for(party.application.people.size)
  var last: Slot? = none
  for date, day in @calendar.days {
    invariant if last is some(slot) {
      suits(@office, party.application, slot) and party.would_take(slot.date)
    }

    invariant every wanted: Slot {
      if suits(@office, party.application, wanted)
          and party.would_take(wanted.date)
          and @calendar.is_free(wanted) {
        last is not none or _rest.has(wanted.date)
      }
    }

    // An offer lapses when it begins, so one for today is as late as it can be.
    is_offer_for_today = date == @now.date and party.appointment is not none
    found = if is_offer_for_today {
      day.find_last(minutes)
    } else {
      day.find(minutes, :reserve_too)
    }

    slot = found else continue
    if not party.is_in_time(@office.production, slot.date) { break }
    if party.would_take(slot.date) { last = slot }
  }

  last
}

// Moves what emergencies have just been given, if it's tight. `line` is as it was before that.
fn Plan.move_tight_slots(edit self, line: [Party]) {
  proved require @has_placed_emergencies(line)
  claim identical(@office, old @office) and @now == old @now and @has_placed_emergencies(line)

  // No move leaves an emergency with nothing, and with no days to spare there are no moves.
  claim strands_nobody(@office, @now.date, old @parties, @parties)
  claim if @office.policy.spare_days == 0 { identical(self, old self) }

  if @office.policy.spare_days == 0 { return }

  var stranded = List<Size>()
  for at, party in @parties {
    invariant lists_stranded(@office, @now.date, @parties, at, stranded)

    if @is_stranded(party) { stranded.push(at) }
  }

  for at in 0..line.size {
    invariant @has_placed_emergencies(line)
    invariant lists_stranded(@office, @now.date, @parties, @parties.size, stranded)
    invariant strands_nobody(@office, @now.date, old @parties, @parties)

    given = @parties[at].gained_since(line[at]) else continue
    safer = @safer_slot(@parties[at], given.date) else continue
    prove every party in @parties {
      every wanted: Slot {
        if is_stranded(@office, @now.date, party) and suits(@office, party.application, wanted) {
          not wanted.is_within(safer)
        }
      }
    }

    @take_back(at, given)
    @give(at, safer)
    prove is_placed(@office, @now, line[at], @parties[at])
    prove every slot: Slot {
      if is_given(line[at], @parties[at], slot) { slot == safer }
    }

    prove serves_in_order(@office, @now.date, line, @parties)
    prove marks_offers(@office, @now.date, line, @parties)
    spec moved = @parties
    stranded = @try_again(stranded, given.date)
    prove every i, party in @parties {
      every slot: Slot {
        if is_given(line[i], party, slot) {
          is_given(line[i], moved[i], slot) or is_given(moved[i], party, slot)
        }
      }
    }

    prove serves_in_order(@office, @now.date, line, @parties)
  }
}

// If the day `given` is tight, returns a slot on the last safe day with room. Failing that, it's on
// the first day with room, if the passports would arrive sooner.
fn Plan.safer_slot(self, party: Party, given: Date) -> Slot? {
  proved require is_in_time(@office, party.application, given)
  claim if result is some(slot) {
    @now.date < slot.date < given
      and suits(@office, party.application, slot)
      and @calendar.is_free(slot)
  }

  claim if is_safe(@office, party.application, given) { result is none }
  claim every wanted: Slot {
    if not is_safe(@office, party.application, given) and @is_safe_choice(party, wanted) {
      result is some(slot) and @is_safe_choice(party, slot) and wanted.date <= slot.date
    }
  }

  if party.is_safe(@office, given) { return none }

  minutes = @office.minutes_for(party.application.people.size)
  var last_safe: Slot? = none
  for date, day in @calendar.days {
    invariant if last_safe is some(slot) {
      @now.date < slot.date < given
        and suits(@office, party.application, slot)
        and @calendar.is_free(slot)
    }

    invariant if last_safe is some(slot) {
      @is_safe_choice(party, slot) and not _rest.has(slot.date)
    }

    invariant every wanted: Slot {
      if @is_safe_choice(party, wanted) and not _rest.has(wanted.date) {
        last_safe is some(slot) and wanted.date <= slot.date
      }
    }

    if date >= given { break }
    slot = day.find(minutes, :reserve_too) else continue
    if date == @now.date or not party.can_come(date) { continue }
    if party.is_safe(@office, date) {
      last_safe = slot
    } else {
      is_sooner =
        @office.production.arrival(:express, date) != @office.production.arrival(:express, given)
      return if last_safe is none and is_sooner { slot } else { last_safe }
    }
  }

  last_safe
}

// Frees the party's offer, or else its appointment. A move does that to a slot that was given in
// this run, and a withdrawal to an earlier run's offer.
fn Plan.take_back(edit self, at: Size, slot: Slot) {
  proved require at < @parties.size
    and is_to_come(slot, @now)
    and slot == (@parties[at].offer?.slot else @parties[at].appointment?.slot)
  claim identical(@office, old @office) and @now == old @now
  claim @parties.size == (old @parties).size and every other in 0..@parties.size {
    other == at or identical(@parties[other], (old @parties)[other])
  }

  claim identical(
    @parties[at],
    if (old @parties)[at].offer is none {
      Party { ..(old @parties)[at], appointment: none }
    } else {
      Party { ..(old @parties)[at], offer: none }
    },
  )

  claim every other: Slot {
    if other.date != slot.date { @calendar.is_free(other) == (old @calendar).is_free(other) }
  }

  prove every other: Slot {
    @calendar.covers(other) == (other.date >= @now.date and is_covered(@office, other))
  }

  @calendar.vacate(slot)
  edit party = @parties[at]
  if party.offer is none { party.appointment = none } else { party.offer = none }
}

// Tries the stranded again, and returns those who still are. This runs after every move, so it
// searches only for those who could use the day that has gained room.
fn Plan.try_again(edit self, stranded: [Size], freed: Date) -> List<Size> {
  proved require lists_stranded(@office, @now.date, @parties, @parties.size, stranded)
  proved require every at in 0..@parties.size { @has_no_room_for(@parties[at], freed) }
  claim identical(@office, old @office) and @now == old @now
  claim lists_stranded(@office, @now.date, @parties, @parties.size, result)
  claim every at in 0..@parties.size { @has_no_room_for(@parties[at], none) }
  claim serves_stranded(@office, @now, old @parties, @parties)
  claim serves_in_order(@office, @now.date, old @parties, @parties)

  arrives = @office.production.arrival(:express, freed) else panic("the day was in time")
  var left = List<Size>(), longest = @calendar.days[freed].longest_gap()
  for done, at in stranded {
    spec next = stranded.get(done) else @parties.size

    invariant serves_stranded(@office, @now, old @parties, @parties)
    invariant serves_in_order(@office, @now.date, old @parties, @parties)
    invariant lists_stranded(@office, @now.date, @parties, next, left)
    invariant every i in next..@parties.size { identical(@parties[i], (old @parties)[i]) }
    invariant every i in 0..@parties.size { @has_no_room_for(@parties[i], freed) }
    invariant every i in 0..next { @has_no_room_for(@parties[i], none) }
    invariant every slot: Slot {
      if slot.date == freed and @calendar.is_free(slot) { slot.minutes() <= longest }
    }

    party = @parties[at]
    could_use = @office.minutes_for(party.application.people.size) <= longest
      and party.application.travel_date is some(travel)
      and arrives < travel
      and party.can_come(freed)
    if could_use and @last_slot_in_time(party) is some(slot) {
      @give(at, slot)
      longest = @calendar.days[freed].longest_gap()
    } else {
      left.push(at)
    }
  }

  left
}

fn Plan.give_open_time(edit self, at: Size) {
  require at < @parties.size
  claim @only_serves(old self, at)
  claim every date: Date {
    @calendar.reserved_on(date) == (old @calendar).reserved_on(date)
  }

  claim every slot: Slot {
    if is_given((old @parties)[at], @parties[at], slot) {
      slot.date > @now.date
        and @calendar.reserved_on(slot.date) == reserve_due(@office, @now.date, slot.date)
    }
  }

  claim @calendar.releases_no_more_than(old @calendar)
  claim every slot: Slot {
    if is_given((old @parties)[at], @parties[at], slot) { (old @calendar).is_released(slot) }
  }

  claim every wanted: Slot {
    if would_prefer(@office, @now.date, (old @parties)[at], @parties[at], wanted) {
      not (old @calendar).is_released(wanted)
    }
  }

  if not @parties[at].is_looking(@office.production) { return }
  if @first_open_slot(@parties[at]) is some(slot) { @give(at, slot) }
}

// Today is left out, since people need notice. What's left of today is kept for emergencies.
fn Plan.first_open_slot(self, party: Party) -> Slot? {
  claim if result is some(slot) { slot.date > @now.date and @calendar.can_spare(slot) }
  claim if result is some(slot) { party.would_take(slot.date) }
  claim every wanted: Slot {
    if suits(@office, party.application, wanted)
        and wanted.date > @now.date
        and party.would_take(wanted.date)
        and @calendar.is_released(wanted) {
      result is some(slot) and slot.date <= wanted.date
    }
  }

  claim if result is some(slot) { suits(@office, party.application, slot) }

  minutes = @office.minutes_for(party.application.people.size)
  for _, day in @calendar.days {
    slot = day.find(minutes, :open_time) else continue
    if slot.date == @now.date or not party.would_take(slot.date) { continue }
    return if party.is_in_time(@office.production, slot.date) { slot } else { none }
  }

  none
}

// Time is released a little at a time, so smaller parties further back in line would take each
// piece before there was enough for a family. So it's saved up, on the first day that will fit.
fn Plan.save_up_for(edit self, at: Size) {
  claim identical(@office, old @office) and @now == old @now and identical(@parties, old @parties)
  claim every slot: Slot { @calendar.is_free(slot) == (old @calendar).is_free(slot) }
  claim @calendar.releases_no_more_than(old @calendar)
  claim every date: Date {
    @calendar.reserved_on(date) == (old @calendar).reserved_on(date)
  }

  party = @parties[at]
  if not party.is_looking(@office.production) { return }
  minutes = @office.minutes_for(party.application.people.size)
  date = @first_day_to_fit(party, minutes) else return
  if party.is_in_time(@office.production, date) { @calendar.save_up(date, minutes) }
}

fn Plan.first_day_to_fit(self, party: Party, minutes: Int) -> Date? {
  for date, day in @calendar.days {
    if day.will_fit(minutes) and date != @now.date and party.would_take(date) { return date }
  }

  none
}

// Books the slot for a party that has no appointment, and only offers it to one that has.
fn Plan.give(edit self, at: Size, slot: Slot) {
  require @parties[at].offer is none
  proved require suits(@office, @parties[at].application, slot)
    and @parties[at].would_take(slot.date)
  claim @only_serves(old self, at)
  claim if (old @parties)[at].appointment is none {
    @parties[at].appointment?.slot == slot and @parties[at].offer is none
  } else {
    @parties[at].offer?.slot == slot
  }

  claim if (old @calendar).can_spare(slot) {
    every date: Date {
      @calendar.reserved_on(date) == (old @calendar).reserved_on(date)
    }
  }

  claim if (old @calendar).can_spare(slot) { @calendar.releases_no_more_than(old @calendar) }

  is_for_emergency = @is_emergency(@parties[at])
  if not @calendar.occupy(slot) { panic("a slot that was just found is free") }
  today = @now.date
  edit party = @parties[at]
  if party.appointment is none {
    party.appointment = Appointment { slot, booked_on: today }
  } else {
    days_to_answer = min(time.days_between(today, slot.date), @office.policy.offer_days)
    answer_by = today.plus_days(days_to_answer) else panic("it's no later than the slot")
    party.offer = Offer { slot, made_on: today, answer_by, is_for_emergency }
  }
}
