import ./production { Production, Service, Weekday }
import ./reserves { Policy }
import ./samples {
  applicant, away_on, intake_on, jan, office, shift, slot, traveler, travels_on, when,
}

// Plans one day, and leaves the result in the book.
fn Book.run(
  edit self,
  hours: Office,
  day: Int,
  take applicants: List<Application> = [],
  replies: [(Str, Reply)] = [],
  time: Str = "00:00",
  skip_to: Int? = none,
) {
  self = plan(self, hours, intake_on(day, applicants, replies, time, skip_to)).book()
}

fn Book.party(self, id: Str) -> Party {
  @parties.first_where(party => party.id() == id) else panic("the test's party is in the book")
}

fn Book.booked(self, id: Str) -> Slot? { @party(id).appointment?.slot }

fn Book.offered(self, id: Str) -> Slot? { @party(id).offer?.slot }

fn Book.arrives(self, hours: Office) -> Date? { @watched[0].arrival(hours.production) }

// Ann is booked for the 20th, and then the office opens on the 10th and 11th too.
fn book_with_offer() -> Book {
  var book = Book.empty()
  book.run(office([20]), 3, [applicant("ann", 4)])
  book.run(office([10, 11, 20]), 4)
  book
}

// Ann is seen on the 5th, for standard passports that arrive on the 16th, and travels on the 20th.
fn book_on_the_day() -> Book {
  var book = Book.empty()
  book.run(office([5, 30]), 4, [traveler("ann", 20), applicant("bo")])
  book.run(office([5, 30]), 5)
  book
}

fn with_standard_days(days: u16) -> Office {
  var hours = office([30])
  hours.production.standard_days = days
  hours
}

// Ann is booked for the 20th, travels on the 10th, and has been offered all of the 7th.
fn book_with_emergency_offer() -> Book {
  var book = Book.empty()
  book.run(office([20]), 3, [applicant("ann", 4)])
  book.run(office([7, 20], reserve: 4), 5, replies: [("ann", travels_on(10))])
  expect book.offered("ann") == slot(7, "09:00", "10:00")
  book
}

// Every place is reserved, and a trip needs one day to spare.
fn careful_office(days: [Int]) -> Office {
  Office { ..office(days, reserve: 99), policy: Policy { spare_days: 1 } }
}

// The 10th is fully reserved, and releases one place on each of the 7th, 8th and 9th.
fn slow_release() -> Office {
  Office { ..office([10], reserve: 4), policy: Policy { urgent_days: 4 } }
}

test "applicants are booked in order from tomorrow on, and a family is seen together" {
  var book = Book.empty()
  book.run(office([4, 5, 6]), 4, [applicant("ann", 2), applicant("bo", 3), applicant("cy")])
  expect book.booked("ann") == slot(5, "09:00", "09:30")
  expect book.booked("bo") == slot(6, "09:00", "09:45")
  expect book.booked("cy") == slot(5, "09:30", "09:45")
}

test "nobody is booked on a day that they can't come" {
  var book = Book.empty()
  book.run(office([5, 6]), 4, [away_on(applicant("ann"), [5])])
  expect book.booked("ann") == slot(6, "09:00", "09:15")
}

test "released time goes to those already waiting, and then to newcomers" {
  hours = office([8], reserve: 4)
  var book = Book.empty()
  book.run(hours, 4, [applicant("ann")])
  expect book.booked("ann") is none

  book.run(hours, 7, [applicant("bo"), applicant("cy")])
  expect book.booked("ann") == slot(8, "09:00", "09:15")
  expect book.booked("bo") == slot(8, "09:15", "09:30")
  expect book.booked("cy") is none
}

test "a larger reserve doesn't move a confirmed appointment" {
  var book = Book.empty()
  book.run(office([9]), 4, [applicant("ann", 3)])
  later = plan(book, office([9], reserve: 4), intake_on(5))
  expect later.book().booked("ann") == slot(9, "09:00", "09:45")
  expect later.calendar.days[jan(9)].reserved_minutes() == 15
}

test "hours that leave out a confirmed appointment are refused" {
  var book = Book.empty()
  book.run(office([9]), 4, [applicant("ann"), applicant("bo"), applicant("cy")])
  shorter = Office { ..office([]), shifts: [shift([9], "09:00", "09:20")] }
  expect book.run(shorter, 5) fails Refusal.no_counter_for(["bo", "cy"])
  expect book.run(office([10]), 5) fails Refusal.no_counter_for(["ann", "bo", "cy"])
}

test "a party leaves the book on the day after its appointment" {
  var book = Book.empty()
  book.run(office([5, 9]), 4, [applicant("ann")])
  book.run(office([5, 9]), 5)
  expect book.parties.size == 1
  book.run(office([5, 9]), 6)
  expect book.parties.is_empty()
}

test "a date that goes backward, or past every shift, is refused" {
  var book = Book.empty()
  book.run(office([9]), 5, time: "12:00")
  last = when(5, "12:00")
  expect book.run(office([9]), each(4, 5), time: "11:59") fails Refusal.before_last_run(last)
  expect book.run(office([9]), 10) fails Refusal.no_coming_shifts(jan(10))
}

test "a skip is refused by its first day, whatever the replies, the shifts or a wrong skip_to" {
  var book = Book.empty()
  away = away_on(applicant("ann"), [6])
  book.run(office([6, 7]), 4, [away, applicant("bo")])
  intake = intake_on(8, replies: [(each("bo", "stranger"), :cancel)], skip_to: each(6, 7, 9))
  expect plan(book, office([each(7, 9)]), intake) fails Refusal.skips_appointments(jan(6))
}

test "a book with no last run can't have its appointments skipped either" {
  var book = Book.empty()
  book.run(office([6]), 4, [applicant("ann")])
  book.last_run = none
  expect book.run(office([9]), 7) fails Refusal.skips_appointments(jan(6))
}

test "an id that's in use, or a family that no shift fits, is refused" {
  var book = Book.empty()
  book.run(office([9]), 4, [applicant("ann", 4)])
  expect book.run(office([9]), 4, [applicant("ann")]) fails Refusal.id_in_use("ann")
  expect book.run(office([9]), 4, [applicant("bo"), applicant("bo")]) fails Refusal.id_in_use("bo")
  expect book.run(office([9]), 4, [applicant("bo", 5)]) fails Refusal.longer_than_any_shift("bo")
}

test "an emergency gets the reserve that routine applicants couldn't have" {
  hours = office([6], reserve: 2)
  var book = Book.empty()
  book.run(hours, 4, [applicant("ann", 2), applicant("bo")])
  book.run(hours, 4, [traveler("cy", 9, 2)])
  expect book.booked("bo") is none
  expect book.booked("cy") == slot(6, "09:30", "10:00")
}

test "an emergency leaves the nearer days for those who must leave sooner" {
  var book = Book.empty()
  book.run(office([5, 6], reserve: 8), 4, [traveler("ann", 9, 4), traveler("bo", 8, 4)])
  expect book.booked("ann") == slot(6, "09:00", "10:00")
  expect book.booked("bo") == slot(5, "09:00", "10:00")
}

test "a traveler isn't given an appointment that's too late" {
  var book = Book.empty()
  book.run(office([6, 30]), 4, [traveler("ann", 8), applicant("bo", 4)])
  book.run(office([6, 30]), 4, [traveler("cy", 20)])
  expect book.booked("ann") is none and book.booked("cy") is none
}

test "a trip that's far off gets the reserve only once it has become urgent" {
  hours = office([5, 9, 12, 20], reserve: 8)
  var book = Book.empty()
  book.run(hours, 4, [traveler("ann", 15)])
  book.run(hours, 9)
  expect book.booked("ann") is none
  book.run(hours, 10)
  expect book.booked("ann") == slot(12, "09:00", "09:15")
}

test "a trip is urgent early if the office is about to close, or the traveler can't come later" {
  var book = Book.empty()
  away = away_on(traveler("bo", 25), [20])
  book.run(office([5, 20, 30], reserve: 8), 4, [traveler("ann", 15), away])
  expect book.booked("ann") == slot(5, "09:00", "09:15")
  expect book.booked("bo") == slot(5, "09:15", "09:30")
}

test "a traveler who can't come later is urgent, however far ahead the shifts are listed" {
  away = Application { ..traveler("ann", 20), cannot_come: Set.of(jan(6).through(jan(19))) }
  var book = Book.empty()
  book.run(office([5, each(6, 12, 30)], reserve: 8), 4, [away])
  expect book.booked("ann") == slot(5, "09:00", "09:15")
}

test "a family is urgent if the later shifts that are in time are too short for it" {
  var hours = office([5, 30], reserve: 8), book = Book.empty()
  hours.shifts.push(shift([12], "09:00", "09:30"))
  book.run(hours, 4, [traveler("ann", 15, 2), traveler("bo", 15, 3)])
  expect book.booked("ann") is none and book.booked("bo") == slot(5, "09:00", "09:45")
}

test "an emergency can have what's left of today" {
  var book = Book.empty()
  book.run(office([4, 5]), 4, [traveler("a", 7), traveler("b", 7)], time: "09:40")
  expect book.booked("a") == slot(4, "09:40", "09:55") and book.booked("b") is none
}

test "an emergency that was already waiting goes before a new one" {
  var book = Book.empty()
  book.run(office([20]), 4, [traveler("ann", 9, 4)])
  book.run(office([5, 20]), 4, [traveler("bo", 8, 4)])
  expect book.booked("ann") == slot(5, "09:00", "10:00") and book.booked("bo") is none
}

test "a traveler who missed the trip keeps their place in line" {
  var book = Book.empty()
  book.run(office([20], reserve: 4), 4, [traveler("ann", 6), applicant("bo")])
  book.run(office([20], reserve: 3), 7)
  expect book.booked("ann") == slot(20, "09:00", "09:15") and book.booked("bo") is none
}

test "a new application can't have a travel date in the past" {
  var book = Book.empty()
  expect book.run(office([9]), 4, [traveler("ann", 3)]) fails Refusal.travel_date_passed("ann")
}

test "an earlier date is only offered, and is kept from newcomers meanwhile" {
  var book = book_with_offer()
  book.run(office([10, 11, 20]), 5, [applicant("bo")])
  expect book.booked("ann") == slot(20, "09:00", "10:00")
  expect book.party("ann").offer
    == Offer { slot: slot(10, "09:00", "10:00"), made_on: jan(4), answer_by: jan(6) }
  expect book.booked("bo") == slot(11, "09:00", "09:15")
}

test "accepting an offer frees the old slot for the next in line" {
  var book = book_with_offer()
  book.run(office([10, 20]), 4, [applicant("bo")])
  book.run(office([10, 20]), 5, replies: [("ann", :accept(when(10, "09:00")))])
  expect book.booked("ann") == slot(10, "09:00", "10:00") and book.offered("ann") is none
  expect book.booked("bo") == slot(20, "09:00", "09:15")
}

test "a declined day isn't offered again, but another is" {
  var book = book_with_offer()
  book.run(office([10, 11, 20]), 5, replies: [("ann", :decline(when(10, "09:00")))])
  expect book.booked("ann") == slot(20, "09:00", "10:00")
  expect book.offered("ann") == slot(11, "09:00", "10:00")
}

test "days that were declined or given up stay ruled out in later runs" {
  hours = office([10, 11, 20])
  var book = book_with_offer()
  book.run(hours, 5, replies: [("ann", :decline(when(10, "09:00")))])
  book.run(hours, 5, replies: [("ann", :decline(when(11, "09:00")))])
  book.run(hours, 6, replies: [("ann", :rebook(when(20, "09:00")))])
  book.run(hours, 7)
  expect book.booked("ann") is none and book.offered("ann") is none
  expect book.party("ann").application.cannot_come == Set.of([jan(10), jan(11), jan(20)])
}

test "an offer that isn't answered lapses, and no more are made" {
  var book = book_with_offer()
  book.run(office([10, 11, 20]), 6)
  expect book.offered("ann") is not none
  book.run(office([10, 11, 20]), 7)
  expect book.booked("ann") == slot(20, "09:00", "10:00") and book.offered("ann") is none
}

test "a late answer counts while the offer is still in the book and hasn't passed" {
  var book = book_with_offer()
  accepts = ("ann", Reply.accept(when(10, "09:00")))
  expect book.run(office([11, 20]), 11, replies: [accepts]) fails Refusal.offer_has_passed("ann")
  book.run(office([10, 20]), 9, replies: [accepts])
  expect book.booked("ann") == slot(10, "09:00", "10:00")
}

test "the day of an offer can be skipped" {
  var book = book_with_offer()
  book.run(office([20]), 12)
  expect book.booked("ann") == slot(20, "09:00", "10:00")
}

test "an offer is withdrawn if its counter closes, and can't be accepted" {
  var book = book_with_offer()
  accepts = ("ann", Reply.accept(when(10, "09:00")))
  expect book.run(office([20]), 5, replies: [accepts]) fails Refusal.no_counter_for(["ann"])
  book.run(office([20]), 5)
  expect book.booked("ann") == slot(20, "09:00", "10:00") and book.offered("ann") is none
}

test "a reply about another slot, or from a stranger, is refused" {
  var book = book_with_offer()
  hours = office([10, 11, 20])
  named = each(when(11, "09:00"), when(10, "09:15"))
  no_offer = Refusal.no_such_offer("ann", named)
  no_appointment = Refusal.no_such_appointment("ann", named)
  expect book.run(hours, 5, replies: [("ann", :accept(named))]) fails no_offer
  expect book.run(hours, 5, replies: [("ann", :decline(named))]) fails no_offer
  expect book.run(hours, 5, replies: [("ann", :rebook(named))]) fails no_appointment
  expect book.run(hours, 5, replies: [("bo", :cancel)]) fails Refusal.not_in_book("bo")
}

test "a cancellation refills the reserve before anyone is given the rest" {
  var book = Book.empty()
  book.run(office([9]), 4, [applicant("ann", 4), applicant("bo"), applicant("cy")])
  book.run(office([9], reserve: 3), 5, replies: [("ann", :cancel)])
  expect book.parties.size == 2
  expect book.booked("bo") == slot(9, "09:00", "09:15") and book.booked("cy") is none
}

test "someone who agrees to rebook keeps their place, even after missing the appointment" {
  var book = Book.empty()
  book.run(office([9]), 4, [applicant("ann", 4), applicant("bo")])
  day = each(5, 10)
  book.run(office([12]), day, replies: [("ann", :rebook(when(9, "09:00")))], skip_to: day)
  expect book.booked("ann") == slot(12, "09:00", "10:00") and book.booked("bo") is none
}

test "an appointment that's only partly covered, or by two shifts, doesn't rule out its day" {
  var book = Book.empty(), hours = office([10])
  book.run(office([9]), 4, [applicant("ann", 2), applicant("bo", 3)])
  hours.shifts.push(shift([9], "09:15", "10:00"))
  if each(false, true) { hours.shifts.push(shift([9], "09:00", "09:15")) }
  book.run(hours, 5, replies: [("ann", :rebook(when(9, "09:00")))])
  expect book.booked("ann") == slot(9, "09:15", "09:45")
  expect book.booked("bo") == slot(10, "09:00", "09:45")
}

test "a party can rebook the new time that it's given, in another intake at the same time" {
  var book = Book.empty()
  book.run(office([9]), 4, [applicant("ann")])
  later = Office { ..office([]), shifts: [shift([9, 10], "09:30", "10:00")] }
  book.run(later, 4, replies: [("ann", :rebook(when(9, "09:00")))])
  book.run(later, 4, replies: [("ann", :rebook(when(9, "09:30")))])
  expect book.booked("ann") == slot(10, "09:30", "09:45")
}

test "when production slows, a traveler keeps the appointment and is offered the reserve" {
  hours = office([5, 6], reserve: 8)
  var book = Book.empty()
  book.run(hours, 4, [Application { ..traveler("ann", 9), wants_earlier: false }])
  book.run(Office { ..hours, production: Production { ..hours.production, express_days: 2 } }, 4)
  expect book.booked("ann") == slot(6, "09:00", "09:15")
  expect book.offered("ann") == slot(5, "09:00", "09:15")
}

test "an offer that's made for today leaves time to accept it" {
  var hours = office([5, 6], reserve: 8), book = Book.empty()
  book.run(hours, 4, [traveler("ann", 9)])
  hours.production.express_days = 2
  book.run(hours, 5, time: "09:10")
  offered = book.offered("ann") else panic("today is in time, and has room")

  book.run(hours, 5, replies: [("ann", :accept(offered.begins()))], time: "09:40")
  expect book.booked("ann") == offered
}

test "a new emergency is offered an earlier day only after those already waiting" {
  var book = Book.empty()
  book.run(office([6], reserve: 4), 4, [applicant("ann")])
  book.run(office([5, 6], reserve: 4), 4, [traveler("bo", 9), traveler("cy", 9)])
  expect book.booked("ann") == slot(5, "09:00", "09:15")
  expect book.offered("bo") == slot(5, "09:15", "09:30") and book.offered("cy") is none
}

test "only a traveler is watched, with the service that the last run in line named" {
  var book = book_on_the_day()
  expect book.watched.is_empty()
  book.run(with_standard_days(each(10, 20)), 6)
  expect book.parties.is_empty()
  expect book.watched
    == [Watch { id: "ann", seen: jan(5), travel_date: jan(20), ordered: :standard }]
}

test "a watch ends after the trip, whenever the passports arrive, and frees the id" {
  hours = with_standard_days(each(10, 12, 20))
  var book = book_on_the_day()
  if each(false, true) { book.run(hours, 6) }
  expect book.run(hours, 20, [applicant("ann")]) fails Refusal.id_in_use("ann")
  book.run(hours, 21, [applicant("ann")])
  expect book.watched.is_empty()
}

test "a watched party can cancel, even in the run that would end the watch" {
  var book = book_on_the_day()
  if each(false, true) { book.run(office([30]), 6) }
  book.run(office([30]), each(7, 17, 21), replies: [("ann", :cancel)])
  expect book.watched.is_empty()
}

test "expedited passports come by the sooner service, at each run's production times" {
  var book = book_on_the_day(), hours = office([30])
  book.run(hours, 6, replies: [("ann", :expedite)])
  expect book.watched[0].service() is :express and book.arrives(hours) == jan(8)

  hours.production.express_days = 8
  expect book.arrives(hours) == jan(15)
  hours.production.express_days = 10
  expect book.arrives(hours) == jan(16)
  hours.production.standard_days = 12
  expect book.arrives(hours) == jan(17)
}

test "expediting after the estimated arrival is taken, and doesn't put the arrival off" {
  var book = book_on_the_day()
  if each(false, true) { book.run(office([30]), 6) }
  book.run(office([30]), 17, replies: [("ann", :expedite)])
  expect book.watched[0].service() is :express and book.arrives(office([30])) == jan(16)
}

test "expediting is taken even in the run that ends the watch, and frees the id" {
  var book = book_on_the_day()
  if each(false, true) { book.run(office([30]), 6) }
  book.run(office([30]), 21, [applicant("ann")], replies: [("ann", :expedite)])
  expect book.watched.is_empty()
}

test "only a traveler on standard whose appointment has begun can expedite" {
  var book = Book.empty()
  hours = office([5, 30])
  book.run(hours, 4, [traveler("ann", 9), applicant("bo"), traveler("cy", 20, 4)])
  book.run(hours, 5)
  expect book.run(hours, 5, replies: [("ann", :expedite)]) fails Refusal.cannot_expedite("ann")
  expect book.run(hours, 6, replies: [("ann", :expedite)]) fails Refusal.already_express("ann")
  id = each("bo", "cy")
  expect book.run(hours, 6, replies: [(id, :expedite)]) fails Refusal.cannot_expedite(id)
  expect book.run(hours, 6, replies: [("di", :expedite)]) fails Refusal.not_in_book("di")
}

test "bad replies are named from the line first, then older watches, then new ones" {
  var book = Book.empty()
  hours = office([5, 6, 30])
  book.run(hours, 4, [traveler("new", 9), applicant("bo", 4), traveler("old", 8)])
  book.run(hours, 5)
  book.run(hours, 6)
  var replies: List<(Str, Reply)> = [("new", :expedite)]
  expect book.run(hours, 7, replies: replies) fails Refusal.already_express("new")
  replies.push(("old", :expedite))
  expect book.run(hours, 7, replies: replies) fails Refusal.already_express("old")
  replies.push(("bo", :expedite))
  expect book.run(hours, 7, replies: replies) fails Refusal.cannot_expedite("bo")
}

test "expediting is taken, or the message gives a condition that the party doesn't meet" {
  (has_trip, has_appointment) = (each(false, true), each(false, true))
  (day, time) = each((4, "12:00"), (5, "09:00"), (5, "09:01"), (6, "00:00"))
  hours = office(if has_appointment { [5, 30] } else { [30] })
  application = if has_trip { traveler("ann", 25) } else { applicant("ann") }
  var book = Book.empty()
  book.run(hours, 4, [away_on(application, [30])])

  has_begun = has_appointment and when(5, "09:00") < when(day, time)
  book.run(hours, day, replies: [("ann", :expedite)], time: time, skip_to: day) catch refusal {
    message = "{refusal}"
    expect message.starts_with("ann: ") and not (has_trip and has_begun)
    expect has_trip or message.contains("needs a trip")
    expect has_begun or message.contains("an appointment that has begun")
    return
  }

  expect has_trip and has_begun
}

test "on the day, a party with no trip can't expedite, and one that rebooks starts afresh" {
  var book = book_on_the_day()
  hours = office([5, 6])
  refusal = Refusal.cannot_expedite("bo")
  expect book.run(hours, 5, replies: [("bo", :expedite)], time: "12:00") fails refusal
  book.run(hours, 5, replies: [("ann", :expedite)], time: "12:00")
  expect book.party("ann").service == :express

  book.run(hours, 5, replies: [("ann", :rebook(when(5, "09:00")))], time: "12:00")
  expect book.booked("ann") == slot(6, "09:00", "09:15") and book.party("ann").service == :standard
}

test "a routine party that rebooks late waits for tomorrow, and can have the day in an emergency" {
  var book = Book.empty()
  var hours = Office { ..office([]), shifts: [shift([5, 9], "09:00", "13:00")] }
  book.run(hours, 4, [applicant("ann")])
  book.run(hours, 5, replies: [("ann", :rebook(when(5, "09:00")))], time: "12:00")
  expect book.booked("ann") == slot(9, "09:00", "09:15") and book.offered("ann") is none
  book.run(hours, 5, replies: [("ann", travels_on(8))], time: "12:00")
  expect book.offered("ann") == slot(5, "12:45", "13:00")
}

test "expediting on the day isn't an answer to an offer, which lapses" {
  var book = Book.empty()
  book.run(office([9]), 4, [traveler("ann", 25)])
  book.run(office([6, 9]), 4)
  book.run(office([9]), 9, replies: [("ann", :expedite)], time: "12:00")
  expect book.offered("ann") is none and not book.party("ann").application.wants_earlier
}

test "a missed appointment can be rebooked in the first run after it, and no later" {
  var book = book_on_the_day(), late = book_on_the_day()
  book.run(office([7]), 6, replies: [("ann", :rebook(when(5, "09:00")))])
  expect book.booked("ann") == slot(7, "09:00", "09:15") and book.watched.is_empty()

  late.run(office([7]), 6)
  named = when(5, "09:00")
  reply = each(Reply.rebook(named), Reply.accept(named), Reply.decline(named))
  expect late.run(office([7]), 6, replies: [("ann", reply)]) fails Refusal.has_left_line("ann")
}

test "a traveler whose day is skipped is watched, even after declining an offer" {
  var book = Book.empty()
  book.run(office([9]), 4, [traveler("ann", 25)])
  book.run(office([6, 9]), 4)
  book.run(office([30]), 10, replies: [("ann", :decline(when(6, "09:00")))], skip_to: 10)
  expect book.watched.map(watch => watch.seen) == [jan(9)]
}

test "a new travel date doesn't keep an offer from lapsing, and rules out no day" {
  var book = book_with_offer()
  book.run(office([10, 11, 20]), 7, replies: [("ann", travels_on(40))])
  expect book.booked("ann") == slot(20, "09:00", "10:00") and book.offered("ann") is none
  expect book.party("ann").application
    == Application { ..traveler("ann", 40, 4), wants_earlier: false }
}

test "an offer that's too late for the new trip gives way to one that's in time" {
  var book = book_with_offer()
  book.run(office([7, 10, 20]), 5, replies: [("ann", travels_on(12))])
  expect book.booked("ann") == slot(20, "09:00", "10:00")
  expect book.offered("ann") == slot(7, "09:00", "10:00")
}

test "an offer is withdrawn if a later day opens, and its party is no longer urgent" {
  var book = book_with_emergency_offer()
  book.run(office([7, 20], reserve: 4), 5, replies: [("ann", travels_on(15))])
  expect book.offered("ann") == slot(7, "09:00", "10:00")
  book.run(office([7, 12, 20], reserve: 4), 5)
  expect book.offered("ann") is none and book.booked("ann") == slot(20, "09:00", "10:00")
  expect book.party("ann").application == traveler("ann", 15, 4)
}

test "a withdrawn slot that isn't held is shared again, in the order of the line" {
  var book = book_with_emergency_offer()
  book.run(office([7, 20]), 6, replies: [("ann", travels_on(40))])
  expect book.party("ann").offer
    == Offer { slot: slot(7, "09:00", "10:00"), made_on: jan(6), answer_by: jan(7) }
}

test "an offer that lapses in the run that ends the emergency still counts as lapsed" {
  var book = book_with_emergency_offer()
  book.run(office([7, 10, 20]), 7, replies: [("ann", travels_on(40))], time: "12:00")
  expect book.offered("ann") is none and not book.party("ann").application.wants_earlier
}

test "an ordinary offer stays, though its party becomes an emergency and then stops being one" {
  var book = book_with_offer()
  offer = book.party("ann").offer
  for day in [13, 40] {
    book.run(office([10, 20], reserve: 4), 5, replies: [("ann", travels_on(day))])
    expect book.party("ann").offer == offer
  }
}

test "a new travel date doesn't change a service that has begun, even if it wasn't recorded" {
  (old_day, new_day, service) = each((20, 10, Service.standard), (10, 20, Service.express))
  var book = Book.empty()
  hours = office([5, 30])
  book.run(hours, 4, [traveler("ann", old_day)])
  book.run(hours, 5)
  if each(false, true) { book.parties[0].service = none }
  if each(false, true) {
    book.run(hours, 5, replies: [("ann", travels_on(new_day))], time: "12:00")
  }

  book.run(hours, 6, replies: [("ann", travels_on(new_day))])
  expect book.watched
    == [Watch { id: "ann", seen: jan(5), travel_date: jan(new_day), ordered: service }]
}

test "a tight appointment is never moved to the day of the run" {
  var book = Book.empty()
  book.run(careful_office([4, 5]), 4, [traveler("ann", 8)])
  expect book.booked("ann") == slot(5, "09:00", "09:15")
}

test "with no safe day, an appointment is moved only if the passports would arrive sooner" {
  var hours = careful_office([8, 9]), book = Book.empty()
  (weekend, day) = each((Weekday.sunday, 8), (Weekday.saturday, 9))
  hours.production.weekend = [weekend]
  hours.policy.spare_days = 5
  book.run(hours, 4, [traveler("ann", 13)])
  expect book.booked("ann") == slot(day, "09:00", "09:15")
}

test "a family that got nothing is seated once enough of those behind it have been moved" {
  var book = Book.empty()
  family = away_on(traveler("cy", 10, 4), [5, 6])
  book.run(careful_office([5, 6, 7]), 4, [traveler("ann", 10), family, traveler("bo", 10)])
  expect book.booked("ann") == slot(6, "09:00", "09:15")
  expect book.booked("bo") == slot(6, "09:15", "09:30")
  expect book.booked("cy") == slot(7, "09:00", "10:00")
}

test "an emergency that's seated on a second try is moved too, when its turn comes" {
  var book = Book.empty()
  book.run(careful_office([5, 6, 7, 8]), 4, [
    away_on(traveler("ann", 11, 4), [7]),
    traveler("bo", 10, 4),
    away_on(traveler("cy", 11, 4), [5, 6]),
  ])

  expect ["ann", "bo", "cy"].filter_map(id => book.booked(id)?.date) == [jan(6), jan(5), jan(7)]
}

test "released time is saved up for a waiting family, and not lost to newcomers piece by piece" {
  var book = Book.empty()
  book.run(slow_release(), 4, [applicant("ann", 3)])
  for day in 7..=9 { book.run(slow_release(), day, [applicant("new {day}")]) }
  expect book.booked("ann") == slot(10, "09:00", "09:45")
  expect book.parties.count(party => party.appointment is not none) == 1
}

test "two waiting families don't count on one gap while a newcomer takes the other" {
  var hours = Office { ..office([10, 11], reserve: 8), policy: Policy { urgent_days: 8 } }
  for counter in ["B", "C", "D"] {
    hours.shifts.push(shift([10, 11], "09:00", "09:30", counter))
  }

  hours.shifts.push(shift([11], "09:00", "09:15", "E"))

  var book = Book.empty()
  book.run(hours, 2, [applicant("ann", 4), applicant("bo", 4)])
  book.run(hours, 2, [applicant("cy", 3)])
  for day in 3..=9 { book.run(hours, day) }
  expect book.booked("ann") == slot(10, "09:00", "10:00")
  expect book.booked("bo") == slot(11, "09:00", "10:00") and book.booked("cy") is none
}

test "nothing is saved up for a family that will never fit" {
  var book = Book.empty()
  book.run(slow_release(), 7, [applicant("ann", 4), applicant("bo")])
  expect book.booked("bo") == slot(10, "09:00", "09:15")
}

test "an emergency can take what was saved up, and the rest then goes to others" {
  var book = Book.empty()
  book.run(slow_release(), 8, [applicant("ann", 3), applicant("bo")])
  expect book.booked("bo") is none
  book.run(slow_release(), 8, [traveler("cy", 13)])
  expect book.booked("cy") is not none and book.booked("bo") is not none
}

test "a book that was edited to put two parties in one slot is refused" {
  var book = Book.empty()
  book.run(office([9]), 4, [applicant("ann", 2), applicant("bo")])
  book.parties[1].appointment = Appointment { slot: slot(9, "09:15", "09:30"), booked_on: jan(4) }
  expect book.run(office([9]), 5) fails Refusal.no_counter_for(["bo"])
}

test "an offer stands until its slot has begun, and not a minute longer" {
  hours = office([5, 20])
  var book = Book.empty()
  book.run(office([20]), 3, [applicant("ann")])
  book.run(hours, 4)
  expect plan(book, hours, intake_on(5, time: "09:00")).book().offered("ann")
    == slot(5, "09:00", "09:15")
  expect plan(book, hours, intake_on(5, time: "09:01")).book().offered("ann") is none
}

test "someone who cancels and applies again goes to the end of the line" {
  var book = Book.empty()
  book.run(office([9]), 4, [applicant("ann", 4), applicant("bo")])
  book.run(office([9]), 5, [applicant("ann 2", 4)], replies: [("ann", :cancel)])
  expect book.parties.map(party => party.application.id) == ["bo", "ann 2"]
  expect book.booked("bo") == slot(9, "09:00", "09:15") and book.booked("ann 2") is none
}

test "an id can't be canceled and applied for in one intake, even if it isn't in the book" {
  var book = Book.empty()
  book.run(office([9]), 4, [applicant("ann")])
  id = each("ann", "stranger")
  intake = intake_on(5, [applicant("bo"), applicant(id)], replies: [(id, :cancel)])
  expect plan(book, office([9]), intake) fails Refusal.id_in_use(id)
}

test "an id is free again in the intake after its cancellation" {
  var book = Book.empty()
  book.run(office([9]), 4, [applicant("ann")])
  book.run(office([9]), 4, replies: [("ann", :cancel)])
  book.run(office([9]), 4, [applicant("ann", 2)])
  expect book.booked("ann") == slot(9, "09:00", "09:30")
}

test "the largest reserve on the last dates that there are still goes only to an emergency" {
  (eve, last) = (Date { year: 9999, month: 12, day: 30 }, Date { year: 9999, month: 12, day: 31 })
  var hours = office([], reserve: u32.max_value())
  hours.shifts[0].dates = Set.of([last, eve])
  hours.production = Production { standard_days: 65_535, express_days: 0, delivery_days: 0 }
  hours.policy.urgent_days = 65_535
  applicants = [applicant("ann"), Application { ..applicant("bo"), travel_date: last }]
  book = plan(Book.empty(), hours, Intake { ..intake_on(4, applicants), date: eve }).book()
  expect book.booked("ann") is none and book.booked("bo")?.date == eve
}
