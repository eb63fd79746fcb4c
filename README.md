# Passport Appointment Reserves

A library, with a small command, that shares passport appointments between routine applicants and
urgent travelers. It holds back places on each coming day for emergencies that haven't arrived yet,
and releases them as the day nears. The desk gets appointments, offers of earlier dates and a list
of travelers who can't be served in time. A traveler who has been seen is watched until their
trip has gone by.

## Try it

    stet build -o tmp/reserves
    tmp/reserves new tmp/book.json
    tmp/reserves plan tmp/book.json demo/office.json demo/monday.json
    tmp/reserves plan tmp/book.json demo/office.json demo/tuesday.json
    tmp/reserves plan tmp/book.json demo/office.json demo/wednesday.json

On Monday the Okafors, a family of four, have to wait. By Tuesday enough has been released for them,
Aki Ito gets a place for a sudden trip, and a cancellation becomes an offer:

    Cannot be served in time:
    id     travels     why
    novak  2027-01-13  even an appointment today would be too late

    Appointments:
    id        when                         people              service   arrives     travels
    haddad    2027-01-12 09:00-09:15 at A  Rima                express   2027-01-15  2027-01-16
    lind      2027-01-12 09:15-10:00 at A  Maja, Erik, Liv     standard  2027-02-04  -
    okafor *  2027-01-13 09:00-10:00 at A  Ada, Obi, Ife, Uzo  standard  2027-02-05  -
    ito *     2027-01-14 09:00-09:15 at A  Aki                 express   2027-01-20  2027-01-21
    silva     2027-01-15 09:00-09:30 at A  Rui, Ana            standard  2027-02-09  -

    Offers of earlier dates:
    id       when                         answer by
    silva *  2027-01-14 09:15-09:45 at A  2027-01-14

The sheet goes on with who is waiting, anyone who is watched, and each day's minutes. `--json`
prints it as JSON, and `--dry-run` leaves the book unchanged. An intake with no replies or
applicants prints it again.

The exit code is 1 if the inputs contradict each other and 2 if a file is bad, and then nothing is
saved. It's 3 if the plan was made but couldn't be printed.

Run it every day, even when the office is closed, since released time is only given out by a run.
A waiting traveler may never be listed as not in time if their trip passes during a long gap between
runs.

A run is refused if it would skip a day that has a confirmed appointment. If that run was really
missed, set the intake's `skip_to` to its own date, and the skipped appointments leave the line. A
wrong date that skips no such day can't be told from a right one, and an earlier date is refused
after it, so check the date and keep a copy of the book.

## How time is shared
1. **The full reserve** is the fewest places that would have been enough on `cover_percent` of past
   days. A day holds all of it until it's `urgent_days` away, and then releases an even share each
   day, down to nothing on the day itself.
2. **Urgent travelers** are placed first, and only they may use the reserve. Each gets the last day
   that's in time, which leaves nearer days for those who must leave sooner.
3. **Those who were just given a tight slot** are moved, in line order, to the last safe day with
   room. Failing that, they get the earliest day with room, if the passports would arrive sooner. A
   move may use the reserve, but never goes to the day of the run. After each one, the emergencies
   that got nothing are tried again.
4. **Then everyone, in the order that they applied,** gets the earliest unreserved time from
   tomorrow on. For someone who already has an appointment, it's only an offer. If a family needs
   more than has been released, the released time is saved up for it, though that may not seat it.

Passports are *safe* if they'd still be in time arriving `spare_days` working days later, and
*tight* if they're in time but not safe. A day is judged by express production, and standard is
named only where it's safe or there's no trip. A tight appointment's `timing` is `tight`, and the
sheet marks it TIGHT.

A move never leaves an emergency in the same run without a slot. But **it can take time that a later
run's emergency needed,** since it uses up the nearer days.

An offer that was made to an emergency is withdrawn once its party is no longer one, because the
trip was put off, production sped up or anything else. Accepting it in that run still counts.
Otherwise the time is shared again in that run.

NOTES.md has the finer rules and their limits.

## Changing a travel date
Any party in the book, in line or watched, with or without a trip, can reply
`{"answer": "travel", "travel_date": "2027-01-13"}`. From that run on, urgency, timing, the lists
and the end of a watch all go by the new date. A date before the run's is refused.

The party keeps its appointment and its place in line. If the appointment is now too late, the party
is listed, and is offered a day that's in time when there is one. The reply isn't an answer to an
offer, and rules out no day.

## Watching passports
Each run names an appointment's service afresh, up to its start. In any later run it's fixed, and
the arrival and timing follow it. For the rest of that day, a traveler on standard can reply
`expedite`, and is listed with `must_expedite` if only that would be in time.

From the first run after the day of their appointment, a traveler is *watched*, with that service.
They have no slot, but their id is still in use. Each run works out the arrival from its own
production times, and shows it under `watched`. That's only an estimate, so the watch ends only on
`cancel`, or in the first run that's dated after the travel date.

Passports that would be too late are also listed as not in time. The reason is `must_expedite` if
expediting in this run would be in time, and otherwise `arrives_late`.

A watched party can reply `cancel`, which ends the watch, or `expedite` if it's on standard. Its
passports then arrive as if it had been seen for express on that run's date, or on their standard
date if that's sooner. A missed appointment can be rebooked only up to the first run after its day.

## The files
demo/ has an example of each. The **office** may change from run to run.

| Field | Meaning |
|-|-|
| `shifts` | Each has a `counter`, when it `opens` and `closes`, and its `dates`. Use two for a day with a break. |
| `production` | `standard_days`, `express_days` and `delivery_days`, in working days after the appointment. Optionally `holidays`, and a `weekend` other than `["saturday", "sunday"]`. |
| `past_urgent` | How many people came with an urgent request on each past office day. |
| `policy` | Optionally `minutes_per_person` (15), `cover_percent` (90), `urgent_days` (7), `offer_days` (2) and `spare_days` (0). |

The **intake** is what has reached the desk since the last run.

| Field | Meaning |
|-|-|
| `date`, `time` | When the run is. Both are required. |
| `skip_to` | Optional. If it's the same as `date`, it confirms that days with appointments have gone by without a run. Any other date is ignored. |
| `applicants` | Each has an `id` and the names of its `people`. Optionally a `travel_date`, dates that they `cannot_come`, and `"wants_earlier": false`. |
| `replies` | By id, an `answer`: `accept` or `decline` an offer, `rebook` an appointment, `cancel`, `expedite`, or `travel` with a `travel_date`. The first three name the slot's `date` and `time`. |

To change anything else in an application, cancel it and apply again under a new id, at the end of
the line. An intake that cancels an id and has an applicant with that id is refused. A cancellation
goes to whoever has that id now, so if an id is used again, an old intake can cancel the new
application. The same goes for a new travel date.

If a counter closes, a party that rebooks may get the same date and time at another counter. Its
reply would then match the new appointment, so that reply is refused in any further intake with the
same `date` and `time`. In a later intake, up to the start, it's taken as a new request, and rules
out the day.

Rebooking in a run that's later than the appointment's start doesn't rule out its day. The party
keeps its place in line, and an emergency can be given what's left of that day.

## Limits
- **A wrong time can't be told from a right one,** and a wrong date that's past a trip still ends
  its watch. Past holidays must stay in the office's file, since each run works out arrivals afresh.
- **The program doesn't know when passports are delivered.** Cancel the watch then, or a later delay
  can list that party.
- **Nor does it know who came.** A no-show who is too late to rebook cancels any watch, and applies
  under a new id.
- **To close a day before everyone has replied,** trim its shifts to the appointments that are left.
- **Saved-up time may not seat its family.** A routine family that always needs the reserve's last
  share waits for ever.

## As a library
Everything but src/main.stet is free of files and clocks. From a module in src/:

```stet
import ./offices { Office }
import ./parties { Book }
import ./planner { Intake }
import ./reports { Report }

// Start from Book.empty(). This fails with a Refusal, and then the book is unchanged.
pub fn run_day(edit book: Book, office: Office, intake: Intake) -> Report {
  planned = planner.plan(book, office, intake)
  book = planned.book()
  reports.report(planned)
}
```

## What's proved, and what's only tested
Every rule here takes the intake's `date` and `time`, and that run's office file, as true. So a
wrong time, a mistyped production time or a past holiday that's been deleted can make late passports
look in time.

**Proved** of `planner.plan`, for any book, office and intake:
- **Counter time.** A day's booked, offered and reserved minutes never exceed the time in its
  shifts. Each appointment and offer is inside one shift, and no two have one counter at the same
  time.
- **The reserve.** Each coming day holds what the past counts and the policy call for, or all its
  free places if there are fewer. They needn't be side by side, so they may not seat a family.
- **Held time goes only to emergencies,** who are urgent travelers with no appointment that's in
  time. If anyone else is given a slot, it isn't today, and its day still has its whole reserve.
  That includes a slot that's withdrawn and offered again. Each new offer records whether its party
  is an emergency, and no run leaves such an offer with a party that's no longer one. An offer from
  an older book has no such record.
- **An emergency is left with nothing** only if every slot that would do is at least partly taken.
  No such slot was given whole, in that run, to anyone but an emergency ahead of them. They might
  still have fitted if other emergencies had been placed differently, or an offer taken back.
- **Moves** leave no emergency with nothing if it had a slot before them, and there are none with
  `spare_days` 0. The slot that's chosen for a move is never today, and is on the last safe day with
  room if there is one.
- **The line** keeps its order from run to run, and newcomers join at its end. A party leaves it
  exactly when it cancels or its appointment's day has passed, unless it asks to rebook.
- **Those waiting go first.** If a run leaves a party waiting, or wanting an earlier day, then no
  slot that would have suited it went to anyone behind it but an emergency. Nor is such a slot left
  open from tomorrow on, unless it's held or saved up. This doesn't cover a party that has an offer
  from an earlier run, or one made to it as an emergency. A slot suits a family only if it's long
  enough for all of them.
- **A confirmed appointment** stays as it is until its day has passed, unless its party cancels,
  asks to rebook it, or accepts an offer by its date and time. Accepting gives exactly that slot.
- **A new travel date** replaces any old one, and is refused if it's before the run's. It never
  costs a party its appointment or its place in line, and rules out no day.
- **An appointment's day is never skipped** unless `skip_to` confirms it. The refusal names the
  first day that would be.
- **Each slot that's newly booked or offered** is unbroken, and as long as the whole family needs.
  It hasn't begun, it's early enough for any trip, and it's on a day that they can come. Accepting
  an offer doesn't judge it again, so it can be too late if production slows in that run.
- **A run rules out a day** for a party exactly when the party declines an offer for it, or rebooks
  an appointment that hasn't begun and that the shifts still cover. Missing the appointment or
  losing its counter never rules the day out. Days that are ruled out are never forgotten.
- **An offer** is made only for an earlier day. It's kept until it lapses, is too late or loses its
  counter, the emergency that it was made to is over, or its party accepts, declines, rebooks or
  cancels. That assumes that the book wasn't edited to put two parties in one slot.
- **Who is watched** is exactly as described above, with the service that the book recorded, and no
  id is used twice among the line and the watches. `expedite` is taken only from a traveler on
  standard whose appointment has begun, and after a watch's first run the only other replies that
  are taken are `cancel` and `travel`.
- **An intake that's run twice in a row** is refused the second time, or leaves every appointment as
  it was, even if the office has changed.
- **A run is refused** only for a reason that's true of its inputs.

**Proved** of `reports.report`, for any plan:
- It shows each appointment as it's booked, with the day that the passports arrive. It calls one
  `in_time` exactly when it's safe, and `tight` when production and delivery can otherwise finish
  before the travel date. Up to the start, it names express production only where standard isn't
  safe. The book records the same service, unless there's no trip and it hasn't begun.
- Its offers are exactly the book's. It lists as not in time exactly the travelers whose appointment
  is too late and the urgent ones who have none, and then the watched whose passports are too late.
  It lists as waiting exactly the others in line who have no appointment.
- A traveler in line who isn't in time is given the first of these reasons that applies:
  `must_expedite` if their appointment has begun on standard and only express would do,
  `must_accept_offer` if they have an offer, `too_soon` if even today is too late, and otherwise
  `no_room`, even if there's room that they can't have.
- It shows each watch, by travel date and id, with its service, arrival and timing. It says
  `must_expedite` exactly when the passports are too late on standard and express would be in time.
- It shows each coming day that has a shift, once and in order, with the plan's own minutes.

**Proved** of the two together:
- From the first run after a traveler's appointment day until their latest travel date, each run in
  which their passports would be too late lists them, unless they cancel or go back in line. No
  production time, in that run or an earlier one, can end the watch.
- While a party keeps an appointment that has begun, the report and the next book have the service
  that the last book recorded, or express if the party expedites. Its watch begins with that
  service, and only expediting changes it.

Who is urgent and which days are working days are proved too. The proofs are about calls that end,
and don't rule out a panic, after which the command has saved nothing.

**Only tested,** by examples and by comparing made-up seasons and offices with a plain model:
- How much time is saved up for a waiting family. The proofs alone would allow all released time to
  be saved up, and none given to routine applicants.
- That a run's routine newcomers make no difference, in that run, to anyone who applied before them.
  They can still take time that a family could have used once more was released.
- That an emergency gets the last day that's in time, and which part of a day a party gets.
- That days to spare never leave an emergency without a slot that it would have had with
  `spare_days` 0. The moves are proved not to, and the rest is tested by planning each run both
  ways.
- That each tight slot is moved when it should be, and where it goes if no safe day has room.
- An offer's last day for an answer, that it does lapse then, and that a party with an unanswered
  offer keeps its wish for an earlier day until it lapses.
- That withdrawing an emergency's offer doesn't end its wish for an earlier day.
- That sending the travel date that a party already has changes nothing.
- That an intake with no `time` is a bad file, and the words of each refusal.
- That these are always refused: a date before the last run or after every shift, a family too large
  for any shift, a stranger's reply, and accepting a slot that has begun.
- Which ids, dates and shifts a refusal names, apart from the first skipped day.
- That a skip is judged before the replies, and that a new request to rebook isn't mistaken for a
  repeated one.

The command's files and printing are only tested too, including crashes and two desks at once.

In one simulated 60-day season of a full office, in which everyone came alone, 150 travelers missed
their trips with no reserve. With one, none did, and 102 of 1,180 places went unused. At 10
counters, a run with 100,000 applications takes about a second and 150 MB. Emergencies that got
nothing are looked at after every move, so a run with over 50,000 of them and a year of moves took
8 seconds.
