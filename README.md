# Passport Appointment Reserves

If a passport office books every appointment early, nothing is left for someone who must travel next
week. This library, which comes with a small command, holds back some places on each coming day for
such travelers. As the day nears, it releases them to the people who have waited longest.

The desk runs it every day, with three files. The *book* remembers everyone from one run to the
next, the *office* gives the opening hours and production times, and the *intake* has the new
applications and replies. The run saves the book and prints a *sheet*, which shows the appointments,
the offers of earlier dates and the travelers who can't be served in time.

## Try it

    stet build -o tmp/reserves
    tmp/reserves new tmp/book.json
    tmp/reserves plan tmp/book.json demo/office.json demo/monday.json
    tmp/reserves plan tmp/book.json demo/office.json demo/tuesday.json

On Monday the Okafors, a family of four, have to wait. Tuesday's intake, demo/tuesday.json, has a
cancellation and two applications:

    {
      "date": "2027-01-12",
      "time": "08:00",
      "replies": { "chen": { "answer": "cancel" } },
      "applicants": [
        { "id": "reyes", "people": ["Luz", "Teo"] },
        { "id": "ito", "people": ["Aki"], "travel_date": "2027-01-21" }
      ]
    }

By then enough time has been released for the Okafors. Aki Ito gets a place for a sudden trip, and
the cancellation becomes an offer to the Silvas, who accept it in demo/wednesday.json.

    Plan of 2027-01-12 (* marks what was made today)

    Cannot be served in time:
    id     travels     why
    novak  2027-01-13  even an appointment today would be too late

    Appointments:
    id        when                         people              service   arrives     travels
    haddad    2027-01-12 09:00-09:15 at A  Rima                express   2027-01-15  2027-01-16
    lind      2027-01-12 09:15-10:00 at A  Maja, Erik, Liv     standard  2027-02-04  -
    okafor *  2027-01-13 09:00-10:00 at A  Ada, Obi, Ife, Uzo  standard  2027-02-05  -
    ito *     2027-01-14 09:00-09:15 at A  Aki                 express   2027-01-20  2027-01-21
    silva     2027-01-15 09:00-09:30 at A  Rui, Ana            standard  2027-02-09  -

    Offers of earlier dates:
    id       when                         answer by
    silva *  2027-01-14 09:15-09:45 at A  2027-01-14

    Waiting:
    id     travels
    moss   -
    reyes  -

    Minutes:
    date        counter  booked  offered  reserved  saved  open
    2027-01-12       90      60        0         0      0    30
    2027-01-13       90      60        0        30      0     0
    2027-01-14       90      15       30        45      0     0
    2027-01-15       90      30        0        60      0     0

`--json` prints the sheet as JSON, and `--dry-run` leaves the book unchanged. An intake with no
replies or applicants prints the sheet again.

The exit code is 1 if the inputs contradict each other and 2 if a file is bad, and then nothing is
saved. It's 3 if the plan was made but couldn't be printed.

## The words
- A *party* is one person or a family. The *line* is the parties in the order that they applied, and
  a *slot* is the unbroken time at one counter in which a party is seen.
- Passports are *in time* if they arrive before the travel date. They're *safe* if they'd still be
  in time `spare_days` working days later, and *tight* if they're in time but not safe. The
  sheet marks those that are TIGHT or TOO LATE.
- The *service* is standard or express production. A day is in time or safe if it would be by
  express, and standard is named only where it's safe or there's no trip.
- A traveler is *urgent* if they have to be seen within `urgent_days`. An *emergency* is an urgent
  traveler with no appointment that's in time, and one that has no offer either is *stranded*.
- An appointment has *begun* in any run that's later than its start.

## How time is shared
1. **Each day holds a reserve.** The full reserve is the fewest places that would have been enough
   on `cover_percent` of past days. A day holds all of it until it's `urgent_days` away, and then
   releases an even share each day, down to nothing on the day itself.
2. **Emergencies are placed first,** and only they may use the reserve. Each gets the last day
   that's in time, which leaves nearer days for those who must leave sooner.
3. **Those who were just given a tight slot are moved,** in line order, to the last safe day with
   room. Failing that, they get the earliest day with room, if the passports would arrive sooner. A
   move may use the reserve, but never goes to the day of the run. After each one, the stranded are
   tried again.
4. **Released time goes to everyone in line order.** Each party gets the earliest slot from tomorrow
   on. For one that already has an appointment, it's only an offer. If a family needs more than has
   been released, the released time is saved up for it.

From the first run after the day of their appointment, a traveler leaves the line and is *watched*.
Each run works out when their passports will arrive, from its own production times, and lists them
as not in time if that's too late. The arrival is only an estimate, so the watch ends only on
`cancel`, or in the first run that's dated after the trip.

NOTES.md has the finer rules.

## The files
demo/ has an office and three intakes. The **office** may change from run to run.

| Field | Meaning |
|-|-|
| `shifts` | Each has a `counter`, when it `opens` and `closes`, and its `dates`. Use two for a day with a break. |
| `production` | This has `standard_days`, `express_days` and `delivery_days`, in working days after the appointment. It may have `holidays`, and a `weekend` other than `["saturday", "sunday"]`. |
| `past_urgent` | This lists how many people came with an urgent request on each past office day. |
| `policy` | This may set `minutes_per_person` (15), `cover_percent` (90), `urgent_days` (7), `offer_days` (2) and `spare_days` (0). |

The **intake** is what has reached the desk since the last run.

| Field | Meaning |
|-|-|
| `date`, `time` | These say when the run is, and both are required. |
| `applicants` | Each has an `id` and the names of its `people`. It may have a `travel_date`, dates that they `cannot_come`, and `"wants_earlier": false` to get no offers while its appointment is in time. |
| `replies` | This has a reply for each id that has sent one, with an `answer` from the next table. |
| `skip_to` | A run that would skip a day with a confirmed appointment is refused. If that day's run was really missed, set this to the intake's own `date`, and the skipped appointments leave the line. |

| Answer | Meaning |
|-|-|
| `accept`, `decline` | The party takes or turns down the offer that begins at this `date` and `time`. |
| `rebook` | It gives up the appointment at this `date` and `time`, and keeps its place in line. |
| `travel` | It has a new `travel_date`, and keeps its appointment and its place in line. |
| `expedite` | It's a traveler whose appointment has begun on standard, and it wants express. The passports arrive as if it had been seen for express today, or on their standard date if that's sooner. |
| `cancel` | It leaves the line, or its watch ends. To change anything but the trip, cancel and apply again under a new id, at the end of the line. |

## Limits
- **Run it every day,** even when the office is closed, since only a run gives out released time. A
  waiting traveler may never be listed as not in time if their trip passes between runs.
- **A wrong date or time can't be told from a right one,** unless it skips an appointment's day. An
  earlier one is refused after it, and a date that's past a trip ends its watch. So check them, and
  keep a copy of the book.
- **The office's file is taken as true.** A mistyped production time can make late passports look in
  time, and so can deleting a past holiday, since each run works out arrivals afresh.
- **A move can take time that a later run's emergency needed,** since it uses up the nearer days.
- **Saved-up time may not seat its family.** A routine family that always needs the reserve's last
  share waits for ever.
- **The program doesn't know when passports are delivered.** Cancel the watch then, or a later delay
  can list that party.
- **Nor does it know who came.** A missed appointment can be rebooked only up to the first run after
  its day. After that, a no-show cancels any watch, and applies under a new id.
- **A reply goes to whoever has its id now.** If an id is used again, an old intake can cancel the
  new application or change its trip.
- **To close a day before everyone has replied,** trim its shifts to the appointments that are left.

## As a library
Everything but src/main.stet is free of files and clocks. A module in src/ can run a day like this:

```stet
import ./offices { Office }
import ./parties { Book }
import ./planner { Intake }
import ./reports { Report }

// Start from Book.empty(). This fails with a Refusal, and then the book is unchanged.
pub fn run_day(edit book: Book, office: Office, intake: Intake) -> Report {
  planned = planner.plan(book, office, intake)
  book = planned.book()
  reports.report(planned)
}
```

## What's proved, and what's only tested
These are **proved** for any book, office and intake. The exact words are in the claims on
`planner.plan` and `reports.report`, and in src/proofs. The proofs are about calls that end, and
don't rule out a panic, after which the command has saved nothing.
- **Counter time.** A day's booked, offered and reserved minutes never exceed its shifts. Each slot
  is inside one shift, and no two parties have one counter at the same time.
- **Confirmed appointments.** One stays as it is until its day has passed, unless its party cancels,
  rebooks or accepts an offer. An intake that's run twice in a row is refused or moves none, and no
  appointment's day is skipped without `skip_to`.
- **The line.** It keeps its order, and newcomers join at its end. A party leaves only by canceling,
  or once its appointment's day has passed.
- **Ruled-out days.** Only declining an offer, or rebooking a covered appointment that hasn't begun,
  rules out a day, and no such day is forgotten.
- **New slots.** Each one that a run gives out is long enough for the whole family, hasn't begun, is
  in time for any trip and is on a day that they can come. An accepted offer isn't judged again.
- **Offers.** One is made only for an earlier day. It's kept until it lapses, is too late or loses
  its counter, or its party accepts, declines, rebooks or cancels. One that's recorded as made to an
  emergency also ends when the emergency does. This assumes a book with no two parties in one slot.
- **The reserve.** Each day holds what's due, or else all its free places. Only an emergency is
  given held time, or a slot today.
- **Emergencies.** One is left stranded only if every slot that would do is at least partly taken,
  and none was given whole in that run to anyone but an emergency ahead of it. No move strands one.
- **Released time.** If a run leaves a party waiting, no slot that would have suited it went to
  anyone behind it but an emergency. Nor is one open from tomorrow on, unless it's held or saved up.
- **Services and watches.** Once an appointment has begun, only expediting changes its recorded
  service. Each run up to the trip lists a watched traveler whose passports would be too late.
- **Refusals.** A run is refused only for a reason that's true of its inputs.
- **The report.** It shows exactly the plan's appointments, offers, watches and minutes, and who is
  waiting or not in time. It calls passports in time only if they'd arrive before the trip.

These are **only tested,** by examples and by comparing made-up seasons with a plain model:
- The proofs don't limit how much time is saved up. They would allow all released time to be saved
  up, and none given to routine applicants.
- They don't say that an emergency gets the last day that's in time, that each tight slot is moved
  when it should be, or which part of a day a party gets.
- They don't compare a run with another. It's tested that routine newcomers make no difference to
  those ahead of them, that days to spare strand nobody, and that resending a travel date changes
  nothing.
- They don't say when an offer lapses, or that a party keeps its wish for an earlier day until then.
- They don't say that every bad intake is refused, which fault, ids and dates a refusal names, or in
  what words.
- They don't cover the command's files and printing, including crashes and two desks at once.

In one simulated 60-day season of a full office, in which everyone came alone, 150 travelers missed
their trips with no reserve. With one, none did, and 102 of 1,180 places went unused. At 10
counters, a run with 100,000 applications takes about a second and 150 MB. The stranded are looked
at after every move, so a run with over 50,000 of them and a year of moves took 8 seconds.
