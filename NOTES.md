# Notes

## Open questions about the spec
None.

## Rules that must always hold
- **Counter time.** No day is promised more than it has: booked, offered and reserved minutes
  together never exceed its counter time, and no two parties are sent to one counter at the same
  time, or to a closed one.
- **Confirmed appointments.** Mine never moves unless I agree. A new travel date doesn't cost me it,
  nor does running the intake that made it again. Its day is never skipped over unless the desk
  confirms it.
- **The line.** I keep my place, even if my travel date changes, until I cancel or my appointment
  has passed.
- **Ruled-out days.** I'm never given a day that I've ruled out or declined, or on which I gave up
  an appointment that hadn't begun and that the shifts still covered. Missing my appointment or
  losing its counter never rules out its day.
- **New slots.** My family is seen together: one day, one counter, one after another.
- **The reserve.** Held time goes only to emergencies, until it's released. It's never left on offer
  to someone who is no longer one.
- **Emergencies.** Another traveler's days to spare never leave me, an emergency, without a slot
  that the same run would have given me with `spare_days` 0.
- **Released time.** It goes to those of us who were already waiting before any newcomer, unless the
  newcomer is an emergency. There are two more exceptions: a newcomer may have time that a larger
  waiting family can't use yet, and may pass a party that has an offer to answer.
- **Services and watches.** Once my appointment has begun, its service changes only if I expedite.
  After I've been seen, every run up to my trip in which my passports would be too late lists me,
  unless I cancel or rebook.
- **The report.** If I'm told that my appointment is in time, my passport can be made and delivered
  before the day that I travel. If I can't be served in time, the desk is told.

## Other rules that a user would notice
### Urgent travelers
- In judging who is urgent, a day beyond `urgent_days` counts even if it's full, so a traveler can
  wait while a nearer reserve goes unused. It doesn't count if it's closed, has no shift long enough
  for the family, or is one on which they can't come. Days after the last one in the office's file
  aren't taken as closed. Nobody checks that the trip is real.
- Emergencies are placed one at a time, in line order, and may take released time too. The reserve's
  places may be scattered. So a family can be stranded though enough places are held, or because
  someone ahead of it took the only long gap. No offer is taken back to make room.
- Only an emergency gets a slot on the day of the run. Its appointment can begin at that minute, and
  an offer is the last time that's left, so that there's as long as possible to accept it.
- A new emergency may get an appointment and an offer of an earlier day in the same run.
- A stranded traveler is tried again in each run. Once the trip has gone by, they're a routine
  applicant with the same place in line.
- A slot is moved only if an emergency was given it in this run, even on being tried again, and only
  once, when its turn in line comes. A move can take released time. For every other rule, a tight
  slot is simply in time.

### The reserve and released time
- A day's reserve is whatever is free, up to the amount to hold. So a cancellation refills it before
  anyone is given the time, and a larger reserve never takes back a slot.
- The reserve's last share never reaches those who are waiting, nor does what's released for a
  Monday if there's no run on the weekend.
- Time is saved up for a party on one day only: the first where the releases still to come will make
  it fit, beside those ahead of it. That's worked out afresh in each run, and emergencies or those
  ahead of it can still take that time.
- A slot never spans two shifts, even if one follows the other directly.

### Offers
- A party has one offer at a time, and isn't in line for other time until it has answered. `accept`,
  `decline`, `rebook` and `cancel` end the offer, and `travel` and `expedite` don't answer it.
- An offer lapses after `offer_days`, or when its slot begins, and that ends the party's wish for an
  earlier day.
- An offer is withdrawn if its counter closes, if it's no longer in time, or if the book records it
  as made to an emergency and its party is no longer one, even where the time isn't held. That rules
  out no day, and doesn't end the wish for an earlier one unless the offer also lapses in that run.
  The desk isn't told, except that it's gone from the sheet. The time is shared again in that run,
  so the party may get it as a new offer.
- An answer counts even in the run that would have ended the offer, so an accepted slot can be too
  late if production has just slowed. But accepting is refused if the slot has begun or its counter
  has closed. Declining rules out the whole day either way.
- If an appointment becomes too late for its trip, its traveler is offered a day that's in time when
  there is one, even with `wants_earlier` off.

### Rebooking and closed counters
- Hours that leave out a confirmed appointment are refused, naming the people affected, until each
  has rebooked or canceled. So today's shifts have to stay in the office's file all day.
- Rebooking may leave the party waiting. If it doesn't rule out the day, the party may get the same
  date and time at another counter. The same reply is then refused in any intake with the same
  `date` and `time`, and is taken as a new request in a later one.

### Services and watches
- Each run names an appointment's service afresh until it has begun, and again if the party rebooks.
  Otherwise it's the one that was last named, even if the trip has changed or gone by. If the book
  doesn't record one, the first such run names it for the travel date in the book. Express has no
  capacity limit.
- `expedite` is refused from a party that's on express, has no trip, or has no appointment that has
  begun, but not for being too late to help.
- A traveler is watched even if their day was skipped, and so is a party that sends its first travel
  date in the run in which it leaves the line. Anyone else leaves the book, and their id is free.
- After its first run, a watch takes only `cancel`, `expedite` and `travel`.
- Replies are taken before any watch ends, and applicants after. So a new travel date can keep a
  watch going in the run that would end it, and a run that does end it can have a new applicant with
  its id. A watch that has ended doesn't begin again.

### The sheet
- A party with no appointment is shown as waiting, unless it's an urgent traveler. Those are listed
  as not in time, with the travelers whose appointments are too late.
- A traveler in line gets the first of these reasons that applies: `must_expedite` if their
  appointment has begun and only express would be in time, `must_accept_offer` if they have an
  offer, `too_soon` if even today is too late, and otherwise `no_room`, even if there's room that
  they can't have.
- Watches are shown by travel date and id. A late one is listed after those in line, with
  `must_expedite` if expediting in this run would be in time, and otherwise `arrives_late`.

### Refusals
- One bad item refuses the whole run: an id that's in use or is canceled in the same intake, a
  travel date before the run's, a family longer than every shift, a reply that doesn't match the
  book, overlapping shifts, an unknown field, or a date that's before the last run or after every
  shift. So shifts have to be listed for as long as anyone is watched.
- A skipped day is judged before the replies and the shifts, so even an appointment that the intake
  cancels or rebooks counts. Offers and empty days don't. In a book with no last run, any
  appointment before the intake's date counts. A `skip_to` of any other date is ignored.
- A travel date can be the date of the run, and a reply can't take a trip away.
- Production times and the policy's days and minutes go up to 65,535.
