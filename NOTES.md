# Notes

## Open questions about the spec
None.

## Rules that must always hold
1. No day is promised more than it has: booked, offered and reserved minutes together never exceed
   its counter time, and no two parties are sent to one counter at the same time, or to a closed
   one.
2. My confirmed appointment never moves unless I agree.
3. If I'm told that my appointment is in time, my passport can be made and delivered before the day
   that I travel. If I can't be served in time, the desk is told.
4. My family is seen together: one day, one counter, one after another.
5. Released time goes to those of us who were already waiting before any newcomer, unless the
   newcomer is an emergency. There are two more exceptions: a newcomer may have time that a larger
   waiting family can't use yet, and may pass a party that has an offer to answer.
6. Time that's held for emergencies goes only to emergencies, until it's released. It's never left
   on offer to someone who is no longer one.
7. Nobody drops out of the line unless they cancel or their appointment has passed.
8. I keep my place in line, and I'm never given a day that I've ruled out or declined, or on
   which I gave up an appointment that hadn't begun and that the shifts still covered.
9. My appointment's day is never skipped over unless the desk confirms it.
10. Running the same intake twice never cancels an appointment that it made.
11. When the office takes away my counter, that doesn't rule out my day.
12. Another traveler's days to spare never leave me, an emergency, without a slot that the same run
    would have given me with `spare_days` 0.
13. After I've been seen, every run up to my trip in which my passports would be too late lists me,
    unless I cancel or rebook.
14. Changing my travel date never costs me my appointment or my place in line.
15. Once my appointment has begun, its service changes only if I expedite.
16. Missing my appointment never rules out its day.

## Other rules that a user would notice
- A passport that would arrive on the travel date is too late.
- Up to an appointment's start, express production is named only where standard wouldn't be safe. It
  has no capacity limit.
- In a run that's later than an appointment's start, its service is the one that was last named,
  even if the trip has changed or gone by. If the book doesn't record one, it's the one that the
  first such run would name for the travel date in the book. A party that rebooks has a service
  named afresh.
- A traveler whose appointment began earlier today is listed with `must_expedite` if only expediting
  would be in time, and with `too_soon` if even that wouldn't.
- A tight appointment or offer is in time for every rule but the move to a safer day. So it doesn't
  make its traveler urgent, list them as not in time, or get them the reserve in a later run.
- Only a slot that an emergency was given in this run is moved, and only once, when its turn in line
  comes. That includes one that it got on being tried again, unless its turn has gone by.
- A move can take released time that someone else would have been given or offered.
- A new emergency goes ahead of routine applicants who are waiting, even beyond the reserve. Among
  emergencies, those already waiting go first.
- A traveler is urgent if they have to be seen within `urgent_days`. Nobody checks that the trip is
  real. A later day counts even if it's full, so they can wait while a nearer reserve goes unused.
- A traveler is also urgent if each day beyond `urgent_days` that would be in time is closed, has no
  shift long enough for their family, or is one on which they can't come. Days after the last one in
  the office's file don't count as closed.
- A traveler who isn't urgent yet and has no appointment is shown as waiting.
- A traveler who can't be served in time gets no appointment, and is tried again in each run. Once
  the trip has gone by, they're a routine applicant with the same place in line.
- If production slows or a trip is brought forward, an appointment that has become too late stands.
  Its traveler is listed, and is offered a day that's in time when there is one, even with
  `wants_earlier` off.
- Neither `travel` nor `expedite` answers an offer. The offer stands, lapses or is withdrawn as it
  would with no reply, going by the new travel date.
- A party whose trip is put off keeps any appointment that it was given from the reserve.
- A travel date can be the date of the run. An earlier one is refused, even if it's the date that
  the party already has. A trip can't be taken away by a reply.
- A new urgent traveler may get an appointment and an offer of an earlier day in the same run.
- Only an emergency gets a slot on the day of the run, and its appointment can begin at that minute.
  So the reserve's last share never reaches those who are waiting, nor does what's released for a
  Monday if there's no run on the weekend.
- An offer for the day of the run is the last time that's left, so that there's as long as possible
  to accept it.
- The reserve is a number of places, which may be scattered, and emergencies are placed one at a
  time. So a family can be turned away though enough places are held, or because someone ahead of it
  took the only long gap.
- A day's reserve is whatever is free, up to the amount to hold. So a cancellation refills it before
  anyone is given the time, and a larger reserve never takes back a slot.
- Time is saved up for a party on one day only: the first where the releases still to come will make
  it fit, beside those ahead of it. That's worked out afresh in each run, and emergencies or those
  ahead of it can still take that time.
- A party has one offer at a time, and isn't in line for other time until it has answered.
- An offer isn't taken back for an emergency, even one that would otherwise be turned away.
- Rebooking ends an offer, and may leave the party waiting. One that wants the offered slot accepts
  it.
- An offer lapses after `offer_days`, or when its slot begins. The party then gets no more offers,
  unless its appointment is too late for its trip. A late answer counts if it comes in the run that
  would have ended the offer, and the slot hasn't begun.
- An offer is withdrawn if its counter closes or it's no longer in time. The desk isn't told,
  except that it's gone from the sheet. Accepting it in the run that closes its counter is refused,
  as a confirmed appointment that the shifts don't cover.
- An offer that was made to an emergency is withdrawn once its party is no longer one, even if the
  time isn't held. It's judged after the replies, rules out no day, and doesn't end the wish for an
  earlier one, unless the offer lapses in the same run. The time is shared again in that run, so the
  party may get it as a new offer. A book that doesn't record who an offer was for keeps it.
- "No room" is also the reason given if a traveler can't come on the days that have room, or if
  their appointment is too late and they aren't urgent enough for the reserve yet.
- Hours that leave out a confirmed appointment are refused, naming the people affected, until each
  of them has agreed to rebook or has canceled.
- Declining an offer rules out that whole day, even if its counter has just closed. So does
  rebooking, unless the run is later than the appointment's start, or the appointment is no longer
  wholly inside one of this run's shifts.
- Rebooking keeps the place in line, and works for a missed appointment if it's asked for by the
  first run after that day.
- A skipped day is judged before the replies and the shifts, so even an appointment that the intake
  cancels or rebooks counts. Offers and empty days don't. In a book with no last run, any
  appointment before the intake's date counts.
- Apart from its travel date, an application is changed by canceling it and applying again, which
  gives up the appointment and the place in line.
- A party leaves the line on the first run after the day of its appointment. A traveler is then
  watched, even if the day was skipped, and so is a party that sends its first travel date in that
  run. Anyone else leaves the book, and their id is free.
- Replies are taken before any watch ends, and applicants after. So the run that would end a watch
  still takes its reply, and a new travel date can keep it going. A run that does end it accepts a
  new applicant with its id, unless it cancels.
- A watch that has ended doesn't begin again, even if the trip is then put off.
- After the first run in which a party is watched, only `cancel`, `expedite` and `travel` are taken
  from it.
- `expedite` is refused from a party that's on express, has no trip, or has no appointment that has
  begun, but not for being too late to help.
- One bad item refuses the whole run: an id in use, a travel date in the past, a family longer than
  every shift, a reply that doesn't match the book, overlapping shifts, an unknown field, or a date
  that's before the last run or after every shift.
- Today's shifts have to stay in the office's file until the day is over.
- An appointment never spans two shifts, even if one follows the other directly.
- Production times and the policy's days and minutes go up to 65,535.
