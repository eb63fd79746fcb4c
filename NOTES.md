# Notes

## Open questions about the spec
1. **Does a new emergency go ahead of routine applicants who are already waiting?** The spec gives
   released time to people already waiting before newcomers, but it also holds time back for
   emergencies. Here the day's urgent travelers are placed first, even beyond the reserve, and only
   what they leave is released. Among urgent travelers, those already waiting go first.
2. **Who is urgent?** The spec doesn't say. Here it's a traveler who has to be seen within the
   policy's `urgent_days`. Nobody checks that the trip is real. A later day counts even if it's
   full, so a traveler can wait for it while a nearer reserve goes unused.
4. **May a newcomer be booked while a larger family is still waiting?** Here they may, in time that
   the family can't use yet. Time is saved up for the family on one day, and not on all of them,
   which would leave places empty.
6. **How hard should the office try for an urgent family?** Here the reserve is a number of places,
   which may be scattered, and emergencies are placed one at a time. So a family can be turned away
   though enough places are held, or because one person ahead of it took the only long gap and could
   have come on another day. The reserve could be kept in one piece, and a run's emergencies placed
   together.
7. **May an emergency take a slot that's only on offer?** Here an offer stands, so a traveler can be
   turned away while someone who has an appointment thinks it over. It could be taken back.
8. **Should a party that rebooks keep its offer?** Here it loses both, and may be left waiting. It
   could be booked into the offered slot.
9. **How much notice do people need?** Here an emergency's appointment can begin at the minute of
   the run, and nobody else gets a slot on that day. So the reserve's last share never reaches those
   who are waiting, nor does what's released for a Monday if there's no run on the weekend.
10. **May an application be changed?** Here a new trip, or a day that's possible after all, means
    canceling and applying again, which gives up the appointment and the place in line.

## Rules that must always hold
1. No day is promised more than it has: booked, offered and reserved minutes together never exceed
   its counter time, and no two parties are sent to one counter at the same time, or to a closed
   one.
2. My confirmed appointment never moves unless I agree.
3. If I'm told that my appointment is in time, my passport can be made and delivered before the day
   that I travel. If I can't be served in time, the desk is told.
4. My family is seen together: one day, one counter, one after another.
5. Released time goes to those of us who were already waiting before any newcomer, unless the
   newcomer is an emergency.
6. Time that's held for emergencies goes only to emergencies, until it's released.
7. Nobody drops out of the book unless they cancel or their appointment has passed.
8. I keep my place in line, and I'm never given a day that I've ruled out or declined, or on
   which I gave up an appointment that the shifts still covered.
9. My appointment's day is never skipped over unless the desk confirms it.
10. Running the same intake twice never cancels an appointment that it made.
11. When the office takes away my counter, that doesn't rule out my day.

## Other rules that a user would notice
- A passport that would arrive on the travel date is too late.
- Express production is named only where standard would be too late. It has no capacity limit.
- A traveler is also urgent if each day beyond `urgent_days` that would be in time is closed, has no
  shift long enough for their family, or is one on which they can't come. Days after the last one in
  the office's file don't count as closed.
- A traveler who isn't urgent yet and has no appointment is shown as waiting.
- A traveler who can't be served in time gets no appointment, and is tried again in each run. Once
  the trip has gone by, they're a routine applicant with the same place in line.
- If production slows, an appointment that has become too late stands. Its traveler is listed, and
  is offered a day that's in time when there is one, even with `wants_earlier` off.
- A new urgent traveler may get an appointment and an offer of an earlier day in the same run.
- Only urgent travelers are given a slot on the day of the run. An offer for that day is the last
  time that's left, so that there's as long as possible to accept it.
- A day's reserve is whatever is free, up to the amount to hold. So a cancellation refills it before
  anyone is given the time, and a larger reserve never takes back a slot.
- Time is saved up for a party on one day only: the first where the releases still to come will make
  it fit, beside those ahead of it. Emergencies can still take that time.
- A party has one offer at a time, and isn't in line for other time until it has answered.
- An offer lapses after `offer_days`, or when its slot begins. The party then gets no more offers,
  unless its appointment is too late for its trip. A late answer counts if it comes in the run that
  would have ended the offer, and the slot hasn't begun.
- An offer is withdrawn if its counter closes, it's no longer in time, or its party rebooks. The
  desk isn't told, except that it's gone from the sheet. Accepting it in the run that closes its
  counter is refused, as a confirmed appointment that the shifts don't cover.
- "No room" is also the reason given if a traveler can't come on the days that have room, or if
  their appointment is too late and they aren't urgent enough for the reserve yet.
- Hours that leave out a confirmed appointment are refused, naming the people affected, until each
  of them has agreed to rebook or has canceled.
- Declining an offer rules out that whole day, even if its counter has just closed. So does
  rebooking, unless the appointment is no longer wholly inside one of this run's shifts.
- Rebooking keeps the place in line, and works for a missed appointment if it's asked for by the
  first run after that day.
- A skipped day is judged before the replies and the shifts, so even an appointment that the intake
  cancels or rebooks counts. Offers and empty days don't. In a book with no last run, any
  appointment before the intake's date counts.
- A party leaves the book on the first run after the day of its appointment. Its id is then free,
  and later delays in production aren't reported for it.
- One bad item refuses the whole run: an id in use, a travel date in the past, a family longer than
  every shift, a reply that doesn't match the book, overlapping shifts, an unknown field, or a date
  that's before the last run or after every shift.
- Today's shifts have to stay in the office's file until the day is over.
- An appointment never spans two shifts, even if one follows the other directly.
- Production times and the policy's days and minutes go up to 65,535.
