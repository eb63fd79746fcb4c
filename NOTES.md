# Notes

## Open questions about the spec
1. **Does a new emergency go ahead of routine applicants who are already waiting?** The spec gives
   released time to people already waiting before newcomers, but it also holds time back for
   emergencies. Here the day's urgent travelers are placed first, even beyond the reserve, and only
   what they leave is released. Among urgent travelers, those already waiting go first.
2. **Who is urgent?** The spec doesn't say. Here it's a traveler who has to be seen within the
   policy's `urgent_days`. Nobody checks that the trip is real.
3. **What if a counter closes under a confirmed appointment?** Either the appointment moves or the
   day is overbooked, and the spec forbids both. Here the new hours are refused, naming the people
   affected, until each of them has agreed to rebook or has canceled.

## Rules that must always hold
1. No day is promised more than it has: booked, offered and reserved minutes together never exceed
   its counter time, and no two parties are sent to one counter at the same time.
2. My confirmed appointment never moves unless I agree.
3. If I'm told that my appointment is in time, my passport can be made and delivered before the day
   that I travel. If I can't be served in time, the desk is told.
4. My family is seen together: one day, one counter, one after another.
5. Released time goes to those of us who were already waiting before any newcomer, unless the
   newcomer is an emergency.
6. Time that's held for emergencies goes only to emergencies, until it's released.
7. Nobody drops out of the book unless they cancel or their appointment has passed.
