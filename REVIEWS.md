# Reviews

## 9 January 2027, at 3830d01
**No bug was found.**

### What was tried
- 23,401 runs of the built command in 600 drawn seasons, with every kind of reply, runs on either
  side of an appointment's start, closing counters, and changing production and policy. A separate
  checker judged counter time, kept appointments, fixed services, arrivals, timing, watches and who
  is listed. Each run was also repeated with an empty intake and with the same travel dates, which
  changed nothing, and with `spare_days` 0, which served no more emergencies.
- Two replies under one id, a reply with another's fields, bad dates and times, the year 9999, and
  control characters in ids and names. Each was refused or shown safely.
- A book that's cut short, empty, missing, replaced by a report or reached through a link, a full
  disk for the report, and 30 desks at once. Nothing was lost.
- 100,000 applications at 20 counters for a year and at 300 for 20 days, with each shift listed by
  itself, and then mass rebooking and new travel dates. No run took over 2.3 seconds.

### For the owner to decide
These follow the rules as written, but could hurt someone. Each was seen, and the worst come first.
Dates are in January 2027, and runs are at 00:00 unless a time is given. Counter A is open
09:00-09:30 on weekdays from the 4th, production takes 15 standard or 2 express days and delivery 1,
and `past_urgent` is `[1]`. In 1 to 4, r applies on the 4th, travels on the 29th, and gets the 5th
at 09:00 on standard. There's a run on the 5th.

1. **Leaving out `time` can hide late passports.** That afternoon, standard takes 17 days, and the
   desk runs an intake with no `time`. r, who was seen on standard, is shown on express and
   `in_time`, and is watched that way from the 6th. r isn't listed, and `expedite` is refused as
   "already on express". With `"time": "13:00"`, r is listed with `must_expedite`. Should `time` be
   required on a day that has appointments?
2. **One wrong run ends a watch for good.** On the 14th, `standard_days` is mistyped as 5, and r
   vanishes without a word. Running it again with 17, which is too late for r, lists nobody. An
   intake dated 5 February by mistake does the same, with no need of `skip_to`, and the right date
   is then refused. Should the sheet name the watches that a run ends, or the book keep them until
   the trip?
3. **A watch ends on the estimate, and not on delivery.** The first run on the 28th ends r's watch.
   At noon, standard takes 17 days. r isn't listed, and a `travel` reply from r refuses the run as a
   stranger's.
4. **Past holidays have to stay in the office's file,** and nothing says so. With a holiday on the
   18th and 16 standard days, r is listed with `must_expedite` on the 19th. On the 20th the desk has
   tidied that holiday away, and r is `in_time` and isn't listed.
5. **A ruled-out day can't be had back, even to save a trip.** With A open until 10:00, t applies on
   the 4th to travel on the 8th, and gets 09:00 that day. t misses it and rebooks at 09:05, and is
   told "no room" with 45 minutes open. The same goes for a routine party that can't come on the
   4th, rebooks the 5th, and then sends the 11th as its travel date.
6. **Two `travel` replies jump the line and use up the reserve.** With A closing at 09:15, v and
   then w are waiting on the 4th. w sends the 11th, gets the 5th, then sends 19 July and keeps it.
   On the 5th, a newcomer who travels on the 11th is told "no room", and v still waits.
7. **A family can wait for ever.** A routine party of two is accepted on the 4th, and is still
   waiting on 4 February though nobody else has applied. It needs the whole shift, and one place is
   held until the day itself. Nothing tells the desk that it will never fit.
8. **A new date can shut out a no-show.** A routine party misses the 5th, and sends a travel date on
   the 6th. It's watched as if it had been seen, and its `rebook` in the next intake is refused. One
   intake can't hold both replies, so the desk has to know to send `rebook` first.
9. **An old intake is taken as new.** A party sends 1 March, and then the 13th, on one day. Running
   the first intake again puts 1 March back, and takes the party off the list of those not in time.
   An old `cancel` likewise removes a new application with that id.

These were seen too, and the owner has already ruled on them: an emergency is turned away while its
only slot is on offer to a routine party, an urgent family loses its only gap to one person ahead of
it, a move takes a later emergency's slot, and a trip that passes between runs is never listed.

## 9 January 2027, at b796031
**No bug was found.** This review looked where the one above didn't.

### What was tried
- Who gets which slot: 18,647 runs of the built command in 450 drawn seasons, with families, up to
  three counters, split shifts, odd weekends and holidays. A separate model agreed on every
  appointment, offer, last day for an answer and saved-up minute, through 3,046 moves and 1,445
  lapses. It was written after reading the code, so it may share a misreading.
- Following saved-up time from run to run, which found gap 3 below.
- Books saved by the builds at 00c4d0b, 48dca8b and 4dbde30, and carried on by this one. They gave
  the same reports, but for watches that the older builds never began. The two oldest refuse a book
  with newer fields, so they can't erase them.
- 150 runs on a 30,000-party book, each sent a signal around the time of its save. The book was
  always wholly old or wholly new. Also a private book, a hard link, pipes and mistyped options.
- Repeated fields and dates, two intakes in one file, nulls, fractions and a byte-order mark. Each
  was refused or read rightly.
- 100,000 booked parties in a year of mostly empty days. Booking them takes under a second, but the
  next day's empty intake takes 4 seconds at 50 counters, 8 at 100 and 28 at 300.

### For the owner to decide
These too follow the rules as written, and each was seen. The office and r are as above.

1. **A day that the office was shut counts as attended.** Snow closes A on the 5th, after that day's
   first run. A run at 08:00 without the day is refused, as r hasn't replied. On the 6th, with the
   5th gone from the office's file, r is watched and isn't listed, arriving on the 27th, though
   nobody was seen. r's `rebook` on the 7th is refused. Should the desk be able to say that a party
   wasn't seen?
2. **One party that can't be reached blocks a closure.** a, b and c get the 5th, 6th and 7th. On the
   5th, the office learns that it will be shut on the 7th, and every run with the true hours is
   refused until c replies. With the old hours, a new t who travels on the 13th is booked for the
   7th and isn't listed, though the 6th has room. Should a closing day take no new bookings?
3. **Saved-up time doesn't always seat its family,** even with no emergency, though README.md lists
   "that it will seat them" as tested. A is open only 09:00-09:45 on the 7th and 09:00-10:15 on the
   8th, `past_urgent` is `[4]`, and `urgent_days` is 4. On the 4th, a (two people) and then f (four)
   apply, and 15 minutes of the 8th are saved for f. On the 5th, a is booked into that time. On the
   6th, a is offered the 7th, and a newcomer n gets the 8th. On the 7th, a accepts, but f is never
   seated. Without n, f gets the 8th. In 500 seasons with no trips, replies or wishes for an earlier
   day, 117 of 5,652 savings left the party with no appointment by the eve of their day. Should a
   party keep to the day that's saved for it, or README.md promise less?
4. **Leaving out `time` can book a slot that has gone by.** On the afternoon of the 4th, t applies
   to travel on the 8th, in an intake with no `time`, and gets 09:00 that morning. t isn't listed,
   even by a run at 15:00, and is watched from the 5th as if seen. So the question above about
   `time` also applies to a day with no appointments.
5. **Watching stops with the last shift.** If A's last day is the 8th, a run on the 11th is refused,
   with or without r's `expedite`, though standard now takes 17 days and r would be too late.
6. **One person entered twice takes two places.** With A closing at 09:15, "t" and "t " apply on the
   4th with the same name, to travel on the 11th, and get the 4th and 5th. u, who is next and
   travels that day too, is told "no room". Should ids with spaces at their ends be refused?
