// These tests run the real main on a simulated machine.
import server/scenarios {
  CommandResult, check_all_or_nothing, check_concurrent, read_file, run_command, write_file,
}
import ./desk {
  booked, dry_report, first_report, late_ones, offered, one_place_a_day, refusal_of, report_after,
  run_intake, timings, watched, weekdays, write_office,
}
import ./parties { Application, Reply }
import ./reports { Report }
import ./samples { applicant, away_on, intake_on, jan, shift, traveler, travels_on, when }

const office_file =
  `{"shifts":[{"counter":"A","opens":"09:00","closes":"10:00","dates":["2027-01-06"]}],`
    + `"production":{"standard_days":10,"express_days":1,"delivery_days":0},"past_urgent":[0]}`

fn with_tool(scene: fn()) {
  files: [(Str, [u8])] = [
    ("book", `{"parties":[]}`),
    ("office", office_file),
    (
      "ann",
      `{"date":"2027-01-04","time":"00:00","applicants":[{"id":"ann","people":["Ann","Al"]}]}`,
    ),
    (
      "bo",
      `{"date":"2027-01-04","time":"00:00",`
        + `"applicants":[{"id":"bo","people":["Bo"],"travel_date":"2027-01-05"}]}`,
    ),
    (
      "cy",
      `{"date":"2027-01-04","time":"00:00","applicants":[{"id":"cy","people":["Cy","Col","Cat"]}]}`,
    ),
    ("quiet", `{"date":"2027-01-04","time":"00:00"}`),
  ]

  scenarios.run(main, autostart: false, files: files, scene)
}

const a_and_b: List<Text> = ["a 2027-01-05 09:00-09:15 at A", "b 2027-01-06 09:00-09:15 at A"]

// There's one place on each of January 5, 6 and 7 and February 5, and a and b have the first two.
fn with_a_and_b(scene: fn()) {
  with_tool(() => {
    write_office([shift([5, 6, 7, 36], "09:00", "09:15")], reserve: 0)
    expect booked(first_report([applicant("a"), applicant("b")])) == a_and_b
    scene()
  })
}

// Counters A and B each have one place, on the only day that's in time for t, who is booked at A.
fn with_traveler_at_a(scene: fn()) {
  with_tool(() => {
    write_office([shift([6], "09:00", "09:15", "A"), shift([6], "09:00", "09:15", "B")], reserve: 0)
    expect booked(first_report([traveler("t", 12)])) == ["t 2027-01-06 09:00-09:15 at A"]
    scene()
  })
}

// r travels on January 29, and is to be seen at 09:00 on the 5th, the day of the last run.
fn with_r_on_the_day(scene: fn()) {
  with_tool(() => {
    write_office()
    expect booked(first_report([traveler("r", 29)])) == ["r 2027-01-05 09:00-09:15 at A"]
    expect timings(report_after(intake_on(5))) == ["r 2027-01-05 standard 2027-01-27 in_time"]
    scene()
  })
}

// a, b, c and d have no trips, and are booked for 09:00 on January 5, 6, 7 and 8.
fn with_four_booked(scene: fn()) {
  with_tool(() => {
    write_office()
    desk = first_report(["a", "b", "c", "d"].map(id => applicant(id)))
    expect desk.appointments.map(entry => "{entry.id} {entry.slot.begins()}")
      == ["a 2027-01-05 09:00", "b 2027-01-06 09:00", "c 2027-01-07 09:00", "d 2027-01-08 09:00"]
    scene()
  })
}

// Returns a field of a JSON object, which is tried as written, as null and left out.
fn any_field(name: Str, value: Str) -> List<Text> {
  each(["\"{name}\":\"{value}\""], ["\"{name}\":null"], [])
}

// d's trip is now on January 13, and d has been offered the reserved place on the 7th.
fn with_d_offered_the_reserve(scene: fn()) {
  with_four_booked(() => {
    expect offered(report_after(intake_on(5, replies: [("d", travels_on(13))])))
      == ["d 2027-01-07 09:15 by 2027-01-07"]
    scene()
  })
}

// ---- Printing and saving

test "the desk's sheet shows this run and earlier ones" with scenarios {
  with_tool(() => {
    expect run_command("new fresh") == CommandResult {}
    expect run_command("plan fresh office ann").exit_code == 0
    expect run_command("plan fresh office cy").exit_code == 0
    sheet = """
      Plan of 2027-01-04 (* marks what was made today)

      Cannot be served in time:
      id  travels     why
      bo  2027-01-05  even an appointment today would be too late

      Appointments:
      id     when                         people   service   arrives     travels
      ann *  2027-01-06 09:00-09:30 at A  Ann, Al  standard  2027-01-20  -

      Offers of earlier dates: none

      Waiting:
      id  travels
      cy  -

      Minutes:
      date        counter  booked  offered  reserved  saved  open
      2027-01-06       60      30        0         0      0    30

      """

    expect run_command("plan fresh office bo") == CommandResult { stdout: sheet }
  })
}

test "the sheet shows who is waiting after a reply" with scenarios {
  with_tool(() => {
    expect run_command("plan book office ann").exit_code == 0
    rebooked = run_intake(intake_on(5, replies: [("ann", :rebook(when(6, "09:00")))]))
    expect rebooked.stdout.contains("Waiting:\nid   travels\nann  -\n")
    expect run_intake(intake_on(5, replies: [("ann", :cancel)])).stdout.contains("Waiting: none\n")
  })
}

test "a dry run prints the same report, and saves nothing" with scenarios {
  with_tool(() => {
    tried = run_command("plan book office ann --json --dry-run")
    expect read_file("book") == `{"parties":[]}`
    expect json.decode<Report>(tried.stdout).appointments[0].people == ["Ann", "Al"]
    expect run_command("plan book office ann --json") == tried
  })
}

test "a refused run says why, and leaves the book alone" with scenarios {
  with_tool(() => {
    expect run_command("plan book office ann").exit_code == 0
    before = read_file("book")
    expect run_command("plan book office ann")
      == CommandResult { exit_code: 1, stderr: "reserves: ann: another application has this id\n" }
    expect run_command("new book").exit_code == 2
    expect read_file("book") == before
  })
}

test "the saved book remembers when the last run was" with scenarios {
  with_tool(() => {
    _ = report_after(intake_on(4, time: "12:00"))
    stderr = "reserves: the date and time are before those of the last run, 2027-01-04 12:00\n"
    expect run_command("plan book office ann") == CommandResult { exit_code: 1, stderr }
  })
}

test "two desks at once act as if one ran after the other" with scenarios {
  with_tool(() => check_concurrent("plan book office ann", "plan book office cy"))
}

test "whatever fails, the book is the old one or the new one" with scenarios {
  with_tool(() => {
    check_all_or_nothing("plan book office ann", reads: ["plan book office quiet --dry-run"])
  })
}

test "the JSON report has every list, with its fields in order" with scenarios {
  with_tool(() => {
    write_office([shift([5, 8], "09:00", "09:30")])
    b = Application { id: "b", people: ["b"] }
    _ = first_report([traveler("r", 29), b, applicant("f", 2)])
    _ = report_after(intake_on(5))
    write_office([shift([7, 8], "09:00", "09:30")], standard_days: 17)
    stdout = `{"date":"2027-01-06","days":[`
      + `{"date":"2027-01-07","counter_minutes":30,"booked_minutes":0,"offered_minutes":15,`
      + `"reserved_minutes":15,"saved_minutes":0,"open_minutes":0},`
      + `{"date":"2027-01-08","counter_minutes":30,"booked_minutes":15,"offered_minutes":0,`
      + `"reserved_minutes":15,"saved_minutes":0,"open_minutes":0}],`
      + `"appointments":[{"id":"b","people":["b"],`
      + `"slot":{"date":"2027-01-08","counter":"A","start":"09:00","end":"09:15"},`
      + `"is_new":false,"service":"standard","arrives":"2027-02-03","timing":"no_trip"}],`
      + `"offers":[{"id":"b",`
      + `"slot":{"date":"2027-01-07","counter":"A","start":"09:00","end":"09:15"},`
      + `"is_new":true,"answer_by":"2027-01-07"}],`
      + `"waiting":[{"id":"f"}],`
      + `"not_in_time":[{"id":"r","travel_date":"2027-01-29","reason":"must_expedite"}],`
      + `"watched":[{"id":"r","service":"standard","arrives":"2027-01-29",`
      + `"travel_date":"2027-01-29","timing":"too_late"}]}`
      + "\n"
    expect run_intake(intake_on(6), "--json") == CommandResult { stdout }
  })
}

// ---- Reading the files

// The other tests encode their intakes, so they wouldn't notice a change to the format.
test "each kind of reply is read as the desk writes it" with scenarios {
  with_d_offered_the_reserve(() => {
    _ = report_after(intake_on(5, replies: [("a", travels_on(60))]))
    (the_7th, the_8th) = (when(7, "09:15"), when(8, "09:00"))
    (id, reply, written) = each(
      ("d", Reply.accept(the_7th), `{"answer":"accept","date":"2027-01-07","time":"09:15"}`),
      ("d", Reply.decline(the_7th), `{"answer":"decline","date":"2027-01-07","time":"09:15"}`),
      ("d", Reply.rebook(the_8th), `{"answer":"rebook","date":"2027-01-08","time":"09:00"}`),
      ("d", Reply.cancel, `{"answer":"cancel"}`),
      ("a", Reply.expedite, `{"answer":"expedite"}`),
      ("d", travels_on(15), `{"answer":"travel","travel_date":"2027-01-15"}`),
    )

    expected = dry_report(intake_on(5, replies: [(id, reply)], time: "13:00"))
    expect expected != dry_report(intake_on(5, time: "13:00"))
    replies = "\{\"{id}\":{written}}"
    write_file("intake", `{"date":"2027-01-05","time":"13:00","replies":` + replies + "}")
    expect json.decode<Report>(run_command("plan book office intake --json").stdout) == expected
  })
}

test "a skip and an application's wishes are read as the desk writes them" with scenarios {
  with_a_and_b(() => {
    write_file(
      "intake",
      `{"date":"2027-01-06","time":"00:00","skip_to":"2027-01-06","applicants":`
        + `[{"id":"c","people":["C"],"cannot_come":["2027-01-07"],"wants_earlier":false}]}`,
    )

    desk = json.decode<Report>(run_command("plan book office intake --json").stdout)
    expect booked(desk) == ["b 2027-01-06 09:00-09:15 at A", "c 2027-02-05 09:00-09:15 at A"]
    write_office([shift([6, 7, 8, 36], "09:00", "09:15")], reserve: 0)
    expect report_after(intake_on(6)).offers.is_empty()
  })
}

test "a misspelled field or a second reply from one party is refused" with scenarios {
  with_tool(() => {
    expect run_command("plan book office ann").exit_code == 0
    field = each(
      `"applicants":[{"id":"di","people":["Di"],"travel":"2027-01-09"}]`,
      `"applicants":[{"id":"di","people":[]}]`,
      `"replies":{"ann":{"answer":"cancel"},"ann":{"answer":"cancel"}}`,
    )

    write_file("bad", `{"date":"2027-01-04","time":"00:00",` + field + "}")
    outcome = run_command("plan book office bad")
    expect outcome.exit_code == 2 and outcome.stderr.starts_with("reserves: bad: ")
  })
}

test "an intake with no time is a bad file, and can't hide late passports" with scenarios {
  with_r_on_the_day(() => {
    write_office(standard_days: 17)
    before = read_file("book")
    write_file("intake", `{"date":"2027-01-05"}`)
    outcome = run_command(each("plan book office intake", "plan book office intake --dry-run"))
    expect outcome.exit_code == 2 and outcome.stdout == "" and read_file("book") == before
    expect outcome.stderr.contains("time")

    desk = report_after(intake_on(5, time: "13:00"))
    expect timings(desk) == ["r 2027-01-05 standard 2027-01-29 too_late"]
    expect late_ones(desk) == ["r must_expedite"]
  })
}

test "a run is at the date and time that its intake gives, or doesn't happen" with scenarios {
  with_tool(() => {
    if each(false, true) { _ = report_after(intake_on(4)) }
    before = read_file("book")
    now = when(5, each("00:00", "13:00"))
    fields = any_field("date", "{now.date}")
      + any_field("time", "{now.time}")
      + any_field("skip_to", "{now.date}")
    write_file("intake", "\{{fields.join(",")}}")
    outcome = run_command("plan book office intake")
    if fields.has("\"date\":\"{now.date}\"") and fields.has("\"time\":\"{now.time}\"") {
      expect read_file("book") is some(saved) and json.decode<Book>(saved).last_run == now
    } else {
      expect outcome.exit_code == 2 and read_file("book") == before
    }
  })
}

test "spare_days goes from 0 to 65,535" with scenarios {
  with_tool(() => {
    (days, exit_code) = each((-1, 2), (0, 0), (65_535, 0), (65_536, 2))
    write_file("office", office_file.replace("[0]", `[0],"policy":{"spare_days":` + "{days}}"))
    expect run_command("plan book office bo").exit_code == exit_code
  })
}

test "a book that's missing or damaged isn't taken for an empty one" with scenarios {
  with_tool(() => {
    expect run_command("plan typo office ann")
      == CommandResult { exit_code: 2, stderr: "reserves: \"typo\": no such file or folder\n" }
    write_file("book", `{"parties":[`)
    expect run_command("plan book office ann").exit_code == 2
    expect read_file("book") == `{"parties":[` and read_file("typo") is none
  })
}

// ---- Books that older builds saved

test "a book that was saved before rebookings were recorded still opens" with scenarios {
  with_tool(() => {
    write_file(
      "book",
      `{"last_run":{"date":"2027-01-04","time":"00:00"},"parties":[{"application":{"id":"bo",`
        + `"people":["Bo"],"cannot_come":[],"wants_earlier":true},"appointment":{"slot":{"date":`
        + `"2027-01-06","counter":"A","start":"09:30","end":"09:45"},"booked_on":"2027-01-04"}}]}`,
    )

    expect booked(report_after(intake_on(5))) == ["bo 2027-01-06 09:30-09:45 at A"]
  })
}

test "in a book that records no service, a watch has the one that its first run names"
    with scenarios {
  with_tool(() => {
    write_file(
      "book",
      `{"last_run":{"date":"2027-01-05","time":"00:00"},"parties":[{"application":{"id":"r",`
        + `"people":["R"],"travel_date":"2027-01-28","cannot_come":[],"wants_earlier":true},`
        + `"appointment":{"slot":{"date":"2027-01-05","counter":"A","start":"09:00","end":"09:15"},`
        + `"booked_on":"2027-01-04"},"rebookings":[]}]}`,
    )

    (spare_days, expected) = each((0, "r standard 2027-01-27"), (1, "r express 2027-01-08"))
    write_office(one_place_a_day, spare_days: u16(spare_days))
    expect watched(report_after(intake_on(6))) == ["{expected} in_time"]
    write_office(one_place_a_day, spare_days: u16(1 - spare_days))
    expect watched(report_after(intake_on(7)))[0].starts_with(expected)
  })
}

test "a book that doesn't say which offers were made to emergencies still opens" with scenarios {
  with_d_offered_the_reserve(() => {
    saved = read_file("book") else panic("there has been a run")
    write_file("book", saved.replace(`,"is_for_emergency":true`, ""))
    expect offered(report_after(intake_on(5, replies: [("d", travels_on(60))])))
      == ["d 2027-01-07 09:15 by 2027-01-07"]
  })
}

// ---- Refusals and skipped days

test "an intake's faults are named one at a time, in a fixed order" with scenarios {
  with_four_booked(() => {
    write_office([shift(weekdays.filter(day => day != 8), "09:00", "09:30")])
    var intake = intake_on(5, [applicant("f", 3), applicant("a")], replies: [
      ("b", :accept(when(6, "09:15"))),
      ("c", travels_on(4)),
      ("z", :cancel),
    ])

    for (id, fault) in [
      ("z", "there's a reply, but nobody in the book has this id"),
      ("c", "the travel date has already passed"),
      ("b", "has no offer for 2027-01-06 09:15"),
      ("a", "another application has this id"),
      ("f", "no shift is long enough to see this party together"),
    ] {
      expect refusal_of(intake) == "reserves: {id}: {fault}\n"
      intake.replies.retain((sender, _) => sender != id)
      intake.applicants.retain(application => application.id != id)
    }

    expect refusal_of(intake)
      == "reserves: the shifts don't cover the confirmed appointments of d\n"
  })
}

test "a mistyped date is refused, and the right one then shows the appointments" with scenarios {
  with_a_and_b(() => {
    message = refusal_of(intake_on(36))
    expect message.contains("2027-01-05") and message.contains("skip_to")
    expect booked(report_after(intake_on(5))) == a_and_b
  })
}

test "a skip is confirmed only by the intake's own date" with scenarios {
  with_a_and_b(() => {
    expect refusal_of(intake_on(36, skip_to: 5)).contains("skip_to")
    expect booked(report_after(intake_on(36, skip_to: 36))).is_empty()
  })
}

test "a skipped day has to be confirmed even if its party rebooks" with scenarios {
  with_a_and_b(() => {
    rebooks = ("a", Reply.rebook(when(5, "09:00")))
    expect refusal_of(intake_on(6, replies: [rebooks])).contains("skip_to")
    expect booked(report_after(intake_on(6, replies: [rebooks], skip_to: 6)))
      == ["b 2027-01-06 09:00-09:15 at A", "a 2027-01-07 09:00-09:15 at A"]
  })
}

test "days on which nobody is booked can be skipped" with scenarios {
  with_a_and_b(() => {
    expect booked(report_after(intake_on(5))) == a_and_b
    expect booked(report_after(intake_on(6))) == ["b 2027-01-06 09:00-09:15 at A"]
    expect booked(report_after(intake_on(36))).is_empty()
  })
}

// ---- Canceling and rebooking

test "someone who cancels applies again under a new id, and a repeat can't undo it" with scenarios {
  with_a_and_b(() => {
    expect refusal_of(intake_on(4, [away_on(applicant("a"), [5])], replies: [("a", :cancel)]))
      == "reserves: a: another application has this id\n"

    intake = intake_on(4, [away_on(applicant("a2"), [5])], replies: [("a", :cancel)])
    desk = report_after(intake)
    expect booked(desk) == ["b 2027-01-06 09:00-09:15 at A", "a2 2027-01-07 09:00-09:15 at A"]
    expect desk.offers.map(offer => "{offer.id} {offer.slot}") == ["b 2027-01-05 09:00-09:15 at A"]

    _ = refusal_of(intake)
    expect report_after(intake_on(4)) == desk
  })
}

test "a traveler whose counter closes is rebooked at another on the same day" with scenarios {
  with_traveler_at_a(() => {
    write_office([shift([6], "09:00", "09:15", "B")], reserve: 0)
    expect refusal_of(intake_on(5))
      == "reserves: the shifts don't cover the confirmed appointments of t\n"

    desk = report_after(intake_on(5, replies: [("t", :rebook(when(6, "09:00")))]))
    expect booked(desk) == ["t 2027-01-06 09:00-09:15 at B"] and desk.not_in_time.is_empty()
    expect desk.appointments[0].service is :express and desk.appointments[0].arrives == jan(11)
  })
}

test "a repeated intake can't rebook the appointment that it made, but a later run can"
    with scenarios {
  with_traveler_at_a(() => {
    write_office([shift([6], "09:00", "09:15", "B")], reserve: 0)
    rebooks = ("t", Reply.rebook(when(6, "09:00")))
    intake = intake_on(5, replies: [rebooks])
    desk = report_after(intake)
    expect refusal_of(intake).starts_with("reserves: t: has already rebooked 2027-01-06 09:00")
    expect report_after(intake_on(5)) == desk
    _ = refusal_of(intake)

    later = report_after(intake_on(5, replies: [rebooks], time: "00:01"))
    expect booked(later).is_empty()
  })
}

test "rebooking an appointment that's still covered rules out its day" with scenarios {
  with_traveler_at_a(() => {
    desk = report_after(intake_on(5, replies: [("t", :rebook(when(6, "09:00")))]))
    expect booked(desk).is_empty()
    expect late_ones(desk) == ["t no_room"]
  })
}

test "someone whose counter opens later is rebooked later on the same day" with scenarios {
  with_tool(() => {
    write_office([shift([6, 7], "09:00", "10:00")], reserve: 0)
    expect booked(first_report([applicant("r")])) == ["r 2027-01-06 09:00-09:15 at A"]

    write_office([shift([6, 7], "09:30", "10:00")], reserve: 0)
    intake = intake_on(5, replies: [("r", :rebook(when(6, "09:00")))])
    expect booked(report_after(intake)) == ["r 2027-01-06 09:30-09:45 at A"]
  })
}

test "a traveler who rebooks five minutes late is seen that morning" with scenarios {
  with_tool(() => {
    write_office([shift(weekdays, "09:00", "10:00")])
    expect booked(first_report([traveler("t", 8)])) == ["t 2027-01-04 09:00-09:15 at A"]
    rebooks = ("t", Reply.rebook(when(4, "09:00")))
    tried = dry_report(intake_on(4, replies: [rebooks], time: "09:00"))
    expect booked(tried).is_empty() and late_ones(tried) == ["t no_room"]

    desk = report_after(intake_on(4, replies: [rebooks], time: "09:05"))
    expect booked(desk) == ["t 2027-01-04 09:05-09:20 at A"] and desk.not_in_time.is_empty()
    expect timings(desk) == ["t 2027-01-04 express 2027-01-07 in_time"]
    expect refusal_of(intake_on(4, replies: [rebooks], time: "09:05"))
      == "reserves: t: has no appointment for 2027-01-04 09:00\n"
  })
}

test "a canceled slot is offered to the first party that wants an earlier day" with scenarios {
  with_tool(() => {
    write_office()
    c = Application { ..applicant("c"), wants_earlier: false }
    _ = first_report([applicant("a"), applicant("b"), c, applicant("d")])
    desk = report_after(intake_on(5, replies: [("b", :cancel)]))
    expect booked(desk).has("c 2027-01-07 09:00-09:15 at A")
    expect offered(desk) == ["d 2027-01-06 09:00 by 2027-01-06"]
  })
}

// ---- Emergencies and moves

test "an emergency gets the last safe day, or else the first day after today" with scenarios {
  with_tool(() => {
    (spare_days, expected) = each(
      (1, "t 2027-01-06 express 2027-01-11 in_time"),
      (0, "t 2027-01-07 express 2027-01-12 in_time"),
      (5, "t 2027-01-05 express 2027-01-08 tight"),
    )

    write_office(one_place_a_day, spare_days: u16(spare_days))
    expect timings(first_report([traveler("t", 13)])) == [expected]
  })
}

test "one traveler's day to spare doesn't take another's only day" with scenarios {
  with_tool(() => {
    write_office(one_place_a_day, spare_days: 1)
    b = away_on(traveler("b", 12), [4, 5])
    desk = first_report([traveler("a", 13), b])
    expect timings(desk)
      == ["a 2027-01-05 express 2027-01-08 in_time", "b 2027-01-06 express 2027-01-11 tight"]
    expect desk.not_in_time.is_empty()
  })
}

test "an emergency that got nothing is given what a move frees" with scenarios {
  with_tool(() => {
    write_office(one_place_a_day, spare_days: 1)
    b = away_on(traveler("b", 13), [4, 5, 6])
    expect timings(first_report([traveler("a", 13), b]))
      == ["a 2027-01-06 express 2027-01-11 in_time", "b 2027-01-07 express 2027-01-12 tight"]

    write_office(one_place_a_day)
    desk = first_report([traveler("a", 13), b])
    expect booked(desk) == ["a 2027-01-07 09:00-09:15 at A"] and late_ones(desk) == ["b no_room"]
  })
}

test "a new offer that's tight is moved, and the appointment stands" with scenarios {
  with_tool(() => {
    write_office(one_place_a_day, spare_days: 1)
    expect booked(first_report([traveler("t", 15)])) == ["t 2027-01-08 09:00-09:15 at A"]

    write_office(one_place_a_day, spare_days: 1, express_days: 4)
    desk = report_after(intake_on(5))
    expect timings(desk) == ["t 2027-01-08 express 2027-01-15 too_late"]
    expect desk.offers.map(offer => (offer.slot.date, offer.answer_by)) == [(jan(6), jan(6))]
    expect late_ones(desk) == ["t must_accept_offer"]
  })
}

test "an appointment from an earlier run that has become tight stands" with scenarios {
  with_tool(() => {
    write_office(one_place_a_day)
    expect timings(first_report([traveler("t", 13)])) == ["t 2027-01-07 express 2027-01-12 in_time"]

    write_office(one_place_a_day, spare_days: 1)
    desk = report_after(intake_on(5))
    expect timings(desk) == ["t 2027-01-07 express 2027-01-12 tight"]
    expect desk.offers.is_empty() and desk.not_in_time.is_empty()
  })
}

test "a day that's trimmed to its appointments takes no emergency" with scenarios {
  with_four_booked(() => {
    four = booked(report_after(intake_on(4)))
    intake = intake_on(5, [traveler("e", 13)])
    expect booked(dry_report(intake)).has("e 2027-01-07 09:15-09:30 at A")

    other_days = shift(weekdays.filter(day => day != 7), "09:00", "09:30")
    write_office([other_days, shift([7], "09:00", "09:15")])
    desk = report_after(intake)
    expect booked(desk) == four[..2] + ["e 2027-01-06 09:15-09:30 at A"] + four[2..]
    expect timings(desk).has("e 2027-01-06 express 2027-01-11 in_time")
  })
}

// ---- New travel dates

test "a party whose new trip is too soon keeps its appointment, and is offered one in time"
    with scenarios {
  with_four_booked(() => {
    desk = report_after(intake_on(5, replies: [("d", travels_on(13))]))
    expect timings(desk).has("d 2027-01-08 express 2027-01-13 too_late")
    expect offered(desk) == ["d 2027-01-07 09:15 by 2027-01-07"]
    expect late_ones(desk) == ["d must_accept_offer"]

    accepted = report_after(intake_on(6, replies: [("d", :accept(when(7, "09:15")))]))
    expect timings(accepted).has("d 2027-01-07 express 2027-01-12 in_time")
    expect accepted.not_in_time.is_empty()
  })
}

test "a service follows the travel date, and sending the same date changes nothing" with scenarios {
  with_four_booked(() => {
    desk = report_after(intake_on(5, replies: [("d", travels_on(15))]))
    expect timings(desk).has("d 2027-01-08 express 2027-01-13 in_time")
    expect not desk.offers.any(offer => offer.id == "d")
    book = read_file("book")
    expect report_after(intake_on(5, replies: [("d", travels_on(15))])) == desk
      and read_file("book") == book
    expect timings(report_after(intake_on(6, replies: [("d", travels_on(60))])))
      .has("d 2027-01-08 standard 2027-02-01 in_time")
  })
}

test "a new travel date isn't an answer to an offer" with scenarios {
  with_four_booked(() => {
    offer = "c 2027-01-06 09:00 by 2027-01-06"
    expect offered(report_after(intake_on(5, replies: [("b", :cancel)]))).has(offer)
    desk = report_after(intake_on(5, replies: [("c", travels_on(60))]))
    expect timings(desk).has("c 2027-01-07 standard 2027-01-29 in_time")
    expect offered(desk).has(offer)
  })
}

test "a travel date can be today, but not earlier, missing or a stranger's" with scenarios {
  with_four_booked(() => {
    expect refusal_of(intake_on(5, replies: [("d", travels_on(4))]))
      == "reserves: d: the travel date has already passed\n"
    expect refusal_of(intake_on(5, replies: [("z", travels_on(13))])).starts_with("reserves: z: ")
    reply = each(`{"answer":"travel"}`, `{"answer":"travel","travel_date":null}`)
    write_file("intake", `{"date":"2027-01-05","time":"00:00","replies":{"d":` + reply + "}}")
    expect run_command("plan book office intake").exit_code == 2

    desk = report_after(intake_on(5, replies: [("d", travels_on(5))]))
    expect timings(desk).has("d 2027-01-08 express 2027-01-13 too_late")
    expect desk.offers.is_empty() and late_ones(desk) == ["d too_soon"]
  })
}

test "a waiting party that now has a trip goes before a new emergency" with scenarios {
  with_tool(() => {
    write_office(one_place_a_day)
    expect first_report([applicant("w")]).waiting.map(entry => entry.id) == ["w"]
    intake = intake_on(5, [traveler("n", 13)], replies: [("w", travels_on(13))])
    expect timings(report_after(intake))
      == ["n 2027-01-06 express 2027-01-11 in_time", "w 2027-01-07 express 2027-01-12 in_time"]
  })
}

// ---- Offers to emergencies

test "a reserved slot goes to the next emergency when its party's trip is put off" with scenarios {
  with_d_offered_the_reserve(() => {
    intake = intake_on(6, [traveler("e", 13)], replies: [("d", travels_on(60))], time: "12:00")
    desk = report_after(intake)
    expect desk.offers.is_empty() and desk.not_in_time.is_empty()
    expect timings(desk).has("d 2027-01-08 standard 2027-02-01 in_time")
    expect booked(desk).has("e 2027-01-07 09:15-09:30 at A")
    expect timings(desk).has("e 2027-01-07 express 2027-01-12 in_time")
  })
}

test "an emergency's offer is withdrawn when express speeds up, unless it's accepted"
    with scenarios {
  with_d_offered_the_reserve(() => {
    write_office(express_days: 1)
    desk = dry_report(intake_on(5))
    expect timings(desk).has("d 2027-01-08 express 2027-01-12 in_time") and desk.offers.is_empty()
    expect booked(dry_report(intake_on(5, replies: [("d", :accept(when(7, "09:15")))])))
      .has("d 2027-01-07 09:15-09:30 at A")
  })
}

test "an offer that was withdrawn is made again if the emergency comes back" with scenarios {
  with_d_offered_the_reserve(() => {
    expect report_after(intake_on(5, replies: [("d", travels_on(60))])).offers.is_empty()
    desk = report_after(intake_on(5, replies: [("d", travels_on(13))]))
    expect offered(desk) == ["d 2027-01-07 09:15 by 2027-01-07"]
    expect late_ones(desk) == ["d must_accept_offer"]
  })
}

// ---- Services and expediting

test "standard production is named only where it's safe" with scenarios {
  with_tool(() => {
    write_office(one_place_a_day, reserve: 0, spare_days: 1)
    expect timings(first_report([traveler("r", 28)])) == ["r 2027-01-05 express 2027-01-08 in_time"]
    write_office(one_place_a_day, reserve: 0)
    expect timings(first_report([traveler("r", 28)]))
      == ["r 2027-01-05 standard 2027-01-27 in_time"]
  })
}

test "a service is named afresh up to the appointment's start, and is then fixed" with scenarios {
  with_r_on_the_day(() => {
    write_office(standard_days: 17)
    expect timings(dry_report(intake_on(5, time: "09:00")))
      == ["r 2027-01-05 express 2027-01-08 in_time"]
    expect refusal_of(intake_on(5, replies: [("r", :expedite)], time: "09:00"))
      .starts_with("reserves: r: ")

    begun = report_after(intake_on(5, time: "09:01"))
    expect timings(begun) == ["r 2027-01-05 standard 2027-01-29 too_late"]
    expect late_ones(begun) == ["r must_expedite"]

    desk = report_after(intake_on(6))
    expect watched(desk) == ["r standard 2027-01-29 too_late"]
    expect late_ones(desk) == ["r must_expedite"]
  })
}

test "a routine party that gets a trip after its appointment has begun is on standard"
    with scenarios {
  with_four_booked(() => {
    _ = report_after(intake_on(5))
    if each(false, true) {
      desk = report_after(intake_on(5, replies: [("a", travels_on(15))], time: "09:01"))
      expect timings(desk).has("a 2027-01-05 standard 2027-01-27 too_late")
      expect late_ones(desk) == ["a must_expedite"]
    }

    desk = report_after(intake_on(6, replies: [("a", travels_on(15))]))
    expect watched(desk) == ["a standard 2027-01-27 too_late"]
    expect late_ones(desk) == ["a must_expedite"]
  })
}

test "a traveler can expedite for the rest of the day of their appointment" with scenarios {
  with_r_on_the_day(() => {
    write_office(standard_days: 17)
    intake = intake_on(5, replies: [("r", :expedite)], time: "13:00")
    desk = report_after(intake)
    expect timings(desk) == ["r 2027-01-05 express 2027-01-08 in_time"]
    expect desk.not_in_time.is_empty()
    expect refusal_of(intake) == "reserves: r: is already on express\n"

    write_office()
    expect watched(report_after(intake_on(6))) == ["r express 2027-01-08 in_time"]
  })
}

test "an early expedite is told that the appointment has to have begun" with scenarios {
  with_r_on_the_day(() => {
    message = refusal_of(intake_on(5, replies: [("r", :expedite)], time: "08:00"))
    expect message.starts_with("reserves: r: ") and message.contains("begun")
    expect not message.contains("watched")
  })
}

// ---- Watches

test "a traveler whose standard passports are delayed is told to expedite them" with scenarios {
  with_tool(() => {
    write_office(one_place_a_day, reserve: 0, spare_days: 1)
    expect timings(first_report([traveler("r", 29)]))
      == ["r 2027-01-05 standard 2027-01-27 in_time"]
    expect refusal_of(intake_on(5, replies: [("r", :expedite)]))
      .starts_with("reserves: r: expediting needs")
    expect report_after(intake_on(5)).watched.is_empty()
    expect watched(report_after(intake_on(6))) == ["r standard 2027-01-27 in_time"]

    write_office(one_place_a_day, reserve: 0, spare_days: 1, standard_days: 16)
    tight = report_after(intake_on(7))
    expect watched(tight) == ["r standard 2027-01-28 tight"] and tight.not_in_time.is_empty()

    write_office(one_place_a_day, reserve: 0, spare_days: 1, standard_days: 17)
    late = report_after(intake_on(8))
    expect watched(late) == ["r standard 2027-01-29 too_late"]
    expect late_ones(late) == ["r must_expedite"]

    desk = report_after(intake_on(11, replies: [("r", :expedite)]))
    expect watched(desk) == ["r express 2027-01-14 in_time"] and desk.not_in_time.is_empty()
    expect refusal_of(intake_on(11, replies: [("r", :expedite)]))
      == "reserves: r: is already on express\n"
    for day in [14, 15, 29] { expect report_after(intake_on(day)).watched == desk.watched }
    expect report_after(intake_on(30)).watched.is_empty()
  })
}

test "a traveler whose express passports are delayed is listed until the trip" with scenarios {
  with_tool(() => {
    write_office(one_place_a_day, spare_days: 1)
    expect booked(first_report([traveler("t", 13)])) == ["t 2027-01-06 09:00-09:15 at A"]
    expect report_after(intake_on(6)).watched.is_empty()

    write_office(one_place_a_day, spare_days: 1, express_days: 5)
    desk = report_after(intake_on(7))
    expect watched(desk) == ["t express 2027-01-14 too_late"]
    expect late_ones(desk) == ["t arrives_late"] and desk.appointments.is_empty()

    expect refusal_of(intake_on(8, replies: [("t", :expedite)]))
      == "reserves: t: is already on express\n"
    expect refusal_of(intake_on(8, replies: [("t", :rebook(when(6, "09:00")))]))
      .starts_with("reserves: t: has left the line")
    expect refusal_of(intake_on(8, [applicant("t")]))
      == "reserves: t: another application has this id\n"
    tried = dry_report(intake_on(8, replies: [("t", :cancel)]))
    expect tried.watched.is_empty() and tried.not_in_time.is_empty()

    last = report_after(intake_on(13))
    expect last.watched == desk.watched and last.not_in_time == desk.not_in_time
    ended = report_after(intake_on(14, [applicant("t")]))
    expect ended.watched.is_empty() and ended.not_in_time.is_empty()
    expect booked(ended).size + ended.waiting.size == 1
  })
}

test "a watch's timing and end go by the latest travel date" with scenarios {
  with_r_on_the_day(() => {
    expect watched(report_after(intake_on(6))) == ["r standard 2027-01-27 in_time"]
    sooner = report_after(intake_on(7, replies: [("r", travels_on(20))]))
    expect watched(sooner) == ["r standard 2027-01-27 too_late"]
    expect late_ones(sooner) == ["r must_expedite"]

    expect dry_report(intake_on(21)).watched.is_empty()
    expect refusal_of(intake_on(21, replies: [("r", travels_on(20))]))
      == "reserves: r: the travel date has already passed\n"
    kept = report_after(intake_on(21, replies: [("r", travels_on(26))]))
    expect watched(kept) == ["r standard 2027-01-27 too_late"]
    expect late_ones(kept) == ["r arrives_late"]

    later = report_after(intake_on(22, replies: [("r", travels_on(60))]))
    expect watched(later) == ["r standard 2027-01-27 in_time"] and later.not_in_time.is_empty()
    for day in [27, 28, 33] { expect report_after(intake_on(day)).watched == later.watched }
    expect watched(report_after(intake_on(33, replies: [("r", travels_on(34))]))) == watched(later)
    expect report_after(intake_on(35)).watched.is_empty()
  })
}

test "a mistyped production time doesn't end a watch" with scenarios {
  with_r_on_the_day(() => {
    _ = report_after(intake_on(6))
    write_office(standard_days: 5)
    expect watched(report_after(intake_on(14))) == ["r standard 2027-01-13 in_time"]

    write_office(standard_days: 17)
    desk = report_after(intake_on(14))
    expect watched(desk) == ["r standard 2027-01-29 too_late"]
    expect late_ones(desk) == ["r must_expedite"]
  })
}

test "a delay that comes after the estimated arrival is listed until the trip" with scenarios {
  with_r_on_the_day(() => {
    _ = report_after(intake_on(6))
    expect watched(report_after(intake_on(28))) == ["r standard 2027-01-27 in_time"]
    expect refusal_of(intake_on(28, [applicant("r")]))
      == "reserves: r: another application has this id\n"
    expect dry_report(intake_on(28, replies: [("r", :cancel)])).watched.is_empty()

    write_office(standard_days: 17)
    expect late_ones(report_after(intake_on(28, time: "12:00"))) == ["r arrives_late"]
    expect late_ones(report_after(intake_on(29))) == ["r arrives_late"]

    ended = report_after(intake_on(30, [applicant("r")]))
    expect ended.watched.is_empty() and ended.not_in_time.is_empty()
    expect booked(ended) == ["r 2027-02-01 09:00-09:15 at A"]
  })
}

test "a watch goes by the holidays in each run's office, even past ones" with scenarios {
  with_r_on_the_day(() => {
    _ = report_after(intake_on(6))
    write_office(holidays: [18, 19])
    late = report_after(intake_on(20))
    expect watched(late) == ["r standard 2027-01-29 too_late"]
    expect late_ones(late) == ["r must_expedite"]

    write_office()
    desk = report_after(intake_on(20))
    expect watched(desk) == ["r standard 2027-01-27 in_time"] and desk.not_in_time.is_empty()
  })
}

test "passports that are expedited late can be tight" with scenarios {
  with_r_on_the_day(() => {
    _ = report_after(intake_on(6))
    write_office(spare_days: 1, standard_days: 17)
    desk = report_after(intake_on(25, replies: [("r", :expedite)]))
    expect watched(desk) == ["r express 2027-01-28 tight"] and desk.not_in_time.is_empty()
  })
}

test "a watched traveler can cancel and apply under a new id in one intake" with scenarios {
  with_r_on_the_day(() => {
    _ = report_after(intake_on(6))
    desk = report_after(intake_on(7, [traveler("r2", 29)], replies: [("r", :cancel)]))
    expect desk.watched.is_empty() and booked(desk) == ["r2 2027-01-08 09:00-09:15 at A"]
    expect timings(desk) == ["r2 2027-01-08 express 2027-01-13 in_time"]
  })
}
