// A report as plain text, for the desk to read.
import time { Date }
import unicode
import ./reports { Booking, DayTotals, EarlierOffer, NotInTime, Report, Timing, Waiting, Watched }

type Row = List<Text>

pub fn sheet(report: Report) -> Text {
  var sections: List<Text> = [
    "Plan of {report.date} (* marks what was made today)\n",
    section("Cannot be served in time", ["id", "travels", "why"], report.not_in_time.map(late_row)),
    section(
      "Appointments",
      ["id", "when", "people", "service", "arrives", "travels"],
      report.appointments.map(appointment_row),
    ),
    section("Offers of earlier dates", ["id", "when", "answer by"], report.offers.map(offer_row)),
    section("Waiting", ["id", "travels"], report.waiting.map(waiting_row)),
  ]

  if not report.watched.is_empty() {
    heading: Row = ["id", "service", "arrives", "travels"]
    sections.push(section("Watched", heading, report.watched.map(watched_row)))
  }

  sections.push(
    section(
      "Minutes",
      ["date", "counter", "booked", "offered", "reserved", "saved", "open"],
      report.days.map(day_row),
      [:left, :right, :right, :right, :right, :right, :right],
    )
  )

  sections.join("\n")
}

fn section(title: Str, heading: Row, rows: [Row], alignments: [unicode.Align] = []) -> Text {
  if rows.is_empty() { return "{title}: none\n" }
  "{title}:\n" + unicode.format_table([heading] + rows, alignments)
}

fn late_row(entry: NotInTime) -> Row { [entry.id, "{entry.travel_date}", entry.reason.message] }

fn appointment_row(entry: Booking) -> Row {
  [
    marked(entry.id, entry.is_new),
    "{entry.slot}",
    entry.people.join(", "),
    entry.service.name,
    date_cell(entry.arrives),
    date_cell(entry.travel_date) + warning(entry.timing),
  ]
}

fn offer_row(offer: EarlierOffer) -> Row {
  [marked(offer.id, offer.is_new), "{offer.slot}", "{offer.answer_by}"]
}

fn waiting_row(entry: Waiting) -> Row { [entry.id, date_cell(entry.travel_date)] }

fn watched_row(entry: Watched) -> Row {
  [
    entry.id,
    entry.service.name,
    date_cell(entry.arrives),
    "{entry.travel_date}{warning(entry.timing)}",
  ]
}

fn day_row(day: DayTotals) -> Row {
  [
    "{day.date}",
    "{day.counter_minutes}",
    "{day.booked_minutes}",
    "{day.offered_minutes}",
    "{day.reserved_minutes}",
    "{day.saved_minutes}",
    "{day.open_minutes}",
  ]
}

table warning(timing: Timing) -> Str {
  :no_trip or :in_time => ""
  :tight               => " TIGHT"
  :too_late            => " TOO LATE"
}

fn marked(id: Str, is_new: Bool) -> Text {
  if is_new { "{id} *" } else { id }
}

fn date_cell(date: Date?) -> Text {
  if date is some(known) { "{known}" } else { "-" }
}
