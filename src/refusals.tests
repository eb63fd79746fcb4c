import ./samples { at, jan, slot }

fn message(refusal: Refusal) -> Text { "{refusal}" }

test "a refusal names the party, the date or the shifts at fault" {
  nine = When { date: jan(5), time: at("09:00") }
  expect message(:before_last_run(nine))
    == "the date and time are before those of the last run, 2027-01-05 09:00"
  expect message(:skips_appointments(jan(5)))
    == "the date skips the appointments of 2027-01-05; "
      + "if a run was really missed, set skip_to to the intake's date"
  expect message(:no_coming_shifts(jan(5))) == "no counter opens on or after 2027-01-05"
  expect message(:shifts_overlap(slot(5, "09:00", "10:00"), slot(5, "09:30", "11:00")))
    == "two shifts overlap: 2027-01-05 09:00-10:00 at A and 2027-01-05 09:30-11:00 at A"
  expect message(:no_counter_for(["ann", "bo"]))
    == "the shifts don't cover the confirmed appointments of ann, bo"
  expect message(:longer_than_any_shift("ann"))
    == "ann: no shift is long enough to see this party together"
  expect message(:travel_date_passed("ann")) == "ann: the travel date has already passed"
  expect message(:not_in_book("ann")) == "ann: there's a reply, but nobody in the book has this id"
  expect message(:no_such_offer("ann", nine)) == "ann: has no offer for 2027-01-05 09:00"
  expect message(:no_such_appointment("ann", nine))
    == "ann: has no appointment for 2027-01-05 09:00"
  expect message(:already_rebooked("ann", nine))
    == "ann: has already rebooked 2027-01-05 09:00 in a run at this time; "
      + "to rebook again, give the intake a later time"
  expect message(:offer_has_passed("ann")) == "ann: the time that was offered has already passed"
  expect message(:has_left_line("ann"))
    == "ann: has left the line, and can only cancel, expedite or change its trip"
  expect message(:cannot_expedite("ann"))
    == "ann: expediting needs a trip and an appointment that has begun"
  expect message(:already_express("ann")) == "ann: is already on express"
}
