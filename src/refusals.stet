// The reasons that a run can be refused. A refused run changes nothing.
import time { Date }
import ./slots { Slot, When }

pub type Refusal =
  | before_last_run(When)
  | skips_appointments(first_day: Date)
  | no_coming_shifts(Date)
  | shifts_overlap(Slot, Slot)
  | no_counter_for(ids: List<Text>)
  | id_in_use(id: Text)
  | longer_than_any_shift(id: Text)
  | travel_date_passed(id: Text)
  | not_in_book(id: Text)
  | no_such_offer(id: Text, named: When)
  | no_such_appointment(id: Text, named: When)
  | already_rebooked(id: Text, named: When)
  | offer_has_passed(id: Text)
  | has_left_line(id: Text)
  | cannot_expedite(id: Text)
  | already_express(id: Text)

pub Refusal is Shown {
  fn text(self) -> Text {
    match self {
      :before_last_run(last) => "the date and time are before those of the last run, {last}"
      :skips_appointments(first_day) => "the date skips the appointments of {first_day}; "
        + "if a run was really missed, set skip_to to the intake's date"
      :no_coming_shifts(date) => "no counter opens on or after {date}"
      :shifts_overlap(first, second) => "two shifts overlap: {first} and {second}"
      :no_counter_for(ids) =>
        "the shifts don't cover the confirmed appointments of {ids.join(", ")}"
      :id_in_use(id) => "{id}: another application has this id"
      :longer_than_any_shift(id) => "{id}: no shift is long enough to see this party together"
      :travel_date_passed(id) => "{id}: the travel date has already passed"
      :not_in_book(id) => "{id}: there's a reply, but nobody in the book has this id"
      :no_such_offer(id, named) => "{id}: has no offer for {named}"
      :no_such_appointment(id, named) => "{id}: has no appointment for {named}"
      :already_rebooked(id, named) => "{id}: has already rebooked {named} in a run at this time; "
        + "to rebook again, give the intake a later time"
      :offer_has_passed(id) => "{id}: the time that was offered has already passed"
      :has_left_line(id) =>
        "{id}: has left the line, and can only cancel, expedite or change its trip"
      :cannot_expedite(id) => "{id}: expediting needs a trip and an appointment that has begun"
      :already_express(id) => "{id}: is already on express"
    }
  }
}
