// The reasons that a run can be refused. A refused run changes nothing.
import time { Date }
import ./slots { Slot }

pub type Refusal = no_coming_shifts(Date) | shifts_overlap(Slot, Slot)

pub Refusal is Shown {
  fn text(self) -> Text {
    match self {
      :no_coming_shifts(date) => "no counter opens on or after {date}"
      :shifts_overlap(first, second) => "two shifts overlap: {first} and {second}"
    }
  }
}
