// Times of day, and stretches of one counter's time.
import json { Json }
import time { Date }

pub type Minute = Int where 0 <= it <= 24 * 60

// A time on the office's clock, written from 00:00 to 24:00.
pub data ClockTime { minute: Minute }

pub ClockTime is Ordered

pub ClockTime is Shown {
  fn text(self) -> Text { "{(@minute / 60).zero_pad(2)}:{(@minute % 60).zero_pad(2)}" }
}

pub ClockTime is FromText {
  misfit = "must be a time such as 09:30"

  fn read(text: Str) -> ClockTime? {
    (hours_text, some(minutes_text)) = text.cut(':') else return none
    if hours_text.size > 2 or minutes_text.size != 2 { return none }
    hours = try hours_text.parse_digits(10)
    minutes = try minutes_text.parse_digits(10)
    if hours > 24 or minutes > 59 { return none }
    ClockTime { minute: try Minute.of(hours * 60 + minutes) }
  }
}

// An unbroken stretch of time at one counter: a shift, an appointment, an offer or a gap.
pub data Slot { date: Date, counter: Text, start: ClockTime, end: ClockTime }
  where @start.minute < @end.minute, "must end after it starts"

pub Slot is Json

pub Slot is Shown {
  fn text(self) -> Text { "{@date} {@start}-{@end} at {@counter}" }
}

pub fn Slot.minutes(self) -> Minute { @end.minute - @start.minute }

pub fn Slot.begins(self) -> When {
  claim result.date == @date and result.time == @start

  When { date: @date, time: @start }
}

pub fn Slot.contains(self, other: Slot) -> Bool {
  @start.minute <= other.start.minute
    and other.end.minute <= @end.minute
    and @date == other.date
    and @counter == other.counter
}

// Claims use this and not `contains`, so that a slip in the code can't change what they mean.
pub spec fn Slot.is_within(self, outer: Slot) -> Bool {
  @date == outer.date
    and @counter == outer.counter
    and outer.start.minute <= @start.minute
    and @end.minute <= outer.end.minute
}

pub spec fn Slot.overlaps(self, other: Slot) -> Bool {
  @date == other.date
    and @counter == other.counter
    and @start.minute < other.end.minute
    and other.start.minute < @end.minute
}

pub spec fn are_apart(slots: [Slot]) -> Bool {
  every j in 0..slots.size {
    every i in 0..j { not slots[i].overlaps(slots[j]) }
  }
}

pub data When { date: Date, time: ClockTime }

pub When is Ordered
pub When is Json

pub When is Shown {
  fn text(self) -> Text { "{@date} {@time}" }
}
