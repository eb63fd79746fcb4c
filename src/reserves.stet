// How many places to hold on each coming day for emergencies that haven't arrived yet.
import json { Json }

pub type Percent = Int where 0 <= it <= 100
pub type Positive = u16 where it >= 1

// How many people came with an urgent request on each past office day, including quiet days and
// people who were turned away.
pub type PastCounts = List<u32>
  where not it.is_empty(), "needs at least one count, even if it's an estimate"

// The choices that the office makes.
pub data Policy {
  minutes_per_person: Positive = 15,
  cover_percent: Percent = 90,  // A full reserve would have been enough on this share of past days.
  urgent_days: Positive = 7,    // How much notice an emergency gives, at most.
  offer_days: Positive = 2,     // How long an offer of an earlier date waits for its answer.
  spare_days: u16 = 0,          // How many working days' delay a safe passport can stand.
}

pub Policy is Json

pub spec fn Policy.is_enough(self, past: [u32], places: Int) -> Bool {
  past.count(count => count <= places) * 100 >= past.size * @cover_percent
}

// Returns the fewest places that would have been enough on the policy's share of past days.
pub fn Policy.full_reserve(self, past: PastCounts) -> u32 {
  claim @is_enough(past, result)
  claim every fewer in 0..Int(result) { not @is_enough(past, fewer) }

  days_to_cover = (past.size * @cover_percent).ceil_div(100)
  if days_to_cover == 0 { 0 } else { past.sorted()[days_to_cover - 1] }
}

// What's left of the full reserve, where a part of a place stays held.
pub spec fn Policy.share_left(self, full_reserve: Int, days_ahead: Int) -> Int {
  (full_reserve * min(days_ahead, Int(@urgent_days)) + @urgent_days - 1) / @urgent_days
}

// Returns the places to hold on a day. Its emergencies are taken to arrive evenly over the
// `urgent_days` that end with it, so each of those days releases one share of the full reserve.
pub fn Policy.places_to_hold(self, full_reserve: u32, days_ahead: Size) -> u32 {
  claim result == @share_left(full_reserve, days_ahead)
  claim result <= full_reserve
  claim if days_ahead >= @urgent_days { result == full_reserve }
  claim (result == 0) == (days_ahead == 0 or full_reserve == 0)

  if days_ahead >= @urgent_days { return full_reserve }
  u32((Int(full_reserve) * days_ahead).ceil_div(@urgent_days))
}

// The places to hold on a day never grow as it nears.
pub proof fn only_releases(policy: Policy, full_reserve: u32, nearer: Size, further: Size) {
  require nearer <= further
  claim policy.places_to_hold(full_reserve, nearer) <= policy.places_to_hold(full_reserve, further)
}
