// The rules that `planner.plan` claims to keep, in the terms of promises.stet.
import ../offices { reserve_due }
import ../parties { Party }
import ../planner { Plan }
import ../slots { Slot }
import ./promises { gets_in_turn, is_given, is_stranded, suits, would_prefer }

// Says that only the first `turns` parties have been given anything but an emergency's slot, and
// only on later days that still have their whole reserve.
pub spec fn keeps_reserves(plan: Plan, line: [Party], turns: Int) -> Bool {
  plan.parties.size == line.size and every at, party in plan.parties {
    every slot: Slot {
      if gets_in_turn(plan.office, plan.now.date, line[at], party, slot) {
        at < turns
          and slot.date > plan.now.date
          and plan.calendar.reserved_on(slot.date)
            == reserve_due(plan.office, plan.now.date, slot.date)
      }
    }
  }
}

// Says that nothing which the first `turns` parties would prefer is open, or has gone to someone
// behind them.
pub spec fn keeps_order(plan: Plan, line: [Party], turns: Int) -> Bool {
  plan.parties.size == line.size and every at, party in plan.parties {
    every wanted: Slot {
      if at < turns and would_prefer(plan.office, plan.now.date, line[at], party, wanted) {
        not plan.calendar.is_released(wanted) and every behind in at + 1..line.size {
          every given: Slot {
            if gets_in_turn(plan.office, plan.now.date, line[behind], plan.parties[behind], given) {
              not wanted.is_within(given)
            }
          }
        }
      }
    }
  }
}

// Says that no slot which suits a stranded traveler among the first `turns` parties is vacant, or
// was given in this run to anyone but an emergency ahead of them.
pub spec fn turns_away_fairly(plan: Plan, line: [Party], turns: Int) -> Bool {
  plan.parties.size == line.size and every at, party in plan.parties {
    every wanted: Slot {
      if at < turns
          and is_stranded(plan.office, plan.now.date, party)
          and suits(plan.office, party.application, wanted) {
        not plan.calendar.is_free(wanted) and every other_at, other in plan.parties {
          every given: Slot {
            if is_given(line[other_at], other, given) and wanted.is_within(given) {
              other_at < at
                and not gets_in_turn(plan.office, plan.now.date, line[other_at], other, given)
            }
          }
        }
      }
    }
  }
}
