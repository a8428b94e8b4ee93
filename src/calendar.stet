// Days, and the library's policy on how many of them each thing takes.
import json { Json }
import settings
import time
import zone { Zone }

// A date, as a count of days since 1970-01-01.
pub type Day = Int

pub type Days = Int where 0 <= it <= 365
pub type SomeDays = Int where 1 <= it <= 365

pub data Policy is Json {
  loan_days: SomeDays,
  late_days: Days,          // How long after its due date a copy is still counted on.
  transfer_days: SomeDays,  // How long a copy takes from any branch to any other.
  pickup_days: Days,        // How long a copy waits to be collected.
}

pub const first_policy = Policy { loan_days: 21, late_days: 7, transfer_days: 3, pickup_days: 7 }

// All that a decision depends on, apart from the title that it's about.
pub data Today { day: Day, policy: Policy }

// The last day on which a copy that's due on `due` may come back without spoiling a plan.
pub fn Today.back_by(self, due: Day) -> Day { due + @policy.late_days }

// The same for a club's copies. Any that it doesn't collect may be kept for it to the end of its
// last day, so a club always has at least one late day.
pub fn Today.club_back_by(self, last_day: Day) -> Day { last_day + max(@policy.late_days, 1) }

// The last day on which to collect a copy that's ready on `ready`.
pub fn Today.collect_by(self, ready: Day) -> Day { ready + @policy.pickup_days }

// The day on which a full loan that starts on `start` is due.
pub fn Today.due_after(self, start: Day) -> Day { start + @policy.loan_days }

// The day on which a copy that's shipped on `shipped` arrives.
pub fn Today.arrival(self, shipped: Day) -> Day { shipped + @policy.transfer_days }

// The last day on which a full loan can start, if the copy is needed at some branch on `needed`.
// The margin includes a transfer, because the reader may return it anywhere.
pub fn Today.last_loan_day(self, needed: Day) -> Day {
  needed - @policy.transfer_days - @policy.late_days - @policy.loan_days
}

// Days change at midnight in the library's time zone, which main provides.
pub fn day_at(now: Moment) -> Day { settings.Given<Zone>.get().to_local(now).date.day_number() }

pub fn date(day: Day) -> time.Date { time.Date.from_day_number(day) }
