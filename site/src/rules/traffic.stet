// The traffic delay that the planner tries out.

pub const max_delay = 180

pub type Delay = Int where 0 <= it <= max_delay, "Enter from 0 to 180 minutes."

// Which drives the delay is added to.
pub table Period | label: Str {
  evening        | "Evening"
  morning        | "Morning"
  both           | "Both"
}

pub data Traffic { delay: Delay, period: Period }

pub fn Traffic.evening_delay(self) -> Delay {
  if @period == :morning { 0 } else { @delay }
}

pub fn Traffic.morning_delay(self) -> Delay {
  if @period == :evening { 0 } else { @delay }
}
