// When a pulse is fired, and what kept it from going sooner.
import ./day { Firing, Pulse, RollingLimit, Seconds, System, Visit }

// Seconds from midnight. It has no upper limit, since a list may overrun by any amount.
pub type Time = Int where it >= 0

// Something that can hold a pulse back.
pub type Limit =
  | machine              // only one pulse runs at a time
  | turnaround(Seconds)  // the control room's wait after every pulse, on a day that has one
  | recovery(System)
  | rolling(system: Text, RollingLimit)
  | hall(Visit, clearance: Seconds)

pub data Slot {
  pulse: Pulse,
  start: Time,
  held_by: Limit?,  // what forbade starting a second sooner, or none if the pulse didn't wait
}

pub fn Slot.end(self) -> Int { @start + @pulse.length }

// To the limits, a fired pulse is a slot like any other.
pub fn slot_of(firing: Firing) -> Slot {
  Slot { pulse: firing.pulse, start: firing.start, held_by: none }
}
