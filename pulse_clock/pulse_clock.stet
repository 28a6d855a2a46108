// Times a day of fusion pulses around cooling waits, rolling duty limits and hall access.

pub module

import ./day
import ./problems
import ./schedule
import ./slots

pub type Seconds = day.Seconds
pub type Length = day.Length
pub type Units = day.Units
pub type Period = day.Period
pub type RecoveryRow = day.RecoveryRow
pub type RollingLimit = day.RollingLimit
pub type System = day.System
pub type Pulse = day.Pulse
pub type Visit = day.Visit
pub type Day = day.Day
pub type Problem = problems.Problem
pub type Time = slots.Time
pub type Limit = slots.Limit
pub type Slot = slots.Slot
pub type Schedule = schedule.Schedule

// Gives each pulse its earliest permitted time. Fails if the day has a mistake in it.
pub fn plan(given: Day) -> Schedule fails Problem { schedule.plan(given) }
