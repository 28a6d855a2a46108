// Times a day of fusion pulses around cooling waits, rolling duty limits and hall access.

pub module

import ./day
import ./problems

pub type Seconds = day.Seconds
pub type Length = day.Length
pub type Units = day.Units
pub type Period = day.Period
pub type RecoveryRow = day.RecoveryRow
pub type RollingLimit = day.RollingLimit
pub type System = day.System
pub type Pulse = day.Pulse
pub type Visit = day.Visit
pub type Day = day.Day
pub type Problem = problems.Problem
