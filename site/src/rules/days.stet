import time

pub const week_length = 7
pub const last_day = week_length - 1

// One of the week's nights, counted from its first. Days outside the week are plain Ints.
pub type Day = Int where 0 <= it <= last_day

pub type KeepingTime = Int where 0 <= it <= 999, "Enter from 0 to 999 days."
pub type FrozenTime = Int where 1 <= it <= 365, "Enter from 1 to 365 days."
pub type Date = time.Date where 2000 <= it.year <= 2999, "Enter a year from 2000 to 2999."

pub const first_date: Date = time.Date { year: 2000, month: 1, day: 1 }
pub const last_date: Date = time.Date { year: 2999, month: 12, day: 31 }
