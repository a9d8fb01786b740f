// A gift is recorded for a day from January 1, 2000 to today. It can be previewed for a later one.
import time { Date }

// An earlier day is taken for a mistyped year, or for a system's way of writing no date.
pub const start_of_2000: Date = Date.of(2_000, 1, 1) else panic("that's a date")

pub const before_2000_refusal = "A gift can't be received before January 1, 2000."
pub const after_today_refusal = "A gift can't be recorded before the day it's received."
