// The days on which a gift can have been received.
import time { Date }

// An earlier day is taken for a mistyped year, or for a system's way of writing no date.
pub const first_day: Date = Date.of(2_000, 1, 1) else panic("that's a date")

pub const too_early = "A gift can't be received before January 1, 2000."
