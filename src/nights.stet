// Nights, and unbroken runs of them.
import time

// A night goes by the date on which it begins, counted in days since 1970.
pub type Night = time.DayNumber

// 9999-12-31, which is the last date that there is.
pub const last_date = 2_932_896

claim every night: Night { night <= last_date }

// The nights of someone who arrives on the day `from` and leaves on the morning of `to`.
pub data Span { from: Night, to: Night } where from < to

pub fn Span.nights(self) -> Int { @to - @from }

pub fn Span.covers(self, night: Int) -> Bool { @from <= night < @to }
