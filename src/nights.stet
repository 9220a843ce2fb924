// Nights, and unbroken runs of them.
import time

// A night goes by the date on which it begins, counted in days since 1970.
pub type Night = time.DayNumber

// The nights of someone who arrives on the day `from` and leaves on the morning of `to`.
pub data Span { from: Night, to: Night } where from < to

pub fn Span.nights(self) -> Int { @to - @from }

pub fn Span.covers(self, night: Int) -> Bool { @from <= night < @to }
