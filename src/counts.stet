// The ranges of the numbers that a builder gives.

// Dates run from the year 0 to the year 9999, so no job can be longer than this.
pub const days_in_calendar = 3_652_425

pub type Days = Int where 1 <= it <= days_in_calendar
pub type Positive = Int where it >= 1
