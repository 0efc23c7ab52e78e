// The kinds of number that the files and the options give, each with the message that refuses one.

// Money is read as an integer, since a float would take 6.000, which is six thousand, for 6.
pub type Rupiah = Int where it >= 1, "must be 1 or more"
pub type RupiahOrZero = Int where it >= 0, "must be 0 or more"

// An unquoted 12,000 is two cells, and a row that also leaves one out has the right number of them.
// But each piece of an amount that's split so is under 1,000.
pub type UnsplitFare = Int where it >= 1_000, "must be 1000 or more, with no thousands mark"

pub type Positive = F64 where it.is_finite() and it > 0.0, "must be a number above 0"
pub type NonNegative = F64 where it.is_finite() and it >= 0.0, "must be a number, 0 or more"
