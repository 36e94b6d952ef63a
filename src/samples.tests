// The dates and species that several files' tests use.

// Each test of the server begins on this day, just after 09:00 UTC.
pub const today = "2027-03-01"

pub fn in_year(year: Int) -> Text { "{year}-01-01" }

pub const cerana = "Apis cerana"
pub const cerifera = "Apis cerifera"
pub const dorsata = "Apis dorsata"
pub const florea = "Apis florea"
pub const indica = "Apis indica"
pub const mellifera = "Apis mellifera"
pub const mellifica = "Apis mellifica"
