// The gardener's calendar. A year has twelve months of four weeks, and begins in March.

pub const weeks_per_year = 48
const weeks_per_month = 4

pub type Week = Int where 0 <= it < weeks_per_year

// The sap rises from the first of these weeks until just before the second.
pub const sap_starts = 2
pub const sap_ends = 26

pub const fruit_sets = 8
pub const july = 16
pub const september = 24
pub const harvest = 29
pub const wood_hardens = 32
pub const midwinter = 38

const months: [Str; 12] = [
  "March", "April", "May", "June", "July", "August",
  "September", "October", "November", "December", "January", "February",
]

pub data Date { year: Int = 1, week: Week = 0 }

pub fn Date.next(self) -> Date {
  if @week == weeks_per_year - 1 { return Date { year: @year + 1 } }
  Date { year: @year, week: @week + 1 }
}

pub fn Date.month(self) -> Str { months[@week / weeks_per_month] }

pub fn Date.is_growing(self) -> Bool { sap_starts <= @week < sap_ends }

// A cut can leave a fruit bud in July and August.
pub fn Date.is_high_summer(self) -> Bool { july <= @week < september }

// New wood first shows after a week of sap.
pub fn Date.has_soft_wood(self) -> Bool { sap_starts < @week < wood_hardens }

expect Date { year: 3, week: 47 }.next() == Date { year: 4, week: 0 }
expect Date { week: 3 }.month() == "March" and Date { week: 4 }.month() == "April"
expect Date { week: july }.month() == "July" and Date { week: september }.month() == "September"
expect Date { week: harvest }.month() == "October"
expect Date { week: wood_hardens }.month() == "November"

expect Date { week: sap_starts }.month() == "March"
  and Date { week: sap_ends }.month() == "September"

expect [1, 2, 25, 26].map(week => Date { week: Week(week) }.is_growing())
  == [false, true, true, false]
