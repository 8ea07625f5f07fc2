// The alley's year runs from March to November, with four working weeks in each month.
// Winter, when everyone wears a hood, is skipped.

pub const weeks_in_month = 4
pub const weeks_in_year = 36

// `wetness` is the chance of rain on an ordinary day, in percent.
pub table Month | title: Str  | wetness: Int {
  march         | "March"     | 35
  april         | "April"     | 40
  may           | "May"       | 30
  june          | "June"      | 22
  july          | "July"      | 18
  august        | "August"    | 18
  september     | "September" | 28
  october       | "October"   | 35
  november      | "November"  | 75
}

pub table Weekday | title: Str {
  monday          | "Mon"
  tuesday         | "Tue"
  wednesday       | "Wed"
  thursday        | "Thu"
  friday          | "Fri"
}

pub type Year = Int where it >= 1
pub type WeekNumber = Int where 0 <= it < weeks_in_year

pub data Week { year: Year, number: WeekNumber }
pub Week is Ordered

pub const first_week = Week { year: 1, number: 0 }

// The week that begins when this many of the term's are finished.
pub fn week_after(weeks: Size) -> Week {
  Week { year: weeks / weeks_in_year + 1, number: weeks % weeks_in_year }
}

// The big rains last for all of November.
const big_rains_begin = weeks_in_year - weeks_in_month

pub fn Week.month(self) -> Month { Month.all[@number / weeks_in_month] }
pub fn Week.is_in_big_rains(self) -> Bool { @number >= big_rains_begin }
pub fn Week.weeks_to_big_rains(self) -> Int { big_rains_begin - @number }
pub fn Week.is_last_of_year(self) -> Bool { @number == weeks_in_year - 1 }

// This week counts as one.
pub fn Week.weeks_to_winter(self) -> Int { weeks_in_year - @number }

pub fn Week.next(self) -> Week {
  if @is_last_of_year() { return Week { year: @year + 1, number: 0 } }
  Week { year: @year, number: @number + 1 }
}

pub fn Week.title(self) -> Text {
  "week {@number % weeks_in_month + 1} of {@month().title}, year {@year}"
}

pub data Date { week: Week, weekday: Weekday }

// The year is left out if it's this one.
pub fn Date.title(self, this_year: Year) -> Text {
  day_of_month = @week.number % weeks_in_month * 7 + Int(@weekday) + 1
  title = "{@weekday.title} {day_of_month} {@week.month().title}"
  if @week.year == this_year { title } else { "{title} of year {@week.year}" }
}

test "the big rains end the year, and March follows them" {
  october = Week { year: 1, number: 31 }
  expect october.title() == "week 4 of October, year 1" and october.weeks_to_big_rains() == 1
  expect not october.is_in_big_rains() and october.next().is_in_big_rains()
  expect Week { year: 1, number: 35 }.next().title() == "week 1 of March, year 2"
}

test "a date names its year only if that's another one" {
  date = Date { week: Week { year: 1, number: 5 }, weekday: :tuesday }
  expect date.title(1) == "Tue 9 April"
  expect date.title(2) == "Tue 9 April of year 1"
}
