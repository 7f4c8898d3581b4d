// Names a week as ISO 8601 does, as in 2027-W01.
import time { Date }

pub type Year = Int where 1 <= it <= 9999

pub data WeekName { year: Year, number: Int }

pub fn WeekName.text(self) -> Text { "{@year.zero_pad(4)}-W{@number.zero_pad(2)}" }

// December 28 is always in a year's last week.
pub fn week_count(year: Year) -> Int { Date { year, month: 12, day: 28 }.iso_week().1 }

// Reads just the form that `text` writes. The year may still lack the week.
pub fn parse(word: Str) -> WeekName? {
  (year, some(number)) = word.cut_text("-W") else return none
  if year.size != 4 or number.size != 2 { return none }
  WeekName { year: try Year.of(try year.parse_digits(10)), number: try number.parse_digits(10) }
}

pub fn WeekName.exists(self) -> Bool { 1 <= @number <= week_count(@year) }
