// Gives each ISO 8601 week of a year its riddle.
import random
import time { Date }
import ./chooser
import ./repeats { are_scaled, share_answer }
import ./riddle { Riddle }
import ./week_name { WeekName, Year, week_count }

pub data Week { year: Year, number: Int, monday: Date, riddle: Riddle }

// The same year and seed always give the same calendar.
pub fn make(year: Year, seed: Int) -> List<Week> {
  // No week's jugs are an earlier week's, scaled.
  claim every later in 0..result.size {
    every earlier in 0..later {
      not are_scaled(result[earlier].riddle.setup, result[later].riddle.setup)
    }
  }

  // No week has an earlier week's answer, scaled or not.
  claim every later in 0..result.size {
    every earlier in 0..later {
      not share_answer(result[earlier].riddle, result[later].riddle)
    }
  }

  claim every week in result { chooser.has_best_target(week.riddle) }

  starts = mondays(year)
  var rng = random.stream(seed, year)
  riddles = chooser.choose(starts.size, edit rng)
  List.filled_by(starts.size, at => Week {
    year,
    number: at + 1,
    monday: starts[at],
    riddle: riddles[at],
  })
}

// January 4 is always in a year's first week.
fn mondays(year: Year) -> List<Date> {
  first = Date { year, month: 1, day: 4 }.monday()
  List.filled_by(
    week_count(year),
    at => first.plus_days(7 * at) else panic("it's before the year's end"),
  )
}

pub fn Week.name(self) -> WeekName { WeekName { year: @year, number: @number } }

pub fn Week.heading(self) -> Text {
  month = time.month_names[@monday.month - 1]
  "Week {@number} of {@year}, from Monday, {month} {@monday.day}"
}
