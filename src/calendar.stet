// Gives each ISO 8601 week of a year its riddle.
import random
import time { Date }
import ./book { Book }
import ./chooser
import ./order
import ./repeats { has_no_repeats, is_apart_from_all }
import ./riddle { Riddle }
import ./week_name { WeekName, Year, week_count }

pub data Week { year: Year, number: Int, monday: Date, riddle: Riddle }

// Makes the book's year. The same book and seed always give the same calendar.
pub fn make(book: Book, seed: Int, easy_first: Bool = false) -> List<Week> {
  // No two weeks have the same jugs or answer, scaled or not.
  claim if succeeds { has_no_repeats(result.map(week => week.riddle)) }

  // A kept week gets exactly its riddle.
  claim if succeeds {
    every week in result {
      if book.by_week.get(week.name()) is some(kept) { week.riddle == kept }
    }
  }

  // Any other week repeats nothing in the book, and has the best target for its jugs.
  claim if succeeds {
    every week in result {
      if not book.by_week.has(week.name()) {
        chooser.has_best_target(week.riddle) and is_apart_from_all(week.riddle, book.riddles)
      }
    }
  }

  year = book.year
  starts = mondays(year)
  var rng = random.stream(seed, year)
  chosen = chooser.choose(book, starts.size, edit rng)
  riddles = if easy_first { order.easy_first(chosen, book) } else { chosen }
  List.filled_by(starts.size, at => Week {
    year,
    number: at + 1,
    monday: starts[at],
    riddle: riddles[at],
  })
}

// January 4 is always in a year's first week.
fn mondays(year: Year) -> List<Date> {
  first = Date { year, month: 1, day: 4 }.monday()
  List.filled_by(
    week_count(year),
    at => first.plus_days(7 * at) else panic("it's before the year's end"),
  )
}

pub fn Week.name(self) -> WeekName { WeekName { year: @year, number: @number } }

pub fn Week.heading(self) -> Text {
  month = time.month_names[@monday.month - 1]
  "Week {@number} of {@year}, from Monday, {month} {@monday.day}"
}

// The easy order has the riddles of the usual one, and each week keeps its conditions and its kind.
pub proof fn easy_first_only_rearranges(book: Book, seed: Int) {
  claim if make(book, seed, false) succeeds and make(book, seed, true) succeeds {
    usual = make(book, seed, false).map(week => week.riddle)
    easy = make(book, seed, true).map(week => week.riddle)
    is_permutation(easy, usual) and every at, found in easy {
      found.setup.conditions == usual[at].setup.conditions
        and found.is_impossible() == usual[at].is_impossible()
    }
  }
}
