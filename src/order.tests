import ./line { Line }
import ./samples
import ./week_name { WeekName }

// These have only a drain, and are named for their moves.
fn nine() -> Riddle { samples.posed([24, 18, 7], :drain_only, 22) }

fn seven() -> Riddle { samples.posed([24, 14, 11], :drain_only, 17) }

fn other_seven() -> Riddle { samples.posed([15, 10, 7], :drain_only, 13) }

fn five() -> Riddle { samples.posed([21, 11, 9], :drain_only, 20) }

fn impossible() -> Riddle { samples.posed([10, 6, 4], :drain_only, 1) }

fn book_with(week: WeekName?, kept: Riddle) -> Book {
  book.parse(Line { week, setup: kept.setup, target: kept.target }.text() + "\n", 2027)
}

test "the fewest moves come first, and riddles that tie stay in order" {
  (a, b) = each((seven(), other_seven()), (other_seven(), seven()))
  expect [nine(), a, b, five()].map(found => move_count(found)) == [9, 7, 7, 5]
  expect easy_first([nine(), a, b, five()], Book(2027)) == [five(), a, b, nine()]
  expect easy_first([a, b, five()], Book(2027)) == [five(), a, b]
}

test "riddles trade only with those that have the same conditions" {
  long = samples.posed([8, 5, 3], :sealed, 4)
  short = samples.posed([3, 2], :sealed, 1)
  expect easy_first([nine(), long, five(), short], Book(2027)) == [five(), short, nine(), long]
}

test "an impossible riddle stays where it is" {
  expect easy_first([nine(), impossible(), five()], Book(2027)) == [five(), impossible(), nine()]
}

test "a kept riddle stays where it is, and the others trade around it" {
  riddles = [seven(), nine(), five()]
  expect easy_first(riddles, book_with(WeekName { year: 2027, number: 2 }, nine()))
    == [five(), nine(), seven()]
  expect easy_first(riddles, book_with(WeekName { year: 2027, number: 3 }, five())) == riddles
}

test "a line that's rejected, or of another year, holds no week in place" {
  given = book_with(each<WeekName?>(none, WeekName { year: 2026, number: 1 }), seven())
  expect easy_first([nine(), five()], given) == [five(), nine()]
}
