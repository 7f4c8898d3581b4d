test "a year has 52 or 53 weeks, and the first may start in December" {
  expect mondays(2027).size == 52 and "{mondays(2027)[0]}" == "2027-01-04"
  expect mondays(2026).size == 53 and "{mondays(2026)[0]}" == "2025-12-29"
}

test "in every year, the weeks follow on with no gap and no overlap" {
  var expected: Int = Date { year: 1, month: 1, day: 1 }.day_number()
  for year in 1..=9999 {
    for at, monday in mondays(year) {
      expect monday.day_number() == expected and monday.iso_week() == (year, at + 1)
      expected += 7
    }
  }
}

test "the year and the seed decide the calendar" {
  set_time_limit(120s)
  weeks = make(Book(2027), 0)
  setups = weeks.map(week => week.riddle.setup)
  expect weeks[51].heading() == "Week 52 of 2027, from Monday, December 27"
  expect make(Book(2027), 0) == weeks
  expect make(Book(2027), 1).map(week => week.riddle.setup) != setups
  expect make(Book(2028), 0).map(week => week.riddle.setup) != setups
}

// Someone who has printed the cards may come back later for the keys.
test "a calendar stays the same from one version to the next" {
  set_time_limit(120s)
  riddles = make(Book(2027), 0).map(week => (week.riddle.setup.sizes, week.riddle.target))
  expect riddles[0] == ([24, 18, 7], 22)
  expect riddles[1] == ([23, 20, 13], 21)
  expect riddles[10] == ([22, 16, 12], 9)
  expect riddles[51] == ([24, 17, 16], 19)
}
