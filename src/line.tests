import random
import ./week_name { Year }

test "a line gives a week, a target, the jugs and the conditions" {
  expect parse("2027-W10 4 from 3 8 5 sealed") == Line {
    week: WeekName { year: 2027, number: 10 },
    setup: Setup { sizes: [8, 5, 3], conditions: :sealed },
    target: 4,
  }

  expect parse(" rejected\t5  from 2 5 tap+drain ").text() == "rejected 5 from 5 2 tap+drain"
}

test "a line may go right up to the limits" {
  text = each(
    "0001-W01 1 from 3 2 sealed",
    "9999-W52 24 from 24 23 3 2 tap",
    "2026-W53 23 from 24 23 drain",
  )
  expect parse(text).text() == text
}

test "a line that breaks the form or the limits is refused, with its reason" {
  (text, flaw) = each<(Str, Flaw)>(
    ("rejected", :bad_form),
    ("4 from 5 3 tap", :bad_form),
    ("rejected 4 with 5 3 tap", :bad_form),
    ("Rejected 4 from 5 3 tap", :bad_week),
    ("2027-W1 4 from 5 3 tap", :bad_week),
    ("27-W01 4 from 5 3 tap", :bad_week),
    ("2027-w01 4 from 5 3 tap", :bad_week),
    ("2027-W+1 4 from 5 3 tap", :bad_week),
    ("0000-W01 4 from 5 3 tap", :bad_week),
    ("10000-W01 4 from 5 3 tap", :bad_week),
    ("2027-W00 4 from 5 3 tap", :no_such_week),
    ("2027-W53 4 from 5 3 tap", :no_such_week),
    ("2026-W54 4 from 5 3 tap", :no_such_week),
    ("rejected 4 from 5 3", :bad_conditions),
    ("rejected 4 from 5 3 drain+tap", :bad_conditions),
    ("rejected 4 from 5 3 tap # too easy", :bad_conditions),
    ("rejected 4 from tap", :jug_count),
    ("rejected 4 from 5 tap", :jug_count),
    ("rejected 4 from 9 8 7 6 5 tap", :jug_count),
    ("rejected 4 from 5 1 tap", :bad_size),
    ("rejected 4 from 25 3 tap", :bad_size),
    ("rejected 4 from 5 2.5 tap", :bad_size),
    ("rejected 4 from 5 99999999999999999999 tap", :bad_size),
    ("rejected 4 from 5 3 5 tap", :same_size),
    ("rejected 0 from 5 3 tap", :bad_target),
    ("rejected 6 from 5 3 tap", :bad_target),
    ("rejected +4 from 5 3 tap", :bad_target),
    ("rejected 5 from 3 5 drain", :already_there),
    ("rejected 5 from 5 3 sealed", :already_there),
  )
  expect parse(text) fails Flaw(found) and found == flaw
}

test "any line within the limits reads back, with its jugs in any order" (
  year: Year,
  conditions: Conditions,
  seed: u32,
) {
  var rng = random.new(seed)
  sizes = rng.sample(List.filled_by(23, at => at + 2), rng.between(2, 4))
  setup = Setup { sizes: sizes.sorted().reversed(), conditions }
  line = Line {
    week: WeekName { year, number: rng.between(1, week_name.week_count(year)) },
    setup,
    target: rng.between(1, setup.largest() - if conditions.has_tap { 0 } else { 1 }),
  }

  expect parse(Line { ..line, setup: Setup { sizes, conditions } }.text()) == line
}
