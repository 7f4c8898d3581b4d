// One line of a list or a book, such as "2027-W01 22 from 24 18 7 drain".
import ./jugs { Conditions, Setup, first_levels }
import ./week_name { WeekName }

// A rejected riddle has no week.
pub data Line { week: WeekName?, setup: Setup, target: Int }

table word_for(conditions: Conditions) -> Str {
  :tap_and_drain => "tap+drain"
  :tap_only      => "tap"
  :drain_only    => "drain"
  :sealed        => "sealed"
}

pub fn Line.text(self) -> Text {
  week = if @week is some(name) { name.text() } else { "rejected" }
  sizes = @setup.sizes.map(size => "{size}").join(" ")
  "{week} {@target} from {sizes} {word_for(@setup.conditions)}"
}

pub table Flaw   | reason: Str {
  bad_form       | "expected a line such as \"2027-W01 22 from 24 18 7 drain\""
  bad_week       | "it has to start with a week such as 2027-W01, or with \"rejected\""
  no_such_week   | "its year has no such week"
  bad_conditions | "it has to end with tap+drain, tap, drain or sealed"
  jug_count      | "a riddle has two to four jugs"
  bad_size       | "a jug holds a whole number of liters, from 2 to 24"
  same_size      | "two jugs are the same size"
  bad_target     | "the target is a whole number of liters, from 1 to the largest jug's size"
  already_there  | "a jug holds the target at the start"
}

// The jugs may come in any order, and are put largest first.
pub fn parse(text: Str) -> Line {
  claim if succeeds { is_within_limits(result) }

  words = text.words().list()
  if words.size < 4 or words[2] != "from" { fail Flaw.bad_form }
  week = parse_week(words[0])
  last = words.size - 1
  conditions = Conditions.all.first_where(known => word_for(known) == words[last])
    else fail Flaw.bad_conditions

  setup = Setup { sizes: parse_sizes(words[3..last]), conditions }
  target = words[1].parse_digits(10) else fail Flaw.bad_target
  if not (1 <= target <= setup.largest()) { fail Flaw.bad_target }
  if setup.start().has(target) { fail Flaw.already_there }
  Line { week, setup, target }
}

fn parse_week(word: Str) -> WeekName? {
  if word == "rejected" { return none }
  name = week_name.parse(word) else fail Flaw.bad_week
  if not name.exists() { fail Flaw.no_such_week }
  name
}

fn parse_sizes(words: [Str]) -> List<Int> {
  claim if succeeds { are_allowed_sizes(result) }

  if not (2 <= words.size <= 4) { fail Flaw.jug_count }
  var sizes = List<Int>()
  for word in words {
    size = word.parse_digits(10) else fail Flaw.bad_size
    if not (2 <= size <= 24) { fail Flaw.bad_size }
    sizes.push(size)
  }

  sizes.sort()
  sizes.reverse()
  for jug in 1..sizes.size {
    if sizes[jug - 1] == sizes[jug] { fail Flaw.same_size }
  }

  sizes
}

spec fn is_within_limits(line: Line) -> Bool {
  are_allowed_sizes(line.setup.sizes)
    and 1 <= line.target <= line.setup.sizes[0]
    and not first_levels(line.setup).has(line.target)
}

// Two to four different sizes from 2 to 24 liters, largest first.
spec fn are_allowed_sizes(sizes: [Int]) -> Bool {
  2 <= sizes.size <= 4
    and (every size in sizes { 2 <= size <= 24 })
    and every jug in 1..sizes.size { sizes[jug - 1] > sizes[jug] }
}
