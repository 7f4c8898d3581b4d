// An editor's book of riddles: those that a year keeps, and all that it mustn't repeat.
import ./line { Flaw, Line }
import ./repeats { apart_both_ways, are_apart, have_same_jugs, have_same_answer }
import ./riddle { Riddle }
import ./week_name { WeekName, Year }

pub type Book {
  pub readonly year: Year,  // the year that's being made
  pub readonly riddles: List<Riddle>,
  pub readonly by_week: Map<WeekName, Riddle>,
}
  claim every _, dated in @by_week { @riddles.has(dated) }
  // No two weeks of the year are kept with the same jugs or answer.
  claim every week, ours in @by_week {
    every other, theirs in @by_week {
      if week.year == @year and other.year == @year and week != other { are_apart(ours, theirs) }
    }
  }

// How a line clashes with an earlier one, and that one's week.
type Clash = other_riddle(WeekName) | same_jugs(WeekName) | same_answer(WeekName)

pub data Refusal { line_number: Int, reason: Text }

pub fn Book.new(year: Year) -> Book { Book { year, riddles: [], by_week: Map() } }

pub fn parse(text: Str, year: Year) -> Book {
  claim if succeeds { result.year == year }

  // No line is overlooked, or overruled by a later one.
  claim if succeeds {
    every row in with_lf_endings(text).lines() { is_ignored(row) or holds(result, line.parse(row)) }
  }

  // Its last line is whole, so no line that's added to the file can become part of it.
  claim if succeeds and with_lf_endings(text).lines().last() is some(row) {
    row.is_blank() or with_lf_endings(text).ends_with("\n")
  }

  plain = with_lf_endings(text)
  rows = plain.lines()
  var book = Book(year)
  for at, row in rows {
    is_ended = at < rows.size - 1 or plain.ends_with("\n")
    if not is_ended and not row.is_blank() {
      fail Refusal {
        line_number: at + 1,
        reason: "it may be cut off; if it's whole, end it with a newline",
      }
    }

    if is_ignored(row) { continue }
    book.add(line.parse(row)) catch e {
      reason: Text = match e {
        Flaw(flaw) => flaw.reason
        Clash(clash) => clash.reason()
      }

      fail Refusal { line_number: at + 1, reason }
    }
  }

  book
}

// A line may end in LF, CR LF or CR alone.
fn with_lf_endings(text: Str) -> Text {
  // No CR is left to hide a riddle in a comment.
  claim not result.bytes.has('\r')

  text.replace("\r\n", "\n").replace("\r", "\n")
}

fn is_ignored(row: Str) -> Bool { row.is_blank() or row.trim_start().starts_with("#") }

fn Book.add(edit self, given: Line) {
  claim @year == old @year
  claim if succeeds { holds(self, given) }
  claim every other: Line {
    if holds(old self, other) { holds(self, other) }
  }

  claim every week, _ in @by_week { (old @by_week).has(week) or given.week == week }

  posed = riddle.pose(given.setup, given.target)
  if given.week is some(week) {
    if @by_week.get(week) is some(earlier) {
      if earlier.setup == given.setup and earlier.target == given.target { return }
      fail Clash.other_riddle(week)
    }

    if week.year == @year { @check_apart_from_kept(posed) }
    @by_week[week] = posed
  }

  @riddles.push(posed)
}

fn Book.check_apart_from_kept(self, posed: Riddle) {
  claim succeeds == every week, kept in @by_week {
    if week.year == @year { are_apart(kept, posed) and are_apart(posed, kept) }
  }

  for week, kept in @by_week {
    if week.year != @year { continue }
    if have_same_jugs(kept.setup, posed.setup) { fail Clash.same_jugs(week) }
    if have_same_answer(kept, posed) { fail Clash.same_answer(week) }
    proof apart_both_ways(kept, posed)
  }
}

fn Clash.reason(self) -> Text {
  match self {
    :other_riddle(week) => "{week.text()} already has a different riddle"
    :same_jugs(week) => "{week.text()} already has these jugs, scaled or not"
    :same_answer(week) => "{week.text()} already has this answer, scaled or not"
  }
}

// Returns the riddle that the book keeps for this week of its year, if any.
pub fn Book.kept(self, number: Int) -> Riddle? { @by_week.get(WeekName { year: @year, number }) }

// Whether the book has this line's riddle, and has it for the line's week if it names one.
spec fn holds(book: Book, given: Line) -> Bool {
  match given.week {
    some(week) => book.by_week.get(week) is some(dated) and is_asked_by(dated, given)
    none => any used in book.riddles { is_asked_by(used, given) }
  }
}

spec fn is_asked_by(posed: Riddle, given: Line) -> Bool {
  posed.setup == given.setup and posed.target == given.target
}
