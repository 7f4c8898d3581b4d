// The calendar as plain text.
import unicode
import unicode/wrapping
import ./calendar { Week }
import ./jugs { Move, Setup }
import ./line { Line }
import ./wording

const columns = 76.0

pub fn of(weeks: [Week], with_answers: Bool) -> Text {
  var blocks: List<Text> = [wrapped(wording.rules)]
  for week in weeks {
    riddle = week.riddle
    blocks.push("{week.heading()}\n{wrapped(wording.question(riddle))}")
    if not with_answers { continue }
    blocks.push(wrapped("{wording.verdict(riddle)} {wording.explanation(riddle)}"))
    if riddle.answer is :solved(solution) { blocks.push(steps(riddle.setup, solution.moves)) }
  }

  blocks.join("\n")
}

// Just a line for each week.
pub fn list(weeks: [Week]) -> Text {
  var text = ""
  for week in weeks {
    line = Line { week: week.name(), setup: week.riddle.setup, target: week.riddle.target }
    text.add("{line.text()}\n")
  }

  text
}

// A row for each move, with the liters in each jug after it.
fn steps(setup: Setup, moves: [Move]) -> Text {
  var rows: List<List<Text>> = [["", ""]]
  rows[0].append(setup.sizes.map(size => "{size} L"))
  for count, levels in setup.replay(moves) {
    label: List<Text> = if count == 0 {
      ["", "Start"]
    } else {
      ["{count}.", wording.instruction(setup, moves[count - 1])]
    }

    rows.push(label + levels.map(level => "{level}"))
  }

  var alignments = List.filled(rows[0].size, unicode.Align.right)
  alignments[1] = :left
  unicode.format_table(rows, alignments)
}

fn wrapped(paragraph: Str) -> Text {
  wrapping.at_spaces(paragraph, columns, word => F64(word.char_count())).join("\n") + "\n"
}
