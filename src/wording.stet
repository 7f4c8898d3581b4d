// Puts a riddle and its answer into words, for both the printed text and the pictures.
import ./jugs { Move, Setup }
import ./riddle { Reach, Riddle, Solution }
import ./routine { Attempt, Routine }

pub const rules =
  "A move is one pour, which stops only when one jug is empty or the other is full. "
    + "Where it's allowed, filling a jug to the brim or emptying it completely is one move too."

// It's worded the same whether or not there's a solution, so that it gives nothing away.
pub fn question(riddle: Riddle) -> Text {
  sizes = listed(riddle.setup.sizes.map(size => "{size}"))
  "You have unmarked jugs that hold {sizes} liters. {situation(riddle.setup)} "
    + "Get exactly {liters(riddle.target)} into one jug in as few moves as you can, "
    + "or show that it can't be done."
}

fn situation(setup: Setup) -> Text {
  others = if setup.sizes.size == 2 { "the other is" } else { "the others are" }
  no_tap = "The {setup.sizes[0]}-liter jug is full, and {others} empty. There's no tap"
  match setup.conditions {
    :tap_and_drain => "They start empty. You may fill them at a tap, and empty them down a drain."
    :tap_only => "They start empty. You may fill them at a tap, but you mustn't waste a drop."
    :drain_only => "{no_tap}, but you may empty a jug down a drain."
    :sealed => "{no_tap}, and you mustn't waste a drop."
  }
}

pub fn verdict(riddle: Riddle) -> Text {
  match riddle.answer {
    :solved(solution) => "It takes {moves(solution.moves.size)}, and no fewer will do."
    :impossible(_) => "It can't be done."
  }
}

pub fn explanation(riddle: Riddle) -> Text {
  match riddle.answer {
    :solved(solution) => routine_note(riddle.setup, solution.obvious)
    :impossible(reach) =>
      "{obstacle(riddle, reach)} The jugs can measure only {ranges(reach.amounts())} liters."
  }
}

fn routine_note(setup: Setup, quickest: Attempt?) -> Text {
  obvious = quickest else return "The obvious routine never gets there."
  "The obvious routine takes {moves(obvious.move_count)} at best: {account(setup, obvious.routine)}"
}

// It leaves out the steps that need a tap or a drain that isn't there.
fn account(setup: Setup, routine: Routine) -> Text {
  source = if routine.source is some(jug) { "from {jug_name(setup, jug)}" } else { "at the tap" }
  sink = if routine.sink is some(jug) { "into {jug_name(setup, jug)}" } else { "down the drain" }
  pair = "{jug_name(setup, routine.scoop)} into {jug_name(setup, routine.receiver)}"
  refill = "refill the first {source} whenever it's empty"
  clear = "pour the second {sink} whenever it's full"
  match (routine.can_refill(setup), routine.can_clear(setup)) {
    (true, true) => "keep pouring {pair}, {refill}, and {clear}. "
      + "If both are due at once, the refill comes {routine.refill_comes.name}."
    (true, false) => "keep pouring {pair}, and {refill}."
    (false, true) => "keep pouring {pair}, and {clear}."
    (false, false) => "pour {pair}."
  }
}

fn obstacle(riddle: Riddle, reach: Reach) -> Text {
  factor = riddle.setup.common_factor()
  if riddle.target % factor != 0 {
    return "Every jug's size is a multiple of {factor}, so every move leaves a multiple of "
      + "{factor} in each jug, and {riddle.target} isn't one."
  }

  "Whatever you do, the water can only reach {reach.position_count.with_commas()} different sets "
    + "of levels, and none of them has {liters(riddle.target)} in a jug."
}

pub fn instruction(setup: Setup, move: Move) -> Text {
  match move {
    :fill(jug) => "Fill the {setup.sizes[jug]}"
    :empty(jug) => "Empty the {setup.sizes[jug]}"
    :pour(from, to) => "Pour the {setup.sizes[from]} into the {setup.sizes[to]}"
  }
}

pub fn liters(amount: Int) -> Text { amount.with_noun("liter", "liters") }

pub fn moves(count: Int) -> Text { count.with_noun("move", "moves") }

fn jug_name(setup: Setup, jug: Int) -> Text { "the {setup.sizes[jug]}-liter jug" }

// Writes rising numbers as "1 to 5, 7 and 8".
fn ranges(numbers: [Int]) -> Text {
  var parts = List<Text>(), first = 0
  for at, number in numbers {
    if numbers.get(at + 1) == number + 1 { continue }
    run = numbers[first..at + 1]
    if run.size > 2 {
      parts.push("{run[0]} to {number}")
    } else {
      parts.append(run.map(n => "{n}"))
    }

    first = at + 1
  }

  listed(parts)
}

fn listed(items: [Text]) -> Text {
  if items.size < 2 { return items.join("") }
  "{items[..items.size - 1].join(", ")} and {items[items.size - 1]}"
}
