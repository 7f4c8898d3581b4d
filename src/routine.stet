// The obvious routine, which a good riddle's answer beats by a long way: keep pouring one jug into
// another, refill the first when it's empty, and clear the second when it's full. If both are due,
// the refill comes last.
import ./jugs { Move, Setup }

pub data Routine {
  scoop: Int,     // the jug that's poured
  receiver: Int,  // the jug that it's poured into
  source: Int?,   // the jug that refills the scoop, or none for the tap
  sink: Int?,     // the jug that the receiver is cleared into, or none for the drain
}

// A routine, and how many moves it takes to measure some amount.
pub data Attempt { routine: Routine, move_count: Int }

// Returns the quickest routine for each amount that any routine measures.
pub fn quickest_by_amount(setup: Setup) -> Map<Int, Attempt> {
  var quickest = Map<Int, Attempt>()
  for routine in all_routines(setup) {
    // A routine depends only on the levels, so once they repeat it finds nothing new.
    var levels = setup.start(), seen = Set<List<Int>>()
    while not seen.has(levels) {
      attempt = Attempt { routine, move_count: seen.size }
      for amount in levels {
        edit best = quickest.get_or_insert(amount, attempt)
        if attempt.move_count < best.move_count { best = attempt }
      }

      seen.add(levels)
      levels = setup.after(levels, routine.next_move(setup, levels))
    }
  }

  quickest
}

fn Routine.next_move(self, setup: Setup, levels: [Int]) -> Move {
  if levels[@receiver] == setup.sizes[@receiver] {
    if @sink is some(jug) { :pour(@receiver, jug) } else { :empty(@receiver) }
  } else if levels[@scoop] == 0 {
    if @source is some(jug) { :pour(jug, @scoop) } else { :fill(@scoop) }
  } else {
    :pour(@scoop, @receiver)
  }
}

fn all_routines(setup: Setup) -> List<Routine> {
  var routines = List<Routine>()
  for move in setup.moves() {
    :pour(scoop, receiver) = move else continue
    for source in helpers(setup, scoop, receiver, setup.conditions.has_tap) {
      for sink in helpers(setup, scoop, receiver, setup.conditions.may_waste) {
        routines.push(Routine { scoop, receiver, source, sink })
      }
    }
  }

  routines
}

// Returns the jugs that a routine has to spare, after a none if it may use the tap or the drain.
fn helpers(setup: Setup, scoop: Int, receiver: Int, has_plumbing: Bool) -> List<Int?> {
  var choices = List<Int?>()
  if has_plumbing { choices.push(none) }
  for jug in 0..setup.sizes.size {
    if jug != scoop and jug != receiver { choices.push(jug) }
  }

  choices
}
