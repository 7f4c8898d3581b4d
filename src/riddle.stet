// Solves a riddle, finds the targets that make a good one for some jugs, and rates them.
import ./jugs { Move, Setup }
import ./routine { Attempt, is_quickest }
import ./search { Survey, is_answer }

// A shorter answer is found by accident, and a longer one is a chore.
const min_moves = 5
const max_moves = 11

pub type Kind = surprising | impossible

pub type Answer = solved(Solution) | impossible(Reach)

// The shortest solution, and the best that the obvious routine can do, if it ever gets there.
pub data Solution { moves: List<Move>, obvious: Attempt? }

// What the jugs can measure. `by_amount` has the shortest solution, if there's one, for each amount
// from nothing to the size of the largest jug.
pub data Reach { by_amount: List<List<Move>?>, position_count: Int }

pub type Riddle { pub readonly setup: Setup, pub readonly target: Int, pub readonly answer: Answer }
  // The target is some water, and fits in a jug.
  claim @target >= 1 and any size in @setup.sizes { @target <= size }
  // The stated number of moves is the minimum.
  claim if @answer is :solved(solution) { is_answer(@setup, @target, solution.moves) }
  // The routine that's named really measures the target in its stated moves, and none is quicker.
  // If none is named, none gets there.
  claim if @answer is :solved(solution) { is_quickest(@setup, @target, solution.obvious) }
  // An impossible riddle has no solution, and is right about what can be measured instead.
  claim if @answer is :impossible(reach) {
    is_answer(@setup, @target, none) and is_right(@setup, reach)
  }

spec fn is_right(setup: Setup, reach: Reach) -> Bool {
  setup.sizes.has(reach.by_amount.size - 1)
    and (every size in setup.sizes { size < reach.by_amount.size })
    and every amount, moves in reach.by_amount { is_answer(setup, amount, moves) }
}

// Answers a riddle that someone else chose, however easy or long it is.
pub fn pose(setup: Setup, target: Int) -> Riddle {
  require 1 <= target <= setup.largest()
  claim result.setup == setup and result.target == target

  reach = reach_of(setup)
  answer: Answer = if reach.by_amount[target] is some(moves) {
    :solved(Solution { moves, obvious: routine.quickest_by_amount(setup).get(target) })
  } else {
    :impossible(reach)
  }

  Riddle { setup, target, answer }
}

pub fn Riddle.is_impossible(self) -> Bool { @answer is :impossible(_) }

// Returns every riddle of this kind that these jugs pose, smallest target first.
pub fn all_for(setup: Setup, kind: Kind) -> List<Riddle> {
  claim every riddle in result { is_for(riddle, setup, kind) }

  // None is left out. A Riddle here is any value that meets that type's claims.
  claim every other: Riddle {
    if is_for(other, setup, kind) {
      any riddle in result {
        riddle.target == other.target and merit(riddle) == merit(other)
      }
    }
  }

  reach = reach_of(setup)
  quickest = routine.quickest_by_amount(setup)
  var riddles = List<Riddle>()
  for target, shortest in reach.by_amount {
    invariant every other: Riddle {
      if is_for(other, setup, kind) and other.target < target {
        any riddle in riddles { riddle.target == other.target }
      }
    }

    if target == 0 { continue }
    match (kind, shortest) {
      (:surprising, some(moves)) => {
        obvious = quickest.get(target) else continue
        if is_surprising(moves.size, obvious.move_count) {
          riddles.push(Riddle { setup, target, answer: :solved(Solution { moves, obvious }) })
        }
      }
      (:impossible, none) => riddles.push(Riddle { setup, target, answer: :impossible(reach) })
      (:surprising, none) | (:impossible, some(_)) => {}
    }
  }

  prove every other: Riddle {
    every riddle in riddles {
      if other.setup == setup and riddle.target == other.target { merit(riddle) == merit(other) }
    }
  } by {
    merit_is_fair(riddle, other)
  }

  riddles
}

fn is_surprising(fewest_moves: Size, routine_moves: Int) -> Bool {
  min_moves <= fewest_moves <= max_moves and routine_moves >= 2 * fewest_moves
}

fn reach_of(setup: Setup) -> Reach {
  claim is_right(setup, result)

  survey = Survey.of(setup)
  Reach {
    by_amount: List.filled_by(setup.largest() + 1, amount => survey.shortest(amount)),
    position_count: survey.position_count(),
  }
}

// Ranks riddles of the same kind. A solvable one is better the more moves it saves, and an
// impossible one the more of the other amounts can be measured, since it then looks possible.
pub fn Riddle.appeal(self) -> Int {
  claim result == merit(self)

  match @answer {
    :solved(solution) => {
      obvious = solution.obvious else panic("only riddles that a routine solves are ranked")
      obvious.move_count - solution.moves.size
    }
    :impossible(reach) => 100 * reach.amounts().size / @setup.largest()
  }
}

// Returns the amounts of a liter or more that can be measured, smallest first.
pub fn Reach.amounts(self) -> List<Int> {
  claim result.size == range_list(1, @by_amount.size).count(amount => can_measure(self, amount))
  claim every amount: Int {
    result.has(amount) == (1 <= amount < @by_amount.size and @by_amount[amount] is not none)
  }

  var amounts = List<Int>()
  for amount, moves in @by_amount {
    if amount > 0 and moves is not none { amounts.push(amount) }
  }

  amounts
}

pub spec fn is_for(riddle: Riddle, setup: Setup, kind: Kind) -> Bool {
  riddle.setup == setup and match riddle.answer {
    :solved(solution) => kind is :surprising and is_shortcut(solution)
    :impossible(_) => kind is :impossible
  }
}

// Whether it has 5 to 11 moves, and the obvious routine takes at least twice as long.
pub spec fn is_shortcut(solution: Solution) -> Bool {
  5 <= solution.moves.size <= 11
    and solution.obvious is some(obvious)
    and obvious.move_count >= 2 * solution.moves.size
}

// The moves that a riddle saves or, if it's impossible, the whole percentage of the amounts up to
// its largest jug that can be measured.
pub spec fn merit(riddle: Riddle) -> Int {
  match riddle.answer {
    :solved(solution) => if solution.obvious is some(obvious) {
      obvious.move_count - solution.moves.size
    } else {
      0
    }
    :impossible(reach) => {
      end = reach.by_amount.size
      100 * range_list(1, end).count(amount => can_measure(reach, amount)) / (end - 1)
    }
  }
}

spec fn can_measure(reach: Reach, amount: Int) -> Bool {
  0 <= amount < reach.by_amount.size and reach.by_amount[amount] is not none
}

// A riddle's merit depends on its question alone, and not on which answer was found.
proof fn merit_is_fair(a: Riddle, b: Riddle) {
  require a.setup == b.setup and a.target == b.target
  claim merit(a) == merit(b)
}
