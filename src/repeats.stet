// Tells when two riddles have the same jugs or answer, so that solving one gives the other away.
// "The same" always means scaled or not. The code asks `have_same_jugs` and `have_same_answer`, and
// the claims define those for themselves, as `share_jugs` and `share_answer`.
import ./jugs { Setup, played }
import ./riddle { Riddle }

pub fn have_same_answer(a: Riddle, b: Riddle) -> Bool {
  claim result == share_answer(a, b)

  :solved(ours) = a.answer else return false
  :solved(theirs) = b.answer else return false
  if ours.moves.size != theirs.moves.size { return false }
  our_history = a.setup.replay(ours.moves)
  their_history = b.setup.replay(theirs.moves)
  for count in 1..our_history.size {
    if not have_same_amounts(our_history[count], a.target, their_history[count], b.target) {
      return false
    }
  }

  true
}

// Whether two sets of levels have the same amounts of water, whichever jugs hold them. Multiplying
// each side by the other's target brings them to the same scale.
fn have_same_amounts(ours: [Int], our_target: Int, theirs: [Int], their_target: Int) -> Bool {
  claim result
    == is_permutation(amounts_times(ours, their_target), amounts_times(theirs, our_target))

  sorted_amounts(ours, their_target) == sorted_amounts(theirs, our_target)
}

fn sorted_amounts(levels: [Int], factor: Int) -> List<Int> {
  claim result.is_sorted() and is_permutation(result, amounts_times(levels, factor))

  levels.filter(level => level > 0).map(level => level * factor).sorted()
}

// Whether both are solvable in as many moves, and each move leaves the same amounts of water once
// they're scaled by the fraction that turns one target into the other.
pub spec fn share_answer(a: Riddle, b: Riddle) -> Bool {
  :solved(ours) = a.answer else return false
  :solved(theirs) = b.answer else return false
  ours.moves.size == theirs.moves.size and every count in 1..=ours.moves.size {
    is_permutation(
      amounts_times(played(a.setup, ours.moves[..count]), b.target),
      amounts_times(played(b.setup, theirs.moves[..count]), a.target),
    )
  }
}

spec fn amounts_times(levels: [Int], factor: Int) -> [Int] {
  levels.filter(level => level > 0).map(level => level * factor)
}

pub fn have_same_jugs(a: Setup, b: Setup) -> Bool {
  claim result == share_jugs(a, b)

  ours = a.sizes.sorted()
  theirs = b.sizes.sorted()
  if ours.size != theirs.size { return false }
  for jug in 1..ours.size {
    if ours[jug] * theirs[0] != theirs[jug] * ours[0] { return false }
  }

  proof scales_by(a, b, (theirs[0], ours[0]))
  true
}

// Whether multiplying each of a's jugs by one fraction gives b's jugs.
pub spec fn share_jugs(a: Setup, b: Setup) -> Bool {
  ours = a.sizes.sorted()
  theirs = b.sizes.sorted()
  ours.size == theirs.size and any scale: (Int, Int) {
    scale.0 > 0
      and scale.1 > 0
      and every jug in 0..ours.size { ours[jug] * scale.0 == theirs[jug] * scale.1 }
  }
}

// Names the fraction that `share_jugs` asks for.
proof fn scales_by(a: Setup, b: Setup, scale: (Int, Int)) {
  spec ours = a.sizes.sorted()
  spec theirs = b.sizes.sorted()
  claim if ours.size == theirs.size
      and scale.0 > 0
      and scale.1 > 0
      and (every jug in 0..ours.size { ours[jug] * scale.0 == theirs[jug] * scale.1 }) {
    share_jugs(a, b)
  }
}

// Whether two riddles have neither the same jugs nor the same answer, scaled or not.
pub spec fn are_apart(a: Riddle, b: Riddle) -> Bool {
  not share_jugs(a.setup, b.setup) and not share_answer(a, b)
}

pub spec fn is_apart_from_all(found: Riddle, others: [Riddle]) -> Bool {
  every other in others { are_apart(other, found) }
}

// The rule for a whole year: no riddle has an earlier one's jugs or answer.
pub spec fn has_no_repeats(riddles: [Riddle]) -> Bool {
  every later in 0..riddles.size {
    every earlier in 0..later { are_apart(riddles[earlier], riddles[later]) }
  }
}

pub proof fn apart_both_ways(a: Riddle, b: Riddle) {
  require are_apart(a, b)
  claim are_apart(b, a)

  spec ours = a.setup.sizes.sorted()
  spec theirs = b.setup.sizes.sorted()
  prove every scale: (Int, Int) {
    if ours.size == theirs.size
        and scale.0 > 0
        and scale.1 > 0
        and (every jug in 0..ours.size { theirs[jug] * scale.0 == ours[jug] * scale.1 }) {
      share_jugs(a.setup, b.setup)
    }
  } by {
    scales_by(a.setup, b.setup, (scale.1, scale.0))
  }
}
