// Tells when two riddles have the same answer, so that solving one gives the other away.
import ./jugs { played }
import ./riddle { Riddle }

// Whether both are solvable in as many moves, and each move leaves the same amounts of water once
// they're scaled by the fraction that turns one target into the other.
pub spec fn share_answer(a: Riddle, b: Riddle) -> Bool {
  :solved(ours) = a.answer else return false
  :solved(theirs) = b.answer else return false
  ours.moves.size == theirs.moves.size and every count in 1..=ours.moves.size {
    is_permutation(
      amounts_times(played(a.setup, ours.moves[..count]), b.target),
      amounts_times(played(b.setup, theirs.moves[..count]), a.target),
    )
  }
}

spec fn amounts_times(levels: [Int], factor: Int) -> [Int] {
  levels.filter(level => level > 0).map(level => level * factor)
}
