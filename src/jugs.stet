// The rules of pouring: which moves are allowed, and what each one does to the water.

pub table Conditions | has_tap: Bool | may_waste: Bool {
  tap_and_drain      | true          | true
  tap_only           | true          | false
  drain_only         | false         | true
  sealed             | false         | false
}

// The jugs on the table, by their sizes in liters, and what may be done with them.
pub data Setup { sizes: List<Int>, conditions: Conditions }
  where sizes.size >= 2, every size in sizes { size >= 1 }

// The liters of water in each jug.
pub type Levels = List<Int>

// A jug is named by its position in the setup.
pub type Move = fill(jug: Int) | empty(jug: Int) | pour(from: Int, to: Int)

pub fn Setup.largest(self) -> Int { @sizes.max() else panic("a setup has at least two jugs") }

pub fn Setup.common_factor(self) -> Int {
  var factor = 0
  for size in @sizes { factor = factor.gcd(size) }
  factor
}

// With a tap all the jugs start empty. Without one, the first holds all the water there is.
pub fn Setup.start(self) -> Levels {
  claim result == first_levels(self)
  claim fits(self, result)

  var levels = List.filled(@sizes.size, 0)
  if not @conditions.has_tap { levels[0] = @sizes[0] }
  levels
}

pub fn Setup.moves(self) -> List<Move> {
  claim every move: Move { result.has(move) == is_allowed(self, move) }

  var moves = List<Move>()
  for from in 0..@sizes.size {
    for to in 0..@sizes.size {
      invariant every move: Move {
        is_done = lifted_jug(move) < from or (move is :pour(i, j) and i == from and j < to)
        moves.has(move) == (is_allowed(self, move) and is_done)
      }

      if from != to { moves.push(:pour(from, to)) }
    }

    if @conditions.has_tap { moves.push(:fill(from)) }
    if @conditions.may_waste { moves.push(:empty(from)) }
  }

  moves
}

spec fn lifted_jug(move: Move) -> Int {
  match move {
    :fill(jug) | :empty(jug) | :pour(jug, _) => jug
  }
}

pub fn Setup.after(self, levels: [Int], move: Move) -> Levels {
  claim if fits(self, levels) and is_allowed(self, move) {
    result == moved(self, levels, move) and fits(self, result)
  }

  var next = copy levels
  match move {
    :fill(jug) => next[jug] = @sizes[jug]
    :empty(jug) => next[jug] = 0
    :pour(from, to) => {
      poured = min(levels[from], @sizes[to] - levels[to])
      next[from] -= poured
      next[to] += poured
    }
  }

  next
}

// Returns the levels at the start, and then after each move.
pub fn Setup.replay(self, moves: [Move]) -> List<Levels> {
  claim result.size == moves.size + 1
  claim if all_allowed(self, moves) {
    every count in 0..=moves.size { result[count] == played(self, moves[..count]) }
  }

  var history: List<Levels> = [@start()]
  for done, move in moves { history.push(@after(history[done], move)) }
  history
}

// The same rules again, in the terms that the claims use.

pub spec fn fits(setup: Setup, levels: [Int]) -> Bool {
  levels.size == setup.sizes.size
    and every jug in 0..levels.size { 0 <= levels[jug] <= setup.sizes[jug] }
}

pub spec fn is_allowed(setup: Setup, move: Move) -> Bool {
  count = setup.sizes.size
  match move {
    :fill(jug) => setup.conditions.has_tap and 0 <= jug < count
    :empty(jug) => setup.conditions.may_waste and 0 <= jug < count
    :pour(from, to) => from != to and 0 <= from < count and 0 <= to < count
  }
}

pub spec fn all_allowed(setup: Setup, moves: [Move]) -> Bool {
  every move in moves { is_allowed(setup, move) }
}

pub spec fn first_levels(setup: Setup) -> [Int] {
  dry = setup.sizes.map(_ => 0)
  if setup.conditions.has_tap { dry } else { dry.with_item_at(0, setup.sizes[0]) }
}

pub spec fn moved(setup: Setup, levels: [Int], move: Move) -> [Int] {
  claim if fits(setup, levels) { fits(setup, result) }

  if not (fits(setup, levels) and is_allowed(setup, move)) { return levels }
  match move {
    :fill(jug) => levels.with_item_at(jug, setup.sizes[jug])
    :empty(jug) => levels.with_item_at(jug, 0)
    :pour(from, to) => {
      both = levels[from] + levels[to]
      kept = min(both, setup.sizes[to])
      levels.with_item_at(to, kept).with_item_at(from, both - kept)
    }
  }
}

pub spec fn played(setup: Setup, moves: [Move]) -> [Int] {
  claim fits(setup, result)

  last = moves.last() else return first_levels(setup)
  moved(setup, played(setup, moves[..moves.size - 1]), last)
}

// Whether these moves keep the rules, and leave exactly this amount in some jug.
pub spec fn measures(setup: Setup, moves: [Move], amount: Int) -> Bool {
  all_allowed(setup, moves) and played(setup, moves).has(amount)
}

// A pour stops only when one jug is empty or the other is full. It spills nothing, runs only one
// way, and leaves the other jugs alone.
pub proof fn pours_run_to_the_end(setup: Setup, levels: [Int], from: Int, to: Int) {
  require fits(setup, levels), is_allowed(setup, :pour(from, to))

  spec next = setup.after(levels, :pour(from, to))

  claim next[from] == 0 or next[to] == setup.sizes[to]
  claim next[from] + next[to] == levels[from] + levels[to] and next[from] <= levels[from]
  claim every jug in 0..levels.size { jug == from or jug == to or next[jug] == levels[jug] }
}

// Water never appears without a tap, and never disappears where wasting it is forbidden.
pub proof fn water_is_accounted_for(setup: Setup, levels: [Int], move: Move) {
  require fits(setup, levels), is_allowed(setup, move)

  claim setup.conditions.has_tap or setup.after(levels, move).sum() <= levels.sum()
  claim setup.conditions.may_waste or setup.after(levels, move).sum() >= levels.sum()
}
