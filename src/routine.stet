// The obvious routine, which a good riddle's answer beats by a long way: keep pouring one jug into
// another, refill the first when it's empty, and clear the second when it's full. If both are due,
// a routine either always refills first or always refills last. With just two jugs, it goes on
// until it needs a tap or a drain that isn't there.
import ./jugs { Levels, Move, Setup, all_allowed, fits, is_allowed, measures, moved, played }

// A routine whose source or sink is none counts on the tap or the drain. If there's no spare jug,
// it does so even where they're missing, which `can_refill` and `can_clear` tell.
pub data Routine {
  scoop: Int,          // the jug that's poured
  receiver: Int,       // the jug that it's poured into
  source: Int?,        // the spare jug that refills the scoop, if any
  sink: Int?,          // the spare jug that the receiver is cleared into, if any
  refill_comes: Turn,  // when the scoop is empty just as the receiver is full
}

pub type Turn = first | last

// A routine, and how many moves it takes to measure some amount.
pub data Attempt { routine: Routine, move_count: Int }

// Returns the quickest routine for each amount that any routine measures.
pub fn quickest_by_amount(setup: Setup) -> Map<Int, Attempt> {
  claim every amount: Int { is_quickest(setup, amount, result.get(amount)) }

  routines = all_routines(setup)
  var quickest = Map<Int, Attempt>()
  for done, routine in routines {
    invariant every tried in routines[..done] { is_covered(setup, quickest, tried) }

    follow(setup, routine, edit quickest)
  }

  prove every other: Attempt {
    if is_routine(setup, other.routine) and other.move_count >= 0 {
      is_matched(quickest, levels_after(setup, other.routine, other.move_count), other)
    }
  }

  quickest
}

// Follows one routine, and records it for each amount where it beats all those before it.
fn follow(setup: Setup, routine: Routine, edit quickest: Map<Int, Attempt>) {
  proved require is_routine(setup, routine) and are_real(setup, quickest)
  claim are_real(setup, quickest)
  claim is_no_slower(quickest, old quickest)
  claim is_covered(setup, quickest, routine)

  // A routine depends only on the levels, so once they repeat it finds nothing new.
  var levels = setup.start(), seen = Set<Levels>()
  while not seen.has(levels) {
    invariant levels == levels_after(setup, routine, seen.size)
    invariant all_allowed(setup, moves_of(setup, routine, seen.size))
    invariant every count in 0..seen.size { is_matched_at(setup, quickest, routine, count) }
    invariant every earlier in seen { is_passed(setup, routine, earlier, seen.size) }

    record(Attempt { routine, move_count: seen.size }, levels, edit quickest)
    seen.add(levels)
    move = routine.next_move(setup, levels) else break
    levels = setup.after(levels, move)
  }

  prove every count: Int {
    if count >= 0 { is_matched_at(setup, quickest, routine, count) }
  } by {
    goes_in_circles(setup, routine, seen.size, count)
  }
}

fn record(attempt: Attempt, levels: [Int], edit quickest: Map<Int, Attempt>) {
  claim is_matched(quickest, levels, attempt)
  claim is_no_slower(quickest, old quickest)
  claim every amount, best in quickest {
    (old quickest).get(amount) == best or (best == attempt and levels.has(amount))
  }

  for amount in levels {
    edit best = quickest.get_or_insert(amount, attempt)
    if attempt.beats(best) { best = attempt }
  }
}

fn Attempt.beats(self, other: Attempt) -> Bool {
  if @move_count != other.move_count { return @move_count < other.move_count }
  @routine.refill_comes is :last and other.routine.refill_comes is :first
}

// Returns none if the routine needs a tap or a drain that isn't there.
fn Routine.next_move(self, setup: Setup, levels: [Int]) -> Move? {
  proved require is_routine(setup, self)
  claim match result {
    some(move) => move == move_due(setup, self, levels) and is_allowed(setup, move)
    none => not is_allowed(setup, move_due(setup, self, levels))
  }

  needs_refill = levels[@scoop] == 0
  needs_clearing = levels[@receiver] == setup.sizes[@receiver]
  if needs_clearing and not (needs_refill and @refill_comes is :first) {
    if not @can_clear(setup) { return none }
    if @sink is some(jug) { :pour(@receiver, jug) } else { :empty(@receiver) }
  } else if needs_refill {
    if not @can_refill(setup) { return none }
    if @source is some(jug) { :pour(jug, @scoop) } else { :fill(@scoop) }
  } else {
    :pour(@scoop, @receiver)
  }
}

pub fn Routine.can_refill(self, setup: Setup) -> Bool {
  @source is not none or setup.conditions.has_tap
}

pub fn Routine.can_clear(self, setup: Setup) -> Bool {
  @sink is not none or setup.conditions.may_waste
}

fn all_routines(setup: Setup) -> List<Routine> {
  claim every routine: Routine { result.has(routine) == is_routine(setup, routine) }

  var routines = List<Routine>()
  moves = setup.moves()
  for done, move in moves {
    invariant every routine: Routine {
      routines.has(routine)
        == (is_routine(setup, routine)
          and moves[..done].has(:pour(routine.scoop, routine.receiver)))
    }

    :pour(scoop, receiver) = move else continue
    routines.append(routines_with(setup, scoop, receiver))
  }

  routines
}

fn routines_with(setup: Setup, scoop: Int, receiver: Int) -> List<Routine> {
  proved require is_allowed(setup, :pour(scoop, receiver))
  claim every routine: Routine {
    result.has(routine)
      == (is_routine(setup, routine) and routine.scoop == scoop and routine.receiver == receiver)
  }

  spares = spare_jugs(setup, scoop, receiver)
  sources = sources_or_sinks(spares, has_plumbing: setup.conditions.has_tap)
  sinks = sources_or_sinks(spares, has_plumbing: setup.conditions.may_waste)
  var routines = List<Routine>()
  for i, source in sources {
    for j, sink in sinks {
      invariant every routine: Routine {
        is_done = sources[..i].has(routine.source)
          or (routine.source == source and sinks[..j].has(routine.sink))
        routines.has(routine)
          == (routine.scoop == scoop
            and routine.receiver == receiver
            and is_done
            and sinks.has(routine.sink))
      }

      routines.push(Routine { scoop, receiver, source, sink, refill_comes: :first })
      routines.push(Routine { scoop, receiver, source, sink, refill_comes: :last })
    }
  }

  routines
}

fn spare_jugs(setup: Setup, scoop: Int, receiver: Int) -> List<Int> {
  proved require is_allowed(setup, :pour(scoop, receiver))
  claim every jug: Int {
    result.has(jug) == (0 <= jug < setup.sizes.size and jug != scoop and jug != receiver)
  }

  claim result.is_empty() == has_no_spare_jug(setup)

  var spares = List<Int>()
  for jug in 0..setup.sizes.size {
    if jug != scoop and jug != receiver { spares.push(jug) }
  }

  spares
}

// Returns every source, or every sink, that a routine could have. None stands for the tap or the
// drain. With no spare jug there's nothing else to count on, so it's listed even if it's missing.
fn sources_or_sinks(spares: [Int], has_plumbing: Bool) -> List<Int?> {
  claim every choice: Int? {
    result.has(choice) == match choice {
      some(jug) => spares.has(jug)
      none => has_plumbing or spares.is_empty()
    }
  }

  var choices = List<Int?>()
  if has_plumbing or spares.is_empty() { choices.push(none) }
  for jug in spares { choices.push(jug) }
  choices
}

// The routine again, in the terms that the claims use.

// A right answer is a routine that measures the amount in just the moves that are stated, and that
// no routine is preferred to. It's none if no routine measures the amount, however long it's kept
// up.
pub spec fn is_quickest(setup: Setup, amount: Int, answer: Attempt?) -> Bool {
  match answer {
    some(attempt) => works(setup, attempt, amount) and every other: Attempt {
      if works(setup, other, amount) { is_no_worse(attempt, other) }
    }
    none => every other: Attempt { not works(setup, other, amount) }
  }
}

// The quicker of two routines is preferred, and in a tie, one that refills last.
spec fn is_no_worse(attempt: Attempt, other: Attempt) -> Bool {
  if attempt.routine.refill_comes is :first and other.routine.refill_comes is :last {
    attempt.move_count < other.move_count
  } else {
    attempt.move_count <= other.move_count
  }
}

// Whether following the routine for that many moves keeps the rules, and measures the amount.
pub spec fn works(setup: Setup, attempt: Attempt, amount: Int) -> Bool {
  is_routine(setup, attempt.routine)
    and attempt.move_count >= 0
    and measures(setup, moves_of(setup, attempt.routine, attempt.move_count), amount)
}

// Any two jugs make a routine, with any allowed way to refill one and to clear the other that
// doesn't just pour between the two. The refill may come first or last. If there's no other jug, it
// counts on the tap and the drain, and `works` only until it needs one that isn't there.
pub spec fn is_routine(setup: Setup, routine: Routine) -> Bool {
  is_allowed(setup, :pour(routine.scoop, routine.receiver))
    and (is_allowed(setup, refill(routine)) or (has_no_spare_jug(setup) and routine.source is none))
    and (is_allowed(setup, clearing(routine)) or (has_no_spare_jug(setup) and routine.sink is none))
    and routine.source != routine.receiver
    and routine.sink != routine.scoop
}

spec fn has_no_spare_jug(setup: Setup) -> Bool { setup.sizes.size == 2 }

// The first `count` moves that a routine calls for. If it counts on a tap or a drain that's
// missing, some of them may not be allowed. `works` rules those out.
pub spec fn moves_of(setup: Setup, routine: Routine, count: Int) -> [Move] {
  claim result.size == max(count, 0)
  claim if is_routine(setup, routine) and routine.can_refill(setup) and routine.can_clear(setup) {
    all_allowed(setup, result)
  }

  if count <= 0 { return [] }
  before = moves_of(setup, routine, count - 1)
  before + [move_due(setup, routine, played(setup, before))]
}

spec fn move_due(setup: Setup, routine: Routine, levels: [Int]) -> Move {
  if routine.refill_comes is :first and levels.get(routine.scoop) == 0 { return refill(routine) }
  if levels.get(routine.receiver) == setup.sizes.get(routine.receiver) { return clearing(routine) }
  if levels.get(routine.scoop) == 0 { return refill(routine) }
  :pour(routine.scoop, routine.receiver)
}

spec fn refill(routine: Routine) -> Move {
  if routine.source is some(jug) { :pour(jug, routine.scoop) } else { :fill(routine.scoop) }
}

spec fn clearing(routine: Routine) -> Move {
  if routine.sink is some(jug) { :pour(routine.receiver, jug) } else { :empty(routine.receiver) }
}

// The rest is only for the proof.

spec fn levels_after(setup: Setup, routine: Routine, count: Int) -> [Int] {
  claim result == played(setup, moves_of(setup, routine, count))

  if count <= 0 { return played(setup, []) }
  before = levels_after(setup, routine, count - 1)
  moved(setup, before, move_due(setup, routine, before))
}

spec fn are_real(setup: Setup, quickest: Map<Int, Attempt>) -> Bool {
  every amount, attempt in quickest { works(setup, attempt, amount) }
}

// Whether each amount in these levels has a known attempt that's no worse than this one.
spec fn is_matched(quickest: Map<Int, Attempt>, levels: [Int], attempt: Attempt) -> Bool {
  every amount in levels {
    quickest.get(amount) is some(best) and is_no_worse(best, attempt)
  }
}

spec fn is_matched_at(
  setup: Setup,
  quickest: Map<Int, Attempt>,
  routine: Routine,
  count: Int,
) -> Bool {
  is_matched(quickest, levels_after(setup, routine, count), Attempt { routine, move_count: count })
}

// Whether this routine beats nothing that's known.
spec fn is_covered(setup: Setup, quickest: Map<Int, Attempt>, routine: Routine) -> Bool {
  every count: Int {
    if count >= 0 { is_matched_at(setup, quickest, routine, count) }
  }
}

spec fn is_no_slower(quickest: Map<Int, Attempt>, before: Map<Int, Attempt>) -> Bool {
  every amount, earlier in before {
    quickest.get(amount) is some(best) and is_no_worse(best, earlier)
  }
}

// Whether a routine reaches these levels in fewer than `limit` moves.
spec fn is_passed(setup: Setup, routine: Routine, levels: [Int], limit: Int) -> Bool {
  any count in 0..limit { levels_after(setup, routine, count) == levels }
}

// Once a routine's levels repeat, it never reaches any others.
proof fn goes_in_circles(setup: Setup, routine: Routine, repeat: Int, count: Int) {
  require is_passed(setup, routine, levels_after(setup, routine, repeat), repeat)
  claim is_passed(setup, routine, levels_after(setup, routine, count), repeat)

  if count > 0 {
    goes_in_circles(setup, routine, repeat, count - 1)
    prove every earlier in 0..repeat {
      is_passed(setup, routine, levels_after(setup, routine, earlier + 1), repeat)
    }
  }
}
