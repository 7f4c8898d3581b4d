// Puts a year's riddles in order, so that they get harder as it goes on. The chosen, solvable
// riddles that have the same conditions make a group, and each group is sorted by its moves, within
// the weeks that it already has. Weeks go here by their positions in the list, so week 1 is at 0.
import ./book { Book }
import ./jugs { Conditions }
import ./repeats { apart_both_ways, are_apart, has_no_repeats }
import ./riddle { Riddle }

// The riddles are those of the book's year, starting with week 1.
pub fn easy_first(riddles: [Riddle], book: Book) -> List<Riddle> {
  // It only rearranges: the same riddles, each once, and each with its answer.
  claim is_permutation(result, riddles)

  // Each week has the conditions that it had, and the same weeks are impossible.
  claim result.size == riddles.size and every at, found in result {
    found.setup.conditions == riddles[at].setup.conditions
      and found.is_impossible() == riddles[at].is_impossible()
  }

  // An impossible riddle stays where it is, and so does a kept one.
  claim every at, found in riddles {
    if found.is_impossible() or book.kept(at + 1) is not none { result[at] == found }
  }

  // No riddle comes before an easier one that it could trade with.
  claim every later in 0..result.size {
    every earlier in 0..later {
      if trading_group(riddles, book, earlier) is some(group)
          and trading_group(riddles, book, later) == group {
        length(result[earlier]) <= length(result[later])
      }
    }
  }

  // Each week gets the riddle that `find_sources` names, whose claims settle ties too.
  claim every at, source in find_sources(riddles, book) { result[at] == riddles[source] }

  // If no riddle repeated an earlier one, none does now.
  claim if has_no_repeats(riddles) { has_no_repeats(result) }

  sources = find_sources(riddles, book)
  ordered = List.filled_by(riddles.size, at => riddles[sources[at]])

  // This is the list that the two lemmas are about.
  prove identical(ordered[..], sources.map(at => riddles[at]))
  proof picks_each_riddle_once(riddles, sources)
  proof picks_no_repeats(riddles, sources)
  ordered
}

// Returns, for each position, the position that its new riddle comes from.
fn find_sources(riddles: [Riddle], book: Book) -> List<Int> {
  claim are_fair_trades(riddles, book, result)

  // The fewest moves come first, and riddles that tie stay in the order that they had.
  claim every group: Conditions { is_in_order(riddles, book, result, group) }

  var sources = List.filled_by(riddles.size, at => at)
  for done, group in Conditions.all {
    invariant are_fair_trades(riddles, book, sources)
    invariant every before in Conditions.all[..done] { is_in_order(riddles, book, sources, before) }

    positions = group_positions(riddles, book, group)
    sorted = shortest_first(riddles, positions)

    // Sorting brings in nothing from outside the group.
    prove every at in sorted { trading_group(riddles, book, at) == group }

    spec old_sources = sources
    place(edit sources, positions, sorted)

    // The group trades only within itself, so the trades are fair and other groups stay in order.
    prove every at in 0..sources.size {
      if trading_group(riddles, book, at) == group {
        trading_group(riddles, book, sources[at]) == group
      } else {
        sources[at] == old_sources[at] and trading_group(riddles, book, sources[at]) != group
      }
    }

    // The positions rise, so a later one got a later item of `sorted`.
    prove is_in_order(riddles, book, sources, group)

    // No source comes twice inside the group or outside it, and none is on both sides.
    prove sources.all_distinct(at => at)
  }

  sources
}

// Returns the positions of the chosen, solvable riddles that have the group's conditions.
fn group_positions(riddles: [Riddle], book: Book, group: Conditions) -> List<Int> {
  claim result.strictly_sorted((a, b) => a < b)
  claim every at: Int {
    result.has(at) == (trading_group(riddles, book, at) == group)
  }

  var positions = List<Int>()
  for at, found in riddles {
    if found.is_impossible() or book.kept(at + 1) is not none { continue }
    if found.setup.conditions == group { positions.push(at) }
  }

  positions
}

fn shortest_first(riddles: [Riddle], positions: [Int]) -> List<Int> {
  proved require positions.strictly_sorted((a, b) => a < b)
  proved require every at in positions {
    0 <= at < riddles.size and riddles[at].answer is :solved(_)
  }

  claim is_permutation(result, positions)
  claim result.strictly_sorted((a, b) => goes_before(riddles, a, b))

  positions.sorted_by(at => (move_count(riddles[at]), at))
}

fn place(edit sources: List<Int>, positions: [Int], sorted: [Int]) {
  proved require positions.strictly_sorted((a, b) => a < b) and sorted.size == positions.size
  proved require every at in positions { 0 <= at < sources.size }
  claim sources.size == old sources.size
  claim every rank, at in positions { sources[at] == sorted[rank] }
  claim every at in 0..sources.size { positions.has(at) or sources[at] == (old sources)[at] }

  for rank, at in positions { sources[at] = sorted[rank] }
}

fn move_count(solvable: Riddle) -> Int {
  :solved(solution) = solvable.answer else panic("impossible riddles aren't put in order")
  solution.moves.size
}

// The order again, in the terms that the claims use.

// Two weeks may trade riddles if they're in the same group, which is named by their conditions. A
// week that's kept or impossible is in none.
spec fn trading_group(riddles: [Riddle], book: Book, at: Int) -> Conditions? {
  found = try riddles.get(at)
  if found.answer is :solved(_) and book.kept(at + 1) is none {
    found.setup.conditions
  } else {
    none
  }
}

// Whether the first riddle has fewer moves, or ties and was earlier.
spec fn goes_before(riddles: [Riddle], a: Int, b: Int) -> Bool {
  0 <= a < riddles.size
    and 0 <= b < riddles.size
    and (length(riddles[a]) < length(riddles[b])
      or (length(riddles[a]) == length(riddles[b]) and a < b))
}

spec fn length(found: Riddle) -> Int {
  if found.answer is :solved(solution) { solution.moves.size } else { 0 }
}

// Whether each week has its own riddle or one that it may trade for, and no two have the same.
spec fn are_fair_trades(riddles: [Riddle], book: Book, sources: [Int]) -> Bool {
  sources.size == riddles.size and sources.all_distinct(at => at) and every at, source in sources {
    source == at
      or (trading_group(riddles, book, at) is some(group)
        and trading_group(riddles, book, source) == group)
  }
}

spec fn is_in_order(riddles: [Riddle], book: Book, sources: [Int], group: Conditions) -> Bool {
  every later in 0..sources.size {
    every earlier in 0..later {
      if trading_group(riddles, book, earlier) == group
          and trading_group(riddles, book, later) == group {
        goes_before(riddles, sources[earlier], sources[later])
      }
    }
  }
}

// The rest is only for the proof.

proof fn picks_no_repeats(riddles: [Riddle], sources: [Int]) {
  require sources.all_distinct(at => at), every at in sources { 0 <= at < riddles.size }
  claim if has_no_repeats(riddles) { has_no_repeats(sources.map(at => riddles[at])) }

  if not has_no_repeats(riddles) { return }

  // Two riddles may have changed places, but they're apart whichever comes first.
  prove every later in 0..sources.size {
    every earlier in 0..later {
      are_apart(riddles[sources[earlier]], riddles[sources[later]])
    }
  } by {
    if sources[later] < sources[earlier] {
      apart_both_ways(riddles[sources[later]], riddles[sources[earlier]])
    }
  }
}

proof fn picks_each_riddle_once(riddles: [Riddle], sources: [Int]) {
  require sources.size == riddles.size, sources.all_distinct(at => at)
  require every at in sources { 0 <= at < riddles.size }
  claim is_permutation(sources.map(at => riddles[at]), riddles)

  spec positions = range_list(0, riddles.size)
  pigeonhole_in_range(sources, at => at, 0, riddles.size)
  prove every at in positions { sources.has(at) }
  prove every at in sources + positions {
    sources.count_of(at) == 1 and positions.count_of(at) == 1
  } by {
    occurs_once(sources, at)
    occurs_once(positions, at)
  }

  // So `sources` is just the positions in another order.
  prove is_permutation(sources, positions)

  // Rearranging the positions rearranges the riddles that are at them.
  permutation_map(sources, positions, at => riddles[at])
  prove positions.map(at => riddles[at]) == riddles
}

proof fn occurs_once(items: [Int], item: Int) {
  require items.all_distinct(at => at)
  claim items.count_of(item) == if items.has(item) { 1 } else { 0 }
}
