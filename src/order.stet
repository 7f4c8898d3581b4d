// Puts a year's riddles in order, so that they get harder as it goes on.
import ./book { Book }
import ./jugs { Conditions }
import ./repeats { apart_both_ways, are_apart, has_no_repeats }
import ./riddle { Riddle }

// The riddles are those of the book's year, starting with week 1.
pub fn easy_first(riddles: [Riddle], book: Book) -> List<Riddle> {
  // It only rearranges: the same riddles, each once, and each with its answer.
  claim is_permutation(result, riddles)

  // Each week has the conditions that it had, and the same weeks are impossible.
  claim result.size == riddles.size and every at, found in result {
    found.setup.conditions == riddles[at].setup.conditions
      and found.is_impossible() == riddles[at].is_impossible()
  }

  // An impossible riddle stays where it is, and so does a kept one.
  claim every at, found in riddles {
    if found.is_impossible() or book.kept(at + 1) is not none { result[at] == found }
  }

  // No riddle comes before an easier one that it could trade with.
  claim every later in 0..result.size {
    every earlier in 0..later {
      if trading_group(riddles, book, earlier) is some(group)
          and trading_group(riddles, book, later) == group {
        length(result[earlier]) <= length(result[later])
      }
    }
  }

  // Each week gets the riddle that `sources` names, whose claims settle ties too.
  claim every at, source in sources(riddles, book) { result[at] == riddles[source] }

  // If no riddle repeated an earlier one, none does now.
  claim if has_no_repeats(riddles) { has_no_repeats(result) }

  from = sources(riddles, book)
  proof shuffles(riddles, from)
  ordered = List.filled_by(riddles.size, at => riddles[from[at]])
  prove identical(ordered[..], from.map(at => riddles[at]))
  prove if has_no_repeats(riddles) { has_no_repeats(ordered) } by {
    prove every later in 0..from.size {
      every earlier in 0..later { are_apart(ordered[earlier], ordered[later]) }
    } by {
      if from[later] < from[earlier] { apart_both_ways(ordered[later], ordered[earlier]) }
    }
  }

  ordered
}

// Returns, for each week's position, the position that its new riddle comes from.
fn sources(riddles: [Riddle], book: Book) -> List<Int> {
  claim are_fair_trades(riddles, book, result)

  // The fewest moves come first, and riddles that tie stay in the order that they had.
  claim every conditions: Conditions { is_in_order(riddles, book, result, conditions) }

  var from = List.filled_by(riddles.size, at => at)
  for done, conditions in Conditions.all {
    invariant are_fair_trades(riddles, book, from)
    invariant every before in Conditions.all[..done] { is_in_order(riddles, book, from, before) }

    weeks = traders(riddles, book, conditions)
    sorted = shortest_first(riddles, weeks)
    prove every at in sorted { trading_group(riddles, book, at) == conditions }
    spec earlier = from
    place(edit from, weeks, sorted)
    prove every at in 0..from.size {
      if trading_group(riddles, book, at) == conditions {
        trading_group(riddles, book, from[at]) == conditions
      } else {
        from[at] == earlier[at] and trading_group(riddles, book, from[at]) != conditions
      }
    }

    prove is_in_order(riddles, book, from, conditions)
    prove from.all_distinct(at => at)
  }

  from
}

// Returns the positions of the chosen, solvable riddles that have these conditions.
fn traders(riddles: [Riddle], book: Book, conditions: Conditions) -> List<Int> {
  claim result.strictly_sorted((a, b) => a < b)
  claim every at: Int {
    result.has(at) == (trading_group(riddles, book, at) == conditions)
  }

  var weeks = List<Int>()
  for at, found in riddles {
    if found.is_impossible() or book.kept(at + 1) is not none { continue }
    if found.setup.conditions == conditions { weeks.push(at) }
  }

  weeks
}

fn shortest_first(riddles: [Riddle], weeks: [Int]) -> List<Int> {
  proved require weeks.strictly_sorted((a, b) => a < b)
  proved require every at in weeks { 0 <= at < riddles.size and riddles[at].answer is :solved(_) }
  claim is_permutation(result, weeks)
  claim result.strictly_sorted((a, b) => goes_before(riddles, a, b))

  weeks.sorted_by(at => (move_count(riddles[at]), at))
}

fn place(edit from: List<Int>, weeks: [Int], sorted: [Int]) {
  proved require weeks.strictly_sorted((a, b) => a < b) and sorted.size == weeks.size
  proved require every at in weeks { 0 <= at < from.size }
  claim from.size == old from.size
  claim every rank, at in weeks { from[at] == sorted[rank] }
  claim every at in 0..from.size { weeks.has(at) or from[at] == (old from)[at] }

  for rank, at in weeks { from[at] = sorted[rank] }
}

fn move_count(solvable: Riddle) -> Int {
  :solved(solution) = solvable.answer else panic("impossible riddles aren't put in order")
  solution.moves.size
}

// The order again, in the terms that the claims use.

// Two weeks may trade riddles if they're in the same group, and there's one for each of the
// conditions. A week that's kept or impossible is in none.
spec fn trading_group(riddles: [Riddle], book: Book, at: Int) -> Conditions? {
  found = try riddles.get(at)
  if found.answer is :solved(_) and book.kept(at + 1) is none {
    found.setup.conditions
  } else {
    none
  }
}

// Whether the first riddle has fewer moves, or ties and was earlier.
spec fn goes_before(riddles: [Riddle], a: Int, b: Int) -> Bool {
  0 <= a < riddles.size
    and 0 <= b < riddles.size
    and (length(riddles[a]) < length(riddles[b])
      or (length(riddles[a]) == length(riddles[b]) and a < b))
}

spec fn length(found: Riddle) -> Int {
  if found.answer is :solved(solution) { solution.moves.size } else { 0 }
}

// Whether each week has its own riddle or one that it may trade for, and no two have the same.
spec fn are_fair_trades(riddles: [Riddle], book: Book, from: [Int]) -> Bool {
  from.size == riddles.size and from.all_distinct(at => at) and every at, source in from {
    source == at
      or (trading_group(riddles, book, at) is some(group)
        and trading_group(riddles, book, source) == group)
  }
}

spec fn is_in_order(riddles: [Riddle], book: Book, from: [Int], conditions: Conditions) -> Bool {
  every later in 0..from.size {
    every earlier in 0..later {
      if trading_group(riddles, book, earlier) == conditions
          and trading_group(riddles, book, later) == conditions {
        goes_before(riddles, from[earlier], from[later])
      }
    }
  }
}

proof fn shuffles(riddles: [Riddle], from: [Int]) {
  require from.size == riddles.size, from.all_distinct(at => at)
  require every at in from { 0 <= at < riddles.size }
  claim is_permutation(from.map(at => riddles[at]), riddles)

  spec positions = range_list(0, riddles.size)
  pigeonhole_in_range(from, at => at, 0, riddles.size)
  prove every at in positions { from.has(at) }
  prove every at in from + positions { from.count_of(at) == 1 and positions.count_of(at) == 1 } by {
    occurs_once(from, at)
    occurs_once(positions, at)
  }

  // So `from` is just the positions in another order.
  prove is_permutation(from, positions)

  // Rearranging the positions rearranges the riddles that are at them.
  permutation_map(from, positions, at => riddles[at])
  prove positions.map(at => riddles[at]) == riddles
}

proof fn occurs_once(items: [Int], item: Int) {
  require items.all_distinct(at => at)
  claim items.count_of(item) == if items.has(item) { 1 } else { 0 }
}
