// Chooses a run of riddles that are varied, as good as can be found, and never the same twice.
import random { Rng }
import ./jugs { Conditions, Setup }
import ./riddle { Kind, Riddle }

// A 2-liter jug would win far too many weeks, just by making the routine crawl.
const smallest_jug = 3
const largest_jug = 24

// Each riddle is the best from this many sets of jugs. With many more, every seed would end up with
// the same few champions.
const shortlist_size = 6

// One riddle in each quarter of a year is impossible.
const quarter = 13

pub fn choose(count: Size, edit rng: Rng) -> List<Riddle> {
  claim result.size == count

  // No riddle's jugs are an earlier one's scaled by any fraction, whatever order they stand in.
  claim every later in 0..result.size {
    every earlier in 0..later { not are_scaled(result[earlier].setup, result[later].setup) }
  }

  all_conditions = deal_conditions(count, edit rng)
  kinds = deal_kinds(count, edit rng)
  var chosen = List<Riddle>()
  for week in 0..count {
    chosen.push(best_new_riddle(all_conditions[week], kinds[week], chosen, edit rng))
  }

  chosen
}

// Each round of four weeks has all four conditions, in some order.
fn deal_conditions(count: Size, edit rng: Rng) -> List<Conditions> {
  var dealt = List<Conditions>()
  while dealt.size < count {
    dealt.append(rng.sample(Conditions.all, Conditions.all.size))
  }

  dealt.truncate(count)
  dealt
}

// A quarter's first and last riddles are solvable, so two impossible ones never come together.
fn deal_kinds(count: Size, edit rng: Rng) -> List<Kind> {
  var kinds = List.filled(count, Kind.surprising)
  for index in 0..count / quarter {
    kinds[index * quarter + rng.between(1, quarter - 2)] = :impossible
  }

  kinds
}

fn best_new_riddle(conditions: Conditions, kind: Kind, earlier: [Riddle], edit rng: Rng) -> Riddle {
  claim every other in earlier { not are_scaled(other.setup, result.setup) }

  var setups = all_setups(conditions)
  rng.shuffle(edit setups)

  var shortlist = List<Riddle>()
  for setup in setups {
    if earlier.any(other => is_in_proportion(other.setup, setup)) { continue }
    var riddles = riddle.all_for(setup, kind)
    rng.shuffle(edit riddles)  // Otherwise a tie would always go to the smallest target.
    if riddles.max_by(found => found.appeal()) is some(best) { shortlist.push(best) }
    if shortlist.size == shortlist_size { break }
  }

  shortlist.max_by(found => found.appeal()) else panic("there are more sets of jugs than weeks")
}

// Two jugs are never enough to beat the routine, and with no tap or drain three seldom are.
table jug_count(conditions: Conditions) -> Int {
  :tap_and_drain or :tap_only or :drain_only => 3
  :sealed                                    => 4
}

// Returns every set of jugs of different sizes, each with its largest jug first.
fn all_setups(conditions: Conditions) -> List<Setup> {
  falling_sizes(jug_count(conditions), largest_jug).map(sizes => Setup { sizes, conditions })
}

fn falling_sizes(count: Int, at_most: Int) -> List<List<Int>> {
  if count == 0 { return [[]] }
  var all = List<List<Int>>()
  for first in smallest_jug..=at_most {
    for rest in falling_sizes(count - 1, first - 1) { all.push([first] + rest) }
  }

  all
}

fn is_in_proportion(a: Setup, b: Setup) -> Bool {
  claim if are_scaled(a, b) { result }

  ours = a.sizes.sorted()
  theirs = b.sizes.sorted()
  if ours.size != theirs.size { return false }
  for jug in 1..ours.size {
    if ours[jug] * theirs[0] != theirs[jug] * ours[0] { return false }
  }

  true
}

// Whether multiplying each of a's jugs by one fraction gives b's jugs.
pub spec fn are_scaled(a: Setup, b: Setup) -> Bool {
  ours = a.sizes.sorted()
  theirs = b.sizes.sorted()
  ours.size == theirs.size and any scale: (Int, Int) {
    scale.0 > 0
      and scale.1 > 0
      and every jug in 0..ours.size { ours[jug] * scale.0 == theirs[jug] * scale.1 }
  }
}
