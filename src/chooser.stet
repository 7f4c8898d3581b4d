// Chooses a run of riddles that are varied, as good as can be found, and never the same twice.
import random { Rng }
import ./book { Book }
import ./jugs { Conditions, Setup }
import ./repeats {
  apart_both_ways, are_apart, has_no_repeats, have_same_answer, have_same_jugs, is_apart_from_all,
}
import ./riddle { Kind, Riddle, is_for, merit }

// A 2-liter jug would win far too many weeks, just by making the routine crawl.
const smallest_jug = 3
const largest_jug = 24

// Each riddle is the best from this many sets of jugs. With many more, every seed would end up with
// the same few champions.
const shortlist_size = 6

// One riddle in each quarter of a year is impossible.
const quarter = 13

pub data NoNewRiddle { week: Int }

// Returns a riddle for each week of the book's year: the one that's kept, or else a new one.
pub fn choose(book: Book, count: Size, edit rng: Rng) -> List<Riddle> {
  claim if succeeds {
    result.size == count and every at, found in result { suits(book, at + 1, found) }
  }

  // No riddle has an earlier one's jugs or answer, scaled or not.
  claim if succeeds { has_no_repeats(result) }

  kept = List.filled_by(count, at => book.kept(at + 1))
  all_conditions = deal_conditions(kept, edit rng)
  kinds = deal_kinds(kept, edit rng)
  var riddles = List<Riddle>(), earlier = copy book.riddles
  for at in 0..count {
    invariant riddles.size == at and every done, found in riddles { suits(book, done + 1, found) }

    // Every line of the book counts as an earlier week, even one that's kept for later.
    invariant every used in book.riddles { earlier.has(used) }
    invariant every used in riddles { earlier.has(used) }

    if kept[at] is some(given) {
      prove every before in 0..at { are_apart(riddles[before], given) } by {
        if book.kept(before + 1) is none { apart_both_ways(given, riddles[before]) }
      }

      riddles.push(given)
      continue
    }

    chosen = best_new_riddle(all_conditions[at], kinds[at], earlier, edit rng)
      else fail NoNewRiddle { week: at + 1 }

    riddles.push(chosen)
    earlier.push(chosen)
  }

  riddles
}

// In each round of four weeks, a chosen week gets conditions that none of the others has.
fn deal_conditions(kept: [Riddle?], edit rng: Rng) -> List<Conditions> {
  var dealt = List<Conditions>()
  for round in kept.chunks(Conditions.all.size) {
    taken = round.filter_map(week => week?.setup.conditions)
    var free = rng.sample(Conditions.all, Conditions.all.size)
    free.retain(conditions => not taken.has(conditions))
    for week in round { dealt.push(week?.setup.conditions else free.remove(0)) }
  }

  dealt
}

// A quarter's first and last weeks aren't chosen to be impossible, so two chosen ones never come
// together. A kept week's kind isn't used.
fn deal_kinds(kept: [Riddle?], edit rng: Rng) -> List<Kind> {
  var kinds = List.filled(kept.size, Kind.surprising)
  for index in 0..kept.size / quarter {
    start = index * quarter
    if kept[start..start + quarter].any(week => week?.is_impossible() == true) { continue }
    middle = List.filled_by(quarter - 2, step => start + 1 + step)
    if rng.choice(middle.filter(at => kept[at] is none)) is some(at) { kinds[at] = :impossible }
  }

  kinds
}

fn best_new_riddle(
  conditions: Conditions,
  kind: Kind,
  earlier: [Riddle],
  edit rng: Rng,
) -> Riddle? {
  claim if result is some(best) { is_apart_from_all(best, earlier) and has_best_target(best) }

  var setups = all_setups(conditions)
  rng.shuffle(edit setups)
  best_of_shortlist(setups, kind, earlier, edit rng)
}

// The shortlist is the first few of these sets of jugs that are new, and whose best riddle of this
// kind has a new answer.
fn best_of_shortlist(setups: [Setup], kind: Kind, earlier: [Riddle], edit rng: Rng) -> Riddle? {
  claim if result is some(best) { is_apart_from_all(best, earlier) and has_best_target(best) }

  claim if result is some(best) {
    any setup in setups { is_for(best, setup, kind) }
  }

  // None of the first six candidates poses a better riddle.
  claim every at, setup in setups {
    if is_never_skipped(setup, kind, earlier)
        and setups[..at].count(before => is_candidate(before, kind, earlier)) < 6 {
      if result is some(best) { is_unbeaten(best, setup, kind) }
    }
  }

  // It gives up only if no jugs are left.
  claim if result is none {
    every setup in setups { not is_never_skipped(setup, kind, earlier) }
  }

  var shortlist = List<Riddle>()
  for done, setup in setups {
    invariant shortlist.size < 6
      and shortlist.size <= setups[..done].count(before => is_candidate(before, kind, earlier))
    invariant every listed in shortlist {
      is_apart_from_all(listed, earlier)
        and has_best_target(listed)
        and any tried in setups { is_for(listed, tried, kind) }
    }

    invariant every tried in setups[..done] {
      if is_never_skipped(tried, kind, earlier) {
        any listed in shortlist { is_unbeaten(listed, tried, kind) }
      }
    }

    if earlier.any(other => have_same_jugs(other.setup, setup)) { continue }
    best = best_for(setup, kind, edit rng) else continue
    if earlier.any(other => have_same_answer(other, best)) { continue }
    shortlist.push(best)
    if shortlist.size == shortlist_size { break }
  }

  shortlist.max_by(found => found.appeal())
}

fn best_for(setup: Setup, kind: Kind, edit rng: Rng) -> Riddle? {
  claim (result is not none) == poses_riddle(setup, kind)
  claim if result is some(best) { is_best_for(best, setup, kind) }

  var riddles = riddle.all_for(setup, kind)
  rng.shuffle(edit riddles)  // Otherwise a tie would always go to the smallest target.
  riddles.max_by(found => found.appeal())
}

// Two jugs are never enough to beat the routine, and with no tap or drain three seldom are.
table jug_count(conditions: Conditions) -> Int {
  :tap_and_drain or :tap_only or :drain_only => 3
  :sealed                                    => 4
}

// Returns every set of jugs of different sizes, each with its largest jug first.
fn all_setups(conditions: Conditions) -> List<Setup> {
  falling_sizes(jug_count(conditions), largest_jug).map(sizes => Setup { sizes, conditions })
}

fn falling_sizes(count: Int, at_most: Int) -> List<List<Int>> {
  if count == 0 { return [[]] }
  var all = List<List<Int>>()
  for first in smallest_jug..=at_most {
    for rest in falling_sizes(count - 1, first - 1) { all.push([first] + rest) }
  }

  all
}

// Whether a week has the riddle that the book keeps for it, or else a good one that repeats no
// line.
pub spec fn suits(book: Book, number: Int, found: Riddle) -> Bool {
  match book.kept(number) {
    some(given) => found == given
    none => has_best_target(found) and is_apart_from_all(found, book.riddles)
  }
}

spec fn poses_riddle(setup: Setup, kind: Kind) -> Bool {
  any other: Riddle { is_for(other, setup, kind) }
}

// Jugs can have several best riddles, with targets or solutions that tie. They're a candidate if
// any of those is apart from the earlier riddles, and a candidate is never skipped if all are.
spec fn is_candidate(setup: Setup, kind: Kind, earlier: [Riddle]) -> Bool {
  any best: Riddle {
    is_best_for(best, setup, kind) and is_apart_from_all(best, earlier)
  }
}

spec fn is_never_skipped(setup: Setup, kind: Kind, earlier: [Riddle]) -> Bool {
  is_candidate(setup, kind, earlier) and every best: Riddle {
    if is_best_for(best, setup, kind) { is_apart_from_all(best, earlier) }
  }
}

spec fn is_best_for(found: Riddle, setup: Setup, kind: Kind) -> Bool {
  is_for(found, setup, kind) and is_unbeaten(found, setup, kind)
}

// Whether no riddle of this kind that these jugs could pose is better than the chosen one.
spec fn is_unbeaten(chosen: Riddle, setup: Setup, kind: Kind) -> Bool {
  every other: Riddle {
    if is_for(other, setup, kind) { merit(other) <= merit(chosen) }
  }
}

// Whether it's impossible or has a shortcut, and no other target would make a better riddle of the
// same kind, with the same jugs.
pub spec fn has_best_target(chosen: Riddle) -> Bool {
  is_best_for(
    chosen,
    chosen.setup,
    if chosen.answer is :solved(_) { :surprising } else { :impossible },
  )
}
