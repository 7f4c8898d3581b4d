import ./line
import ./samples

const longest_year = 53

fn nothing_kept() -> List<Riddle?> { List.filled<Riddle?>(longest_year, none) }

fn sealed(sizes: List<Int>) -> Setup { Setup { sizes, conditions: :sealed } }

fn tap_only(sizes: List<Int>) -> Setup { Setup { sizes, conditions: :tap_only } }

// Divides out the common factor, which is another way to tell that two sets of jugs are alike.
fn in_lowest_terms(sizes: [Int]) -> List<Int> {
  var factor = 0
  for size in sizes { factor = factor.gcd(size) }
  sizes.map(size => size / factor).sorted()
}

test "jugs whose best riddle repeats an earlier answer are skipped" {
  (earlier, repeat) = each(
    (samples.find([24, 14, 3], :tap_only, :surprising, 22), tap_only([23, 14, 3])),
    (samples.find([23, 16, 10], :drain_only, :surprising, 20), sealed([23, 16, 10, 5])),
  )
  worse = tap_only([18, 13, 3])
  var rng = random.new(1)
  expect best_of_shortlist([repeat, worse], :surprising, [], edit rng)?.setup == repeat
  expect best_of_shortlist([repeat, worse], :surprising, [earlier], edit rng)?.setup == worse
}

test "jugs that are skipped for their answer don't count among the six, or pose their second best" {
  earlier = samples.find([24, 14, 3], :tap_only, :surprising, 22)
  repeat = tap_only([23, 14, 3])
  poor = tap_only([11, 8, 3])
  good = tap_only([18, 13, 3])
  expect riddle.all_for(repeat, :surprising).size > 1
  var rng = random.new(1)
  sixth = [repeat, poor, poor, poor, poor, poor, good]
  seventh = [repeat, poor, poor, poor, poor, poor, poor, good]
  expect best_of_shortlist(sixth, :surprising, [earlier], edit rng)?.setup == good
  expect best_of_shortlist(seventh, :surprising, [earlier], edit rng)?.setup == poor
}

test "where two targets tie, the jugs are skipped just if the one that's drawn is a repeat" {
  earlier = samples.find([19, 7, 3], :tap_only, :surprising, 17)
  tied = tap_only([22, 7, 3])
  poor = tap_only([11, 8, 3])
  var targets = Set<Int>()
  for seed in 0..10 {
    var rng = random.new(seed), same_rng = random.new(seed)
    drawn = best_for(tied, :surprising, edit same_rng) else panic("these jugs pose two riddles")
    chosen = best_of_shortlist([tied, poor], :surprising, [earlier], edit rng)
    expect chosen?.setup == if drawn.target == 17 { poor } else { tied }
    targets.add(drawn.target)
  }

  expect targets == Set.of([17, 20])
}

// This counts sets of jugs that share no proportions and no answers. An earlier week can rule out
// only two of them, one by its jugs and one by its answer. Each week looks through all of its jugs
// if it has to, so no seed can run out, and even the last week has six sets to choose from.
test "every kind of week has enough different jugs for a whole year" {
  conditions = each(Conditions.all)
  kind = each(Kind.all)
  needed = 2 * (longest_year - 1) + 6
  var shapes = Set<List<Int>>(), posed = List<Riddle>()
  for setup in all_setups(conditions) {
    riddles = riddle.all_for(setup, kind)
    if riddles.is_empty() or shapes.has(in_lowest_terms(setup.sizes)) { continue }
    if riddles.any(found => posed.any(other => have_same_answer(other, found))) { continue }
    shapes.add(in_lowest_terms(setup.sizes))
    posed.append(riddles)
    if shapes.size == needed { break }
  }

  expect shapes.size == needed
}

test "a week takes the best riddle of the first six sets of jugs that it draws" {
  conditions = each(Conditions.all)
  kind = each(Kind.all)
  var rng = random.new(1), same_rng = random.new(1)
  chosen = best_new_riddle(conditions, kind, [], edit rng) else panic("no jugs are used up yet")

  var setups = all_setups(conditions), rivals = List<List<Riddle>>()
  same_rng.shuffle(edit setups)
  for setup in setups {
    riddles = riddle.all_for(setup, kind)
    if not riddles.is_empty() { rivals.push(riddles) }
    if rivals.size == 6 { break }
  }

  expect rivals.any(riddles => riddles.has(chosen))
  expect rivals.all(riddles => riddles.all(rival => rival.appeal() <= chosen.appeal()))
}

test "each quarter has one impossible riddle, and never at its edge" (seed: u32) {
  var rng = random.new(seed)
  kinds = deal_kinds(nothing_kept(), edit rng)
  expect kinds.count(kind => kind == :impossible) == 4
  for start in 0..52 by 13 { expect kinds[start + 1..start + 12].has(:impossible) }
}

test "each round of four weeks has all the conditions" (seed: u32) {
  var rng = random.new(seed)
  dealt = deal_conditions(nothing_kept(), edit rng)
  expect dealt.size == longest_year
  for round in dealt.chunks(4) { expect Set.of(round).size == round.size }
}

test "a year's riddles are all different, and ask for no jug's own size" {
  set_time_limit(120s)
  var rng = random.new(each(1, 2))
  riddles = choose(Book(2026), longest_year, edit rng)
  expect Set.of(riddles.map(found => in_lowest_terms(found.setup.sizes))).size == longest_year
  expect riddles.count(found => found.answer is :impossible(_)) == 4
  for found in riddles {
    expect 1 <= found.target < found.setup.sizes[0] and not found.setup.sizes.has(found.target)
  }
}

test "with fewer than six sets of jugs left it takes the best, and with none it gives up" {
  (poor, good) = (tap_only([11, 8, 3]), tap_only([18, 13, 3]))
  twice_poor = samples.posed([22, 16, 6], :sealed, 1)
  var rng = random.new(1)
  expect best_of_shortlist([poor, good], :surprising, [], edit rng)?.setup == good
  expect best_of_shortlist([poor], :surprising, [twice_poor], edit rng) is none
}

// Keeps a share of the weeks, from none to all, with any conditions and a few impossible riddles.
fn some_kept(edit rng: Rng) -> List<Riddle?> {
  share = F64(rng.between(0, 10)) / 10.0
  var kept = nothing_kept()
  for edit week in kept {
    if not rng.chance(share) { continue }
    conditions = Conditions.all[rng.below(4)]
    week = samples.posed([4, 2], conditions, if rng.chance(0.05) { 1 } else { 2 })
  }

  kept
}

test "a chosen week takes conditions that no other week of its round has" (seed: u32) {
  var rng = random.new(seed)
  kept = some_kept(edit rng)
  dealt = deal_conditions(kept, edit rng)
  expect dealt.size == longest_year
  for at, conditions in dealt {
    if kept[at] is some(given) {
      expect conditions == given.setup.conditions
    } else {
      expect dealt.chunks(4).list()[at / 4].count(other => other == conditions) == 1
    }
  }
}

test "a quarter gets one impossible week, unless it keeps one or has no room" (seed: u32) {
  var rng = random.new(seed)
  kept = some_kept(edit rng)
  kinds = deal_kinds(kept, edit rng)
  for at, kind in kinds {
    if kind is :impossible { expect kept[at] is none and 1 <= at % 13 <= 11 }
  }

  for start in 0..52 by 13 {
    keeps_one = kept[start..start + 13].any(week => week?.target == 1)
    has_room = kept[start + 1..start + 12].has(none)
    expect kinds[start..start + 13].count(kind => kind is :impossible)
      == if has_room and not keeps_one { 1 } else { 0 }
  }
}

test "a week skips the riddle of a line, whatever its week" {
  var rng = random.new(1)
  usual = choose(Book(2027), 1, edit rng)[0]
  week = each("rejected", "2026-W01", "2027-W30")
  row = line.Line { week: none, setup: usual.setup, target: usual.target }.text()
  rng = random.new(1)
  chosen = choose(book.parse(row.replace("rejected", week) + "\n", 2027), 1, edit rng)[0]
  expect chosen.setup.conditions == usual.setup.conditions
  expect chosen.setup != usual.setup and not have_same_answer(usual, chosen)
}
