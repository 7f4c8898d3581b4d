import ./samples

const longest_year = 53

fn sealed(sizes: List<Int>) -> Setup { Setup { sizes, conditions: :sealed } }

fn tap_only(sizes: List<Int>) -> Setup { Setup { sizes, conditions: :tap_only } }

// Divides out the common factor, which is another way to tell that two sets of jugs are alike.
fn in_lowest_terms(sizes: [Int]) -> List<Int> {
  var factor = 0
  for size in sizes { factor = factor.gcd(size) }
  sizes.map(size => size / factor).sorted()
}

test "jugs are in proportion if they're scaled by any fraction, in any order" {
  expect is_in_proportion(sealed([8, 5, 3]), sealed([8, 5, 3]))
  expect is_in_proportion(sealed([8, 5, 3]), sealed([16, 10, 6]))
  expect is_in_proportion(sealed([15, 9, 6]), sealed([4, 10, 6]))
  expect not is_in_proportion(sealed([8, 5, 3]), sealed([16, 10, 7]))
  expect not is_in_proportion(sealed([8, 5, 3]), sealed([9, 8, 5, 3]))
}

test "jugs whose best riddle repeats an earlier answer are skipped" {
  (earlier, repeat) = each(
    (samples.find([24, 14, 3], :tap_only, :surprising, 22), tap_only([23, 14, 3])),
    (samples.find([23, 16, 10], :drain_only, :surprising, 20), sealed([23, 16, 10, 5])),
  )
  worse = tap_only([18, 13, 3])
  var rng = random.new(1)
  expect best_of_shortlist([repeat, worse], :surprising, [], edit rng).setup == repeat
  expect best_of_shortlist([repeat, worse], :surprising, [earlier], edit rng).setup == worse
}

// Each week looks through all of its jugs if it has to, so this shows that no seed can run out, and
// that even the last week has six sets to choose from.
test "every kind of week has enough different jugs for a whole year" {
  conditions = each(Conditions.all)
  kind = each(Kind.all)
  needed = longest_year - 1 + 6
  var shapes = Set<List<Int>>()
  for setup in all_setups(conditions) {
    if not riddle.all_for(setup, kind).is_empty() { shapes.add(in_lowest_terms(setup.sizes)) }
    if shapes.size == needed { break }
  }

  expect shapes.size == needed
}

test "a week takes the best riddle of the first six sets of jugs that it draws" {
  conditions = each(Conditions.all)
  kind = each(Kind.all)
  var rng = random.new(1), same_rng = random.new(1)
  chosen = best_new_riddle(conditions, kind, [], edit rng)

  var setups = all_setups(conditions), rivals = List<List<Riddle>>()
  same_rng.shuffle(edit setups)
  for setup in setups {
    riddles = riddle.all_for(setup, kind)
    if not riddles.is_empty() { rivals.push(riddles) }
    if rivals.size == 6 { break }
  }

  expect rivals.any(riddles => riddles.has(chosen))
  expect rivals.all(riddles => riddles.all(rival => rival.appeal() <= chosen.appeal()))
}

test "each quarter has one impossible riddle, and never at its edge" (seed: u32) {
  var rng = random.new(seed)
  kinds = deal_kinds(longest_year, edit rng)
  expect kinds.count(kind => kind == :impossible) == 4
  for start in 0..52 by 13 { expect kinds[start + 1..start + 12].has(:impossible) }
}

test "each round of four weeks has all the conditions" (seed: u32) {
  var rng = random.new(seed)
  dealt = deal_conditions(longest_year, edit rng)
  expect dealt.size == longest_year
  for round in dealt.chunks(4) { expect Set.of(round).size == round.size }
}

test "a year's riddles are all different, and ask for no jug's own size" {
  set_time_limit(120s)
  var rng = random.new(each(1, 2))
  riddles = choose(longest_year, edit rng)
  expect Set.of(riddles.map(found => in_lowest_terms(found.setup.sizes))).size == longest_year
  expect riddles.count(found => found.answer is :impossible(_)) == 4
  for found in riddles {
    expect 1 <= found.target < found.setup.sizes[0] and not found.setup.sizes.has(found.target)
  }
}
