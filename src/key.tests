import ./samples

test "the strip draws the levels at the start and after each pour" {
  picture = draw(samples.week_of(samples.find([19, 18, 16], :tap_and_drain, :surprising, 5)))
  liters = [0, 0, 0, 19, 0, 0, 3, 0, 16, 3, 18, 16, 3, 18, 0, 0, 18, 3, 0, 5, 16]
  expect samples.water_heights(picture) == liters.map(level => level * 7)
  expect picture.contains(">1. Fill the 19<") and picture.contains(">4. Empty the 16<")
  expect picture.contains(">6. Pour the 18 into the 16<") and not picture.contains(">7. ")
}

// A viewer that has neither Helvetica nor Arial often falls back on DejaVu Sans, which is wider.
test "the longest caption stays inside its panel in a wide font" {
  picture = draw(samples.week_of(samples.find([23, 20, 13], :tap_and_drain, :surprising, 21)))
  words = "10. Pour the 23 into the 13"
  caption = picture.split_text("<text").first_where(element => element.contains(words))
    else panic("that's the tenth move")

  ems = if samples.attribute(caption, "font-weight") > 400 { 15.23 } else { 13.5 }
  length = ems * F64(samples.attribute(caption, "font-size"))
  expect F64(samples.attribute(caption, "x")) + length <= F64(panel_width)
}

test "only the jug that ends up with the target is gold" {
  picture = draw(samples.week_of(samples.shortcut()))
  expect picture.count("fill=\"{svg.gold}\"") == 1
}

test "the key compares the answer with the routine" {
  picture = draw(samples.week_of(samples.shortcut()))
  expect picture.contains(">6 moves<") and picture.contains(">17 moves<")
}

test "a row of one block says 1 move" {
  picture = draw(samples.week_of(samples.posed([5, 2], :tap_and_drain, 5)))
  expect picture.count(">1 move<") == 2
}

test "two jugs have their rows of blocks without a tap" {
  picture = draw(samples.week_of(samples.posed([9, 4], :drain_only, 1)))
  expect picture.count("stroke-dasharray") == 2 and picture.count(">3 moves<") == 2
}

test "there are no rows of blocks if no routine gets there" {
  picture = draw(samples.week_of(samples.posed([9, 4, 3], :tap_only, 7)))
  expect picture.contains(">The obvious routine never gets there.<")
  expect not picture.contains("stroke-dasharray") and not picture.contains(">This answer<")
}

test "an impossible riddle's key marks each amount as reached or missed" {
  picture = draw(samples.week_of(samples.all_even()))
  marks = picture.split_text("<circle class='").list()[1..].map(mark => mark.starts_with("reached"))
  expect marks == [false, true, false, true, false, true, false, true, false, true]
  expect picture.contains("It can") and picture.contains(">target<")
}

test "an impossible riddle's key shows a jug with each amount that can be reached" {
  picture = draw(samples.week_of(samples.near_miss()))
  panels = samples.water_heights(picture).chunks(3).map(panel => panel.map(height => height / 12))
  expect panels.size == 11
  for at, amount in [1, 2, 3, 4, 5, 7, 8, 9, 10, 11, 12] { expect panels[at].has(amount) }
  expect picture.contains(">3 liters in 1 move<") and picture.contains(">12 liters at the start<")
}
