import ./samples

test "the strip draws the levels at the start and after each pour" {
  picture = draw(samples.week_of(samples.find([19, 18, 16], :tap_and_drain, :surprising, 5)))
  liters = [0, 0, 0, 19, 0, 0, 3, 0, 16, 3, 18, 16, 3, 18, 0, 0, 18, 3, 0, 5, 16]
  expect samples.water_heights(picture) == liters.map(level => level * 7)
  expect picture.contains(">1. Fill the 19<") and picture.contains(">4. Empty the 16<")
  expect picture.contains(">6. Pour the 18 into the 16<") and not picture.contains(">7. ")
}

test "only the jug that ends up with the target is gold" {
  picture = draw(samples.week_of(samples.shortcut()))
  expect picture.count("fill=\"{svg.gold}\"") == 1
}

test "the key compares the answer with the routine" {
  picture = draw(samples.week_of(samples.shortcut()))
  expect picture.contains(">6 moves<") and picture.contains(">17 moves<")
}
