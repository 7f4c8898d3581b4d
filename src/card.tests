import ./samples

test "a card shows the jugs as they start, and not the answer" {
  picture = draw(samples.week_of(samples.near_miss()))
  expect picture.starts_with("<svg ") and picture.ends_with("</svg>\n")
  expect picture.contains(">Measure 6 liters<")
  expect samples.water_heights(picture) == [144, 0, 0]
  expect not picture.contains("can only reach") and not picture.contains("It can")
}

test "a card has a sign for the tap and one for the drain" {
  no_tap = draw(samples.week_of(samples.shortcut()))
  expect no_tap.contains(">No tap<") and no_tap.contains(">Drain<")
  no_waste = draw(samples.week_of(samples.find([10, 6, 4], :tap_only, :impossible, 1)))
  expect no_waste.contains(">Tap<") and no_waste.contains(">No waste<")
}
