import ./samples

test "a card shows the jugs as they start, and not the answer" {
  picture = draw(samples.week_of(samples.near_miss()))
  expect picture.starts_with("<svg ") and picture.ends_with("</svg>\n")
  expect picture.contains(">Measure 6 liters<")
  expect samples.water_heights(picture) == [144, 0, 0]
  expect not picture.contains("can only reach") and not picture.contains("It can")
}
