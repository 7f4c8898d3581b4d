test "the steps show each move, and the levels after it" {
  setup = Setup { sizes: [10, 3], conditions: :tap_and_drain }
  expect steps(setup, [:fill(0), :pour(0, 1), :empty(1)]).lines() == [
    "                            10 L  3 L",
    "    Start                      0    0",
    "1.  Fill the 10               10    0",
    "2.  Pour the 10 into the 3     7    3",
    "3.  Empty the 3                7    0",
  ]
}
