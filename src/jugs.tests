const tartaglia = Setup { sizes: [8, 5, 3], conditions: :sealed }

test "the jugs start empty if there's a tap, and otherwise the first starts full" {
  expect Setup { sizes: [5, 3], conditions: :tap_only }.start() == [0, 0]
  expect tartaglia.start() == [8, 0, 0]
}

test "a pour stops when one jug is empty or the other is full" {
  expect tartaglia.after([8, 0, 0], :pour(0, 1)) == [3, 5, 0]
  expect tartaglia.after([6, 2, 0], :pour(1, 2)) == [6, 0, 2]
  expect tartaglia.after([3, 5, 0], :pour(0, 1)) == [3, 5, 0]
}

test "the conditions decide whether a jug may be filled or emptied" {
  (conditions, may_fill, may_empty) = each(
    (Conditions.tap_and_drain, true, true),
    (Conditions.tap_only, true, false),
    (Conditions.drain_only, false, true),
    (Conditions.sealed, false, false),
  )
  moves = Setup { sizes: [5, 3], conditions }.moves()
  expect moves.has(:fill(1)) == may_fill
  expect moves.has(:empty(1)) == may_empty
  expect moves.has(:pour(0, 1)) and moves.has(:pour(1, 0))
}

test "a replay has the levels at the start and after each move" {
  setup = Setup { sizes: [5, 3], conditions: :tap_and_drain }
  expect setup.replay([:fill(0), :pour(0, 1), :empty(1)]) == [[0, 0], [5, 0], [2, 3], [2, 0]]
}
