import ./chart { read_plume }

test "the nearest miss may be a strong pocket that's farther off than a weak one" {
  row = read_plume("-1 . . +1 . . . . -4")
  expect nearest_miss(row, 3) == Bolt { from: 3, to: 8, path: [3, 4, 5, 6, 7, 8], cost: 6 }
  expect nearest_miss(row, 0) == Bolt { from: 3, to: 0, path: [3, 2, 1, 0], cost: 4 }
  expect nearest_miss(row, 1) is none
}

test "only a pair that's short by 1 is a close call" {
  expect close_calls(read_plume("+1 . -1 . . +1 . . .")).map(bolt => bolt.path) == [[0, 1, 2]]
}

test "of two misses that are as near, the probe shows the one whose other pocket reads first" {
  expect nearest_miss(read_plume("-1 . . +1 . . -1 . ."), 3)?.to == 0
  expect nearest_miss(read_plume("+1 . . -1 . . +1 . ."), 3)?.from == 0
}
