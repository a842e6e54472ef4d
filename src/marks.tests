fn shaft(tail: Place, tip: Place) -> Shaft { Shaft { tail, tip } }

test "a head that would cover a letter stops short of it" {
  expect head_places([shaft((0, 0), (6, 0))], [(0, 0), (6, 0)], [], 9, 9) == [(5, 0)]
}

test "a head that moves leaves the others where they belong" {
  shafts = [shaft((0, 4), (4, 4)), shaft((3, 1), (4, 4)), shaft((3, 7), (3, 4))]
  expect head_places(shafts, [], [], 9, 9) == [(4, 4), (5, 4), (3, 4)]
}

test "a head moves off a × only if no other would show" {
  shafts = [shaft((0, 0), (2, 0)), shaft((8, 0), (5, 0))]
  expect head_places(shafts, [], [(2, 0), (5, 0), (7, 0)], 9, 9) == [(2, 0), (5, 0)]
  expect head_places(shafts, [], [(2, 0), (5, 0)], 9, 9) == [(1, 0), (5, 0)]
}

test "a head that moves stays on the sheet" {
  expect head_places([shaft((0, 3), (0, 0))], [(0, 0), (1, 0), (2, 0)], [], 9, 9) == [(0, 1)]
}
