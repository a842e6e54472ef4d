fn at(column: Int, row: Int) -> Place { Place { column, row } }

fn shaft(tail: Place, tip: Place) -> Shaft { Shaft { tail, tip } }

test "a head that would cover a letter stops short of it" {
  expect head_places([shaft(at(0, 0), at(6, 0))], [at(0, 0), at(6, 0)], [], 9, 9) == [at(5, 0)]
}

test "a head that moves leaves the others where they belong" {
  shafts = [shaft(at(0, 4), at(4, 4)), shaft(at(3, 1), at(4, 4)), shaft(at(3, 7), at(3, 4))]
  expect head_places(shafts, [], [], 9, 9) == [at(4, 4), at(5, 4), at(3, 4)]
}

test "a head moves off a × only if no other would show" {
  shafts = [shaft(at(0, 0), at(2, 0)), shaft(at(8, 0), at(5, 0))]
  expect head_places(shafts, [], [at(2, 0), at(5, 0), at(7, 0)], 9, 9) == [at(2, 0), at(5, 0)]
  expect head_places(shafts, [], [at(2, 0), at(5, 0)], 9, 9) == [at(1, 0), at(5, 0)]
}

test "a head that moves stays on the sheet" {
  expect head_places([shaft(at(0, 3), at(0, 0))], [at(0, 0), at(1, 0), at(2, 0)], [], 9, 9)
    == [at(0, 1)]
}
