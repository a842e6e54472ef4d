fn solve(rows: List<List<Int>>, width: Size) -> List<List<Integer>> {
  solutions(rows.map(row => row.map(n => Integer.from_int(n))), width)
}

fn shown(found: [List<Integer>]) -> Text {
  found.map(solution => solution.map(n => n.decimal()).join(" ")).join(", ")
}

expect shown(solve([], 2)) == "1 0, 0 1"
expect shown(solve([[1, 2], [3, 4]], 2)) == ""
expect shown(solve([[2, 4], [3, 6]], 2)) == "2 -1"
expect shown(solve([[0, 0, 0], [6, 0, 4]], 3)) == "2 0 -3, 0 1 0"

test "tells apart rows that a float would take for equal" {
  n = Int.max_value()
  expect solve([[n, n - 1], [n - 1, n - 2]], 2).is_empty()
}

test "a determinant is exact at the edges of an Int, and past them" {
  (least, most) = (Integer.from_int(Int.min_value()), Integer.from_int(Int.max_value()))
  numbers: List<Integer> = [least.sub_int(1), least, Integer.from_int(0), most, most.add_int(1)]
  (a, b) = (numbers[each(0..5)], numbers[each(0..5)])
  (c, d) = (numbers[each(0..5)], numbers[each(0..5)])
  expect determinant(a, b, c, d) == a.mul(d).sub(b.mul(c))
}

type Small = Int where -2 <= it <= 2

test "three equations have a solution just when their determinant is zero" (m: [[Small; 3]; 3]) {
  var total = 0
  for i in 0..3 {
    (j, k) = ((i + 1) % 3, (i + 2) % 3)
    total += m[0][i] * (m[1][j] * m[2][k] - m[1][k] * m[2][j])
  }

  expect solve(m.map(row => row.map(n => Int(n))), 3).is_empty() == (total != 0)
}

test "each solution fits every equation" (rows: List<[i8; 5]>) {
  found = solve(rows.map(row => row.map(n => Int(n))), 5)
  expect found.size >= 5 - rows.size
  for solution in found {
    expect solution.any(n => not n.is_zero())
    for row in rows {
      var total = Integer.from_int(0)
      for i, n in solution { total = total.add(n.mul_int(row[i])) }
      expect total.is_zero()
    }
  }
}
