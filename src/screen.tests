import ./geometry { Disc }
import ./kite { Painting, ring_place }
import ./samples { hexagon }

test "a plan's paintings go from left to right, the higher first on a tie" {
  centers: List<Point> = [Point { x: 0, y: -20 }, Point { x: 0, y: 20 }, Point { x: -20, y: -30 }]
  paintings = centers.map(center => Painting { name: "dot", disc: Disc { center, radius: 9 } })
  expect plan(Kite { ..hexagon(), paintings }).lines().filter(row => row.starts_with("Paint")) == [
    "Paint: dot at (-20, -30), radius 9",
    "Paint: dot at (0, 20), radius 9",
    "Paint: dot at (0, -20), radius 9",
  ]
}

test "a plan's fixed poles are sorted and wrapped" {
  points = List.filled_by(8, i => ring_place(4 * i))
  expect plan(Kite { ..hexagon(), points, fixed: all_spans(8).reversed() }).lines()[10..12] == [
    "Fixed poles: AB AC AD AE AF AG AH BC BD BE BF BG BH CD CE CF CG CH DE DF DG DH",
    "EF EG EH FG FH GH",
  ]
}
