// The festival's kites, in the order that they're played. Each has as many spares as it needs.
import ./geometry { Coordinate, Disc, Length, Point, Span }
import ./kite { Kite, Painting, ring_place }

pub const kites: List<Kite> = [
  Kite {
    name: "The Diamond",
    story: "Four poles fold flat in the first breeze. Type AC to brace them.",
    points: ring([0, 9, 18, 27]),
    fixed: poles("AB BC CD AD"),
    bundle: [130],
  },
  Kite {
    name: "The Morning Star",
    story: "No pole may cross the paint, and a spare only reaches so far.",
    points: ring([0, 7, 14, 22, 29]),
    fixed: poles("AB BC CD DE AE"),
    paintings: [painting("star", 0, 24, 10)],
    bundle: [125, 125],
  },
  Kite {
    name: "The Cartwheel",
    story: "A third spoke would look just right. Poles aren't tied where they cross, though.",
    points: ring([0, 6, 12, 18, 24, 30]),
    fixed: poles("AB BC CD DE EF AF AD BE"),
    bundle: [130],
  },
  Kite {
    name: "The Harvest Moon",
    story: "The rim has a gap. A pole across a part that's already stiff is a pole wasted.",
    points: ring([0, 5, 10, 15, 21, 26, 31]),
    fixed: poles("AB AG BC DE DF DG EF FG"),
    paintings: [painting("moon", 21, 11, 31)],
    bundle: [105, 115, 130],
  },
  Kite {
    name: "The Tree Frog",
    story: "Only one spare is really long. Where is it needed most?",
    points: ring([2, 7, 11, 16, 20, 25, 29, 34]),
    fixed: poles("AB AH BC CD CE CF DE EF GH"),
    paintings: [painting("eye", 24, 39, 11), painting("eye", -24, 39, 11)],
    bundle: [95, 100, 105, 130],
  },
  Kite {
    name: "The Orchard",
    story: "Its maker braced the top with great care, and then went to lunch.",
    points: ring([0, 4, 8, 12, 16, 20, 24, 28, 32]),
    fixed: poles("AB AC AI BC CD CH CI DE EF FG HI"),
    paintings: [painting("lime", 5, -43, 12), painting("mango", 40, -14, 14)],
    bundle: [90, 105, 110, 130],
  },
  Kite {
    name: "The Noon Sun",
    story: "Twelve lashing points, and nothing but offcuts to brace them with.",
    points: ring([0, 3, 6, 9, 12, 15, 18, 21, 24, 27, 30, 33]),
    fixed: poles("AB AD AL BJ BK BL CJ CL DE EF FG GH HI IJ JK KL"),
    paintings: [painting("sun", 0, 0, 13)],
    bundle: [35, 65, 65, 65, 65],
  },
  Kite {
    name: "The Rain Cloud",
    story: "The wind is rising. From now on, any one pole may snap.",
    weather: :storm,
    points: ring([0, 6, 12, 18, 24, 30]),
    fixed: poles("AB AD AF BC CD DE EF"),
    paintings: [painting("cloud", 34, -9, 13)],
    bundle: [120, 125, 130],
  },
  Kite {
    name: "The Hummingbird",
    story: "In a storm, every point needs three poles. That isn't always enough.",
    weather: :storm,
    points: ring([2, 7, 11, 16, 20, 25, 29, 34]),
    fixed: poles("AB AH BC BE CD CH DE DG EF GH"),
    paintings: [painting("bird", 1, 2, 10), painting("lily", -22, -32, 10)],
    bundle: [100, 105, 110, 130],
  },
  Kite {
    name: "The Marigolds",
    story: "This one is flown for the grandmothers, and it has never come down in pieces.",
    weather: :storm,
    points: ring([0, 4, 8, 12, 16, 20, 24, 28, 32]),
    fixed: poles("AI BC CD CH DE DG EF FG FH GH HI"),
    paintings: [painting("bud", 13, -47, 9), painting("bud", -13, -47, 9)],
    bundle: [80, 85, 85, 110, 125],
  },
  Kite {
    name: "The Volcano",
    story: "Half of this frame could hold up a roof. The other half is mostly paper.",
    weather: :storm,
    points: ring([0, 4, 8, 10, 14, 18, 22, 26, 28, 32]),
    fixed: poles("AE AJ BC BE CD CE DE EF EJ FG GH HI IJ"),
    paintings: [painting("hill", 11, -43, 13), painting("volcano", -14, -19, 14)],
    bundle: [80, 85, 95, 115, 120],
  },
  Kite {
    name: "The Jaguar",
    story: "The whole town has come to haul on the ropes. It's the last kite of the day.",
    weather: :storm,
    points: ring([0, 3, 6, 9, 12, 15, 18, 21, 24, 27, 30, 33]),
    fixed: poles("AB AL BC BD BJ BL CJ DE EF EI FG GH HI JK JL KL"),
    paintings: [
      painting("jaguar", 0, -6, 19),
      painting("paw", 37, -17, 11),
      painting("paw", -37, -17, 11),
    ],
    bundle: [65, 65, 65, 105, 115, 125],
  },
]

fn ring(places: [Int]) -> List<Point> { places.map(place => ring_place(place)) }

fn poles(names: Str) -> List<Span> {
  names.words().map(name => Span.parse(name) else panic("a fixed pole is misspelled"))
}

fn painting(name: Str, x: Coordinate, y: Coordinate, radius: Length) -> Painting {
  Painting { name, disc: Disc { center: Point { x, y }, radius } }
}
