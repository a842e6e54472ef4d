// Makes new kites. It drafts them at random until fairness.stet accepts one.
//
// Players pass designs to each other, and any change to what's drafted or accepted would change
// their kites. So this uses only whole numbers, and the calls of `random` that no release alters.
// The same goes for all that it calls, down to the order of `Kite.clear_spans` and of the flexes.
import random { Rng }
import ./design { Design }
import ./fairness { is_fair, keeps_the_rules }
import ./frame { Frame }
import ./geometry { Length, Span, poles_at }
import ./kite { Kite }
import ./layout { shows_its_names }
import ./rigidity { flexes }

const max_drafts = 10_000

pub spec fn fits(design: Design, kite: Kite) -> Bool {
  kite.weather == design.weather and kite.points.size == design.point_count
}

// It uses no port, so nothing but the design can sway it.
pub fn make(design: Design) -> Kite uses nothing {
  claim fits(design, result) and keeps_the_rules(result)

  make_within(design, max_drafts)
}

// A pattern that has no luck in time borrows the frame of pattern 1, which the tests make for every
// weather and size. So every design gives a kite.
fn make_within(design: Design, drafts: Size) -> Kite {
  first_fair(design, design.pattern, drafts)
    else first_fair(design, 1, max_drafts)
    else panic("pattern 1 gives a kite")
}

fn first_fair(design: Design, seed: Int, drafts: Size) -> Kite? {
  var rng = random.stream(seed, 2 * design.point_count + Int(design.weather is :storm))
  for _ in 0..drafts {
    if draft(edit rng, design) is some(kite) { return kite }
  }

  none
}

// Each painting goes across the best braces so far, so that the obvious answer is the wrong one.
fn draft(edit rng: Rng, design: Design) -> Kite? {
  claim if result is some(made) { fits(design, made) and keeps_the_rules(made) }

  var kite = bare_kite(edit rng, design)
  if not is_one_piece(kite) { return none }
  var braces = try likely_braces(kite)
  for _ in 0..3 {
    kite.paintings.push(try layout.paint_across(edit rng, kite, braces))
    braces = try likely_braces(kite)
    answer = with_spares_for(kite, braces)
    if has_enough_options(answer.kite) and is_fair(answer) and shows_its_names(answer.kite) {
      return answer.kite
    }
  }

  none
}

// A kite with no paint or bundle yet.
fn bare_kite(edit rng: Rng, design: Design) -> Kite {
  points = layout.scatter_points(edit rng, design.point_count)

  // With its braces, the frame has as few poles as any that's ready.
  pole_count = 2 * points.size - 3 + design.weather.poles_lost()
  fixed = layout.scatter_poles(edit rng, points, pole_count - points.size / 2)

  // allow(slow-guard): a kite has at most 16 fixed poles to check.
  Kite {
    name: design.name(),
    story: design.story(),
    weather: design.weather,
    points,
    fixed,
    bundle: [],
  }
}

fn is_one_piece(kite: Kite) -> Bool {
  var joined = List.filled_by(kite.points.size, joint => joint == 0)
  while kite.fixed.first_where(pole => joined[pole.from] != joined[pole.to]) is some(link) {
    joined[link.from] = true
    joined[link.to] = true
  }

  not joined.has(false)
}

// A quick guess at the shortest braces that would make the kite ready. In a storm, they go to
// the joints that lack a third pole.
fn likely_braces(kite: Kite) -> List<Span>? {
  enough = kite.weather.poles_per_joint()
  var open = kite.clear_spans(), poles = copy kite.fixed
  for _ in 0..kite.points.size / 2 {
    brace = try match kite.weather {
      :calm => first_to_resist(kite, poles, open)
      :storm =>
        open.min_by(span => [span.from, span.to].count(joint => poles_at(poles, joint) >= enough))
    }

    open.retain(span => span != brace)
    poles.push(brace)
  }

  copy poles[kite.fixed.size..]
}

fn first_to_resist(kite: Kite, poles: [Span], open: [Span]) -> Span? {
  ways = flexes(kite.points, poles)
  open.first_where(span => ways.any(flex => flex.strains(kite.points, span)))
}

// Lashes the braces, from a bundle that's cut for them in steps of five hands.
fn with_spares_for(kite: Kite, braces: [Span]) -> Frame {
  bundle = braces.map(brace => Length(kite.length(brace).round_up(5))).sorted()
  var frame = Frame.new(Kite { ..kite, bundle })
  for brace in braces {
    frame.lash(brace) catch _ { panic("each brace has a spare") }
  }

  frame
}

// With fewer spans within reach, there would be little to work out.
fn has_enough_options(kite: Kite) -> Bool { Frame.new(kite).options().size >= kite.points.size - 2 }
