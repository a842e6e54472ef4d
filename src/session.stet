// A sitting with the game: a line goes in, and a reply comes out.
import ./brush { adds_only, can_paint }
import ./catalog { kites }
import ./command { Command }
import ./design { Design, fewest_points, next_pattern }
import ./frame { Frame, can_lash, is_part_of, room_for_the_rest }
import ./geometry { Span }
import ./kite { Kite, Painting }
import ./maker
import ./scene { Focus, Scene }
import ./screen { Listing }
import ./solver
import ./verdict { judge }

// The work on one kite.
data Attempt {
  handed_out: Frozen<Kite>,  // The frame's own kite also has the player's paintings.
  frame: Frame,
  earlier: List<Frame> = [],  // The frame as it was before each change, for undo.
  design: Design?,            // A handmade kite has none.
}

fn Attempt.new(take kite: Kite, design: Design?) -> Attempt {
  frame = Frame.new(kite)
  Attempt { handed_out: frame.kite, frame, design }
}

fn Attempt.is_raised(self) -> Bool { judge(@frame) is :ready }

// There's an attempt for each kite, so that a player can leave one and come back to it.
pub type Session {
  attempts: List<Attempt>,
  at: Size = 0,
  focus: Focus = Focus {},
  has_color: Bool,
  pub readonly is_over: Bool = false,
}

spec fn has_brace(game: Session, span: Span) -> Bool {
  game.attempts.get(game.at) is some(attempt) and attempt.frame.uses.has(span)
}

// Whether undoing once would take the kite that's in play from `after` back to `before`.
spec fn is_one_step(before: Session, after: Session) -> Bool {
  before.at == after.at
    and before.attempts.get(before.at) is some(was)
    and after.attempts.get(after.at) is some(now)
    and identical(now.earlier, was.earlier + [was.frame])
}

spec fn keeps_other_kites(before: Session, after: Session) -> Bool {
  before.attempts.size <= after.attempts.size and every at, attempt in before.attempts {
    at == before.at or identical(after.attempts[at], attempt)
  }
}

spec fn keeps_every_kite(before: Session, after: Session) -> Bool {
  before.attempts.size <= after.attempts.size
    and every at, attempt in before.attempts { identical(after.attempts[at], attempt) }
}

spec fn is_playing(game: Session, design: Design) -> Bool {
  game.attempts.get(game.at) is some(attempt) and attempt.design == design
}

spec fn has_no_repeats(spans: [Span]) -> Bool {
  every at, span in spans { not spans[..at].has(span) }
}

// Whether `fuller` shows that there's room for these new braces beside those that are on.
spec fn shows_room(frame: Frame, spans: [Span], fuller: Frame) -> Bool {
  is_part_of(frame, fuller)
    and every span in spans { fuller.uses.has(span) and not frame.uses.has(span) }
}

pub fn Session.new(has_color: Bool) -> Session {
  Session { attempts: kites.map(kite => Attempt.new(kite, none)), has_color }
}

pub fn Session.welcome(self) -> Text { "{screen.banner}\n\n{@look()}" }

pub fn Session.respond(edit self, line: Str) -> Text {
  claim keeps_other_kites(old self, self)
  claim every at, attempt in old @attempts {
    identical(@attempts[at].handed_out, attempt.handed_out)
  }

  claim match Command.parse(line) {
    some(:new(design)) => keeps_every_kite(old self, self) and is_playing(self, design)
    some(:bare_new) => keeps_every_kite(old self, self)
    some(:invalid_new | :invalid_paint) => identical(self, old self)
    else => @attempts.size == (old @attempts).size
  }

  typed = Command.parse(line) else return screen.not_understood

  match typed {
    :lash(spans) => @lash(spans)
    :remove(spans) => @remove(spans)
    :paint(painting) => @paint(painting)
    :invalid_paint => screen.how_to_paint
    :undo => @undo()
    :reset => @change_to(Frame.new(@attempts[@at].handed_out))
    :spans => screen.span_list(@frame())
    :flex => @show(@scene().next_focus())
    :snap(pole) if @frame().poles().has(pole) => @show(Focus { snapped: pole })
    :snap(span) => screen.no_pole_line(span)
    :exact => screen.exact_table(@frame().kite, @scene())
    :plan => screen.plan(@attempts[@at].handed_out)
    :hint => screen.hint_line(solver.hint(@frame()))
    :look => @go_to(@at)
    :kites => screen.kite_list(@listings(), @at)
    :kite(number) if 1 <= number <= @attempts.size => @go_to(number - 1)
    :kite(_) => screen.no_such_kite_line(@attempts.size)
    :next if @at + 1 < @attempts.size => @go_to(@at + 1)
    :next => screen.no_next_kite
    :new(design) => @ask_for(design)
    :bare_new => @ask_for(@next_design())
    :invalid_new => screen.how_to_ask
    :help => screen.help
    :quit => {
      @is_over = true
      screen.farewell(@raised_count(), @attempts.size)
    }
  }
}

fn Session.frame(self) -> read Frame { @attempts[@at].frame }

fn Session.scene(self) -> Scene { Scene.of(@frame(), @focus) }

fn Session.raised_count(self) -> Int { @attempts.count(attempt => attempt.is_raised()) }

// If one of the spans is refused, none of them is lashed.
fn Session.lash(edit self, spans: [Span]) -> Text {
  claim identical(@attempts, old @attempts)
    or (is_one_step(old self, self) and every span: Span {
      has_brace(self, span) == (has_brace(old self, span) or spans.has(span))
    })

  claim every fuller: Frame {
    if has_no_repeats(spans) and shows_room((old self).frame(), spans, fuller) {
      every span in spans { has_brace(self, span) }
    }
  }

  var frame = copy @frame()
  for at, span in spans {
    invariant every other: Span {
      frame.uses.has(other) == (has_brace(self, other) or spans[..at].has(other))
    }

    if spans[..at].has(span) { return screen.refused(screen.repeat_line(span), spans) }
    prove every fuller: Frame {
      if shows_room(@frame(), spans, fuller) { can_lash(frame, span) }
    } by {
      room_for_the_rest(frame, fuller)
    }

    frame.lash(span) catch refusal {
      return screen.refused(screen.refusal_line(frame.kite, spans[..at], span, refusal), spans)
    }
  }

  @change_to(frame)
}

fn Session.remove(edit self, spans: [Span]) -> Text {
  claim identical(@attempts, old @attempts)
    or (is_one_step(old self, self) and every span: Span {
      has_brace(self, span) == (has_brace(old self, span) and not spans.has(span))
    })

  claim if has_no_repeats(spans) and every span in spans { has_brace(old self, span) } {
    every span in spans { not has_brace(self, span) }
  }

  var frame = copy @frame()
  for at, span in spans {
    if spans[..at].has(span) { return screen.refused(screen.repeat_line(span), spans) }
    if frame.kite.fixed.has(span) { return screen.refused(screen.fixed_pole_line(span), spans) }
    if not frame.unlash(span) { return screen.refused(screen.no_brace_line(span), spans) }
  }

  @change_to(frame)
}

fn Session.paint(edit self, painting: Painting) -> Text {
  claim keeps_other_kites(old self, self)
  claim if can_paint((old self).frame(), painting) {
    is_one_step(old self, self)
      and @frame().uses == (old self).frame().uses
      and adds_only(painting, (old self).frame().kite, @frame().kite)
  } else {
    identical(self, old self)
  }

  painted = brush.paint(@frame(), painting) catch obstacle { return screen.obstacle_line(obstacle) }
  @change_to(painted)
}

// Braces and paintings are all that a player can change, so two frames of one kite differ in
// nothing else.
fn has_same_work(a: Frame, b: Frame) -> Bool {
  a.uses == b.uses and a.kite.paintings == b.kite.paintings
}

// A line that changes nothing, such as a second reset, adds no step, or undo would seem to do
// nothing.
fn Session.change_to(edit self, take frame: Frame) -> Text {
  edit attempt = @attempts[@at]
  if not has_same_work(frame, attempt.frame) {
    attempt.earlier.push(replace(edit attempt.frame, frame))
  }

  @show(Focus {})
}

fn Session.undo(edit self) -> Text {
  claim if (old @attempts)[old @at].earlier.is_empty() {
    identical(self, old self)
  } else {
    is_one_step(self, old self)
  }

  edit attempt = @attempts[@at]
  attempt.frame = attempt.earlier.pop() else return screen.nothing_to_undo
  @show(Focus {})
}

fn Session.ask_for(edit self, design: Design) -> Text {
  claim keeps_every_kite(old self, self) and is_playing(self, design)
  claim if any attempt in old @attempts { attempt.design == design } {
    @attempts.size == (old @attempts).size
  } else {
    @attempts.size == (old @attempts).size + 1
      and @attempts.last() is some(added)
      and identical(added.frame.kite, maker.make(design))
      and identical(added.handed_out, added.frame.kite)
  }

  if @attempts.find_where(attempt => attempt.design == design) is some(at) { return @go_to(at) }
  @attempts.push(Attempt.new(maker.make(design), design))
  @go_to(@attempts.size - 1)
}

fn Session.next_design(self) -> Design {
  kite = @frame().kite
  (weather, point_count) = (kite.weather, max(kite.points.size, fewest_points))
  var taken = Set<Int>()
  for attempt in @attempts {
    listed = attempt.design else continue
    if listed.weather == weather and listed.point_count == point_count {
      _ = taken.add(listed.pattern)
    }
  }

  Design {
    weather,
    point_count,
    pattern: next_pattern(@attempts[@at].design?.pattern else 0, taken),
  }
}

fn Session.go_to(edit self, at: Size) -> Text {
  @at = at
  @focus = Focus {}
  @look()
}

fn Session.look(self) -> Text {
  "{screen.introduction(@frame().kite, @at + 1, @attempts.size)}\n\n{@view()}"
}

fn Session.show(edit self, focus: Focus) -> Text {
  @focus = focus
  @view()
}

fn Session.view(self) -> Text {
  scene = @scene()
  text = screen.view(@frame(), scene, @has_color)
  if scene.verdict is not :ready { return text }
  "{text}\n{screen.what_next(@at + 1, @raised_count(), @attempts.size)}"
}

fn Session.listings(self) -> List<Listing> {
  @attempts.map(attempt => Listing { kite: attempt.frame.kite, is_raised: attempt.is_raised() })
}
