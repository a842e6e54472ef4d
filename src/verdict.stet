// Whether a frame is ready to raise.
import ./frame { Frame, poles_of }
import ./geometry { Point, Span }
import ./rigidity { flexes, is_stiff }

pub type Verdict =
  | ready
  | loose                            // It flexes as it is.
  | fragile(weak_poles: List<Span>)  // It's a storm kite, and would flex without any one of these.

pub spec fn is_ready(frame: Frame) -> Bool {
  is_stiff(frame.kite.points, poles_of(frame))
    and (frame.kite.weather is :calm or every lost in poles_of(frame) {
      is_stiff(frame.kite.points, poles_of(frame).filter(pole => pole != lost))
    })
}

// Whether these are all the poles that the frame would flex without, and no others.
pub spec fn are_weak_poles(frame: Frame, weak: [Span]) -> Bool {
  weak == poles_of(frame).filter(lost => is_needed(frame.kite.points, poles_of(frame), lost))
}

spec fn is_needed(points: [Point], poles: [Span], lost: Span) -> Bool {
  not is_stiff(points, poles.filter(pole => pole != lost))
}

pub fn judge(frame: Frame) -> Verdict {
  claim (result is :ready) == is_ready(frame)
  claim (result is :loose) == not is_stiff(frame.kite.points, poles_of(frame))
  claim if result is :fragile(weak) { not weak.is_empty() and are_weak_poles(frame, weak) }

  poles = frame.poles()
  if not holds_shape(frame.kite.points, poles) { return :loose }
  if frame.kite.weather is :calm { return :ready }
  weak = weak_poles(frame.kite.points, poles)
  if weak.is_empty() { :ready } else { :fragile(weak) }
}

pub fn without(poles: [Span], lost: Span) -> List<Span> { poles.filter(pole => pole != lost) }

fn holds_shape(points: [Point], poles: [Span]) -> Bool {
  claim result == is_stiff(points, poles)

  flexes(points, poles).is_empty()
}

fn weak_poles(points: [Point], poles: [Span]) -> List<Span> {
  claim result == poles.filter(lost => is_needed(points, poles, lost))

  var weak = List<Span>()
  for lost in poles {
    if not holds_shape(points, without(poles, lost)) { weak.push(lost) }
  }

  weak
}
