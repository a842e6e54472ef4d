// Whether a frame is ready to raise.
import ./frame { Frame }
import ./geometry { Point, Span }
import ./rigidity { flexes, is_stiff }

pub type Verdict =
  | ready
  | loose                            // It flexes as it is.
  | fragile(weak_poles: List<Span>)  // It's a storm kite, and would flex without any one of these.

pub spec fn is_ready(frame: Frame) -> Bool {
  is_stiff(frame.kite.points, frame.poles())
    and (frame.kite.weather is :calm or every lost in frame.poles() {
      is_stiff(frame.kite.points, frame.poles().filter(pole => pole != lost))
    })
}

pub fn judge(frame: Frame) -> Verdict {
  claim (result is :ready) == is_ready(frame)
  claim (result is :loose) == not is_stiff(frame.kite.points, frame.poles())

  poles = frame.poles()
  if not holds_shape(frame.kite.points, poles) { return :loose }
  if frame.kite.weather is :calm { return :ready }
  weak = weak_poles(frame.kite.points, poles)
  if weak.is_empty() { :ready } else { :fragile(weak) }
}

pub fn without(poles: [Span], lost: Span) -> List<Span> { poles.filter(pole => pole != lost) }

fn holds_shape(points: [Point], poles: [Span]) -> Bool {
  claim result == is_stiff(points, poles)

  flexes(points, poles).is_empty()
}

fn weak_poles(points: [Point], poles: [Span]) -> List<Span> {
  claim every lost in poles {
    result.has(lost) == not is_stiff(points, poles.filter(pole => pole != lost))
  }

  claim every lost in result { poles.has(lost) }

  var weak = List<Span>()
  for lost in poles {
    if not holds_shape(points, without(poles, lost)) { weak.push(lost) }
  }

  weak
}
