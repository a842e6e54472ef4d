// What there is to show of a frame: its verdict, and a flex to explain it.
import ./frame { Frame, poles_of }
import ./geometry { Span }
import ./rigidity { Flex, are_the_ways, clearest_flexes, is_flex, is_stiff }
import ./verdict { Verdict, are_weak_poles, is_ready, judge, without }

// What the player asked to see. `snapped` is a pole to imagine broken. `choice` picks the way to
// flex that's drawn. On a fragile frame with no pole snapped, it also picks the weak pole that's
// lost. In both lists it counts from 0, and wraps around at the end.
pub data Focus { snapped: Span? = none, choice: Size = 0 }

// `ways` are the flexes of the frame without its `lost` pole, if there is one, and `choice` is
// the focus's.
pub data Scene { verdict: Verdict, lost: Span?, ways: List<Flex>, choice: Size }

spec fn poles_but(frame: Frame, lost: Span?) -> [Span] {
  poles_of(frame).filter(pole => pole != lost)
}

pub fn Scene.of(frame: Frame, focus: Focus) -> Scene {
  claim (result.verdict is :ready) == is_ready(frame)
  claim (result.verdict is :loose) == not is_stiff(frame.kite.points, poles_of(frame))
  claim if result.verdict is :fragile(weak) { are_weak_poles(frame, weak) }
  claim if focus.snapped is none and result.verdict is :fragile(weak) {
    result.lost is some(pole) and weak.has(pole)
  } else {
    result.lost == focus.snapped
  }

  claim result.ways.is_empty() == is_stiff(frame.kite.points, poles_but(frame, result.lost))
  claim are_the_ways(frame.kite.points, poles_but(frame, result.lost), result.ways)
  claim every flex in result.ways {
    is_flex(frame.kite.points, poles_but(frame, result.lost), flex)
  }

  verdict = judge(frame)
  lost = focus.snapped else weak_pole(verdict, focus.choice)
  ways = clearest_flexes(frame.kite.points, standing_poles(frame, lost))
  Scene { verdict, lost, ways, choice: focus.choice }
}

// The flex to draw.
pub fn Scene.flex(self) -> read Flex? {
  claim if result is some(flex) {
    any way in @ways { identical(way, flex) }
  } else {
    @ways.is_empty()
  }

  if @ways.is_empty() { none } else { @ways[@choice % @ways.size] }
}

// What to show after this: a fragile frame's next weak pole, or else the next way to flex.
pub fn Scene.next_focus(self) -> Focus {
  :fragile(weak) = @verdict else return Focus { snapped: @lost, choice: @choice + 1 }
  shown = weak.find_where(pole => pole == @lost) else return Focus {}
  Focus { choice: shown + 1 }
}

fn weak_pole(verdict: Verdict, choice: Size) -> Span? {
  if verdict is :fragile(weak) { weak[choice % weak.size] } else { none }
}

fn standing_poles(frame: Frame, lost: Span?) -> List<Span> {
  claim result == poles_but(frame, lost)

  if lost is some(pole) { without(frame.poles(), pole) } else { frame.poles() }
}
