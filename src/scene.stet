// What there is to show of a frame: its verdict, and a flex to explain it.
import ./frame { Frame }
import ./geometry { Span }
import ./rigidity { Flex, clearest_flexes, is_flex }
import ./verdict { Verdict, is_ready, judge, without }

// `ways` are the flexes of the frame without its `lost` pole, if there is one.
pub data Scene { verdict: Verdict, lost: Span?, ways: List<Flex> }

pub fn Scene.of(frame: Frame) -> Scene {
  claim (result.verdict is :ready) == is_ready(frame)
  claim every flex in result.ways {
    is_flex(frame.kite.points, standing_poles(frame, result.lost), flex)
  }

  verdict = judge(frame)
  lost = if verdict is :fragile(weak) { weak.first() } else { none }
  Scene { verdict, lost, ways: clearest_flexes(frame.kite.points, standing_poles(frame, lost)) }
}

// The flex to draw.
pub fn Scene.flex(self) -> read Flex? { @ways.first() }

fn standing_poles(frame: Frame, lost: Span?) -> List<Span> {
  if lost is some(pole) { without(frame.poles(), pole) } else { frame.poles() }
}
