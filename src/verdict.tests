import ./geometry { Length }
import ./kite { Kite, Weather }
import ./samples { braced, hexagon, spans }

fn verdict_for(weather: Weather, fixed: Str, braces: Str) -> Verdict {
  bundle: List<Length> = List.filled(9, Length(130))
  judge(braced(Kite { ..hexagon(), weather, fixed: spans(fixed), paintings: [], bundle }, braces))
}

const rim = "AB BC CD DE EF AF"

expect verdict_for(:calm, rim, "AC CE") == :loose
expect verdict_for(:storm, rim, "AC CE") == :loose
expect verdict_for(:calm, rim, "AC CE AE") == :ready
expect verdict_for(:storm, rim, "AC CE AE") == :fragile(spans("{rim} AC CE AE"))

test "a storm can take a fixed pole or a brace" {
  expect verdict_for(:storm, "AB BC CD DE EF", "AF AC BD CE AE BE") == :fragile(spans("EF AF"))
}

// Every joint has three poles, but losing AC leaves the hexagon that flexes on a circle.
test "a storm kite can be weak where counting poles says it's safe" {
  expect verdict_for(:storm, rim, "AD BE CF AC") == :fragile(spans("AC"))
  expect verdict_for(:storm, rim, "AD BE CF AC BD") == :ready
}
