// What a player names to get a new kite.
import ./kite { Weather }

pub const fewest_points = 6
pub const most_points = 12
pub const last_pattern = 999_999

pub type PointCount = Int where fewest_points <= it <= most_points
pub type Pattern = Int where 1 <= it <= last_pattern

pub data Design { weather: Weather, point_count: PointCount, pattern: Pattern }

// Reads lowercase words such as storm 9 417.
pub fn Design.parse(words: [Str]) -> Design? {
  [weather, point_count, pattern] = words else return none
  Design {
    weather: try Weather.from_name(weather),
    point_count: try PointCount.of(try point_count.to_int()),
    pattern: try Pattern.of(try pattern.to_int()),
  }
}

pub fn Design.name(self) -> Text {
  weather = match @weather {
    :calm => "Calm"
    :storm => "Storm"
  }

  "{weather} {@point_count} {@pattern}"
}

pub fn Design.story(self) -> Text {
  "To play it another day, type new {@weather.name} {@point_count} {@pattern}."
}

// The first pattern after `own` that isn't taken, where 1 follows the last. If they're all taken,
// it's just the next one.
pub fn next_pattern(own: Size, taken: Set<Int>) -> Pattern {
  for skipped in 0..last_pattern {
    pattern = (own + skipped) % last_pattern + 1
    if not taken.has(pattern) { return pattern }
  }

  own % last_pattern + 1
}
