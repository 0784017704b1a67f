// Finds the height at which the wind first passes the day's limit, and the strongest on the way up.
//
// A level's speed comes in two kinds. The stored one is what was typed. The adjusted one is the
// same, except that 27 kt counts as 50 km/h while the limit is blank. The cap goes by adjusted
// speeds, and the strongest wind by stored ones.
import ./units { Bearing, Height, KmPerHour, Metres, Speed }
import ./worksheet { Level, Worksheet, usual_wind_limit }

// 27 kt, which is how a blank limit is shown in knots.
const usual_limit_as_shown: Speed = 50.004

const ground_index = 0

pub fn limit(sheet: Worksheet) -> Speed { sheet.wind_limit else usual_wind_limit }

// The speed changes evenly between the levels that have one, and a blank one at the ground is calm.
// There's no cap if the wind never passes the limit.
pub fn cap(sheet: Worksheet) -> Height? {
  claim never panics

  // **There's a cap just when a speed that was entered is over the limit.**
  claim (result is not none)
    == any level in sheet.levels { spec_adjusted_speed(sheet, level) > spec_limit(sheet) }
  claim if result is some(height) {
    sheet.levels[0].height <= height <= sheet.levels[sheet.levels.size - 1].height
  }

  // **It's below all of the wind that's over the limit,** unless that reaches the ground.
  claim every height: Height {
    if is_too_windy(sheet, height.units) {
      result is some(found)
        and (found < height
          or (found == sheet.levels[0].height
            and spec_adjusted_speed(sheet, sheet.levels[0]) > spec_limit(sheet)))
    }
  }

  // **It's no lower than it has to be.** The wind is over the limit a tenth of a millimetre further
  // up, if not at the ground.
  claim if result is some(height) {
    spec_adjusted_speed(sheet, sheet.levels[0]) > spec_limit(sheet)
      or is_too_windy(sheet, height.units + 1)
  }

  most = limit(sheet)
  upper = try sheet.levels.find_where(level => adjusted_speed(sheet, level) > most)
  if upper == ground_index { return sheet.levels[upper].height }
  lower = neighbor_below(sheet, upper)
  prove are_neighbors(sheet, lower, upper)
  crossing(sheet, sheet.levels[lower], sheet.levels[upper])
}

// The nearest level below `upper` that has a speed. If none has, that's the ground, whose blank
// speed is calm.
fn neighbor_below(sheet: Worksheet, upper: Size) -> Size {
  require ground_index < upper < sheet.levels.size

  sheet.levels[..upper].find_last_where(level => level.wind_speed is not none) else ground_index
}

// Returns where the wind between two levels is at the limit, rounded down.
fn crossing(sheet: Worksheet, below: Level, above: Level) -> Height {
  require below.height < above.height
  require adjusted_speed(sheet, below) <= limit(sheet) < adjusted_speed(sheet, above)
  claim below.height <= result < above.height
  claim is_over_between(sheet, below, above, result.units + 1)
  claim every height: Height {
    if is_over_between(sheet, below, above, height.units) { result < height }
  }

  from = adjusted_speed(sheet, below)
  (depth, gain) = (above.height - below.height, adjusted_speed(sheet, above) - from)
  below.height + Metres.units(depth.units * (limit(sheet) - from).units / gain.units)
}

// A wind of 27 kt only reaches a blank limit, and a blank speed is calm.
fn adjusted_speed(sheet: Worksheet, level: Level) -> Speed {
  speed = level.wind_speed else return 0
  if sheet.wind_limit is none and speed == usual_limit_as_shown { usual_wind_limit } else { speed }
}

pub data Wind { speed: Speed, from: Bearing? }

// The strongest wind from the ground up to `top`. Speeds are filled in as they are for the cap, but
// from the stored ones.
pub fn strongest(sheet: Worksheet, top: Height) -> Wind? {
  claim never panics

  // **No wind on the way up is stronger,** as it was entered or as it's filled in.
  claim every level in sheet.levels {
    if level.height <= top and level.wind_speed is some(speed) {
      result is some(found) and speed <= found.speed
    }
  }

  claim every upper in 1..sheet.levels.size {
    every lower in 0..upper {
      if are_neighbors(sheet, lower, upper) {
        is_weaker_between(sheet.levels[lower], sheet.levels[upper], top, bound_on(result))
      }
    }
  } by {
    ends_are_enough(sheet.levels[lower], sheet.levels[upper], top, bound_on(result))
  }

  // A filled-in speed can only be the strongest at the top itself.
  entered = strongest_entered(sheet, top)
  next = sheet.levels.find_where(level => level.height > top and level.wind_speed is not none)
    else return entered
  if next == ground_index { return entered }
  below = sheet.levels[neighbor_below(sheet, next)]
  if below.height < top { stronger_of(entered, below, sheet.levels[next], top) } else { entered }
}

fn strongest_entered(sheet: Worksheet, top: Height) -> Wind? {
  claim every level in sheet.levels {
    if level.height <= top and level.wind_speed is some(speed) {
      result is some(found) and speed <= found.speed
    }
  }

  reached = sheet.levels.filter(level => level.height <= top)
  winds = reached.filter_map(level => Wind { speed: try level.wind_speed, from: level.wind_from })
  winds.max_by(wind => wind.speed)
}

// Chooses between `entered` and the wind that's filled in at `height`. A tie goes to `entered`.
fn stronger_of(entered: Wind?, below: Level, above: Level, height: Height) -> Wind {
  require below.height < height < above.height
  claim if entered is some(wind) { wind.speed <= result.speed }
  claim is_weaker_at(below, above, height, bound_on(result))

  // The mix is the speed times the layer's depth, which keeps it exact.
  (risen, left) = ((height - below.height).units, (above.height - height).units)
  mix = (below.wind_speed?.units else 0) * left + (above.wind_speed?.units else 0) * risen
  if entered is some(wind) and mix <= wind.speed.units * (risen + left) { return wind }
  nearer = if risen <= left { below } else { above }
  Wind { speed: KmPerHour.units(mix / (risen + left)), from: nearer.wind_from }
}

// The rest is for claims. It counts in metres an hour, and in tenths of a millimetre. A `spec_`
// function restates one of the code's ideas, so that a slip in the code can't change a claim too.

spec fn spec_limit(sheet: Worksheet) -> Int { sheet.wind_limit?.units else 50_000 }

spec fn spec_stored_speed(level: Level) -> Int { level.wind_speed?.units else 0 }

spec fn spec_adjusted_speed(sheet: Worksheet, level: Level) -> Int {
  stored = spec_stored_speed(level)
  if sheet.wind_limit is none and stored == 27 * 1852 { 50_000 } else { stored }
}

// Whether the wind at this height is over the limit, as it was entered or as it's filled in.
pub spec fn is_too_windy(sheet: Worksheet, height: Int) -> Bool {
  any level in sheet.levels {
    level.height.units == height and spec_adjusted_speed(sheet, level) > spec_limit(sheet)
  }
    or any upper in 1..sheet.levels.size {
      any lower in 0..upper {
        are_neighbors(sheet, lower, upper)
          and is_over_between(sheet, sheet.levels[lower], sheet.levels[upper], height)
      }
    }
}

// Both levels have a speed, which the ground always does, and none between them has one.
spec fn are_neighbors(sheet: Worksheet, lower: Int, upper: Int) -> Bool {
  (lower == 0 or sheet.levels[lower].wind_speed is not none)
    and sheet.levels[upper].wind_speed is not none
    and every index in lower + 1..upper { sheet.levels[index].wind_speed is none }
}

// Both sides are multiplied by the layer's depth, to keep the mix of the two speeds exact.
spec fn is_over_between(sheet: Worksheet, below: Level, above: Level, height: Int) -> Bool {
  (low, high) = (below.height.units, above.height.units)
  low <= height <= high
    and spec_adjusted_speed(sheet, below) * (high - height)
        + spec_adjusted_speed(sheet, above) * (height - low)
      > spec_limit(sheet) * (high - low)
}

// A speed is rounded down to a metre an hour, so the exact one is less than this.
spec fn bound_on(found: Wind?) -> Int { (found?.speed.units else 0) + 1 }

// Between these two levels and up to `top`, the stored speeds fill in to less than `bound`.
spec fn is_weaker_between(below: Level, above: Level, top: Height, bound: Int) -> Bool {
  every height: Height {
    if below.height <= height <= min(above.height, top) {
      is_weaker_at(below, above, height, bound)
    }
  }
}

spec fn is_weaker_at(below: Level, above: Level, height: Height, bound: Int) -> Bool {
  (low, high) = (below.height.units, above.height.units)
  spec_stored_speed(below) * (high - height.units) + spec_stored_speed(above) * (height.units - low)
    < bound * (high - low)
}

// The speed changes evenly, so it's weaker than a bound all the way if it is at both ends.
proof fn ends_are_enough(below: Level, above: Level, top: Height, bound: Int) {
  claim if below.height < above.height
      and (below.height > top or spec_stored_speed(below) < bound)
      and (above.height > top or spec_stored_speed(above) < bound)
      and (if below.height < top < above.height { is_weaker_at(below, above, top, bound) }) {
    is_weaker_between(below, above, top, bound)
  }
}
