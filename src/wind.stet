// Finds the height at which the wind first passes the day's limit, and the strongest on the way up.
import ./units { Bearing, Height, KmPerHour, Metres, Speed }
import ./worksheet { Level, Worksheet, usual_wind_limit }

// 27 kt, which is how a blank limit is shown in knots.
const usual_limit_as_shown: Speed = 50.004

pub fn limit(sheet: Worksheet) -> Speed { sheet.wind_limit else usual_wind_limit }

// The speed changes evenly between the levels that have one, and a blank one at the ground is calm.
// There's no cap if the wind never passes the limit.
pub fn cap(sheet: Worksheet) -> Height? {
  claim never panics

  // **There's a cap just when a speed that was entered is over the limit.**
  claim (result is not none)
    == any level in sheet.levels { speed_of(sheet, level) > allowed(sheet) }
  claim if result is some(height) {
    sheet.levels[0].height <= height <= sheet.levels[sheet.levels.size - 1].height
  }

  // **It's below all of the wind that's over the limit,** unless that reaches the ground.
  claim every height: Height {
    if is_too_windy(sheet, height.units) {
      result is some(found)
        and (found < height
          or (found == sheet.levels[0].height
            and speed_of(sheet, sheet.levels[0]) > allowed(sheet)))
    }
  }

  // **It's no lower than it has to be.** The wind is over the limit a tenth of a millimetre further
  // up, if not at the ground.
  claim if result is some(height) {
    speed_of(sheet, sheet.levels[0]) > allowed(sheet) or is_too_windy(sheet, height.units + 1)
  }

  strongest = limit(sheet)
  upper = try sheet.levels.find_where(level => speed_at(sheet, level) > strongest)
  if upper == 0 { return sheet.levels[0].height }
  under = sheet.levels[..upper].find_last_where(level => level.wind_speed is not none) else 0
  prove are_neighbors(sheet, under, upper)
  crossing(sheet, sheet.levels[under], sheet.levels[upper])
}

// Returns where the wind between two levels is at the limit, rounded down.
fn crossing(sheet: Worksheet, below: Level, above: Level) -> Height {
  require below.height < above.height
  require speed_at(sheet, below) <= limit(sheet) < speed_at(sheet, above)
  claim below.height <= result < above.height
  claim is_over_between(sheet, below, above, result.units + 1)
  claim every height: Height {
    if is_over_between(sheet, below, above, height.units) { result < height }
  }

  from = speed_at(sheet, below)
  (depth, gain) = (above.height - below.height, speed_at(sheet, above) - from)
  below.height + Metres.units(depth.units * (limit(sheet) - from).units / gain.units)
}

// The speed that counts toward the cap. A wind of 27 kt only reaches a blank limit.
fn speed_at(sheet: Worksheet, level: Level) -> Speed {
  speed = level.wind_speed else return 0
  if sheet.wind_limit is none and speed == usual_limit_as_shown { usual_wind_limit } else { speed }
}

pub data Wind { speed: Speed, from: Bearing? }

// The strongest wind from the ground up to `top`. Speeds are filled in as they are for the cap, but
// from the stored ones, so 27 kt is 27 kt.
pub fn strongest(sheet: Worksheet, top: Height) -> Wind? {
  claim never panics

  // **No wind on the way up is stronger,** as it was entered or as it's filled in, but for less
  // than the metre an hour that's rounded off.
  claim every level in sheet.levels {
    if level.height <= top and level.wind_speed is some(speed) {
      result is some(found) and speed <= found.speed
    }
  }

  claim every upper in 1..sheet.levels.size {
    every under in 0..upper {
      if are_neighbors(sheet, under, upper) {
        is_under(sheet.levels[under], sheet.levels[upper], top, (result?.speed.units else 0) + 1)
      }
    }
  }

  // A filled-in speed can only be the strongest at the top itself.
  var best = strongest_entered(sheet, top)
  if sheet.levels.find_where(level => level.height > top and level.wind_speed is not none)
      is some(next) {
    last = sheet.levels[..next].find_last_where(level => level.wind_speed is not none) else 0
    if sheet.levels[last].height < top {
      best = stronger_of(best, sheet.levels[last], sheet.levels[next], top)
    }
  }

  prove every upper in 1..sheet.levels.size {
    every under in 0..upper {
      if are_neighbors(sheet, under, upper) {
        is_under(sheet.levels[under], sheet.levels[upper], top, (best?.speed.units else 0) + 1)
      }
    }
  } by {
    ends_are_enough(sheet.levels[under], sheet.levels[upper], top, (best?.speed.units else 0) + 1)
  }

  best
}

fn strongest_entered(sheet: Worksheet, top: Height) -> Wind? {
  claim every level in sheet.levels {
    if level.height <= top and level.wind_speed is some(speed) {
      result is some(found) and speed <= found.speed
    }
  }

  reached = sheet.levels.filter(level => level.height <= top)
  winds = reached.filter_map(level => Wind { speed: try level.wind_speed, from: level.wind_from })
  winds.max_by(wind => wind.speed)
}

// Chooses between `entered` and the wind that's filled in at `height`. A tie goes to `entered`.
fn stronger_of(entered: Wind?, below: Level, above: Level, height: Height) -> Wind {
  require below.height < height < above.height
  claim if entered is some(wind) { wind.speed <= result.speed }
  claim is_under_at(below, above, height, result.speed.units + 1)

  // The mix is the speed times the layer's depth, which keeps it exact.
  (risen, left) = ((height - below.height).units, (above.height - height).units)
  mix = (below.wind_speed?.units else 0) * left + (above.wind_speed?.units else 0) * risen
  if entered is some(wind) and mix <= wind.speed.units * (risen + left) { return wind }
  nearer = if risen <= left { below } else { above }
  Wind { speed: KmPerHour.units(mix / (risen + left)), from: nearer.wind_from }
}

// The rest is for claims. It counts in metres an hour, and in tenths of a millimetre.

pub spec fn allowed(sheet: Worksheet) -> Int { sheet.wind_limit?.units else 50_000 }

// While the limit is blank, 27 kt counts as 50 km/h.
pub spec fn speed_of(sheet: Worksheet, level: Level) -> Int {
  stored = level.wind_speed?.units else 0
  if sheet.wind_limit is none and stored == 27 * 1852 { 50_000 } else { stored }
}

// Whether the wind at this height is over the limit, as it was entered or as it's filled in.
pub spec fn is_too_windy(sheet: Worksheet, height: Int) -> Bool {
  any level in sheet.levels {
    level.height.units == height and speed_of(sheet, level) > allowed(sheet)
  }
    or any upper in 1..sheet.levels.size {
      any under in 0..upper {
        are_neighbors(sheet, under, upper)
          and is_over_between(sheet, sheet.levels[under], sheet.levels[upper], height)
      }
    }
}

// Both levels have a speed, which the ground always does, and none between them has one.
spec fn are_neighbors(sheet: Worksheet, under: Int, upper: Int) -> Bool {
  (under == 0 or sheet.levels[under].wind_speed is not none)
    and sheet.levels[upper].wind_speed is not none
    and every index in under + 1..upper { sheet.levels[index].wind_speed is none }
}

// Both sides are multiplied by the layer's depth, to keep the mix of the two speeds exact.
spec fn is_over_between(sheet: Worksheet, below: Level, above: Level, height: Int) -> Bool {
  (low, high) = (below.height.units, above.height.units)
  low <= height <= high
    and speed_of(sheet, below) * (high - height) + speed_of(sheet, above) * (height - low)
      > allowed(sheet) * (high - low)
}

// Between these two levels and up to `top`, the stored speeds fill in to less than `bound`.
spec fn is_under(below: Level, above: Level, top: Height, bound: Int) -> Bool {
  every height: Height {
    if below.height <= height <= min(above.height, top) { is_under_at(below, above, height, bound) }
  }
}

spec fn is_under_at(below: Level, above: Level, height: Height, bound: Int) -> Bool {
  (low, high) = (below.height.units, above.height.units)
  stored_speed(below) * (high - height.units) + stored_speed(above) * (height.units - low)
    < bound * (high - low)
}

spec fn stored_speed(level: Level) -> Int { level.wind_speed?.units else 0 }

// The speed changes evenly, so it's under a bound all the way if it is at both ends.
proof fn ends_are_enough(below: Level, above: Level, top: Height, bound: Int) {
  claim if below.height < above.height
      and (below.height > top or stored_speed(below) < bound)
      and (above.height > top or stored_speed(above) < bound)
      and (if below.height < top < above.height { is_under_at(below, above, top, bound) }) {
    is_under(below, above, top, bound)
  }
}
