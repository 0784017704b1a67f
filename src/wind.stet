// Finds the height at which the wind first passes the day's limit.
import ./units { Height, Metres, Speed }
import ./worksheet { Level, Worksheet, usual_wind_limit }

pub fn limit(sheet: Worksheet) -> Speed { sheet.wind_limit else usual_wind_limit }

// The speed changes evenly between the levels that have one, and a blank one at the ground is calm.
// There's no cap if the wind never passes the limit.
pub fn cap(sheet: Worksheet) -> Height? {
  claim never panics

  // **There's a cap just when a speed that was entered is over the limit.**
  claim (result is not none) == any level in sheet.levels { speed_of(level) > allowed(sheet) }
  claim if result is some(height) {
    sheet.levels[0].height <= height <= sheet.levels[sheet.levels.size - 1].height
  }

  // **It's below all of the wind that's over the limit,** unless that reaches the ground.
  claim every height: Height {
    if is_too_windy(sheet, height.units) {
      result is some(found)
        and (found < height
          or (found == sheet.levels[0].height and speed_of(sheet.levels[0]) > allowed(sheet)))
    }
  }

  // **It's no lower than it has to be.** The wind is over the limit a tenth of a millimetre further
  // up, if not at the ground.
  claim if result is some(height) {
    speed_of(sheet.levels[0]) > allowed(sheet) or is_too_windy(sheet, height.units + 1)
  }

  strongest = limit(sheet)
  upper = try sheet.levels.find_where(level => speed_at(level) > strongest)
  if upper == 0 { return sheet.levels[0].height }
  under = sheet.levels[..upper].find_last_where(level => level.wind_speed is not none) else 0
  prove are_neighbors(sheet, under, upper)
  crossing(sheet.levels[under], sheet.levels[upper], strongest)
}

// Returns where the wind between two levels has this speed, rounded down.
fn crossing(below: Level, above: Level, speed: Speed) -> Height {
  require below.height < above.height and speed_at(below) <= speed < speed_at(above)
  claim below.height <= result < above.height
  claim is_over_between(below, above, result.units + 1, speed.units)
  claim every height: Height {
    if is_over_between(below, above, height.units, speed.units) { result < height }
  }

  (depth, gain) = (above.height - below.height, speed_at(above) - speed_at(below))
  below.height + Metres.units(depth.units * (speed - speed_at(below)).units / gain.units)
}

fn speed_at(level: Level) -> Speed { level.wind_speed else 0 }

// The rest is for claims. It counts in metres an hour, and in tenths of a millimetre.

pub spec fn allowed(sheet: Worksheet) -> Int { sheet.wind_limit?.units else 50_000 }

pub spec fn speed_of(level: Level) -> Int { level.wind_speed?.units else 0 }

// Whether the wind at this height is over the limit, as it was entered or as it's filled in.
pub spec fn is_too_windy(sheet: Worksheet, height: Int) -> Bool {
  any level in sheet.levels {
    level.height.units == height and speed_of(level) > allowed(sheet)
  }
    or any upper in 1..sheet.levels.size {
      any under in 0..upper {
        are_neighbors(sheet, under, upper)
          and is_over_between(sheet.levels[under], sheet.levels[upper], height, allowed(sheet))
      }
    }
}

// Both levels have a speed, which the ground always does, and none between them has one.
spec fn are_neighbors(sheet: Worksheet, under: Int, upper: Int) -> Bool {
  (under == 0 or sheet.levels[under].wind_speed is not none)
    and sheet.levels[upper].wind_speed is not none
    and every index in under + 1..upper { sheet.levels[index].wind_speed is none }
}

// Both sides are multiplied by the layer's depth, to keep the mix of the two speeds exact.
spec fn is_over_between(below: Level, above: Level, height: Int, speed: Int) -> Bool {
  (low, high) = (below.height.units, above.height.units)
  low <= height <= high
    and speed_of(below) * (high - height) + speed_of(above) * (height - low) > speed * (high - low)
}
