// Finds the height at which the wind first passes the day's limit.
import ./units { Height, Metres, Speed }
import ./worksheet { Worksheet, usual_wind_limit }

pub fn limit(sheet: Worksheet) -> Speed { sheet.wind_limit else usual_wind_limit }

// The speed changes evenly between the levels that have one, and a blank one at the ground is calm.
// There's no cap if the wind never passes the limit.
pub fn cap(sheet: Worksheet) -> Height? {
  ground = try sheet.levels.first()
  strongest = limit(sheet)
  var low = ground.height, low_speed: Speed = ground.wind_speed else 0
  if low_speed > strongest { return ground.height }
  for level in sheet.levels[1..] {
    speed = level.wind_speed else continue
    if speed > strongest {
      return crossing(low, low_speed, level.height, speed, strongest)
    }

    (low, low_speed) = (level.height, speed)
  }

  none
}

// Returns where a wind that changes evenly between two heights has this speed, rounded down.
fn crossing(
  low: Height,
  low_speed: Speed,
  high: Height,
  high_speed: Speed,
  speed: Speed,
) -> Height {
  require low < high and low_speed <= speed < high_speed

  low
    + Metres.units((high - low).units * (speed - low_speed).units / (high_speed - low_speed).units)
}
