// What the forecaster enters for one day. Nothing here knows which units are on the screen.
import json { Json }
import ./units { Bearing, Height, Speed, Temperature }

pub const hours_in_day = 24
pub type Hour = Int where 0 <= it < hours_in_day

// What a blank wind limit means.
pub const usual_wind_limit: Speed = 50

// What was measured at one height. Any of it may be left blank.
pub data Level {
  height: Height,
  temperature: Temperature? = none,
  dew_point: Temperature? = none,
  wind_from: Bearing? = none,
  wind_speed: Speed? = none,
}

pub type Worksheet {
  pub ceiling: Height? = none,
  pub wind_limit: Speed? = none,
  // The first level is the ground.
  pub readonly levels: List<Level> = [],
  // What's expected at each hour of the day.
  pub ground_temperatures: [Temperature?; hours_in_day] = [none; hours_in_day],
}
  // allow(slow-guard): levels are typed by hand, so a file has tens of them.
  claim every j in 0..@levels.size {
    every i in 0..j { @levels[i].height < @levels[j].height }
  }

pub Worksheet is Json { is_saved = true }

// No edit may turn a level aloft into the ground, since every forecast would change unnoticed.
pub table Conflict | message: Str {
  height_taken     | "There's already a reading at that height."
  below_ground     | "A reading can't be below the ground."
  ground_too_high  | "The ground has to be below the other readings."
  ground_needed    | "The ground can't be removed while there are readings above it."
}

pub fn Worksheet.new() -> Worksheet { Worksheet {} }

// Adds a blank level, and returns its position.
pub fn Worksheet.add_level(edit self, height: Height) -> Size {
  claim succeeds == every index, level in old @levels {
    level.height != height and (index > 0 or level.height < height)
  }

  claim if succeeds { is_inserted(old @levels, @levels, result, Level { height }) }
  claim if fails { @levels == old @levels }

  position = position_for(@levels, height)
  if position == 0 and not @levels.is_empty() { fail Conflict.below_ground }
  @levels.insert(position, Level { height })
  position
}

// Replaces the level at `index`, and returns its new position, which follows from its height.
pub fn Worksheet.replace_level(edit self, index: Size, level: Level) -> Size {
  require index < @levels.size

  claim if level.height == (old @levels)[index].height { succeeds and result == index }
  claim if succeeds {
    (result == 0) == (index == 0)
      and is_inserted(without(old @levels, index), @levels, result, level)
  }

  claim if fails { @levels == old @levels }

  var others = copy @levels
  others.remove(index)
  position = position_for(others, level.height)
  if index == 0 and position > 0 { fail Conflict.ground_too_high }
  if index > 0 and position == 0 { fail Conflict.below_ground }
  others.insert(position, level)
  @levels = others
  position
}

pub fn Worksheet.remove_level(edit self, index: Size) {
  require index < @levels.size

  claim fails == (index == 0 and old @levels.size > 1)
  claim @levels == if fails { old @levels } else { without(old @levels, index) }

  if index == 0 and @levels.size > 1 { fail Conflict.ground_needed }
  @levels.remove(index)
}

fn position_for(levels: [Level], height: Height) -> Size {
  if levels.any(level => level.height == height) { fail Conflict.height_taken }
  levels.find_where(level => level.height > height) else levels.size
}

spec fn without(levels: [Level], index: Size) -> [Level] { levels[..index] + levels[index + 1..] }

spec fn is_inserted(before: [Level], after: [Level], position: Size, level: Level) -> Bool {
  position <= before.size and after == before[..position] + [level] + before[position..]
}
