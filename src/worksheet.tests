fn with_heights(heights: [Height]) -> Worksheet {
  var sheet = Worksheet.new()
  for height in heights { _ = sheet.add_level(height) }
  sheet
}

fn Worksheet.heights(self) -> List<Height> { @levels.map(level => level.height) }

test "levels are kept in order of height, whatever order they're entered in" {
  var sheet = with_heights([150, 2000, 500])
  expect sheet.add_level(1000) == 2
  expect sheet.heights() == [150, 500, 1000, 2000]
}

test "a level whose height is changed moves, and keeps its readings" {
  var sheet = with_heights([150, 500, 1000])
  moved = Level { height: 1500, temperature: 4, wind_speed: 20 }
  expect sheet.replace_level(1, moved) == 2
  expect sheet.levels == [Level { height: 150 }, Level { height: 1000 }, moved]
}

test "two levels can't have one height" {
  var sheet = with_heights([150, 500, 1000])
  expect sheet.add_level(each(150, 500)) fails :height_taken
  expect sheet.replace_level(2, Level { height: 500 }) fails :height_taken
}

test "the ground stays the ground" {
  var sheet = with_heights([150, 500])
  expect sheet.add_level(50) fails :below_ground
  expect sheet.replace_level(1, Level { height: 50 }) fails :below_ground
  expect sheet.replace_level(0, Level { height: 600 }) fails :ground_too_high
  expect sheet.remove_level(0) fails :ground_needed
  expect sheet.replace_level(0, Level { height: -20 }) == 0
}

test "the ground can be removed last" {
  var sheet = with_heights([150, 500])
  sheet.remove_level(1)
  sheet.remove_level(0)
  expect sheet == Worksheet.new()
}
