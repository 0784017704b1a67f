import ./samples { summer_day }

fn every_cell(sheet: Worksheet) -> List<Cell> {
  var cells: List<Cell> = [:ceiling, :wind_limit]
  for row in 0..sheet.levels.size {
    for column in Column.all { cells.push(:level(row, column)) }
  }

  for hour in 0..hours_in_day { cells.push(:hour(hour)) }
  cells
}

// The cells whose text differs between two sheets that have the same rows.
fn differences(before: Worksheet, after: Worksheet) -> List<Cell> {
  every_cell(before).filter(cell => cell.text(before, :metric) != cell.text(after, :metric))
}

test "a number shows as it was typed, in its own cell and no other" {
  units = each(Units.all)
  for cell in every_cell(summer_day()) {
    typed: Text = match cell {
      :level(row, :height) => "{units.whole_height(summer_day().levels[row].height) + 10}"
      :level(_, :temperature | :dew_point) | :hour(_) => "33.3"
      else => "123"
    }

    var sheet = summer_day()
    expect cell.store(edit sheet, typed, units) == cell
    expect cell.text(sheet, units) == typed and differences(summer_day(), sheet) == [cell]
  }
}

test "erasing blanks one cell" {
  for cell in every_cell(summer_day()) {
    if cell is :level(_, :height) or cell.text(summer_day(), :metric).is_empty() { continue }
    var sheet = summer_day()
    expect cell.erase(edit sheet) == cell
    expect cell.text(sheet, :metric).is_empty() and differences(summer_day(), sheet) == [cell]
  }
}

test "an erased wind limit is blank again" {
  var sheet = summer_day()
  _ = Cell.wind_limit.store(edit sheet, "28", :metric)
  expect Cell.wind_limit.erase(edit sheet) is :wind_limit and sheet == summer_day()
}

test "a height puts its row in order" {
  var sheet = summer_day()
  expect Cell.add_row.store(edit sheet, "750", :metric) == :level(2, :height)
  expect Cell.level(2, :height).store(edit sheet, "4000", :metric) == :level(5, :height)
}

test "erasing a height removes its row, unless it's the ground" {
  var sheet = summer_day()
  expect Cell.level(4, :height).erase(edit sheet) is :add_row
  expect Cell.level(1, :height).erase(edit sheet) == :level(1, :height)
  expect Cell.level(0, :height).erase(edit sheet) fails Refusal { .. }
  expect sheet.levels.map(level => level.height) == [150, 1000, 2000]
}

test "a refusal says why" {
  var sheet = summer_day()
  expect Cell.level(1, :wind_from).store(edit sheet, "400", :metric) fails Refusal {
    message: "That has to be a whole number from 0 to 360.",
  }

  expect Cell.add_row.store(edit sheet, "500", :metric) fails Refusal {
    message: "There's already a reading at that height.",
  }
}
