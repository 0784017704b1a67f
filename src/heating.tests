import ./samples { sheet_of }

test "temperatures are filled in between the hours that were entered, and nowhere else" {
  sheet = sheet_of([], [(9, 14), (12, 20), (14, -1)])
  expect ground_temperature(sheet, 9 * 60) == 14 and ground_temperature(sheet, 14 * 60) == -1
  expect ground_temperature(sheet, 10 * 60 + 15) == 16.5
  expect ground_temperature(sheet, 13 * 60) == 9.5
  expect ground_temperature(sheet, each(0, 9 * 60 - 1, 14 * 60 + 1, 24 * 60 - 1)) is none
}
