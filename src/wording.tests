import ./samples { sheet_of }

const midday = Window {
  start: 9 * 60 + 45,
  end: 17 * 60,
  is_start_open: false,
  is_end_open: false,
  has_break: false,
}

test "an outlook gives the start, the end and the best height" {
  expect outlook(Outlook { soaring: :possible(midday), best: :at(1500) }, :aviation)
    == "09:45 to 17:00, usable to 4921 ft"
}

test "an outlook says what isn't known" {
  vague = Window { ..midday, is_start_open: true, is_end_open: true, has_break: true }
  expect outlook(Outlook { soaring: :possible(vague), best: :unknown }, :metric)
    == "09:45 or before to 17:00 or later with gaps, height unknown"
  expect outlook(Outlook { soaring: :unknown, best: :unknown }, :metric)
    == "start and end unknown, height unknown"
}

test "a poor day is called one" {
  expect outlook(Outlook { soaring: :impossible, best: :at(250) }, :metric)
    == "too weak to soar, usable to 250 m"
  expect outlook(Outlook { soaring: :impossible, best: :absent }, :metric) == "no usable lift"
}

test "odd or missing entries get a caution" {
  levels = [
    Level { height: 100, temperature: 10, dew_point: 8.9 },
    Level { height: 500, temperature: 8, dew_point: 7 },
    Level { height: 900, temperature: 5, dew_point: 5.1 },
    Level { height: 1500, wind_speed: 30 },
  ]

  expect cautions(sheet_of(levels, []), :metric) == [
    "The air at 500 m is damp, so there may be fog or layer cloud.",
    "The dew point at 900 m is above the temperature.",
    "There's no temperature at 1500 m, so it's skipped.",
    "No airspace ceiling was entered.",
  ]

  expect cautions(sheet_of(levels[..1], [], 100), :metric)
    == ["The airspace ceiling isn't above the ground."]
  expect cautions(sheet_of(levels[..1], [], 101), :metric).is_empty()
}
