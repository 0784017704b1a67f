test "feet, Fahrenheit and knots are stored as metric" {
  expect Units.us.read_height("4500") == 1371.6
  expect Units.us.read_temperature("59") == 15
  expect Units.us.read_temperature("-40") == -40
  expect Units.us.read_temperature("70.1") == 21.17
  expect Units.us.read_speed("10") == 18.52
  expect Units.aviation.read_temperature("-0.5") == -0.5
}

test "metric values are shown in other units" {
  expect Units.aviation.height_with_unit(1500) == "4921 ft"
  expect Units.us.temperature_with_unit(21.5) == "70.7 °F"
  expect Units.aviation.speed_text(20) == "11"
  expect Units.us.difference_with_unit(2) == "3.6 °F"
  expect Units.metric.difference_with_unit(2) == "2 °C"
  expect bearing_text(70) == "070"
}

test "a height is rounded down, below sea level too" {
  expect Units.metric.height_text(1371.6) == "1371"
  expect Units.metric.height_text(-0.3048) == "-1"
}

test "a climb is rounded down, from its exact value" {
  expect Units.metric.climb_text(2.7999999) == "2.7" and Units.metric.climb_text(0) == "0.0"
  expect Units.aviation.climb_text(2.5) == "4.8" and Units.us.climb_text(5) == "9.7"

  // A knot is 0.51444… m/s.
  expect Units.us.climb_text(0.5144444) == "0.9" and Units.us.climb_text(0.5144445) == "1.0"
}

test "every temperature is shown as it was typed" {
  units = each(Units.all)
  for tenths in -1000..=600 {
    typed = Degrees.units(tenths).text()
    expect units.temperature_text(units.read_temperature(typed)) == typed
  }
}

test "the ends of each range are accepted, and a refusal gives them" {
  expect Units.us.read_height("-1640") == -499.872 and Units.us.read_height("65616") == 19_999.7568
  expect Units.us.read_height(each("-1641", "65617")) fails Unreadable {
    expected: "a whole number from -1640 to 65616 ft",
  }

  expect Units.us.read_temperature("-148") == -100 and Units.us.read_temperature("140") == 60
  expect Units.us.read_temperature(each("-148.1", "140.1")) fails Unreadable {
    expected: "a number from -148.0 to 140.0 °F, with one decimal at most",
  }

  expect Units.us.read_speed("0") == 0 and Units.us.read_speed("269") == 498.188
  expect Units.us.read_speed(each("-1", "270")) fails Unreadable {
    expected: "a whole number from 0 to 269 kt",
  }

  expect read_bearing("000") == 0 and read_bearing("360") == 360
  expect read_bearing(each("-1", "361")) fails Unreadable { .. }
}

test "what isn't a number, or is too fine or too large for one, is refused" {
  text = each("", "-", ".", "1-2", "1.2.3", "12.34", "922337203685477580", "99999999999999999999")
  units = each(Units.all)
  expect units.read_height(text) fails Unreadable { .. }
  expect units.read_temperature(text) fails Unreadable { .. }
  expect units.read_speed(text) fails Unreadable { .. }
  expect read_bearing(text) fails Unreadable { .. }
}

test "a stray e in a temperature isn't an exponent" {
  expect each(Units.all).read_temperature(each("1e1", "2E1", "15e-1")) fails Unreadable { .. }
}
