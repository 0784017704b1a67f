fn sounding(
  dew_point: Temperature,
  pairs: [(Height, Temperature)],
  wind_cap: Height? = none,
) -> Sounding {
  require pairs.size >= 2 and every index in 1..pairs.size { pairs[index - 1].0 < pairs[index].0 }

  readings = pairs.map(((height, temperature)) => Reading { height, temperature })
  Sounding.new(readings, dew_point, wind_cap)
}

// The air is 10 °C all the way up, so a bubble rises a kilometre for each 9.8 °C that it's warmer.
fn even_air(dew_point: Temperature, wind_cap: Height? = none) -> Sounding {
  sounding(dew_point, [(100, 10), (2100, 10)], wind_cap)
}

test "the bubble cools by 9.8 °C a kilometre" {
  expect even_air(0).bubble_at(20, 100) == 20 and even_air(0).bubble_at(20, 1600) == 5.3
}

test "on a blue day, the bubble stops where it has cooled to the air's temperature" {
  expect even_air(0).thermal(19.8, none)
    == Thermal { top: :at(1100), cloud_base: :absent, usable: :at(1100), climb: :at(1.5) }
}

test "a bubble that's no warmer than the morning's air stays on the ground" {
  expect even_air(0).thermal(each(10, 9), 500)
    == Thermal { top: :absent, cloud_base: :absent, usable: :absent, climb: :absent }
}

test "the cloud base is 125 m up for each degree above the dew point" {
  expect even_air(13.8).thermal(19.8, none)
    == Thermal { top: :at(1100), cloud_base: :at(850), usable: :at(850), climb: :at(1.5) }
}

test "cloud forms if the bubble just reaches its base" {
  expect even_air(11.8).thermal(19.8, none).cloud_base == :at(1100)
  expect even_air(11.79).thermal(19.8, none).cloud_base is :absent
}

test "the ceiling limits only the usable height" {
  expect even_air(13.8).thermal(19.8, 600)
    == Thermal { top: :at(1100), cloud_base: :at(850), usable: :at(600), climb: :at(1.5) }
}

test "nothing is usable under cloud or airspace that reaches the ground" {
  expect even_air(each(19.8, 25)).thermal(19.8, none)
    == Thermal { top: :at(1100), cloud_base: :at(100), usable: :absent, climb: :absent }
  expect even_air(0).thermal(19.8, each(100, 0)).usable is :absent
}

test "a bubble that's still warmer at the highest reading has an unknown top" {
  expect even_air(0).thermal(29.6, none).top == :at(2100)
  expect even_air(0).thermal(29.61, each(none, 2101))
    == Thermal { top: :unknown, cloud_base: :unknown, usable: :unknown, climb: :unknown }
}

test "cloud or a ceiling among the readings settles the usable height under an unknown top" {
  expect even_air(14).thermal(30, none)
    == Thermal { top: :unknown, cloud_base: :at(2100), usable: :at(2100), climb: :at(4) }
  expect even_air(0).thermal(30, 2100)
    == Thermal { top: :unknown, cloud_base: :unknown, usable: :at(2100), climb: :unknown }
}

test "the wind cap holds the usable height down just as the ceiling does" {
  start: Temperature = each(10, 19.8, 30)
  lid: Height = each(100, 600, 2100, 2101)
  expect even_air(0, wind_cap: lid).thermal(start, none).usable
    == even_air(0).thermal(start, lid).usable
}

// The top is at 1,100 m, and so is the cloud base if the dew point is 11.8 °C.
fn limit_under(ceiling: Height, wind_cap: Height, dew_point: Temperature) -> Limit? {
  air = even_air(dew_point, wind_cap)
  air.limit(air.thermal(19.8, ceiling), ceiling)
}

test "a tie goes to airspace, wind, cloud and top, in that order" {
  expect limit_under(1100, 1100, 11.8) is some(:airspace)
  expect limit_under(1101, 1100, 11.8) is some(:wind)
  expect limit_under(1101, 1101, 11.8) is some(:cloud)
  expect limit_under(1101, 1101, 11.7) is some(:top)
}

test "a cap at the ground is the limit only if there would be lift without it" {
  air = even_air(12, wind_cap: 100)
  expect air.limit(air.thermal(each(19.8, 40), none), none) is some(:wind)
  expect air.limit(air.thermal(each(10, 12), none), none) is none
  expect air.limit(air.thermal(19.8, 100), 100) is none
}

test "in the blue, the climb is 2 m/s a kilometre less 0.5 m/s, from 0 to 5 m/s" {
  depths: List<Height> = [1, 250, 251, 1000, 2749, 2750, 4000]
  climbs = depths.map(cap => sounding(-40, [(0, 10), (5000, 10)], cap).thermal(60, none).climb)
  expect climbs == [:at(0), :at(0), :at(0.002), :at(1.5), :at(4.998), :at(5), :at(5)]
}

// The top is at 1,100 m, and so is the cloud base if the dew point is 11.8 °C.
test "a thermal is under cumulus just when its depth ends at the cloud base, even in a tie" {
  ceiling: Height? = each(none, 600, 1100)
  expect even_air(11.8, each(none, 1100)).thermal(19.8, ceiling).climb == :at(2)
  expect even_air(11.79).thermal(19.8, ceiling).climb == :at(1.5)
  expect even_air(11.8, wind_cap: 1099).thermal(19.8, ceiling).climb == :at(1.498)
}

test "an unknown cloud base earns nothing" {
  expect even_air(0, wind_cap: 2100).thermal(30, none)
    == Thermal { top: :unknown, cloud_base: :unknown, usable: :at(2100), climb: :at(3.5) }
}

test "a site below sea level has usable lift that's below sea level too" {
  expect sounding(-20, [(-400, 10), (1600, 10)]).thermal(11.96, none).usable == :at(-200)
  expect sounding(-20, [(-400, 10), (1600, 10)]).thermal(19.8, 0).usable == :at(0)
}

test "an inversion stops the bubble, however cold the air above it is" {
  capped = sounding(-20, [(0, 10), (500, 15.1), (600, 5), (3000, -30)])
  expect capped.thermal(20, none).top == :at(500)
}

test "the extremes of every range don't overflow" {
  extreme = sounding(each(-100, 60), [(-500, each(-100, 60)), (20_000, each(-100, 60))])
  expect extreme.thermal(each(-110, 60), each(none, -500, 20_000)).top is not :unknown
}

type Gap = Int where 1 <= it <= 900
type Mild = Celsius where -10 <= it <= 30

// Climbs a metre at a time in floats, as the spec describes it. Returns the first height at which
// the bubble's lead is down to `margin`, or none if it never is.
fn climb(layers: [(Int, F64)], start: F64, margin: F64) -> Int? {
  for index in 1..layers.size {
    ((low, low_air), (high, high_air)) = (layers[index - 1], layers[index])
    for height in low..=high {
      air = low_air + (high_air - low_air) * F64(height - low) / F64(high - low)
      if start - 0.0098 * F64(height - layers[0].0) - air <= margin { return height }
    }
  }

  none
}

test "the top agrees with a climb of a metre at a time" (
  ground: Mild,
  first: (Gap, Mild),
  rest: List<(Gap, Mild)>,
  start: Mild,
) {
  var pairs: List<(Height, Temperature)> = [(200, ground)]
  for (gap, temperature) in [first] + rest.first_items(8) {
    pairs.push((pairs[pairs.size - 1].0 + Metres.units(gap * 10_000), temperature))
  }

  layers = pairs.map(((height, air)) => (height.to_int(:down), F64(air.units) / 100.0))

  // Floats can't settle an exact tie, so the climb is made with it going each way.
  earliest = climb(layers, F64(start.units) / 100.0, 1e-9)
  latest = climb(layers, F64(start.units) / 100.0, -1e-9)
  match sounding(0, pairs).top(start) {
    :absent => expect earliest == 200
    :unknown => expect latest is none
    :at(top) => {
      expect earliest is some(height) and height - 1 <= top.to_int(:down)
      expect if latest is some(height) { top.to_int(:down) <= height } else { true }
    }
  }
}
