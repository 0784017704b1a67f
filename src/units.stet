// The quantities that are stored, and the units that they're typed and shown in.
//
// Everything is stored in metric units, with enough places that a whole number of feet or knots is
// exact. Conversion happens only on the way in from the keyboard and on the way out to the reader.

pub type Metres = Decimal(4)
pub type Celsius = Decimal(2)
pub type KmPerHour = Decimal(3)

// A climb is worked out from a height, and has enough places to be exact.
pub type MetresPerSecond = Decimal(7)

// These ranges are wider than any weather that gliders fly in. They're here to catch typing slips.
const min_height: Metres = -500
const max_height: Metres = 20_000
const min_temperature: Celsius = -100
const max_temperature: Celsius = 60
const max_speed: KmPerHour = 500

// Above sea level.
pub type Height = Metres where min_height <= it <= max_height
pub type Temperature = Celsius where min_temperature <= it <= max_temperature
pub type Speed = KmPerHour where 0 <= it <= max_speed

// The direction that the wind blows from, in degrees.
pub type Bearing = Int where 0 <= it <= 360

// Temperatures are typed and shown to one place.
type Degrees = Decimal(1)

// Climbs are shown to one place too.
type Tenths = Decimal(1)

pub table Units | height_symbol: Str | temperature_symbol: Str | speed_symbol: Str {
  metric        | "m"                | "°C"                    | "km/h"
  aviation      | "ft"               | "°C"                    | "kt"
  us            | "ft"               | "°F"                    | "kt"
}

pub table Units.next(self) -> Units {
  :metric   => :aviation
  :aviation => :us
  :us       => :metric
}

// The text that was typed isn't a value of its kind. `expected` says what would be.
pub data Unreadable { expected: Text }

// One metre or one foot.
fn Units.height_unit(self) -> Metres {
  if self is :metric { 1 } else { 0.3048 }
}

// One km/h or one knot.
fn Units.speed_unit(self) -> KmPerHour {
  if self is :metric { 1 } else { 1.852 }
}

// Rounds down, so that no forecast is shown higher than it is.
pub fn Units.whole_height(self, height: Height) -> Int {
  claim self is not :metric or result * 10_000 <= height.units < (result + 1) * 10_000
  claim self is :metric or result * 3048 <= height.units < (result + 1) * 3048

  height.units.floor_div(@height_unit().units)
}

fn Units.height_of(self, whole: Int) -> Height? {
  claim if result is some(height) { @whole_height(height) == whole }

  Height.of(Metres.units(try whole.checked_mul(@height_unit().units)))
}

fn Units.whole_speed(self, speed: Speed) -> Int { nearest(speed.units, @speed_unit().units) }

fn Units.speed_of(self, whole: Int) -> Speed? {
  claim if result is some(speed) { @whole_speed(speed) == whole }

  Speed.of(KmPerHour.units(try whole.checked_mul(@speed_unit().units)))
}

fn Units.degrees(self, temperature: Celsius) -> Degrees {
  hundredths = temperature.units
  Degrees.units(
    if self is :us { nearest(hundredths * 9, 50) + 320 } else { nearest(hundredths, 10) }
  )
}

// Fahrenheit is stored to the nearest 0.01 °C, which is close enough to be shown as it was typed.
fn Units.temperature_of(self, degrees: Degrees) -> Temperature? {
  claim if result is some(temperature) { @degrees(temperature) == degrees }

  if degrees < @degrees(min_temperature) or degrees > @degrees(max_temperature) { return none }
  tenths = degrees.units
  Temperature.of(
    Celsius.units(if self is :us { nearest((tenths - 320) * 50, 9) } else { tenths * 10 })
  )
}

// Divides, and rounds to the nearest whole number.
fn nearest(dividend: Int, divisor: Int) -> Int { (2 * dividend + divisor).floor_div(2 * divisor) }

pub fn Units.read_height(self, text: Str) -> Height {
  // It's the number that was typed, in metres or feet, and any that's in range is accepted.
  claim if parsed_int(text) is some(whole) and -5_000_000 <= @exact_height(whole) <= 200_000_000 {
    succeeds and result.units == @exact_height(whole)
  } else {
    fails
  }

  if text.to_int() is some(whole) and @height_of(whole) is some(height) { return height }
  low = min_height.units.ceil_div(@height_unit().units)
  fail Unreadable { expected: "a whole number from {low} to {@height_with_unit(max_height)}" }
}

// In tenths of a millimetre.
spec fn Units.exact_height(self, whole: Int) -> Int {
  whole * if self is :metric { 10_000 } else { 3048 }
}

pub fn Units.read_temperature(self, text: Str) -> Temperature {
  // Celsius is stored exactly, and Fahrenheit to within half of 0.01 °C.
  claim if succeeds {
    Degrees.read(text) is some(typed)
      and if self is :us {
        -4 <= result.units * 9 - (typed.units - 320) * 50 <= 4
      } else {
        result.units == typed.units * 10
      }
  }

  // It's accepted just if it's in range, and has nothing but digits, a sign and a point.
  claim succeeds
    == (Degrees.read(text) is some(typed)
      and (if self is :us { -148 <= typed <= 140 } else { -100 <= typed <= 60 })
      and every byte in text.bytes { byte is '0'..='9' | '+' | '-' | '.' })

  // Decimal would read a stray e as an exponent.
  is_plain = text.bytes.all(byte => byte.is_digit() or byte is '+' | '-' | '.')
  if is_plain
      and Degrees.read(text) is some(degrees)
      and @temperature_of(degrees) is some(temperature) {
    return temperature
  }

  range = "{@temperature_text(min_temperature)} to {@temperature_with_unit(max_temperature)}"
  fail Unreadable { expected: "a number from {range}, with one decimal at most" }
}

pub fn Units.read_speed(self, text: Str) -> Speed {
  claim if parsed_int(text) is some(whole) and 0 <= @exact_speed(whole) <= 500_000 {
    succeeds and result.units == @exact_speed(whole)
  } else {
    fails
  }

  if text.to_int() is some(whole) and @speed_of(whole) is some(speed) { return speed }
  high = max_speed.units / @speed_unit().units
  fail Unreadable { expected: "a whole number from 0 to {high} {@speed_symbol}" }
}

// In metres an hour.
spec fn Units.exact_speed(self, whole: Int) -> Int {
  whole * if self is :metric { 1000 } else { 1852 }
}

pub fn read_bearing(text: Str) -> Bearing {
  claim if parsed_int(text) is some(whole) and 0 <= whole <= 360 {
    succeeds and result == whole
  } else {
    fails
  }

  if text.to_int() is some(whole) and Bearing.of(whole) is some(bearing) { return bearing }
  fail Unreadable { expected: "a whole number from 0 to 360" }
}

pub fn Units.height_text(self, height: Height) -> Text { "{@whole_height(height)}" }

pub fn Units.height_with_unit(self, height: Height) -> Text {
  "{@height_text(height)} {@height_symbol}"
}

pub fn Units.temperature_text(self, temperature: Celsius) -> Text { @degrees(temperature).text() }

pub fn Units.temperature_with_unit(self, temperature: Celsius) -> Text {
  "{@temperature_text(temperature)} {@temperature_symbol}"
}

// A difference between two temperatures, which has no offset in Fahrenheit.
pub fn Units.difference_with_unit(self, difference: Celsius) -> Text {
  degrees = @degrees(difference) - @degrees(0)
  "{degrees.text().without_trailing_zeros()} {@temperature_symbol}"
}

pub fn Units.speed_text(self, speed: Speed) -> Text { "{@whole_speed(speed)}" }

pub fn Units.speed_with_unit(self, speed: Speed) -> Text { "{@speed_text(speed)} {@speed_symbol}" }

pub fn Units.climb_symbol(self) -> Str {
  if self is :metric { "m/s" } else { "kt" }
}

// Rounds down, so that no climb is shown better than it is. A knot is 1,852 m an hour, or 463/900
// m/s.
fn Units.climb_tenths(self, climb: MetresPerSecond) -> Int {
  claim self is not :metric or result * 1_000_000 <= climb.units < (result + 1) * 1_000_000
  claim self is :metric or result * 4_630_000 <= climb.units * 9 < (result + 1) * 4_630_000

  metres_an_hour = if self is :metric { 3600 } else { 1852 }
  (climb.units * 3600).floor_div(metres_an_hour * 1_000_000)
}

pub fn Units.climb_text(self, climb: MetresPerSecond) -> Text {
  Tenths.units(@climb_tenths(climb)).text()
}

pub fn bearing_text(bearing: Bearing) -> Text { bearing.zero_pad(3) }
