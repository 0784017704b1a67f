// Follows one bubble of warm air up from the ground, through the morning's readings.
import ./units { Celsius, Height, Metres, MetresPerSecond, Temperature }

// The bubble cools by 9.8 °C for each kilometre that it rises. To keep that exact, its warmth is
// counted in millionths of a Celsius unit, of which it loses 98 for each unit of Metres.
const warmth_scale = 1_000_000
const cooling_rate = 98

// Cloud forms 125 m up for each °C by which the ground is above its dew point.
const cloud_rise = 12_500

// A thermal gains 2 m/s for each kilometre of its depth, which is 2 units for each unit of Metres.
const climb_gain = 2
const max_climb: MetresPerSecond = 5

// What's lost with no cumulus to mark the core and draw on it.
const blue_loss: MetresPerSecond = 0.5

// The temperature that a bubble starts with. A cooler day can take it below any that's typed.
pub type StartTemperature = Celsius where -110 <= it <= 60

// Far more than the ranges of temperatures and heights can reach.
type Warmth = Int where -40_000_000_000 <= it <= 40_000_000_000

pub data Reading { height: Height, temperature: Temperature }

// The morning's air. The first reading is at the ground, and so is the dew point. Between two
// readings, the temperature changes evenly.
pub type Sounding {
  pub readonly readings: List<Reading>,
  pub readonly dew_point: Temperature,
  // Where the wind first passes its limit, which may be above the highest reading.
  pub readonly wind_cap: Height?,
}
  claim @readings.size >= 2 and is_ascending(@readings)

pub spec fn is_ascending(readings: [Reading]) -> Bool {
  every j in 0..readings.size {
    every i in 0..j { readings[i].height < readings[j].height }
  }
}

pub fn Sounding.new(
  take readings: List<Reading>,
  dew_point: Temperature,
  wind_cap: Height?,
) -> Sounding {
  proved require readings.size >= 2 and is_ascending(readings)

  Sounding { readings, dew_point, wind_cap }
}

pub fn Sounding.ground(self) -> Height { @readings[0].height }
pub fn Sounding.highest(self) -> Height { @readings[@readings.size - 1].height }

// The bubble's temperature once it has risen to this height, to the nearest 0.01 °C.
pub fn Sounding.bubble_at(self, start: StartTemperature, height: Height) -> Celsius {
  start - Celsius.units((height - @ground()).units * cooling_rate).div(warmth_scale, :half_even)
}

// A forecast height. It's `absent` if there's no such thing, as with the cloud base on a blue day,
// and `unknown` if the answer lies above the highest reading.
pub type Estimate = absent | at(Height) | unknown

pub type ClimbRate = MetresPerSecond where 0 <= it <= max_climb

// It's `absent` if there's no usable height, and otherwise `unknown` if the thermal's depth is.
pub type Climb = absent | at(ClimbRate) | unknown

// Puts climbs in order. One that's unknown may be better than any that's known.
pub table Climb.rank(self) -> Int {
  :absent   => -1
  :at(rate) => rate.units
  :unknown  => Int.max_value()
}

pub data Thermal { top: Estimate, cloud_base: Estimate, usable: Estimate, climb: Climb }

pub fn Sounding.thermal(self, start: StartTemperature, ceiling: Height?) -> Thermal {
  claim never panics

  // **Unknown above the readings.**
  claim result.is_within(@highest())

  // **Clear of cloud, airspace and strong wind.**
  claim result.is_safe(ceiling, @highest()) and result.is_safe(@wind_cap, @highest())

  // The usable height is in rising air, and below any cloud that could form.
  claim result.top == @top(start)
  claim if result.usable is :at(usable) {
    result.top is not :absent
      and (if result.top is :at(top) { usable <= top })
      and (usable - @ground()).units <= (start - @dew_point).units * 12_500
  }

  // **Lift is never hidden.** There's none only if the bubble can't leave the ground, or if cloud,
  // airspace or the wind cap reaches the ground.
  claim (result.usable is :absent)
    == (result.top is :absent
      or result.top == :at(@ground())
      or start <= @dew_point
      or (ceiling is some(limit) and limit <= @ground())
      or (@wind_cap is some(cap) and cap <= @ground()))

  // Cloud forms where the bubble has cooled to its dew point, if it gets that high.
  claim match result.cloud_base {
    :absent => result.top is :absent or (result.top is :at(top) and top.units < @dew_height(start))
    :at(base) => base.units == @dew_height(start) and result.cloud_base.is_at_most(result.top)
    :unknown => result.top is :unknown and @highest().units < @dew_height(start)
  }

  // The usable height is no lower than it has to be.
  claim if result.usable is :at(usable) {
    result.top == :at(usable)
      or result.cloud_base == :at(usable)
      or ceiling == some(usable)
      or @wind_cap == some(usable)
  }

  // **No climb without a usable height.**
  claim (result.climb is :absent) == (result.usable is :absent)

  top = @top(start)
  cloud_base = @cloud_base(start, top)
  usable = @usable(top, cloud_base, @lid(ceiling))

  // Airspace doesn't weaken a thermal, so its depth leaves out the ceiling.
  reach = @usable(top, cloud_base, @wind_cap)
  climb = if usable is :absent { :absent } else { @climb(reach, cloud_base) }
  Thermal { top, cloud_base, usable, climb }
}

// The climb in a thermal that reaches this height. It's under cumulus if that's the cloud base.
fn Sounding.climb(self, reach: Estimate, cloud_base: Estimate) -> Climb {
  match reach {
    :absent => :absent
    :at(height) => {
      rising = MetresPerSecond.units((height - @ground()).units * climb_gain)
      loss: MetresPerSecond = if reach == cloud_base { 0 } else { blue_loss }
      :at((rising - loss).clamp(0, max_climb))
    }
    :unknown => :unknown
  }
}

// The lower of the ceiling and the wind cap.
pub fn Sounding.lid(self, ceiling: Height?) -> Height? {
  cap = @wind_cap else return ceiling
  min(cap, ceiling else cap)
}

fn Sounding.usable(self, top: Estimate, cloud_base: Estimate, lid: Height?) -> Estimate {
  limit = lower(top, if cloud_base is :absent { :unknown } else { cloud_base })
  usable = if lid is some(height) { lower(limit, @estimate(height)) } else { limit }
  if usable is :at(height) and height <= @ground() { :absent } else { usable }
}

pub type Limit = airspace | wind | cloud | top

// What holds the usable height down, if it's known. A tie goes to the first. Where there's no
// usable height, the wind is named if there would be one without it.
pub fn Sounding.limit(self, thermal: Thermal, ceiling: Height?) -> Limit? {
  match thermal.usable {
    :at(usable) if ceiling == usable => :airspace
    :at(usable) if @wind_cap == usable => :wind
    :at(usable) if thermal.cloud_base == :at(usable) => :cloud
    :at(_) => :top
    :absent if @usable(thermal.top, thermal.cloud_base, ceiling) is not :absent => :wind
    :absent | :unknown => none
  }
}

// Where the bubble has cooled to the ground's dew point, in tenths of a millimetre. That's 125 m up
// for each degree.
spec fn Sounding.dew_height(self, start: StartTemperature) -> Int {
  @readings[0].height.units + 12_500 * max(start.units - @dew_point.units, 0)
}

// No height is given above `highest`.
pub spec fn Thermal.is_within(self, highest: Height) -> Bool {
  (if @top is :at(height) { height <= highest })
    and (if @cloud_base is :at(height) { height <= highest })
    and (if @usable is :at(height) { height <= highest })
}

// The usable height is at or below the cloud base and the lid. An unknown one stands for more than
// `highest`, so the top, the cloud base and the lid all have to be above that.
pub spec fn Thermal.is_safe(self, lid: Height?, highest: Height) -> Bool {
  match @usable {
    :absent => true
    :at(usable) => (if @cloud_base is :at(base) { usable <= base })
      and (if lid is some(limit) { usable <= limit })
    :unknown =>
      @top is :unknown and @cloud_base is :unknown and (if lid is some(limit) { highest < limit })
  }
}

// Returns the first height at which the bubble is no warmer than the air around it.
fn Sounding.top(self, start: StartTemperature) -> Estimate {
  claim (result is :absent) == (start <= @readings[0].temperature)
  claim (result is :unknown) == every reading in @readings { @is_warmer_at(start, reading) }

  // **Only through cooler air.**
  claim if result is :at(top) {
    @ground() <= top <= @highest() and every reading in @readings {
      if reading.height < top { @is_warmer_at(start, reading) }
    }
  }

  // That holds between the readings too, at every height below the top.
  claim every layer in 1..@readings.size {
    every height: Height {
      if @spans(layer, height.units) and not result.is_at_most(:at(height)) {
        @is_warmer_within(start, layer, height.units)
      }
    }
  } by {
    warmer_below_the_stop(self, start, layer, height)
  }

  // **As high as it can.** A tenth of a millimetre further up, or at the reading that it has
  // reached, it's no warmer than the air.
  claim if result is :at(top) {
    any layer in 1..@readings.size {
      @spans(layer, top.units)
        and not @is_warmer_within(start, layer, min(top.units + 1, @readings[layer].height.units))
    }
  }

  stop = @first_barrier(start) else return :unknown
  if stop == 0 { return :absent }
  (below, above) = (@readings[stop - 1], @readings[stop])
  :at(crossing(below.height, @warmth(start, below), above.height, @warmth(start, above)))
}

// Returns the position of the lowest reading that's at least as warm as the bubble would be there.
fn Sounding.first_barrier(self, start: StartTemperature) -> Size? {
  @readings.find_where(reading => @warmth(start, reading) <= 0)
}

// The same test as `warmth`, in the spec's words: at 9.8 °C a kilometre, the bubble has lost less
// than its lead over this reading.
spec fn Sounding.is_warmer_at(self, start: StartTemperature, reading: Reading) -> Bool {
  // Hundredths of a degree are compared with tenths of a millimetre.
  980 * (reading.height.units - @readings[0].height.units)
    < 10_000_000 * (start.units - reading.temperature.units)
}

// Whether the height is between the reading at `layer` and the one below it.
spec fn Sounding.spans(self, layer: Int, height: Int) -> Bool {
  @readings[layer - 1].height.units <= height <= @readings[layer].height.units
}

// The same test for any height that the layer spans, where the air's temperature is a mix of the
// two readings'. Both sides are multiplied by the layer's depth, to keep that exact.
spec fn Sounding.is_warmer_within(self, start: StartTemperature, layer: Int, height: Int) -> Bool {
  (below, above) = (@readings[layer - 1], @readings[layer])
  (low, high) = (below.height.units, above.height.units)
  air = below.temperature.units * (high - height) + above.temperature.units * (height - low)
  980 * (height - @readings[0].height.units) * (high - low)
    < 10_000_000 * (start.units * (high - low) - air)
}

// How much warmer than this reading the bubble would be at its height.
fn Sounding.warmth(self, start: StartTemperature, reading: Reading) -> Warmth {
  (start - reading.temperature).units * warmth_scale
    - (reading.height - @ground()).units * cooling_rate
}

// Returns where a warmth that changes evenly between two heights runs out, rounded down.
fn crossing(low: Height, low_warmth: Warmth, high: Height, high_warmth: Warmth) -> Height {
  require low < high and high_warmth <= 0 < low_warmth
  claim low <= result <= high
  claim low_warmth * (high - result).units + high_warmth * (result - low).units >= 0
  claim low_warmth * ((high - result).units - 1) + high_warmth * ((result - low).units + 1) < 0

  low + Metres.units((high - low).units * low_warmth / (low_warmth - high_warmth))
}

// Cloud forms only if the bubble gets high enough to cool to its dew point.
fn Sounding.cloud_base(self, start: StartTemperature, top: Estimate) -> Estimate {
  base = @ground() + Metres.units(max((start - @dew_point).units, 0) * cloud_rise)
  match top {
    :absent => :absent
    :at(height) => if base <= height { :at(base) } else { :absent }
    :unknown => @estimate(base)
  }
}

fn Sounding.estimate(self, height: Metres) -> Estimate {
  if height <= @highest() { :at(height) } else { :unknown }
}

table lower(first: Estimate, second: Estimate) -> Estimate {
  :absent  | _        => :absent
  _        | :absent  => :absent
  :at(a)   | :at(b)   => :at(min(a, b))
  :unknown | _        => second
  _        | :unknown => first
}

// The bubble's lead changes evenly through a layer. So it lasts all the way if it's there at both
// ends, and otherwise as far as the crossing.
proof fn warmer_below_the_stop(
  sounding: Sounding,
  start: StartTemperature,
  layer: Int,
  height: Height,
) {
  require 1 <= layer < sounding.readings.size

  spec below = sounding.readings[layer - 1]
  spec above = sounding.readings[layer]
  spec low_warmth = sounding.warmth(start, below)
  spec high_warmth = sounding.warmth(start, above)
  claim if sounding.spans(layer, height.units)
      and low_warmth > 0
      and (high_warmth > 0
        or height < crossing(below.height, low_warmth, above.height, high_warmth)) {
    sounding.is_warmer_within(start, layer, height.units)
  }
}

// **The climb follows from the usable height with no ceiling,** so airspace doesn't weaken it.
pub proof fn climb_follows_depth(sounding: Sounding, start: StartTemperature, ceiling: Height?) {
  claim sounding.thermal(start, ceiling)
    .climbs_as_if(sounding.thermal(start, none).usable, sounding.ground())
}

// The climb is 2 m/s for each kilometre up to `reach`, less 0.5 m/s unless that's the cloud base,
// and from 0 to 5 m/s. Heights and climbs both count ten million units to a kilometre or a metre a
// second.
pub spec fn Thermal.climbs_as_if(self, reach: Estimate, ground: Height) -> Bool {
  match @climb {
    :absent => @usable is :absent
    :at(rate) => @usable is not :absent
      and reach is :at(height)
      and rate.units
        == if @cloud_base == :at(height) {
          min(2 * (height.units - ground.units), 50_000_000)
        } else {
          blue_climb(height, ground)
        }
    :unknown => @usable is not :absent and reach is :unknown
  }
}

// The climb is no worse than in the blue, nor more than 0.5 m/s better, and is only better if
// `reach` is the cloud base.
pub spec fn Thermal.gains_fairly(self, reach: Estimate, ground: Height) -> Bool {
  match @climb {
    :absent => @usable is :absent
    :at(rate) => reach is :at(height)
      and 0 <= rate.units - blue_climb(height, ground) <= 5_000_000
      and (@cloud_base == reach or rate.units == blue_climb(height, ground))
    :unknown => reach is :unknown
  }
}

spec fn blue_climb(reach: Height, ground: Height) -> Int {
  min(max(2 * (reach.units - ground.units) - 5_000_000, 0), 50_000_000)
}

// **A cooler day is no higher.** An unknown height is above every known one.
pub proof fn cooler_is_no_higher(
  sounding: Sounding,
  cooler: StartTemperature,
  warmer: StartTemperature,
  ceiling: Height?,
) {
  require cooler <= warmer
  claim sounding.thermal(cooler, ceiling).usable
    .is_at_most(sounding.thermal(warmer, ceiling).usable)

  cooler_top_is_no_higher(sounding, cooler, warmer)
}

pub proof fn cooler_top_is_no_higher(
  sounding: Sounding,
  cooler: StartTemperature,
  warmer: StartTemperature,
) {
  require cooler <= warmer
  claim sounding.top(cooler).is_at_most(sounding.top(warmer))

  if sounding.first_barrier(cooler) is some(stop)
      and sounding.first_barrier(warmer) is some(later) {
    // The warmer bubble is stopped by the same reading or a higher one.
    prove stop <= later
    if stop > 0 {
      (below, above) = (sounding.readings[stop - 1], sounding.readings[stop])
      if stop == later {
        crossing_rises(
          below.height,
          sounding.warmth(cooler, below),
          sounding.warmth(warmer, below),
          above.height,
          sounding.warmth(cooler, above),
          sounding.warmth(warmer, above),
        )
      }
    }
  }
}

proof fn crossing_rises(
  low: Height,
  low_warmth: Warmth,
  more_low_warmth: Warmth,
  high: Height,
  high_warmth: Warmth,
  more_high_warmth: Warmth,
) {
  require low < high and more_high_warmth <= 0 < low_warmth <= more_low_warmth
  require more_low_warmth - low_warmth == more_high_warmth - high_warmth
  claim crossing(low, low_warmth, high, high_warmth)
    <= crossing(low, more_low_warmth, high, more_high_warmth)
}

pub spec fn Estimate.is_at_most(self, other: Estimate) -> Bool {
  self is :absent or other is :unknown or (self is :at(a) and other is :at(b) and a <= b)
}

pub spec fn Climb.is_at_most(self, other: Climb) -> Bool {
  self is :absent or other is :unknown or (self is :at(a) and other is :at(b) and a <= b)
}
