// Decides whether a fan may blow the outside air through a bin.

pub type Quantity = Decimal(2)

// A value outside these ranges can only come from a broken sensor or a typing mistake.
pub type Celsius = Quantity where -100 <= it <= 100
pub type Percent = Quantity where 0 <= it <= 100
pub type Cooling = Quantity where 0 < it <= 200

// Times are by `uptime.now`, so setting the date can't make a reading fresh again.
pub data Air { temperature: Celsius, humidity: Percent, expires: MonotonicTime }
pub data Grain { temperature: Celsius, expires: MonotonicTime }

// A bin's own limits. The frost limit, `min_air`, is the whole farm's, so it's passed beside them.
pub data Limits { max_humidity: Percent, min_cooling: Cooling }

// Why a fan shouldn't run.
pub table Objection | message: LogLine {
  unplanned         | "it isn't in the plan"
  kept_off          | "its mode is off"
  manual            | "its mode is manual"
  cooled            | "it has reached its target"
  no_weather        | "there's no weather reading"
  stale_weather     | "the weather reading has expired"
  no_grain          | "there's no grain reading"
  stale_grain       | "the grain reading has expired"
  too_humid         | "the air is too humid"
  too_warm          | "the air isn't cool enough"
  too_cold          | "the air is too cold"
}

// The rule in the farmer's words, for claims.
pub spec fn qualifies(
  limits: Limits,
  min_air: Celsius?,
  outside: Air?,
  inside: Grain?,
  now: MonotonicTime,
) -> Bool {
  outside is some(air)
    and inside is some(grain)
    and now < air.expires
    and now < grain.expires
    and air.humidity <= limits.max_humidity
    and air.temperature + limits.min_cooling <= grain.temperature
    and if min_air is some(coldest) { air.temperature >= coldest }
}

// Returns none if the readings allow the fan to run.
pub fn Limits.objection(
  self,
  min_air: Celsius?,
  outside: Air?,
  inside: Grain?,
  now: MonotonicTime,
) -> Objection? {
  claim (result is none) == qualifies(self, min_air, outside, inside, now)

  // Whatever the limits are, a fan is never approved that would warm the grain.
  claim if result is none {
    outside is some(air) and inside is some(grain) and air.temperature < grain.temperature
  }

  air = outside else return :no_weather
  if now >= air.expires { return :stale_weather }
  grain = inside else return :no_grain
  if now >= grain.expires { return :stale_grain }
  if air.humidity > @max_humidity { return :too_humid }
  if grain.temperature - air.temperature < @min_cooling { return :too_warm }
  if min_air is some(coldest) and air.temperature < coldest { return :too_cold }
  none
}
