const limits = Limits { max_humidity: 70, min_cooling: 5 }
const noon = MonotonicTime.distant_past() + 12h

fn air(temperature: Celsius, humidity: Percent, expires: MonotonicTime = noon + 1m) -> Air {
  Air { temperature, humidity, expires }
}

fn grain(temperature: Celsius, expires: MonotonicTime = noon + 1m) -> Grain {
  Grain { temperature, expires }
}

fn objection(outside: Air?, inside: Grain?, min_air: Celsius? = none) -> Objection? {
  limits.objection(min_air, outside, inside, noon)
}

test "air that's exactly at both limits qualifies" {
  expect objection(air(10, 70), grain(15)) is none
  expect objection(air(10, 70.01), grain(15)) == :too_humid
  expect objection(air(10.01, 70), grain(15)) == :too_warm
}

test "temperatures below freezing are compared like any others" {
  expect objection(air(-12, 50), grain(-7)) is none
  expect objection(air(-7, 50), grain(-12)) == :too_warm
  expect objection(air(-100, 0), grain(100)) is none
}

test "air that's below the frost limit is too cold, if nothing else is wrong" {
  expect objection(air(-2, 50), grain(20), min_air: -2) is none
  expect objection(air(-2.01, 50), grain(20), min_air: -2) == :too_cold
  expect objection(air(-2.01, 90), grain(20), min_air: -2) == :too_humid
  expect objection(air(-2.01, 50), grain(0), min_air: -2) == :too_warm
}

test "a reading is no good from the moment that it expires" {
  expect objection(air(5, 50, noon + 1us), grain(20, noon + 1us)) is none
  expect objection(air(5, 50, noon), grain(20)) == :stale_weather
  expect objection(air(5, 50), grain(20, noon)) == :stale_grain
}

test "both readings are needed" {
  expect objection(none, grain(20)) == :no_weather
  expect objection(air(5, 50), none) == :no_grain
}
