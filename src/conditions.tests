const limits = Limits { max_humidity: 70, min_cooling: 5 }
const noon = MonotonicTime.distant_past() + 12h

fn air(temperature: Celsius, humidity: Percent, expires: MonotonicTime = noon + 1m) -> Air {
  Air { temperature, humidity, expires }
}

fn grain(temperature: Celsius, expires: MonotonicTime = noon + 1m) -> Grain {
  Grain { temperature, expires }
}

test "air that's exactly at both limits qualifies" {
  expect limits.objection(air(10, 70), grain(15), noon) is none
  expect limits.objection(air(10, 70.01), grain(15), noon) == :too_humid
  expect limits.objection(air(10.01, 70), grain(15), noon) == :too_warm
}

test "temperatures below freezing are compared like any others" {
  expect limits.objection(air(-12, 50), grain(-7), noon) is none
  expect limits.objection(air(-7, 50), grain(-12), noon) == :too_warm
  expect limits.objection(air(-100, 0), grain(100), noon) is none
}

test "a reading is no good from the moment that it expires" {
  expect limits.objection(air(5, 50, noon + 1us), grain(20, noon + 1us), noon) is none
  expect limits.objection(air(5, 50, noon), grain(20), noon) == :stale_weather
  expect limits.objection(air(5, 50), grain(20, noon), noon) == :stale_grain
}

test "both readings are needed" {
  expect limits.objection(none, grain(20), noon) == :no_weather
  expect limits.objection(air(5, 50), none, noon) == :no_grain
}
