import unix

with unix.Process = unix.FakeProcess.new()

fn poll_answered_by(replies: List<web.SendResult>) -> Air {
  with Http = web.FakeHttp { replies } { at("https://weather.example", 5s, max_age: 10m).poll() }
}

fn reading(temperature: Str = "4.5", humidity: Str = "62", age: Str = "0") -> web.SendResult {
  web.reply(200, "\{\"temperature\":{temperature},\"humidity\":{humidity},\"age_seconds\":{age}\}")
}

test "a reading is rounded to hundredths, and expires by its age" {
  asked = uptime.now()
  expect poll_answered_by([reading(temperature: "-3.2999999", age: "60")])
    == Air { temperature: -3.3, humidity: 62, expires: asked + 9m }
}

test "a poll is tried three times, and that doesn't make its reading any younger" {
  asked = uptime.now()
  expect poll_answered_by([:timed_out, web.reply(500), reading()]).expires == asked + 10m
  expect poll_answered_by([
    :timed_out,
    web.reply(500),
    web.reply(503),
    reading(),
  ]) fails error.Error { .. }
}

test "a reading of the greatest age has long expired" {
  expect poll_answered_by([reading(age: "{Int.max_value()}")]).expires < uptime.now()
}

test "an impossible reading is refused" {
  reply = each(
    reading(temperature: "-127"),
    reading(temperature: "1e300"),
    reading(humidity: "-1"),
    reading(humidity: "100.5"),
    reading(humidity: "null"),
    reading(age: "-1"),
    web.reply(200, "<html>"),
  )
  expect poll_answered_by([reply]) fails error.Error { .. }
}
