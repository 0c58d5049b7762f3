import unix

with unix.Process = unix.FakeProcess.new()

fn reading_from(replies: List<web.SendResult>) -> Reading {
  with Http = web.FakeHttp { replies } { at("https://weather.example", 5s, max_age: 10m).poll() }
}

fn poll_answered_by(replies: List<web.SendResult>) -> Air {
  :usable(air) = reading_from(replies) else panic("the reading is broken")
  air
}

fn reading(temperature: Str = "4.5", humidity: Str = "62", age: Str = "0") -> web.SendResult {
  web.reply(200, "\{\"temperature\":{temperature},\"humidity\":{humidity},\"age_seconds\":{age}\}")
}

test "a reading is rounded to hundredths, and expires by its age" {
  asked = uptime.now()
  expect poll_answered_by([reading(temperature: "-3.2999999", age: "60")])
    == Air { temperature: -3.3, humidity: 62, expires: asked + 9m }
}

test "a poll is tried three times, and that doesn't make its reading any younger" {
  asked = uptime.now()
  expect poll_answered_by([:timed_out, web.reply(500), reading()]).expires == asked + 10m
  expect poll_answered_by([
    :timed_out,
    web.reply(500),
    web.reply(503),
    reading(),
  ]) fails error.Error { .. }
}

test "a reading of the greatest age has long expired" {
  expect poll_answered_by([reading(age: "{Int.max_value()}")]).expires < uptime.now()
}

test "an impossible reading is broken" {
  reply = each(
    reading(temperature: "-127"),
    reading(temperature: "1e300"),
    reading(humidity: "-1"),
    reading(humidity: "100.5"),
    reading(humidity: "null"),
    reading(age: "-1"),
    web.reply(200, "<html>"),
    web.reply(200, `{"temperature":4.5,`),
    web.reply(200, ""),
    web.reply(204, ""),
    web.SendResult.too_large(200, :body),
    web.SendResult.truncated(200, :bad_gzip),
  )
  expect reading_from([reply, reply, reply]) is :broken(_)
}

// An answer that gives no length, and ends when the connection closes.
fn unframed(body: Str) -> web.SendResult {
  :response(web.Response {
    status: 200,
    body: copy body.bytes,
    maybe_truncated: true,
    may_have_dropped: true,
  })
}

test "an error status or a part of an answer is no reading at all" {
  reply = each(
    web.reply(404, "<html>"),
    web.SendResult.too_large(500, :body),
    web.SendResult.truncated(200, :ended_early),
    web.SendResult.truncated(200, :timed_out),
  )
  expect reading_from([reply, reply, reply]) fails error.Error { .. }
}

test "an answer with no length is whole unless its JSON breaks off" {
  whole = `{"temperature": -4.5, "humidity": 62, "age_seconds": 0}`
  expect reading_from([unframed(whole)]) is :usable(_)
  for size in 1..whole.size {
    expect reading_from([unframed(whole.first_bytes(size))]) fails error.Error { .. }
  }

  for body in [
    "",
    "<html>",
    "no data",
    "null",
    "503",
    "\{ \}\n",
    `{"humidity": NaN}`,
    `{"humidity": null}`,
    `{} x`,
  ] {
    expect reading_from([unframed(body)]) is :broken(_)
  }
}
