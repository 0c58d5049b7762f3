import time
import unix

with unix.Process = unix.FakeProcess.new()

fn service() -> BinService { at("https://bins.example", 5s, max_age: 10m) }

fn listing(bins: Str) -> Text { "\{\"clock\":\"2001-01-01T00:00:00Z\",\"bins\":{bins}\}" }

fn poll_answered_by(bins: Str) -> Report {
  with Http = web.FakeHttp { replies: [web.reply(200, listing(bins))] } { service().poll() }
}

test "a broken sensor only costs its own bin a reading" {
  asked = uptime.now()
  broken = each(
    `"temperature":null,"age_seconds":null`,
    `"temperature":-127,"age_seconds":0`,
    `"temperature":20,"age_seconds":-1`,
    `"temperature":20`,
    `"temperature":"ERR","age_seconds":0`,
    `"temperature":"NaN","age_seconds":0`,
    `"temperature":NaN,"age_seconds":0`,
    `"temperature":1e999,"age_seconds":0`,
    `"temperature":[20],"age_seconds":0`,
    `"temperature":20,"age_seconds":1.5`,
    `"temperature":20,"age_seconds":"0"`,
    `"temperature":20,"age_seconds":99999999999999999999`,
  )
  report = poll_answered_by(
    `{"north":{"temperature":18.5,"age_seconds":60,"fan_on":false},"south":{`
      + broken
      + `,"fan_on":true}}`
  )
  expect report.bins["north"]
    == BinStatus { grain: Grain { temperature: 18.5, expires: asked + 9m }, is_fan_on: false }
  expect report.bins["south"] == BinStatus { grain: none, is_fan_on: true }
}

test "any other answer that isn't JSON fails as a whole" {
  bins = each(
    `{"south":{"temperature":nano}}`,
    `{"south":{"temperature":infinit}}`,
    `{"south":{"temperature":--inf}}`,
    `{"south":{"temperature":- inf}}`,
    `{"south":{"temperature":1nan}}`,
    `{"south":{"temperature":nan(ind)}}`,
    `{"south":{"temperature":-null}}`,
    `{"south":{nan:20}}`,
    `{nan:{}}`,
    `{"south":"\`,
    `{},"load":nan`,
    `{},"power":{"bins":{"volts":inf}}`,
  )
  expect poll_answered_by(bins) fails json.Error { .. }
}

test "a sensor that sends stray bytes only costs its own bin a reading" {
  body = listing(
    `{"north":{"temperature":18.5,"age_seconds":60.0,"fan_on":false},`
      + `"south":{"temperature":"?","age_seconds":0,"fan_on":true}}`
  )
  response = web.Response { status: 200, body: body.bytes.replace("?", [0xff]) }
  report = with Http = web.FakeHttp { replies: [:response(response)] } { service().poll() }
  expect report.bins["north"].grain?.temperature == 18.5
  expect report.bins["south"] == BinStatus { grain: none, is_fan_on: true }
}

test "a poll that's tried again doesn't make its readings any younger" {
  asked = uptime.now()
  body = listing(`{"north":{"temperature":18.5,"age_seconds":60,"fan_on":false}}`)
  with Http = web.FakeHttp { replies: [web.reply(503), web.reply(200, body)] } {
    report = service().poll()
    expect report.bins["north"].grain?.expires == asked + 9m
    expect report.clock.asked == asked and report.clock.received == uptime.now()
    expect report.clock.received > asked
  }
}

test "an entry that doesn't say plainly whether its fan is on only spoils its own bin" {
  south = each(
    `{"temperature":20,"age_seconds":0,"fan_on":null}`,
    `{"temperature":20,"age_seconds":0,"fan_on":"off"}`,
    `{"temperature":20,"age_seconds":0,"fan_on":0}`,
    `{"fan_on":true,"fan_on":false}`,
    `{"fan_on":true},"south":{"fan_on":false}`,
    `{}`,
    `null`,
    `"ERR"`,
  )
  report = poll_answered_by(
    `{"south":` + south + `,"north":{"temperature":18.5,"age_seconds":60,"fan_on":false}}`
  )
  expect report.bins["north"].grain?.temperature == 18.5 and report.bins["north"].is_fan_on == false
  expect report.bins["south"] == BinStatus { grain: none, is_fan_on: none }
}

test "a report is refused if it has no clock or no bins, or is cut short" {
  body = each(
    `{"bins":{}}`,
    `{"clock":"noon","bins":{}}`,
    `{"clock":"2001-01-01T00:00:00Z","bins":null}`,
    `{"clock":"2001-01-01T00:00:00Z","bins":{"north":{"fan_on":false}`,
  )
  with Http = web.FakeHttp { replies: [web.reply(200, body)] } {
    expect service().poll() fails json.Error { .. }
  }
}

fn start_north() -> Reply {
  now = uptime.now()
  shown = time.parse("2001-01-01T00:00:00Z") else panic("that's a time")
  order = Order { bin: "north", action: :start, issued: now, deadline: now + 5s }
  service().send(order, ServiceClock { shown, asked: now - 22s, received: now - 20s })
}

test "an order's deadline is given by the service's clock" {
  var http = web.FakeHttp { replies: [web.reply(204)] }
  with Http = edit http { expect start_north() == :switched }
  expect http.sent[0].body == `{"bin":"north","on":true,"before":"2001-01-01T00:00:25.000Z"}`.bytes
}

test "a 404 says that there's no such bin, whatever its body is" {
  replies: List<web.SendResult> = [web.reply(404, each("", "<html>", `{"code":"500"}`))]
  with Http = web.FakeHttp { replies } { expect start_north() == :no_such_bin }
}

test "an order that isn't confirmed fails, and isn't sent again" {
  reply = each(
    web.reply(202),
    web.reply(409),
    web.reply(410),
    web.reply(429),
    web.reply(503),
    web.reply(504),
  )
  var http = web.FakeHttp { replies: [reply, web.reply(204)] }
  with Http = edit http { expect start_north() fails error.Error { .. } }
  expect http.sent.size == 1
}

test "so does one that the worker gives up on, in a way of its own" {
  reply = each(web.SendResult.timed_out, :not_sent(:timed_out), :canceled(none))
  var http = web.FakeHttp { replies: [reply, web.reply(204)] }
  with Http = edit http { expect start_north() fails NoAnswer { .. } }
  expect http.sent.size == 1
}

test "any status shows that the service is answering, and it's only asked once" {
  (reply, is_answering) =
    each((web.reply(200), true), (web.reply(503), true), (web.SendResult.timed_out, false))
  var http = web.FakeHttp { replies: [reply, web.reply(200)] }
  with Http = edit http { expect service().is_answering() == is_answering }
  expect http.sent.size == 1
}
