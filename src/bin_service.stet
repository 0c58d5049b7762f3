// The service that reports bin temperatures and switches fans. README.md has its API.
import error
import json { Json }
import settings
import web
import ./conditions { Celsius, Grain }
import ./listing_json
import ./messages { BinStatus, Order, Report }
import ./polling
import ./service_clock { ServiceClock }
import ./uptime

pub type BinService { api: web.Client, max_age: Duration }

pub fn at(url: Url, timeout: Duration, max_age: Duration) -> BinService {
  var api = polling.client(url, timeout)
  if settings.has("BINS_TOKEN") { api.auth = web.bearer_from_env("BINS_TOKEN", url) }
  BinService { api, max_age }
}

// The two parts of a bin's entry. Each is read by itself, so a broken sensor only costs its own bin
// a reading.
data Sensor is Json { temperature: F64, age_seconds: Int }
data FanState is Json { fan_on: Bool }

fn Sensor.grain(self, asked: MonotonicTime, max_age: Duration) -> Grain? {
  claim if result is some(grain) {
    grain.temperature == polling.quantity(@temperature)
      and polling.lasts_until(grain.expires, asked, @age_seconds, max_age)
  }

  Grain {
    temperature: try Celsius.of(try polling.quantity(@temperature)),
    expires: try polling.expiry(asked, @age_seconds, max_age),
  }
}

// A fan that can't be watched isn't run, so its bin is given no reading.
const unreadable = BinStatus { grain: none, is_fan_on: none }

fn read_bin(entry: json.Node, asked: MonotonicTime, max_age: Duration) -> BinStatus {
  is_fan_on = entry.decode<FanState>().fan_on catch _ { return unreadable }
  sensor = entry.decode<Sensor>() catch _ { return BinStatus { grain: none, is_fan_on } }
  BinStatus { grain: sensor.grain(asked, max_age), is_fan_on }
}

// Asks for every bin's reading and fan. Fails if the answer as a whole is no use.
pub fn BinService.poll(self) -> Report {
  asked = uptime.now()
  response = @api.request("/bins", polling.request())
  received = uptime.now()
  listing = listing_json.parse(response)

  var bins = Map<Text, BinStatus>()
  for entry in listing.at("bins").entries() {
    is_repeat = bins.has(entry.name)
    bins[entry.name] = if is_repeat { unreadable } else { read_bin(entry.value, asked, @max_age) }
  }

  shown = listing.at("clock").decode<Moment>()
  Report { bins, clock: ServiceClock { shown, asked, received } }
}

// Whether the service gets to a call within the timeout. Any status will do.
pub fn BinService.is_answering(self) -> Bool {
  @api.send("/bins", web.Request { status_only: true }).status() is not none
}

data Switch is Json { bin: Text, on: Bool, before: Moment }

pub type Reply = switched | no_such_bin

// The worker gave up on an order, so the service may still be busy with it.
pub data NoAnswer { why: LogLine }

pub NoAnswer is Shown {
  fn text(self) -> LogLine { @why }
}

// Sends an order once. If this fails, the order may have been carried out, or may yet be until its
// deadline.
pub fn BinService.send(self, order: Order, clock: ServiceClock) -> Reply {
  // Either reply is the service's own word.
  claim if succeeds {
    last web.Client.send returned answer
      and if result is :switched {
        answer.status() is some(200 | 204)
      } else {
        answer.status() == 404
      }
  }

  // What's sent reads back as this order, and runs out no later.
  claim before web.Client.send(_, _, call) {
    call.body is :json(body)
      and json.try_decode<Switch>(body) is some(switch)
      and switch.bin == order.bin
      and switch.on == (order.action == :start)
      and switch.before <= clock.reached_by(order.deadline)
  }

  switch = Switch {
    bin: order.bin,
    on: order.action is :start,
    before: clock.reached_by(order.deadline),
  }

  call = web.Request {
    method: "POST",
    body: :json(json.encode(switch)),
    effect: :once,
    status_only: true,
  }

  answer = @api.send("/switch", call)
  if answer.status() == 404 { return :no_such_bin }
  did_give_up = answer is :timed_out | :not_sent(:timed_out) | :canceled(_)
  response = answer.require_success(call) catch e {
    if did_give_up { fail NoAnswer { why: "{e}" } }
    fail e
  }

  // Another kind of success, such as 202 Accepted, doesn't say that the fan has been switched.
  if response.status is not 200 | 204 { fail error.other("it answered {response.status}") }
  :switched
}
