// The service that reports bin temperatures and switches fans. README.md has its API.
import error
import json { Json }
import settings
import web
import ./conditions { Celsius, Grain }
import ./controller { BinStatus, Order, Report }
import ./polling
import ./service_clock { ServiceClock }

pub type BinService { api: web.Client, max_age: Duration }

pub fn at(url: Url, timeout: Duration, max_age: Duration) -> BinService {
  var api = polling.client(url, timeout)
  if settings.has("BINS_TOKEN") { api.auth = web.bearer_from_env("BINS_TOKEN", url) }
  BinService { api, max_age }
}

data Listing is Json { clock: Moment, bins: Map<Text, ListedBin> }
data ListedBin is Json { temperature: F64?, age_seconds: Int?, fan_on: Bool }

// A broken sensor leaves its own bin without a reading, and doesn't spoil the rest of the report.
fn ListedBin.grain(self, asked: MonotonicTime, max_age: Duration) -> Grain? {
  claim if result is some(grain) {
    @temperature is some(number)
      and grain.temperature == polling.quantity(number)
      and @age_seconds is some(age)
      and polling.lasts_until(grain.expires, asked, age, max_age)
  }

  Grain {
    temperature: try Celsius.of(try polling.quantity(try @temperature)),
    expires: try polling.expiry(asked, try @age_seconds, max_age),
  }
}

pub fn BinService.poll(self) -> Report {
  asked = Clock.monotonic()
  listing = @api.get_json<Listing>("/bins")
  clock = ServiceClock { shown: listing.clock, asked, received: Clock.monotonic() }

  var bins = Map<Text, BinStatus>()
  for id, bin in listing.bins {
    bins[id] = BinStatus { grain: bin.grain(asked, @max_age), is_fan_on: bin.fan_on }
  }

  Report { bins, clock }
}

data Switch is Json { bin: Text, on: Bool, before: Moment }

// Sends an order once. If this fails, the order may have been carried out, or may yet be until its
// deadline.
pub fn BinService.send(self, order: Order, clock: ServiceClock) {
  switch = Switch {
    bin: order.bin,
    on: order.action is :start,
    before: clock.reached_by(order.deadline),
  }

  call = web.Request {
    method: "POST",
    body: :json(json.encode(switch)),
    effect: :once,
    status_only: true,
  }

  response = @api.request("/switch", call)

  // Another kind of success, such as 202 Accepted, doesn't say that the fan has been switched.
  if response.status is not 200 | 204 { fail error.other("it answered {response.status}") }
}
