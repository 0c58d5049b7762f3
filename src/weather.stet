// The weather service. README.md has its API.
import error
import json { Json }
import web
import ./conditions { Air, Celsius, Percent }
import ./polling
import ./uptime

pub type Weather { api: web.Client, max_age: Duration }

pub fn at(url: Url, timeout: Duration, max_age: Duration) -> Weather {
  Weather { api: polling.client(url, timeout), max_age }
}

data Current is Json { temperature: F64, humidity: F64, age_seconds: Int }

fn Current.air(self, asked: MonotonicTime, max_age: Duration) -> Air? {
  claim if result is some(air) {
    air.temperature == polling.quantity(@temperature)
      and air.humidity == polling.quantity(@humidity)
      and polling.lasts_until(air.expires, asked, @age_seconds, max_age)
  }

  Air {
    temperature: try Celsius.of(try polling.quantity(@temperature)),
    humidity: try Percent.of(try polling.quantity(@humidity)),
    expires: try polling.expiry(asked, @age_seconds, max_age),
  }
}

// If an answer gives no length, only its JSON can show that the connection broke partway.
fn is_cut_short(response: web.Response) -> Bool {
  text = response.lossy_text()
  response.maybe_truncated
    and json.complete_partial(text) is some(whole)
    and not text.trim().starts_with(whole.trim())
}

pub type Reading = usable(Air) | broken(why: LogLine)

// Fails if the service gave an error status, or no whole answer.
pub fn Weather.poll(self) -> Reading {
  call = polling.request()
  asked = uptime.now()
  answer = @api.send("/current", call)
  if answer is :too_large(200..=299, _) | :truncated(200..=299, :bad_gzip) {
    return :broken("{answer}")
  }

  response = answer.require_success(call)
  current = response.parse_json<Current>() catch e {
    if is_cut_short(response) { fail error.other("its answer was cut short") }
    return :broken("{e}")
  }

  :usable(current.air(asked, @max_age) else return :broken("it's out of range"))
}
