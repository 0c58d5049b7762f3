// The weather service. README.md has its API.
import error
import json { Json }
import web
import ./conditions { Air, Celsius, Percent }
import ./polling
import ./uptime

pub type Weather { api: web.Client, max_age: Duration }

pub fn at(url: Url, timeout: Duration, max_age: Duration) -> Weather {
  Weather { api: polling.client(url, timeout), max_age }
}

data Current is Json { temperature: F64, humidity: F64, age_seconds: Int }

fn Current.air(self, asked: MonotonicTime, max_age: Duration) -> Air? {
  claim if result is some(air) {
    air.temperature == polling.quantity(@temperature)
      and air.humidity == polling.quantity(@humidity)
      and polling.lasts_until(air.expires, asked, @age_seconds, max_age)
  }

  Air {
    temperature: try Celsius.of(try polling.quantity(@temperature)),
    humidity: try Percent.of(try polling.quantity(@humidity)),
    expires: try polling.expiry(asked, @age_seconds, max_age),
  }
}

pub fn Weather.poll(self) -> Air {
  asked = uptime.now()
  @api.get_json<Current>("/current").air(asked, @max_age)
    else fail error.other("its reading is out of range")
}
