// What the clients of the two services have in common.
import web
import ./conditions { Quantity }

// A poll changes nothing, so one that fails is simply sent again.
pub fn client(url: Url, timeout: Duration) -> web.Client {
  retry = web.Retry { max_attempts: 3, statuses: [429, 500, 502, 503, 504], first_delay: 500ms }

  // An answer from a cache would give its readings the age that they had when it was stored.
  web.Client { site: web.site(url), timeout, retry, headers: [("cache-control", "no-cache")] }
}

pub fn request() -> web.Request {
  web.Request {
    headers: [("accept", "application/json")],
    decompress: true,
    allow_close_delimited: true,  // JSON that's cut short doesn't parse.
  }
}

// Rounds a sensor's number to hundredths.
pub fn quantity(number: F64) -> Quantity? { Quantity.from_float(number, :half_even) }

// The rule for claims, in exact arithmetic. A reading that was `age_seconds` old at `asked` is good
// from then until it's `max_age` old, and no longer. The clock's very last moment is left out,
// since nothing can expire after it.
pub spec fn lasts_until(
  expires: MonotonicTime,
  asked: MonotonicTime,
  age_seconds: Int,
  max_age: Duration,
) -> Bool {
  every now: MonotonicTime {
    if asked <= now < MonotonicTime.distant_future() {
      (now < expires) == (age_seconds * 1_000_000 + (now - asked).micros() < max_age.micros())
    }
  }
}

// The services give a reading's age and not its date, so no clocks have to agree. The age counts
// from when the poll began, since there's no telling how long the answer was on its way.
pub fn expiry(asked: MonotonicTime, age_seconds: Int, max_age: Duration) -> MonotonicTime? {
  claim (result is none) == (age_seconds < 0)
  claim if result is some(expires) { expires <= asked + max_age }
  claim if result is some(expires) { lasts_until(expires, asked, age_seconds, max_age) }

  if age_seconds < 0 { return none }
  asked + (max_age - Duration.from_seconds(age_seconds))
}
