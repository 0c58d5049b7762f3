// The farmer's options and plan, as the controller goes by them.
import ./conditions { Celsius, Cooling }
import ./plan { Plan }

pub type Period = Duration where it > 0s, "has to be more than zero"

// `timeout` is the time limit for a request, so it's how long an order may take to arrive.
pub data Rules {
  plan: Plan,
  min_air: Celsius?,
  rewarm: Cooling,
  start_delay: Period,
  min_run: Period,
  timeout: Period,
}
