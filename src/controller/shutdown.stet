// Decides when a shutdown is over, and which fans it has to name.
part of controller

// The bins whose fans may be running, apart from the manual ones, or none if the service has never
// said what bins it has.
pub fn Controller.maybe_running(self) -> List<Text>? {
  claim (result is none) == (@clock is none)
  claim if result is some(ids) and @clock is some(clock) {
    every id: Text {
      ids.has(id) == (@lost.has(id) or (@bins.get(id) is some(bin) and is_in_doubt(bin, clock)))
    }
  }

  latest = try @clock
  @lost.keys() + @bins.keys().filter(id => @bins[id].is_unaccounted_for(latest))
}

// The manual bins whose fans may be running.
pub fn Controller.left_alone(self) -> List<Text> {
  claim every id, bin in @bins {
    result.has(id) == (may_run(bin.fan) and not needs_shutdown_stop(bin))
  }

  @bins.keys().filter(id => @bins[id].is_left_alone())
}

// Whether the last report would have shown a fan that came on before `time`, or that an earlier run
// had ordered on.
pub fn Controller.has_report_since(self, time: MonotonicTime) -> Bool {
  @clock is some(clock) and clock.asked >= time and clock.asked > @earlier_run_deadline
}

// Whether a shutdown that began at `began` has nothing more to wait for.
pub fn Controller.is_shutdown_over(self, began: MonotonicTime) -> Bool {
  claim result
    == (@clock is some(clock)
      and clock.asked >= began
      and clock.asked > @earlier_run_deadline
      and every _, bin in @bins { not is_in_doubt(bin, clock) })

  latest = @clock else return false
  @has_report_since(began) and @bins.all((_, bin) => not bin.is_unaccounted_for(latest))
}

// Whether that shutdown has succeeded.
pub fn Controller.are_all_off(self, began: MonotonicTime) -> Bool {
  claim result == (@is_shutdown_over(began) and @lost.is_empty())

  // **No false comfort.** The latest report shows no fan running but the manual ones.
  claim if result {
    every id, bin in @bins {
      bin.fan.is_shown_on != true or @rules.plan.for_bin(id)?.mode == :manual
    }
  }

  @is_shutdown_over(began) and @lost.is_empty()
}
