import cli
import client
import error
import io
import settings
import sockets { Signals }
import unix { Process }
import ./backlog { Backlog, LogStream }
import ./bin_service
import ./conditions { Celsius, Cooling, Limits, Percent }
import ./plan { BinPlan, Plan }
import ./plan_file
import ./rules { Period, Rules }
import ./weather
import ./worker { Worker }

// Cools stored grain, by starting fans one at a time while the air is dry and cool enough.
data Options is cli.Cli {
  max_humidity: Percent,      // the highest relative humidity to blow in, in percent
  min_cooling: Cooling,       // how much cooler than the grain the air has to be, in °C
  min_air: Celsius?,          // the coldest air to blow in, in °C
  target: Celsius?,           // the grain temperature at which a bin counts as cooled, in °C
  rewarm: Cooling = 2,        // how far above its target a cooled bin has to warm up, in °C
  plan: cli.File?,            // a CSV file with each bin's mode, target and limits
  check_plan: Bool,           // print the plan with its defaults filled in, and exit
  start_delay: Period = 30s,  // the least time between two starts
  min_run: Period = 30m,      // the least time that a fan runs
  max_age: Period = 15m,      // how long a reading is good for, from when it was measured
  poll: Period = 1m,          // the pause between polls of each service
  timeout: Period = 5s,       // the time limit for each request
}
  where poll < max_age,
    "--poll has to be less than --max-age, or readings would expire between polls",
    plan is not none or not check_plan, "--check-plan needs --plan"

fn Options.default_plan(self) -> BinPlan {
  BinPlan {
    target: @target,
    limits: Limits { max_humidity: @max_humidity, min_cooling: @min_cooling },
  }
}

fn read_plan(file: cli.File, defaults: BinPlan) -> Map<Text, BinPlan> {
  contents = io.read(file.path())
  plan_file.parse(contents, defaults) catch e { fail error.other("{file}: {e}") }
}

fn print_plan(file: cli.File, defaults: BinPlan) {
  claim never uses network

  io.write_stdout(plan_file.format(read_plan(file, defaults)))
}

fn load_plan(options: Options) -> Plan {
  defaults = options.default_plan()
  if options.plan is some(file) { :rows(read_plan(file, defaults)) } else { :all_alike(defaults) }
}

fn configure(options: Options, plan: Plan) -> Worker {
  weather_url = settings.url("WEATHER_URL") else fail error.other("WEATHER_URL isn't set")
  bins_url = settings.url("BINS_URL") else fail error.other("BINS_URL isn't set")
  Worker {
    weather: weather.at(weather_url, options.timeout, options.max_age),
    bins: bin_service.at(bins_url, options.timeout, options.max_age),
    rules: Rules {
      plan,
      min_air: options.min_air,
      rewarm: options.rewarm,
      start_delay: options.start_delay,
      min_run: options.min_run,
      timeout: options.timeout,
    },
    poll_interval: options.poll,
  }
}

// Nothing in here may reach the real `Log`, `Stderr` or `Console`, not even the HTTP client. They
// wait for their reader, and every task would wait with them.
fn run(options: Options, plan: Plan) -> Bool
    uses network, tasks, settings, Clock, Process, Signals.catch, Signals.received, client.Limiters,
      Log.implement, LogStream {
  with Backlog = backlog.Lines.new(), Log = backlog.Logger {} {
    // The worker logs each failed call itself.
    with Http = client.new_pool(quiet: true) {
      backlog.write_during(() => configure(options, plan).run())
    }
  }
}

fn main() -> u8 {
  options = cli.read<Options>("aerate") catch e { return cli.report(e) }
  if options.check_plan and options.plan is some(file) {
    print_plan(file, options.default_plan()) catch e { return io.report(2, "aerate: {e}") }
    return 0
  }

  are_fans_off = run(options, load_plan(options)) catch e { return io.report(2, "aerate: {e}") }
  if are_fans_off { 0 } else { 1 }
}
