// A fake of both services, as README.md describes them. It fails any test in which two starts are
// too close, a fan starts without fresh readings and a mode that allow it, or a manual bin gets an
// order. It lists the fans that were stopped before a minimum run that was their due.
import json { Json }
import server/scenarios { FakeResponse, PeerRequest, Peers }
import ../plan { Mode }

const max_humidity = 70.0
const min_cooling = 5.0

// A garbled value such as "<nan>" is sent as a bare word.
pub data FarmBin {
  temperature: F64,
  mode: Mode = :auto,  // in the worker's plan
  running_since: MonotonicTime? = none,
  garbled: (Text, Text)? = none,  // a field of its entry, and the JSON that's sent in its place
  is_left_out: Bool = false,  // of the reports
  is_hanging: Bool = false,  // Its orders get no answer for a minute, and do nothing.
  refusal: Int? = none,  // the status that its orders get, and then do nothing
  dead_for: Duration? = none,  // how long an order that's in time takes to get a 504
  stops_to_ignore: Size = 0,  // They get a 204 all the same.
  warm_until: Moment = Moment.epoch(),  // when its last warm enough reading expires
}

// What can happen to one bin.
pub type Mishap =
  | nothing
  | bad_temperature
  | bad_age
  | bad_fan_state
  | left_out
  | removed
  | hanging
  | refusing
  | stuck  // Its fan ignores stops.
  | started_by_hand
  | restored  // It's back with nothing wrong, and too cold for its fan to be started.

pub shared type Farm {
  pub bins: Map<Text, FarmBin> = Map.of_pairs([
    ("north", FarmBin { temperature: 20.0 }),
    ("south", FarmBin { temperature: 25.0 }),
    ("shed", FarmBin { temperature: 12.0 }),
  ]),

  // These six are the worker's options.
  pub start_delay: Duration = 10s,
  pub min_run: Duration = 1m,
  pub max_age: Duration = 30s,
  pub min_air: F64? = none,
  pub timeout: Duration = 2s,
  pub poll: Duration = 3s,

  pub dry_until: Moment = Moment.epoch(),   // when the last dry enough reading expires
  pub mild_until: Moment = Moment.epoch(),  // when the last one that isn't too cold expires
  pub air_temperature: F64 = 10.0,
  pub humidity: F64 = 50.0,
  pub broken_weather: Text? = none,  // what's sent in place of a reading
  pub weather_age_seconds: Int = 0,
  pub grain_age_seconds: Int = 0,
  pub report_delay: Duration = 0s,  // how long a report takes to come back, once it's made
  pub is_shutting_down: Bool = false,
  pub time_missed: Duration = 0s,  // how long the worker's computer was asleep or paused
  pub ordered: Set<Text> = Set(),  // the bins that have had an order of any kind
  pub starts: List<Text> = [],
  pub short_runs: List<Text> = [],
  pub last_start: MonotonicTime = MonotonicTime.distant_past(),

  // If this is set, the bin service takes one call at a time, and this long for each switch. A call
  // is worked out as it arrives, but as of `busy_until`, which is when it's answered.
  pub turn_time: Duration? = none,
  pub busy_until: MonotonicTime = MonotonicTime.distant_past(),
}

data Current is Json { temperature: F64, humidity: F64, age_seconds: Int }
data Listing is Json { clock: Moment, bins: Map<Text, json.Tree> }
data Switch is Json { bin: Text, on: Bool, before: Moment }

pub Farm is Peers {
  fn respond(edit self, request: PeerRequest) -> FakeResponse {
    match (request.peer[..], request.route[..]) {
      ("weather", ["GET", "current"]) => FakeResponse { body: @current() }
      ("bins", ["GET", "bins"]) => FakeResponse {
        body: json.encode(@listing()).replace(`"<`, "").replace(`>"`, ""),
        delay_ms: (@backlog() + @report_delay).ms(),
      }
      ("bins", ["POST", "switch"]) => {
        order = json.try_decode<Switch>(request.body) else panic("the order can't be read")
        expect @bins.get(order.bin)?.mode != :manual
        @ordered.add(order.bin)
        if @bins.get(order.bin)?.is_hanging == true {
          return FakeResponse { status: 500, delay_ms: 60_000 }
        }

        if @turn_time is some(time) { @work_for(time) }
        status = @switch(order)
        FakeResponse { status, delay_ms: @backlog().ms() }
      }
      else => panic("neither service has this route")
    }
  }
}

pub fn Farm.running(self) -> List<Text> {
  @bins.keys().filter(id => @bins[id].running_since is not none)
}

pub fn Farm.switch_on_by_hand(edit self, id: Str) {
  @last_start = Clock.monotonic()
  @bins[id].running_since = @last_start
}

// Nothing more can happen to a bin that has been removed, until it's restored.
pub fn Farm.befall(edit self, id: Str, mishap: Mishap) {
  if not @bins.has(id) and mishap is not :restored { return }
  match mishap {
    :nothing => {}
    :bad_temperature => @bins[id].garbled = ("temperature", `"ERR"`)
    :bad_age => @bins[id].garbled = ("age_seconds", "1.5")
    :bad_fan_state => @bins[id].garbled = ("fan_on", "null")
    :left_out => @bins[id].is_left_out = true
    :removed => _ = @bins.swap_remove(id)
    :hanging => @bins[id].is_hanging = true
    :refusing => @bins[id].refusal = 503
    :stuck => @bins[id].stops_to_ignore = Size.largest()
    :started_by_hand => @switch_on_by_hand(id)
    :restored => {
      running_since = @bins.get(id)?.running_since
      @bins[id] = FarmBin { temperature: 5.0, running_since }
    }
  }
}

fn Farm.backlog(self) -> Duration { max(@busy_until - Clock.monotonic(), 0s) }

fn Farm.work_for(edit self, time: Duration) { @busy_until = Clock.monotonic() + @backlog() + time }

// The service's clock is decades behind the worker's.
fn Farm.clock(self) -> Moment {
  Moment.epoch() + 1us * Clock.monotonic_micros() + @time_missed + @backlog()
}

fn Farm.expiry(self, age_seconds: Int) -> Moment { @clock() + (@max_age - 1s * age_seconds) }

fn Farm.current(edit self) -> Text {
  // A broken reading ends the one before. A start that was sent at this very moment is let off.
  if @broken_weather is some(body) {
    @dry_until = min(@dry_until, @clock() + 1ms)
    return body
  }

  if @humidity <= max_humidity { @dry_until = @expiry(@weather_age_seconds) }
  is_too_cold = @min_air is some(coldest) and @air_temperature < coldest
  if not is_too_cold { @mild_until = @expiry(@weather_age_seconds) }
  json.encode(Current {
    temperature: @air_temperature,
    humidity: @humidity,
    age_seconds: @weather_age_seconds,
  })
}

fn parsed(text: Str) -> json.Tree { json.Tree.read_json(text) else panic("that isn't JSON") }

// A field that's written twice keeps its first value.
fn Farm.listing(edit self) -> Listing {
  expires = @expiry(@grain_age_seconds)
  var bins = Map<Text, json.Tree>()
  for id, edit bin in @bins {
    if bin.is_left_out { continue }
    is_warm = bin.temperature >= @air_temperature + min_cooling
    if is_warm and bin.garbled is none { bin.warm_until = expires }

    var entry = json.object()
    if bin.garbled is some((field, value)) { entry = entry.put(field, parsed(value)) }
    bins[id] = parsed(
      entry
        .put("temperature", bin.temperature)
        .put("age_seconds", @grain_age_seconds)
        .put("fan_on", bin.running_since is not none)
        .finish()
    )
  }

  Listing { clock: @clock(), bins }
}

fn Farm.switch(edit self, order: Switch) -> Int {
  shown = @clock()
  if shown >= order.before { return 409 }
  if @bins.get(order.bin)?.dead_for is some(time) {
    @work_for(time)
    return 504
  }

  now = Clock.monotonic() + @backlog()
  edit bin = @bins.get(order.bin) else return 404
  if bin.refusal is some(status) { return status }
  match (bin.running_since, order.on) {
    (none, true) => {
      expect bin.mode == :auto
      expect now - @last_start >= @start_delay
      expect shown < @dry_until and shown < @mild_until and shown < bin.warm_until
      @last_start = now
      @starts.push(order.bin)
      bin.running_since = now
    }
    (some(_), false) if bin.stops_to_ignore > 0 => bin.stops_to_ignore -= 1
    (some(since), false) => {
      is_owed_a_run = bin.mode != :off and not @is_shutting_down
      if is_owed_a_run and now - since < @min_run { @short_runs.push(order.bin) }
      bin.running_since = none
    }
    else => {}
  }

  204
}
