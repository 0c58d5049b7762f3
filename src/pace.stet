// Decides when to send orders to a bin service that may be busy. The worker asks before each start
// and each round of stops, and says afterwards how it went.
//
// Stops go all at once, which is quickest if the bin service takes many calls at once. But one that
// takes them in turn goes on working through those that the worker has given up on, so sending them
// all again would make every one of them late. Once a round has swamped the service like that, the
// rest take turns.

// A bin whose stop held up the service is only tried again once the service has been left free for
// this long. That lets a start through, and a shutdown's next poll even if it was pausing to retry.
const rest = 2500ms

// How long an order took to succeed or fail, or none if the worker gave up waiting for an answer.
// One that was refused has been answered too, so the service is no longer busy with it.
pub data Attempt { bin: Text, took: Duration? }

// How a round of stops ended.
pub type Outcome =
  | answered   // Every stop was answered.
  | overtaken  // A stop wasn't, but a later call was meanwhile, so the service isn't swamped.
  | caught_up  // The service only answered again once a stop had timed out.
  | silent     // It hasn't answered since.
  | canceled   // A shutdown came before the round was over.

// While the service is silent, it may still be working through earlier calls.
type Gear = all_at_once | in_turn | silent(rounds: Size)

// One start may just lose its reply. If the next does too, it may have waited behind the first, and
// would then miss its turn every time. So the one after waits until the service answers a call.
type StartGear = answered | missed_one | waiting_for_service

pub type Pace {
  timeout: Duration,
  starts: StartGear = :answered,

  // The rest are about stops.
  gear: Gear = :all_at_once,
  last_turns: Map<Text, MonotonicTime> = Map(),  // when the service last got to each bin's stop
  unanswered: Set<Text> = Set(),                 // the bins whose last stop got no answer
  suspects: Set<Text> = Set(),                   // those of them that seemed to hold up the service
  is_trying_suspect: Bool = false,
  last_outcome: Outcome = :answered,
  last_round: MonotonicTime = MonotonicTime.distant_past(),  // when it ended

  // When a stop last went unanswered, or none if no stop has since the old ones were forgotten.
  last_unanswered: MonotonicTime? = none,
}
  claim if @last_unanswered is none { @gear is :all_at_once and @suspects.is_empty() }

  // Only a round of stops can leave one unanswered.
  claim every method except [end_round] {
    if old @last_unanswered is none { @last_unanswered is none }
  }

pub fn Pace.new(timeout: Duration) -> Pace {
  claim result.last_unanswered is none

  Pace { timeout }
}

// ## Starts

pub type StartStep = go | hold | ask_service

// A start is held if it would be likely to wait behind a stop until it was too late.
pub fn Pace.start_step(self) -> StartStep {
  if @starts is :waiting_for_service { return :ask_service }
  if @is_trying_suspect or @gear is :silent(_) { :hold } else { :go }
}

pub fn Pace.end_start(edit self, attempt: Attempt) {
  @starts = match (attempt.took, @starts) {
    (some(_), _) => :answered
    (none, :answered) => :missed_one
    (none, :missed_one | :waiting_for_service) => :waiting_for_service
  }
}

// The service has answered when it was asked. That's good for one start, which has to be answered
// too.
pub fn Pace.resume_starts(edit self) { @starts = :missed_one }

// ## Stops

// Lets the stops go all at once again, if the unanswered ones are over. An order runs out within
// two timeouts, so one that isn't due again by then is no longer wanted.
pub fn Pace.forget_old_stops(edit self, due: [Text], now: MonotonicTime) {
  since = @last_unanswered else MonotonicTime.distant_past()
  if now >= since + @timeout * 2 and not due.any(id => @unanswered.has(id)) {
    self = Pace { timeout: @timeout, starts: @starts }
  }
}

// Returns the bins for the next round, of those whose stops are due.
pub fn Pace.begin_round(edit self, due: [Text], now: MonotonicTime) -> List<Text> {
  // **No needless wait.** No stop is held back unless one has gone unanswered.
  claim if old @last_unanswered is none {
    every id in due { result.has(id) }
  }

  line = due.sorted_by(id => {
    (@last_turns.get(id) else MonotonicTime.distant_past(), @suspects.has(id))
  })

  first = line.first() else return []
  if @gear is :silent(rounds) { return [line[(rounds - 1) % line.size]] }
  if @suspects.has(first) {
    if now < @last_round + rest { return [] }
    @is_trying_suspect = true
    return [first]
  }

  // A pair shows whether the service takes turns after all, which matters if there are more to
  // come.
  ready = line.find_where(id => @suspects.has(id)) else line.size
  count = if @gear is :all_at_once { ready } else if ready > 2 { 2 } else { 1 }
  copy line[..count]
}

pub fn Pace.end_round(edit self, attempts: [Attempt], outcome: Outcome, now: MonotonicTime) {
  claim if outcome is :answered { @last_unanswered == old @last_unanswered }

  @last_round = now
  @is_trying_suspect = false
  if outcome is not :answered { @last_unanswered = now }
  for attempt in attempts {
    if attempt.took is none {
      @unanswered.add(attempt.bin)
    } else {
      @unanswered.swap_remove(attempt.bin)
      @suspects.swap_remove(attempt.bin)
      @last_turns[attempt.bin] = now
    }
  }

  // If the service was free, it got as far as the first stop that it didn't answer. The stops
  // behind that one haven't had their turn.
  has_swamped_service = outcome is :caught_up | :silent and @gear is not :silent(_)
  if has_swamped_service
      and attempts.first_where(attempt => attempt.took is none) is some(culprit) {
    @suspects.add(culprit.bin)
    @last_turns[culprit.bin] = now
  }

  if outcome is :overtaken { @suspects.clear() }
  @gear = match outcome {
    :overtaken => :all_at_once
    :answered if @gear is :all_at_once or were_answered_together(attempts) => :all_at_once
    :answered | :caught_up => :in_turn
    :silent => :silent(@silent_rounds() + 1)
    :canceled if @last_outcome is :overtaken => :all_at_once
    :canceled if attempts.count(attempt => attempt.took is none) > 1 => :in_turn
    :canceled => @gear
  }

  @last_outcome = outcome
}

// In turn, one of a pair would have taken about twice as long as the other.
fn were_answered_together(attempts: [Attempt]) -> Bool {
  [one, other] = attempts.filter_map(attempt => attempt.took) else return false
  max(one, other) * 2 <= min(one, other) * 3
}

// How many timeouts to wait for a swamped service after this round. There's a limit, as a service
// whose reports hang may still take stops. It grows, or a dead relay's stop could keep arriving
// just as the service had finished with the last.
pub fn Pace.patience(self) -> Int { 3 + @silent_rounds() }

fn Pace.silent_rounds(self) -> Size {
  if @gear is :silent(rounds) { rounds } else { 0 }
}
