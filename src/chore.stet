// One chore: what its owner asked for, how its runs have gone, how late it is, and its place in
// line.
import json { Json }
import time

// A line for sh. The system can't pass a NUL byte to a program.
pub type ShellLine = Text
  where not it.is_blank(), "can't be blank", not it.has(0), "can't hold a NUL"

pub type Span = time.Seconds where it >= 1s, "has to be at least 1s"
pub type Grace = time.Seconds where it >= 0s, "can't be negative"

pub data Definition {
  command: ShellLine,
  period: Span,
  grace: Grace,
  checks: List<ShellLine> = [],
  timeout: Span? = none,
  late_after: Span? = none,
}

// How far overdue a chore can get before it's late.
pub fn Definition.allowance(self) -> Duration { @late_after else (@grace + @period) }

// How a run or a check ended.
pub type Ending =
  | exited(Int)
  | killed(signal: Int)
  | timed_out
  | stopped
  | not_started(reason: Text)

// `output` is the end of what the command printed.
pub data Outcome { at: Moment, ending: Ending, output: Text = "" }

pub fn Outcome.is_success(self) -> Bool {
  claim result == (@ending == :exited(0))

  @ending is :exited(0)
}

// The runs that have failed since the last one that succeeded. There's no rest if they were all
// asked for.
pub data Failures { count: Int, latest: Outcome, rest: Rest? } where count >= 1

// Of those failures, how many weren't asked for, and when the last such one was.
pub data Rest { failure_count: Int, since: Moment } where failure_count >= 1

pub Failures is Json {
  version = 2

  fn upgrade(take old: FailuresV1) -> Failures {
    rest = Rest { failure_count: old.count, since: old.latest.at }
    Failures { count: old.count, latest: old.latest, rest }
  }
}

// Older files don't say which failures were asked for, so none of them counts as that.
data FailuresV1 { count: Int, latest: Outcome } where count >= 1

pub FailuresV1 is Json

pub type Chore {
  pub readonly definition: Definition,
  pub readonly added: Moment,
  pub readonly last_success: Moment? = none,
  pub readonly failures: Failures? = none,
  pub readonly last_start: Moment? = none,
  // A crash leaves no time to save anything, so a run is marked when it starts, and the next daemon
  // counts the marks that it finds.
  pub readonly is_mid_run: Bool = false,
  // The runs that shutdowns and crashes have cut short since the last success.
  pub readonly runs_cut_short: Size = 0,
  // When an alert that named it was last delivered, if one has been since the last success.
  pub readonly last_alert: Moment? = none,
  // When another chore first started ahead of it, if it has been ready at every start since. This
  // does for requests what `place` does for the line, as schedule/turns.stet explains.
  pub readonly passed_over: Moment? = none,
}

pub Chore is Json

const first_retry_delay = 5m
const max_retry_delay = 24h

pub fn Chore.new(take definition: Definition, now: Moment) -> Chore {
  Chore { definition, added: now }
}

// Returns how long the chore has been due, which is negative if it isn't due yet. Missed periods
// aren't counted anywhere, so there's no backlog to work off.
pub fn Chore.overdue(self, now: Moment) -> Duration {
  // It's due once a whole period has passed since its last success, or at once if it has had none.
  claim if @last_success is some(at) { (result >= 0s) == (now - at >= @definition.period) }
  claim if @last_success is some(at) {
    result == now - at - @definition.period
  } else {
    result == now - @added
  }

  if @last_success is some(at) { now - at - @definition.period } else { now - @added }
}

pub fn Chore.is_late(self, now: Moment) -> Bool {
  claim if @definition.late_after is some(limit) {
    result == (@overdue(now) >= limit)
  } else {
    result == (@overdue(now) >= @definition.grace + @definition.period)
  }

  // A chore that isn't due is never late, and nor is one that has only just fallen due.
  claim if result { @overdue(now) >= 1s }

  @overdue(now) >= @definition.allowance()
}

// The earlier place goes first. In a tie, a chore that hasn't started since it fell due does.
pub data Place { at: Moment, has_started: Bool }

pub Place is Ordered

// A chore that has had its turn goes behind those that were already waiting, however its run ended.
// A request skips this line, and is held back by `passed_over` instead.
pub fn Chore.place(self) -> Place {
  spec fell_due = @last_success.map(at => at + @definition.period) else @added
  claim result.at == max(fell_due, @last_start else fell_due)
  claim result.has_started == (@last_start is some(at) and at >= fell_due)

  due = if @last_success is some(at) { at + @definition.period } else { @added }
  if @last_start is some(at) and at >= due { return Place { at, has_started: true } }
  Place { at: due, has_started: false }
}

// For the claims: the rest after this many failures that weren't asked for, unless the period is
// shorter.
table full_rest(failure_count: Int) -> Duration {
  1    => 5m
  2    => 10m
  3    => 20m
  4    => 40m
  5    => 80m
  6    => 160m
  7    => 320m
  8    => 640m
  9    => 1280m
  else => 24h
}

// Returns how much longer the chore has to rest after a failed run, or none if it needn't. Without
// a rest, a broken chore would run over and over.
pub fn Chore.rest_left(self, now: Moment) -> Duration? {
  claim if @failures?.rest is some(rest) {
    length = min(full_rest(rest.failure_count), @definition.period)
    rested = now - rest.since
    if rested < length { result == length - rested } else { result is none }
  }

  // A chore that has just failed unasked always steps aside.
  claim if @failures?.rest is some(rest) and now - rest.since < min(@definition.period, 5m) {
    result is not none
  }

  // Failing never puts a chore off for more than a day, or for more than its period.
  claim if result is not none {
    @failures?.rest is some(rest) and now - rest.since < min(@definition.period, 24h)
  }

  rest = try @failures?.rest
  delay = min(retry_delay(rest.failure_count), @definition.period)
  rested = now - rest.since
  if rested < delay { delay - rested } else { none }
}

fn retry_delay(failure_count: Int) -> Duration {
  require failure_count >= 1
  claim result == full_rest(failure_count)

  var delay = first_retry_delay
  for count in 1..failure_count {
    invariant min(delay, max_retry_delay) == full_rest(count)

    if delay >= max_retry_delay { break }
    delay = delay * 2
  }

  min(delay, max_retry_delay)
}

// A start changes the chore's place in line, and not its age, its grace or its rest.
pub spec fn is_after_start(was: Chore, chore: Chore, now: Moment) -> Bool {
  chore.last_start == now
    and chore.is_mid_run
    and chore.passed_over is none
    and chore.last_alert == was.last_alert
    and chore.runs_cut_short == was.runs_cut_short
    and chore.definition == was.definition
    and chore.added == was.added
    and chore.last_success == was.last_success
    and chore.failures == was.failures
}

pub fn Chore.record_start(edit self, now: Moment) {
  claim is_after_start(old self, self, now)

  @last_start = now
  @is_mid_run = true
  @passed_over = none
}

// Another chore's start changes nothing but the note of how long this one has been passed over.
pub spec fn is_after_other_start(was: Chore, chore: Chore, is_ready: Bool, now: Moment) -> Bool {
  chore == Chore { ..was, passed_over: chore.passed_over }
    and if is_ready {
      chore.passed_over == (was.passed_over else now)
    } else {
      chore.passed_over is none
    }
}

pub fn Chore.record_other_start(edit self, is_ready: Bool, now: Moment) {
  claim is_after_other_start(old self, self, is_ready, now)

  @passed_over = if is_ready { @passed_over else now } else { none }
}

// A run that had started and never ended is counted, once, and nothing else changes.
pub spec fn is_after_restart(was: Chore, chore: Chore) -> Bool {
  chore.runs_cut_short == was.runs_cut_short + (if was.is_mid_run { 1 } else { 0 })
    and chore == Chore { ..was, is_mid_run: false, runs_cut_short: chore.runs_cut_short }
}

pub fn Chore.record_restart(edit self) {
  claim is_after_restart(old self, self)

  if @is_mid_run { @runs_cut_short += 1 }
  @is_mid_run = false
}

// Only a successful run resets the chore's age. Any other ending is a failure, which begins a rest
// unless the run was asked for.
pub spec fn is_after_run(was: Chore, chore: Chore, outcome: Outcome, was_asked: Bool) -> Bool {
  chore.added == was.added
    and chore.definition == was.definition
    and chore.last_start == was.last_start
    and chore.passed_over == was.passed_over
    and not chore.is_mid_run
    and if outcome.ending == :exited(0) {
      chore.last_success == outcome.at
        and chore.failures is none
        and chore.runs_cut_short == 0
        and chore.last_alert is none
    } else {
      chore.last_success == was.last_success
        and chore.last_alert == was.last_alert
        and chore.runs_cut_short == was.runs_cut_short
        and chore.failures is some(failures)
        and failures.latest == outcome
        and failures.count == (was.failures?.count else 0) + 1
        and if was_asked {
          failures.rest == was.failures?.rest
        } else {
          failures.rest is some(rest)
            and rest.since == outcome.at
            and rest.failure_count == (was.failures?.rest?.failure_count else 0) + 1
        }
    }
}

pub fn Chore.record_run(edit self, take outcome: Outcome, was_asked: Bool) {
  claim is_after_run(old self, self, outcome, was_asked)

  // However a run that was asked for ends, there's no time at which the chore has more rest left.
  claim every now: Moment {
    if was_asked {
      (@rest_left(now) else 0s) <= ((old self).rest_left(now) else 0s)
    }
  }

  @is_mid_run = false
  if outcome.is_success() {
    @last_success = outcome.at
    @failures = none
    @runs_cut_short = 0
    @last_alert = none
  } else {
    count = (@failures?.count else 0) + 1
    var rest = @failures?.rest
    if not was_asked {
      rest = Rest { failure_count: (rest?.failure_count else 0) + 1, since: outcome.at }
    }

    @failures = Failures { count, latest: outcome, rest }
  }
}

// A delivery changes nothing else, such as the chore's age or its place in line.
pub spec fn is_after_alert(was: Chore, chore: Chore, at: Moment) -> Bool {
  chore == Chore { ..was, last_alert: at }
}

pub fn Chore.record_alert(edit self, at: Moment) {
  claim is_after_alert(old self, self, at)

  @last_alert = at
}

// The chore's failures are forgotten, since the change may be what mends them. It keeps all the
// rest, such as its age and its last start.
pub fn Chore.redefine(edit self, take definition: Definition) {
  claim self == Chore { ..old self, definition, failures: none }

  @definition = definition
  @failures = none
}

// Each date that was in the future is now the present, and the others are as they were.
pub spec fn is_rewound(was: Chore, chore: Chore, now: Moment) -> Bool {
  chore.definition == was.definition
    and chore.added == min(was.added, now)
    and chore.last_success == was.last_success.map(at => min(at, now))
    and chore.last_start == was.last_start.map(at => min(at, now))
    and chore.last_alert == was.last_alert.map(at => min(at, now))
    and chore.passed_over == was.passed_over.map(at => min(at, now))
    and chore.is_mid_run == was.is_mid_run
    and chore.runs_cut_short == was.runs_cut_short
    and chore.failures?.count == was.failures?.count
    and chore.failures?.latest.at == was.failures.map(failures => min(failures.latest.at, now))
    and chore.failures?.rest?.failure_count == was.failures?.rest?.failure_count
    and chore.failures?.rest?.since == (was.failures?.rest).map(rest => min(rest.since, now))
}

// Pulls any date that's in the future back to now, and returns whether there was one. Otherwise a
// run under a clock that was years ahead would put the chore off for years.
pub fn Chore.rewind(edit self, now: Moment) -> Bool {
  // The chore is then due within one period, and it has become no younger.
  claim @overdue(now) >= -@definition.period
  claim is_rewound(old self, self, now)
  claim result == (self != old self)

  var was_ahead = pull_back(edit @added, now)
  if edit @last_success is some(at) and pull_back(edit at, now) { was_ahead = true }
  if edit @last_start is some(at) and pull_back(edit at, now) { was_ahead = true }
  if edit @last_alert is some(at) and pull_back(edit at, now) { was_ahead = true }
  if edit @passed_over is some(at) and pull_back(edit at, now) { was_ahead = true }
  if edit @failures is some(failures) {
    if pull_back(edit failures.latest.at, now) { was_ahead = true }
    if edit failures.rest is some(rest) and pull_back(edit rest.since, now) { was_ahead = true }
  }

  was_ahead
}

fn pull_back(edit date: Moment, now: Moment) -> Bool {
  if date <= now { return false }
  date = now
  true
}
