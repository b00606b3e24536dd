// The event loop, which owns the schedule.
part daemon/alerting, daemon/requests

import io
import system
import tasks
import ./alerts
import ./chore { Definition, Outcome, is_after_alert, is_rewound }
import ./clocks
import ./control { Server }
import ./explain
import ./load
import ./protocol { Reply, Request }
import ./schedule { Conditions, Name, Refusal, Schedule }
import ./shell { Notifier, Shell }
import ./state/lock { Lock }
import ./state/store

const load_file: Path = "/proc/loadavg"

// No check lasts this long, even one that has to be killed. So a longer gap during a chore's checks
// means that the daemon itself was held up, by a slow disk or by Ctrl-Z, which stop neither clock.
const max_gap_in_checks = 1m

pub data Options {
  home: Path,
  max_load: load.Average,
  poll: Duration,
  settle: Duration,
  alerts: alerts.Policy?,
}

type Daemon {
  options: Options,
  file: Path,
  lock: Lock,
  schedule: Schedule,
  shell: Shell,
  next_round: MonotonicTime,
  last_reading: clocks.Reading,
  awake_since: MonotonicTime,
  // Whether the file may differ from the schedule.
  needs_save: Bool = false,
  // A round that falls due in the middle of an attempt begins once that's over.
  is_round_due: Bool = false,
  // The next run's start is saved after its command begins. That's set when a start takes so long
  // to save that its run is called off, or a disk that stays slow would call off every run.
  saves_start_afterward: Bool = false,
  alerter: Alerter,
}
  // The next round is never set for more than one interval from now.
  claim every method {
    @next_round == old @next_round
      or any Clock.monotonic() returned now { @next_round == now + @options.poll }
  }

  // A lock that's lost stays lost.
  claim every method { @lock.is_lost or not old @lock.is_lost }

  // Only `follow_schedule`, which alone advances the schedule, decides when a start is saved. These
  // two are its helpers, and no other method can use them to change that.
  claim every method except [save_then_run, run_then_save] {
    @saves_start_afterward == old @saves_start_afterward or Schedule.advance called
  }

  // Only `collect_alert`, which alone takes an alert's ending, says how long the next has to wait.
  claim every method {
    @alerter.no_alert_before == old @alerter.no_alert_before or Notifier.take_outcome called
  }

// Serves until the task is canceled or the lock is lost, and returns the exit code. A run that's
// cut short by that has no result, even if it then exits with 0, so it's still due at the next
// start.
pub fn run(edit server: Server, file: Path, take lock: Lock, options: Options) -> u8 {
  var daemon = Daemon.new(file, lock, options)
  while not daemon.must_stop() {
    daemon.work()
    has_run_to_start = daemon.answer_clients(edit server)
    daemon.collect_alert()
    daemon.alert_if_owed()
    daemon.wait(edit server, if has_run_to_start { 0s } else { daemon.time_to_wait() })
  }

  daemon.shut_down()
  if daemon.has_lost_lock() { 1 } else { 0 }
}

// Picks up from what the last daemon saved.
fn Daemon.new(file: Path, take lock: Lock, options: Options) -> Daemon {
  start = clocks.read()
  var schedule = Schedule.new(store.read(file))
  schedule.record_restart()
  Daemon {
    options,
    file,
    lock,
    schedule,
    shell: Shell.new(options.home),
    next_round: start.steady,
    last_reading: start,
    awake_since: start.steady,
    alerter: Alerter.new(options, start.steady),
  }
}

fn Daemon.time_to_wait(self) -> Duration {
  now = Clock.monotonic()
  if @options.alerts is none { return @next_round - now }
  min(@next_round, @alerter.next_wake(now)) - now
}

// Writes the replies, and waits until a client needs attention or a command or an alert has ended.
fn Daemon.wait(edit self, edit server: Server, limit: Duration) {
  tasks.limit_waits(limit, () => {
    tasks.cancel_when_with(edit server, () => @wait_for_ending(), (edit lent) => lent.wait())
  })
}

fn Daemon.wait_for_ending(edit self) {
  tasks.cancel_when_with(edit @alerter.notifier, () => @shell.wait(), (edit lent) => lent.wait())
}

// Saves what's left to save, and then stops any command and any alert.
fn Daemon.shut_down(edit self) {
  @collect_alert()
  if @needs_save { @save() }

  // Neither side can be canceled, so both are stopped at once, and this waits for both.
  tasks.cancel_when_with(
    edit @alerter.notifier,
    () => @shell.shut_down(),
    (edit lent) => lent.shut_down(),
  )
}

fn Daemon.work(edit self) {
  // No outcome is dropped, and no round is overlooked.
  claim after Shell.take_outcome returned some(outcome) { Schedule.finish(_, outcome) called }
  claim Shell.take_outcome called and Daemon.begin_round_if_due called
  claim before Daemon.begin_round_if_due(_, now) {
    last Clock.monotonic returned time and now == time
  }

  if @shell.take_outcome() is some(outcome) { @finish(outcome) }

  // A round lets the blocked chores go, so this is the last chance to name them all together.
  if Clock.monotonic() >= @next_round and not @schedule.failed_checks.is_empty() {
    @alert_if_owed()
  }

  @begin_round_if_due(Clock.monotonic())
  @follow_schedule()
}

fn Daemon.begin_round_if_due(edit self, now: MonotonicTime) {
  // A round that's due lets every blocked chore try again, or else it stays due.
  spec is_due = old @is_round_due or now >= old @next_round
  claim if is_due and old @schedule.activity is :idle {
    @schedule.failed_checks.is_empty() and not @is_round_due
  } else {
    identical(@schedule, old @schedule) and @is_round_due == is_due
  }

  claim if now >= old @next_round and old @needs_save { store.save called }

  if now >= @next_round {
    if @needs_save { @save() }
    @is_round_due = true
    @next_round = Clock.monotonic() + @options.poll
  }

  if @is_round_due and @schedule.activity is :idle {
    @schedule.begin_round()
    @is_round_due = false
  }
}

fn Daemon.follow_schedule(edit self) {
  // Whatever the schedule chooses is started, unless it's a run that has to be called off.
  claim after Schedule.advance returned some(launch) {
    Shell.start(_, launch) called or (launch is :run(_, _) and Daemon.must_call_off returned true)
  }

  // A run that's called off isn't a start, so no chore loses its place by it.
  claim after Daemon.must_call_off returned true {
    Shell.start never called
      and (store.save failed _
        or (last store.save(_, saved, _) returned _ and identical(saved, @schedule.chores)))
  }

  claim Daemon.must_call_off never returned true
    or (last Daemon.observe returned observed and every name, was in old @schedule.chores {
      @schedule.chores.get(name) is some(chore) and is_rewound(was, chore, observed.now)
    })

  // A request is used up just when its run's command is started, so it outlasts being called off.
  claim Shell.start called or identical(@schedule.asked, old @schedule.asked)
  claim after Shell.start(_, launch) returned _ {
    if launch is :run(name, _) { not @schedule.asked.has(name) }
  }

  // No time is spent on a save between the last look at the clocks and a run.
  claim before Shell.start(_, launch) {
    if launch is :run(_, definition) {
      after Daemon.save returned _ { Daemon.must_call_off(_, definition) returned false }
    }
  }

  // A run's start is saved first, so that it counts even if the run brings the daemon down.
  claim before Shell.start(_, launch) {
    if launch is :run(name, _) and not old @saves_start_afterward {
      store.save failed _
        or (last Daemon.observe returned observed
          and last store.save(_, saved, _) returned _
          and saved.get(name)?.last_start == observed.now)
    }
  }

  // The exception is the one run that follows a wait of over a minute. It isn't called off, and its
  // start is saved straight afterward.
  claim if @saves_start_afterward and not old @saves_start_afterward {
    Daemon.must_call_off returned true
      and any Clock.monotonic() returned now { now - @last_reading.steady > 1m }
  }

  claim if old @saves_start_afterward { Daemon.must_call_off never called }
  claim after Shell.start(_, launch) returned _ {
    if launch is :run(_, _) {
      not @saves_start_afterward and (store.save called) == old @saves_start_afterward
    }
  }

  // A command that the schedule has given up is stopped, here or by the shutdown.
  claim if old @schedule.activity is :stopping {
    Shell.stop called or Daemon.must_stop returned true
  }

  if @must_stop() { return }
  conditions = @observe()
  if @schedule.activity is :stopping { @shell.stop() }
  earlier = @schedule
  launch = @schedule.advance(conditions) else return
  match take launch {
    :check(line) => @shell.start(:check(line))
    :run(name, definition) if @saves_start_afterward => @run_then_save(name, definition)
    :run(name, definition) => @save_then_run(name, definition, earlier)
  }
}

// The ordinary way to start a run. If it's called off, the schedule goes back to `earlier`.
fn Daemon.save_then_run(
  edit self,
  name: Name,
  take definition: Definition,
  take earlier: Schedule,
) {
  @save()
  if not @must_call_off(definition) { return @start_run(name, definition) }

  @saves_start_afterward = @was_held_up(Clock.monotonic())
  @schedule = earlier  // The next `observe` forgets any passes that have gone stale.
  @save()
}

// The way to start the one run that follows a very slow save. Nothing can call it off.
fn Daemon.run_then_save(edit self, name: Name, take definition: Definition) {
  @start_run(name, definition)
  @save()
  @saves_start_afterward = false
}

fn Daemon.start_run(edit self, name: Name, take definition: Definition) {
  @shell.start(:run(name, definition))
  Log.line("{name}: started")
}

// Saving a run's start takes time, in which the daemon may have to stop, or the grounds for
// choosing that run may go stale.
fn Daemon.must_call_off(edit self, definition: Definition) -> Bool {
  claim last clocks.read returned reading
    and result
      == (Daemon.must_stop returned true
        or reading.has_jumped_since(@last_reading)
        or (definition.checks.size > 0 and reading.steady - @last_reading.steady > 1m))

  is_stopping = @must_stop()  // This may wait for the disk, so the clocks are read after it.
  reading = clocks.read()
  is_stopping
    or reading.has_jumped_since(@last_reading)
    or (@was_held_up(reading.steady) and not definition.checks.is_empty())
}

fn Daemon.must_stop(edit self) -> Bool {
  claim Lock.confirm called
  claim result == (@lock.is_lost or is_told_to_stop returned true)

  @has_lost_lock() or is_told_to_stop()
}

fn Daemon.has_lost_lock(edit self) -> Bool {
  @lock.confirm() catch _ {}  // Chores still run on a disk that's failing.
  @lock.is_lost
}

// A claim can ask about this, and not about `tasks.is_canceled` itself.
fn is_told_to_stop() -> Bool { tasks.is_canceled() }

fn Daemon.finish(edit self, outcome: Outcome) {
  claim if old @schedule.activity is :running(_, _, _) {
    after Schedule.finish returned _ { store.save called }
  }

  // Nothing but a failed check puts the next round off.
  claim (old @schedule.activity is :checking(_, _) and outcome.ending != :exited(0))
    or (@next_round == old @next_round and @is_round_due == old @is_round_due)

  activity = @schedule.activity
  @schedule.finish(outcome)
  if activity is :running(name, _, _) {
    Log.line("{name}: {system.unquoted_line(explain.ending(outcome.ending))}")
    @save()
  }

  // A check that has just failed isn't repeated until a whole interval has passed.
  if activity is :checking(_, _) and not outcome.is_success() {
    @next_round = Clock.monotonic() + @options.poll
    @is_round_due = false
  }
}

// If this fails, the daemon carries on from memory and tries again in each round.
fn Daemon.save(edit self) {
  claim before store.save(file, chores, _) {
    file == old @file and identical(chores, old @schedule.chores)
  }

  claim @needs_save == not store.save returned _
  claim store.save failed _
    or (last store.save(_, saved, _) returned _ and identical(saved, @schedule.chores))

  @needs_save = true
  store.save(@file, @schedule.chores, edit @lock) catch e {
    return Log.line("couldn't save the chores: {e}")
  }

  @needs_save = false
}

// Reads the clocks and the load, and tells the schedule if its checks are out of date.
fn Daemon.observe(edit self) -> Conditions {
  // The time and the load are both read in this call, and judged by the owner's options.
  claim last clocks.read returned reading
    and @last_reading == reading
    and result.now == reading.wall
  claim last read_load(limit, has_settled) returned judged
    and result.load == judged
    and limit == @options.max_load
    and has_settled == (@last_reading.steady - @awake_since >= @options.settle)

  // A sleep begins the settling time again, and no pass outlasts a sleep or a pause.
  claim @awake_since
    == if @last_reading.has_jumped_since(old @last_reading) {
      @last_reading.steady
    } else {
      old @awake_since
    }

  claim if @last_reading.has_jumped_since(old @last_reading)
      or @last_reading.steady - old @last_reading.steady > 1m {
    @schedule.passed.is_empty() and @schedule.activity is not :checking(_, _)
  } else {
    @schedule.activity == old @schedule.activity
  }

  // A command that has been given up stays so, and a request outlasts a sleep.
  claim if old @schedule.activity is :stopping { @schedule.activity is :stopping }
  claim identical(@schedule.asked, old @schedule.asked)

  // No chore changes, except that dates in the future are pulled back.
  claim every name, was in old @schedule.chores {
    @schedule.chores.get(name) is some(chore) and is_rewound(was, chore, result.now)
  }

  // Each stretch of time between two readings is counted toward `--patience`, once.
  claim if @options.alerts is not none {
    last alerts.count_times_late(was, chores, earlier, later) returned times
      and identical(was, old @alerter.times_late)
      and identical(chores, @schedule.chores)
      and earlier == old @last_reading
      and later == @last_reading
      and identical(@alerter.times_late, times)
  }

  reading = clocks.read()
  if reading.has_jumped_since(@last_reading) {
    Log.line("the machine has slept, or its clock was set")
    @schedule.wake()
    @awake_since = reading.steady
  }

  if @schedule.activity.is_in_checks() and @was_held_up(reading.steady) { @schedule.wake() }
  if @schedule.rewind(reading.wall) { @needs_save = true }
  if @options.alerts is not none {
    @alerter.times_late =
      alerts.count_times_late(@alerter.times_late, @schedule.chores, @last_reading, reading)
  }

  @last_reading = reading
  Conditions { now: reading.wall, load: read_load(@options.max_load, @has_settled()) }
}

// Whether so long has gone by since the last reading that a check's pass would be stale.
fn Daemon.was_held_up(self, now: MonotonicTime) -> Bool {
  now - @last_reading.steady > max_gap_in_checks
}

fn Daemon.has_settled(self) -> Bool { @last_reading.steady - @awake_since >= @options.settle }

fn read_load(limit: load.Average, has_settled: Bool) -> load.Load {
  claim before io.read_text(path) { path == load_file }
  claim (io.read_text failed _ and result is :unreadable)
    or (last io.read_text returned text and result == load.judge(text, limit, has_settled))

  load.judge(io.read_text(load_file) catch _ { return :unreadable }, limit, has_settled)
}
