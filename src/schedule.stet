// Decides which command starts next, and why each of the other chores has to wait. It uses no
// ports.
part schedule/turns

import ./chore {
  Chore, Definition, Outcome, Place, ShellLine, is_after_alert, is_after_other_start,
  is_after_restart, is_after_run, is_after_start, is_rewound,
}
import ./load { Load }

pub type Name = Text where is_name(it), "has to be letters, digits, dots, dashes and underscores"

fn is_name(text: Str) -> Bool {
  not text.is_empty() and text.bytes.all(c => c.is_letter() or c.is_digit() or c is '.' | '-' | '_')
}

// The chores, in the order that they were added.
pub type Chores = Map<Name, Chore>

pub data Conditions { now: Moment, load: Load }

pub data FailedCheck { command: ShellLine, outcome: Outcome }

// What keeps a chore from starting, even if nothing else is running.
pub type Obstacle =
  | not_due(due_in: Duration)
  | resting(left: Duration)
  | load(grace_left: Duration)
  | check(FailedCheck)

pub type Activity =
  | idle
  | checking(name: Name, check: ShellLine)
  | between_checks(name: Name)
  | running(name: Name, since: Moment, was_asked: Bool)
  | stopping  // The command is no longer wanted, and its outcome won't count.

// Whether this chore's own command is running. Its checks don't count.
pub fn Activity.is_running(self, name: Name) -> Bool {
  self is :running(active, _, _) and active == name
}

pub fn Activity.is_in_checks(self) -> Bool { self is :checking(_, _) | :between_checks(_) }

// Whether a command has been launched, and hasn't been reported to `finish` yet.
pub table has_command(activity: Activity) -> Bool {
  :idle or :between_checks(_)                       => false
  :checking(_, _) or :running(_, _, _) or :stopping => true
}

// The chore whose checks or run are under way.
spec fn attempted(activity: Activity) -> Name? {
  match activity {
    :checking(name, _) | :between_checks(name) | :running(name, _, _) => name
    :idle | :stopping => none
  }
}

// A command for the daemon to start.
pub type Launch = check(ShellLine) | run(name: Name, definition: Definition)

pub type Schedule {
  pub readonly chores: Chores,
  pub readonly activity: Activity = :idle,
  // The checks that have passed in the present attempt to start a chore, in order.
  pub readonly passed: List<ShellLine> = [],
  // These chores sit out the rest of the round, so that those behind them get a turn.
  pub readonly failed_checks: Map<Name, FailedCheck> = Map(),
  // The chores that the running alert names, less any that have since succeeded or been removed.
  pub readonly in_alert: Set<Name> = Set(),
  // The chores that are asked for and haven't started yet, numbered in the order of asking.
  pub readonly asked: Map<Name, Size> = Map(),
  request_count: Size = 0,
}
  // A pass isn't kept for a later attempt.
  claim @activity is :checking(_, _) | :between_checks(_) or @passed.is_empty()

  // An attempt is on a chore that's in the schedule, and works down that chore's list of checks.
  claim if attempted(@activity) is some(name) {
    @chores.get(name) is some(chore)
      and @passed == chore.definition.checks.first_items(@passed.size)
      and if @activity is :checking(_, check) { chore.definition.checks.get(@passed.size) == check }
  }

  // Only `advance` and `finish` take an attempt further. Any other method either gives it up, or
  // leaves it just as it was, with the same definition.
  claim every pub method except [advance, finish] {
    has_command(@activity) == has_command(old @activity)
      and if attempted(@activity) is some(name) {
        @activity == old @activity
          and identical(@passed, old @passed)
          and @chores.get(name)?.definition == (old @chores).get(name)?.definition
      }
  }

  // Only a change to its own chore or a sleep can give an attempt up.
  claim every pub method except [advance, finish, replace, remove, wake] {
    @activity == old @activity
  }

  // A chore is only blocked by a check of its own that failed.
  claim every name, failed in @failed_checks {
    @chores.get(name) is some(chore)
      and chore.definition.checks.has(failed.command)
      and failed.outcome.ending != :exited(0)
  }

  // No chore is blocked or let go, except by the methods that say exactly when.
  claim every pub method except [replace, remove, ask, finish, begin_round, wake] {
    identical(@failed_checks, old @failed_checks)
  }

  // No chore is gained, lost or changed, except by the methods that say exactly how.
  claim every method except [
    record_restart,
    add,
    replace,
    remove,
    advance,
    finish,
    finish_alert,
    rewind,
  ] { identical(@chores, old @chores) }

  // No chore joins or leaves an alert, except by the methods that say exactly when.
  claim every method except [begin_alert, finish_alert, finish, remove] {
    identical(@in_alert, old @in_alert)
  }

  // A request is for a chore that's in the schedule, and none stands while that chore runs.
  claim every name, number in @asked { @chores.has(name) and number < @request_count }
  claim if @activity is :running(name, _, _) { not @asked.has(name) }

  // No request is made or dropped, except by the methods that say exactly when.
  claim every pub method except [ask, advance, replace, remove] { identical(@asked, old @asked) }

// Every entry but this one is as it was, and no other has appeared.
spec fn differ_only_at<T: Equal>(name: Name, was: Map<Name, T>, now: Map<Name, T>) -> Bool {
  every other: Name { other == name or now.get(other) == was.get(other) }
}

pub fn Schedule.new(take chores: Chores) -> Schedule {
  claim identical(result.chores, chores)
  claim result.activity is :idle and result.failed_checks.is_empty() and result.in_alert.is_empty()
  claim result.asked.is_empty()

  Schedule { chores }
}

// Counts the runs that the last daemon left unfinished.
pub fn Schedule.record_restart(edit self) {
  claim every name, _ in @chores { (old @chores).has(name) }
  claim every name, was in old @chores {
    @chores.get(name) is some(chore) and is_after_restart(was, chore)
  }

  for _, edit chore in @chores { chore.record_restart() }
}

pub type Refusal = name_taken | no_such_chore | replace_while_running | ask_while_running

pub fn Schedule.add(edit self, name: Name, take definition: Definition, now: Moment) {
  claim fails == (old @chores).has(name)
  claim if fails { identical(self, old self) }
  claim differ_only_at(name, old @chores, @chores)
  claim if succeeds {
    @chores.get(name) is some(chore)
      and chore.definition == definition
      and chore.added == now
      and chore.last_success is none
      and chore.last_start is none
      and chore.failures is none
      and chore.runs_cut_short == 0
      and chore.last_alert is none
  }

  if @chores.has(name) { fail Refusal.name_taken }
  @chores[name] = Chore.new(definition, now)
}

pub fn Schedule.replace(edit self, name: Name, take definition: Definition) {
  spec is_running = old @activity is :running(active, _, _) and active == name
  claim succeeds == ((old @chores).has(name) and not is_running)
  claim if fails { identical(self, old self) }
  claim differ_only_at(name, old @chores, @chores)
  claim if succeeds {
    @chores.get(name) is some(chore) and chore.definition == definition and chore.failures is none
  }

  claim if succeeds { not @failed_checks.has(name) and not @asked.has(name) }
  claim differ_only_at(name, old @asked, @asked)
  claim differ_only_at(name, old @failed_checks, @failed_checks)
  claim if attempted(old @activity) != name { @activity == old @activity }
  claim has_command(@activity) == has_command(old @activity)
  claim every other, was in old @chores {
    @chores.get(other) is some(chore)
      and chore.added == was.added
      and chore.last_success == was.last_success
      and chore.last_start == was.last_start
      and chore.runs_cut_short == was.runs_cut_short
      and chore.last_alert == was.last_alert
      and chore.passed_over == was.passed_over
  }

  // The old command's success would be taken for the new one's.
  if @activity.is_running(name) { fail Refusal.replace_while_running }
  if not @chores.has(name) { fail Refusal.no_such_chore }
  @abandon(name)
  @chores[name].redefine(definition)
}

pub fn Schedule.remove(edit self, name: Name) {
  claim succeeds == (old @chores).has(name)
  claim if fails { identical(self, old self) }
  claim not @chores.has(name) and differ_only_at(name, old @chores, @chores)
  claim not @asked.has(name) and differ_only_at(name, old @asked, @asked)
  claim differ_only_at(name, old @failed_checks, @failed_checks)
  claim if attempted(old @activity) != name { @activity == old @activity }

  // A running alert can't silence a new chore of the same name.
  claim if succeeds {
    every other: Name {
      @in_alert.has(other) == ((old @in_alert).has(other) and other != name)
    }
  }

  // A command that's being stopped still keeps the next one from starting.
  claim has_command(@activity) == has_command(old @activity)

  if not @chores.has(name) { fail Refusal.no_such_chore }
  @abandon(name)
  @chores.retain((other, _) => other != name)
  _ = @in_alert.swap_remove(name)
}

// Asks for one run of a chore, which then waits for nothing but its checks and its turn.
pub fn Schedule.ask(edit self, name: Name) {
  spec is_running = old @activity is :running(active, _, _) and active == name
  claim succeeds == ((old @chores).has(name) and not is_running)
  claim if fails or (old @asked).has(name) { identical(self, old self) }
  claim differ_only_at(name, old @asked, @asked)
  claim differ_only_at(name, old @failed_checks, @failed_checks)

  // A new request goes behind all that stand, and its chore's checks get another try.
  claim if succeeds and not (old @asked).has(name) {
    not @failed_checks.has(name)
      and @asked.get(name) is some(number)
      and every _, earlier in old @asked { earlier < number }
  }

  if not @chores.has(name) { fail Refusal.no_such_chore }
  if @activity.is_running(name) { fail Refusal.ask_while_running }
  if @asked.has(name) { return }
  @asked[name] = @request_count
  @request_count += 1
  _ = @failed_checks.swap_remove(name)
}

// Gives up any attempt or request to run this chore, and forgets what its checks said.
fn Schedule.abandon(edit self, name: Name) {
  _ = @asked.swap_remove(name)
  _ = @failed_checks.swap_remove(name)
  match @activity {
    :checking(active, _) | :running(active, _, _) if active == name => @end_attempt(:stopping)
    :between_checks(active) if active == name => @end_attempt(:idle)
    else => {}
  }
}

pub fn Schedule.obstacle(self, name: Name, chore: Chore, conditions: Conditions) -> Obstacle? {
  spec lateness = chore.overdue(conditions.now)
  spec is_due = lateness >= 0s and chore.rest_left(conditions.now) is none
  spec load_allows = conditions.load is :low or lateness >= chore.definition.grace
  spec is_wanted = @asked.has(name) or (is_due and load_allows)
  claim (result is none) == (is_wanted and not @failed_checks.has(name))

  if @asked.has(name) { return :check(try @failed_checks.get(name)) }
  overdue = chore.overdue(conditions.now)
  if overdue < 0s { return :not_due(-overdue) }
  if chore.rest_left(conditions.now) is some(left) { return :resting(left) }
  grace_left = chore.definition.grace - overdue
  if grace_left > 0s and conditions.load is not :low { return :load(grace_left) }
  :check(try @failed_checks.get(name))
}

// Returns the command to start now, if there is one. Its outcome has to be passed to `finish`.
// The chore is chosen afresh after each check, since the load may have risen in the meantime.
pub fn Schedule.advance(edit self, conditions: Conditions) -> Launch? {
  // One command runs at a time, and there's never a pause while a chore is ready.
  claim (result is none) == (has_command(old @activity) or (old self).next(conditions) is none)
  claim has_command(@activity) == (has_command(old @activity) or result is not none)

  // Only the next chore runs, and only once its whole list of checks has passed, in order.
  claim if result is some(:run(name, definition)) {
    (old self).next(conditions) == name
      and @chores.get(name)?.definition == definition
      and (definition.checks.is_empty() or old @passed == definition.checks)
      and @activity == :running(name, conditions.now, (old @asked).has(name))
  }

  // Unless it's asked for, nothing runs twice in a period, or on a busy machine while it could
  // still wait.
  claim if result is some(:run(name, definition))
      and not (old @asked).has(name)
      and @chores.get(name)?.last_success is some(at) {
    conditions.now - at >= definition.period
      and (conditions.load is :low or conditions.now - at - definition.period >= definition.grace)
  }

  // Nor is a broken chore started straight after its rest began, which leaves room for the others.
  claim if result is some(:run(name, definition))
      and not (old @asked).has(name)
      and @chores.get(name)?.failures?.rest is some(rest) {
    conditions.now - rest.since >= min(definition.period, 5m)
  }

  // Passes only count for the chore that they were run for, even if another has the same check.
  claim if result is some(:run(name, definition)) and not definition.checks.is_empty() {
    old @activity == :between_checks(name)
  }

  claim if not @passed.is_empty() { attempted(@activity) == attempted(old @activity) }

  // A check is the next chore's. It's the one after those that have passed, so they come to an end.
  claim if result is some(:check(check)) {
    (old self).next(conditions) is some(name)
      and @activity == :checking(name, check)
      and @chores.get(name) is some(chore)
      and chore.definition.checks.get(@passed.size) == check
      and if old @activity == :between_checks(name) { identical(@passed, old @passed) }
  }

  // Passes aren't kept while a chore waits.
  claim @activity is not :between_checks(_)
  claim @passed.is_empty() or @passed == old @passed
  claim if result is none and has_command(old @activity) { identical(self, old self) }

  // A run uses up its own chore's request, and nothing else uses one up.
  claim if result is some(:run(name, _)) {
    not @asked.has(name) and differ_only_at(name, old @asked, @asked)
  } else {
    identical(@asked, old @asked)
  }

  // Each run is recorded as that chore's start, and a check isn't. Of the others, it only notes who
  // was passed over.
  claim if result is some(:run(name, _)) {
    (every other, _ in @chores { (old @chores).has(other) }) and every other, was in old @chores {
      is_ready = (old self).obstacle(other, was, conditions) is none
      @chores.get(other) is some(chore)
        and if other == name {
          is_after_start(was, chore, conditions.now)
        } else {
          is_after_other_start(was, chore, is_ready, conditions.now)
        }
    }
  } else {
    identical(@chores, old @chores)
  }

  if has_command(@activity) { return none }
  name = @next(conditions) else {
    @end_attempt(:idle)
    return none
  }

  if @activity != :between_checks(name) { @passed.clear() }
  definition = (@chores.get(name) else panic("the next chore is in the schedule")).definition
  if definition.checks.get(@passed.size) is some(check) {
    @activity = :checking(name, check)
    return :check(check)
  }

  ready = @ready(conditions)
  pass_over(edit @chores, ready, conditions.now)
  @chores[name].record_start(conditions.now)
  was_asked = @asked.swap_remove(name) is not none
  @end_attempt(:running(name, conditions.now, was_asked))
  :run(name, definition)
}

fn Schedule.end_attempt(edit self, take activity: Activity) {
  proved require activity is :idle | :stopping
    or (activity is :running(name, _, _) and @chores.has(name) and not @asked.has(name))

  @passed.clear()
  @activity = activity
}

// Takes the outcome of the command that `advance` last returned.
pub fn Schedule.finish(edit self, take outcome: Outcome) {
  require has_command(@activity)
  claim not has_command(@activity)

  // The attempt only goes on after a check that exited with 0, and stays with the same chore. That
  // check counts as one pass, and nothing else counts as any.
  claim if old @activity is :checking(name, check) and outcome.ending == :exited(0) {
    @activity == :between_checks(name) and @passed == old @passed + [check]
  } else {
    @activity is :idle and @passed.is_empty()
  }

  // A success resets the age of the chore that was running, and nothing else changes any age.
  claim every name, was in old @chores {
    @chores.get(name) is some(chore)
      and chore.added == was.added
      and chore.last_success
        == if old @activity is :running(active, _, _)
            and active == name
            and outcome.ending == :exited(0) {
              some(outcome.at)
            } else {
              was.last_success
            }
  }

  // The outcome goes to the chore that was running, so that it rests if it failed unasked.
  claim if old @activity is :running(name, _, was_asked) {
    differ_only_at(name, old @chores, @chores)
      and (old @chores).get(name) is some(was)
      and @chores.get(name) is some(chore)
      and is_after_run(was, chore, outcome, was_asked)
  } else {
    identical(@chores, old @chores)
  }

  // A failed check blocks that chore alone, and the end of any run begins a new round.
  claim match old @activity {
    :checking(name, command) if outcome.ending != :exited(0) => @failed_checks.get(name)
        == FailedCheck { command, outcome }
      and differ_only_at(name, old @failed_checks, @failed_checks)
    :running(_, _, _) => @failed_checks.is_empty()
    else => identical(@failed_checks, old @failed_checks)
  }

  // A success takes its chore out of a running alert, which is old news by then.
  claim every name: Name {
    has_succeeded =
      old @activity is :running(active, _, _) and active == name and outcome.ending == :exited(0)
    @in_alert.has(name) == ((old @in_alert).has(name) and not has_succeeded)
  }

  match copy @activity {
    :checking(name, check) if outcome.is_success() => {
      @activity = :between_checks(name)
      @passed.push(check)
    }
    :checking(name, command) => {
      @failed_checks[name] = FailedCheck { command, outcome }
      @end_attempt(:idle)
    }
    :running(name, _, was_asked) => {
      edit chore = @chores.get(name) else panic("a running chore is in the schedule")
      if outcome.is_success() { _ = @in_alert.swap_remove(name) }
      chore.record_run(outcome, was_asked)
      @activity = :idle
      @begin_round()
    }
    :stopping => @activity = :idle
    :idle | :between_checks(_) => panic("no command was running")
  }
}

// Gives the chores whose checks failed another try. It does nothing until the present round is
// over, or a few slow checks that keep failing could use up all of the time.
pub fn Schedule.begin_round(edit self) {
  claim if old @activity is :idle { @failed_checks.is_empty() } else { identical(self, old self) }

  // Whatever its checks said before, a chore that's out of grace and rested is ready again.
  claim every name, chore in @chores {
    every conditions: Conditions {
      is_out_of_grace = chore.overdue(conditions.now) >= chore.definition.grace
      if @activity is :idle and is_out_of_grace and chore.rest_left(conditions.now) is none {
        @obstacle(name, chore, conditions) is none
      }
    }
  }

  if @activity is :idle { @failed_checks.clear() }
}

// Forgets all that the checks have said, since the machine may have been unplugged as it slept. A
// chore that's already running carries on.
pub fn Schedule.wake(edit self) {
  claim has_command(@activity) == has_command(old @activity)
  claim @passed.is_empty() and @activity is not :checking(_, _)
  claim @failed_checks.is_empty()
  claim if old @activity is :running(_, _, _) { @activity == old @activity }

  @failed_checks.clear()
  match @activity {
    :checking(_, _) => @end_attempt(:stopping)
    :between_checks(_) => @end_attempt(:idle)
    :idle | :running(_, _, _) | :stopping => {}
  }
}

// Notes which chores an alert names. Its outcome has to be passed to `finish_alert`.
pub fn Schedule.begin_alert(edit self, take names: Set<Name>) {
  claim identical(@in_alert, names)

  @in_alert = names
}

pub fn Schedule.finish_alert(edit self, outcome: Outcome) {
  // A delivery is recorded for just the chores that it named, and only if it exited with 0.
  claim every name, _ in @chores { (old @chores).has(name) }
  claim every name, was in old @chores {
    @chores.get(name) is some(chore)
      and if outcome.ending == :exited(0) and (old @in_alert).has(name) {
        is_after_alert(was, chore, outcome.at)
      } else {
        chore == was
      }
  }

  claim @in_alert.is_empty()

  for name, edit chore in @chores {
    if outcome.is_success() and @in_alert.has(name) { chore.record_alert(outcome.at) }
  }

  @in_alert.clear()
}

// Mends the dates that are in the future, and returns whether there were any.
pub fn Schedule.rewind(edit self, now: Moment) -> Bool {
  claim every name, _ in @chores { (old @chores).has(name) }
  claim every name, was in old @chores {
    @chores.get(name) is some(chore) and is_rewound(was, chore, now)
  }

  claim result == any name, was in old @chores { @chores.get(name) != was }

  var was_ahead = false
  for _, edit chore in @chores {
    if chore.rewind(now) { was_ahead = true }
  }

  was_ahead
}
