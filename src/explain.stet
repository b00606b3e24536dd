// Puts the schedule into words for its owner.
import unicode
import ./chore { Chore, Ending, Outcome }
import ./load { Load }
import ./schedule { Conditions, Name, Obstacle, Refusal, Schedule }

table Unit | seconds: Int | suffix: Str {
  day      | 86_400       | "d"
  hour     | 3600         | "h"
  minute   | 60           | "m"
  second   | 1            | "s"
}

// Writes a length of time in its largest unit and the one below that, as in "3d 4h".
pub fn roughly(length: Duration) -> Text {
  var left = length.seconds(), parts = List<Text>()
  for unit in Unit.all.filter(unit => unit.seconds <= left).first_items(2) {
    if left >= unit.seconds { parts.push("{left / unit.seconds}{unit.suffix}") }
    left %= unit.seconds
  }

  if parts.is_empty() { "0s" } else { parts.join(" ") }
}

pub fn ending(how: Ending) -> Text {
  match how {
    :exited(0) => "succeeded"
    :exited(code) => "exited with {code}"
    :killed(signal) => "was killed by signal {signal}"
    :timed_out => "ran out of time"
    :stopped => "was stopped"
    :not_started(reason) => "couldn't start: {reason}"
  }
}

// A command's last line usually says what went wrong.
fn failure(outcome: Outcome, now: Moment) -> Text {
  summary = "{ending(outcome.ending)} ({roughly(now - outcome.at)} ago)"
  last_line = outcome.output.trim().lines().last() else return summary
  "{summary}: {last_line}"
}

fn load_problem(load: Load) -> Text {
  match load {
    :high(average, limit) => "{average} is above {limit}"
    :settling => "it's too soon after starting or waking to tell"
    :unreadable => "/proc/loadavg can't be read"
    :low => panic("low load is never an obstacle")
  }
}

fn describe_obstacle(obstacle: Obstacle, chore: Chore, conditions: Conditions) -> Text {
  match obstacle {
    :not_due(_) => {
      latest = chore.failures?.latest else return "not due yet"
      "not due yet, and its last run {failure(latest, conditions.now)}"
    }
    :resting(left) => {
      latest = chore.failures?.latest else panic("a chore only rests after a failure")
      "will retry in {roughly(left)}, as its last run {failure(latest, conditions.now)}"
    }
    :load(grace_left) =>
      "waiting up to {roughly(grace_left)} more for low load: {load_problem(conditions.load)}"
    :check(failed) =>
      "blocked, as the check `{failed.command}` {failure(failed.outcome, conditions.now)}"
  }
}

// Says what a chore is doing, or why it's waiting.
fn state(schedule: Schedule, name: Name, chore: Chore, conditions: Conditions) -> Text {
  text = match schedule.activity {
    :running(active, since, _) if active == name => "running for {roughly(conditions.now - since)}"
    :checking(active, check) if active == name => "running the check `{check}`"
    _ if schedule.obstacle(name, chore, conditions) is some(obstacle) =>
      describe_obstacle(obstacle, chore, conditions)
    :running(active, _, _) => "waiting for {active} to finish"
    :checking(active, _) => "waiting for the checks of {active}"
    :stopping => "waiting for a canceled command to stop"
    :idle | :between_checks(_) => "ready to start"
  }

  if schedule.asked.has(name) { "{text} (asked for)" } else { text }
}

fn due(chore: Chore, now: Moment) -> Text {
  overdue = chore.overdue(now)
  if overdue < 0s { "in {roughly(-overdue)}" } else { "{roughly(overdue)} ago" }
}

fn most_overdue_first(schedule: Schedule, now: Moment) -> List<Name> {
  schedule.chores.keys().sorted_by(name => -schedule.chores[name].overdue(now))
}

// Returns a table with a line for each chore, the most overdue first.
pub fn status(schedule: Schedule, conditions: Conditions) -> Text {
  if schedule.chores.is_empty() { return "no chores\n" }

  var rows: List<List<Text>> = [["CHORE", "DUE", "STATE"]]
  for name in most_overdue_first(schedule, conditions.now) {
    chore = schedule.chores[name]
    rows.push([name, due(chore, conditions.now), state(schedule, name, chore, conditions)])
  }

  unicode.format_table(rows, [])
}

// Returns a line for each late chore.
pub fn late(schedule: Schedule, conditions: Conditions) -> Text {
  names = schedule.chores.keys().filter(name => schedule.chores[name].is_late(conditions.now))
  late_lines(schedule, Set.of(names), conditions)
}

// Returns a line for each of these late chores, in the order of `status`.
pub fn late_lines(schedule: Schedule, names: Set<Name>, conditions: Conditions) -> Text {
  var rows = List<List<Text>>()
  for name in most_overdue_first(schedule, conditions.now) {
    if not names.has(name) { continue }
    chore = schedule.chores[name]
    overdue = roughly(chore.overdue(conditions.now))
    var line = "{name} is {overdue} overdue: {state(schedule, name, chore, conditions)}"
    if chore.runs_cut_short > 0 { line.add("; runs cut short: {chore.runs_cut_short}") }
    rows.push([line])
  }

  // A table of one column replaces control characters just as that of `status` does.
  unicode.format_table(rows, [])
}

// Returns all that's known about one chore, or none if there's no such chore.
pub fn details(schedule: Schedule, name: Name, conditions: Conditions) -> Text? {
  chore = try schedule.chores.get(name)
  definition = chore.definition
  var rows: List<List<Text>> = [
    ["command", definition.command],
    ["every", roughly(definition.period)],
    ["grace", roughly(definition.grace)],
    ["late after", roughly(definition.allowance())],
  ]

  if definition.timeout is some(timeout) { rows.push(["timeout", roughly(timeout)]) }
  for check in definition.checks { rows.push(["check", check]) }
  last_success = chore.last_success.map(at => "{roughly(conditions.now - at)} ago") else "never"
  rows.push(["succeeded", last_success])
  rows.push(["due", due(chore, conditions.now)])
  rows.push(["state", state(schedule, name, chore, conditions)])
  if chore.last_alert is some(at) { rows.push(["alerted", "{roughly(conditions.now - at)} ago"]) }
  if chore.failures is some(failures) {
    rows.push(["failures", "{failures.count} in a row; the last {ending(failures.latest.ending)}"])
    for line in failures.latest.output.lines() { rows.push(["output", line.replace("\t", " ")]) }
  }

  unicode.format_table(rows, [])
}

pub fn refusal(reason: Refusal, name: Str) -> Text {
  match reason {
    :name_taken => "there's already a chore named {name}; use `replace` to change it"
    :no_such_chore => "there's no chore named {name}"
    :replace_while_running => "{name} is running; wait for it to finish, or remove it"
    :ask_while_running => "{name} is already running"
  }
}
