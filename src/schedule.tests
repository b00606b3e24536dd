import ./chore { Definition, Ending }
import ./samples { at, daily, ended }

fn quiet(offset: Duration) -> Conditions { Conditions { now: at(offset), load: :low } }
fn busy(offset: Duration) -> Conditions { Conditions { now: at(offset), load: :high(3, 1) } }

// Returns a daily chore that falls due at this time.
fn due_at(offset: Duration) -> Chore { Chore.new(daily("true"), at(offset)) }

fn schedule_of(chores: [(Name, Chore)]) -> Schedule { Schedule.new(Map.of_pairs(chores)) }

test "the most overdue chore goes first, and the older entry wins a tie" {
  schedule = schedule_of([("a", due_at(2h)), ("c", due_at(1h)), ("b", due_at(1h))])
  expect schedule.next(quiet(0s)) is none
  expect schedule.next(quiet(3h)) == "c"
}

test "removing or replacing a chore doesn't change who wins a tie" {
  var schedule = schedule_of([("a", due_at(0s)), ("b", due_at(0s)), ("c", due_at(0s))])
  schedule.remove("a")
  schedule.replace("b", daily("new"))
  expect schedule.play(quiet(0s)) == "b c"
}

test "a chore waits for low load until its grace time has passed" {
  schedule = schedule_of([("a", due_at(0s))])
  load = each(Load.high(3, 1), Load.settling, Load.unreadable)
  expect schedule.next(Conditions { now: at(6h - 1s), load }) is none
  expect schedule.next(Conditions { now: at(6h), load }) == "a"
}

test "a chore that's waiting for low load doesn't hold up one that's past its grace time" {
  urgent = Chore.new(Definition { ..daily("true"), grace: 0s }, at(1h))
  schedule = schedule_of([("patient", due_at(0s)), ("urgent", urgent)])
  expect schedule.next(busy(2h)) == "urgent"
  expect schedule.next(quiet(2h)) == "patient"
}

test "a chore that has just failed lets the others go first" {
  var broken = due_at(0s)
  broken.record_run(ended(2h, :exited(1)), was_asked: false)
  schedule = schedule_of([("broken", broken), ("other", due_at(1h))])
  expect schedule.next(quiet(2h)) == "other"
  expect schedule.next(quiet(2h + 5m)) == "broken"
}

// Returns a daily chore that fell due at one time, and whose run at another was cut short.
fn cut_short(due: Duration, start: Duration) -> Chore {
  var chore = due_at(due)
  chore.record_start(at(start))
  chore
}

test "a chore that has started goes behind those that were waiting, even in a tie" {
  var schedule = schedule_of([
    ("late", due_at(2h + 1s)),
    ("b", cut_short(1h, 2h)),
    ("a", cut_short(0s, 2h)),
    ("tied", due_at(2h)),
    ("prompt", cut_short(1h, 1h)),
    ("early", due_at(1h)),
  ])
  expect schedule.play(quiet(3h)) == "early prompt tied b a late"
}

test "a start from before a chore fell due doesn't lose it a tie" {
  var regular = cut_short(0s, 0s)
  regular.record_run(ended(1h, :exited(0)), was_asked: false)
  expect schedule_of([("regular", regular), ("new", due_at(25h))]).next(quiet(25h)) == "regular"
}

test "replacing a chore doesn't forget its start" {
  var schedule = schedule_of([("a", cut_short(0s, 2h)), ("b", due_at(1h))])
  schedule.replace("a", daily("mended"))
  expect schedule.play(quiet(3h)) == "b a"
}

test "a start that's dated in the future is pulled back" {
  var schedule = schedule_of([("a", cut_short(0s, 1000h))])
  expect schedule.rewind(at(1h))
  schedule.add("b", daily("true"), at(2h))
  expect schedule.play(quiet(3h)) == "a b"
}

fn checked(offset: Duration, checks: List<ShellLine>) -> Chore {
  Chore.new(Definition { ..daily("true"), checks }, at(offset))
}

// Plays the daemon's part until nothing is ready, and lists the checks and chores that it started.
// Those in `failing` exit with 1.
fn Schedule.play(edit self, conditions: Conditions, failing: [Text] = []) -> Text {
  var started = List<Text>()
  while @advance(conditions) is some(launch) {
    expect @advance(conditions) is none
    word: Text = match launch {
      :check(command) => command
      :run(name, _) => name
    }

    @finish(Outcome { at: conditions.now, ending: :exited(if failing.has(word) { 1 } else { 0 }) })
    started.push(word)
  }

  started.join(" ")
}

test "a chore's checks run in order before each of its runs" {
  var schedule = schedule_of([("backup", checked(0s, ["power", "wifi"]))])
  expect schedule.play(quiet(0s)) == "power wifi backup"
  expect schedule.play(quiet(1h)) == ""
  expect schedule.play(quiet(24h)) == "power wifi backup"
}

type Probe = power | wifi | disk

test "any list of checks is run as it's written, up to the first that fails" (
  probes: List<Probe>,
  failing_at: u8?,
) {
  checks: List<ShellLine> = probes.map(probe => "{probe.name}")
  var schedule = schedule_of([("a", checked(0s, checks))])
  for index, check in checks {
    expect schedule.advance(quiet(0s)) == :check(check)
    is_failing = failing_at is some(position) and position == index
    schedule.finish(ended(0s, :exited(if is_failing { 1 } else { 0 })))
    if is_failing {
      expect schedule.advance(quiet(0s)) is none
      return
    }
  }

  expect schedule.advance(quiet(0s)) is some(:run(_, _))
}

test "a failed check stops a chore however late it is, and a pass isn't kept" {
  var schedule = schedule_of([("backup", checked(0s, ["power", "wifi"]))])
  expect schedule.play(quiet(24h * 365), failing: ["wifi"]) == "power wifi"
  expect schedule.play(quiet(24h * 365)) == ""
  schedule.begin_round()
  expect schedule.play(quiet(24h * 365), failing: ["power"]) == "power"
}

test "a chore whose check fails lets the others go, and is tried again after each of them" {
  var schedule = schedule_of([("a", checked(0s, ["power"])), ("b", due_at(1h)), ("c", due_at(2h))])
  expect schedule.play(quiet(3h), failing: ["power"]) == "power b power c power"
}

test "a check isn't a start, so a chore whose check failed keeps its place" {
  var schedule = schedule_of([("a", checked(0s, ["power"])), ("b", due_at(1h))])
  _ = schedule.advance(quiet(2h))
  schedule.finish(ended(2h, :exited(1)))
  schedule.begin_round()
  expect schedule.play(quiet(3h)) == "power a b"
}

test "a chore goes back to waiting if the load rises during its checks" {
  var schedule = schedule_of([("backup", checked(0s, ["power"]))])
  expect schedule.advance(quiet(0s)) == :check("power")
  schedule.finish(ended(10s, :exited(0)))
  expect schedule.advance(busy(10s)) is none
  expect schedule.play(quiet(1h)) == "power backup"
}

test "one chore's pass doesn't count for another that has the same check" {
  urgent = Chore.new(Definition { ..daily("true"), grace: 0s, checks: ["power"] }, at(1h))
  var schedule = schedule_of([("patient", checked(0s, ["power"])), ("urgent", urgent)])
  expect schedule.advance(quiet(2h)) == :check("power")
  schedule.finish(ended(2h, :exited(0)))
  expect schedule.play(busy(2h)) == "power urgent"
}

test "a sleep or a replacement starts the checks over, during a check or after it" {
  var schedule = schedule_of([("a", checked(0s, ["power"]))])
  _ = schedule.advance(quiet(0s))
  has_ended = each(false, true)
  if has_ended { schedule.finish(ended(0s, :exited(0))) }
  if each(false, true) {
    schedule.wake()
  } else {
    schedule.replace("a", Definition { ..daily("new"), checks: ["power"] })
  }

  if not has_ended { schedule.finish(ended(0s, :exited(0))) }
  expect schedule.play(quiet(0s)) == "power a"
}

test "a name can only be added once, and only a known one can be replaced or removed" {
  var schedule = schedule_of([])
  schedule.add("a", daily("true"), at(0s))
  expect schedule.add("a", daily("false"), at(0s)) fails :name_taken
  expect schedule.replace("b", daily("false")) fails :no_such_chore
  expect schedule.remove("b") fails :no_such_chore
}

test "a replaced chore keeps its age, and needn't rest after the old command's failure" {
  var schedule = schedule_of([("a", due_at(0s))])
  expect schedule.play(quiet(1h), failing: ["a"]) == "a"
  schedule.replace("a", daily("mended"))
  expect schedule.chores["a"].overdue(at(1h)) == 1h
  expect schedule.advance(quiet(1h)) == :run("a", daily("mended"))
  expect schedule.replace("a", daily("again")) fails :replace_while_running
}

test "a chore that's replaced during its checks starts them over" {
  var schedule = schedule_of([("a", checked(0s, ["power"]))])
  _ = schedule.advance(quiet(0s))
  schedule.replace("a", Definition { ..daily("true"), checks: ["power", "wifi"] })
  schedule.finish(ended(0s, :exited(0)))
  expect schedule.play(quiet(0s)) == "power wifi a"
}

test "a removed chore's run isn't credited to a new chore of the same name" {
  var schedule = schedule_of([("a", due_at(0s))])
  _ = schedule.advance(quiet(0s))
  schedule.remove("a")
  schedule.add("a", daily("new"), at(0s))
  expect schedule.advance(quiet(0s)) is none
  schedule.finish(ended(1s, :exited(0)))
  expect schedule.advance(quiet(1s)) == :run("a", daily("new"))
}

type Index = Int where 0 <= it < 3

type Step =
  | pass_hours(u8)
  | set_load(is_low: Bool)
  | set_power(Bool)
  | set_broken(Bool)
  | ask(Index)

data Job { name: Name, period: Duration, grace: Duration, needs_power: Bool }

const jobs: List<Job> = [
  Job { name: "backup", period: 24h, grace: 6h, needs_power: true },
  Job { name: "index", period: 24h, grace: 48h, needs_power: false },
  Job { name: "trim", period: 168h, grace: 0s, needs_power: false },
]

// The model is written from the spec. Its steps are an hour or more apart, and it has at most three
// failures in a row, so a rest is always over by the next step.
test "the chores that run, and their order, match a plain model" (steps: List<Step>) {
  var schedule = schedule_of([]), due = Map<Text, Duration>(), failures = 0
  var starts = Map<Text, Duration>(), asked = Set<Text>()
  for job in jobs {
    checks: List<ShellLine> = if job.needs_power { ["power"] } else { [] }
    schedule.add(
      job.name,
      Definition { command: "true", period: job.period, grace: job.grace, checks },
      at(0s),
    )
    due[job.name] = 0s
  }

  var now = 0s, is_low = false, has_power = false, is_broken = false
  for step in steps {
    now += 1h
    match step {
      :pass_hours(hours) => now += 1h * Int(hours)
      :set_load(value) => is_low = value
      :set_power(value) => has_power = value
      :set_broken(value) => is_broken = value
      :ask(_) => {}
    }

    // A request is made once the chores that were ready have had their turns.
    schedule.begin_round()
    for is_asking in [false, true] {
      if is_asking {
        :ask(index) = step else break
        schedule.ask(jobs[index].name)
        asked.add(jobs[index].name)
      }

      var failing = List<Text>(), expected = List<Text>()
      if not has_power { failing.push("power") }
      if is_broken and failures < 3 { failing.push("index") }
      line = jobs.sorted_by(job => {
        start = starts.get(job.name) else -1h
        (not asked.has(job.name), max(due[job.name], start), start >= due[job.name])
      })

      for job in line {
        late = now - due[job.name]
        is_its_time = not is_asking and late >= 0s and (is_low or late >= job.grace)
        if not (is_its_time or asked.has(job.name)) or (job.needs_power and not has_power) {
          continue
        }

        expected.push(job.name)
        _ = asked.swap_remove(job.name)
        starts[job.name] = now
        if not failing.has(job.name) { due[job.name] = now + job.period }
        if job.name == "index" {
          failures = if failing.has("index") { failures + 1 } else { 0 }
        }
      }

      started = schedule.play(if is_low { quiet(now) } else { busy(now) }, failing)
      expect started.words().filter(word => word != "power").join(" ") == expected.join(" ")
    }
  }
}

fn Schedule.alerted(self) -> Text {
  @chores.keys().filter(name => @chores[name].last_alert is not none).join(" ")
}

test "an alert is remembered by the chores that it named, if it exits with 0" {
  var schedule = schedule_of([("a", due_at(0s)), ("b", due_at(0s)), ("c", due_at(0s))])
  schedule.begin_alert(Set.of(["b"]))
  schedule.finish_alert(ended(1h, each(:exited(1), :killed(9), :timed_out, :not_started("no sh"))))
  expect schedule.alerted() == ""
  schedule.begin_alert(Set.of(["a", "c"]))
  schedule.finish_alert(ended(2h, :exited(0)))
  expect schedule.alerted() == "a c" and schedule.chores["a"].last_alert == at(2h)
}

test "a success or a removal wipes a delivery, even while its alert runs, and nothing else does" {
  is_delivered_first = each(false, true)
  names: List<Name> = ["good", "broken", "replaced", "removed"]
  var schedule = schedule_of(names.map(name => (copy name, due_at(0s))))
  schedule.begin_alert(Set.of(names))
  if is_delivered_first { schedule.finish_alert(ended(1h, :exited(0))) }
  _ = schedule.play(quiet(1h), failing: ["broken", "replaced", "removed"])
  schedule.replace("replaced", daily("new"))
  schedule.remove("removed")
  schedule.add("removed", daily("new"), at(1h))
  if not is_delivered_first { schedule.finish_alert(ended(1h, :exited(0))) }
  expect schedule.alerted() == "broken replaced"
}

test "a delivery that's dated in the future is pulled back" {
  var schedule = schedule_of([("a", due_at(0s))])
  schedule.begin_alert(Set.of(["a"]))
  schedule.finish_alert(ended(1000h, :exited(0)))
  expect schedule.rewind(at(1h)) and schedule.chores["a"].last_alert == at(1h)
}

// Returns a daily chore whose last run ended this way at this time.
fn after_run(offset: Duration, ending: Ending) -> Chore {
  var chore = due_at(-1000h)
  chore.record_run(ended(offset, ending), was_asked: false)
  chore
}

test "a chore that's asked for runs once, though it isn't due, is resting or has grace left" {
  chore = each(after_run(0s, :exited(0)), after_run(0s, :exited(1)), due_at(0s))
  failing: List<Text> = if each(false, true) { ["a"] } else { [] }
  var schedule = schedule_of([("a", chore), ("b", chore)])
  expect schedule.play(busy(1m)) == ""
  schedule.ask("a")
  schedule.ask("a")
  expect schedule.chores["a"] == chore
  expect schedule.play(busy(1m), failing) == "a"
}

test "chores that are asked for go ahead of the line, in the order of their first requests" {
  var schedule = schedule_of([("a", due_at(0s)), ("b", due_at(1h)), ("c", due_at(2h))])
  for name in ["c", "b", "c"] { schedule.ask(name) }
  expect schedule.play(quiet(3h)) == "c b a"
}

test "an unknown chore or a running one can't be asked for" {
  var schedule = schedule_of([("a", due_at(0s))])
  _ = schedule.advance(quiet(0s))
  expect schedule.ask("a") fails :ask_while_running
  expect schedule.ask("b") fails :no_such_chore
  expect schedule.asked.is_empty()
}

test "a replacement or a removal drops a request, and a sleep doesn't" {
  names: List<Name> = ["replaced", "removed", "kept"]
  var schedule = schedule_of(names.map(name => (copy name, due_at(0s))))
  for name in names { schedule.ask(name) }
  schedule.replace("replaced", daily("new"))
  schedule.remove("removed")
  schedule.add("removed", daily("new"), at(0s))
  schedule.wake()
  expect schedule.play(busy(0s)) == "kept"
}

test "a request waits for its chore's checks, and holds up nobody meanwhile" {
  var schedule = schedule_of([("a", checked(0s, ["power"])), ("b", due_at(0s))])
  for name in ["a", "b"] { schedule.ask(name) }
  expect schedule.play(busy(0s), failing: ["power"]) == "power b power"
  schedule.begin_round()
  expect schedule.play(busy(0s)) == "power a"
}

test "asking lets a blocked chore try its checks again, and asking again doesn't" {
  var schedule = schedule_of([("a", checked(0s, ["power"]))])
  expect schedule.play(quiet(0s), failing: ["power"]) == "power"
  for expected in ["power", ""] {
    schedule.ask("a")
    expect schedule.play(quiet(0s), failing: ["power"]) == expected
  }
}

test "a request during a chore's own checks adds no run, and one for another goes next" {
  name: Name = each("a", "b")
  var schedule = schedule_of([("a", checked(0s, ["power"])), ("b", due_at(1000h))])
  expect schedule.advance(quiet(0s)) == :check("power")
  schedule.ask(name)
  schedule.finish(ended(0s, :exited(0)))
  expect schedule.play(quiet(0s)) == if name == "a" { "a" } else { "b power a" }
}

// Asks for a chore, and plays just that chore's run.
fn Schedule.run_asked(edit self, name: Name, conditions: Conditions) {
  @ask(name)
  expect @advance(conditions) == :run(name, daily("true"))
  @finish(Outcome { at: conditions.now, ending: :exited(0) })
}

test "a second request waits for a chore that was ready at the first run, and for no other" {
  var schedule = schedule_of([("a", due_at(0s)), ("old", due_at(0s)), ("new", due_at(2h))])
  schedule.run_asked("a", quiet(1h))
  schedule.ask("a")
  expect schedule.play(quiet(3h)) == "old a new"
}

test "a chore that wasn't ready all along doesn't hold a second request back" {
  var schedule = schedule_of([("a", due_at(0s)), ("b", due_at(0s)), ("patient", due_at(0s))])
  if each(false, true) {
    schedule.run_asked("a", busy(1h))
  } else {
    schedule.run_asked("a", quiet(1h))
    schedule.run_asked("b", busy(2h))
  }

  schedule.run_asked("a", quiet(3h))
}

test "a request that's held back doesn't hold up a later one" {
  var schedule = schedule_of([("a", due_at(0s)), ("b", due_at(1000h)), ("old", due_at(0s))])
  schedule.run_asked("a", quiet(1h))
  for name in ["a", "b"] { schedule.ask(name) }
  expect schedule.play(quiet(2h)) == "b old a"
}

test "setting the clock back doesn't let requests shut a chore out" {
  var schedule = schedule_of([("a", due_at(0s)), ("old", due_at(0s))])
  schedule.run_asked("a", quiet(1000h))
  expect schedule.rewind(at(1h))
  schedule.ask("a")
  expect schedule.play(quiet(1h)) == "old a"
}

// What happens during one command: who is asked for, and how it ends.
type Turn { requests: [Index?; 2], ends: TurnEnd }
type TurnEnd = success | failure | next_day | restart

// `by` has started since `waiting` became ready. If that wasn't due then, it had been asked for.
data Overtaking { waiting: Text, by: Text, was_due: Bool }

test "however chores are asked for, none starts twice ahead of a ready one" (turns: [Turn; 30]) {
  names: List<Name> = ["a", "b", "c"]
  var schedule = schedule_of([("a", due_at(0s)), ("b", due_at(0s)), ("c", checked(0s, ["power"]))])
  var now = 0s, overtakings = List<Overtaking>(), asked = Set<Text>()
  for turn in turns {
    now += 1m
    ready = names.filter(name => {
      chore = schedule.chores[name]
      is_its_time = chore.overdue(at(now)) >= 0s and chore.rest_left(at(now)) is none
      (is_its_time or asked.has(name)) and not schedule.failed_checks.has(name)
    })

    overtakings.retain(past => ready.has(past.waiting))
    launch = schedule.advance(quiet(now))
    expect (launch is none) == ready.is_empty()
    if launch is some(:run(name, _)) {
      expect ready.has(name) and not overtakings.any(past => past.by == name)
      _ = asked.swap_remove(name)
      overtakings.retain(past => past.waiting != name)
      for other in ready {
        was_due = schedule.chores[other].overdue(at(now)) >= 0s
        if other != name {
          overtakings.push(Overtaking { waiting: other, by: name, was_due })
        }
      }
    }

    for request in turn.requests {
      name = names[request else continue]
      schedule.ask(name) catch :ask_while_running { continue }
      asked.add(name)
    }

    if turn.ends is :restart {
      schedule = Schedule.new(schedule.chores)
      schedule.record_restart()
      asked.clear()
      overtakings.retain(past => past.was_due)
    } else if launch is not none {
      schedule.finish(ended(now, :exited(if turn.ends is :failure { 1 } else { 0 })))
    }

    if turn.ends is :next_day {
      now += 24h
      schedule.begin_round()
    }
  }
}

test "a chore whose request is dropped has its usual place, even if it was passed over" {
  var schedule = schedule_of([("a", due_at(2h)), ("b", due_at(0s))])
  for name in ["b", "a"] { schedule.ask(name) }
  _ = schedule.advance(quiet(1h))
  var restarted = Schedule.new(schedule.chores)
  restarted.record_restart()
  expect restarted.play(quiet(3h)) == "b a"
}

type Spell { minutes: u8, has_request: Bool, has_restart: Bool, is_clock_set_back: Bool }

// Two copies of a broken chore live through the same times, and only one is ever asked for.
test "failed requests never change when a chore's ordinary runs come" (
  due_in_minutes: u8,
  spells: List<Spell>,
) {
  chore = after_run(1m * Int(due_in_minutes) - 24h, :exited(0))
  var unasked = schedule_of([("a", chore)]), asked = schedule_of([("a", chore)])
  var now = 0s, runs = 0
  for spell in spells {
    now += (if spell.is_clock_set_back { -10s } else { 1m }) * Int(spell.minutes)
    _ = unasked.rewind(at(now))
    _ = asked.rewind(at(now))
    if spell.has_restart { asked = Schedule.new(asked.chores) }
    if spell.has_request { asked.ask("a") }

    ordinary = unasked.play(quiet(now), failing: ["a"]).count("a")
    in_all = asked.play(quiet(now), failing: ["a"]).count("a")
    runs += in_all
    expect in_all == ordinary + (if spell.has_request { 1 } else { 0 })
    expect asked.chores["a"].rest_left(at(now)) == unasked.chores["a"].rest_left(at(now))
    expect (asked.chores["a"].failures?.count else 0) == runs
  }
}
