import ./chore { Definition }
import ./samples { at, daily, ended }

fn quiet(offset: Duration) -> Conditions { Conditions { now: at(offset), load: :low } }
fn busy(offset: Duration) -> Conditions { Conditions { now: at(offset), load: :high(3, 1) } }

// Returns a daily chore that falls due at this time.
fn due_at(offset: Duration) -> Chore { Chore.new(daily("true"), at(offset)) }

fn schedule_of(chores: [(Name, Chore)]) -> Schedule { Schedule.new(Map.of_pairs(chores)) }

test "the most overdue chore goes first, and the older entry wins a tie" {
  schedule = schedule_of([("a", due_at(2h)), ("c", due_at(1h)), ("b", due_at(1h))])
  expect schedule.next(quiet(0s)) is none
  expect schedule.next(quiet(3h)) == "c"
}

test "a chore waits for low load until its grace time has passed" {
  schedule = schedule_of([("a", due_at(0s))])
  load = each(Load.high(3, 1), Load.unreadable)
  expect schedule.next(Conditions { now: at(6h - 1s), load }) is none
  expect schedule.next(Conditions { now: at(6h), load }) == "a"
}

test "a chore that's waiting for low load doesn't hold up one that's past its grace time" {
  urgent = Chore.new(Definition { ..daily("true"), grace: 0s }, at(1h))
  schedule = schedule_of([("patient", due_at(0s)), ("urgent", urgent)])
  expect schedule.next(busy(2h)) == "urgent"
  expect schedule.next(quiet(2h)) == "patient"
}

test "a chore that has just failed lets the others go first" {
  var broken = due_at(0s)
  broken.record_run(ended(2h, :exited(1)))
  schedule = schedule_of([("broken", broken), ("other", due_at(1h))])
  expect schedule.next(quiet(2h)) == "other"
  expect schedule.next(quiet(2h + 5m)) == "broken"
}

fn checked(offset: Duration, checks: List<ShellLine>) -> Chore {
  Chore.new(Definition { ..daily("true"), checks }, at(offset))
}

// Plays the daemon's part until nothing is ready, and lists the checks and chores that it started.
// Those in `failing` exit with 1.
fn Schedule.play(edit self, conditions: Conditions, failing: [Text] = []) -> Text {
  var started = List<Text>()
  while @advance(conditions) is some(launch) {
    expect @advance(conditions) is none
    word: Text = match launch {
      :check(command) => command
      :run(name, _) => name
    }

    @finish(Outcome { at: conditions.now, ending: :exited(if failing.has(word) { 1 } else { 0 }) })
    started.push(word)
  }

  started.join(" ")
}

test "a chore's checks run in order before each of its runs" {
  var schedule = schedule_of([("backup", checked(0s, ["power", "wifi"]))])
  expect schedule.play(quiet(0s)) == "power wifi backup"
  expect schedule.play(quiet(1h)) == ""
  expect schedule.play(quiet(24h)) == "power wifi backup"
}

test "a failed check stops a chore however late it is, and a pass isn't kept" {
  var schedule = schedule_of([("backup", checked(0s, ["power", "wifi"]))])
  expect schedule.play(quiet(24h * 365), failing: ["wifi"]) == "power wifi"
  expect schedule.play(quiet(24h * 365)) == ""
  schedule.begin_round()
  expect schedule.play(quiet(24h * 365), failing: ["power"]) == "power"
}

test "a chore whose check fails lets the others go, and is tried again after each of them" {
  var schedule = schedule_of([("a", checked(0s, ["power"])), ("b", due_at(1h)), ("c", due_at(2h))])
  expect schedule.play(quiet(3h), failing: ["power"]) == "power b power c power"
}

test "a chore goes back to waiting if the load rises during its checks" {
  var schedule = schedule_of([("backup", checked(0s, ["power"]))])
  expect schedule.advance(quiet(0s)) == :check("power")
  schedule.finish(ended(10s, :exited(0)))
  expect schedule.advance(busy(10s)) is none
  expect schedule.play(quiet(1h)) == "power backup"
}
