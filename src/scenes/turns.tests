// Chores take turns, whatever fails. Requests for a run are in requests.tests.
import exec
import unix
import server/scenarios { wait }
import ../main { on_laptop }
import ./laptop { Stop, chores, script, start_daemon, started, stop }
import ./saved_chores { ago, failed_before, save_chores, saved_chore }

with scenarios

type Minutes = Int where 1 <= it <= 5
type Check = absent | passing | hanging
type Habit { takes: Minutes, succeeds: Bool, is_frequent: Bool, check: Check }
type Session { lasts: Minutes, ends_by: Stop }

// Scripts a chore and its check, and returns it as it's saved.
fn chore_with(habit: Habit, name: Str) -> Text {
  script(name, exit_code: if habit.succeeds { 0 } else { 1 }, takes: 1m * habit.takes)
  script("passing-{name}", takes: 0s)
  script("hanging-{name}", takes: 24h)
  checks = if habit.check is :absent { "" } else { "\"{habit.check.name}-{name}\"" }
  saved_chore(name, 1h, if habit.is_frequent { 1m } else { 24h }, checks)
}

// Lists the chores that `status` says are only waiting for their turn.
fn ready_chores() -> List<Text> {
  status = chores("status")
  status.lines().filter(row => row.contains("  waiting for ")).map(row => "{row.cut(' ').0}")
}

// Plays three chores that all succeed. The most overdue one failed 10 minutes ago.
fn expect_order_after_failure(has_saved_start: Bool, order: Str) {
  on_laptop(() => {
    for name in ["backup", "x", "y"] { script(name, takes: 0s) }
    more = if has_saved_start { "\"last_start\": \"{ago(10m)}\"," } else { "" }
    save_chores([
      failed_before("backup", 10m, more: more),
      saved_chore("x", 1h),
      saved_chore("y", 1m),
    ])
    _ = start_daemon("--poll 100ms")
    expect started() == order
  })
}

test "a chore that takes longer than the machine stays on doesn't shut the others out" {
  signal = each(unix.SignalKind.term, unix.SignalKind.kill)
  on_laptop(() => {
    script("backup", takes: 3s)
    script("tidy", takes: 0s)
    save_chores([saved_chore("backup", 48h), saved_chore("tidy", 24h)])
    daemon = start_daemon("--poll 100ms")
    expect started() == "backup"
    daemon.signal(signal)
    expect daemon.wait_for_exit(1s) is not none

    _ = start_daemon("--poll 100ms")
    expect started() == "backup tidy backup"
    expect chores("status").contains("STATE\nbackup  2d ago      running")
  })
}

test "two chores that keep failing don't shut a third out" {
  on_laptop(() => {
    for name in ["a", "b"] { script(name, exit_code: 1, takes: 1500ms) }
    script("good", takes: 0s)
    save_chores([
      saved_chore("a", 3h, period: 1s),
      saved_chore("b", 2h, period: 1s),
      saved_chore("good", 1h),
    ])
    _ = start_daemon("--poll 100ms")
    wait(5s)
    expect started().starts_with("a b good")
  })
}

test "a failing chore whose rest is used up by slow checks doesn't shut another out" {
  on_laptop(() => {
    script("slow", exit_code: 1)
    script("a", exit_code: 1, takes: 0s)
    script("good", takes: 0s)
    save_chores([
      saved_chore("c1", 4h, checks: `"slow"`),
      saved_chore("c2", 3h, checks: `"slow"`),
      saved_chore("a", 2h, period: 1s),
      saved_chore("good", 1h),
    ])
    _ = start_daemon("--poll 100ms")
    wait(5s)
    expect started().starts_with("slow slow a slow slow good")
  })
}

test "a chore that failed goes behind those that were waiting, and ahead of those that weren't" {
  expect_order_after_failure(has_saved_start: true, order: "x backup y")
}

test "chores that were saved with no starts stand in line by due time" {
  expect_order_after_failure(has_saved_start: false, order: "backup x y")
}

test "while a chore is ready, no other starts twice ahead of it" (
  habits: [Habit; 3],
  sessions: [Session; 4],
) {
  names: List<Text> = ["a", "b", "c"]
  on_laptop(() => {
    save_chores(List.filled_by(3, i => chore_with(habits[i], names[i])))

    // Each chore that was seen to be ready, and how many commands had been started by then.
    var sightings = List<(Text, Int)>()
    for session in sessions {
      daemon = start_daemon()
      for _ in 0..session.lasts {
        for name in ready_chores() { sightings.push((name, Exec.calls.size)) }
        wait(1m)
      }

      // Commands start on the half minute. A crash between saving a start and making it is left
      // out, since the next daemon can't tell that from a crash just after.
      wait(15s)
      stop(daemon, session.ends_by)
    }

    // With no grace, a chore stays ready until it starts or its check fails.
    for (name, count) in sightings {
      var ahead = List<Text>()
      for words in Exec.calls[count..] {
        line = words[3]
        if line == name or line == "hanging-{name}" { break }
        expect not ahead.has(line)
        if names.has(line) { ahead.push(line) }
      }
    }
  })
}
