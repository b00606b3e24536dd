// `chores run`. With `--poll 30s`, a run that starts within a second wasn't waiting for a round.
import net
import streams
import tasks
import server/scenarios { HostProcess, run_command, set_disk_fault, wait }
import ../main { on_laptop }
import ./laptop {
  Stop, ann_folder, ask_for, chores, expect_refusal, expect_state, late_lines, script, shown,
  sleep_for, start_daemon, started, stop,
}
import ./saved_chores { failed_before, save_chores, saved_chore, succeeded }

with scenarios

// Returns while `sync` is running. `tidy` is waiting for it, and `a` and `b` aren't due.
fn start_sync(takes: Duration = 3s) -> HostProcess {
  script("sync", takes: takes)
  for name in ["tidy", "a", "b"] { script(name, takes: 0s) }
  save_chores([
    saved_chore("sync", 72h),
    saved_chore("tidy", 48h),
    succeeded("a", 1h),
    succeeded("b", 1h),
  ])
  start_daemon("--poll 30s --settle 0s")
}

test "a chore that isn't due runs once when it's asked for, and is then due a period later" {
  on_laptop(() => {
    script("backup", takes: 0s)
    save_chores([succeeded("backup", 5h)])
    _ = start_daemon("--poll 30s --settle 0s")
    ask_for("backup")
    wait(1s)
    expect started() == "backup"
    expect chores("status").ends_with("\nbackup  in 23h 59m  not due yet\n")
    wait(3s)
    expect_refusal("run nope", "there's no chore named nope")
    expect started() == "backup"
  })
}

test "a request on the socket runs its chore without low load, and no other" {
  on_laptop(() => {
    for name in ["backup", "tidy"] { script(name, takes: 0s) }
    save_chores(["backup", "tidy"].map(name => saved_chore(name, 1h, grace: 6h)))
    _ = start_daemon("--poll 30s --settle 1h")
    connection = net.connect_at("{ann_folder}/socket")
    connection.add(`{"request":"run","name":"backup"}` + "\n")
    var lines = streams.LineReader.new(1000)
    expect connection.next_line(edit lines)
    expect lines.line() == `{"ok":true,"text":"asked for backup"}`.bytes
    wait(1s)
    expect started() == "backup" and chores("show tidy").contains("more for low load")
  })
}

test "a request stands while a check fails, and its run starts once that passes" {
  on_laptop(() => {
    script("power", exit_code: 1, takes: 0s)
    script("backup")
    save_chores([succeeded("backup", 5h, checks: `"power"`)])
    _ = start_daemon("--poll 30s --settle 0s")
    ask_for("backup")
    wait(1500ms)
    expect shown("backup", "state")
      == "blocked, as the check `power` exited with 1 (1s ago) (asked for)"

    script("power", takes: 0s)
    wait(10m)
    expect started() == "power power backup"
  })
}

test "the line of a late chore says that it's asked for" {
  on_laptop(() => {
    _ = start_sync()
    ask_for("tidy")
    expect late_lines().ends_with("tidy is 2d overdue: waiting for sync to finish (asked for)\n")
  })
}

test "a request works when every save fails" {
  on_laptop(() => {
    script("backup")
    save_chores([succeeded("backup", 5h)])
    _ = start_daemon("--poll 30s --settle 0s")
    set_disk_fault(each(:full, :error))
    ask_for("backup")
    wait(10m)
    expect started() == "backup"
  })
}

test "a request is answered without waiting for its run's start to be saved" {
  on_laptop(() => {
    script("backup")
    save_chores([succeeded("backup", 5h)])
    _ = start_daemon("--poll 30s --settle 0s")
    set_disk_fault(:stalled(ann_folder.display()))
    ask_for("backup")
    wait(1s)

    // A sleep calls the run off, and the request stands.
    if each(false, true) { sleep_for(1h) }
    set_disk_fault(:ok)
    wait(10m)
    expect started() == "backup"
  })
}

test "several clients that ask for a waiting chore at once get one run between them" {
  on_laptop(() => {
    _ = start_sync(takes: 5m)  // A simulation can hold a client up for seconds.
    simulate(only: [], () => {
      expect tasks.map_index(3, _ => chores("run a")).all(reply => reply == "asked for a\n")
    })

    wait(10m)
    expect started() == "sync a tidy"
  })
}

test "requests wait for the running chore, and then go first, in the order of asking" {
  on_laptop(() => {
    _ = start_sync()
    for name in ["b", "a", "b"] { ask_for(name) }
    expect shown("b", "state") == "waiting for sync to finish (asked for)"
    expect chores("status").count("waiting for sync to finish (asked for)\n") == 2
    expect_refusal("run sync", "sync is already running")
    wait(10m)
    expect started() == "sync b a tidy" and not chores("status").contains("asked for")
  })
}

test "asking over and over doesn't shut a ready chore out" {
  on_laptop(() => {
    for line in ["sync", "power", "tidy", "a", "b"] { script(line, takes: 3s) }
    save_chores([
      saved_chore("sync", 72h),
      saved_chore("tidy", 48h, checks: `"power"`),
      succeeded("a", 1h),
      succeeded("b", 1h),
    ])
    _ = start_daemon("--poll 30s --settle 0s")
    for _ in 0..20 {
      for name in ["a", "b"] { _ = run_command("run {name}") }
      wait(1s)
    }

    expect started().starts_with("sync a b power tidy a b")
  })
}

test "a request doesn't give a chore a second turn ahead of a ready one, even after a restart" {
  how = each(Stop.all)
  on_laptop(() => {
    for name in ["backup", "sync", "tidy"] { script(name, takes: 3s) }
    save_chores([saved_chore("backup", 72h), saved_chore("sync", 48h), saved_chore("tidy", 24h)])
    stop(start_daemon("--poll 30s --settle 0s"), how)
    _ = start_daemon("--poll 30s --settle 0s")
    ask_for("backup")
    wait(10m)
    expect started() == "backup sync tidy backup"
  })
}

test "a replacement drops a request, unless it's refused" {
  is_refused = each(false, true)
  on_laptop(() => {
    _ = start_sync()
    for name in ["a", "b"] { ask_for(name) }
    if is_refused { set_disk_fault(:full) }
    expect (run_command("replace a true --every 1d --grace 0s").exit_code == 1) == is_refused
    wait(10m)
    expect started() == if is_refused { "sync a b tidy" } else { "sync b tidy" }
  })
}

test "requests are gone once the daemon stops" {
  how = each(Stop.all)
  on_laptop(() => {
    daemon = start_sync()
    for name in ["a", "b"] { ask_for(name) }
    stop(daemon, how)
    _ = start_daemon("--poll 30s --settle 0s")
    wait(10m)
    expect started() == "sync tidy sync"
  })
}

test "a request skips the rest after a failure, and its run is counted as usual" {
  on_laptop(() => {
    script("backup", exit_code: 1, takes: 0s)
    save_chores([failed_before("backup", 1m, count: 9)])
    _ = start_daemon("--poll 30s --settle 0s")
    ask_for("backup")
    wait(1s)
    expect shown("backup", "due") == "5d ago"
    expect shown("backup", "failures") == "10 in a row; the last exited with 1"
    expect chores("show backup").contains("\nstate       will retry in 21h 18m")

    script("backup", takes: 0s)
    ask_for("backup")
    wait(1s)
    expect started() == "backup backup" and shown("backup", "failures") is none
  })
}

test "a chore that isn't due doesn't run again after a run that was cut short" {
  how = each(Stop.all)
  on_laptop(() => {
    script("backup", takes: 3s)
    save_chores([succeeded("backup", 5h)])
    daemon = start_daemon("--poll 30s --settle 0s")
    ask_for("backup")
    wait(1s)
    stop(daemon, how)
    _ = start_daemon("--poll 30s --settle 0s")
    wait(10m)
    expect started() == "backup" and shown("backup", "state") == "not due yet"
    expect chores("late") == ""
  })
}

test "a chore that isn't due shows that its run failed, and isn't tried again until it's due" {
  on_laptop(() => {
    script("backup", exit_code: 1, takes: 0s, prints: "no disk\n")
    save_chores([succeeded("backup", 5h)])
    _ = start_daemon("--poll 30s --settle 0s")
    ask_for("backup")
    wait(1500ms)
    expect chores("status") == """
      CHORE   DUE         STATE
      backup  in 18h 59m  not due yet, and its last run exited with 1 (1s ago): no disk

      """
    wait(10m)
    expect started() == "backup"

    script("backup")
    sleep_for(19h)
    wait(1m)
    expect started() == "backup backup" and shown("backup", "state") == "not due yet"
  })
}

test "a chore that's asked for and fails just before it's due still runs on time" {
  on_laptop(() => {
    script("backup", exit_code: 1, takes: 0s)
    save_chores([succeeded("backup", 24h - 4s)])
    _ = start_daemon("--poll 1s --settle 0s")
    _ = chores("replace backup backup --every 1d --grace 0s --late-after 2s")
    ask_for("backup")
    wait(200ms)
    expect_state("backup", "not due yet, and its last run exited with 1")

    script("backup", takes: 0s)
    wait(7s)
    expect started() == "backup backup" and shown("backup", "failures") is none
    expect chores("late") == ""
  })
}

test "a chore that's due gets its ordinary run after one that was asked for has failed" {
  on_laptop(() => {
    script("sync", takes: 3s)
    script("backup", exit_code: 1, takes: 0s)
    save_chores([saved_chore("sync", 72h), saved_chore("backup", 48h)])
    _ = start_daemon("--poll 1s --settle 0s")
    ask_for("backup")
    wait(3s)
    expect started() == "sync backup backup"
    expect shown("backup", "failures") == "2 in a row; the last exited with 1"
    expect_state("backup", "will retry in 4m 5")
  })
}

test "failed requests neither lengthen a rest nor double the next, even after a restart" {
  on_laptop(() => {
    script("backup", exit_code: 1, takes: 0s)
    save_chores([failed_before("backup", 1m)])
    var daemon = start_daemon("--poll 1s --settle 0s")
    for _ in 0..9 {
      ask_for("backup")
      wait(1s)
    }

    for how in Stop.all {
      expect shown("backup", "failures") == "10 in a row; the last exited with 1"
      expect_state("backup", "will retry in 3m")
      stop(daemon, how)
      daemon = start_daemon("--poll 1s --settle 0s")
    }

    wait(4m)
    expect shown("backup", "failures") == "11 in a row; the last exited with 1"
    expect_state("backup", "will retry in 9m 4")
  })
}
