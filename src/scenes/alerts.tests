// When an alert goes out, what it's given, and what happens if it fails or hangs.
import exec { Script }
import server/scenarios { becomes_true, move_clock, set_disk_fault, wait }
import ../main { on_laptop }
import ./laptop {
  Stop, SyncSeconds, busy, chores, late_lines, script, script_alert, script_stubborn, set_load,
  sleep_for, start_daemon, started, stop,
}
import ./saved_chores { save_chores, saved_chore }

with scenarios

const alerting = "--poll 100ms --settle 0s --alert alert"
const blocked_line = "backup is 3d overdue: blocked, as the check `false` exited with 1 (0s ago)\n"

type Hours = Int where 1 <= it <= 100
type Happening = sleep(Hours) | restart(Stop, off_for: Hours) | set_alert(works: Bool) | replace

// Lists the input of each alert that has been started so far.
fn alerts_sent() -> List<Text> {
  var inputs = List<Text>()
  for index, words in Exec.calls {
    if words[3] == "alert" { inputs.push(Exec.stdin_of(index)) }
  }

  inputs
}

// Saves two chores whose check fails. Only `backup` is late.
fn save_blocked_chores() {
  script("false", exit_code: 1, takes: 0s)
  script_alert()
  save_chores([
    saved_chore("backup", 72h, checks: `"false"`),
    saved_chore("docs", 5h, checks: `"false"`),
  ])
}

test "with no --alert, none is sent" {
  on_laptop(() => {
    save_blocked_chores()
    _ = start_daemon("--patience 1s")
    wait(5m)
    expect started().words().all(line => line == "false")
    expect not chores("show backup").contains("alerted")
  })
}

test "a late chore that's blocked gets one alert, which a restart doesn't repeat" {
  how = each(Stop.all)
  on_laptop(() => {
    save_blocked_chores()
    daemon = start_daemon(alerting)
    expect late_lines().starts_with("backup is 3d overdue: ") and late_lines().count("\n") == 1
    wait(3500ms)
    stop(daemon, how)
    _ = start_daemon(alerting)
    expect alerts_sent() == [blocked_line]
    expect chores("show backup").contains("\nlate after  1d\n")
    expect chores("show backup").ends_with("\nalerted     5s ago\n")
    expect not chores("show docs").contains("alerted")
  })
}

test "chores that catch up after a holiday are late, but get no alert" {
  on_laptop(() => {
    script("backup", takes: 2s)
    script("tidy", takes: 0s)
    save_chores([saved_chore("backup", 24h * 14), saved_chore("tidy", 24h * 13)])
    _ = start_daemon(alerting)
    expect late_lines() == """
      backup is 14d overdue: running for 0s
      tidy is 13d overdue: waiting for backup to finish

      """
    wait(3s)
    expect started() == "backup tidy" and chores("late") == ""
  })
}

test "one alert names a chore that hangs and one that's behind it, once patience runs out" {
  on_laptop(() => {
    script("sync", takes: 60s)
    script_alert()
    save_chores([saved_chore("tidy", 24h * 4), saved_chore("sync", 24h * 5)])
    _ = start_daemon("{alerting} --patience 2s")
    wait(900ms)
    expect alerts_sent() == []
    wait(400ms)
    expect alerts_sent()
      == ["sync is 5d overdue: running for 2s\ntidy is 4d overdue: waiting for sync to finish\n"]
    expect Exec.signals == []
  })
}

test "a replacement that leaves a chore late doesn't begin its patience again" {
  on_laptop(() => {
    script("sync", takes: 60s)
    script_alert()
    save_chores([saved_chore("sync", 1h), saved_chore("tidy", 30m, late_after: 1m)])
    _ = start_daemon("{alerting} --patience 4s")
    wait(2s)
    expect alerts_sent() == []
    _ = chores("replace tidy tidy --every 1d --grace 0s --late-after 2m")
    wait(2s)
    expect alerts_sent() == ["tidy is 30m 5s overdue: waiting for sync to finish\n"]
  })
}

test "a run that was cut short gets an alert at the next start, which its success wipes" {
  how = each(Stop.all)
  alert_takes = each(0s, 5s)
  on_laptop(() => {
    script("backup", takes: 3s)
    script_alert(takes: alert_takes)
    save_chores([saved_chore("backup", 48h)])
    stop(start_daemon(alerting), how)
    expect alerts_sent() == []
    _ = start_daemon(alerting)
    wait(5s)
    expect alerts_sent() == ["backup is 2d overdue: running for 0s; runs cut short: 1\n"]
    expect chores("late") == "" and not chores("show backup").contains("alerted")
  })
}

test "a chore that's only blocked for a moment at a time still gets its alert" {
  on_laptop(() => {
    script("slow", exit_code: 1, takes: 20s)
    script("tick", takes: 0s)
    script_alert()
    save_chores([saved_chore("backup", 72h, checks: `"slow"`), saved_chore("tick", 1s, period: 1s)])
    _ = start_daemon("--settle 0s --alert alert")
    wait(20s)
    expect alerts_sent() == [blocked_line.replace("false", "slow")]
  })
}

test "chores that are blocked together are named together, whenever the alert can begin" {
  settle = 5ms * each(0..30)
  on_laptop(() => {
    script("false", exit_code: 1, takes: 0s)
    script_alert()
    save_chores(["a", "b", "c"].map(name => saved_chore(name, 72h, checks: `"false"`)))
    _ = start_daemon("--poll 100ms --settle {settle} --alert alert")
    expect alerts_sent().map(input => input.count("blocked")) == [3]
  })
}

test "an alert waits for the settling time, and a replacement keeps its delivery" {
  on_laptop(() => {
    script("false", exit_code: 1, takes: 0s)
    script_alert()
    save_chores([
      saved_chore("a", 29h, checks: `"false"`, grace: 6h),
      saved_chore("b", 31h, checks: `"false"`, grace: 6h),
    ])
    _ = start_daemon("--poll 100ms --settle 2s --alert alert")
    expect late_lines().starts_with("b is 1d 7h overdue: ") and late_lines().count("\n") == 1
    wait(900ms)
    expect alerts_sent() == []
    wait(400ms)
    expect alerts_sent()
      == ["b is 1d 7h overdue: blocked, as the check `false` exited with 1 (0s ago)\n"]

    _ = chores("replace b true --every 1d --grace 6h --check false --late-after 1w")
    expect chores("late") == "" and chores("show b").contains("\nlate after  7d\n")
    expect chores("show b").contains("\nalerted  ")
  })
}

test "an alert begins within an interval, on a busy machine and during a slow check" {
  on_laptop(() => {
    script("false", exit_code: 1, takes: 0s)
    script("slow", takes: 25s)
    script_alert()
    save_chores([
      saved_chore("backup", 72h, checks: `"false"`),
      saved_chore("other", 1h, checks: `"slow"`),
    ])
    set_load(busy)
    _ = start_daemon("--poll 900ms --settle 0s --alert alert")
    expect started() == "false slow alert" and alerts_sent() == [blocked_line]
  })
}

test "a reminder comes once --remind has passed" {
  on_laptop(() => {
    save_blocked_chores()
    _ = start_daemon("{alerting} --remind 2s")
    wait(1s)
    expect alerts_sent() == [blocked_line]
    wait(400ms)
    expect alerts_sent() == [blocked_line, blocked_line]
  })
}

test "a sleep pauses patience, counts toward a reminder, and is followed by the settling time" {
  on_laptop(() => {
    script("sync", takes: 1000h)
    script_alert()
    save_chores([saved_chore("sync", 48h)])
    _ = start_daemon("--alert alert")
    wait(40m)
    sleep_for(8h)
    wait(19m)
    expect alerts_sent().size == 0
    wait(1m + 30s)
    expect alerts_sent().size == 1

    sleep_for(24h)
    wait(2m - 1s)
    expect alerts_sent().size == 1
    wait(1m + 2s)
    expect alerts_sent().size == 2
  })
}

test "a chore that's removed and added again isn't silenced by an alert about the old one" {
  on_laptop(() => {
    save_blocked_chores()
    script_alert(takes: 5s)
    _ = start_daemon(alerting)
    _ = chores("remove backup")
    _ = chores("add backup backup --every 1d --grace 0s --check false --late-after 1s")
    wait(5s)
    expect alerts_sent().size == 2 and alerts_sent()[1].starts_with("backup is ")
  })
}

test "an alert that fails is logged, and tried again after each interval until it's delivered" {
  on_laptop(() => {
    save_blocked_chores()
    script_alert(exit_code: 1)
    daemon = start_daemon(alerting)
    wait(1s)
    expect daemon.stderr().contains("the alert exited with 1")
    expect not chores("show backup").contains("alerted") and 10 <= alerts_sent().size <= 20

    script_alert()
    failed = alerts_sent().size
    wait(1s)
    expect alerts_sent()[failed..] == [blocked_line]
    wait(3s)
    expect alerts_sent().size == failed + 1 and chores("show backup").contains("alerted")
  })
}

test "an alert that hangs holds nothing up, and is stopped after 30 seconds" {
  ignores_signals = each(false, true)
  on_laptop(() => {
    save_blocked_chores()
    Exec.register("/bin/sh", Script { steps: [:sleep(60s)], ignores_signals }, ["alert"])
    script("tidy", takes: 0s)
    daemon = start_daemon(alerting)
    expect chores("add tidy tidy --every 1d --grace 0s") == "added tidy\n"
    wait(500ms)
    expect started().contains("tidy")

    wait(28s)
    expect alerts_sent().size == 1 and Exec.signals == []
    wait(1s)
    expect Exec.signals.has(:term) and alerts_sent().size == if ignores_signals { 1 } else { 2 }
    wait(1s)
    expect alerts_sent().size == 2 and daemon.stderr().contains("the alert ran out of time")
    expect not chores("show backup").contains("alerted")
  })
}

test "a shutdown stops an alert and a run together, and the alert is still owed" {
  on_laptop(() => {
    for line in ["sync", "alert"] { script_stubborn(line, takes: 60s) }

    save_chores([saved_chore("sync", 48h)])
    daemon = start_daemon("{alerting} --patience 1s")
    wait(1s)
    daemon.signal(:term)
    wait(100ms)
    expect Exec.signals.count(signal => signal is :term) == 2
    expect daemon.wait_for_exit(10s) == 0
    _ = start_daemon(alerting)
    expect started() == "sync alert sync alert"
  })
}

test "if no save works, an alert still goes out once, with a chore's output only as its input" {
  on_laptop(() => {
    script("backup", exit_code: 1, takes: 0s, prints: "$(touch owned)\n")
    script_alert()
    save_chores([saved_chore("backup", 48h)])
    set_disk_fault(:full)
    daemon = start_daemon(alerting)
    wait(3s)
    expect alerts_sent() == [
      "backup is 2d overdue: will retry in 4m 59s, as its last run exited with 1 (0s ago): $(touch owned)\n",
    ]
    expect Exec.calls == [["/bin/sh", "-c", "--", "backup"], ["/bin/sh", "-c", "--", "alert"]]

    // The delivery is saved once the disk works.
    set_disk_fault(:ok)
    wait(1s)
    stop(daemon, :power_cut)
    _ = start_daemon(alerting)
    expect alerts_sent().size == 1
  })
}

test "however slow the disk is, saving one delivery after another shuts no chore out" (
  sync_seconds: SyncSeconds,
) {
  on_laptop(() => {
    script("broken", exit_code: 1, takes: 0s)
    for line in ["power", "wifi", "disk"] { script(line, takes: 25s) }
    script("backup")
    script_alert()
    checks = `"power", "wifi", "disk"`
    save_chores([saved_chore("broken", 72h), saved_chore("backup", 1h, checks: checks)])
    _ = start_daemon("--poll 1s --settle 0s --remind 1s --alert alert")
    set_disk_fault(:slow(1s * sync_seconds))
    expect becomes_true(2h, () => {
      wait(10s)
      started().contains("backup")
    })
  })
}

test "a delivery that's slow to save doesn't keep later alerts from going out" {
  on_laptop(() => {
    script("hang", takes: 24h)
    script_alert(takes: 5s)
    save_chores([saved_chore("backup", 72h, checks: `"hang"`)])
    _ = start_daemon("{alerting} --remind 10m")
    set_disk_fault(:slow(1m))
    wait(35m)
    expect alerts_sent().size == 4
  })
}

// The model is written from README.md. `stuck` is always late and blocked, and `fine` is late
// after a long break, but catches up. The steps themselves take far less than half an hour in all.
test "whatever happens, a stuck chore is reminded of on time, and one that catches up never is" (
  happenings: [Happening; 8],
) {
  on_laptop(() => {
    script("false", exit_code: 1, takes: 0s)
    script("fine")
    script_alert()
    save_chores([saved_chore("stuck", 72h, checks: `"false"`), saved_chore("fine", 96h)])
    options = "--poll 1s --settle 0s --remind 1470m --alert alert"
    var daemon = start_daemon(options), works = true, hours_silent = 0
    wait(4s)
    expect alerts_sent().size == 1
    for happening in happenings {
      sent = alerts_sent().size
      match happening {
        :sleep(hours) => {
          sleep_for(1h * hours)
          hours_silent += hours
        }
        :restart(how, hours) => {
          stop(daemon, how)
          move_clock(1h * hours)
          hours_silent += hours
          daemon = start_daemon(options)
        }
        :set_alert(value) => {
          works = value
          script_alert(exit_code: if works { 0 } else { 1 })
        }
        :replace => _ = chores("replace stuck new --every 1d --grace 0s --check false")
      }

      wait(5s)
      new = alerts_sent().size - sent
      if hours_silent < 25 {
        expect new == 0
      } else if works {
        expect new == 1
        hours_silent = 0
      } else {
        expect 4 <= new <= 6
      }
    }

    expect alerts_sent().all(input => input.starts_with("stuck is ") and input.count("\n") == 1)
  })
}
