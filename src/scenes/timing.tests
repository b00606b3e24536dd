// When a chore runs: its period, its grace, the load, and a clock that jumps.
import server/scenarios { becomes_true, move_clock, power_loss, remove_file, wait }
import ../main { on_laptop }
import ./laptop { add, chores, quiet, script, set_load, sleep_for, start_daemon, started }

with scenarios

test "chores wait for a quiet moment, and then run one at a time" {
  on_laptop(() => {
    _ = start_daemon()
    for name in ["first", "second"] {
      script(name, takes: 5m)
      add(name)
    }

    wait(5m)
    expect started() == ""
    set_load(quiet)
    wait(3m)
    expect started() == "first" and chores("status").contains("waiting for first to finish")
    wait(10m)
    expect started() == "first second"
  })
}

test "after its grace time a chore ignores the load, but not its check" {
  on_laptop(() => {
    script("backup")
    script("power", exit_code: 1, prints: "on battery\n")
    _ = start_daemon()
    add("backup", "--check power")
    wait(6h - 5m)
    expect started() == ""

    wait(24h * 3)
    wait(10s)
    expect started().contains("power") and not started().contains("backup")
    expect becomes_true(5s, () => chores("status").contains("ago): on battery\n"))

    script("power")
    wait(2m)
    expect started().ends_with("power backup")
  })
}

test "a load that can't be read holds a chore up for its grace time, and no longer" {
  on_laptop(() => {
    script("backup")
    if each(true, false) { remove_file("/proc/loadavg") } else { set_load("") }
    _ = start_daemon("--settle 0s")
    _ = chores("add backup backup --every 1d --grace 5m")
    wait(4m + 59s)
    expect started() == "" and chores("status").contains("/proc/loadavg can't be read")
    wait(31s)
    expect started() == "backup"
  })
}

test "a month with the machine off is made up by one run" {
  on_laptop(() => {
    script("backup")
    set_load(quiet)
    _ = start_daemon()
    add("backup")
    wait(5m)
    power_loss()
    _ = start_daemon()
    wait(5m)
    expect started() == "backup"

    power_loss()
    move_clock(24h * 30)
    _ = start_daemon()
    wait(23h)
    expect started() == "backup backup"
    wait(2h)
    expect started() == "backup backup backup"
  })
}

test "a failed run is retried after a rest, which outlasts a restart" {
  on_laptop(() => {
    script("backup", exit_code: 23, prints: "no route to host\n")
    _ = start_daemon("--max-load 3")
    add("backup")
    wait(3m)
    power_loss()
    _ = start_daemon("--max-load 3")
    expect chores("status").contains("ago): no route to host") and started() == "backup"

    script("backup")
    wait(6m)
    expect started() == "backup backup" and chores("status").contains("not due yet")
  })
}

test "a run that's cut short doesn't give its chore more grace" {
  on_laptop(() => {
    script("backup", takes: 1h)
    daemon = start_daemon()
    add("backup")
    move_clock(48h)
    wait(1m)
    daemon.signal(:term)
    wait(1m)
    expect started() == "backup"
    _ = start_daemon()
    expect started() == "backup backup" and chores("status").contains("backup  2d ago")
  })
}

test "a chore that fell due during a sleep doesn't start the moment that the lid opens" {
  on_laptop(() => {
    script("backup")
    set_load(quiet)
    _ = start_daemon()
    add("backup")
    wait(5m)
    sleep_for(25h)
    wait(90s)
    expect started() == "backup" and chores("status").contains("too soon after starting or waking")
    wait(90s)
    expect started() == "backup backup"
  })
}

test "a run that spans a long sleep carries on, and is the only one" {
  on_laptop(() => {
    script("backup", takes: 5m)
    _ = start_daemon()
    _ = chores("add backup backup --every 1d --grace 0s")
    wait(1m)
    sleep_for(24h * 10)
    wait(10m)
    expect started() == "backup" and chores("status").contains("in 23h 5")
  })
}

test "a run under a clock that was years ahead puts the chore off by only one period" {
  on_laptop(() => {
    script("backup")
    move_clock(24h * 3650)
    _ = start_daemon()
    _ = chores("add backup backup --every 1d --grace 0s")
    wait(1m)
    move_clock(-24h * 3650)
    wait(23h)
    expect started() == "backup"

    // The mended date was saved, so a restart doesn't begin the period again.
    power_loss()
    _ = start_daemon()
    wait(2h)
    expect started() == "backup backup"
  })
}
