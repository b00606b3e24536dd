// How checks are run and repeated, and when a pass no longer counts.
import server/scenarios { wait }
import ../main { on_laptop }
import ./laptop {
  add, busy, chores, expect_state, quiet, script, set_load, sleep_for, start_daemon, started,
}

with scenarios

test "a check that's listed twice in a row is run twice" {
  on_laptop(() => {
    for line in ["power", "backup"] { script(line, takes: 0s) }
    _ = start_daemon("--poll 30s --settle 0s")
    _ = chores("add backup backup --every 1d --grace 0s --check power --check power")
    wait(1s)
    expect started() == "power power backup"
  })
}

test "a check that's listed again after a slow one is run again, and can block its chore" {
  on_laptop(() => {
    for line in ["power", "backup"] { script(line, takes: 0s) }
    script("slow", takes: 3s)
    _ = start_daemon("--poll 30s --settle 0s")
    _ = chores("add backup backup --every 1d --grace 0s --check power --check slow --check power")
    wait(1s)
    script("power", exit_code: 1, takes: 0s)
    wait(3s)
    expect started() == "power slow power"
    expect_state("backup", "blocked, as the check `power` exited with 1")
  })
}

test "checks that hang don't keep the other chores from running" {
  on_laptop(() => {
    script("hang", takes: 24h)
    script("last")
    _ = start_daemon("--max-load 3")
    for name in ["a", "b", "c"] { add(name, "--check hang") }
    add("last")
    wait(4m)
    expect started().starts_with("hang hang hang last")
  })
}

test "a failed check is repeated, even if another chore's checks keep being cut off by the load" {
  on_laptop(() => {
    script("power", exit_code: 1)
    script("backup")
    script("heavy", takes: each(2s, 8s))
    _ = start_daemon("--settle 0s")
    _ = chores("add backup backup --every 1d --grace 0s --check power")
    add("index", "--check heavy")
    wait(5s)
    script("power")

    // A status bar wakes the daemon, and each time the check itself takes the load over the limit.
    for _ in 0..6 {
      set_load(quiet)
      _ = chores("status")
      wait(1s)
      set_load(busy)
      wait(9s)
    }

    expect started().contains("power backup")
  })
}

test "a check that passed before a sleep doesn't count after it" {
  on_laptop(() => {
    for line in ["power", "backup"] { script(line) }
    script("wifi", takes: 10s)
    _ = start_daemon()
    _ = chores("add backup backup --every 1d --grace 0s --check power --check wifi")
    wait(5s)
    expect started() == "power wifi"

    script("power", exit_code: 1)
    sleep_for(8h)
    wait(20s)
    expect started() == "power wifi power"
  })
}

test "a check that passed while the daemon was paused doesn't count once it resumes" {
  on_laptop(() => {
    for line in ["power", "backup"] { script(line, takes: 5s) }
    daemon = start_daemon()
    _ = chores("add backup backup --every 1d --grace 0s --check power")
    wait(1s)
    daemon.signal(:stop)
    wait(each(61s, 3h))

    script("power", exit_code: 1)
    daemon.signal(:cont)
    wait(10s)
    expect started() == "power power"
  })
}

test "a slow check isn't taken for a pause, even if the daemon has nothing else to wake for" {
  on_laptop(() => {
    for line in ["power", "wifi", "disk", "backup"] { script(line, takes: 29s) }
    _ = start_daemon("--poll 1h")
    _ = chores("add backup backup --every 1d --grace 0s --check power --check wifi --check disk")
    wait(2m)
    expect started() == "power wifi disk backup"
  })
}
