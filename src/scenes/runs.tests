// What can end a run early: timeouts, removals and shutdowns.
import exec
import unix
import server/scenarios { DiskFault, run_command, set_disk_fault, wait }
import ../main { on_laptop }
import ./laptop {
  add, chores, expect_refusal, expect_state, script, script_stubborn, shown, start_daemon, started,
}
import ./saved_chores { save_chores, saved_chore }

with scenarios

test "a run that can't be given a pipe has failed, and is tried again" {
  on_laptop(() => {
    script("backup")
    _ = start_daemon()
    Exec.pipe.answer_next(:failed(:denied))
    _ = chores("add backup backup --every 1d --grace 0s")
    wait(1m)
    expect started() == "" and chores("status").contains("its last run couldn't start")
    wait(5m)
    expect started() == "backup"
  })
}

test "a run that hangs is stopped at its timeout, and counts as failed" {
  on_laptop(() => {
    script("hang", takes: 24h)
    script("next")
    _ = start_daemon("--max-load 3")
    add("hang", "--timeout 5m")
    add("next")
    wait(6m)
    expect started() == "hang"
    wait(2m)
    expect started() == "hang next" and chores("status").contains("its last run ran out of time")
  })
}

test "a running chore can't be replaced, and its run carries on" {
  on_laptop(() => {
    script("sleep 5", takes: 5s)
    _ = start_daemon("--poll 100ms --settle 0s")
    _ = chores("add backup 'sleep 5' --every 1d --grace 0s")
    expect_refusal(
      "replace backup true --every 1d --grace 0s",
      "backup is running; wait for it to finish, or remove it",
    )
    expect shown("backup", "command") == "sleep 5"
    expect_state("backup", "running for ")
    wait(6s)
    expect shown("backup", "state") == "not due yet" and Exec.signals == []
  })
}

test "a chore says that it's waiting for a removed chore's run to stop" {
  on_laptop(() => {
    script_stubborn("stuck", takes: 60s)
    script("next", takes: 0s)
    save_chores([saved_chore("stuck", 2h), saved_chore("next", 1h)])
    _ = start_daemon("--poll 100ms --settle 0s")
    _ = chores("remove stuck")
    wait(1s)
    expect shown("next", "state") == "waiting for a canceled command to stop"
    wait(11s)
    expect shown("next", "state") == "not due yet"
  })
}

test "removing a running chore stops it, and the next one starts once it has gone" {
  on_laptop(() => {
    script_stubborn("stuck", takes: 24h)
    script("next")
    _ = start_daemon("--max-load 3")
    add("stuck")
    add("next")
    wait(5m)
    _ = chores("remove stuck")
    wait(9s)
    expect started() == "stuck" and Exec.signals == [:term, :cont]
    wait(2s)
    expect started() == "stuck next"
  })
}

test "each running chore that's removed is stopped, and not only the first" {
  on_laptop(() => {
    _ = start_daemon("--max-load 3 --settle 0s")
    for name in ["a", "b", "c"] {
      script(name, takes: 24h)
      add(name)
    }

    for name in ["a", "b"] {
      _ = chores("remove {name}")
      wait(1s)
    }

    expect started() == "a b c"
  })
}

test "removing a running chore stops it even if that can't be saved, and the chore is kept" {
  on_laptop(() => {
    script("filler", takes: 60s)
    save_chores([saved_chore("filler", 1h)])
    _ = start_daemon("--poll 100ms")
    set_disk_fault(:full)
    result = run_command("remove filler")
    wait(1s)
    expect chores("status").contains("will retry in 4m 5")
    expect chores("status").contains("as its last run was stopped")
    expect result.exit_code == 1 and result.stdout == ""
    expect result.stderr.starts_with("chores: filler wasn't removed, because saving failed: ")
    expect result.stderr.ends_with("; its run is being stopped all the same\n")

    set_disk_fault(:ok)
    expect chores("remove filler") == "removed filler\n"
  })
}

test "whatever the disk does, a request stops a command just if it should" {
  fault = each(DiskFault.ok, DiskFault.full, DiskFault.error)
  is_checking = each(false, true)
  request = each("remove a", "remove b", "remove c", "replace a a --every 1d --grace 0s")
  on_laptop(() => {
    for line in ["a", "b", "power"] { script(line, takes: 20s) }
    checks = if is_checking { `"power"` } else { "" }
    save_chores([saved_chore("a", 2h, checks: checks), saved_chore("b", 1h)])
    _ = start_daemon("--poll 100ms")
    set_disk_fault(fault, optional: true)
    result = run_command(request)
    wait(1s)

    removes_run = request == "remove a" and not is_checking
    is_changed = result.exit_code == 0 and request.contains(" a")
    expect Exec.signals.has(:term) == (removes_run or is_changed)
    expect result.stderr.contains("being stopped") == (removes_run and fault is not :ok)
    if fault is not :ok {
      status = chores("status")
      expect result.exit_code == 1 and status.contains("\na ") and status.contains("\nb ")
    }
  })
}

test "a run that's cut short is done again at the next start" {
  signal = each(unix.SignalKind.term, unix.SignalKind.kill)
  on_laptop(() => {
    script("backup", takes: 1h)
    daemon = start_daemon("--max-load 3")
    add("backup")
    wait(5m)
    daemon.signal(signal)
    expect daemon.wait_for_exit(1m) is not none
    _ = start_daemon("--max-load 3")
    wait(5m)
    expect started() == "backup backup"
  })
}

test "nothing starts once the daemon is told to stop, even in the middle of a save" {
  delay = 2ms * each(0..20)
  on_laptop(() => {
    for line in ["first", "second"] { script(line, takes: 10s) }
    daemon = start_daemon()
    for name in ["first", "second"] { _ = chores("add {name} {name} --every 1d --grace 0s") }
    wait(10s - 40ms + delay)
    daemon.signal(:term)
    before_signal = started()
    expect daemon.wait_for_exit(1m) == 0 and started() == before_signal
  })
}
