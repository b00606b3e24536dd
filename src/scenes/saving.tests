// What outlasts a restart, and what happens when a save fails.
import unix
import server/scenarios { move_clock, power_loss, run_command, set_disk_fault, wait }
import ../main { on_laptop }
import ./laptop { add, chores, quiet, script, set_load, start_daemon, started }
import ./saved_chores { save_chores, saved_chore }

with scenarios

test "the chores outlast a restart, and the time that the machine was off counts" {
  on_laptop(() => {
    daemon = start_daemon()
    add("backup")
    daemon.signal(:term)
    expect daemon.wait_for_exit(1s) == 0

    move_clock(2h)
    _ = start_daemon()
    expect chores("status").contains("backup  2h ago")
  })
}

test "whatever fails, a change that was acknowledged is kept" {
  on_laptop(() => {
    daemon = start_daemon()
    add("kept")
    add("old")
    var was_added = false, was_removed = false
    simulate(() => {
      was_added = run_command("add new new --every 1d --grace 6h").exit_code == 0
      was_removed = run_command("remove old").exit_code == 0
    })

    power_loss()
    expect daemon.wait_for_exit(1s) is not none
    _ = start_daemon()
    status = chores("status")
    expect status.contains("\nkept ")
    if was_added { expect status.contains("\nnew ") }
    if was_removed { expect not status.contains("\nold ") }
  })
}

test "a change that can't be saved is refused, and has no effect" {
  on_laptop(() => {
    _ = start_daemon()
    set_disk_fault(:full)
    result = run_command("add a a --every 1d --grace 0s")
    expect result.exit_code == 1 and result.stderr.contains("a wasn't added, because saving failed")
    expect chores("status") == "no chores\n"
  })
}

test "a run goes ahead if its start can't be saved" {
  on_laptop(() => {
    script("cleanup")
    save_chores([saved_chore("cleanup", 1h)])
    set_disk_fault(:full)
    daemon = start_daemon()
    expect started() == "cleanup" and daemon.stderr().contains("couldn't save the chores")
  })
}

test "a start that couldn't be saved is saved once the disk works, while the run goes on" {
  on_laptop(() => {
    script("power", takes: 2s)
    for name in ["backup", "tidy"] { script(name, takes: 1h) }
    save_chores([saved_chore("backup", 2h, checks: `"power"`), saved_chore("tidy", 1h)])
    _ = start_daemon("--poll 100ms")
    set_disk_fault(each(:full, :error))
    wait(2s)
    set_disk_fault(:ok)
    wait(1s)
    power_loss()
    _ = start_daemon()
    expect started() == "power backup tidy"
  })
}

test "a chore runs once on a full disk, and its success is saved when there's room" {
  on_laptop(() => {
    script("cleanup")
    _ = start_daemon()
    add("cleanup")
    set_disk_fault(:full)
    set_load(quiet)
    wait(5m)
    set_disk_fault(:ok)
    wait(1m)
    power_loss()
    _ = start_daemon()
    wait(5m)
    expect started() == "cleanup"
  })
}

test "a success that couldn't be saved is saved when the daemon is told to stop" {
  signal = each(unix.SignalKind.term, unix.SignalKind.int, unix.SignalKind.hup)
  on_laptop(() => {
    script("cleanup", takes: 10s)
    daemon = start_daemon("--poll 1h")
    _ = chores("add cleanup cleanup --every 1d --grace 0s")
    set_disk_fault(:full)
    wait(1m)
    set_disk_fault(:ok)
    daemon.signal(signal)
    expect daemon.wait_for_exit(1s) == 0
    _ = start_daemon()
    expect started() == "cleanup" and chores("status").contains("not due yet")
  })
}
