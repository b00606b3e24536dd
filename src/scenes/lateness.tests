// Which chores are late, and what `chores late` says of them.
import server/scenarios { move_clock, set_disk_fault, wait }
import ../main { on_laptop }
import ./laptop { Stop, add, ann_folder, chores, late_lines, script, start_daemon, started, stop }
import ./saved_chores { save_chores, saved_chore }

with scenarios

test "a chore is late once it's overdue by its grace and its period, or by its --late-after" {
  on_laptop(() => {
    for name in ["usual", "strict"] { script(name, takes: 1h) }
    _ = start_daemon()
    expect chores("late") == ""
    add("usual")
    add("strict", "--late-after 2h")
    move_clock(2h - 1s)
    expect chores("late") == ""
    move_clock(1s)
    expect late_lines()
      == "strict is 2h overdue: waiting up to 3h 59m more for low load: 2.50 is above 1.00\n"

    // Being late doesn't change when it runs.
    expect started() == ""
    move_clock(28h - 1s)
    expect not late_lines().contains("usual is")
    move_clock(1s)
    expect late_lines() == """
      usual is 1d 6h overdue: running for 1s
      strict is 1d 6h overdue: waiting for usual to finish

      """
    expect chores("show usual").contains("\ngrace       6h\nlate after  1d 6h\n")
    expect chores("show strict").contains("\nlate after  2h\n")
  })
}

test "runs that are cut short are counted once each, until one succeeds" {
  how = each(Stop.all)
  on_laptop(() => {
    script("backup", takes: 3s)
    save_chores([saved_chore("backup", 48h)])
    var daemon = start_daemon("--poll 100ms")
    expect late_lines() == "backup is 2d overdue: running for 0s\n"
    for count in 1..=2 {
      stop(daemon, how)
      script("backup", exit_code: 1, takes: 3s)
      daemon = start_daemon()
      expect late_lines().ends_with(": running for 0s; runs cut short: {count}\n")
    }

    // A failure, a restart between runs and a replacement all leave the count as it is.
    wait(3s)
    stop(daemon, how)
    _ = start_daemon()
    expect late_lines().ends_with(" ago); runs cut short: 2\n")
    script("mended", takes: 3s)
    _ = chores("replace backup mended --every 1d --grace 0s")
    expect late_lines().ends_with(": running for 0s; runs cut short: 2\n")

    wait(4s)
    expect chores("late") == ""
    move_clock(72h)
    expect late_lines().starts_with("backup is 2d overdue: ") and not late_lines().contains("cut")
  })
}

test "a run that's called off wasn't cut short, and nor was a check" {
  is_called_off = each(false, true)
  on_laptop(() => {
    for line in ["power", "backup"] { script(line, takes: 2s) }
    save_chores([saved_chore("backup", 48h, checks: `"power"`)])
    daemon = start_daemon("--poll 100ms")
    if is_called_off {
      set_disk_fault(:stalled(ann_folder.display()))
      wait(2s)
    }

    daemon.signal(:term)
    wait(1s)
    set_disk_fault(:ok)
    expect daemon.wait_for_exit(1s) == 0 and started() == "power"
    _ = start_daemon()
    expect late_lines() == "backup is 2d overdue: running the check `power`\n"
  })
}
