// These tests try the command line and its clients, with the real daemon on a simulated machine.
// Each other subject has a file in scenes/.
import net
import tasks
import server/scenarios { run_command, wait }
import ./scenes/laptop { add, ann_folder, busy, chores, expect_refusal, script, start_daemon }

with scenarios

// The machine starts out busy, so a chore doesn't run until the test lets it.
pub fn on_laptop(scene: fn()) {
  scenarios.run(
    main,
    autostart: false,
    settings: ["HOME=/home/ann"],
    files: [("/proc/loadavg", busy)],
    scene,
  )
}

test "a chore is added, explained, replaced and removed" {
  on_laptop(() => {
    _ = start_daemon()
    add("backup")
    expect chores("status") == """
      CHORE   DUE     STATE
      backup  0s ago  waiting up to 5h 59m more for low load: 2.50 is above 1.00

      """
    expect chores("replace backup backup --every 1w --grace 2d") == "replaced backup\n"
    expect chores("status").contains("waiting up to 1d 23h more")
    expect chores("remove backup") == "removed backup\n"
    expect chores("status") == "no chores\n"
  })
}

test "a request that can't be met is refused with its reason" {
  on_laptop(() => {
    _ = start_daemon()
    add("a")
    expect_refusal(
      "add a b --every 1d --grace 1h",
      "there's already a chore named a; use `replace` to change it",
    )
    expect_refusal("remove b", "there's no chore named b")
    expect_refusal("daemon", "the daemon is already running")
  })
}

test "a mistake in the command line exits with 2" {
  arguments = each(
    "add a b --every 1d",
    "add a b --every 0s --grace 1h",
    "add a b --every 1d --grace=-1h",
    "add a ' ' --every 1d --grace 1h",
    "add a b --every 1d --grace 1h --check ''",
    "add a b --every 1d --grace 1h --late-after 999ms",
    "replace a b --every 1d --grace 1h --late-after 0s",
    "add a/b c --every 1d --grace 1h",
    "run",
    "run a/b",
    "daemon --max-load=-1",
    "daemon --poll 0s",
    "daemon --alert ' '",
    "daemon --patience 999ms",
    "daemon --remind 0s",
  )
  on_laptop(() => { expect run_command(arguments).exit_code == 2 })
}

test "a client says so if there's no daemon" {
  on_laptop(() => {
    result = run_command("status")
    expect result.exit_code == 1 and result.stderr.contains("is `chores daemon` running?")
  })
}

test "of several clients that add the same name at once, just one succeeds" {
  on_laptop(() => {
    _ = start_daemon()
    simulate(only: [], () => {
      codes = tasks.map_index(3, i => run_command("add a run{i} --every 1d --grace 6h").exit_code)
      expect codes.sorted() == [0, 1, 1]
    })
  })
}

test "clients that stay silent can't keep the owner out for good" {
  on_laptop(() => {
    _ = start_daemon()
    var silent = List<net.Conn>()
    for _ in 0..64 { silent.push(net.connect_at("{ann_folder}/socket")) }
    wait(31s)
    expect chores("status") == "no chores\n"
  })
}

test "show prints a chore's settings, and the output of a run that failed" {
  on_laptop(() => {
    script("power")
    script("rsync -a src dest", exit_code: 11, prints: "copying\ndisk full\n")
    _ = start_daemon()
    _ = chores("add backup 'rsync -a src dest' --every 1w --grace 0s --timeout 90m --check power")
    wait(1m + 2500ms)
    expect chores("show backup") == """
      command     rsync -a src dest
      every       7d
      grace       0s
      late after  7d
      timeout     1h 30m
      check       power
      succeeded   never
      due         1m 2s ago
      state       will retry in 3m 59s, as its last run exited with 11 (1m ago): disk full
      failures    1 in a row; the last exited with 11
      output      copying
      output      disk full

      """
    expect_refusal("show other", "there's no chore named other")
  })
}

test "a state has the last line of output that isn't blank, and show has every line" {
  on_laptop(() => {
    script("a", exit_code: 4, takes: 0s, prints: "one\ttwo\nno disk\n\n")
    _ = start_daemon("--poll 100ms --settle 0s")
    _ = chores("add a a --every 1d --grace 0s")
    wait(1s)
    expect chores("status").ends_with("ago): no disk\n")
    rows = chores("show a").lines().filter(row => row.starts_with("output")).join("|")
    expect rows == "output      one two|output      no disk|output"
  })
}
