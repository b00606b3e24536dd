// These tests run the real daemon and its clients on a simulated machine.
import tasks
import server/scenarios { CommandResult, HostProcess, run_command, start_command, wait, write_file }

with scenarios

const busy = "2.50 0.00 0.00 1/152 2402\n"

// The machine starts out busy, so a chore doesn't run until the test lets it.
fn on_laptop(scene: fn()) {
  scenarios.run(
    main,
    autostart: false,
    settings: ["HOME=/home/ann"],
    files: [("/proc/loadavg", busy)],
    scene,
  )
}

fn start_daemon(options: Str = "") -> HostProcess {
  process = start_command("daemon {options}")
  wait(1s)
  expect process.exit_code() is none
  process
}

// Runs a command that has to succeed, and returns what it printed.
fn chores(arguments: Str) -> Text {
  result = run_command(arguments)
  expect result.stderr == "" and result.exit_code == 0
  result.stdout
}

fn expect_refusal(arguments: Str, reason: Str) {
  expect run_command(arguments) == CommandResult { exit_code: 1, stderr: "chores: {reason}\n" }
}

// Adds a daily chore whose command is its name.
fn add(name: Str, options: Str = "") {
  expect chores("add {name} {name} --every 1d --grace 6h {options}") == "added {name}\n"
}

test "a chore is added, explained, replaced and removed" {
  on_laptop(() => {
    _ = start_daemon()
    add("backup")
    expect chores("status") == """
      CHORE   DUE     STATE
      backup  0s ago  waiting up to 5h 59m more for low load: 2.50 is above 1.00

      """
    expect chores("replace backup backup --every 1w --grace 2d") == "replaced backup\n"
    expect chores("status").contains("waiting up to 1d 23h more")
    expect chores("remove backup") == "removed backup\n"
    expect chores("status") == "no chores\n"
  })
}

test "a request that can't be met is refused with its reason" {
  on_laptop(() => {
    _ = start_daemon()
    add("a")
    expect_refusal(
      "add a b --every 1d --grace 1h",
      "there's already a chore named a; use `replace` to change it",
    )
    expect_refusal("remove b", "there's no chore named b")
    expect_refusal("daemon", "the daemon is already running")
  })
}

test "a mistake in the command line exits with 2" {
  arguments = each(
    "add a b --every 1d",
    "add a b --every 0s --grace 1h",
    "add a b --every 1d --grace=-1h",
    "add a ' ' --every 1d --grace 1h",
    "add a b --every 1d --grace 1h --check ''",
    "add a/b c --every 1d --grace 1h",
    "daemon --max-load=-1",
  )
  on_laptop(() => { expect run_command(arguments).exit_code == 2 })
}

test "a client says so if there's no daemon" {
  on_laptop(() => {
    result = run_command("status")
    expect result.exit_code == 1 and result.stderr.contains("is `chores daemon` running?")
  })
}

test "of several clients that add the same name at once, just one succeeds" {
  on_laptop(() => {
    _ = start_daemon()
    simulate(only: [], () => {
      codes = tasks.map_index(3, i => run_command("add a run{i} --every 1d --grace 6h").exit_code)
      expect codes.sorted() == [0, 1, 1]
    })
  })
}
