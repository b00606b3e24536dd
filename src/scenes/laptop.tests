// The helpers for the tests in this folder, which run the real daemon and its clients on a
// simulated laptop. A helper that only one subject needs is at the top of that subject's file.
import exec { Script }
import server/scenarios {
  CommandResult, HostProcess, move_clock, power_loss, run_command, start_command, wait, write_file,
}

with scenarios

pub const ann_folder: Path = "/home/ann/.local/state/chores"
pub const saved_file: Path = "/home/ann/.local/state/chores/chores.json"
pub const quiet = "0.10 0.00 0.00 1/152 2402\n"
pub const busy = "2.50 0.00 0.00 1/152 2402\n"

pub fn set_load(loadavg: Str) { write_file("/proc/loadavg", loadavg) }

// To the daemon, a sleep is a jump of the wall clock in which no time passes.
pub fn sleep_for(length: Duration) { move_clock(length) }

pub fn start_daemon(options: Str = "") -> HostProcess {
  process = start_command("daemon {options}")
  wait(1s)
  expect process.exit_code() is none
  process
}

pub type Stop = shutdown | crash | power_cut

pub fn stop(daemon: HostProcess, how: Stop) {
  match how {
    :shutdown => daemon.signal(:term)
    :crash => daemon.signal(:kill)
    :power_cut => power_loss()
  }

  expect daemon.wait_for_exit(1s) is not none
}

// Says what a shell line does from now on.
pub fn script(line: Str, exit_code: Int = 0, takes: Duration = 1s, prints: Str = "") {
  Exec.register("/bin/sh", Script { code: exit_code, steps: [:stdout(prints), :sleep(takes)] }, [
    line,
  ])
}

// The same, for a line that only SIGKILL can stop.
pub fn script_stubborn(line: Str, takes: Duration) {
  Exec.register("/bin/sh", Script { steps: [:sleep(takes)], ignores_signals: true }, [line])
}

// Says what the shell line `alert` does from now on.
pub fn script_alert(exit_code: Int = 0, takes: Duration = 0s) {
  Exec.register("/bin/sh", Script { code: exit_code, steps: [:read_to_end, :sleep(takes)] }, [
    "alert",
  ])
}

// Lists the shell lines that have been started so far.
pub fn started() -> Text { Exec.calls.map(words => words[3]).join(" ") }

// Runs a command that has to succeed, and returns what it printed.
pub fn chores(arguments: Str) -> Text {
  result = run_command(arguments)
  expect result.stderr == "" and result.exit_code == 0
  result.stdout
}

pub fn expect_refusal(arguments: Str, reason: Str) {
  expect run_command(arguments) == CommandResult { exit_code: 1, stderr: "chores: {reason}\n" }
}

// Adds a daily chore whose command is its name.
pub fn add(name: Str, options: Str = "") {
  expect chores("add {name} {name} --every 1d --grace 6h {options}") == "added {name}\n"
}

pub fn ask_for(name: Str) { expect chores("run {name}") == "asked for {name}\n" }

pub fn listed() -> Text {
  chores("status").lines()[1..].map(row => "{row.cut(' ').0}").join(" ")
}

// Returns what `late` prints, which has to be something.
pub fn late_lines() -> Text {
  result = run_command("late")
  expect result.stderr == "" and result.exit_code == 3
  result.stdout
}

// Returns the value in one row of `show`, if it has that row.
pub fn shown(name: Str, label: Str) -> Text? {
  details = chores("show {name}")
  row = try details.lines().first_where(row => row.starts_with("{label}  "))
  row.trim_prefix(label).trim()
}

pub fn expect_state(name: Str, beginning: Str) {
  expect shown(name, "state") is some(state) and state.starts_with(beginning)
}

pub type SyncSeconds = Int where 0 <= it <= 180
