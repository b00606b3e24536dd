// Runs the owner's shell commands, one at a time, and keeps the end of what they print.
import children { Children }
import exec
import streams
import ./chore { Ending, Outcome }
import ./schedule { Launch }

// A check that hangs counts as failed after this long, so that the other chores get their turn.
const check_timeout = 30s

// How long a command has to clean up, between SIGTERM and SIGKILL.
pub const stop_grace = 10s

// Output goes through a pipe and not to a file, so that a cleanup can run when the disk is full.
const kept_output_bytes = 2048

const only_child = 0

pub type Shell {
  home: Path,
  children: Children<Int>,
  output: streams.Tail,
  is_stopping: Bool = false,
}

pub fn Shell.new(home: Path) -> Shell {
  Shell { home, children: Children<Int>.new(0), output: streams.Tail.new(kept_output_bytes) }
}

// A failure to start is reported by `take_outcome`, like any other ending.
pub fn Shell.start(edit self, launch: Launch) {
  claim match launch {
    :check(line) => Shell.spawn(line: line, timeout: 30s) called
    :run(_, definition) =>
      Shell.spawn(line: definition.command, timeout: definition.timeout else forever) called
  }

  claim exec.start.calls.size == 1

  match launch {
    // Checks are repeated all day, so whatever one leaves behind is killed.
    :check(line) => @spawn(line, :tree(0s), check_timeout)
    // A chore may leave a helper such as gpg-agent running. Stopping it still stops everything.
    :run(_, definition) =>
      @spawn(definition.command, :tree_until_exit, definition.timeout else forever)
  }
}

fn Shell.spawn(edit self, line: Str, group: exec.ProcessGroup, timeout: Duration) {
  claim before exec.start(command, _) { command == exec.any_program("/bin/sh", ["-c", "--", line]) }

  options = exec.Start { output: :pipe, error: :same_as_output, folder: @home, group }
  started = exec.start(exec.any_program("/bin/sh", ["-c", "--", line]), options)
  stop = exec.StopOptions { grace: stop_grace, read_after: 200ms }
  if not @children.add(only_child, started, timeout, stop) { panic("a command is already running") }
  @output = streams.Tail.new(kept_output_bytes)
  @is_stopping = false
}

// Waits until there's output or an ending for `take_outcome`. Canceling it loses nothing.
pub fn Shell.wait(edit self) { @children.wait() }

// Returns how the command ended, once it has.
pub fn Shell.take_outcome(edit self) -> Outcome? {
  // It's a success just if the process exited with 0, and wasn't stopped or out of time.
  claim if result is some(outcome) {
    last Children<Int>.next returned some(:exited(_, run))
      and (outcome.ending == :exited(0)) == (run.status is :exited(0))
      and last Clock.now returned now
      and outcome.at == now
  } else {
    Children<Int>.next never returned some(:exited(_, _)) and last Children<Int>.next returned none
  }

  while @children.next() is some(event) {
    match event {
      :output(_, bytes) | :error(_, bytes) => @output.add(bytes)
      :writable(_) => {}
      :exited(_, run) => return Outcome {
        at: Clock.now(),
        ending: ending(run.status),
        output: @output.bytes().utf8_lossy(),
      }
    }
  }

  none
}

fn ending(status: exec.ExitStatus) -> Ending {
  claim (result == :exited(0)) == (status is :exited(0))

  match status {
    :exited(code) => :exited(code)
    :killed(signal) => :killed(signal)
    :timed_out => :timed_out
    :canceled | :needs_terminal => :stopped
    :not_runnable => :not_started("/bin/sh isn't a program")
    :failed(reason) => :not_started("{reason}")
    :too_large => panic("there's no limit on a command's output")
  }
}

// Begins to stop the command, unless that has begun. Its ending is still reported by
// `take_outcome`.
pub fn Shell.stop(edit self) {
  if not @is_stopping { @children.stop(only_child) }
  @is_stopping = true
}

// Stops any command, and waits until it's gone.
pub fn Shell.shut_down(edit self) { @children.stop_all() }
