// Runs the owner's chores and checks, one at a time, and keeps the end of what they print. An alert
// runs beside them.
import children { Children }
import exec
import net
import streams
import tasks
import ./chore { Ending, Outcome }
import ./schedule { Launch }

// A check that hangs counts as failed after this long, so that the other chores get their turn.
const check_timeout = 30s

// How long a command has to clean up, between SIGTERM and SIGKILL.
pub const stop_grace = 10s

// Output goes through a pipe and not to a file, so that a cleanup can run when the disk is full.
const kept_output_bytes = 2048

// How long a command's last words have to arrive, if a process that it left behind holds its pipe.
const linger = 200ms

const alert_timeout = 30s

// An alert has little to clean up, and both the next one and a shutdown wait until it's gone.
const alert_stop_grace = 1s

const only_child = 0

fn start_line(line: Str, options: exec.Start) -> exec.StartResult {
  exec.start(exec.any_program("/bin/sh", ["-c", "--", line]), options)
}

// The shell and the notifier each track one process at a time.
fn track(
  edit children: Children<Int>,
  take started: exec.StartResult,
  timeout: Duration,
  grace: Duration,
) {
  if not children.add(only_child, started, timeout, exec.StopOptions { grace }) {
    panic("the last process is still running")
  }
}

// Returns how the tracked process ended, once it has.
fn take_ending(edit children: Children<Int>) -> Ending? {
  event = try children.next()
  :exited(_, run) = event else panic("the only stream is an alert's input, which is sent at once")
  ending(run.status)
}

fn ending(status: exec.ExitStatus) -> Ending {
  claim (result == :exited(0)) == (status is :exited(0))

  match status {
    :exited(code) => :exited(code)
    :killed(signal) => :killed(signal)
    :timed_out => :timed_out
    :canceled | :needs_terminal => :stopped
    :not_runnable => :not_started("/bin/sh isn't a program")
    :failed(reason) => :not_started("{reason}")
    :too_large => panic("there's no limit on a command's output")
  }
}

// For the claims: there's an outcome just if the process has ended, and it's a success just if that
// exited with 0, and wasn't stopped or out of time.
spec fn is_as_reported(taken: Outcome?) -> Bool {
  if taken is some(outcome) {
    last Children<Int>.next returned some(:exited(_, run))
      and (outcome.ending == :exited(0)) == (run.status is :exited(0))
      and last Clock.now returned now
      and outcome.at == now
  } else {
    Children<Int>.next never returned some(:exited(_, _)) and last Children<Int>.next returned none
  }
}

// What a command has printed. The pipe is none once nothing can write to it.
type Output { pipe: net.Conn? = none, tail: streams.Tail = streams.Tail.new(kept_output_bytes) }

pub type Shell {
  home: Path,
  children: Children<Int>,
  output: Output = Output {},
  is_stopping: Bool = false,
}
  // Only starting a command gives the shell a pipe.
  claim every pub method {
    @output.pipe is none or @output.pipe == old @output.pipe or Shell.spawn called
  }

  // No other connection is read in its place, even for a moment.
  claim every pub method {
    before Output.read(output) { output.pipe is none or output.pipe == old @output.pipe }
  }

pub fn Shell.new(home: Path) -> Shell { Shell { home, children: Children<Int>.new(0) } }

// A failure to start is reported by `take_outcome`, like any other ending.
pub fn Shell.start(edit self, launch: Launch) {
  claim match launch {
    :check(line) => Shell.spawn(line: line, timeout: 30s) called
    :run(_, definition) =>
      Shell.spawn(line: definition.command, timeout: definition.timeout else forever) called
  }

  claim exec.start.calls.size == if Exec.pipe returned :ok(_, _) { 1 } else { 0 }

  // The pipe that's read is a new one, whose other end is this command's output.
  claim if @output.pipe is some(pipe) { last Exec.pipe returned :ok(reader, _) and pipe == reader }
  claim before exec.start(_, options) {
    last Exec.pipe returned :ok(_, writer) and options.output == :conn(writer.id())
  }

  match launch {
    // Checks are repeated all day, so whatever one leaves behind is killed.
    :check(line) => @spawn(line, :tree(0s), check_timeout)
    // A chore may leave a helper such as gpg-agent running. Stopping it still stops everything.
    :run(_, definition) =>
      @spawn(definition.command, :tree_until_exit, definition.timeout else forever)
  }
}

fn Shell.spawn(edit self, line: Str, group: exec.ProcessGroup, timeout: Duration) {
  claim before exec.start(command, _) { command == exec.any_program("/bin/sh", ["-c", "--", line]) }

  @output = Output {}
  started: exec.StartResult = match Exec.pipe() {
    :ok(reader, writer) => {
      @output.pipe = reader
      options = exec.Start {
        output: :conn(writer.id()),
        error: :same_as_output,
        folder: @home,
        group,
      }

      start_line(line, options)
    }
    :failed(reason) => :failed(reason)
  }

  track(edit @children, started, timeout, stop_grace)
  @is_stopping = false
}

// Reads the output until there's an ending for `take_outcome`. Canceling it loses nothing.
pub fn Shell.wait(edit self) { @output.read_during(() => @children.wait()) }

// Returns how the command ended, once it has.
pub fn Shell.take_outcome(edit self) -> Outcome? {
  claim is_as_reported(result)

  how = try take_ending(edit @children)
  output = @output.finish()
  Outcome { at: Clock.now(), ending: how, output }
}

// Begins to stop the command, unless that has begun. Its ending is still reported by
// `take_outcome`.
pub fn Shell.stop(edit self) {
  if not @is_stopping { @children.stop(only_child) }
  @is_stopping = true
}

// Stops any command, and waits until it's gone.
pub fn Shell.shut_down(edit self) {
  tasks.uncanceled(forever, () => {
    @output.read_during(() => @children.stop_all())
    _ = @output.finish()
  })
}

// Reads until nothing can write any more, or the task is canceled.
fn Output.read(edit self) uses Net.read {
  claim before Net.read(connection, _, _) { old @pipe is some(pipe) and connection == pipe }

  while @pipe is some(pipe) {
    var bytes = List<u8>()
    match Net.read(pipe, edit bytes, 1 << 16) {
      :ok(_) => @tail.add(bytes)
      :closed | :malformed => @pipe = none
      :timed_out | :canceled => return
    }
  }
}

// A command would block on a full pipe, so every wait for it goes through here.
fn Output.read_during(edit self, wait: fn()) {
  tasks.cancel_when_with(edit self, wait, (edit output) => {
    output.read()
    _ = tasks.sleep(forever)
  })
}

// Returns the end of what was printed, once the command has ended.
fn Output.finish(edit self) -> Text {
  tasks.uncanceled(linger, () => @read())
  if @pipe.take() is some(pipe) { discard_rest(pipe) }
  @tail.bytes().utf8_lossy()
}

// A process that was left behind would die of SIGPIPE if its pipe had no reader. It may outlive the
// daemon, so the pipe goes to a `cat` that lasts as long as it does.
fn discard_rest(pipe: net.Conn) {
  claim before exec.start(command, _) {
    command == exec.any_program("/bin/sh", ["-c", "--", "cat <&3 &"])
  }

  claim never uses Exec.spawn except [exec.start]

  options = exec.Start {
    extra_fds: [pipe.id()],
    input_permit: exec.any_input(),
    group: :tree_until_exit,
  }

  tasks.uncanceled(stop_grace, () => {
    started = start_line("cat <&3 &", options)
    if not (started is :started(shell) and exec.wait_for_end(shell) is :exited(0)) {
      Log.line("a process that was left running may be killed when it prints")
    }
  })
}

// Runs one alert at a time. What it prints is discarded, so there's never anything to wait for but
// its exit.
pub type Notifier { home: Path, children: Children<Int> }

pub fn Notifier.new(home: Path) -> Notifier { Notifier { home, children: Children<Int>.new(0) } }

pub fn Notifier.is_busy(self) -> Bool { not @children.is_empty() }

// A failure to start is reported by `take_outcome`, like any other ending.
pub fn Notifier.start(edit self, line: Str, input: Str) {
  // The input may hold what a chore printed, so it's no part of the command.
  claim before exec.start(command, _) { command == exec.any_program("/bin/sh", ["-c", "--", line]) }
  claim exec.start.calls.size == 1
  claim never uses Exec.spawn except [exec.start]

  options = exec.Start {
    input: :pipe,
    input_permit: exec.any_input(),
    folder: @home,
    group: :tree_until_exit,
  }

  track(edit @children, start_line(line, options), alert_timeout, alert_stop_grace)
  _ = @children.send(only_child, input)  // It's only refused if the alert couldn't start.
  @children.close(only_child)

  // Input is only written during a wait, and the daemon may have a slow save to make first.
  tasks.limit_waits(0s, () => @children.wait())
}

// Waits until there's an ending for `take_outcome`. Canceling it loses nothing.
pub fn Notifier.wait(edit self) { @children.wait() }

// Returns how the alert ended, once it has.
pub fn Notifier.take_outcome(edit self) -> Outcome? {
  claim is_as_reported(result)

  how = try take_ending(edit @children)
  Outcome { at: Clock.now(), ending: how }
}

// Stops any alert, and waits until it's gone.
pub fn Notifier.shut_down(edit self) { tasks.uncanceled(forever, () => @children.stop_all()) }
