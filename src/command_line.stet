// The command line. `chores daemon` runs the chores, and the other commands talk to it.
import cli
import io
import settings
import sockets
import system
import ./alerts
import ./chore { Definition, ShellLine }
import ./control
import ./daemon
import ./load
import ./protocol { Entry, Named, Request }
import ./schedule { Name }
import ./shell
import ./state/folder as state_folder

// Runs daily and weekly chores at quiet moments, on a machine that's often off.
type Action =
  | daemon(DaemonOptions)  // run the chores as they fall due
  | add(name: Name, command: ShellLine, ChoreOptions)  // register a shell command as a chore
  | replace(name: Name, command: ShellLine, ChoreOptions)  // redefine a chore, and keep its age
  | remove(name: Name)  // forget a chore, and stop it if it's running
  | run(name: Name)  // ask for one run of a chore now, once its checks pass
  | status  // say why each chore is waiting
  | late  // list the chores that are late, and exit with 3 if there are any
  | show(name: Name)  // print a chore's settings and how its last run went

Action is cli.Cli

type MaxLoad = load.Average where it >= 0, "can't be negative"
type Poll = Duration where it > 0s, "has to be above 0s"

data DaemonOptions {
  max_load: MaxLoad = 1,  // the highest one-minute load average that counts as low
  poll: Poll = 30s,  // how often to look at the load, and to repeat checks that failed
  settle: Delay = 2m,  // how long after starting or waking the load can first count as low
  alert: ShellLine?,  // a shell command that's given the lines of late chores that need attention
  patience: Span = 1h,  // how much time awake a late chore gets to catch up before an alert
  remind: Span = 24h,  // how long after an alert its chores can be named again
}

DaemonOptions is cli.Cli {
  max_load as "--max-load LOAD"
  poll as "--poll DURATION"
  settle as "--settle DURATION"
  alert as "--alert COMMAND"
  patience as "--patience DURATION"
  remind as "--remind DURATION"
}

// A Definition's times are read as plain seconds, so these repeat its rules for times such as 1d.
type Span = Duration where it >= 1s, "has to be at least 1s"
type Delay = Duration where it >= 0s, "can't be negative"

data ChoreOptions {
  period: Span,             // how long after a successful run it's due again, such as 1d or 1w
  grace: Delay,             // how long it waits for low load once it's due
  checks: List<ShellLine>,  // a shell command that has to succeed before each run
  timeout: Span?,           // stop a run that takes longer than this, and count it as failed
  late_after: Span?,        // how far overdue it's late, if not its grace plus its period
}

ChoreOptions is cli.Cli {
  period as "--every DURATION"
  grace as "--grace DURATION"
  checks as "--check COMMAND"
  timeout as "--timeout DURATION"
  late_after as "--late-after DURATION"
}

fn entry(name: Name, command: ShellLine, options: ChoreOptions) -> Entry {
  ChoreOptions { period, grace, checks, timeout, late_after } = options
  Entry { name, chore: Definition { command, period, grace, checks, timeout, late_after } }
}

fn report_error(message: Str) -> u8 { io.report(1, "chores: {system.unquoted_line(message)}") }

fn daemon_options(options: DaemonOptions) -> daemon.Options {
  daemon.Options {
    home: settings.path("HOME") else fail settings.invalid("HOME", "it isn't set"),
    max_load: options.max_load,
    poll: options.poll,
    settle: options.settle,
    alerts: options.alert.map(command => {
      alerts.Policy { command, patience: options.patience, remind: options.remind }
    }),
  }
}

fn serve(folder: Path, options: DaemonOptions) -> u8 {
  claim before daemon.run(_, saved, _, _) {
    last state_folder.is_own_folder(folder) returned true
      and last state_folder.is_out_of_reach(folder, saved) returned true
  }

  taken = state_folder.take_over(folder) catch state_folder.Unavailable(refusal) {
    return report_error(refusal.reason)
  }

  var held = taken else return 0
  daemon.run(edit held.server, held.file, take held.lock, daemon_options(options))
}

fn serve_until_signal(folder: Path, options: DaemonOptions) -> u8 {
  (exit_code, _) = sockets.until_signal([:term, :int, :hup], shell.stop_grace * 3, () => {
    serve(folder, options)
  })

  exit_code
}

fn send(folder: Path, request: Request) -> u8 {
  reply = control.send_request(state_folder.socket_in(folder), request) catch e {
    return report_error("no answer from the daemon; is `chores daemon` running? ({e})")
  }

  if not reply.ok { return report_error(reply.text) }
  if request is :late and reply.text.is_empty() { return 0 }
  Console.print(reply.text.trim_end())
  if request is :late { 3 } else { 0 }
}

pub fn run() -> u8 {
  action = cli.read<Action>("chores") catch e { return cli.report(e) }
  folder = state_folder.locate() catch e { return settings.report(e) }
  match action {
    :daemon(options) => serve_until_signal(folder, options) catch e { report_error("{e}") }
    :add(name, command, options) => send(folder, :add(entry(name, command, options)))
    :replace(name, command, options) => send(folder, :replace(entry(name, command, options)))
    :remove(name) => send(folder, :remove(Named { name }))
    :run(name) => send(folder, :run(Named { name }))
    :status => send(folder, :status)
    :late => send(folder, :late)
    :show(name) => send(folder, :show(Named { name }))
  }
}
