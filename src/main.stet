// The program's entry point, and the claims about the whole program, which the compiler only takes
// in this file. A claim about one function is on that function.
import children
import conns
import exec
import io
import net
import sockets
import ./alerts
import ./clocks
import ./command_line
import ./control
import ./daemon
import ./explain
import ./schedule
import ./shell
import ./state/store

fn main() -> u8 { command_line.run() }

// ---- What the schedule is told

// There's one schedule, which begins with the chores that were saved.
claim before schedule.Schedule.new(chores) {
  last store.read returned saved and identical(chores, saved) and schedule.Schedule.new never called
}

// Each choice is made on conditions that were read just for it.
claim before schedule.Schedule.advance(_, conditions) inside daemon.Daemon.follow_schedule {
  last daemon.Daemon.observe returned observed
    and conditions == observed
    and schedule.Schedule.advance never called
}

// The schedule is told each outcome just as the shell reported it, and only once.
claim before schedule.Schedule.finish(_, outcome) inside daemon.Daemon.work {
  last shell.Shell.take_outcome returned some(reported)
    and outcome == reported
    and schedule.Schedule.finish never called
}

// The only dates that a chore is given come from the clock.
claim before schedule.Schedule.rewind(_, now) inside daemon.Daemon.observe {
  last clocks.read returned reading and now == reading.wall
}

claim before schedule.Schedule.add(now: now) inside daemon.Daemon.answer {
  last daemon.Daemon.observe returned observed and now == observed.now
}

// ---- Which processes are started

// No command is started but the one that the schedule has just chosen, and that only once.
claim before shell.Shell.start(_, launch) inside daemon.Daemon.follow_schedule {
  last schedule.Schedule.advance returned some(chosen)
    and chosen == launch
    and shell.Shell.start never called
}

// Nothing is started without a look at the lock, or once that has been lost.
claim before shell.Shell.start inside daemon.Daemon.follow_schedule {
  last daemon.Daemon.must_stop returned false
}

claim before shell.Notifier.start inside daemon.Daemon.alert_if_owed {
  last daemon.Daemon.must_stop returned false
}

// The only other processes are an alert and the `cat` that `discard_rest` starts, whose own claims
// pin them.
claim never uses Exec.spawn except [shell.Shell.start, shell.Notifier.start, shell.discard_rest]

// ---- Alerts

// An alert runs the owner's command, and is given the lines of the chores that are owed one.
claim before shell.Notifier.start(_, line, input) inside daemon.Daemon.alert_if_owed {
  last alerts.owed(_, _, policy, _) returned owed
    and line == policy.command
    and last explain.late_lines(_, names, _) returned lines
    and identical(names, owed)
    and input == lines
}

claim never uses schedule.Schedule.begin_alert except [daemon.Daemon.alert_if_owed]

// Only an alert's own outcome can silence a chore.
claim before schedule.Schedule.finish_alert(_, outcome) inside daemon.Daemon.collect_alert {
  last shell.Notifier.take_outcome returned some(reported) and outcome == reported
}

// ---- Who can connect

// Neither end reads from or writes to a connection until it knows that its owner is at the other.
claim before conns.Conns<Int>.add(_, _, connection) {
  last control.is_own_user(connection) returned true
}

claim before net.Conn.add(connection, _) { last control.is_own_user(connection) returned true }

claim before net.Conn.next_line(connection, _, _) {
  last control.is_own_user(connection) returned true
}

// There's no other way to a connection. std/children and src/shell only use the commands' pipes.
claim never uses network except [
  net.listen_at,
  net.connect_at,
  Sockets.peer_credentials,
  conns.Conns.add,
  conns.Conns.wait_and_accept,
  net.Conn.add,
  net.Conn.next_line,
  children.Children.add,
  children.Children.wait,
  children.Children.stop_all,
  Net.read,
]

// The one read outside those libraries is in `Output.read`, and is of the command's own pipe.
claim never uses Net.read except [
  conns.Conns.wait_and_accept,
  net.Conn.next_line,
  children.Children.wait,
  children.Children.stop_all,
  shell.Output.read,
]

// ---- Requests and replies

// Chores are only added, replaced, removed or asked for by a request that a client has sent.
claim before daemon.Daemon.answer(_, request) {
  last control.Server.receive returned some(call) and request == call.request
}

claim never uses schedule.Schedule.add except [daemon.Daemon.answer]
claim never uses schedule.Schedule.replace except [daemon.Daemon.answer]
claim never uses schedule.Schedule.remove except [daemon.Daemon.answer]
claim never uses schedule.Schedule.ask except [daemon.Daemon.answer]

// A client is only told of success by the answer to its own request.
claim before control.Server.reply(_, client, reply) {
  not reply.ok
    or (last control.Server.next returned some(call)
      and client == call.client
      and last daemon.Daemon.answer(_, request) returned answer
      and request == call.request
      and reply == answer)
}

// ---- Which files are written

// Nothing overwrites the saved chores but the two methods whose claims say what they save.
claim never uses io.update_private except [daemon.Daemon.save, daemon.Daemon.change]
claim never uses io.update_private except [store.save]

// The daemon writes no file that others can read.
claim never uses files except [
  files.read,
  io.make_private_folders,
  io.lock,
  io.update_private,
  exec.start,
]
