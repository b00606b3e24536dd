// The event loop, which owns the schedule.
import io
import tasks
import ./control { Server }
import ./explain
import ./load
import ./protocol { Reply, Request }
import ./schedule { Conditions, Refusal, Schedule }
import ./store

pub data Options { max_load: load.Average }

type Daemon {
  options: Options,
  file: Path,
  schedule: Schedule,
  // Whether the file may differ from the schedule.
  needs_save: Bool = false,
}

// Serves until the task is canceled.
pub fn run(socket: Path, file: Path, options: Options) {
  var daemon = Daemon { options, file, schedule: Schedule.new(store.read(file)) }
  var server = Server.listen(socket)
  while not tasks.is_canceled() {
    server.wait()
    while server.next() is some(call) { server.reply(call.client, daemon.answer(call.request)) }
    daemon.save_if_needed()
  }
}

fn Daemon.save_if_needed(edit self) {
  if not @needs_save { return }
  store.save(@file, @schedule.chores) catch e { return Log.line("couldn't save the chores: {e}") }
  @needs_save = false
}

fn Daemon.observe(self) -> Conditions {
  Conditions { now: Clock.now(), load: read_load(@options.max_load) }
}

fn read_load(limit: load.Average) -> load.Load {
  load.judge(io.read_text("/proc/loadavg") catch _ { return :unreadable }, limit)
}

fn Daemon.answer(edit self, request: Request) -> Reply {
  conditions = @observe()
  match request {
    :status => protocol.done(explain.status(@schedule, conditions))
    :add(entry) => @change(
      "added",
      entry.name,
      (edit schedule) => schedule.add(entry.name, entry.chore, conditions.now),
    )
    :replace(entry) =>
      @change("replaced", entry.name, (edit schedule) => schedule.replace(entry.name, entry.chore))
    :remove(named) => @change("removed", named.name, (edit schedule) => schedule.remove(named.name))
  }
}

// A change is made to a copy, which only takes effect once it has been saved.
fn Daemon.change(
  edit self,
  verb: Literal,
  name: Str,
  apply: fn(edit Schedule) fails Refusal,
) -> Reply {
  claim if result.ok { io.save_private returned _ }
  claim if not result.ok { identical(@schedule, old @schedule) }

  var changed = @schedule
  apply(edit changed) catch refusal { return protocol.refused(explain.refusal(refusal, name)) }
  store.save(@file, changed.chores) catch e {
    @needs_save = true  // A save that fails may still have replaced the file.
    return protocol.refused("{name} wasn't {verb}, because saving failed: {e}")
  }

  @schedule = changed
  Log.line("{name}: {verb}")
  protocol.done("{verb} {name}")
}
