// The event loop, which owns the schedule.
import io
import tasks
import ./control { Server }
import ./explain
import ./load
import ./protocol { Reply, Request }
import ./schedule { Conditions, Refusal, Schedule }

pub data Options { max_load: load.Average }

type Daemon { options: Options, schedule: Schedule }

// Serves until the task is canceled.
pub fn run(socket: Path, options: Options) {
  var daemon = Daemon { options, schedule: Schedule.new(Map()) }
  var server = Server.listen(socket)
  while not tasks.is_canceled() {
    server.wait()
    while server.next() is some(call) { server.reply(call.client, daemon.answer(call.request)) }
  }
}

fn Daemon.observe(self) -> Conditions {
  Conditions { now: Clock.now(), load: read_load(@options.max_load) }
}

fn read_load(limit: load.Average) -> load.Load {
  load.judge(io.read_text("/proc/loadavg") catch _ { return :unreadable }, limit)
}

fn Daemon.answer(edit self, request: Request) -> Reply {
  conditions = @observe()
  match request {
    :status => protocol.done(explain.status(@schedule, conditions))
    :add(entry) => @change(
      "added",
      entry.name,
      (edit schedule) => schedule.add(entry.name, entry.chore, conditions.now),
    )
    :replace(entry) =>
      @change("replaced", entry.name, (edit schedule) => schedule.replace(entry.name, entry.chore))
    :remove(named) => @change("removed", named.name, (edit schedule) => schedule.remove(named.name))
  }
}

fn Daemon.change(
  edit self,
  verb: Literal,
  name: Str,
  apply: fn(edit Schedule) fails Refusal,
) -> Reply {
  apply(edit @schedule) catch refusal { return protocol.refused(explain.refusal(refusal, name)) }
  Log.line("{name}: {verb}")
  protocol.done("{verb} {name}")
}
