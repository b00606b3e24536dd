// How the daemon answers its clients' requests.
part of daemon

// Answers each request that has arrived, and returns whether any asked for a run. Replies are only
// written during a wait. So the caller has to make a wait of no length before it starts that run,
// or the client would have to wait for its start to be saved.
fn Daemon.answer_clients(edit self, edit server: Server) -> Bool {
  var is_run_asked_for = false
  while server.next() is some(call) {
    server.reply(call.client, @answer(call.request))
    if call.request is :run(_) { is_run_asked_for = true }
    if not is_run_asked_for { @follow_schedule() }
  }

  is_run_asked_for
}

fn Daemon.answer(edit self, request: Request) -> Reply {
  // No chore is touched but the one that the request names.
  claim before Schedule.add(name: name) { request is :add(entry) and name == entry.name }
  claim before Schedule.replace(name: name) { request is :replace(entry) and name == entry.name }
  claim before Schedule.remove(name: name) { request is :remove(named) and name == named.name }
  claim before Schedule.ask(name: name) { request is :run(named) and name == named.name }

  // A request for a run is acknowledged just if it's taken, and needs no save. It changes no chore,
  // except that reading the clock pulls back any dates that are in the future.
  claim if request is :run(named) {
    result.ok == @schedule.asked.has(named.name)
      and result.ok == (Schedule.ask returned _)
      and store.save never called
      and every name, was in old @schedule.chores {
        @schedule.chores.get(name) is some(chore) and is_rewound(was, chore, @last_reading.wall)
      }
  }

  // A change is only acknowledged once chores that include it have been saved.
  claim if result.ok and request is :add(entry) | :replace(entry) {
    last store.save(@file, saved, _) returned _ and saved.get(entry.name)?.definition == entry.chore
  }

  claim if result.ok and request is :remove(named) {
    last store.save(@file, saved, _) returned _ and not saved.has(named.name)
  }

  // Whatever comes of it, a request to remove a running chore stops that run, and no other request
  // does. `follow_schedule` stops a command that the schedule has given up.
  spec removes_run = request is :remove(named)
    and old @schedule.activity is :running(active, _, _)
    and active == named.name
  claim (Shell.stop called) == (removes_run and @schedule.activity is not :stopping)
  claim if not removes_run and old @schedule.activity is :running(_, _, _) {
    @schedule.activity == old @schedule.activity
  }

  conditions = @observe()
  match request {
    :status => protocol.done(explain.status(@schedule, conditions))
    :late => protocol.done(explain.late(@schedule, conditions))
    :show(named) => {
      details = explain.details(@schedule, named.name, conditions)
        else return protocol.refused(explain.refusal(:no_such_chore, named.name))
      protocol.done(details)
    }
    :add(entry) => @change(
      "added",
      entry.name,
      (edit schedule) => schedule.add(entry.name, entry.chore, conditions.now),
    )
    :replace(entry) =>
      @change("replaced", entry.name, (edit schedule) => schedule.replace(entry.name, entry.chore))
    :remove(named) => @remove(named.name)
    :run(named) => {
      @schedule.ask(named.name) catch refusal {
        return protocol.refused(explain.refusal(refusal, named.name))
      }

      protocol.done("asked for {named.name}")
    }
  }
}

// A run is stopped even if its chore has to be kept, since it may be what's filling the disk.
fn Daemon.remove(edit self, name: Name) -> Reply {
  reply = @change("removed", name, (edit schedule) => schedule.remove(name))
  if not @schedule.activity.is_running(name) { return reply }
  @shell.stop()
  protocol.refused("{reply.text}; its run is being stopped all the same")
}

// A change is made to a copy, which only takes effect once it has been saved.
fn Daemon.change(
  edit self,
  verb: Literal,
  name: Str,
  apply: fn(edit Schedule) fails Refusal,
) -> Reply {
  claim if result.ok {
    last store.save(_, saved, _) returned _ and identical(saved, @schedule.chores)
  }

  claim if not result.ok { identical(@schedule, old @schedule) }
  claim if store.save failed _ { @needs_save }

  var changed = @schedule
  apply(edit changed) catch refusal { return protocol.refused(explain.refusal(refusal, name)) }
  store.save(@file, changed.chores, edit @lock) catch e {
    @needs_save = true  // A save that fails may still have replaced the file.
    return protocol.refused("{name} wasn't {verb}, because saving failed: {e}")
  }

  @schedule = changed
  Log.line("{name}: {verb}")
  protocol.done("{verb} {name}")
}
