// When the daemon sends an alert, and what it does once one has ended. src/alerts.stet decides
// which chores are owed one.
part of daemon

type Alerter {
  notifier: Notifier,
  times_late: alerts.TimesLate = Map(),
  // The daemon looks for chores that are owed an alert by this time, at the latest.
  next_look: MonotonicTime,
  no_alert_before: MonotonicTime,
  // The next alert waits for any checks, however long they take. That's set by a delivery that took
  // so long to save that checks had to start over, or reminders could keep shutting a chore out.
  waits_out_checks: Bool = false,
}

fn Alerter.new(options: Options, now: MonotonicTime) -> Alerter {
  Alerter {
    notifier: Notifier.new(options.home),
    next_look: now + options.poll,
    no_alert_before: now,
  }
}

// Returns when the daemon next has to wake, for the sake of alerts.
fn Alerter.next_wake(self, now: MonotonicTime) -> MonotonicTime {
  if @no_alert_before > now { min(@next_look, @no_alert_before) } else { @next_look }
}

fn Daemon.alert_if_owed(edit self) {
  // Who is owed an alert is judged afresh, by the owner's options, and only after settling.
  claim every alerts.owed(schedule, times_late, policy, now) returned _ {
    @options.alerts == policy
      and identical(schedule.chores, @schedule.chores)
      and identical(schedule.failed_checks, @schedule.failed_checks)
      and identical(times_late, @alerter.times_late)
      and now == @last_reading.wall
      and @last_reading.steady - @awake_since >= @options.settle
  }

  claim before alerts.owed(now: now) {
    last Daemon.observe returned observed and now == observed.now
  }

  // If anyone is, an alert begins, and just those chores can be silenced by it.
  claim after alerts.owed returned names {
    names.is_empty() or (Notifier.start called and identical(@schedule.in_alert, names))
  }

  claim Notifier.start called or identical(@schedule.in_alert, old @schedule.in_alert)

  // None begins beside another, or too soon after one that failed.
  claim before Notifier.start {
    last Notifier.is_busy returned false
      and any Clock.monotonic() returned now { now >= old @alerter.no_alert_before }
  }

  // Nothing else puts an alert off, but a shutdown or the checks that are under way.
  claim alerts.owed called
    or @options.alerts is none
    or Notifier.is_busy returned true
    or Daemon.must_stop returned true
    or (Daemon.observe called and @last_reading.steady - @awake_since < @options.settle)
    or any Clock.monotonic() returned now {
      now < @alerter.no_alert_before
        or (@schedule.activity is :checking(_, _) | :between_checks(_)
          and (now < old @alerter.next_look or @alerter.waits_out_checks))
    }

  // No chore changes, except that reading the clock pulls back any dates that are in the future.
  claim identical(@schedule.chores, old @schedule.chores)
    or every name, was in old @schedule.chores {
      @schedule.chores.get(name) is some(chore) and is_rewound(was, chore, @last_reading.wall)
    }

  policy = @options.alerts else return
  now = Clock.monotonic()

  // A check that's under way may be about to give the alert another chore to name.
  is_checking = @schedule.activity.is_in_checks()
  if is_checking and now < @alerter.next_look { return }
  @alerter.next_look = now + @options.poll
  if is_checking and @alerter.waits_out_checks { return }
  if @alerter.notifier.is_busy() or now < @alerter.no_alert_before or @must_stop() { return }
  conditions = @observe()
  if not @has_settled() { return }
  names = alerts.owed(@schedule, @alerter.times_late, policy, conditions.now)
  if names.is_empty() { return }
  @alerter.notifier.start(policy.command, explain.late_lines(@schedule, names, conditions))
  @schedule.begin_alert(names)
}

fn Daemon.collect_alert(edit self) {
  // A delivery is recorded and then saved. Any other ending puts the next alert off by an interval.
  claim after Notifier.take_outcome returned some(outcome) {
    Schedule.finish_alert(_, outcome) called
      and if outcome.ending == :exited(0) {
        @alerter.no_alert_before == old @alerter.no_alert_before
          and (store.save failed _
            or (last store.save(_, saved, _) returned _ and identical(saved, @schedule.chores)))
      } else {
        last Clock.monotonic returned now and @alerter.no_alert_before == now + @options.poll
      }
  }

  // However the alert ended, no chore's age or place changes, and whatever is under way goes on.
  claim every name, was in old @schedule.chores {
    @schedule.chores.get(name) is some(chore)
      and (chore == was or (chore.last_alert is some(at) and is_after_alert(was, chore, at)))
  }

  claim @schedule.activity == old @schedule.activity

  outcome = @alerter.notifier.take_outcome() else return
  @schedule.finish_alert(outcome)
  Log.line("the alert {system.unquoted_line(explain.ending(outcome.ending))}")
  if outcome.is_success() {
    @save()
    @alerter.waits_out_checks = @was_held_up(Clock.monotonic())
  } else {
    @alerter.no_alert_before = Clock.monotonic() + @options.poll
  }
}
