import ./samples { at, daily, ended }

test "a new chore is due at once" {
  backup = Chore.new(daily("backup"), at(0s))
  expect backup.overdue(at(0s)) == 0s and backup.overdue(at(3h)) == 3h
}

test "one success makes up for any number of missed periods" {
  var backup = Chore.new(daily("backup"), at(0s))
  backup.record_run(ended(0s, :exited(0)), was_asked: false)
  expect backup.overdue(at(24h * 30)) == 24h * 29

  backup.record_run(ended(24h * 30, :exited(0)), was_asked: false)
  expect backup.overdue(at(24h * 30)) == -24h and backup.overdue(at(24h * 31)) == 0s
}

test "a failed run leaves the chore as late as it was" {
  var backup = Chore.new(daily("backup"), at(0s))
  backup.record_run(
    ended(1h, each(:exited(1), :killed(9), :timed_out, :not_started("no sh"))),
    was_asked: false,
  )
  expect backup.overdue(at(2h)) == 2h
}

test "the rest after a failure doubles up to a day, and starts over after a success" {
  var backup = Chore.new(Definition { ..daily("backup"), period: 24h * 7 }, at(0s))
  for minutes in [5, 10, 20, 40, 80, 160, 320, 640, 1280, 1440, 1440] {
    backup.record_run(ended(0s, :exited(1)), was_asked: false)
    expect backup.rest_left(at(0s)) == 1m * minutes
    expect backup.rest_left(at(1m * minutes)) is none
  }

  backup.record_run(ended(0s, :exited(0)), was_asked: false)
  expect backup.rest_left(at(0s)) is none
  backup.record_run(ended(0s, :exited(1)), was_asked: false)
  expect backup.rest_left(at(0s)) == 5m
}

test "a rest is never longer than the period" {
  var sync = Chore.new(Definition { ..daily("sync"), period: 1m }, at(0s))
  sync.record_run(ended(0s, :exited(1)), was_asked: false)
  expect sync.rest_left(at(0s)) == 1m
}

test "dates in the future are pulled back, and others are left alone" {
  var backup = Chore.new(daily("backup"), at(1000h))
  backup.record_run(ended(1000h, :exited(1)), was_asked: false)
  expect not backup.rewind(at(1001h)) and backup.overdue(at(1001h)) == 1h
  expect backup.rewind(at(0s)) and backup.overdue(at(0s)) == 0s and backup.rest_left(at(0s)) == 5m
}

test "a chore whose grace and period are both as long as can be is never late" {
  longest = Duration.from_ms(Int.max_value())
  endless = Definition { ..daily("backup"), period: longest, grace: longest }
  expect not Chore.new(endless, at(0s)).is_late(at(24h * 365 * 1000))
}
