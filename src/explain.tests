import ./chore { Definition }
import ./samples { at, daily, ended }

expect roughly(0s) == "0s" and roughly(999ms) == "0s" and roughly(59s) == "59s"
expect roughly(90s) == "1m 30s" and roughly(1h + 59s) == "1h"
expect roughly(24h * 400 + 23h + 59m) == "400d 23h"

test "each chore that's waiting has its reason" {
  var fresh = Chore.new(daily("true"), at(0s)), broken = Chore.new(daily("false"), at(1h))
  fresh.record_run(ended(9h, :exited(0)), was_asked: false)
  broken.record_run(
    Outcome { at: at(10h), ending: :exited(3), output: "copying\ndisk full\n" },
    was_asked: false,
  )
  var schedule = Schedule.new(Map.of_pairs([
    ("fresh", fresh),
    ("patient", Chore.new(daily("true"), at(8h))),
    ("queued", Chore.new(daily("true"), at(3h))),
    ("active", Chore.new(daily("true"), at(2h))),
    ("broken", broken),
    ("unplugged", Chore.new(Definition { ..daily("true"), checks: ["on_ac_power"] }, at(0s))),
  ]))

  busy = Conditions { now: at(10h), load: :high(2.5, 1) }
  _ = schedule.advance(busy)
  expect status(schedule, busy).contains("unplugged  10h ago  running the check `on_ac_power`\n")
  expect status(schedule, busy)
    .contains("active     8h ago   waiting for the checks of unplugged\n")

  schedule.finish(ended(10h, :exited(1)))
  _ = schedule.advance(busy)
  expect status(schedule, Conditions { ..busy, now: at(10h + 1m) }) == """
    CHORE      DUE         STATE
    unplugged  10h 1m ago  blocked, as the check `on_ac_power` exited with 1 (1m ago)
    broken     9h 1m ago   will retry in 4m, as its last run exited with 3 (1m ago): disk full
    active     8h 1m ago   running for 1m
    queued     7h 1m ago   waiting for active to finish
    patient    2h 1m ago   waiting up to 3h 59m more for low load: 2.50 is above 1.00
    fresh      in 22h 59m  not due yet

    """
}

test "a command's output can't control the terminal" {
  var broken = Chore.new(daily("false"), at(0s))
  broken.record_run(
    Outcome { at: at(0s), ending: :killed(9), output: "\u{1b}[2Jgone" },
    was_asked: false,
  )
  schedule = Schedule.new(Map.of_pairs([("broken", broken)]))
  expect status(schedule, Conditions { now: at(0s), load: :low }).ends_with(": \u{fffd}[2Jgone\n")
}

test "each late chore has one line, the most overdue first" {
  var broken = Chore.new(daily("false"), at(1h))
  broken.record_run(
    Outcome { at: at(80h), ending: :exited(1), output: "\u{1b}[2J\rgone" },
    was_asked: false,
  )
  schedule = Schedule.new(Map.of_pairs([
    ("broken", broken),
    ("recent", Chore.new(daily("true"), at(51h))),
    ("oldest", Chore.new(daily("true"), at(0s))),
  ]))

  expect late(schedule, Conditions { now: at(80h), load: :low }) == """
    oldest is 3d 8h overdue: ready to start
    broken is 3d 7h overdue: will retry in 5m, as its last run exited with 1 (0s ago): \u{fffd}[2J\u{fffd}gone

    """
}

test "a chore's last delivery is shown below its state" {
  var broken = Chore.new(daily("false"), at(0s))
  broken.record_run(ended(0s, :exited(1)), was_asked: false)
  broken.record_alert(at(40h))
  schedule = Schedule.new(Map.of_pairs([("broken", broken)]))
  shown = details(schedule, "broken", Conditions { now: at(43h), load: :low }) else ""
  expect shown.contains("\nstate       ready to start\nalerted     3h ago\nfailures  ")
}
