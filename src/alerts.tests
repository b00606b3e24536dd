import ./chore { Chore, Definition }
import ./samples { at, daily, ended }
import ./schedule { Conditions }

const policy = Policy { command: "alert", patience: 1h, remind: 24h }

type Trouble = blocked | failed | cut_short | waited

// Returns a schedule whose one chore has had its chance, and is late from 30h on.
fn troubled(trouble: Trouble) -> Schedule {
  definition = Definition { ..daily("backup"), checks: ["power"] }
  var schedule = Schedule.new(Map.of_pairs([("a", Chore.new(definition, at(0s)))]))
  if trouble is :waited { return schedule }
  conditions = Conditions { now: at(0s), load: :low }
  _ = schedule.advance(conditions)
  schedule.finish(ended(0s, :exited(if trouble is :blocked { 1 } else { 0 })))
  _ = schedule.advance(conditions)
  if trouble is :failed { schedule.finish(ended(0s, :exited(1))) }
  if trouble is :cut_short { schedule.record_restart() }
  schedule
}

fn is_named(schedule: Schedule, time_late: Duration, offset: Duration) -> Bool {
  owed(schedule, Map.of_pairs([("a", time_late)]), policy, at(offset)).has("a")
}

test "a chore that has had its chance is owed an alert once it's late, and a day after each" {
  trouble = each(Trouble.all)
  var schedule = troubled(trouble)
  time_late = if trouble is :waited { 1h } else { 0s }
  expect not is_named(schedule, time_late, 30h - 1s) and is_named(schedule, time_late, 30h)

  schedule.begin_alert(Set.of(["a"]))
  schedule.finish_alert(ended(31h, :exited(0)))
  expect not is_named(schedule, time_late, 55h - 1s) and is_named(schedule, time_late, 55h)
}

test "a chore that's only catching up isn't owed an alert, however late it is" {
  expect not is_named(troubled(:waited), 1h - 1s, 24h * 365)
}

test "time late counts from the start or from becoming late, and pauses in a sleep" {
  chores: Chores = Map.of_pairs([
    ("old", Chore.new(daily("true"), at(-1000h))),
    ("soon", Chore.new(daily("true"), at(10m - 30h))),
    ("asleep", Chore.new(daily("true"), at(5h - 30h))),
  ])

  start = Reading { wall: at(0s), steady: Clock.monotonic() }
  awake = Reading { wall: at(15m), steady: start.steady + 15m }
  woken = Reading { wall: at(10h), steady: start.steady + 16m }
  first = count_times_late(Map(), chores, start, awake)
  expect first == Map.of_pairs([("old", 15m), ("soon", 5m)])
  expect count_times_late(first, chores, awake, woken)
    == Map.of_pairs([("old", 16m), ("soon", 6m), ("asleep", 0s)])
}
