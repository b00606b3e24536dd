import ./chore { Definition }
import ./samples { at, daily, ended }

fn quiet(offset: Duration) -> Conditions { Conditions { now: at(offset), load: :low } }
fn busy(offset: Duration) -> Conditions { Conditions { now: at(offset), load: :high(3, 1) } }

// Returns a daily chore that falls due at this time.
fn due_at(offset: Duration) -> Chore { Chore.new(daily("true"), at(offset)) }

fn schedule_of(chores: [(Name, Chore)]) -> Schedule { Schedule.new(Map.of_pairs(chores)) }

test "the most overdue chore goes first, and the older entry wins a tie" {
  schedule = schedule_of([("a", due_at(2h)), ("c", due_at(1h)), ("b", due_at(1h))])
  expect schedule.next(quiet(0s)) is none
  expect schedule.next(quiet(3h)) == "c"
}

test "a chore waits for low load until its grace time has passed" {
  schedule = schedule_of([("a", due_at(0s))])
  load = each(Load.high(3, 1), Load.unreadable)
  expect schedule.next(Conditions { now: at(6h - 1s), load }) is none
  expect schedule.next(Conditions { now: at(6h), load }) == "a"
}

test "a chore that's waiting for low load doesn't hold up one that's past its grace time" {
  urgent = Chore.new(Definition { ..daily("true"), grace: 0s }, at(1h))
  schedule = schedule_of([("patient", due_at(0s)), ("urgent", urgent)])
  expect schedule.next(busy(2h)) == "urgent"
  expect schedule.next(quiet(2h)) == "patient"
}

test "a chore that has just failed lets the others go first" {
  var broken = due_at(0s)
  broken.record_run(ended(2h, :exited(1)))
  schedule = schedule_of([("broken", broken), ("other", due_at(1h))])
  expect schedule.next(quiet(2h)) == "other"
  expect schedule.next(quiet(2h + 5m)) == "broken"
}
