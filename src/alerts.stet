// Decides which chores are owed an alert. It uses no ports.
import ./chore { ShellLine }
import ./clocks { Reading }
import ./schedule { Chores, Name, Schedule }

pub data Policy { command: ShellLine, patience: Duration, remind: Duration }

// How long each late chore has been late, counting only time awake since the daemon started.
pub type TimesLate = Map<Name, Duration>

// Brings the times up to date, from one reading of the clocks to the next.
pub fn count_times_late(
  was: TimesLate,
  chores: Chores,
  earlier: Reading,
  reading: Reading,
) -> TimesLate {
  claim every name: Name {
    result.has(name) == (chores.get(name) is some(chore) and chore.is_late(reading.wall))
  }

  // A count grows by the time awake, but never to more than the chore has been late by the date. If
  // it became late across a sleep, it's taken to have done so while asleep.
  claim every name, time in result {
    chores.get(name) is some(chore)
      and time
        == if was.has(name) or not reading.has_jumped_since(earlier) {
          min(
            (was.get(name) else 0s) + (reading.steady - earlier.steady),
            chore.overdue(reading.wall) - chore.definition.allowance(),
          )
        } else {
          0s
        }
  }

  awake = reading.steady - earlier.steady
  if_newly_late = if reading.has_jumped_since(earlier) { 0s } else { awake }
  var times: TimesLate = Map()
  for name, chore in chores {
    if not chore.is_late(reading.wall) { continue }
    counted = if was.get(name) is some(time) { time + awake } else { if_newly_late }
    times[name] = min(counted, chore.overdue(reading.wall) - chore.definition.allowance())
  }

  times
}

// For the claims: the rule in the owner's words.
pub spec fn is_owed(
  name: Name,
  schedule: Schedule,
  times_late: TimesLate,
  policy: Policy,
  now: Moment,
) -> Bool {
  schedule.chores.get(name) is some(chore)
    and chore.is_late(now)
    and (schedule.failed_checks.has(name)
      or chore.failures is not none
      or chore.runs_cut_short > 0
      or (times_late.get(name) is some(time) and time >= policy.patience))
    and if chore.last_alert is some(at) { now - at >= policy.remind }
}

// Returns the late chores that have had their chance, and haven't been named lately.
pub fn owed(schedule: Schedule, times_late: TimesLate, policy: Policy, now: Moment) -> Set<Name> {
  claim every name: Name {
    result.has(name) == is_owed(name, schedule, times_late, policy, now)
  }

  // Nobody is nagged about a chore that isn't even due.
  claim every name in result {
    schedule.chores.get(name) is some(chore)
      and if chore.last_success is some(at) { now - at > chore.definition.period }
  }

  var names = Set<Name>()
  for name, chore in schedule.chores {
    if not chore.is_late(now) { continue }
    if chore.last_alert is some(at) and now - at < policy.remind { continue }
    is_blocked = schedule.failed_checks.has(name)
    has_tried = chore.failures is not none or chore.runs_cut_short > 0
    has_waited = times_late.get(name) is some(time) and time >= policy.patience
    if is_blocked or has_tried or has_waited { names.add(name) }
  }

  names
}
