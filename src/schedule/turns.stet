// Whose turn it is. While a chore is ready, no other may start twice ahead of it. A chore can start
// from the line or by a request, and each way needs its own record to keep that rule.
//
// The line goes by `Chore.place`, which is when a chore fell due or last started, whichever is
// later. So a start sends a chore behind all those that were already due.
//
// A request jumps the line, so its place can't hold it back. Nor can places say who was kept
// waiting, since a chore may be due without being ready, or be asked for without being due. So each
// start leaves a note, `Chore.passed_over`, on the other chores that were ready. A request can't
// jump the line while a ready chore has a note from its own chore's last start, or from before
// that. It can still start from its place in line.
part of schedule

// For the claims: this chore's last start went ahead of a chore that's still ready.
spec fn Schedule.has_had_turn(self, name: Name, conditions: Conditions) -> Bool {
  opaque
  @chores.get(name)?.last_start is some(started) and any waiting, other in @chores {
    other.passed_over is some(at)
      and at <= started
      and @obstacle(waiting, other, conditions) is none
  }
}

// For the claims: nothing holds this chore's request back.
spec fn Schedule.may_go_first(self, name: Name, conditions: Conditions) -> Bool {
  @asked.has(name) and not @failed_checks.has(name) and not @has_had_turn(name, conditions)
}

// Returns the chore whose turn it is, if any is ready.
pub fn Schedule.next(self, conditions: Conditions) -> Name? {
  claim if result is some(chosen) {
    @chores.get(chosen) is some(chore) and @obstacle(chosen, chore, conditions) is none
  } else {
    every name, chore in @chores { @obstacle(name, chore, conditions) is not none }
  }

  // Requests go first, in the order of asking.
  claim every name, number in @asked {
    if @may_go_first(name, conditions) {
      result is some(chosen) and @asked.get(chosen) is some(first) and first <= number
    }
  }

  // Nothing goes ahead of its place in line but a chore that's asked for and hasn't had its turn.
  claim if result is some(chosen) {
    @may_go_first(chosen, conditions) or @first_in_line(conditions) == chosen
  }

  @first_asked(conditions) else @first_in_line(conditions)
}

// Returns the chore that was asked for first, of those that aren't blocked. One that has already
// started ahead of a chore that's still ready has to wait, or requests could shut that chore out.
fn Schedule.first_asked(self, conditions: Conditions) -> Name? {
  claim if result is some(chosen) { @may_go_first(chosen, conditions) }
  claim every name, number in @asked {
    if @may_go_first(name, conditions) {
      result is some(chosen) and @asked.get(chosen) is some(first) and first <= number
    }
  }

  if @asked.is_empty() { return none }
  passed_over = @first_passed_over(conditions)
  var best: (Name, Size)? = none
  for name, number in @asked {
    invariant if best is some((chosen, first)) {
      @may_go_first(chosen, conditions) and @asked.get(chosen) == first
    }

    invariant every seen, other in @asked {
      if not _rest.has(seen) and @may_go_first(seen, conditions) {
        best is some((_, first)) and first <= other
      }
    }

    if @failed_checks.has(name) { continue }
    if passed_over is some(at) and @chores[name].last_start is some(started) and started >= at {
      continue
    }

    if best is some((_, earliest)) and earliest <= number { continue }
    best = (name, number)
  }

  (try best).0
}

// Returns the time of the earliest start that went ahead of a chore that's still ready.
fn Schedule.first_passed_over(self, conditions: Conditions) -> Moment? {
  claim every name, chore in @chores {
    if chore.passed_over is some(at) and @obstacle(name, chore, conditions) is none {
      result is some(earliest) and earliest <= at
    }
  }

  claim result is none or any name, chore in @chores {
    chore.passed_over == result and @obstacle(name, chore, conditions) is none
  }

  var earliest: Moment? = none
  for name, chore in @chores {
    at = chore.passed_over else continue
    if @obstacle(name, chore, conditions) is none { earliest = min(at, earliest else at) }
  }

  earliest
}

// Returns the first in line of the chores that have no obstacle. In a tie, the older entry wins.
fn Schedule.first_in_line(self, conditions: Conditions) -> Name? {
  claim if result is none {
    every name, chore in @chores { @obstacle(name, chore, conditions) is not none }
  }

  claim if result is some(chosen) {
    @chores.get(chosen) is some(first)
      and @obstacle(chosen, first, conditions) is none
      and every name, other in @chores {
        if @obstacle(name, other, conditions) is none { first.place() <= other.place() }
      }
  }

  // No chore gets a second turn ahead of a ready one that has been waiting since its first.
  claim if result is some(chosen) and @chores.get(chosen)?.last_start is some(started) {
    every name, other in @chores {
      has_started_since = other.last_start is some(at) and at >= started
      if other.overdue(started) >= 0s and not has_started_since {
        @obstacle(name, other, conditions) is not none
      }
    }
  }

  var best: (Name, Place)? = none
  for name, chore in @chores {
    invariant if best is some((chosen, place)) {
      @chores.get(chosen) is some(first)
        and @obstacle(chosen, first, conditions) is none
        and place == first.place()
    }

    invariant every seen, other in @chores {
      if not _rest.has(seen) and @obstacle(seen, other, conditions) is none {
        best is some((_, place)) and place <= other.place()
      }
    }

    if @obstacle(name, chore, conditions) is not none { continue }
    if best is some((_, place)) and place <= chore.place() { continue }
    best = (name, chore.place())
  }

  (try best).0
}

// Notes which chores were ready at a start. The one that starts then forgets its note.
fn pass_over(edit chores: Chores, ready: Set<Name>, now: Moment) {
  claim every name, _ in chores { (old chores).has(name) }
  claim every name, was in old chores {
    chores.get(name) is some(chore) and is_after_other_start(was, chore, ready.has(name), now)
  }

  for name, edit chore in chores { chore.record_other_start(ready.has(name), now) }
}

fn Schedule.ready(self, conditions: Conditions) -> Set<Name> {
  claim every name, chore in @chores {
    result.has(name) == (@obstacle(name, chore, conditions) is none)
  }

  var names = Set<Name>()
  for name, chore in @chores {
    if @obstacle(name, chore, conditions) is none { names.add(name) }
  }

  names
}
