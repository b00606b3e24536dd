// Decides which chore goes next, and why each of the others has to wait. It uses no ports.
import ./chore { Chore }
import ./load { Load }

pub type Name = Text where is_name(it), "has to be letters, digits, dots, dashes and underscores"

fn is_name(text: Str) -> Bool {
  not text.is_empty() and text.bytes.all(c => c.is_letter() or c.is_digit() or c is '.' | '-' | '_')
}

// The chores, in the order that they were added.
pub type Chores = Map<Name, Chore>

pub data Conditions { now: Moment, load: Load }

// What keeps a chore from starting, even if nothing else is running.
pub type Obstacle = not_due(due_in: Duration) | resting(left: Duration) | load(grace_left: Duration)

pub type Schedule { pub readonly chores: Chores }

pub fn Schedule.new(take chores: Chores) -> Schedule { Schedule { chores } }

pub fn Schedule.obstacle(self, chore: Chore, conditions: Conditions) -> Obstacle? {
  spec lateness = chore.overdue(conditions.now)

  // A chore is ready if it's due, isn't resting, and either the load is low or its grace has
  // passed.
  claim (result is none)
    == (lateness >= 0s
      and chore.rest_left(conditions.now) is none
      and (conditions.load is :low or lateness >= chore.definition.grace))

  overdue = chore.overdue(conditions.now)
  if overdue < 0s { return :not_due(-overdue) }
  if chore.rest_left(conditions.now) is some(left) { return :resting(left) }
  grace_left = chore.definition.grace - overdue
  if grace_left > 0s and conditions.load is not :low { return :load(grace_left) }
  none
}

// Returns the most overdue of the chores that have no obstacle. In a tie, the older entry wins.
pub fn Schedule.next(self, conditions: Conditions) -> Name? {
  claim if result is none {
    every _, chore in @chores { @obstacle(chore, conditions) is not none }
  }

  claim if result is some(chosen) {
    @chores.get(chosen) is some(first)
      and @obstacle(first, conditions) is none
      and every _, other in @chores {
        if @obstacle(other, conditions) is none {
          other.overdue(conditions.now) <= first.overdue(conditions.now)
        }
      }
  }

  var best: Name? = none, best_overdue = 0s
  for name, chore in @chores {
    if @obstacle(chore, conditions) is not none { continue }
    overdue = chore.overdue(conditions.now)
    if best is none or overdue > best_overdue {
      best = name
      best_overdue = overdue
    }
  }

  best
}
