# Notes

## Open questions about the spec
- **Should a chore that has had its turn go behind the others?** The spec puts the most overdue first, and only a success resets an age. We keep that order, so in these cases a healthy chore never runs, which falls short of rule 5. The alternative is to queue a chore by when it was last started, if that's later than when it fell due.
  - A chore takes longer than the machine stays on, such as a 3-hour backup on a laptop that's shut down after 2 hours. It's first again at every start. A `--timeout` that's shorter than a session lets the others go.
  - Two failing chores each run for longer than the other's longest rest (its period, or a day), such as two hourly ones that hang until a `--timeout` of an hour.
  - One failing chore's rest is used up by other chores' slow checks, such as an `--every 1m` chore behind two checks that hang for their 30 seconds.
- **Should `remove` stop a run when the disk is full?** A change that can't be saved is refused, so `remove` can't stop the very chore that's filling the disk. The alternative is to stop the run, and keep the chore.

## Rules that must always hold
1. A chore never starts unless all of its checks have just passed, however late it is.
2. However many periods I missed, a chore catches up with one run, and then waits a whole period.
3. Only a successful run resets a chore's age.
4. A chore waits for low load during its grace time, and no longer.
5. Chores run one at a time, the most overdue first, and one that can't start doesn't hold up the rest.
6. Once I'm told that a chore was added or removed, no crash or power cut undoes that.
7. No other user can add, remove or see my chores.

## Other rules that a user would notice
- "Most overdue" is measured in time and not in periods, so a weekly chore that's two days late is more overdue than a daily one that's one day late.
- Of two chores that are equally overdue, the one that was added first goes first.
- A chore's checks run in order, and stop at the first that fails. They don't run while it's waiting for anything else.
- A check that takes over 30 seconds has failed. Whatever a check leaves running is killed.
- If the daemon is paused for over a minute during a chore's checks, as by Ctrl-Z, they start over.
- A failed check is repeated one `--poll` interval after the last check of any chore failed, or when a run ends. If another chore's checks are under way by then, they go first.
- Checks and load only decide whether a chore starts. A run carries on if the machine is then unplugged, gets busy or sleeps.
- A run ends when its shell exits. Processes that it leaves behind are left alone, unless the run was stopped, and what they print from then on is discarded.
- A timeout doesn't count time spent asleep. A run that's stopped gets SIGTERM, and SIGKILL 10 seconds later, and isn't a success even if it then exits with 0.
- Removing a running chore stops it. Replacing one is refused.
- Replacing a chore keeps its age, and ends any rest after a failure.
- Only the last 2 KiB of a failed run's output is kept, and none of a successful run's.
- If the load can't be read, it doesn't count as low.
- Setting the clock by over 2 seconds is treated as a sleep. Any of a chore's dates that are then in the future are pulled back to the present, so a wrong clock can make a chore run early, but once it's corrected no chore is more than a period from being due.
- If a run's result can't be saved, the daemon carries on and keeps trying. If it crashes first, the chore runs again.
- If chores.json is a link that leads out of its folder, it's read, but every save fails. Link the whole folder instead.
- If the daemon's standard error is a pipe that nobody reads, the daemon waits once that's full.
- A damaged chores.json stops the daemon from starting, and is left as it is.
- A period or a timeout is at least a second. A name has only ASCII letters, digits, dots, dashes and underscores.
- A request is at most 1 MiB, and is refused if it has an unknown field. The daemon serves 64 clients at once, and drops one that's silent for 30 seconds.
- A client exits with 1 if it's refused or gets no answer, and with 2 for a mistake in its command line. The daemon exits with 0 at SIGTERM, SIGINT or SIGHUP.
