# Notes

## Open questions about the spec
- **Are there checks that aren't required?** The spec has "optional check commands" and "a required check". We read that as: a chore needn't have checks, but each one that it has is required.
- **Is "most overdue" measured in time, or in periods?** We use time, so a weekly chore that's two days late goes before a daily one that's one day late.
- **Does "growing less picky" mean a gradual change?** We take the one step that the spec names: the load limit holds in full until the grace time has passed, and then not at all.
- **Should chores that keep failing lose their place?** The spec puts the most overdue first, and a failure doesn't reset an age. A rest keeps one broken chore from holding up the others. But two can take turns for good, if each runs for longer than the other's longest rest (its period, or a day). We keep the spec's order. `status` shows it, and short enough `--timeout`s prevent it.
- **Does a running command have to be hidden too?** Rule 7 covers the socket and the saved file. Linux shows every process's arguments to other users, unless /proc is mounted with hidepid, and that includes a running chore, a check and `chores add`. We don't hide those, so keep secrets out of commands.

## Rules that must always hold
1. A chore never starts unless all of its checks have just passed, however late it is.
2. However many periods I missed, a chore catches up with one run, and then waits a whole period.
3. Only a successful run resets a chore's age.
4. A chore waits for low load during its grace time, and no longer.
5. Chores run one at a time, the most overdue first, and one that can't start doesn't hold up the rest.
6. Once I'm told that a chore was added or removed, no crash or power cut undoes that.
7. No other user can add, remove or see my chores.

## Other rules that a user would notice
- Of two chores that are equally overdue, the one that was added first goes first.
- A chore's checks run in order, and stop at the first that fails. They don't run while it's waiting for anything else.
- A check that takes over 30 seconds has failed. Whatever a check leaves running is killed.
- If the daemon is paused for over a minute during a chore's checks, as by Ctrl-Z, they start over.
- A failed check is repeated one `--poll` interval after the last check of any chore failed, or when a run ends. If another chore's checks are under way by then, they go first.
- Checks and load only decide whether a chore starts. A run carries on if the machine is then unplugged, gets busy or sleeps.
- A run ends when its shell exits. Processes that it leaves behind are left alone, unless the run was stopped, and what they print from then on is discarded.
- A timeout doesn't count time spent asleep. A run that's stopped gets SIGTERM, and SIGKILL 10 seconds later, and isn't a success even if it then exits with 0.
- Removing a running chore stops it. Replacing one is refused.
- Replacing a chore keeps its age, and ends any rest after a failure.
- Only the last 2 KiB of a failed run's output is kept, and none of a successful run's.
- If the load can't be read, it doesn't count as low.
- Setting the clock by over 2 seconds is treated as a sleep. Any of a chore's dates that are then in the future are pulled back to the present, so a wrong clock can make a chore run early, but once it's corrected no chore is more than a period from being due.
- If a run's result can't be saved, the daemon carries on and keeps trying. If it crashes first, the chore runs again.
- A damaged chores.json stops the daemon from starting, and is left as it is.
- A period or a timeout is at least a second. A name has only ASCII letters, digits, dots, dashes and underscores.
- A request is at most 1 MiB, and is refused if it has an unknown field. The daemon serves 64 clients at once, and drops one that's silent for 30 seconds.
- A client exits with 1 if it's refused or gets no answer, and with 2 for a mistake in its command line. The daemon exits with 0 at SIGTERM, SIGINT or SIGHUP.
