# Notes

## Rules that must always hold
1. **Checks.** A chore never starts unless every check in its list has just been run and has passed, however late it is, and even if it's asked for.
2. **Catching up.** However many periods were missed, a chore catches up with one run, and then waits a whole period, unless it's asked for.
3. **Age.** Only a successful run resets a chore's age. Losing its place in line, being asked for and being named in an alert never change its age, give it more grace or make it late.
   - The exception is a clock that's set back. Dates that are then in the future are pulled back to the present, so a chore may run early, but none is more than a period from being due.
4. **Load.** A chore waits for low load during its grace time, unless it's asked for, and no longer.
5. **One at a time.** Two runs never overlap. There are two exceptions:
   - If the process that tracks a run is killed along with the daemon, the run carries on, and the next daemon may start a second copy.
   - If the state folder or its lock is taken from a daemon, its run carries on beside a new daemon's until it has noticed and stopped that run.
6. **Order.** Chores that are asked for go in the order of asking, and then the others by their places in line. One that can't start doesn't hold up the rest. While a chore is ready, no other starts twice ahead of it, even across shutdowns and crashes. So a request is held back if another chore is ready, and has been at every start since this one's last. Later requests go ahead meanwhile. A chore may only start twice ahead of a ready one in these cases:
   - Saving doesn't work, or the clock is set back.
   - The one that waited was only ready because it was asked for, and that request has been dropped. It then has its usual place in line.
   - The first start was saved by a version without `chores run`, and the second is asked for. Such a file doesn't say who was ready.
7. **Requests.** One request gives at most one run, and only of the chore that it names. Asking never makes a chore rest longer than it would have unasked.
8. **Saving.** The owner is never told that a chore was added or removed unless that has been saved, and then no crash or power cut undoes it. An old daemon never overwrites what a new one has saved.
   - The reverse isn't promised. A change that's refused because its save failed, or because the folder or lock went during that save, may be in the file until the next save. A daemon that starts from that file has the change.
9. **Privacy.** No other user can add, remove or see the owner's chores.
   - The exceptions are that commands show in `ps`, and that neither the folders above the state folder nor the place that a linked chores.json leads to are checked.
10. **Alerts.** No alert names a chore that wasn't late when it began. A chore that's owed an alert is only silenced by a delivered one that named it, and never for longer than `--remind`. However an alert behaves, it never holds up a chore or a client, or changes a chore's place in line.
11. **Output.** Nothing that a chore prints is run as a command.

## Other rules that a user would notice
### Order and requests
- "Most overdue" is measured in time and not in periods, so a weekly chore that's two days overdue is more overdue than a daily one that's one day overdue.
- Of two chores with the same place in line, one that hasn't started since it fell due goes before one that has. Otherwise the one that was added first does.
- A chore can be asked for while its own checks are running, and they carry on. That run then counts as asked for. Another chore's check is left to finish, and that chore's checks then start over after the run that was asked for.
- A request outlasts a run that's called off, and a `replace` or a `remove` that's refused.

### Checks and load
- A chore's checks stop at the first that fails. They don't run while it's waiting for anything else.
- A check that takes over 30 seconds has failed. Whatever a check leaves running is killed.
- A failed check is repeated one `--poll` interval after the last check of any chore failed. If another chore's checks are under way by then, they go first. It's repeated sooner when any run ends, after a sleep, or when its chore is replaced or asked for. Asking again doesn't hurry it.
- A chore's checks start over if, while they're under way, it's replaced, the machine sleeps, or the daemon is paused for over a minute, as by Ctrl-Z.
- If the load can't be read, it doesn't count as low.
- Setting the clock by over 2 seconds is treated as a sleep.

### Runs
- Checks and load only decide whether a chore starts. A run carries on if the machine is then unplugged, gets busy or sleeps.
- A run ends when its shell exits. Processes that it leaves behind are left alone, and what they print from then on is discarded. But a run that's stopped, or whose shell dies of a signal, takes them with it.
- A timeout doesn't count time spent asleep. A run that's stopped gets SIGTERM, and SIGKILL 10 seconds later, and isn't a success even if it then exits with 0.
- A run was cut short if the daemon starts and finds its start saved, but not its result. One that was called off wasn't, and one that ran out of time has failed instead.
- In a chore's state, "its last run" is the last that ended. A later one may have been cut short.
- Only the last 2 KiB of a failed run's output is kept, and none of a successful run's.
- Removing a running chore stops it. Replacing one is refused.
- Replacing a chore keeps its age, its last start and its count of runs cut short. It forgets its failures, which ends any rest.

### Alerts
- For an alert, a chore is blocked from when its check fails until that check may be repeated. So one that's then waiting behind another chore, or running its check again, isn't owed an alert on that ground.
- `--patience` counts from when a chore last became late. A `replace` that leaves it late doesn't reset that count.
- An alert waits for the checks that are under way, for at most a `--poll` interval, so that chores that are blocked together are named together. But if the last delivery took over a minute to save, it waits however long they take, so that a slow disk can't keep making them start over.
- An alert that's stopped gets SIGTERM, and SIGKILL a second later, or at once if it has left more input unread than a pipe holds. It isn't delivered even if it then exits with 0.
- Processes that an alert leaves behind are treated as a run's are.
- A delivery is dated when its alert ends. It doesn't count for a chore that has succeeded or been removed since that alert began.
- In `late` and in alerts, control characters are replaced as they are in `status`, so each chore has just one line.

### Saving
- A run's start is saved just before its command begins. If the daemon is told to stop, loses its lock or finds that the machine slept during that save, the run is called off, and the chore keeps its place. A crash between the save and the command counts as a start.
- If that save takes over a minute, a run with checks is called off too, and they start over. The next run's start is then saved just after its command begins, so that a slow disk can't keep calling runs off.
- If a run's start or result can't be saved, the run goes ahead, and the daemon keeps trying. If it crashes first, the chore has its old place and runs again.
- A change that can't be saved is refused, and the daemon carries on without it, though it may be in the file (rule 8). A refused `remove` still stops that chore's run and says so. The run counts as failed, so if it was asked for, an ordinary run may follow at once. A check isn't stopped.
- A save fails if chores.json is there but can't be read.
- In a file from an older version, a chore with no recorded start stands in line by its due time until it next starts, and failures count as not asked for.

### The state folder
- A chores.json that's damaged, or is a link that leads nowhere or outside the home folder, stops the daemon from starting, and is left as it is. One that links to somewhere else in the home folder is read, but every save fails. Link the whole folder instead.
- A daemon that has seen its folder or lock go carries on stopping even if they're put back, and exits with 1 even if it also got SIGTERM. If the disk fails when it looks for them, that only makes a save fail.
- A folder that's moved isn't lost if a link to it has taken its place by the time that the daemon looks.
- A new daemon also waits for one that has lost its lock but still has the socket. If the folder is deleted while it waits, it makes a new one and starts with no chores.
- While an old daemon's save is still under way, a new daemon's saves in the same folder fail.

### Input and output
- A period, a timeout, `--late-after`, `--patience` or `--remind` is at least a second. A name has only ASCII letters, digits, dots, dashes and underscores.
- A request on the socket is at most 1 MiB, and is refused if it has an unknown field. The daemon serves 64 clients at once, and drops one that's silent for 30 seconds.
- A client exits with 1 if it's refused or gets no answer, and with 2 for a mistake in its command line. The daemon exits with 0 at SIGTERM, SIGINT or SIGHUP, even while it's waiting for another.
- If the daemon's standard error is a pipe that nobody reads, the daemon waits once that's full.
