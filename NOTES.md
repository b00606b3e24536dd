# Notes

## Open questions about the spec
- Should chores.json be allowed to be a link to a file outside the home folder, such as one under /mnt? The daemon would then have to be allowed to read any file, so for now it refuses to start, even once that file is there. Linking the whole state folder works.

## Rules that must always hold
1. A chore never starts unless every check in its list has just been run and has passed, however late it is, and even if it's asked for.
2. However many periods I missed, a chore catches up with one run, and then waits a whole period, unless it's asked for.
3. Only a successful run resets a chore's age.
4. A chore waits for low load during its grace time, unless it's asked for, and no longer.
5. Chores run one at a time: those that are asked for in the order of asking, and then the others in the order of their places in line. One that can't start doesn't hold up the rest.
6. I'm never told that a chore was added or removed unless that has been saved, and then no crash or power cut undoes that.
7. No other user can add, remove or see my chores.
8. While a chore is ready, no other chore starts twice ahead of it, even across shutdowns and crashes, so long as saving works and the clock isn't set back.
9. Losing its place never changes a chore's age, or gives it more grace.
10. A chore that's owed an alert is only silenced by a delivered one that named it, and never for longer than `--remind`.
11. No alert names a chore that wasn't late when it began, and nothing that a chore prints is run as a command.
12. However an alert behaves, it never holds up a chore or a client, or changes a chore's age or place in line.
13. One request gives at most one run, and only of the chore that it names.
14. Asking changes no chore's age, and makes none late.
15. An old daemon never overwrites what a new one has saved.
16. Asking never makes a chore rest longer than it would have unasked.

## Other rules that a user would notice
- "Most overdue" is measured in time and not in periods, so a weekly chore that's two days late is more overdue than a daily one that's one day late.
- Of two chores with the same place in line, one that hasn't started since it fell due goes before one that has. Otherwise the one that was added first does.
- A chore that was saved before starts were recorded stands in line by its due time, until it next starts.
- Asking for a blocked chore lets it go, so its checks are tried again at once. If one fails, the request stands, and they're repeated as usual. Asking again doesn't hurry them.
- A chore can be asked for while its own checks are running, and they carry on. That run then counts as asked for. Another chore's check is left to finish, and that chore's checks then start over after the run that was asked for.
- A request outlasts a run that's called off, and a `replace` or a `remove` that's refused.
- A request is held back by rule 8 if another chore is ready, and has been at every start since this one's last. It doesn't hold up later requests meanwhile.
- Once a request is dropped, its chore has its usual place in line. Waiting that it did before it was due no longer counts for rule 8.
- Failures that an older version saved count as not asked for.
- A start that was saved before there was `chores run` never holds a request back under rule 8, since the file doesn't say who was ready then.
- A chore's checks run in order, each as often as it's listed, and stop at the first that fails. They don't run while it's waiting for anything else.
- A check that takes over 30 seconds has failed. Whatever a check leaves running is killed.
- If the daemon is paused for over a minute during a chore's checks, as by Ctrl-Z, they start over.
- A run's start is saved just before its command begins. If the daemon is told to stop or the machine sleeps during that save, the run is called off, and the chore keeps its place. A crash between the save and the command counts as a start.
- If that save takes over a minute, a run with checks is called off too, and they start over. The next run's start is then saved just after its command begins, so that a slow disk can't keep calling runs off.
- A failed check is repeated one `--poll` interval after the last check of any chore failed, or when a run ends. If another chore's checks are under way by then, they go first.
- Checks and load only decide whether a chore starts. A run carries on if the machine is then unplugged, gets busy or sleeps.
- A run ends when its shell exits. Processes that it leaves behind are left alone, unless the run was stopped, and what they print from then on is discarded.
- A timeout doesn't count time spent asleep. A run that's stopped gets SIGTERM, and SIGKILL 10 seconds later, and isn't a success even if it then exits with 0.
- Removing a running chore stops it. Replacing one is refused.
- A change that can't be saved is refused, and changes nothing, except that `remove` still stops that chore's run and says so. The chore is kept, and the run counts as failed, so if it was asked for, an ordinary run may follow at once. A check isn't stopped.
- Replacing a chore keeps its age, its last start, its last delivered alert and its count of runs cut short. It forgets its failures, which ends any rest.
- A run was cut short if the daemon starts and finds its start saved, but not its result. One that was called off wasn't, and one that ran out of time has failed instead.
- For an alert, a chore is blocked from when its check fails until it's let go to try again. So one that's then waiting behind another chore, or running its check again, isn't owed an alert on that ground.
- `--patience` counts from when a chore last became late. A `replace` that leaves it late doesn't reset that count.
- An alert waits for the checks that are under way, for at most a `--poll` interval, so that chores that are blocked together are named together.
- An alert that's stopped gets SIGTERM, and SIGKILL a second later, or at once if it has left more input unread than a pipe holds. It isn't delivered even if it then exits with 0.
- What an alert prints is discarded. Processes that it leaves behind are left alone, unless it was stopped.
- A delivery is dated when its alert ends. If saving it takes over a minute, the next alert waits for any checks however long they take, so that a slow disk can't keep making them start over.
- In `late` and in alerts, control characters are replaced as they are in `status`, so each chore has just one line.
- Only the last 2 KiB of a failed run's output is kept, and none of a successful run's.
- If the load can't be read, it doesn't count as low.
- Setting the clock by over 2 seconds is treated as a sleep. Any of a chore's dates that are then in the future are pulled back to the present, so a wrong clock can make a chore run early, but once it's corrected no chore is more than a period from being due.
- If a run's start or result can't be saved, the run goes ahead, and the daemon keeps trying. If it crashes first, the chore has its old place and runs again.
- If chores.json is a link to somewhere else in the home folder, it's read, but every save fails. Link the whole folder instead.
- A daemon that has seen its folder or lock go carries on stopping even if they're put back, and exits with 1 even if it also got SIGTERM. If the disk fails when it looks for them, that only makes a save fail.
- A folder that's moved isn't lost if a link to it has taken its place by the time that the daemon looks.
- A new daemon also waits for one that has lost its lock but still has the socket. If the folder is deleted while it waits, it makes a new one and starts with no chores.
- A change whose save is under way when the folder or lock goes is refused, though it may be in the file. Until that save ends, a new daemon's saves in the same folder fail.
- A save fails if chores.json is there but can't be read.
- If the daemon's standard error is a pipe that nobody reads, the daemon waits once that's full.
- A chores.json that's damaged, or is a link that leads nowhere, stops the daemon from starting, and is left as it is.
- A period, a timeout, `--late-after`, `--patience` or `--remind` is at least a second. A name has only ASCII letters, digits, dots, dashes and underscores.
- A request is at most 1 MiB, and is refused if it has an unknown field. The daemon serves 64 clients at once, and drops one that's silent for 30 seconds.
- A client exits with 1 if it's refused or gets no answer, and with 2 for a mistake in its command line. `late` exits with 3 if it lists a chore. The daemon exits with 0 at SIGTERM, SIGINT or SIGHUP, even while it's waiting for another.
