# Reviews

## 2027-01-06, at 2e20d92
I tried the built program with real processes:
- **Requests:** 400 for one chore from 200 clients at once, chores, checks and alerts that ask for themselves or each other, a failing check, and saves that all fail.
- **Stopping:** SIGTERM, SIGINT, SIGHUP, SIGQUIT and SIGKILL to the daemon's group during a run, SIGTERM to every process at once, a pause across a run's end and its timeout, and cleanup under `timeout`, `setsid` and `flock`.
- **Input:** malformed requests, times of thousands of years, a 900 KB command, output with escapes and invalid UTF-8, endless output, 20,000 chores, and 1,000 blocked ones in one alert.
- **Files:** a saved file that's empty, cut short, linked or replaced, linked folders, and a state folder that's deleted.

A stalled disk, a sleep and a wrong clock were tried on the simulated machine. I didn't try a second user. I found one bug, and none in how requests are ordered or used up.

### Bug: once the state folder is deleted, two daemons run, and an added chore is lost
**Input.** Start `chores daemon --poll 1s --settle 0s`, and give `chores add old true --every 3s --grace 0s`. Delete the state folder, as someone might to start afresh. `chores status` now asks "is `chores daemon` running?", so start it again. Give `chores add backup true --every 1d --grace 0s`, which prints "added backup". Wait 5 seconds, stop both daemons, and start one.

**The right answer.** `backup` is still there, since its `add` was acknowledged (rule 6 in NOTES.md) and nothing was deleted after that. Only one daemon should be running chores (rule 5).

**What it did.** The second daemon started, while the first went on running `old`, where no client could see or remove it. The first then saved its chores over the second's. At the end `status` listed `old` alone, and nothing had warned that `backup` was gone. The times are short only to show it quickly.

### For the owner to decide
I saw each of these, and each may be what you want. The likeliest to hurt are first.

1. **Asking can make a chore late, if its run fails.** Rule 14 says that asking makes none late, but the rest after that failure carries on past the due time. Take a daily `backup` (`test -e mounted`) with `--late-after 2s`, due in 3 seconds. Ask for it, and then make `mounted`. Seven seconds later `chores late` lists it, with "will retry in 4m 52s". Without the request it runs on time. Five failed requests put it off for 80 minutes, and ten for a day. Until it's due, its state doesn't mention the rest. Should a rest that began before a chore was due end when it falls due?
2. **A mended chore that's asked for can go last.** `backup`, `x`, `y` and `z` are all overdue, and `backup` goes first and fails. Mend it and ask for it while `x` is running. The runs are `backup`, `x`, `y`, `z` and `backup`. This is the second open question in NOTES.md, but it's also the ticket's own example, after any holiday. The state says only "waiting for x to finish (asked for)", so it looks as if it's next.
3. **`chores run` says "asked for backup" even if a check then blocks it.** This is the first open question. Only `status` and `show` tell you, and a chore that isn't late gets no alert. So you could leave on a trip without the backup, and a shutdown then drops the request.
4. **A client that gives up may still get its way.** With the disk stalled, ask for `a`, and then give `chores run b` or `chores remove a`. Each exits with 1 after 30 seconds, with "no answer from the daemon". Once the disk recovers, `b` runs and `a` is removed.
5. **A chores.json that's restored while the daemon runs is ignored,** and the next save overwrites it with no warning. README.md doesn't say to stop the daemon first.
6. **A chores.json that's a link to a missing file counts as no chores,** as when its drive isn't mounted. The daemon starts, and `status` says "no chores". The link is kept.
7. **"Its last run" may not be the last.** Ask for a chore that isn't due, and let it fail. Mend it, ask again, and restart the daemon during that run. The state is "not due yet, and its last run exited with 1 (0s ago): no disk". Nothing says that the later run was cut short.
8. **Gaps that are already written down, and behave as described:**
   - A run that hangs with no timeout holds up every other chore, even one that's asked for.
   - A chore starts unplugged if the plug is pulled after the check for power, during a later check.
   - A clock that's a year behind for a minute makes a chore run early, on a busy machine.
   - With a standard error that nobody reads, the daemon stopped answering after about 4,400 lines.
   - A running command shows in `ps`, and the daemon starts although anyone can write in the folder above its own.
