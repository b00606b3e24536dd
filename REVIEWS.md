# Reviews

## 2027-01-06, at 2e20d92
I tried the built program with real processes:
- **Requests:** 400 for one chore from 200 clients at once, chores, checks and alerts that ask for themselves or each other, a failing check, and saves that all fail.
- **Stopping:** SIGTERM, SIGINT, SIGHUP, SIGQUIT and SIGKILL to the daemon's group during a run, SIGTERM to every process at once, a pause across a run's end and its timeout, and cleanup under `timeout`, `setsid` and `flock`.
- **Input:** malformed requests, times of thousands of years, a 900 KB command, output with escapes and invalid UTF-8, endless output, 20,000 chores, and 1,000 blocked ones in one alert.
- **Files:** a saved file that's empty, cut short, linked or replaced, linked folders, and a state folder that's deleted.

A stalled disk, a sleep and a wrong clock were tried on the simulated machine. I didn't try a second user. I found one bug, and none in how requests are ordered or used up.

### Bug: once the state folder is deleted, two daemons run, and an added chore is lost
**Input.** Start `chores daemon --poll 1s --settle 0s`, and give `chores add old true --every 3s --grace 0s`. Delete the state folder, as someone might to start afresh. `chores status` now asks "is `chores daemon` running?", so start it again. Give `chores add backup true --every 1d --grace 0s`, which prints "added backup". Wait 5 seconds, stop both daemons, and start one.

**The right answer.** `backup` is still there, since its `add` was acknowledged (rule 6 in NOTES.md) and nothing was deleted after that. Only one daemon should be running chores (rule 5).

**What it did.** The second daemon started, while the first went on running `old`, where no client could see or remove it. The first then saved its chores over the second's. At the end `status` listed `old` alone, and nothing had warned that `backup` was gone. The times are short only to show it quickly.

### For the owner to decide
I saw each of these, and each may be what you want. The likeliest to hurt are first.

1. **Asking can make a chore late, if its run fails.** Rule 14 says that asking makes none late, but the rest after that failure carries on past the due time. Take a daily `backup` (`test -e mounted`) with `--late-after 2s`, due in 3 seconds. Ask for it, and then make `mounted`. Seven seconds later `chores late` lists it, with "will retry in 4m 52s". Without the request it runs on time. Five failed requests put it off for 80 minutes, and ten for a day. Until it's due, its state doesn't mention the rest. Should a rest that began before a chore was due end when it falls due?
2. **A mended chore that's asked for can go last.** `backup`, `x`, `y` and `z` are all overdue, and `backup` goes first and fails. Mend it and ask for it while `x` is running. The runs are `backup`, `x`, `y`, `z` and `backup`. This is the second open question in NOTES.md, but it's also the ticket's own example, after any holiday. The state says only "waiting for x to finish (asked for)", so it looks as if it's next.
3. **`chores run` says "asked for backup" even if a check then blocks it.** This is the first open question. Only `status` and `show` tell you, and a chore that isn't late gets no alert. So you could leave on a trip without the backup, and a shutdown then drops the request.
4. **A client that gives up may still get its way.** With the disk stalled, ask for `a`, and then give `chores run b` or `chores remove a`. Each exits with 1 after 30 seconds, with "no answer from the daemon". Once the disk recovers, `b` runs and `a` is removed.
5. **A chores.json that's restored while the daemon runs is ignored,** and the next save overwrites it with no warning. README.md doesn't say to stop the daemon first.
6. **A chores.json that's a link to a missing file counts as no chores,** as when its drive isn't mounted. The daemon starts, and `status` says "no chores". The link is kept.
7. **"Its last run" may not be the last.** Ask for a chore that isn't due, and let it fail. Mend it, ask again, and restart the daemon during that run. The state is "not due yet, and its last run exited with 1 (0s ago): no disk". Nothing says that the later run was cut short.
8. **Gaps that are already written down, and behave as described:**
   - A run that hangs with no timeout holds up every other chore, even one that's asked for.
   - A chore starts unplugged if the plug is pulled after the check for power, during a later check.
   - A clock that's a year behind for a minute makes a chore run early, on a busy machine.
   - With a standard error that nobody reads, the daemon stopped answering after about 4,400 lines.
   - A running command shows in `ps`, and the daemon starts although anyone can write in the folder above its own.

## 2027-01-06, a second look, at 1f04e11
The code is the same as in the review above, so I looked elsewhere, with the built program and real processes:
- **How the daemon is started:** from a terminal that's then closed, with its streams closed or its log on a full device, with signals ignored or blocked, under several umasks, with odd values of HOME and XDG_STATE_HOME, and with its program and working folder deleted under it.
- **What a command gets and does:** its environment, descriptors and signals, and commands that read the terminal, stop themselves, signal their own group or crash.
- **Input:** a check or an option that's given twice, other ways to write a time, repeated and null fields in a request, and file names that aren't UTF-8.
- **Saving:** 300 commands of awkward characters read back after a restart, 120 SIGKILLs among 1,263 acknowledged adds, and real saves with a failing fsync. No acknowledged chore was lost.
- **Leaks:** memory and descriptors didn't grow over thousands of checks, alerts and requests.

I didn't try a second user or a real sleep. I found one more bug.

### Bug: a check that's listed twice is skipped the second time, so the chore starts while it fails
**Input.** Start `chores daemon --settle 0s` on a quiet machine, and make the file `plugged` in the home folder. Add a backup that tests for power before a slow check, to spare the battery, and again last, as README.md advises:

    chores add backup 'touch ran' --every 1d --grace 6h \
      --check 'test -e plugged' --check 'sleep 3' --check 'test -e plugged'

A second later, delete `plugged`.

**The right answer.** The third check fails, so `backup` is blocked and `ran` isn't made. SPEC.md says that a chore "never starts when a required check fails", and README.md that each `--check` has to exit with 0 just before the run, and that checks run once each, in order. If a repeat isn't allowed, `add` should refuse it.

**What it did.** `backup` ran unplugged, and succeeded. The third check was never run, though `add` took it without a word and `show` lists all three. With one more space in the third check, it's run, and `backup` is blocked. So this isn't the known limit that earlier passes grow older: here the check for power is last.

### For the owner to decide
I saw each of these, and each may be what you want. The likeliest to hurt are first.

1. **Stopping the daemon and starting it at once can leave none running.** While a run is cleaning up after SIGTERM, a new daemon exits with "the daemon is already running", and then the old one exits too. A script that restarts it has to wait for the old one.
2. **Two copies of a chore can run at once after `kill -9 $(pidof /path/to/chores)`.** That also kills the helper process that tracks the run, so the run's own children carry on, and the next daemon starts the chore again beside them, against rule 5. SIGKILL to the daemon alone ends the run, as it should.
3. **A `remove` that's refused can still take effect.** Make the fsync of the state folder fail, with `strace -f -e inject=fsync:error=EIO:when=2 -p PID`. `chores remove backup` says that it "wasn't removed", and `status` lists it. If the daemon is then killed before it saves again, the next one has no `backup`. NOTES.md says that such a change "changes nothing".
4. **If only the socket is deleted, the daemon is out of reach until it's restarted.** `chores status` asks "is `chores daemon` running?", and `chores daemon` says that it already is. Deleting only the lock doesn't let a second one start.
5. **A run whose shell dies of a signal takes its helpers with it.** With `setsid helper & sleep 0.2; kill -SEGV $$` the helper is killed, and with `exit 1` it isn't. NOTES.md says that they're left alone unless the run was stopped.
