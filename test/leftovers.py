#!/usr/bin/env python3
"""A process that a run leaves behind is left alone, whatever it prints and whatever happens next."""
import itertools
import os
import subprocess
import tempfile
import time
from concurrent.futures import ThreadPoolExecutor
from pathlib import Path

# A megabyte is more than a pipe holds, so someone has to be reading.
PRINTS = ["true", "echo hello", "echo hello >&2", "head -c 1000000 /dev/zero"]
EXIT_CODES = [0, 3]
SEQUELS = ["nothing", "another run is stopped", "the daemon stops", "the daemon is killed"]


def becomes_true(condition):
    deadline = time.monotonic() + 20
    while not condition():
        if time.monotonic() > deadline:
            return False
        time.sleep(0.05)
    return True


def is_left_alone(case):
    prints, exit_code, sequel = case
    home = Path(tempfile.mkdtemp(dir=".")).resolve()
    environment = {**os.environ, "HOME": str(home), "XDG_STATE_HOME": str(home)}

    def chores(*words):
        command = [os.environ["PROGRAM"], *words]
        return subprocess.run(command, env=environment, capture_output=True, text=True).stdout

    def add(name, command):
        assert chores("add", name, command, "--every", "1d", "--grace", "0s") == f"added {name}\n"

    daemon = subprocess.Popen([os.environ["PROGRAM"], "daemon"], env=environment, stderr=subprocess.DEVNULL)
    try:
        assert becomes_true(lambda: chores("status"))
        add("a", f"(until [ -e go ]; do sleep 0.1; done; {prints} && touch done) & echo bye; exit {exit_code}")
        state = "not due yet" if exit_code == 0 else "ago): bye\n"
        assert becomes_true(lambda: state in chores("status")), chores("status")
        if sequel == "another run is stopped":
            add("b", "touch started; sleep 60")
            assert becomes_true((home / "started").exists)
            assert chores("remove", "b") == "removed b\n"
        elif sequel != "nothing":
            daemon.terminate() if sequel == "the daemon stops" else daemon.kill()
            daemon.wait()

        (home / "go").touch()
        return becomes_true((home / "done").exists)
    finally:
        (home / "go").touch()
        daemon.terminate()
        daemon.wait()


cases = list(itertools.product(PRINTS, EXIT_CODES, SEQUELS))
with ThreadPoolExecutor(8) as pool:
    harmed = [case for case, is_fine in zip(cases, pool.map(is_left_alone, cases)) if not is_fine]
assert not harmed, f"{len(harmed)} of {len(cases)} couldn't finish: {harmed}"
