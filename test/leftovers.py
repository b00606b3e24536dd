#!/usr/bin/env python3
"""A process that a run leaves behind is left alone, whatever it prints and whatever happens next."""
import itertools

from laptop import Laptop, run_side_by_side, stop, wait_for

# A megabyte is more than a pipe holds, so someone has to be reading.
PRINTS = ["true", "echo hello", "echo hello >&2", "head -c 1000000 /dev/zero"]
EXIT_CODES = [0, 3]
SEQUELS = ["nothing", "another run is stopped", "the daemon stops", "the daemon is killed"]


def test_leftover_finishes(prints, exit_code, sequel):
    with Laptop() as laptop:
        daemon = laptop.start_daemon()
        leftover = f"until [ -e go ]; do sleep 0.1; done; {prints} && touch done"
        try:
            laptop.add("a", f"({leftover}) & echo bye; exit {exit_code}")
            state = "not due yet" if exit_code == 0 else "ago): bye\n"
            wait_for(lambda: state in laptop.chores("status").stdout)
            if sequel == "another run is stopped":
                laptop.add("b", "touch started; sleep 60")
                wait_for(lambda: laptop.has("started"))
                assert laptop.chores("remove", "b").stdout == "removed b\n"
            elif sequel == "the daemon stops":
                stop(daemon)
            elif sequel == "the daemon is killed":
                daemon.kill()
                daemon.wait()
        finally:
            laptop.shell("touch go")  # Nothing else would end the leftover, if the test had failed.
        wait_for(lambda: laptop.has("done"))


cases = itertools.product([test_leftover_finishes], PRINTS, EXIT_CODES, SEQUELS)
run_side_by_side(list(cases), at_once=8)
