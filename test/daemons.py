#!/usr/bin/env python3
"""Tries the state folder, and how one daemon hands it to another, with real locks, links and signals."""
import os

from laptop import TIME_LIMIT, Laptop, run_side_by_side, stop, wait_for

# Each way to lose the folder, and the chores that are left in its place.
LOSSES = {
    "rm -r chores": [],
    "rm chores/*": [],
    "mv chores aside": [],
    "mv chores aside; mkdir -m 700 ../other; ln -s ../other chores": [],
    "rm chores/lock": ["old"],
    "touch new; mv new chores/lock": ["old"],
}


def listed(laptop):
    return [row.split()[0] for row in laptop.chores("status").stdout.splitlines()[1:]]


def expect_failure(laptop, daemon, reason):
    assert daemon.wait(TIME_LIMIT) == 1
    assert reason in laptop.log_of(daemon), laptop.log_of(daemon)


def test_loss(loss, is_linked):
    with Laptop() as laptop:
        if is_linked:
            laptop.shell("mkdir -m 700 ../drive; ln -s ../drive chores")
        first = laptop.start_daemon()
        laptop.add("old", "echo started >> log; until [ -e go ]; do sleep 0.1; done")
        wait_for(lambda: laptop.read("log"))
        laptop.shell(loss)
        second = laptop.start_daemon()
        laptop.add("backup", "true")
        laptop.shell("touch go")
        expect_failure(laptop, first, "deleted, moved or replaced")
        stop(second)
        laptop.start_daemon()
        assert sorted(listed(laptop)) == ["backup", *LOSSES[loss]]


def test_restart_during_cleanup():
    with Laptop() as laptop:
        first = laptop.start_daemon()
        laptop.add("backup", "trap 'sleep 3; echo cleaned >> log' TERM; echo started >> log; sleep 60 & wait")
        wait_for(lambda: laptop.read("log"))
        first.terminate()
        laptop.launch_daemon()
        wait_for(lambda: len(laptop.read("log").split()) == 3)
        assert laptop.read("log").split() == ["started", "cleaned", "started"]
        assert first.wait(TIME_LIMIT) == 0 and listed(laptop) == ["backup"]


def test_lock_put_back():
    with Laptop() as laptop:
        daemon = laptop.start_daemon("--poll", "100ms", "--settle", "0s")
        laptop.add("a", "trap 'touch stopping; sleep 3; touch cleaned' TERM; touch started; sleep 60 & wait")
        wait_for(lambda: laptop.has("started"))
        saved = laptop.read("chores/chores.json")
        laptop.shell("mv chores/lock aside; sleep 1")
        wait_for(lambda: laptop.has("stopping"))
        laptop.shell("mv aside chores/lock")
        expect_failure(laptop, daemon, "deleted, moved or replaced")
        assert laptop.has("cleaned") and laptop.read("chores/chores.json") == saved


def test_folder_elsewhere():
    with Laptop() as laptop:
        laptop.environment["XDG_STATE_HOME"] = str(laptop.home / "else")
        laptop.start_daemon("--poll", "100ms", "--settle", "0s")
        laptop.add("a", "pwd > where")
        wait_for(lambda: "not due yet" in laptop.chores("status").stdout)
        assert laptop.read("where") == f"{laptop.home}\n"
        assert sorted(os.listdir(laptop.home / "else/chores")) == ["chores.json", "lock", "socket"]
        assert all(path.is_dir() for path in laptop.home.glob(".local/state/**/*"))

        del laptop.environment["XDG_STATE_HOME"]
        result = laptop.chores("status")
        assert result.returncode == 1 and "no answer from the daemon" in result.stderr


def test_link_to_nowhere():
    with Laptop() as laptop:
        first = laptop.start_daemon()
        laptop.add("backup", "true")
        stop(first)
        laptop.shell("mkdir -m 700 ../drive; mkdir unmounted; mv chores/chores.json unmounted")
        for target in ["../../drive/chores.json", "../mounted/chores.json"]:
            laptop.shell(f"ln -sf {target} chores/chores.json")
            expect_failure(laptop, laptop.launch_daemon(), "link that leads nowhere")
            assert os.readlink(laptop.home / "chores/chores.json") == target
        laptop.shell("mv unmounted mounted")
        laptop.start_daemon()
        assert listed(laptop) == ["backup"]


cases = [(test_restart_during_cleanup,), (test_lock_put_back,), (test_folder_elsewhere,), (test_link_to_nowhere,)]
cases += [(test_loss, loss, is_linked) for loss in LOSSES for is_linked in [False, True]]
run_side_by_side(cases, at_once=4)
