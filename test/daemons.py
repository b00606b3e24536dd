#!/usr/bin/env python3
"""Hands the state folder from one built daemon to another, with real locks, links and signals."""
import os
import subprocess
import tempfile
import time
from concurrent.futures import ThreadPoolExecutor
from pathlib import Path


def wait_for(condition):
    deadline = time.monotonic() + 20
    while not condition():
        assert time.monotonic() < deadline, "it didn't happen in time"
        time.sleep(0.05)


class Laptop:
    """Its state folder is home/chores, and drive is outside the home folder."""

    def __enter__(self):
        self.home = Path(tempfile.mkdtemp(dir=".")).resolve() / "home"
        self.home.mkdir()
        self.environment = {**os.environ, "HOME": str(self.home), "XDG_STATE_HOME": str(self.home)}
        self.daemons = []
        self.shell("mkdir -m 700 chores ../drive")
        return self

    def __exit__(self, *_):
        for daemon in self.daemons:
            daemon.kill()
            daemon.wait()

    def shell(self, line):
        subprocess.run(line, shell=True, cwd=self.home, check=True)

    def start(self, *options):
        command = [os.environ["PROGRAM"], "daemon", *options]
        self.daemons.append(subprocess.Popen(command, env=self.environment, stderr=subprocess.PIPE, text=True))
        return self.daemons[-1]

    def chores(self, *words):
        command = [os.environ["PROGRAM"], *words]
        return subprocess.run(command, env=self.environment, capture_output=True, text=True).stdout

    def listed(self):
        wait_for(lambda: self.chores("status"))
        return [row.split()[0] for row in self.chores("status").splitlines()[1:]]

    def add(self, name, command):
        wait_for(lambda: self.chores("status"))
        assert self.chores("add", name, command, "--every", "1d", "--grace", "0s") == f"added {name}\n"

    def log(self):
        file = self.home / "log"
        return file.read_text().split() if file.exists() else []


def expect_failure(daemon, reason):
    assert daemon.wait(20) == 1
    message = daemon.stderr.read()
    assert reason in message, message


# Each way to lose the folder, and the chores that are left in its place.
LOSSES = {
    "rm -r chores": [],
    "rm chores/*": [],
    "mv chores aside": [],
    "mv chores aside; mkdir -m 700 ../other; ln -s ../other chores": [],
    "rm chores/lock": ["old"],
    "touch new; mv new chores/lock": ["old"],
}


def test_loss(loss, is_linked):
    with Laptop() as laptop:
        if is_linked:
            laptop.shell("rmdir chores; ln -s ../drive chores")
        first = laptop.start()
        laptop.add("old", "echo started >> log; until [ -e go ]; do sleep 0.1; done")
        wait_for(laptop.log)
        laptop.shell(loss)
        second = laptop.start()
        laptop.add("backup", "true")
        laptop.shell("touch go")
        expect_failure(first, "deleted, moved or replaced")
        second.terminate()
        assert second.wait(20) == 0
        laptop.start()
        assert sorted(laptop.listed()) == ["backup", *LOSSES[loss]]


def test_restart_during_cleanup():
    with Laptop() as laptop:
        first = laptop.start()
        laptop.add("backup", "trap 'sleep 3; echo cleaned >> log' TERM; echo started >> log; sleep 60 & wait")
        wait_for(laptop.log)
        first.terminate()
        laptop.start()
        wait_for(lambda: len(laptop.log()) == 3)
        assert laptop.log() == ["started", "cleaned", "started"]
        assert first.wait(20) == 0 and laptop.listed() == ["backup"]


def test_link_to_nowhere():
    with Laptop() as laptop:
        first = laptop.start()
        laptop.add("backup", "true")
        first.terminate()
        first.wait(20)
        laptop.shell("mkdir unmounted; mv chores/chores.json unmounted")
        for target in ["../../drive/chores.json", "../mounted/chores.json"]:
            laptop.shell(f"ln -sf {target} chores/chores.json")
            expect_failure(laptop.start(), "link that leads nowhere")
            assert os.readlink(laptop.home / "chores/chores.json") == target
        laptop.shell("mv unmounted mounted")
        laptop.start()
        assert laptop.listed() == ["backup"]


cases = [(test_restart_during_cleanup,), (test_link_to_nowhere,)]
cases += [(test_loss, loss, is_linked) for loss in LOSSES for is_linked in [False, True]]
with ThreadPoolExecutor(4) as pool:
    results = [(case, pool.submit(*case)) for case in cases]
for case, result in results:
    if result.exception():
        raise AssertionError(case) from result.exception()
