#!/usr/bin/env python3
"""Sends alerts from the built daemon, through real shells and pipes."""
import json
import os
import socket
import subprocess
import tempfile
import time
from concurrent.futures import ThreadPoolExecutor
from datetime import datetime, timedelta, timezone
from pathlib import Path


def wait_for(condition):
    deadline = time.monotonic() + 20
    while not condition():
        assert time.monotonic() < deadline, "it didn't happen in time"
        time.sleep(0.05)


def is_gone(pid):
    try:
        return "State:\tZ" in Path(f"/proc/{pid}/status").read_text()
    except (FileNotFoundError, ProcessLookupError):
        return True


def overdue(command, checks=(), **more):
    """Returns a daily chore that's three days overdue, as it was saved before there were alerts."""
    added = datetime.now(timezone.utc) - timedelta(days=3)
    definition = {"command": command, "period": 86400, "grace": 0, "checks": checks}
    return {"definition": definition, "added": added.strftime("%Y-%m-%dT%H:%M:%SZ"), **more}


class Laptop:
    def __init__(self, chores, alert, *options):
        self.home = Path(tempfile.mkdtemp(dir=".")).resolve()
        self.environment = {**os.environ, "HOME": str(self.home), "XDG_STATE_HOME": str(self.home)}
        self.options = ["--poll", "100ms", "--settle", "0s", "--alert", alert, *options]
        (self.home / "chores").mkdir(mode=0o700)
        (self.home / "chores/chores.json").write_text(json.dumps({"chores": chores}))

    def __enter__(self):
        with open(self.home / "log", "a") as log:
            command = [os.environ["PROGRAM"], "daemon", *self.options]
            self.daemon = subprocess.Popen(command, env=self.environment, stderr=log)
        wait_for(lambda: self.chores("status").returncode == 0)
        return self

    def __exit__(self, *_):
        self.daemon.terminate()
        self.daemon.wait()

    def chores(self, *words):
        command = [os.environ["PROGRAM"], *words]
        return subprocess.run(command, env=self.environment, capture_output=True, text=True)

    def ask(self, **request):
        with socket.socket(socket.AF_UNIX) as client:
            client.connect(os.path.relpath(self.home / "chores/socket"))
            client.sendall(json.dumps(request).encode() + b"\n")
            return json.loads(client.makefile("rb").readline())

    def read(self, name):
        file = self.home / name
        return file.read_text() if file.exists() else ""

    def wait_for_delivery(self, name):
        wait_for(lambda: "\nalerted " in self.chores("show", name).stdout)


def test_output_is_only_input():
    chore = overdue("env > chore.env; echo '$(touch owned)'; exit 1")
    with Laptop({"a": chore}, 'env > alert.env; printf "%s\\n" "$(cat)" >> alerts') as laptop:
        laptop.wait_for_delivery("a")
        assert laptop.read("alerts").endswith(" ago): $(touch owned)\n")
        assert not (laptop.home / "owned").exists()
        assert sorted(laptop.read("alert.env").split("\n")) == sorted(laptop.read("chore.env").split("\n"))


def test_delivery_outlasts_a_crash():
    laptop = Laptop({"a": overdue("true", ["false"])}, "test -e up && cat >> alerts")
    with laptop:
        wait_for(lambda: "the alert exited with 1" in laptop.read("log"))
        (laptop.home / "up").touch()
        laptop.wait_for_delivery("a")
        laptop.daemon.kill()
    with laptop:
        time.sleep(1)
        assert laptop.read("alerts").startswith("a is 3d overdue: blocked, as the check `false` exited")
        assert laptop.read("alerts").count("\n") == 1


def test_late_on_the_socket():
    with Laptop({"a": overdue("sleep 60")}, "true") as laptop:
        assert laptop.ask(request="late")["text"].startswith("a is 3d overdue: running for ")
        assert laptop.chores("late").returncode == 3
        assert laptop.ask(request="remove", name="a")["ok"]
        assert laptop.ask(request="late") == {"ok": True, "text": ""}
        chore = {"command": "false", "period": 60, "grace": 0}
        assert "late_after" in laptop.ask(request="add", name="b", chore={**chore, "late_after": 0.5})["text"]
        assert laptop.ask(request="add", name="b", chore={**chore, "late_after": 1})["ok"]
        laptop.wait_for_delivery("b")


def many_failed_chores():
    """Their lines come to 2 MB, which is far more than a pipe holds."""
    now = datetime.now(timezone.utc).strftime("%Y-%m-%dT%H:%M:%SZ")
    failures = {"count": 1, "latest": {"at": now, "ending": {"exited": 1}, "output": "x" * 2048}}
    return {f"c{n}": overdue("false", failures=failures) for n in range(1000)}


def test_long_input_is_read_whole():
    with Laptop(many_failed_chores(), "cat >> alerts") as laptop:
        laptop.wait_for_delivery("c999")
        lines = laptop.read("alerts").splitlines()
        assert len(lines) == 1000 and all(line.endswith(": " + "x" * 2048) for line in lines)


def test_long_input_need_not_be_read():
    for alert in ["true", "exec <&-; sleep 0.2", "head -c 1; head -c 10000000 /dev/zero >&2"]:
        with Laptop(many_failed_chores(), alert) as laptop:
            laptop.wait_for_delivery("c999")


def test_unruly_alert_holds_nothing_up():
    for signal in ["terminate", "kill"]:
        alert = "trap '' TERM; setsid sleep 60 & echo $! > pid; yes"
        with Laptop(many_failed_chores(), alert) as laptop:
            wait_for(lambda: laptop.read("pid"))
            assert laptop.chores("add", "tidy", "touch done", "--every", "1d", "--grace", "0s").returncode == 0
            wait_for((laptop.home / "done").exists)
            getattr(laptop.daemon, signal)()
            assert laptop.daemon.wait(10) == (0 if signal == "terminate" else -9)
            wait_for(lambda: is_gone(laptop.read("pid").strip()))


def test_leftover_is_left_alone():
    alert = "(sleep 1; echo sending; touch sent) &"
    for chores in [{"c999": overdue("false")}, many_failed_chores()]:
        with Laptop(chores, alert) as laptop:
            laptop.wait_for_delivery("c999")
            wait_for((laptop.home / "sent").exists)


with ThreadPoolExecutor(3) as pool:
    for result in [pool.submit(test) for name, test in list(globals().items()) if name.startswith("test_")]:
        result.result()
