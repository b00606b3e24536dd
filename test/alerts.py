#!/usr/bin/env python3
"""Sends alerts from the built daemon, through real shells and pipes."""
import json
import signal
import time
from datetime import datetime, timedelta, timezone
from pathlib import Path

from laptop import Laptop, run_side_by_side, wait_for


def is_gone(pid):
    try:
        return "State:\tZ" in Path(f"/proc/{pid}/status").read_text()
    except (FileNotFoundError, ProcessLookupError):
        return True


def overdue(command, checks=(), **more):
    """Returns a daily chore that's three days overdue, as it was saved before there were alerts."""
    added = datetime.now(timezone.utc) - timedelta(days=3)
    definition = {"command": command, "period": 86400, "grace": 0, "checks": checks}
    return {"definition": definition, "added": added.strftime("%Y-%m-%dT%H:%M:%SZ"), **more}


def many_failed_chores():
    """Their lines come to 2 MB, which is far more than a pipe holds."""
    now = datetime.now(timezone.utc).strftime("%Y-%m-%dT%H:%M:%SZ")
    failures = {"count": 1, "latest": {"at": now, "ending": {"exited": 1}, "output": "x" * 2048}}
    return {f"c{n}": overdue("false", failures=failures) for n in range(1000)}


def save_chores(laptop, chores):
    (laptop.home / "chores").mkdir(mode=0o700)
    (laptop.home / "chores/chores.json").write_text(json.dumps({"chores": chores}))


def alerting(command):
    return ["--poll", "100ms", "--settle", "0s", "--alert", command]


def wait_for_delivery(laptop, name):
    wait_for(lambda: "\nalerted " in laptop.chores("show", name).stdout)


def test_output_is_only_input():
    with Laptop() as laptop:
        save_chores(laptop, {"a": overdue("env > chore.env; echo '$(touch owned)'; exit 1")})
        laptop.start_daemon(*alerting('env > alert.env; printf "%s\\n" "$(cat)" >> alerts'))
        wait_for_delivery(laptop, "a")
        assert laptop.read("alerts").endswith(" ago): $(touch owned)\n")
        assert not laptop.has("owned")
        assert sorted(laptop.read("alert.env").split("\n")) == sorted(laptop.read("chore.env").split("\n"))


def test_delivery_outlasts_a_crash():
    options = alerting("test -e up && cat >> alerts")
    with Laptop() as laptop:
        save_chores(laptop, {"a": overdue("true", ["false"])})
        first = laptop.start_daemon(*options)
        wait_for(lambda: "the alert exited with 1" in laptop.log_of(first))
        laptop.shell("touch up")
        wait_for_delivery(laptop, "a")
        first.kill()
        first.wait()
        laptop.start_daemon(*options)
        time.sleep(1)
        assert laptop.read("alerts").startswith("a is 3d overdue: blocked, as the check `false` exited")
        assert laptop.read("alerts").count("\n") == 1


def test_late_on_the_socket():
    with Laptop() as laptop:
        save_chores(laptop, {"a": overdue("sleep 60")})
        laptop.start_daemon(*alerting("true"))
        assert laptop.ask(request="late")["text"].startswith("a is 3d overdue: running for ")
        assert laptop.chores("late").returncode == 3
        assert laptop.ask(request="remove", name="a")["ok"]
        assert laptop.ask(request="late") == {"ok": True, "text": ""}
        chore = {"command": "false", "period": 60, "grace": 0}
        assert "late_after" in laptop.ask(request="add", name="b", chore={**chore, "late_after": 0.5})["text"]
        assert laptop.ask(request="add", name="b", chore={**chore, "late_after": 1})["ok"]
        wait_for_delivery(laptop, "b")


def test_long_input_is_read_whole():
    with Laptop() as laptop:
        save_chores(laptop, many_failed_chores())
        laptop.start_daemon(*alerting("cat >> alerts"))
        wait_for_delivery(laptop, "c999")
        lines = laptop.read("alerts").splitlines()
        assert len(lines) == 1000 and all(line.endswith(": " + "x" * 2048) for line in lines)


def test_long_input_need_not_be_read():
    for alert in ["true", "exec <&-; sleep 0.2", "head -c 1; head -c 10000000 /dev/zero >&2"]:
        with Laptop() as laptop:
            save_chores(laptop, many_failed_chores())
            laptop.start_daemon(*alerting(alert))
            wait_for_delivery(laptop, "c999")


def test_unruly_alert_holds_nothing_up():
    for ending, exit_code in [(signal.SIGTERM, 0), (signal.SIGKILL, -9)]:
        with Laptop() as laptop:
            save_chores(laptop, many_failed_chores())
            daemon = laptop.start_daemon(*alerting("trap '' TERM; setsid sleep 60 & echo $! > pid; yes"))
            wait_for(lambda: laptop.read("pid"))
            laptop.add("tidy", "touch done")
            wait_for(lambda: laptop.has("done"))
            daemon.send_signal(ending)
            assert daemon.wait(10) == exit_code
            wait_for(lambda: is_gone(laptop.read("pid").strip()))


def test_leftover_is_left_alone():
    for chores in [{"c999": overdue("false")}, many_failed_chores()]:
        with Laptop() as laptop:
            save_chores(laptop, chores)
            laptop.start_daemon(*alerting("(sleep 1; echo sending; touch sent) &"))
            wait_for_delivery(laptop, "c999")
            wait_for(lambda: laptop.has("sent"))


run_side_by_side([(test,) for name, test in globals().items() if name.startswith("test_")], at_once=3)
