#!/usr/bin/env python3
"""Talks to the built daemon's socket directly, as a careless or a demanding client would."""
from concurrent.futures import ThreadPoolExecutor

from laptop import Laptop, stop, wait_for

MAX_REQUEST_BYTES = 1 << 20

# The tests share one daemon, and each begins with the chores that the last one left.
laptop = Laptop()


def add(name, **chore):
    return laptop.ask(request="add", name=name, chore={"command": "true", "period": 60, "grace": 3600, **chore})


def expect_refusal(reply, reason):
    assert not reply["ok"] and reason in reply["text"], reply


def test_bad_requests():
    expect_refusal(laptop.send(b"\xff\n"), "invalid request")
    expect_refusal(laptop.send(b'{"request":"status"}'), "newline")
    expect_refusal(add("a", check=["false"]), "check")
    expect_refusal(add("a", period=0), "period")
    expect_refusal(add("a", period=1e30), "period")
    expect_refusal(add("a", grace=-1), "grace")
    expect_refusal(add("a", command="a\0b"), "NUL")
    expect_refusal(add("../a"), "name")
    assert laptop.send(b'{"request":', b'"status"}\n') == {"ok": True, "text": "no chores\n"}


def test_largest_request():
    assert laptop.send(b'{"request":"status"}'.ljust(MAX_REQUEST_BYTES) + b"\n")["ok"]
    expect_refusal(laptop.send(b" " * (MAX_REQUEST_BYTES + 1)), "over 1 MiB")

    # Linux refuses an argument this long, which is the chore's failure and not the daemon's.
    assert add("huge", command=":" + " " * (MAX_REQUEST_BYTES - 200), grace=0)["ok"]
    wait_for(lambda: "couldn't start" in laptop.ask(request="show", name="huge")["text"])
    assert laptop.ask(request="remove", name="huge")["ok"]


def test_many_clients_beside_a_silent_one():
    with laptop.connect(), ThreadPoolExecutor(100) as pool:
        assert all(reply["ok"] for reply in pool.map(add, [f"c{n}" for n in range(300)]))
    assert len(laptop.ask(request="status")["text"].splitlines()) == 301


def test_many_requests():
    names = [f"c{n}" for n in range(300)]
    assert add("gate", command="until [ -e open ]; do sleep 0.1; done")["ok"]
    assert laptop.ask(request="run", name="gate") == {"ok": True, "text": "asked for gate"}
    wait_for(lambda: "running for" in laptop.ask(request="show", name="gate")["text"])
    expect_refusal(laptop.ask(request="run", name="gate"), "gate is already running")
    with ThreadPoolExecutor(100) as pool:
        assert all(pool.map(lambda name: laptop.ask(request="run", name=name)["ok"], names * 2))
    assert laptop.ask(request="status")["text"].count("waiting for gate to finish (asked for)\n") == 300
    laptop.shell("touch open")
    wait_for(lambda: laptop.ask(request="status")["text"].count("not due yet\n") == 301)


with laptop:
    daemon = laptop.start_daemon("--settle", "1h")
    test_bad_requests()
    test_largest_request()
    test_many_clients_beside_a_silent_one()
    test_many_requests()
    stop(daemon)
