#!/usr/bin/env python3
"""Talks to the built daemon's socket directly, as a careless or a demanding client would."""
import json
import os
import socket
import subprocess
import time
from concurrent.futures import ThreadPoolExecutor

MAX_REQUEST_BYTES = 1 << 20


def connect():
    client = socket.socket(socket.AF_UNIX)
    client.connect("chores/socket")
    client.settimeout(60)
    return client


def send(*pieces):
    with connect() as client:
        for piece in pieces:
            client.sendall(piece)
        client.shutdown(socket.SHUT_WR)
        return json.loads(client.makefile("rb").readline())


def ask(**request):
    return send(json.dumps(request).encode() + b"\n")


def add(name, **chore):
    return ask(request="add", name=name, chore={"command": "true", "period": 60, "grace": 3600, **chore})


def wait_for(condition):
    deadline = time.monotonic() + 20
    while not condition():
        assert time.monotonic() < deadline, "it didn't happen in time"
        time.sleep(0.05)


def expect_refusal(reply, reason):
    assert not reply["ok"] and reason in reply["text"], reply


def test_bad_requests():
    expect_refusal(send(b"\xff\n"), "invalid request")
    expect_refusal(send(b'{"request":"status"}'), "newline")
    expect_refusal(add("a", check=["false"]), "check")
    expect_refusal(add("a", period=0), "period")
    expect_refusal(add("a", period=1e30), "period")
    expect_refusal(add("a", grace=-1), "grace")
    expect_refusal(add("a", command="a\0b"), "NUL")
    expect_refusal(add("../a"), "name")
    assert send(b'{"request":', b'"status"}\n') == {"ok": True, "text": "no chores\n"}


def test_largest_request():
    assert send(b'{"request":"status"}'.ljust(MAX_REQUEST_BYTES) + b"\n")["ok"]
    expect_refusal(send(b" " * (MAX_REQUEST_BYTES + 1)), "over 1 MiB")

    # Linux refuses an argument this long, which is the chore's failure and not the daemon's.
    assert add("huge", command=":" + " " * (MAX_REQUEST_BYTES - 200), grace=0)["ok"]
    wait_for(lambda: "couldn't start" in ask(request="show", name="huge")["text"])
    assert ask(request="remove", name="huge")["ok"]


def test_many_clients_beside_a_silent_one():
    with connect(), ThreadPoolExecutor(100) as pool:
        assert all(reply["ok"] for reply in pool.map(add, [f"c{n}" for n in range(300)]))
    assert len(ask(request="status")["text"].splitlines()) == 301


def test_many_requests():
    names = [f"c{n}" for n in range(300)]
    assert add("gate", command="until [ -e open ]; do sleep 0.1; done")["ok"]
    assert ask(request="run", name="gate") == {"ok": True, "text": "asked for gate"}
    wait_for(lambda: "running for" in ask(request="show", name="gate")["text"])
    expect_refusal(ask(request="run", name="gate"), "gate is already running")
    with ThreadPoolExecutor(100) as pool:
        assert all(pool.map(lambda name: ask(request="run", name=name)["ok"], names * 2))
    assert ask(request="status")["text"].count("waiting for gate to finish (asked for)\n") == 300
    open("open", "w").close()
    wait_for(lambda: ask(request="status")["text"].count("not due yet\n") == 301)


environment = {**os.environ, "HOME": os.getcwd(), "XDG_STATE_HOME": os.getcwd()}
daemon = subprocess.Popen([os.environ["PROGRAM"], "daemon", "--settle", "1h"], env=environment)
try:
    status = [os.environ["PROGRAM"], "status"]
    wait_for(lambda: subprocess.run(status, env=environment, capture_output=True).returncode == 0)
    test_bad_requests()
    test_largest_request()
    test_many_clients_beside_a_silent_one()
    test_many_requests()
finally:
    daemon.terminate()
    assert daemon.wait() == 0
