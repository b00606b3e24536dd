"""The helpers for the Python scripts in this folder, which try the built program, $PROGRAM."""
import json
import os
import socket
import subprocess
import tempfile
import time
from concurrent.futures import ThreadPoolExecutor
from pathlib import Path

TIME_LIMIT = 20


def wait_for(condition):
    """Asks several times in each --poll of 100ms, so that it can't fall into step with the daemon."""
    deadline = time.monotonic() + TIME_LIMIT
    while not condition():
        assert time.monotonic() < deadline, "it didn't happen in time"
        time.sleep(0.03)


def run_side_by_side(cases, at_once):
    """Each case is a test and its arguments. All are run, even if some fail."""
    with ThreadPoolExecutor(at_once) as pool:
        results = [(case, pool.submit(*case)) for case in cases]
    failures = [(case, result.exception()) for case, result in results if result.exception()]
    if failures:
        failed = [(test.__name__, *arguments) for (test, *arguments), _ in failures]
        raise AssertionError(f"{len(failed)} of {len(cases)} failed: {failed}") from failures[0][1]


class Laptop:
    """A new home folder, whose state folder is home/chores. Leaving its `with` kills its daemons."""

    def __init__(self):
        self.home = Path(tempfile.mkdtemp(dir=".")).resolve() / "home"
        self.home.mkdir()
        self.environment = {**os.environ, "HOME": str(self.home), "XDG_STATE_HOME": str(self.home)}
        self.logs = {}

    def __enter__(self):
        return self

    def __exit__(self, *_):
        for daemon in self.logs:
            daemon.kill()
            daemon.wait()

    def launch_daemon(self, *options):
        """Returns at once, for a daemon that may have to wait or may refuse to start."""
        log = self.home.parent / f"daemon-{len(self.logs)}.log"
        with open(log, "w") as file:
            command = [os.environ["PROGRAM"], "daemon", *options]
            daemon = subprocess.Popen(command, env=self.environment, stderr=file)
        self.logs[daemon] = log
        return daemon

    def start_daemon(self, *options):
        """Returns once a daemon answers."""
        daemon = self.launch_daemon(*options)
        wait_for(lambda: self.chores("status").returncode == 0)
        return daemon

    def log_of(self, daemon):
        return self.logs[daemon].read_text()

    def chores(self, *words):
        command = [os.environ["PROGRAM"], *words]
        return subprocess.run(command, env=self.environment, capture_output=True, text=True)

    def add(self, name, command):
        """Adds a daily chore that has no grace."""
        result = self.chores("add", name, command, "--every", "1d", "--grace", "0s")
        assert result.returncode == 0 and result.stdout == f"added {name}\n", result

    def connect(self):
        client = socket.socket(socket.AF_UNIX)
        client.connect(os.path.relpath(self.home / "chores/socket"))  # A socket's path has to be short.
        client.settimeout(60)
        return client

    def send(self, *pieces):
        with self.connect() as client:
            for piece in pieces:
                client.sendall(piece)
            client.shutdown(socket.SHUT_WR)
            return json.loads(client.makefile("rb").readline())

    def ask(self, **request):
        return self.send(json.dumps(request).encode() + b"\n")

    def shell(self, line):
        subprocess.run(line, shell=True, cwd=self.home, check=True)

    def has(self, name):
        return (self.home / name).exists()

    def read(self, name):
        return (self.home / name).read_text() if self.has(name) else ""


def stop(daemon):
    daemon.terminate()
    assert daemon.wait(TIME_LIMIT) == 0
