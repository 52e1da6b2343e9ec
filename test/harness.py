# What the scripts in this folder share: starting the built server, talking to it and checking its
# answers. The test runner sets PROGRAM, PORT and SKIP_FILE. It doesn't run this file, which has no
# #! line.
import atexit
import os
import resource
import socket
import subprocess
import tempfile
import time
from contextlib import contextmanager

PORT = int(os.environ["PORT"])
TOKENS = {f"{role.upper()}_TOKENS": f"{role}:{role}-0123456789abcdef"
          for role in ["camera", "office", "staff"]}
STAY = "2020-01-01T15:00:00Z 2999-01-01T11:00:00Z 120"


# Checks

def check(actual, expected):
    if actual != expected:
        raise AssertionError(f"expected {expected!r:.300}, but got {actual!r:.300}")


@contextmanager
def within(seconds):
    began = time.monotonic()
    yield
    if (taken := time.monotonic() - began) > seconds:
        raise AssertionError(f"that took {taken:.1f} s, which is over {seconds} s")


@contextmanager
def situation(description):
    """Says which of a scenario's variations failed."""
    try:
        yield
    except Exception as failure:
        raise AssertionError(f"{description}: {failure}") from failure


def skip(reason):
    with open(os.environ["SKIP_FILE"], "w") as file:
        file.write(reason)
    raise SystemExit(0)


# The server

def launch(port=PORT, data="data", max_files=None, **settings):
    """Runs the server, without waiting for it to listen."""
    def limit_files():
        resource.setrlimit(resource.RLIMIT_NOFILE, (max_files, max_files))

    server = subprocess.Popen(
        [os.environ["PROGRAM"], "--listen", f"127.0.0.1:{port}", "--data", data],
        env={**os.environ, **TOKENS, **settings}, stdout=subprocess.PIPE, text=True,
        preexec_fn=limit_files if max_files else None)
    atexit.register(server.kill)
    return server


def start(**options):
    server = launch(**options)
    check(server.stdout.readline(), f"listening on 127.0.0.1:{PORT}\n")
    return server


def stop(server):
    server.terminate()
    check(server.wait(60), 0)


def kill(server):
    server.kill()
    server.wait()


@contextmanager
def fresh_server(max_files):
    """Runs a server with no data until the block ends."""
    server = start(data=tempfile.mkdtemp(dir="."), max_files=max_files)
    try:
        yield server
    finally:
        kill(server)


# Clients

def connect(timeout=60):
    return socket.create_connection(("127.0.0.1", PORT), timeout)


def hello(role):
    return f"HELLO {role} {role}-0123456789abcdef"


class Client:
    """A connection, which signs in if it's given a role. No wait may take over `timeout` seconds."""

    def __init__(self, role=None, timeout=60):
        self.socket = connect(timeout)
        self.replies = self.socket.makefile("rb")
        if role:
            check(self.ask(hello(role)), f"OK {role}")

    def send(self, *lines):
        self.socket.sendall("".join(f"{line}\n" for line in lines).encode())

    def read(self):
        """Returns the next line, or None if the server has closed the connection."""
        line = self.replies.readline().decode()
        if not line:
            return None
        check(line[-1], "\n")
        return line[:-1]

    def ask(self, line):
        self.send(line)
        return self.read()

    def close(self):
        self.replies.close()
        self.socket.close()
