#!/usr/bin/env python3
# Runs the built server on real sockets and a real disk: a busy season with the office away, a kill,
# passes, and the ways that starting can fail. The test runner sets PROGRAM and PORT.
import atexit
import os
import socket
import subprocess
from concurrent.futures import ThreadPoolExecutor
from datetime import datetime, timedelta, timezone

PORT = int(os.environ["PORT"])
GUESTS = int(os.environ.get("GUESTS", 6_000))  # Their events take two batches to acknowledge.
CONNECTIONS = 50
STAY = "2020-01-01T15:00:00Z 2999-01-01T11:00:00Z 120"
TOKENS = {f"{role.upper()}_TOKENS": f"{role}:{role}-0123456789abcdef"
          for role in ["camera", "office", "staff"]}


def check(actual, expected):
    if actual != expected:
        raise SystemExit(f"expected {expected!r:.300}, but got {actual!r:.300}")


def launch(port=PORT, data="data", **settings):
    server = subprocess.Popen(
        [os.environ["PROGRAM"], "--listen", f"127.0.0.1:{port}", "--data", data],
        env={**os.environ, **TOKENS, **settings}, stdout=subprocess.PIPE, text=True)
    atexit.register(server.kill)
    return server


def start():
    server = launch()
    check(server.stdout.readline(), f"listening on 127.0.0.1:{PORT}\n")
    return server


class Client:
    def __init__(self, role):
        self.stream = socket.create_connection(("127.0.0.1", PORT), 60).makefile("rw")
        check(self.ask(f"HELLO {role} {role}-0123456789abcdef"), f"OK {role}")

    def read(self):
        return self.stream.readline().rstrip("\n")

    def ask(self, line):
        self.stream.write(line + "\n")
        self.stream.flush()
        return self.read()

    def read_all_pages(self, command):
        rows = []
        while True:
            count = int(self.ask(f"{command} {rows[-1][0] if rows else ''}").removeprefix("OK "))
            if count == 0:
                return rows
            rows += [self.read().split() for _ in range(count)]


def for_each_guest(role, act, connections):
    def work(first):
        client = Client(role)
        for guest in range(first, GUESTS, connections):
            act(client, guest)

    with ThreadPoolExecutor(connections) as pool:
        list(pool.map(work, range(connections)))


def plate(guest, car=0):
    return f"G{guest}C{car}".ljust(96, "X")


def reserve(office, guest):
    plates = ",".join(plate(guest, car) for car in range(20))
    longest = f"RESERVE {guest:064} 1 {STAY} {plates}"[:2048]  # This shortens the last plate.
    check(office.ask(longest), "OK")


def enter(camera, guest):
    check(camera.ask(f"ENTER {plate(guest)} #{guest}"), f"OPEN reserved {guest:064}")


def leave(camera, guest):
    check(camera.ask(f"ENTER {plate(guest)}"), "REFUSE already_inside")
    given = f"@{datetime.now(timezone.utc).isoformat()}" if guest % 2 else ""
    check(camera.ask(f"EXIT {plate(guest)} {given}").split()[0], "OPEN")


def issue(staff, guest):
    start = f"PASS {guest:064} {until} 99 {'n' * 64} "
    check(staff.ask(start + plate(guest, "PASS").ljust(2048 - len(start), "-")), "OK")


def enter_on_pass(camera, guest):
    check(camera.ask(f"ENTER {plate(guest, 'PASS')}"), f"OPEN pass {guest:064}")


def revoke_odd(office, guest):
    if guest % 2:
        check(office.ask(f"REVOKE {guest:064}"), "OK")


server = start()
check(launch(port=PORT + 1).wait(60), 3)  # The data is in use.
check(launch(data="other").wait(60), 1)  # The port is in use.
check(launch(data="other", STAFF_TOKENS=TOKENS["CAMERA_TOKENS"]).wait(60), 2)
check(launch(data="other", STAFF_TOKENS="park ranger:ranger-0123456789abcdef").wait(60), 2)
without_data = launch(port=PORT + 1, data="missing", DATA_THERE="1")
check((without_data.wait(60), without_data.stdout.read(), os.path.exists("missing")), (2, "", False))

for_each_guest("office", reserve, CONNECTIONS)
for_each_guest("camera", enter, 4)
server.kill()
server.wait()

server = start()
plates = sorted(plate(guest) for guest in range(GUESTS))
check([row[0] for row in Client("staff").read_all_pages("INSIDE")], plates)
for_each_guest("camera", leave, 4)
server.terminate()
check(server.wait(60), 0)

server = start()
office = Client("office")
events = office.read_all_pages("EVENTS")
check([int(row[0]) for row in events], list(range(1, 2 * GUESTS + 1)))
for kind, rows in [("entry", events[:GUESTS]), ("exit", events[GUESTS:])]:
    check(sorted((row[2], row[3]) for row in rows), [(kind, each) for each in plates])
check(office.ask(f"ACK {2 * GUESTS}"), "OK")
check(office.ask("EVENTS"), "OK 0")
check(office.ask("INSIDE"), "OK 0")

until = (datetime.now(timezone.utc) + timedelta(hours=71)).strftime("%Y-%m-%dT%H:%M:%SZ")
for_each_guest("staff", issue, CONNECTIONS)
for_each_guest("camera", enter_on_pass, 4)
for_each_guest("office", revoke_odd, CONNECTIONS)
server.kill()
server.wait()

server = start()
staff = Client("staff")
check(staff.read_all_pages("PASSES"),
      [[f"{guest:064}", plate(guest, "PASS"), until, "98", "staff", "n" * 64]
       for guest in range(0, GUESTS, 2)])
check([row[0] for row in staff.read_all_pages("OVERDUE")],
      sorted(plate(guest, "PASS") for guest in range(1, GUESTS, 2)))
server.terminate()
check(server.wait(60), 0)
