#!/usr/bin/env python3
# Runs the built server on real sockets and a real disk: a busy season with the office away, a kill,
# passes, and the ways that starting can fail.
import os
from concurrent.futures import ThreadPoolExecutor
from datetime import datetime, timedelta, timezone

from harness import PORT, STAY, TOKENS, Client, check, kill, launch, start, stop

GUESTS = int(os.environ.get("GUESTS", 6_000))  # Their events take two batches to acknowledge.
CONNECTIONS = 50


def read_all_pages(client, command):
    rows = []
    while True:
        count = int(client.ask(f"{command} {rows[-1][0] if rows else ''}").removeprefix("OK "))
        if count == 0:
            return rows
        rows += [client.read().split() for _ in range(count)]


def for_each_guest(role, act, connections):
    def work(first):
        client = Client(role)
        for guest in range(first, GUESTS, connections):
            act(client, guest)

    with ThreadPoolExecutor(connections) as pool:
        list(pool.map(work, range(connections)))


def plate(guest, car=0):
    return f"G{guest}C{car}".ljust(96, "X")


def reserve(office, guest):
    plates = ",".join(plate(guest, car) for car in range(20))
    longest = f"RESERVE {guest:064} 1 {STAY} {plates}"[:2048]  # This shortens the last plate.
    check(office.ask(longest), "OK")


def enter(camera, guest):
    check(camera.ask(f"ENTER {plate(guest)} #{guest}"), f"OPEN reserved {guest:064}")


def leave(camera, guest):
    check(camera.ask(f"ENTER {plate(guest)}"), "REFUSE already_inside")
    given = f"@{datetime.now(timezone.utc).isoformat()}" if guest % 2 else ""
    check(camera.ask(f"EXIT {plate(guest)} {given}").split()[0], "OPEN")


def issue(staff, guest):
    opening = f"PASS {guest:064} {until} 99 {'n' * 64} "
    check(staff.ask(opening + plate(guest, "PASS").ljust(2048 - len(opening), "-")), "OK")


def enter_on_pass(camera, guest):
    check(camera.ask(f"ENTER {plate(guest, 'PASS')}"), f"OPEN pass {guest:064}")


def revoke_odd(office, guest):
    if guest % 2:
        check(office.ask(f"REVOKE {guest:064}"), "OK")


server = start()
check(launch(port=PORT + 1).wait(60), 3)  # The data is in use.
check(launch(data="other").wait(60), 1)  # The port is in use.
check(launch(data="other", STAFF_TOKENS=TOKENS["CAMERA_TOKENS"]).wait(60), 2)
check(launch(data="other", STAFF_TOKENS="park ranger:ranger-0123456789abcdef").wait(60), 2)
without_data = launch(port=PORT + 1, data="missing", DATA_THERE="1")
check(without_data.wait(60), 2)
check(without_data.stdout.read(), "")  # It never listened.
check(os.path.exists("missing"), False)

for_each_guest("office", reserve, CONNECTIONS)
for_each_guest("camera", enter, 4)
kill(server)

server = start()
plates = sorted(plate(guest) for guest in range(GUESTS))
check([row[0] for row in read_all_pages(Client("staff"), "INSIDE")], plates)
for_each_guest("camera", leave, 4)
stop(server)

server = start()
office = Client("office")
events = read_all_pages(office, "EVENTS")
check([int(row[0]) for row in events], list(range(1, 2 * GUESTS + 1)))
for kind, rows in [("entry", events[:GUESTS]), ("exit", events[GUESTS:])]:
    check(sorted((row[2], row[3]) for row in rows), [(kind, each) for each in plates])
check(office.ask(f"ACK {2 * GUESTS}"), "OK")
check(office.ask("EVENTS"), "OK 0")
check(office.ask("INSIDE"), "OK 0")

until = (datetime.now(timezone.utc) + timedelta(hours=71)).strftime("%Y-%m-%dT%H:%M:%SZ")
for_each_guest("staff", issue, CONNECTIONS)
for_each_guest("camera", enter_on_pass, 4)
for_each_guest("office", revoke_odd, CONNECTIONS)
kill(server)

server = start()
staff = Client("staff")
check(read_all_pages(staff, "PASSES"),
      [[f"{guest:064}", plate(guest, "PASS"), until, "98", "staff", "n" * 64]
       for guest in range(0, GUESTS, 2)])
check([row[0] for row in read_all_pages(staff, "OVERDUE")],
      sorted(plate(guest, "PASS") for guest in range(1, GUESTS, 2)))
stop(server)
