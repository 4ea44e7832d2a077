#!/usr/bin/env python3
"""Runs each command of the built server on the largest map, with every obstacle's quota of
witnesses filled by many gateway connections at once, and then again with opening hours for every
place. The test runner sets PROGRAM and PORT."""
import os
import socket
import subprocess
import time
from concurrent.futures import ThreadPoolExecutor
from contextlib import contextmanager
from datetime import datetime, timedelta, timezone

TOWERS, OFFICES_EACH, WITNESSES, GATEWAYS = 500, 18, 100, 50
TOKENS = {"gateway": "0123456789abcdef-gateway", "group": "0123456789abcdef-group"}
PORT = int(os.environ["PORT"])
DAYS = "mon tue wed thu fri sat sun".split()


def write_map():
    """10,000 places and 20,000 links, of which 1,000 are obstacles."""
    with open("site.map", "w") as file:
        for tower in range(TOWERS):
            door, lobby = f"door-{tower}", f"lobby-{tower}"
            offices = [f"office-{tower}-{number}" for number in range(OFFICES_EACH)]
            lines = [f"entrance {door} 0", f"place {lobby} 0"]
            lines += [f"office {office} {1 + number}" for number, office in enumerate(offices)]
            lines += [f"ramp ramp-{tower} {door} {lobby}"]
            lines += [f"elevator lift-{tower} {lobby} {' '.join(offices)}"]
            lines += [f"stairs {start} {end}" for start in (door, lobby) for end in offices]
            lines += [f"stairs {door} {lobby}"] * 2
            print("\n".join(lines), file=file)


def add_hours(today):
    """Offices with odd numbers only open on the weekday that's four days off, and a year of holidays
    starts before that. The other places are open until then. Returns when those offices open."""
    weekday = DAYS[(today + timedelta(days=4)).weekday()]
    with open("site.map", "a") as file:
        for tower in range(TOWERS):
            offices = [f"office-{tower}-{number}" for number in range(OFFICES_EACH)]
            always_open = " ".join([f"door-{tower}", f"lobby-{tower}"] + offices[::2])
            for day in DAYS:
                print(f"hours {day} 00:00-13:00 {always_open}", file=file)
                print(f"hours {day} 12:00-24:00 {always_open}", file=file)
            print(f"hours {weekday} 08:00-17:00 {' '.join(offices[1::2])}", file=file)
        for days in range(4, 4 + 52 * 7):
            print(f"closed {today + timedelta(days=days)}", file=file)
    return f"{today + timedelta(days=4, weeks=52)}T08:00"


@contextmanager
def running_server():
    settings = {f"{role.upper()}_TOKENS": f"test:{token}" for role, token in TOKENS.items()}
    command = [os.environ["PROGRAM"], "--listen", f"127.0.0.1:{PORT}", "--map", "site.map"]
    server = subprocess.Popen(command, env=os.environ | settings, stdout=subprocess.PIPE)
    try:
        assert server.stdout.readline().startswith(b"listening")
        yield
    finally:
        server.terminate()
    assert server.wait(30) == 0


class Client:
    def __init__(self, role):
        self.stream = socket.create_connection(("127.0.0.1", PORT), timeout=120).makefile("rw")
        assert self.ask(f"AUTH {role} {TOKENS[role]}") == "OK"

    def ask(self, request):
        print(request, file=self.stream, flush=True)
        return self.stream.readline().strip()

    def listing(self, request):
        began = time.monotonic()
        heading = self.ask(request).split()
        assert heading[0] == "OK", heading
        lines = [self.stream.readline().strip() for _ in range(int(heading[1]))]
        print(f"{request}: {len(lines)} lines in {time.monotonic() - began:.3f} s")
        return lines


def forward_reports(number):
    """Every ramp is clear, and the elevator of every other tower is broken."""
    gateway = Client("gateway")
    for tower in range(number, TOWERS, GATEWAYS):
        lift = "broken" if tower % 2 else "working"
        for witness in range(WITNESSES):
            sender = f"07{tower:04}{witness:04}"
            assert gateway.ask(f"REPORT {sender} ramp-{tower} clear").startswith("OK")
            assert gateway.ask(f"REPORT {sender} lift-{tower} {lift}").startswith("OK")


def dispute_ramps():
    """One member, who is already a witness of the first ramp, says that every ramp is blocked."""
    gateway = Client("gateway")
    for tower in range(TOWERS):
        assert " disputed " in gateway.ask(f"REPORT 0700000000 ramp-{tower} blocked")


write_map()
with running_server():
    began = time.monotonic()
    with ThreadPoolExecutor(GATEWAYS) as pool:
        list(pool.map(forward_reports, range(GATEWAYS)))
    print(f"{2 * TOWERS * WITNESSES} reports in {time.monotonic() - began:.1f} s")

    group = Client("group")
    access = [line.split()[1] for line in group.listing("OFFICES")]
    assert access.count("reachable") == access.count("cut_off") == TOWERS * OFFICES_EACH // 2
    obstacles = group.listing("OBSTACLES")
    assert len(obstacles) == 2 * TOWERS and all(f"={WITNESSES}" in line for line in obstacles)
    assert group.listing("NEEDED") == []
    assert len(group.listing("ROUTE office-498-17")) == 2
    assert group.listing("ROUTE office-499-17") == ["elevator lift-499 broken"]
    assert group.ask("STATUS lift-499") == f"OK elevator lift-499 broken working=0 broken={WITNESSES}"
    assert group.ask("RECORD 0700000000") == "OK trust=50 upheld=0 contradicted=0"

    # How much has been lost depends on whether a minute has ended, but never who is charged.
    for line in group.listing("LOST 0000-01-01 9999-12-31"):
        name = line.split()[1]
        assert not name.startswith("ramp") and int(name.split("-")[1]) % 2 == 1, line

now = datetime.now(timezone(timedelta(hours=3)))
opens = add_hours(now.date())
soon, stale, holiday = (f"{now + timedelta(hours=n):%Y-%m-%dT%H:%M}" for n in (2, 25, 24 * 29))
with running_server():
    group = Client("group")
    quarter = TOWERS * OFFICES_EACH // 4
    for when, at_best in (("", "reachable"), (soon, "reachable"), (stale, "unconfirmed")):
        offices = group.listing(f"OFFICES {when}")
        access = [line.split()[1] for line in offices]
        assert access.count(at_best) == access.count("cut_off") == quarter
        assert sum(line.endswith(f" opens={opens}") for line in offices) == 2 * quarter
        assert len(group.listing(f"ROUTE office-498-16 {when}")) == 2
        assert group.listing(f"ROUTE office-499-16 {when}") == ["elevator lift-499 broken"]
        assert group.ask(f"ROUTE office-499-17 {when}") == f"OK 0 closed opens={opens}"
    assert sum(" closed " in line for line in group.listing(f"OFFICES {holiday}")) == 4 * quarter

    dispute_ramps()
    needed = [line.split(" seen=") for line in group.listing("NEEDED")]
    assert [status for status, _ in needed] == group.listing("OBSTACLES")[::2]
    assert [seen for _, seen in needed] == sorted(seen for _, seen in needed)
    assert len(group.listing("NEEDED 0799999999")) == TOWERS
    assert group.listing("NEEDED 0700000000") == []
