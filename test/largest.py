#!/usr/bin/env python3
"""Runs each command of the built server on the largest map, with every obstacle's quota of
witnesses filled by many gateway connections at once. The test runner sets PROGRAM and PORT."""
import os
import socket
import subprocess
import time
from concurrent.futures import ThreadPoolExecutor

TOWERS, OFFICES_EACH, WITNESSES, GATEWAYS = 500, 18, 100, 50
TOKENS = {"gateway": "0123456789abcdef-gateway", "group": "0123456789abcdef-group"}
PORT = int(os.environ["PORT"])


def write_map():
    """10,000 places and 20,000 links, of which 1,000 are obstacles."""
    with open("site.map", "w") as file:
        for tower in range(TOWERS):
            door, lobby = f"door-{tower}", f"lobby-{tower}"
            offices = [f"office-{tower}-{number}" for number in range(OFFICES_EACH)]
            lines = [f"entrance {door} 0", f"place {lobby} 0"]
            lines += [f"office {office} {1 + number}" for number, office in enumerate(offices)]
            lines += [f"ramp ramp-{tower} {door} {lobby}"]
            lines += [f"elevator lift-{tower} {lobby} {' '.join(offices)}"]
            lines += [f"stairs {start} {end}" for start in (door, lobby) for end in offices]
            lines += [f"stairs {door} {lobby}"] * 2
            print("\n".join(lines), file=file)


class Client:
    def __init__(self, role):
        self.stream = socket.create_connection(("127.0.0.1", PORT), timeout=120).makefile("rw")
        assert self.ask(f"AUTH {role} {TOKENS[role]}") == "OK"

    def ask(self, request):
        print(request, file=self.stream, flush=True)
        return self.stream.readline().strip()

    def listing(self, request):
        began = time.monotonic()
        heading = self.ask(request).split()
        assert heading[0] == "OK", heading
        lines = [self.stream.readline().strip() for _ in range(int(heading[1]))]
        print(f"{request}: {len(lines)} lines in {time.monotonic() - began:.3f} s")
        return lines


def forward_reports(number):
    """Every ramp is clear, and the elevator of every other tower is broken."""
    gateway = Client("gateway")
    for tower in range(number, TOWERS, GATEWAYS):
        lift = "broken" if tower % 2 else "working"
        for witness in range(WITNESSES):
            sender = f"07{tower:04}{witness:04}"
            assert gateway.ask(f"REPORT {sender} ramp-{tower} clear").startswith("OK")
            assert gateway.ask(f"REPORT {sender} lift-{tower} {lift}").startswith("OK")


write_map()
settings = {f"{role.upper()}_TOKENS": f"test:{token}" for role, token in TOKENS.items()}
command = [os.environ["PROGRAM"], "--listen", f"127.0.0.1:{PORT}", "--map", "site.map"]
server = subprocess.Popen(command, env=os.environ | settings, stdout=subprocess.PIPE)
try:
    assert server.stdout.readline().startswith(b"listening")
    began = time.monotonic()
    with ThreadPoolExecutor(GATEWAYS) as pool:
        list(pool.map(forward_reports, range(GATEWAYS)))
    print(f"{2 * TOWERS * WITNESSES} reports in {time.monotonic() - began:.1f} s")

    group = Client("group")
    access = [line.split()[1] for line in group.listing("OFFICES")]
    assert access.count("reachable") == access.count("cut_off") == TOWERS * OFFICES_EACH // 2
    obstacles = group.listing("OBSTACLES")
    assert len(obstacles) == 2 * TOWERS and all(f"={WITNESSES}" in line for line in obstacles)
    assert len(group.listing("ROUTE office-498-17")) == 2
    assert group.listing("ROUTE office-499-17") == ["elevator lift-499 broken"]
    assert group.ask("STATUS lift-499") == f"OK elevator lift-499 broken working=0 broken={WITNESSES}"
    assert group.ask("RECORD 0700000000") == "OK trust=50 upheld=0 contradicted=0"

    # How much has been lost depends on whether a minute has ended, but never who is charged.
    for line in group.listing("LOST 0000-01-01 9999-12-31"):
        name = line.split()[1]
        assert not name.startswith("ramp") and int(name.split("-")[1]) % 2 == 1, line
finally:
    server.terminate()
assert server.wait(30) == 0
