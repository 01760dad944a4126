#!/usr/bin/env python3
# Runs the built program over real sockets, on a network far larger than any village's: one line of
# 50,000 poles with a household at each, and a branch meter at every 500th that's logged hourly.
# Households are read about monthly. One section is robbed, and only that one may be flagged.
# It's run again with many meters skipped, on an untidy export of the same readings, with every
# household's dial stuck, with meters that move, and with faults in every meter and entry.
import datetime
import http.server
import json
import math
import os
import random
import subprocess
import threading
import urllib.parse

POLES, SECTION, ROBBED, PAGE = 50_000, 500, 42 * 500, 20_000
# In kWh. A household uses 1 each hour, so this is over 10% of what flows into the robbed section.
STOLEN_EACH_HOUR = 5_000
START = datetime.datetime.fromisoformat("2025-01-01T00:00:00+05:45")
HOURS = 365 * 24
random.seed(1)


def reading(meter, hour, kwh):
    return {"meter": meter, "at": (START + datetime.timedelta(hours=hour)).isoformat(), "kwh": kwh}


wiring = {
    "nodes": [
        {"id": f"p{pole}", "parent": f"p{pole - 1}" if pole else None, "metered": pole % SECTION == 0}
        for pole in reversed(range(POLES))
    ],
    "households": [{"id": f"h{pole}", "node": f"p{pole}"} for pole in range(POLES)],
}

branches = [
    reading(f"p{pole}", hour, hour * (POLES - pole + (STOLEN_EACH_HOUR if pole <= ROBBED else 0)))
    for pole in range(0, POLES, SECTION)
    for hour in range(HOURS + 1)
]

households = []
least_used = most_used = 0  # by the robbed section's households
for pole in range(POLES):
    inside = random.sample(range(1, HOURS), 11)
    before, after = -random.randrange(1, 100), HOURS + random.randrange(1, 100)
    households += [reading(f"h{pole}", hour, 100 + hour) for hour in [after, *inside, before]]
    if ROBBED <= pole < ROBBED + SECTION:
        least_used += max(inside) - min(inside)
        most_used += after - before

last_next = None


class Servers(http.server.BaseHTTPRequestHandler):
    def do_GET(self):
        url = urllib.parse.urlparse(self.path)
        if url.path == "/powerhouse/wiring":
            return self.reply(wiring)
        readings = {"/powerhouse/readings": branches, "/billing/readings": households}[url.path]
        first = int(dict(urllib.parse.parse_qsl(url.query)).get("cursor", 0))
        end = first + PAGE
        self.reply({"readings": readings[first:end], "next": str(end) if end < len(readings) else last_next})

    def reply(self, value):
        body = json.dumps(value).encode()
        self.send_response(200)
        self.send_header("Content-Length", str(len(body)))
        self.end_headers()
        self.wfile.write(body)

    def log_message(self, *_):
        pass


server = http.server.ThreadingHTTPServer(("127.0.0.1", int(os.environ["PORT"])), Servers)
threading.Thread(target=server.serve_forever, daemon=True).start()

base = f"http://127.0.0.1:{server.server_port}"


def run(*options, warnings=""):
    result = subprocess.run(
        [os.environ["PROGRAM"], "--from", "2025-01-01", "--to", "2026-01-01", *options],
        env={**os.environ, "POWERHOUSE_URL": f"{base}/powerhouse", "BILLING_URL": f"{base}/billing"},
        capture_output=True, text=True, timeout=300,
    )
    assert result.returncode == 0 and result.stderr == warnings, result.stderr[:1000]
    return result.stdout


report = run("--meters")
[flagged] = [block for block in report.split("\n\n") if block.startswith("Worth inspecting")]
[row] = flagged.splitlines()[2:]
supplied = HOURS * (SECTION + STOLEN_EACH_HOUR)
expected = [f"p{ROBBED}", f"{supplied - most_used:,}", "to", f"{supplied - least_used:,}"]
assert row.split()[:4] == expected, (row, expected)
assert report.count(" household h") == POLES

# With every branch meter skipped, the line is one section, and the totals are the same.
branch_ids = [f"p{pole}" for pole in range(SECTION, POLES, SECTION)]
joined = run("--meters", *(f"--skip-branch={id}" for id in branch_ids))
assert joined.splitlines()[2] == "Skipped: " + ", ".join(branch_ids)
assert joined.split("\n\n")[1] == report.split("\n\n")[1]
assert joined.count("its own meter") == 1 and joined.count(" household h") == POLES

# Each section has skipped households, which could have used what was stolen.
household_ids = [f"h{pole}" for pole in range(0, POLES, 5)]
lines = run("--meters", *(f"--skip-household={id}" for id in household_ids)).splitlines()
assert lines[2] == "Skipped: " + ", ".join(f"household {id}" for id in household_ids)
assert "No section is certain to have lost more than the allowance." in lines
assert sum(" household h" in line for line in lines[3:]) == POLES - len(household_ids)

# Each dial is now the next float up or down.
last_next = ""
for entry in branches + households:
    entry.update(kwh=math.nextafter(entry["kwh"], random.choice([-1, math.inf])), estimated=None)
assert run("--meters") == report

# With no allowance, every section is flagged, and names all of its households.
for entry in households:
    entry["kwh"] = 7
report = run("--allowance", "0kWh")
warnings = [line for line in report.splitlines() if line.startswith("  Before walking")]
assert sorted(warnings) == sorted(
    f"  Before walking p{first}, check these dials, which didn't move: "
    + ", ".join(f"household h{pole}" for pole in range(first, first + SECTION))
    for first in range(0, POLES, SECTION)
)
assert report.count("dial didn't move") == POLES

# Every household moves one section down the line at midyear, with a new meter. The old one read 7
# throughout, and the new one counts 1, so each household is one meter in each of two sections.
midyear = reading(None, HOURS // 2, None)["at"]
households = []
for pole, household in enumerate(wiring["households"]):
    household["fittings"] = [
        {"from": midyear, "first_kwh": 0, "node": f"p{(pole + SECTION) % POLES}"},
        {"until": midyear, "last_kwh": 7},
    ]
    households += [reading(f"h{pole}", hour, kwh) for hour, kwh in [(0, 7), (HOURS // 2, 3), (HOURS, 1)]]
report = run("--meters")
assert f"Used by households  {POLES:,}\n" in report
assert sum(line.split()[1:2] == ["household"] for line in report.splitlines()) == 2 * POLES
assert report.count("dial didn't move") == POLES

# One household has nearly as many fittings as a response can hold, which take it to every node in turn.
# Each counts a full dial, and is read in between.
FITTINGS, FULL = 100_000, 999_999_999
times = [reading(None, step / 60, None)["at"] for step in range(2 * FITTINGS + 1)]
wiring["households"] = [{"id": "h", "node": "p0", "fittings": [
    {"from": times[2 * turn], "until": times[2 * turn + 2], "first_kwh": 0, "last_kwh": FULL, "node": f"p{turn % POLES}"}
    for turn in reversed(range(FITTINGS))
]}]
wiring["nodes"] = [{"id": f"p{pole}", "parent": "p0" if pole else None, "metered": True} for pole in range(POLES)]
households = [{"meter": "h", "at": at, "kwh": 5} for at in times[1:-1]]
report = run("--meters")
assert f"Used by households  {FITTINGS * FULL:,}\n" in report
assert report.count(" household h") == POLES

# Of each three nodes, the first has a household whose dial goes backward, and the second feeds the third,
# whose meter is slow. Every household has a reading from 1970, with an unknown field of its own.
wiring["nodes"] = [
    {"id": f"p{pole}", "parent": f"p{pole - 1 if pole % 3 == 2 else 0}" if pole else None, "metered": True}
    for pole in range(POLES)
]
wiring["households"] = [{"id": f"h{pole}", "node": f"p{pole}"} for pole in range(1, POLES)]
branches, households = [], []
for pole in range(POLES):
    branches += [reading(f"p{pole}", 0, 0), reading(f"p{pole}", HOURS, [9, 100, 1][pole % 3])]
for pole in range(1, POLES):
    households += [
        reading(f"h{pole}", 0, 5),
        reading(f"h{pole}", HOURS, 7 if pole % 3 else 4),
        {"meter": f"h{pole}", "at": "1970-01-01T00:00:00Z", "kwh": 6, f"x{pole}": 0},
    ]
report = run(warnings=(
    "village-power: ignored unknown fields, in the billing server's readings: "
    + ", ".join(sorted(f"x{pole}" for pole in range(1, POLES)))
    + "\nvillage-power: ignored readings dated before 1971, of households: "
    + ", ".join(f"h{pole}" for pole in range(1, POLES)) + "\n"
))
assert [line for line in report.splitlines() if line.startswith("  Before walking")] == [
    f"  Before walking p{pole - 1}, check these meters, which counted less than was drawn below them: p{pole}"
    for pole in range(2, POLES, 3)
]
start, end = (reading(None, hour, None)["at"] for hour in [0, HOURS])
assert report.endswith("".join(
    f"  household h{pole} read 5 at {start}, and 4 at {end}\n" for pole in range(3, POLES, 3)
))
