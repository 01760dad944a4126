#!/usr/bin/env python3
# Runs the built program over real sockets, on networks of 50,000 poles, which are far larger than any
# village's. Each check is given what it needs, and changes none of it, so they can run in any order.
import datetime
import math
import random
from dataclasses import replace

from harness import Village, handler_for, run, serving

POLES, SECTION, ROBBED = 50_000, 500, 42 * 500
# In kWh. A household uses 1 each hour, so this is over 10% of what flows into the robbed section.
STOLEN_EACH_HOUR = 5_000
START = datetime.datetime.fromisoformat("2025-01-01T00:00:00+05:45")
HOURS = 365 * 24


def time_at(hour):
    return (START + datetime.timedelta(hours=hour)).isoformat()


def reading(meter, hour, kwh):
    return {"meter": meter, "at": time_at(hour), "kwh": kwh}


def report_on(village, *options, warnings=""):
    with serving(handler_for(village)) as address:
        result = run(address, address, ["--from", "2025-01-01", "--to", "2026-01-01", *options], timeout=300)
    assert result.returncode == 0 and result.stderr == warnings, result.stderr[:1000]
    return result.stdout


def before_walking(report):
    return [line for line in report.splitlines() if line.startswith("  Before walking")]


def robbed_line():
    """One line with a household at each pole, which is read about monthly, and a branch meter at every
    500th, which is logged hourly. Gives the village, and the least and the most that its robbed section lost."""
    chance = random.Random(1)
    wiring = {
        "nodes": [
            {"id": f"p{pole}", "parent": f"p{pole - 1}" if pole else None, "metered": pole % SECTION == 0}
            for pole in reversed(range(POLES))
        ],
        "households": [{"id": f"h{pole}", "node": f"p{pole}"} for pole in range(POLES)],
    }
    branches = [
        reading(f"p{pole}", hour, hour * (POLES - pole + (STOLEN_EACH_HOUR if pole <= ROBBED else 0)))
        for pole in range(0, POLES, SECTION)
        for hour in range(HOURS + 1)
    ]

    households = []
    least_lost = most_lost = HOURS * (SECTION + STOLEN_EACH_HOUR)
    for pole in range(POLES):
        inside = chance.sample(range(1, HOURS), 11)
        before, after = -chance.randrange(1, 100), HOURS + chance.randrange(1, 100)
        households += [reading(f"h{pole}", hour, 100 + hour) for hour in [after, *inside, before]]
        if ROBBED <= pole < ROBBED + SECTION:
            least_lost -= after - before
            most_lost -= max(inside) - min(inside)

    return Village(wiring, branches, households), least_lost, most_lost


def untidy_export(village):
    """Each dial is the next float up or down, `estimated` is null, and the last `next` is empty."""
    chance = random.Random(2)

    def with_noise(entries):
        return [
            {**entry, "kwh": math.nextafter(entry["kwh"], chance.choice([-1, math.inf])), "estimated": None}
            for entry in entries
        ]

    return Village(village.wiring, with_noise(village.branches), with_noise(village.households), last_next="")


def check_only_the_robbed_section_is_flagged(report, least_lost, most_lost):
    [flagged] = [block for block in report.split("\n\n") if block.startswith("Worth inspecting")]
    [row] = flagged.splitlines()[2:]
    expected = [f"p{ROBBED}", f"{least_lost:,}", "to", f"{most_lost:,}"]
    assert row.split()[:4] == expected, (row, expected)
    assert report.count(" household h") == POLES


def check_skipping_every_branch_meter(village, usual_report):
    """The line is then one section, and the totals are the same."""
    ids = [f"p{pole}" for pole in range(SECTION, POLES, SECTION)]
    report = report_on(village, "--meters", *(f"--skip-branch={id}" for id in ids))
    assert report.splitlines()[2] == "Skipped: " + ", ".join(ids)
    assert report.split("\n\n")[1] == usual_report.split("\n\n")[1]
    assert report.count("its own meter") == 1 and report.count(" household h") == POLES


def check_skipping_many_households(village):
    """Each section has skipped households, which could have used what was stolen."""
    ids = [f"h{pole}" for pole in range(0, POLES, 5)]
    lines = report_on(village, "--meters", *(f"--skip-household={id}" for id in ids)).splitlines()
    assert lines[2] == "Skipped: " + ", ".join(f"household {id}" for id in ids)
    assert "No section is certain to have lost more than the allowance." in lines
    assert sum(" household h" in line for line in lines[3:]) == POLES - len(ids)


def check_every_dial_stuck(village):
    """With no allowance, every section is flagged, and names all of its households."""
    stuck = replace(village, households=[{**entry, "kwh": 7} for entry in village.households])
    report = report_on(stuck, "--allowance", "0kWh")
    assert sorted(before_walking(report)) == sorted(
        f"  Before walking p{first}, check these dials, which didn't move: "
        + ", ".join(f"household h{pole}" for pole in range(first, first + SECTION))
        for first in range(0, POLES, SECTION)
    )
    assert report.count("dial didn't move") == POLES


def check_every_household_moved(village):
    """Each moves one section down the line at midyear, with a new meter. The old one read 7 throughout, and
    the new one counts 1, so each household is one meter in each of two sections."""
    midyear = time_at(HOURS // 2)
    listed = [
        {**household, "fittings": [
            {"from": midyear, "first_kwh": 0, "node": f"p{(pole + SECTION) % POLES}"},
            {"until": midyear, "last_kwh": 7},
        ]}
        for pole, household in enumerate(village.wiring["households"])
    ]
    households = [
        reading(f"h{pole}", hour, kwh) for pole in range(POLES) for hour, kwh in [(0, 7), (HOURS // 2, 3), (HOURS, 1)]
    ]
    moved = replace(village, wiring={**village.wiring, "households": listed}, households=households)
    report = report_on(moved, "--meters")
    assert f"Used by households  {POLES:,}\n" in report
    assert sum(line.split()[1:2] == ["household"] for line in report.splitlines()) == 2 * POLES
    assert report.count("dial didn't move") == POLES


def check_one_household_with_many_fittings(village):
    """It has nearly as many as a response can hold, which take it to every node in turn. Each counts a full
    dial, and is read in between."""
    count, full = 100_000, 999_999_999
    times = [time_at(step / 60) for step in range(2 * count + 1)]
    fittings = [
        {"from": times[2 * turn], "until": times[2 * turn + 2], "first_kwh": 0, "last_kwh": full, "node": f"p{turn % POLES}"}
        for turn in reversed(range(count))
    ]
    wiring = {
        "nodes": [{"id": f"p{pole}", "parent": "p0" if pole else None, "metered": True} for pole in range(POLES)],
        "households": [{"id": "h", "node": "p0", "fittings": fittings}],
    }
    households = [{"meter": "h", "at": at, "kwh": 5} for at in times[1:-1]]
    report = report_on(replace(village, wiring=wiring, households=households), "--meters")
    assert f"Used by households  {count * full:,}\n" in report
    assert report.count(" household h") == POLES


def check_faults_in_every_meter_and_entry():
    """Of each three nodes, the first has a household whose dial goes backward, and the second feeds the third,
    whose meter is slow. Every household has a reading from 1970, with an unknown field of its own."""
    wiring = {
        "nodes": [
            {"id": f"p{pole}", "parent": f"p{pole - 1 if pole % 3 == 2 else 0}" if pole else None, "metered": True}
            for pole in range(POLES)
        ],
        "households": [{"id": f"h{pole}", "node": f"p{pole}"} for pole in range(1, POLES)],
    }
    branches, households = [], []
    for pole in range(POLES):
        branches += [reading(f"p{pole}", 0, 0), reading(f"p{pole}", HOURS, [9, 100, 1][pole % 3])]
    for pole in range(1, POLES):
        households += [
            reading(f"h{pole}", 0, 5),
            reading(f"h{pole}", HOURS, 7 if pole % 3 else 4),
            {"meter": f"h{pole}", "at": "1970-01-01T00:00:00Z", "kwh": 6, f"x{pole}": 0},
        ]

    report = report_on(Village(wiring, branches, households, last_next=""), warnings=(
        "village-power: ignored unknown fields, in the billing server's readings: "
        + ", ".join(sorted(f"x{pole}" for pole in range(1, POLES)))
        + "\nvillage-power: ignored readings dated before 1971, of households: "
        + ", ".join(f"h{pole}" for pole in range(1, POLES)) + "\n"
    ))
    assert before_walking(report) == [
        f"  Before walking p{pole - 1}, check these meters, which counted less than was drawn below them: p{pole}"
        for pole in range(2, POLES, 3)
    ]
    assert report.endswith("".join(
        f"  household h{pole} read 5 at {time_at(0)}, and 4 at {time_at(HOURS)}\n" for pole in range(3, POLES, 3)
    ))


def main():
    line, least_lost, most_lost = robbed_line()
    report = report_on(line, "--meters")
    check_only_the_robbed_section_is_flagged(report, least_lost, most_lost)
    check_skipping_every_branch_meter(line, report)
    check_skipping_many_households(line)

    untidy = untidy_export(line)
    assert report_on(untidy, "--meters") == report
    check_every_dial_stuck(untidy)
    check_every_household_moved(untidy)
    check_one_household_with_many_fittings(untidy)
    check_faults_in_every_meter_and_entry()


if __name__ == "__main__":
    main()
