#!/usr/bin/env python3
"""Plans and rehearses a night that has far more targets than it has room for."""
import datetime
import random
import re

from support.harness import run, run_checks, seconds_in, write_night

DUSK = datetime.datetime(2027, 1, 7, 19)
NIGHT_SECONDS = 4 * 3600


def _stamp(seconds):
    return (DUSK + datetime.timedelta(seconds=seconds)).isoformat() + "Z"


def a_crowded_night_is_planned_and_rehearsed():
    rng = random.Random(1)
    targets, windows = [], {}
    for number in range(10_000):
        opens = rng.randrange(NIGHT_SECONDS)
        closes = opens + rng.randrange(600, 7200)
        windows[f"t{number}"] = (opens, min(closes, NIGHT_SECONDS))
        targets.append({
            "name": f"t{number}", "ra": rng.uniform(0, 359), "dec": rng.uniform(-30, 90),
            "from": _stamp(opens), "until": _stamp(closes), "priority": rng.randint(1, 9),
            "exposures": rng.randint(1, 4), "seconds": rng.randint(60, 600)})
    write_night(targets, dawn=_stamp(NIGHT_SECONDS))

    planned = re.findall(r"(\d+) x (\d+)s", run("plan", "night.json", timeout=120).stdout)
    assert sum(int(count) * int(seconds) for count, seconds in planned) > NIGHT_SECONDS * 0.6

    output = run("run", "night.json", "--rehearse", "1000", timeout=120).stdout
    counts = re.findall(r"^t\d+ +(\d+) of", output, re.M)
    assert len(counts) == len(targets)
    assert 0 < sum(map(int, counts)) == output.count("  confirmed t")
    for clock, name in re.findall(r"^(\S+)  exposing (\w+) for", output, re.M):
        assert seconds_in(clock) - seconds_in("19:00:00") >= windows[name][0], (clock, name)

    # Each of the six lines is rounded to a second.
    *parts, total = map(seconds_in, re.findall(r"^[a-z ]+ (\d+:\d\d:\d\d)", output, re.M))
    assert len(parts) == 5 and abs(sum(parts) - total) <= 3, (parts, total)


run_checks()
