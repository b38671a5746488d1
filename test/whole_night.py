#!/usr/bin/env python3
"""Runs whole nights with the built driver, by the real clock and in rehearsal."""
import datetime
import random
import re

from support.harness import Night, run, run_checks, seconds_in, target, write_night

DUSK = datetime.datetime(2027, 1, 7, 19)
NIGHT_SECONDS = 4 * 3600


def a_real_night_goes_by_the_real_clock():
    now = datetime.datetime.now(datetime.timezone.utc)

    def at(minutes):
        return (now + datetime.timedelta(minutes=minutes)).strftime("%Y-%m-%dT%H:%M:%SZ")

    setting = {**target("setting", 600, ra=11, priority=9), "from": at(-120), "until": at(10)}
    risen = {**target("risen", 600), "from": at(-1), "until": at(20)}
    with Night([setting, risen], takes_news=False, clock=(), dusk=at(-120), dawn=at(120)) as night:
        night.arrive()
        night.expect_command("expose 1 600 risen")
        night.say("EXPOSING 1\nREADOUT 1\nSAVED 1\ntcs> ")
        output = night.finish(0)
        assert "setting 0 of 1 risen 1 of 1" in output and "total 0:00:" in output, output


def the_stand_in_is_driven_through_a_night():
    write_night([target("a", 60, exposures=2), target("b", 30, ra=30)],
                telescope={"settle_seconds": 50, "readout_seconds": 100})
    done = run("run", "night.json", "--rehearse", "200")
    assert "a 2 of 2 b 1 of 1" in " ".join(done.stdout.split()), done.stdout

    # Two slews, three exposures and their readouts can't take less on that telescope.
    assert seconds_in(done.stdout.split()[-1]) >= 2 * 50 + 45 + 150 + 3 * 100, done.stdout


def _stamp(seconds):
    return (DUSK + datetime.timedelta(seconds=seconds)).isoformat() + "Z"


def a_crowded_night_is_planned_and_rehearsed():
    rng = random.Random(1)
    targets, windows = [], {}
    for number in range(10_000):
        opens = rng.randrange(NIGHT_SECONDS)
        closes = opens + rng.randrange(600, 7200)
        windows[f"t{number}"] = (opens, min(closes, NIGHT_SECONDS))
        targets.append({
            "name": f"t{number}", "ra": rng.uniform(0, 359), "dec": rng.uniform(-30, 90),
            "from": _stamp(opens), "until": _stamp(closes), "priority": rng.randint(1, 9),
            "exposures": rng.randint(1, 4), "seconds": rng.randint(60, 600)})
    write_night(targets, dawn=_stamp(NIGHT_SECONDS))

    planned = re.findall(r"(\d+) x (\d+)s", run("plan", "night.json", timeout=120).stdout)
    assert sum(int(count) * int(seconds) for count, seconds in planned) > NIGHT_SECONDS * 0.6

    output = run("run", "night.json", "--rehearse", "1000", timeout=120).stdout
    counts = re.findall(r"^t\d+ +(\d+) of", output, re.M)
    assert len(counts) == len(targets)
    assert 0 < sum(map(int, counts)) == output.count("  confirmed t")
    for clock, name in re.findall(r"^(\S+)  exposing (\w+) for", output, re.M):
        assert seconds_in(clock) - seconds_in("19:00:00") >= windows[name][0], (clock, name)

    # Each of the six lines is rounded to a second.
    *parts, total = map(seconds_in, re.findall(r"^[a-z ]+ (\d+:\d\d:\d\d)", output, re.M))
    assert len(parts) == 5 and abs(sum(parts) - total) <= 3, (parts, total)


run_checks()
