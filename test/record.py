#!/usr/bin/env python3
"""Keeps a record with the built driver, on a real disk, and kills it."""
import datetime
import json
import os
import random
import re
import resource
import signal
import time

from support.harness import Night, cases, run, run_checks, start, target, write_night

RECORD = ("--record", "record.jsonl")
KEEPING = ("--rehearse", "1", *RECORD)


def _recorded():
    with open("record.jsonl") as file:
        return [json.loads(line) for line in file]


def _frames():
    return [line.split() for line in run("frames", "record.jsonl").stdout.splitlines()[1:]]


def a_killed_run_is_carried_on():
    targets = [target("a", 600, exposures=2)]
    with Night(targets, clock=KEEPING) as night:
        night.arrive()
        night.expect_command("expose 1 600 a")
        assert _recorded()[-1]["frame"] == 1
        night.say("EXPOSING 1\nREADOUT 1\nSAVED 1\ntcs> ")
        night.expect_command("expose 2 600 a")
        night.tell("urgent", **target("burst", 5, ra=11))
        night.await_log("urgent request for burst")
        second = run("run", "night.json", *KEEPING, exit_code=2)
        assert "record.jsonl" in second.stderr, second
        assert [row[-1] for row in _frames()] == ["saved", "unconfirmed"]
        assert "burst" in run("plan", "night.json", *RECORD).stdout

    with Night(targets, takes_news=False, clock=KEEPING) as night:
        night.arrive("slew 11 20")
        night.expect_command("expose 3 5 burst")
        night.say("EXPOSING 3\nREADOUT 3\nSAVED 3\ntcs> ")
        night.arrive()
        night.expect_command("expose 4 600 a")
        night.say("EXPOSING 4\nREADOUT 4\nSAVED 4\ntcs> ")
        output = night.finish(0)
        assert output[9:].startswith("carrying on from frame 3"), output
        assert "a 2 of 2 burst 1 of 1" in output, output


def a_cancel_presses_the_key_and_outlasts_a_kill():
    later = {**target("b", 600), "from": "2027-01-07T21:00:00Z"}
    with Night([target("a", 600, exposures=3), later], clock=KEEPING) as night:
        night.arrive()
        night.expect_command("expose 1 600 a")
        night.say("EXPOSING 1\nREADOUT 1\nSAVED 1\ntcs> ")
        night.expect_command("expose 2 600 a")
        night.say("EXPOSING 2\n")
        night.tell("cancel", name="b")
        night.await_log("canceled b")
        night.expect_silence()
        night.tell("cancel", name="a")
        night.expect_signal("INT")
        night.await_log("interrupting a: it was canceled")

    edited = [target("a", 600, exposures=3), target("b", 60, ra=12)]
    with Night(edited, takes_news=False, clock=KEEPING) as night:
        output = night.finish(0)
        assert "a 1 of 3 (canceled) b 0 of 1 (canceled)" in output, output
        assert "moving to" not in output, output


def many_cancels_are_recorded_and_carried_on():
    listed = [target(f"t{number}", 60) for number in range(10_000)]
    cancels = [{"event": "cancel", "name": each["name"]} for each in listed]
    filed = [{"at": "2027-01-07T19:00:00Z", **cancel} for cancel in cancels[200:]]
    write_night(listed, news=[{"at": "2027-01-07T18:00:00Z", "event": "clouds"}, *filed])
    live = "".join(json.dumps(cancel) + "\n" for cancel in cancels)
    for news, ignored in [(live, 9_800), ("", 0)]:
        done = run("run", "night.json", *KEEPING, news=news)
        assert done.stdout.count(" (canceled)\n") == 10_000, done.stderr
        assert done.stdout.count("ignored a cancel") == ignored and len(_recorded()) == 201
    assert run("plan", "night.json", *RECORD).stdout.split() == "start end target exposures".split()


def a_console_that_outlives_its_driver_holds_no_lock():
    write_night([])
    with open("console", "w") as file:
        file.write("#!/bin/sh\ntrap '' HUP\necho 'ERROR' $$\nexec sleep 20\n")
    os.chmod("console", 0o755)
    with start("run", "night.json", *KEEPING, "--console", "./console") as driver:
        console = int(driver.stdout.readline().split()[-1])
        driver.kill()
    try:
        run("run", "night.json", *KEEPING)
    finally:
        os.kill(console, signal.SIGKILL)


def _leave_room_for_half_a_line(driver):
    size = os.path.getsize("record.jsonl") + 20
    resource.prlimit(driver.pid, resource.RLIMIT_FSIZE, (size, size))


def _move_the_record(_):
    os.rename("record.jsonl", "moved.jsonl")


@cases(_leave_room_for_half_a_line, _move_the_record)
def a_record_that_cannot_be_written_waits_for_readout(spoil):
    with Night([target("a", 600, exposures=2)], clock=KEEPING) as night:
        night.arrive()
        night.expect_command("expose 1 600 a")
        night.say("EXPOSING 1\nREADOUT 1\n")
        spoil(night.driver)
        night.tell("urgent", **target("burst", 5))
        night.expect_silence()
        night.say("SAVED 1\ntcs> ")
        night.expect_signal("HUP")
        output = night.finish(3)
        assert "a 1 of 2 burst 0 of 1" in output and "record.jsonl" in output, output


def kills_at_any_moment_lose_nothing_that_was_logged():
    late = "2027-01-10T19:00:00Z"  # At this speed, a slow disk takes hours of the night.
    targets = [target("a", 20, exposures=30), target("b", 20, exposures=30, ra=12)]
    write_night([{**each, "until": late} for each in targets], dawn=late,
                telescope={"readout_seconds": 5, "degrees_per_second": 20})
    command = ["run", "night.json", "--rehearse", "1000", *RECORD]
    rng, log = random.Random(1), ""
    for _ in range(12):
        with start(*command, text=True) as driver:
            log += driver.stdout.readline()
            time.sleep(rng.uniform(0, 0.15))
            driver.kill()
            log += driver.stdout.read()
    last = run(*command)
    assert "a 30 of 30 b 30 of 30" in " ".join(last.stdout.split()), last

    # An exposure that was lost would be confirmed a second time.
    confirmed = re.findall(r"confirmed \w, \d+ of", log + last.stdout)
    assert len(confirmed) == len(set(confirmed)), log
    assert sum(row[-1] == "saved" for row in _frames()) == 60


def a_real_night_is_carried_on_by_the_real_clock():
    now = datetime.datetime.now(datetime.timezone.utc)
    dusk, dawn = [(now + datetime.timedelta(hours=hours)).isoformat() for hours in [-2, 2]]
    targets = [{**target("a", 600, exposures=2), "from": dusk, "until": dawn}]
    for frame in [1, 2]:
        with Night(targets, clock=RECORD, dusk=dusk, dawn=dawn) as night:
            night.arrive()
            night.expect_command(f"expose {frame} 600 a")
            night.say(f"EXPOSING {frame}\nREADOUT {frame}\nSAVED {frame}\n")
            night.await_log(f"confirmed a, {frame} of 2")
    first, *rest = _recorded()
    assert first["rehearsal"] is False, first
    assert all(line["at"][:19] >= now.isoformat()[:19] for line in rest), rest
    run("run", "night.json", *KEEPING, exit_code=2)


def a_large_record_is_read_and_carried_on():
    write_night([target(f"t{number}", 1, exposures=10) for number in range(10_000)])
    at = {"at": "2027-01-07T20:00:00Z"}
    with open("record.jsonl", "w") as file:
        print(json.dumps({"event": "night", "dusk": "2027-01-07T19:00:00Z", "rehearsal": True}),
              file=file)
        for frame in range(1, 100_000):
            taken = {"name": f"t{frame % 10_000}", "ra": 10, "dec": 20, "seconds": 1}
            print(json.dumps({**at, "event": "expose", "frame": frame, **taken}), file=file)
            print(json.dumps({**at, "event": "saved", "frame": frame}), file=file)
    assert len(_frames()) == 99_999
    assert run("plan", "night.json", *RECORD).stdout.split()[6:] == ["t0", "1", "x", "1s"]
    done = run("run", "night.json", "--rehearse", "200", *RECORD)
    assert done.stdout.count(" 10 of 10\n") == 10_002, done.stdout[:1000]


run_checks()
