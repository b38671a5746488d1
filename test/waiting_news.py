#!/usr/bin/env python3
"""Tries the built driver on news that piles up, on a pipe, on a terminal and in a file."""
import subprocess

from support.harness import Night, cases, run, run_checks, target, write_night


def clouds_that_come_with_the_prompt_start_nothing():
    with Night([target("a", 600)]) as night:
        night.expect_command("slew 10 20")
        with night.frozen():
            night.say("SLEWING\nTRACKING\ntcs> ")
            night.tell("clouds")
        night.expect_silence()
        night.tell("clear")
        night.expect_command("expose 1 600 a")


def clouds_that_come_after_a_prompt_during_a_delay_start_nothing():
    with Night([target("a", 600, exposures=2)]) as night:
        night.arrive()
        night.expect_command("expose 1 600 a")
        night.await_log("exposing a")
        with night.frozen():
            night.say("EXPOSING 1\nREADOUT 1\nSAVED 1\ntcs> ")
            night.expect_silence()
            night.tell("clouds")
            night.expect_silence(1.5)
        night.expect_silence()
        night.tell("clear")
        night.expect_command("expose 2 600 a")


def clouds_that_come_while_the_driver_is_suspended_start_nothing():
    # The move of 101 s is due to start 2 s after dusk.
    with Night([{**target("a", 600), "from": "2027-01-07T19:01:43Z"}]) as night:
        night.await_log("plan: 1 exposure")
        with night.frozen():
            night.expect_silence(2.2)
            night.tell("clouds")
        night.expect_silence()
        night.tell("clear")
        night.expect_command("slew 10 20")


@cases(("clouds", {}), ("cancel", {"name": "a"}))
def news_that_waits_on_a_terminal_starts_nothing(event, fields):
    with Night([target("a", 600)], has_news_terminal=True) as night:
        night.expect_command("slew 10 20")
        with night.frozen():
            night.say("SLEWING\nTRACKING\ntcs> ")
            for _ in range(3):
                night.tell("clear")  # A read of a terminal takes one line.
            night.tell(event, **fields)
            night.expect_silence(0.1)
        night.expect_silence()


def clouds_that_cleared_on_a_terminal_during_a_delay_press_nothing():
    with Night([target("a", 600)], has_news_terminal=True) as night:
        night.arrive()
        night.expect_command("expose 1 600 a")
        night.say("EXPOSING 1\n")
        night.expect_silence(0.1)
        with night.frozen():
            night.tell("clouds")
            night.tell("clear")
            night.expect_silence(0.1)
        night.await_log("the sky is clear")
        night.expect_silence()


def _rehearse_with_news(news):
    write_night([target("a", 60, exposures=2, until="19:20:00")], dawn="2027-01-07T19:20:00Z")
    return run("run", "night.json", "--rehearse", "200", news=news).stdout


def a_long_file_of_news_is_read_before_anything_starts():
    with open("news", "w") as file:
        file.write('{"event": "clear"}\n' * 500_000 + '{"event": "clouds"}\n')
    with open("news") as file:
        output = _rehearse_with_news(file)
    assert "clouds have come" in output and "moving to" not in output, output


def endless_news_does_not_hold_up_the_night():
    with subprocess.Popen(["yes", '{"event": "clear"}'], stdout=subprocess.PIPE) as feed:
        output = _rehearse_with_news(feed.stdout)
    assert "confirmed a, 2 of 2" in output, output


run_checks()
