#!/usr/bin/env python3
"""Pauses the built driver's log, on a real terminal and on a real pipe."""
import contextlib
import os
import select
import signal
import subprocess

from support.harness import PATIENCE, Night, cases, run_checks, target


class Log:
    def __init__(self, is_terminal):
        self.is_terminal = is_terminal
        self.reader, self.writer = os.openpty() if is_terminal else os.pipe()
        self.text = ""

    def pause(self):
        """Returns once nothing more can be written."""
        if self.is_terminal:
            os.write(self.reader, b"\x13")  # Ctrl-S
        filler = os.open(f"/proc/self/fd/{self.writer}", os.O_WRONLY | os.O_NONBLOCK | os.O_NOCTTY)
        with contextlib.suppress(BlockingIOError):
            while True:
                os.write(filler, b"\n")
        os.close(filler)

    def read_until(self, text):
        """Takes up reading, and returns the events that were logged so far."""
        if self.is_terminal:
            os.write(self.reader, b"\x11")  # Ctrl-Q
        while text not in " ".join(self.text.split()):
            assert select.select([self.reader], [], [], PATIENCE)[0], f"no {text} in {self.text}"
            self.text += os.read(self.reader, 1 << 16).decode()
        return [line[10:] for line in self.text.splitlines() if line.startswith("19:")]


@cases(True, False)
def an_urgent_request_is_served(is_terminal):
    log = Log(is_terminal)
    with Night([target("a", 1200)], log=log.writer) as night:
        night.arrive()
        night.expect_command("expose 1 1200 a")
        night.say("EXPOSING 1\n")
        log.read_until("exposing a")
        log.pause()
        night.tell("urgent", **target("burst", 60, ra=11, priority=9, until="19:11:40"))
        night.expect_signal("INT")
        night.say("ABORTED 1\ntcs> ")
        night.arrive("slew 11 20")
        night.expect_command("expose 2 60 burst")
        night.say("EXPOSING 2\nREADOUT 2\nSAVED 2\ntcs> ")
        night.arrive()
        night.expect_command("expose 3 1200 a")
        night.say("EXPOSING 3\n")

        # The reader is back in the middle of an exposure, when nothing else is happening.
        log.read_until("confirmed burst, 1 of 1")
        night.say("READOUT 3\nSAVED 3\ntcs> ")
        night.driver.stdin.close()
        events = log.read_until("a 1 of 1 burst 1 of 1")
        assert [event.split()[0] for event in events] == [
            "plan:", "moving", "exposing", "urgent", "interrupting", "aborted", "plan:", "moving",
            "exposing", "confirmed", "moving", "exposing", "confirmed", "plan:"], events
        assert night.driver.wait(PATIENCE) == 0


@cases(True, False)
def a_stop_hangs_up_and_then_waits_for_the_reader(is_terminal):
    log = Log(is_terminal)
    log.pause()
    with Night([target("a", 1200)], log=log.writer) as night:
        night.arrive()
        night.expect_command("expose 1 1200 a")
        night.say("EXPOSING 1\n")
        night.driver.terminate()
        night.expect_signal("INT")
        night.say("ABORTED 1\ntcs> ")
        night.expect_signal("HUP")
        with contextlib.suppress(subprocess.TimeoutExpired):
            night.driver.wait(3)  # The runtime gives other output 2 s at an exit.
        assert night.driver.returncode is None
        events = log.read_until("total")
        assert len(events) == 6 and events[-1] == "aborted an exposure of a", events
        assert night.driver.wait(PATIENCE) == 128 + signal.SIGTERM


@cases(True, False)
def a_reader_that_leaves_during_a_pause_stops_the_night(is_terminal):
    log = Log(is_terminal)
    log.pause()
    with Night([target("a", 1200, exposures=2)], log=log.writer) as night:
        night.arrive()
        night.expect_command("expose 1 1200 a")
        night.say("EXPOSING 1\nREADOUT 1\n")
        os.close(log.reader)
        night.expect_silence()
        night.say("SAVED 1\ntcs> ")
        night.expect_signal("HUP")
        assert night.driver.wait(PATIENCE) == 3


run_checks()
