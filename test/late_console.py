#!/usr/bin/env python3
"""Tries the built driver on a console that's late, or that only seems to be."""
import contextlib
import signal
import subprocess
import threading

from support.harness import FAST, Night, cases, run_checks, target


@contextlib.contextmanager
def _frozen_past_an_answer(night, status_lines):
    """The console answers at once, and the driver misses the five seconds that it would allow."""
    night.arrive()
    night.expect_command("expose 1 10 a")
    night.say("EXPOSING 1\n")
    night.await_log("exposing a")
    answer = "guider ok, sample 1\n" * status_lines + "READOUT 1\nSAVED 1\ntcs> "
    console = threading.Thread(target=night.say, args=[answer], daemon=True)
    with night.frozen():
        console.start()  # It waits for the driver if its terminal fills up.
        night.expect_silence(6)
        yield


@cases(300, 10_000)
def a_stop_after_a_suspension_keeps_the_saved_exposure(status_lines):
    with Night([target("a", 10, exposures=2)], clock=FAST) as night:
        with _frozen_past_an_answer(night, status_lines):
            night.driver.terminate()
        output = night.finish(128 + signal.SIGTERM)
        assert "a 1 of 2 moving" in output and "exposing a" not in output, output


def a_console_that_answered_during_a_suspension_is_not_late():
    with Night([target("a", 10)], takes_news=False, clock=FAST) as night:
        with _frozen_past_an_answer(night, 300):
            pass
        output = night.finish(0)
        assert "a 1 of 1 moving" in output and "late" not in output, output


@cases(False, True)
def a_console_that_prints_without_end_is_left(is_stopped):
    dawn = "2027-01-08T19:00:00Z" if is_stopped else "2027-01-07T19:10:00Z"
    with Night([target("a", 10)], clock=FAST, dawn=dawn) as night:
        night.arrive()
        night.expect_command("expose 1 10 a")
        night.say("EXPOSING 1\nREADOUT 1\n")
        with subprocess.Popen(["yes", "READOUT 1 timed out, retrying"], stdout=night.terminal,
                              stderr=subprocess.DEVNULL) as console:
            if is_stopped:
                night.driver.terminate()
            try:
                output = night.finish(1)
            finally:
                console.kill()
        assert "a 0 of 1 moving" in output and output.endswith("it stopped answering"), output


run_checks()
