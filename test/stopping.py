#!/usr/bin/env python3
"""Stops the built driver by a signal, by losing its log and by a kill."""
import os
import signal

from support.harness import Night, cases, run_checks, target


@cases(signal.SIGINT, signal.SIGTERM, signal.SIGHUP, signal.SIGQUIT)
def a_signal_to_the_drivers_group_waits_for_readout(number):
    with Night([target("a", 600, exposures=2)]) as night:
        night.arrive()
        night.expect_command("expose 1 600 a")
        night.say("EXPOSING 1\nREADOUT 1\n")
        for _ in range(2):
            os.killpg(night.driver.pid, number)  # This is what the operator's terminal does.
            night.expect_silence(0.3)
        night.say("SAVED 1\ntcs> ")
        night.expect_signal("HUP")
        assert "a 1 of 2 moving" in night.finish(128 + number)


def a_lost_log_waits_for_readout():
    with Night([target("a", 600, exposures=2)]) as night:
        night.arrive()
        night.expect_command("expose 1 600 a")
        night.await_log("exposing a")
        night.say("EXPOSING 1\nREADOUT 1\n")
        night.driver.stdout.close()
        night.driver.stdout = None
        night.tell("clouds")  # The driver finds out when it logs this.
        night.expect_silence()
        night.say("SAVED 1\ntcs> ")
        assert night.driver.wait(30) == 3


def a_killed_driver_only_hangs_up():
    with Night([target("a", 600)]) as night:
        night.arrive()
        night.driver.kill()
        night.expect_signal("HUP")


run_checks()
