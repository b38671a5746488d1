#!/usr/bin/env python3
"""Tries when the built driver presses the interrupt key, and when it holds that back."""
import select
import termios

from support.harness import Night, cases, run_checks, target


def an_urgent_request_presses_the_key():
    with Night([target("a", 600)]) as night:
        night.arrive()
        night.expect_command("expose 1 600 a")
        night.say("EXPOSING 1\n")
        night.tell("urgent", **target("burst", 5, ra=11))
        night.expect_signal("INT")
        night.say("ABORTED 1\ntcs> ")
        night.arrive("slew 11 20")
        night.expect_command("expose 2 5 burst")
        night.say("EXPOSING 2\nREADOUT 2\nSAVED 2\ntcs> ")
        night.arrive()
        night.expect_command("expose 3 600 a")
        night.say("EXPOSING 3\nREADOUT 3\nSAVED 3\ntcs> ")
        output = night.finish(0)
        assert "a 1 of 1 burst 1 of 1" in output, output


@cases(("READOUT 1\n", ""), ("READ", "OUT 1\n"), ("guiding\n" * 800 + "READOUT 1\n", ""))
def news_that_comes_with_a_readout_presses_nothing(first_piece, second_piece):
    with Night([target("a", 600)]) as night:
        night.arrive()
        night.expect_command("expose 1 600 a")
        night.say("EXPOSING 1\n")
        night.expect_silence(0.1)
        with night.frozen():
            night.tell("clouds")
            night.say(first_piece)
        night.expect_silence()
        night.say(second_piece + "SAVED 1\n")
        night.expect_silence()
        night.say("tcs> ")
        assert "a 1 of 1 moving" in night.finish(0)


def the_key_follows_once_a_line_turns_out_harmless():
    with Night([target("a", 600)]) as night:
        night.arrive()
        night.expect_command("expose 1 600 a")
        night.say("EXPOSING 1\nREAD")
        night.tell("clouds")
        night.expect_silence()
        night.say("Y for guiding\n")
        night.expect_signal("INT")


def the_log_says_once_that_a_progress_meter_holds_the_key_back():
    with Night([target("a", 1200)]) as night:
        night.arrive()
        night.expect_command("expose 1 1200 a")
        night.say("EXPOSING 1\n\r900 s left")
        night.tell("urgent", **target("burst", 60, priority=9, until="19:11:40"))
        night.await_log("urgent request for burst")
        assert select.select([night.driver.stdout], [], [], 5)[0], "the log gives no reason"
        night.await_log("can't interrupt a yet: the console is printing")
        for left in [899, 898, 897]:
            night.say(f"\r{left} s left")
            night.expect_silence()
        night.relay.send(b".")
        assert "can't interrupt" not in night.finish(1)


def a_status_line_does_not_hold_the_key_back():
    with Night([target("a", 600)]) as night:
        night.arrive()
        night.expect_command("expose 1 600 a")
        night.say("EXPOSING 1\nTRACKING 10 20\n")
        night.tell("clouds")
        night.expect_signal("INT")


def a_late_shutter_is_timed_from_when_it_opened():
    with Night([target("a", 30)], clock=("--rehearse", "10")) as night:
        night.arrive()
        night.expect_command("expose 1 30 a")
        night.expect_silence(4)
        night.say("EXPOSING 1\n")
        night.tell("clouds")
        night.expect_signal("INT")


def a_shutter_that_opened_during_a_suspension_may_be_about_to_close():
    with Night([target("a", 30)], clock=("--rehearse", "10")) as night:
        night.arrive()
        night.expect_command("expose 1 30 a")
        with night.frozen():
            night.say("EXPOSING 1\n")
            night.tell("cancel", name="a")
            night.expect_silence(2.9)
        night.await_log("finishing a: readout is too close, or has begun")
        night.expect_silence()


def the_terminal_neither_echoes_nor_drops_output_at_the_key():
    with Night([target("a", 600)]) as night:
        local_modes = termios.tcgetattr(night.terminal)[3]
        assert local_modes & (termios.ECHO | termios.NOFLSH) == termios.NOFLSH


run_checks()
