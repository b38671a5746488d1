#!/usr/bin/env python3
"""Tries the built driver on a console's answers and refusals, on a real pseudo-terminal."""
import time

from support.harness import FAST, Night, cases, run_checks, target


def only_confirmed_exposures_count():
    with Night([target("M 42", 60, exposures=2)], takes_news=False) as night:
        night.arrive()
        night.expect_command("expose 1 60 M 42")
        night.say("EXPOSING 1\nREADOUT 1\nSAVED 1\nSAVED 1\ntcs> ")
        night.expect_command("expose 2 60 M 42")
        night.say("EXPOSING 2\nREADOUT 2\nLOST 2 disk \x1b[31mfull\ntcs> ")
        night.arrive()
        night.expect_command("expose 3 60 M 42")
        night.say("EXPOSING 3\nREADOUT 3\nSAVED 3\n")
        night.expect_silence()
        night.say("tcs> ")
        night.expect_signal("HUP")
        output = night.finish(0)
        assert "M 42 2 of 2 moving" in output and "\x1b" not in output, output


def the_last_words_of_a_console_that_exits_count():
    with Night([target("a", 60, exposures=2)]) as night:
        night.arrive()
        night.expect_command("expose 1 60 a")
        night.say("EXPOSING 1\nREADOUT 1\nSAVED 1\n")
        night.relay.send(b".")
        output = night.finish(1)
        assert "a 1 of 2 moving" in output and "the console failed" in output, output
        assert output.endswith("after saying: SAVED 1"), output


@cases((False, ""), (True, ""), (False, "busy, try again"), (True, "busy, try again"))
def a_refused_command_is_tried_again(is_slew, remark):
    refusal = f"{remark}\ntcs> " if remark else "tcs> "
    logged = f"it gave no answer, after saying: {remark}" if remark else "it gave no answer"
    with Night([target("a", 300, exposures=3)], takes_news=False, clock=FAST) as night:
        night.expect_command("slew 10 20")
        if not is_slew:
            night.say("SLEWING\ndome is open\nTRACKING\ntcs> ")
            night.expect_command("expose 1 300 a")
        refused_at = time.monotonic()
        night.say(refusal)
        night.arrive()
        assert time.monotonic() - refused_at >= 1  # That's the least wait in a rehearsal.
        for frame in [1, 2, 3] if is_slew else [2, 3, 4]:
            night.expect_command(f"expose {frame} 300 a")
            night.say(f"EXPOSING {frame}\nREADOUT {frame}\nSAVED {frame}\ntcs> ")
        output = night.finish(0)
        what = "the move to" if is_slew else "an exposure of"
        assert f"the console didn't confirm {what} a: {logged} 19:" in output, output
        assert "a 3 of 3 moving" in output, output


def an_answer_that_came_while_the_driver_was_suspended_is_in_time():
    with Night([target("a", 3000)], takes_news=False, clock=("--rehearse", "20")) as night:
        night.arrive()
        night.expect_command("expose 1 3000 a")
        night.say("tcs> ")
        night.expect_silence(0.1)
        with night.frozen():
            night.say("guiding\n" * 1000 + "EXPOSING 1\n")  # That's more than one read takes.
            night.expect_silence(3.5)  # The minute takes 3 s.
        night.expect_silence()
        night.say("READOUT 1\nSAVED 1\ntcs> ")
        assert "a 1 of 1 moving" in night.finish(0)


run_checks()
