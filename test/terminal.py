#!/usr/bin/env python3
"""Tries the built driver on a real pseudo-terminal."""
import datetime
import os
import select
import signal
import subprocess
import termios
import time

from support.harness import FAST, Night, cases, run, run_checks, seconds_in, target, write_night


def only_confirmed_exposures_count():
    with Night([target("M 42", 60, exposures=2)], takes_news=False) as night:
        night.arrive()
        night.expect_command("expose 1 60 M 42")
        night.say("EXPOSING 1\nREADOUT 1\nSAVED 1\nSAVED 1\ntcs> ")
        night.expect_command("expose 2 60 M 42")
        night.say("EXPOSING 2\nREADOUT 2\nLOST 2 disk \x1b[31mfull\ntcs> ")
        night.arrive()
        night.expect_command("expose 3 60 M 42")
        night.say("EXPOSING 3\nREADOUT 3\nSAVED 3\n")
        night.expect_silence()
        night.say("tcs> ")
        night.expect_signal("HUP")
        output = night.finish(0)
        assert "M 42 2 of 2 moving" in output and "\x1b" not in output, output


def the_last_words_of_a_console_that_exits_count():
    with Night([target("a", 60, exposures=2)]) as night:
        night.arrive()
        night.expect_command("expose 1 60 a")
        night.say("EXPOSING 1\nREADOUT 1\nSAVED 1\n")
        night.relay.send(b".")
        output = night.finish(1)
        assert "a 1 of 2 moving" in output and "the console failed" in output, output
        assert output.endswith("after saying: SAVED 1"), output


@cases((False, ""), (True, ""), (False, "busy, try again"), (True, "busy, try again"))
def a_refused_command_is_tried_again(is_slew, remark):
    refusal = f"{remark}\ntcs> " if remark else "tcs> "
    logged = f"it gave no answer, after saying: {remark}" if remark else "it gave no answer"
    with Night([target("a", 300, exposures=3)], takes_news=False, clock=FAST) as night:
        night.expect_command("slew 10 20")
        if not is_slew:
            night.say("SLEWING\ndome is open\nTRACKING\ntcs> ")
            night.expect_command("expose 1 300 a")
        refused_at = time.monotonic()
        night.say(refusal)
        night.arrive()
        assert time.monotonic() - refused_at >= 1  # That's the least wait in a rehearsal.
        for frame in [1, 2, 3] if is_slew else [2, 3, 4]:
            night.expect_command(f"expose {frame} 300 a")
            night.say(f"EXPOSING {frame}\nREADOUT {frame}\nSAVED {frame}\ntcs> ")
        output = night.finish(0)
        what = "the move to" if is_slew else "an exposure of"
        assert f"the console didn't confirm {what} a: {logged} 19:" in output, output
        assert "a 3 of 3 moving" in output, output


def an_answer_that_came_while_the_driver_was_suspended_is_in_time():
    with Night([target("a", 3000)], takes_news=False, clock=("--rehearse", "20")) as night:
        night.arrive()
        night.expect_command("expose 1 3000 a")
        night.say("tcs> ")
        night.expect_silence(0.1)
        with night.frozen():
            night.say("guiding\n" * 1000 + "EXPOSING 1\n")  # That's more than one read takes.
            night.expect_silence(3.5)  # The minute takes 3 s.
        night.expect_silence()
        night.say("READOUT 1\nSAVED 1\ntcs> ")
        assert "a 1 of 1 moving" in night.finish(0)


def an_urgent_request_presses_the_key():
    with Night([target("a", 600)]) as night:
        night.arrive()
        night.expect_command("expose 1 600 a")
        night.say("EXPOSING 1\n")
        night.tell("urgent", **target("burst", 5, ra=11))
        night.expect_signal("INT")
        night.say("ABORTED 1\ntcs> ")
        night.arrive("slew 11 20")
        night.expect_command("expose 2 5 burst")
        night.say("EXPOSING 2\nREADOUT 2\nSAVED 2\ntcs> ")
        night.arrive()
        night.expect_command("expose 3 600 a")
        night.say("EXPOSING 3\nREADOUT 3\nSAVED 3\ntcs> ")
        output = night.finish(0)
        assert "a 1 of 1 burst 1 of 1" in output, output


@cases(("READOUT 1\n", ""), ("READ", "OUT 1\n"), ("guiding\n" * 800 + "READOUT 1\n", ""))
def news_that_comes_with_a_readout_presses_nothing(first_piece, second_piece):
    with Night([target("a", 600)]) as night:
        night.arrive()
        night.expect_command("expose 1 600 a")
        night.say("EXPOSING 1\n")
        night.expect_silence(0.1)
        with night.frozen():
            night.tell("clouds")
            night.say(first_piece)
        night.expect_silence()
        night.say(second_piece + "SAVED 1\n")
        night.expect_silence()
        night.say("tcs> ")
        assert "a 1 of 1 moving" in night.finish(0)


def the_key_follows_once_a_line_turns_out_harmless():
    with Night([target("a", 600)]) as night:
        night.arrive()
        night.expect_command("expose 1 600 a")
        night.say("EXPOSING 1\nREAD")
        night.tell("clouds")
        night.expect_silence()
        night.say("Y for guiding\n")
        night.expect_signal("INT")


def the_log_says_once_that_a_progress_meter_holds_the_key_back():
    with Night([target("a", 1200)]) as night:
        night.arrive()
        night.expect_command("expose 1 1200 a")
        night.say("EXPOSING 1\n\r900 s left")
        night.tell("urgent", **target("burst", 60, priority=9, until="19:11:40"))
        night.await_log("urgent request for burst")
        assert select.select([night.driver.stdout], [], [], 5)[0], "the log gives no reason"
        night.await_log("can't interrupt a yet: the console is printing")
        for left in [899, 898, 897]:
            night.say(f"\r{left} s left")
            night.expect_silence()
        night.relay.send(b".")
        assert "can't interrupt" not in night.finish(1)


def a_status_line_does_not_hold_the_key_back():
    with Night([target("a", 600)]) as night:
        night.arrive()
        night.expect_command("expose 1 600 a")
        night.say("EXPOSING 1\nTRACKING 10 20\n")
        night.tell("clouds")
        night.expect_signal("INT")


def clouds_that_come_with_the_prompt_start_nothing():
    with Night([target("a", 600)]) as night:
        night.expect_command("slew 10 20")
        with night.frozen():
            night.say("SLEWING\nTRACKING\ntcs> ")
            night.tell("clouds")
        night.expect_silence()
        night.tell("clear")
        night.expect_command("expose 1 600 a")


def clouds_that_come_after_a_prompt_during_a_delay_start_nothing():
    with Night([target("a", 600, exposures=2)]) as night:
        night.arrive()
        night.expect_command("expose 1 600 a")
        night.await_log("exposing a")
        with night.frozen():
            night.say("EXPOSING 1\nREADOUT 1\nSAVED 1\ntcs> ")
            night.expect_silence()
            night.tell("clouds")
            night.expect_silence(1.5)
        night.expect_silence()
        night.tell("clear")
        night.expect_command("expose 2 600 a")


def clouds_that_come_while_the_driver_is_suspended_start_nothing():
    # The move of 101 s is due to start 2 s after dusk.
    with Night([{**target("a", 600), "from": "2027-01-07T19:01:43Z"}]) as night:
        night.await_log("plan: 1 exposure")
        with night.frozen():
            night.expect_silence(2.2)
            night.tell("clouds")
        night.expect_silence()
        night.tell("clear")
        night.expect_command("slew 10 20")


@cases(("clouds", {}), ("cancel", {"name": "a"}))
def news_that_waits_on_a_terminal_starts_nothing(event, fields):
    with Night([target("a", 600)], has_news_terminal=True) as night:
        night.expect_command("slew 10 20")
        with night.frozen():
            night.say("SLEWING\nTRACKING\ntcs> ")
            for _ in range(3):
                night.tell("clear")  # A read of a terminal takes one line.
            night.tell(event, **fields)
            night.expect_silence(0.1)
        night.expect_silence()


def clouds_that_cleared_on_a_terminal_during_a_delay_press_nothing():
    with Night([target("a", 600)], has_news_terminal=True) as night:
        night.arrive()
        night.expect_command("expose 1 600 a")
        night.say("EXPOSING 1\n")
        night.expect_silence(0.1)
        with night.frozen():
            night.tell("clouds")
            night.tell("clear")
            night.expect_silence(0.1)
        night.await_log("the sky is clear")
        night.expect_silence()


@cases(signal.SIGINT, signal.SIGTERM, signal.SIGHUP, signal.SIGQUIT)
def a_signal_to_the_drivers_group_waits_for_readout(number):
    with Night([target("a", 600, exposures=2)]) as night:
        night.arrive()
        night.expect_command("expose 1 600 a")
        night.say("EXPOSING 1\nREADOUT 1\n")
        for _ in range(2):
            os.killpg(night.driver.pid, number)  # This is what the operator's terminal does.
            night.expect_silence(0.3)
        night.say("SAVED 1\ntcs> ")
        night.expect_signal("HUP")
        assert "a 1 of 2 moving" in night.finish(128 + number)


def a_lost_log_waits_for_readout():
    with Night([target("a", 600, exposures=2)]) as night:
        night.arrive()
        night.expect_command("expose 1 600 a")
        night.await_log("exposing a")
        night.say("EXPOSING 1\nREADOUT 1\n")
        night.driver.stdout.close()
        night.driver.stdout = None
        night.tell("clouds")  # The driver finds out when it logs this.
        night.expect_silence()
        night.say("SAVED 1\ntcs> ")
        assert night.driver.wait(30) == 3


def a_killed_driver_only_hangs_up():
    with Night([target("a", 600)]) as night:
        night.arrive()
        night.driver.kill()
        night.expect_signal("HUP")


def the_terminal_neither_echoes_nor_drops_output_at_the_key():
    with Night([target("a", 600)]) as night:
        local_modes = termios.tcgetattr(night.terminal)[3]
        assert local_modes & (termios.ECHO | termios.NOFLSH) == termios.NOFLSH


def a_real_night_goes_by_the_real_clock():
    now = datetime.datetime.now(datetime.timezone.utc)

    def at(minutes):
        return (now + datetime.timedelta(minutes=minutes)).strftime("%Y-%m-%dT%H:%M:%SZ")

    setting = {**target("setting", 600, ra=11, priority=9), "from": at(-120), "until": at(10)}
    risen = {**target("risen", 600), "from": at(-1), "until": at(20)}
    with Night([setting, risen], takes_news=False, clock=(), dusk=at(-120), dawn=at(120)) as night:
        night.arrive()
        night.expect_command("expose 1 600 risen")
        night.say("EXPOSING 1\nREADOUT 1\nSAVED 1\ntcs> ")
        output = night.finish(0)
        assert "setting 0 of 1 risen 1 of 1" in output and "total 0:00:" in output, output


def _rehearse_with_news(news):
    write_night([target("a", 60, exposures=2, until="19:20:00")], dawn="2027-01-07T19:20:00Z")
    return run("run", "night.json", "--rehearse", "200", news=news).stdout


def a_long_file_of_news_is_read_before_anything_starts():
    with open("news", "w") as file:
        file.write('{"event": "clear"}\n' * 500_000 + '{"event": "clouds"}\n')
    with open("news") as file:
        output = _rehearse_with_news(file)
    assert "clouds have come" in output and "moving to" not in output, output


def endless_news_does_not_hold_up_the_night():
    with subprocess.Popen(["yes", '{"event": "clear"}'], stdout=subprocess.PIPE) as feed:
        output = _rehearse_with_news(feed.stdout)
    assert "confirmed a, 2 of 2" in output, output


def the_stand_in_is_driven_through_a_night():
    write_night([target("a", 60, exposures=2), target("b", 30, ra=30)],
                telescope={"settle_seconds": 50, "readout_seconds": 100})
    done = run("run", "night.json", "--rehearse", "200")
    assert "a 2 of 2 b 1 of 1" in " ".join(done.stdout.split()), done.stdout

    # Two slews, three exposures and their readouts can't take less on that telescope.
    assert seconds_in(done.stdout.split()[-1]) >= 2 * 50 + 45 + 150 + 3 * 100, done.stdout


run_checks()
