"""Runs a script's checks, and the built program for them.

A Night runs the driver against a console that the check plays by hand. The driver starts relay.py
on its pseudo-terminal. The relay passes the terminal to the check, which then reads and writes it
directly, and forwards each signal that the terminal raises.
"""
import contextlib
import inspect
import json
import os
import select
import shlex
import signal
import socket
import subprocess
import sys
import tempfile

PROGRAM = os.environ["PROGRAM"]
RELAY = os.path.join(os.path.dirname(os.path.abspath(__file__)), "relay.py")
PATIENCE = 30
FAST = ("--rehearse", "100")


def cases(*arguments):
    """Has a check run once for each of these. A tuple is several arguments."""
    def mark(check):
        check.cases = [each if isinstance(each, tuple) else (each,) for each in arguments]
        return check
    return mark


def run_checks():
    """Runs each of the script's functions whose name has no leading underscore, in a new folder."""
    home = os.getcwd()
    for name, check in list(vars(sys.modules["__main__"]).items()):
        if inspect.isfunction(check) and check.__module__ == "__main__" and name[0] != "_":
            for case in getattr(check, "cases", [()]):
                print(name, f"{case!r:.80}", flush=True)
                os.chdir(tempfile.mkdtemp(dir=home))
                check(*case)


def start(*arguments, news=subprocess.PIPE, log=subprocess.PIPE, **options):
    return subprocess.Popen([PROGRAM, *arguments], stdin=news, stdout=log, **options)


def run(*arguments, news="", exit_code=0, timeout=2 * PATIENCE):
    """Runs the program to its end. `news` is the text of its input, or an open file."""
    feed = {"input": news} if isinstance(news, str) else {"stdin": news}
    done = subprocess.run([PROGRAM, *arguments], **feed, capture_output=True, text=True,
                          timeout=timeout)
    assert done.returncode == exit_code, (done.returncode, done.stdout[-2000:], done.stderr)
    return done


def seconds_in(clock):
    hours, minutes, seconds = map(int, clock.split(":"))
    return hours * 3600 + minutes * 60 + seconds


def target(name, seconds, exposures=1, until="23:00:00", **rest):
    window = {"from": "2027-01-07T19:00:00Z", "until": f"2027-01-07T{until}Z"}
    where = {"ra": 10, "dec": 20, "priority": 1}
    return {"name": name, "seconds": seconds, "exposures": exposures, **window, **where, **rest}


def write_night(targets, **rest):
    night = {"dusk": "2027-01-07T19:00:00Z", "dawn": "2027-01-08T05:00:00Z", "targets": targets}
    with open("night.json", "w") as file:
        json.dump({**night, **rest}, file)


class Night:
    def __init__(self, targets, takes_news=True, clock=("--rehearse", "1"), log=subprocess.PIPE,
                 has_news_terminal=False, **bounds):
        write_night(targets, **bounds)
        self.news_terminal = os.openpty() if has_news_terminal else ()
        news = self.news_terminal[1] if has_news_terminal else subprocess.PIPE
        with open("console", "w") as file:
            file.write(f"#!/bin/sh\nexec {shlex.join([sys.executable, RELAY])}\n")
        os.chmod("console", 0o755)
        if os.path.exists("relay.socket"):
            os.remove("relay.socket")
        with socket.socket(socket.AF_UNIX) as listener:
            listener.bind("relay.socket")
            listener.listen()
            listener.settimeout(PATIENCE)
            self.driver = start("run", "night.json", *clock, "--console", "./console", news=news,
                                log=log, stderr=subprocess.PIPE, bufsize=0, start_new_session=True)
            self.relay, _ = listener.accept()
        self.relay.settimeout(PATIENCE)
        _, [self.terminal], _, _ = socket.recv_fds(self.relay, 1, 1)
        if not takes_news:
            self.driver.stdin.close()
            self.driver.stdin = None
        self.say("tcs> ")

    def __enter__(self):
        return self

    def __exit__(self, *_):
        self.driver.kill()
        self.driver.wait()
        self.relay.close()
        for terminal in [self.terminal, *self.news_terminal]:
            os.close(terminal)

    def say(self, text):
        os.write(self.terminal, text.encode())

    def tell(self, event, **fields):
        feed = self.news_terminal[0] if self.news_terminal else self.driver.stdin.fileno()
        os.write(feed, json.dumps({"event": event, **fields}).encode() + b"\n")

    @contextlib.contextmanager
    def frozen(self):
        """The driver finds all that's sent meanwhile at once."""
        self.driver.send_signal(signal.SIGSTOP)
        os.waitpid(self.driver.pid, os.WUNTRACED)
        yield
        self.driver.send_signal(signal.SIGCONT)

    def await_log(self, text):
        while text.encode() not in (line := self.driver.stdout.readline()):
            assert line, f"no {text}"

    def expect_command(self, expected):
        assert select.select([self.terminal], [], [], PATIENCE)[0], f"no {expected}"
        typed = os.read(self.terminal, 4096).decode()
        assert typed == expected + "\n", (typed, expected)

    def arrive(self, command="slew 10 20"):
        self.expect_command(command)
        self.say("SLEWING\nTRACKING\ntcs> ")

    def expect_signal(self, name):
        got = self.relay.recv(3).decode()
        assert got == name, (got, name)

    def expect_silence(self, seconds=0.5):
        """The console gets no signal and no command for a while."""
        assert not select.select([self.relay, self.terminal], [], [], seconds)[0]

    def finish(self, exit_code):
        """Returns the words of the driver's output and errors, with single spaces between."""
        output, errors = self.driver.communicate(timeout=PATIENCE)
        assert self.driver.returncode == exit_code, (self.driver.returncode, output, errors)
        return " ".join((output + errors).decode().split())
