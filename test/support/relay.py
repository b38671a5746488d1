"""Stands on the console's terminal for a test. See harness.py."""
import os
import signal
import socket

test = socket.socket(socket.AF_UNIX)


def hang_up(*_):
    test.send(b"HUP")
    os._exit(0)


signal.signal(signal.SIGINT, lambda *_: test.send(b"INT"))
signal.signal(signal.SIGHUP, hang_up)
test.connect("relay.socket")
socket.send_fds(test, [b"."], [0])
test.recv(1)  # The test sends a byte to make the console exit.
