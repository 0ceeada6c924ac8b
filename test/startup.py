#!/usr/bin/env python3
"""Checks what the built server says, and how it exits, when it's started badly."""
import signal
import subprocess

from coap import LISTEN, running_server, start_server

KEYS = "red:0123456789abcdef"


def check_refusal(keys, arguments, exit_code, reason):
    server = start_server(keys, arguments, stderr=subprocess.PIPE)
    try:
        output, errors = server.communicate(timeout=20)
    finally:
        server.kill()
    assert server.returncode == exit_code and reason in errors, (server.returncode, errors)
    assert b"listening" not in output


def check_short_key():
    server = start_server("red:abc", LISTEN, stderr=subprocess.PIPE)
    try:
        assert server.stdout.readline().startswith(b"listening on")
        server.send_signal(signal.SIGTERM)
        _, errors = server.communicate(timeout=20)
    finally:
        server.kill()
    assert server.returncode == 0 and b"MACHINE_KEYS" in errors, (server.returncode, errors)


check_refusal(None, LISTEN, 2, b"MACHINE_KEYS")
check_refusal(KEYS, [], 2, b"--listen")
with running_server():
    check_refusal(KEYS, LISTEN, 1, b"in use")
check_short_key()
