#!/usr/bin/env python3
"""Changes a file while the built program, $PROGRAM, is reading it. It runs in an empty folder.

A simulated disk can read a whole file in one step, so this takes a real one, and Linux's /proc.
"""
import os
import signal
import struct
import subprocess
import time

COMMAND = [os.environ["PROGRAM"], "fw", "markers"]
SIZE = 32 << 20


def build(with_notice, size):
    """Returns an image of two components, of which only one has a notice."""
    half = size // 2
    sections = [(b"Copyright" if n == with_notice else b"").ljust(half, b"\0") for n in (1, 2)]
    return b"FWIM" + struct.pack("<8I", 1, 2, 36, half, 1, 36 + half, half, 2) + b"".join(sections)


def write(name, contents):
    with open(name, "wb") as file:
        file.write(contents)


def start():
    return subprocess.Popen(COMMAND, stdout=subprocess.PIPE, stderr=subprocess.PIPE, text=True)


def outcome_of(process):
    stdout, stderr = process.communicate()
    return process.returncode, stdout, stderr


def pause_after_reading(process, count):
    """Pauses it once it has read `count` bytes or more, unless it ends. Returns how many."""
    while True:
        os.kill(process.pid, signal.SIGSTOP)
        event = os.waitid(os.P_PID, process.pid, os.WSTOPPED | os.WEXITED | os.WNOWAIT)
        with open(f"/proc/{process.pid}/io") as file:
            read = int(file.readline().split()[1])
        if read >= count or event.si_code != os.CLD_STOPPED:
            return read
        os.kill(process.pid, signal.SIGCONT)
        time.sleep(0.0001)


def outcome_with(change):
    """Makes the change when the tool has read some of SIZE bytes, but under half of them."""
    for _ in range(200):
        process = start()
        is_in_time = pause_after_reading(process, SIZE // 32) < SIZE // 2
        if is_in_time:
            time.sleep(0.02)  # The disk's clock has to tick, or the change can't be noticed.
            change()
        os.kill(process.pid, signal.SIGCONT)
        outcome = outcome_of(process)
        if is_in_time:
            return outcome
    raise AssertionError("the tool couldn't be paused as it read")


def refusal(name):
    return 2, "", f'fw-notices: "{name}": it has changed since it was read\n'


def larger_build_copied_over():
    write("markers", b"Copyright\n")
    write("fw", build(1, SIZE))
    before = outcome_of(start())
    outcome = outcome_with(lambda: write("fw", build(2, SIZE + 4096)))
    assert outcome in [before, outcome_of(start()), refusal("fw")], outcome


larger_build_copied_over()
