#!/usr/bin/env python3
"""Changes a file while the built program, $PROGRAM, is reading it. It runs in an empty folder.

A simulated disk can read a whole file in one step, so this takes a real one, and Linux's /proc.
"""
import itertools
import os
import signal
import subprocess
import time

from helpers import PROGRAM, image_of, write

COMMAND = [PROGRAM, "fw", "markers"]
SIZE = 32 << 20


def build(with_notice, size):
    """Returns an image of two components, of which only one has a notice."""
    half = size // 2
    sections = [(b"Copyright" if n == with_notice else b"").ljust(half, b"\0") for n in (1, 2)]
    return image_of(sections, first_component=1)


def marker_list(number, size):
    """Returns a list of two markers, with a long blank line between them."""
    return b"first %d\n%s\nlast %d\n" % (number, b" " * size, number)


def start():
    return subprocess.Popen(COMMAND, stdout=subprocess.PIPE, stderr=subprocess.PIPE, text=True)


def outcome_of(process):
    stdout, stderr = process.communicate()
    return process.returncode, stdout, stderr


def pause_after_reading(process, count):
    """Pauses it once it has read at least `count` bytes. Returns how many, or SIZE if it ends."""
    while True:
        os.kill(process.pid, signal.SIGSTOP)
        event = os.waitid(os.P_PID, process.pid, os.WSTOPPED | os.WEXITED | os.WNOWAIT)
        if event.si_code != os.CLD_STOPPED:
            return SIZE
        with open(f"/proc/{process.pid}/io") as file:
            read = int(file.readline().split()[1])
        if read >= count:
            return read
        os.kill(process.pid, signal.SIGCONT)
        time.sleep(0.0001)


def outcome_with(change):
    """Makes the change when the tool has read some of SIZE bytes, but under half of them."""
    for _ in range(200):
        process = start()
        is_in_time = pause_after_reading(process, SIZE // 32) < SIZE // 2
        if is_in_time:
            time.sleep(0.02)  # The disk's clock has to tick, or the change can't be noticed.
            change()
        os.kill(process.pid, signal.SIGCONT)
        outcome = outcome_of(process)
        if is_in_time:
            return outcome
    raise AssertionError("the tool couldn't be paused as it read")


def refusal(name):
    return 2, "", f'fw-notices: "{name}": it has changed since it was read\n'


def write_in_place(name, contents):
    """As `dd conv=notrunc` does."""
    with open(name, "r+b") as file:
        file.write(contents)


def copy_with_same_time(name, contents):
    """As `cp -p` does, for builds that are reproducible down to their times."""
    old = os.stat(name)
    write(name, contents)
    os.utime(name, ns=(old.st_atime_ns, old.st_mtime_ns))


def rename_over(name, contents):
    write("new", contents)
    os.rename("new", name)


def make_private(name, _contents):
    os.chmod(name, 0o600)


def set_up(name):
    """Writes both files, with SIZE bytes in this one. Returns what makes versions of it."""
    if name == "fw":
        write("markers", b"Copyright\n")
        version = build
    else:
        write("fw", image_of([b"first 1, last 1, first 2, last 2"], first_component=7))
        version = marker_list
    write(name, version(1, SIZE))
    return version


def mixed_reports():
    """However either file is overwritten, the report is of one version, or there's none."""
    writers = [write, write_in_place, copy_with_same_time]
    sizes = [SIZE // 64, SIZE - 4096, SIZE, SIZE + 4096]
    for name, writer, size in itertools.product(["fw", "markers"], writers, sizes):
        contents = set_up(name)(2, size)
        before = outcome_of(start())
        outcome = outcome_with(lambda: writer(name, contents))
        if outcome not in [before, outcome_of(start()), refusal(name)]:
            yield f"{writer.__name__} of {name} by {size - SIZE:+} bytes: {outcome}"


def lost_reports():
    """A change that overwrites no bytes still gets a report, so it's safe to replace by `mv`."""
    for name, change in itertools.product(["fw", "markers"], [rename_over, make_private]):
        contents = set_up(name)(2, SIZE + 4096)
        before = outcome_of(start())
        outcome = outcome_with(lambda: change(name, contents))
        if outcome[0] != 0 or outcome not in [before, outcome_of(start())]:
            yield f"{change.__name__} of {name}: {outcome}"


failures = [*mixed_reports(), *lost_reports()]
assert not failures, "\n".join(failures)
