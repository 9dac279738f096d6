"""What the Python scripts share. It has no #! line, so that it isn't run as one of them."""
import os
import resource
import struct
import subprocess
from collections import namedtuple

PROGRAM = os.environ["PROGRAM"]

# The seconds are the processor's, so other scripts that run at the same time add little to them.
Run = namedtuple("Run", "exit_code stdout stderr seconds")


def header(entries):
    """Returns a header, and a table that has exactly these (offset, length, component) entries."""
    table = b"".join(struct.pack("<III", *entry) for entry in entries)
    return b"FWIM" + struct.pack("<II", 1, len(entries)) + table


def image_of(sections, first_component):
    """Returns an image of these sections, with no padding. Each is the next component's."""
    entries, offset = [], 12 + 12 * len(sections)
    for component, section in enumerate(sections, first_component):
        entries.append((offset, len(section), component))
        offset += len(section)
    return b"".join([header(entries), *sections])


def write(name, contents):
    with open(name, "wb") as file:
        file.write(contents)


def cpu_seconds():
    usage = resource.getrusage(resource.RUSAGE_CHILDREN)
    return usage.ru_utime + usage.ru_stime


def run_on_file(name, markers, *options):
    """Runs the program on the image in this file, and then removes the file."""
    write("markers", b"\n".join(markers))
    command = [PROGRAM, *options, name, "markers"]
    before = cpu_seconds()
    done = subprocess.run(command, capture_output=True, encoding="utf-8")
    seconds = cpu_seconds() - before
    os.remove(name)
    return Run(done.returncode, done.stdout, done.stderr, seconds)


def run(image, markers, *options):
    write("image", image)
    return run_on_file("image", markers, *options)
