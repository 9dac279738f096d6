#!/usr/bin/env python3
"""Checks that the time of the built program, $PROGRAM, grows about as its input does.

Each shape makes some parts of the input grow together, so that a cost of one times another shows.
It returns the sections' bytes, the markers, and the number of hits that the report has to list.
It's timed with no option, with --notices and with --ignore-case.
"""
import re

from helpers import image_of, run

GROWTH = 16


def notices(n):
    return [b"Copyright %07d" % k for k in range(n)]


def markers_all_found(n):
    return [b" ".join(notices(n))], notices(n), n


def markers_that_start_with_others(n):
    markers = notices(n) + [b"Copy", b"Copyright"] + [notice + b" Inc" for notice in notices(n)]
    return [b" Inc ".join(notices(n)) + b" Inc"], markers, 4 * n


def markers_of_many_lengths(n):
    markers = [notice + b"." * (k % 50) for k, notice in enumerate(notices(n))]
    return [b" ".join(markers)], markers, n


def one_long_marker(n):
    marker = b"".join(b"%d " % k for k in range(n)) + b"end"
    return [marker], [marker], 1


def one_marker_found_often(n):
    return [notices(1)[0] * n], notices(n), n


def a_component_for_each_marker(n):
    return notices(n), notices(n), n


def sections_to_skip(n):
    return [part for notice in notices(n) for part in (notice, b"\xff" * 16)], notices(n), n


def hits_that_straddle(n):
    return [part for notice in notices(n) for part in (notice[:4], notice[4:])], notices(n), n


def components_with_only_fragments(n):
    return [b"GPL", b"GPL-2.0-only"] * n, [b"GPL"], 2 * n


def passages_that_are_joined_late(n):
    """Each emoji has a passage of two bytes, until the next GPL's text reaches back over it."""
    return [("😀" * 7 + "GPL").encode() * n], [b"\x9f\x98", b"GPL"], 8 * n


def seconds_for(options, sections, markers, hit_count):
    done = run(image_of(sections, first_component=0), markers, *options)
    assert done.exit_code == 0, done.stderr
    in_passages = sum(map(int, re.findall(r"  (\d+) hits?  ", done.stdout)))
    assert done.stdout.count("\n  0x") + in_passages == hit_count
    return done.seconds


too_slow = []
for shape in [
    markers_all_found,
    markers_that_start_with_others,
    markers_of_many_lengths,
    one_long_marker,
    one_marker_found_often,
    a_component_for_each_marker,
    sections_to_skip,
    hits_that_straddle,
    components_with_only_fragments,
    passages_that_are_joined_late,
]:
    for options in [], ["--notices"], ["--ignore-case"]:
        small, large = (seconds_for(options, *shape(n)) for n in (4_000, 4_000 * GROWTH))
        # A cost that grows with the square takes 256 times as long. The slack is for caches and
        # noise.
        if large > 4 * GROWTH * small + 0.5:
            too_slow.append(f"{shape.__name__} {options} went from {small:.2f} s to {large:.2f} s")

assert not too_slow, f"with {GROWTH} times the input,\n" + "\n".join(too_slow)
