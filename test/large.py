#!/usr/bin/env python3
"""Runs the built program, $PROGRAM, on large images. It runs in an empty folder."""
import random
from collections import Counter

from helpers import header, image_of, run, run_on_file


def with_one_section(body):
    """Returns an image whose only section is component 7's, and starts at 0x18."""
    return image_of([body], first_component=7)


def blocks(done):
    """Returns the lines under each of the report's headings."""
    assert done.exit_code == 0, done.stderr
    return [[line.strip() for line in block.splitlines()[1:]] for block in done.stdout.split("\n\n")]


def in_any_case(text, rng):
    return b"".join(rng.choice([bytes.lower, bytes.upper])(bytes([byte])) for byte in text)


def many_sections_and_markers(ignore_case):
    """100,000 sections of 1 KiB, a third of them erased, and 1,000 markers."""
    rng = random.Random(1)
    count, size = 100_000, 1024
    markers = [b"Copyright %04d" % year for year in range(1000)]
    first = 12 + 12 * count
    entries = [(first + size * n, size, n % 30_000) for n in range(count)]
    image = bytearray(header(entries))
    for n in range(count):
        image += b"\xff" * size if n % 3 == 0 else rng.randbytes(size)

    inside, straddling, counts = [], [], Counter()
    for n in range(1, count - 1, 3):
        marker = rng.choice(markers)
        overhang = rng.choice([-500, 0, 1, len(marker) - 1])
        at = first + size * (n + 1) - len(marker) + overhang
        image[at:at + len(marker)] = in_any_case(marker, rng) if ignore_case else marker
        line = f'0x{at:08x}  "{marker.decode()}"  section {n} (component {entries[n][2]})'
        if overhang > 0:
            straddling.append(f"{line}, section {n + 1} (component {entries[n + 1][2]})")
        else:
            inside.append(line)
            counts[entries[n][2]] += 1

    options = ["--ignore-case"] if ignore_case else []
    assert blocks(run(image, markers, *options)) == [
        inside,
        straddling,
        [],
        [f"component {c}: {counts[c]} hit{'' if counts[c] == 1 else 's'}" for c in range(30_000)],
        [f"component {c}" for c in range(30_000) if counts[c] == 0],
    ]


def with_largest_offset(*options):
    """A section at the largest offset that the table can hold, so that it ends past 4 GiB."""
    last = 0xFFFF_FFFF
    with open("sparse", "wb") as file:
        file.write(header([(36, last - 36, 1), (last, 7, last)]))
        file.seek(last)
        file.write(b"the GPL")
    return blocks(run_on_file("sparse", [b"GPL"], *options))


def largest_offset():
    inside, _, _, _, missing = with_largest_offset()
    assert inside == ['0x100000003  "GPL"  section 1 (component 4294967295)'], inside
    assert missing == ["component 1"], missing

    fragments = with_largest_offset("--notices")[1]
    assert fragments == ['component 4294967295  0xffffffff  1 hit  "the GPL"'], fragments


def everything_overlaps():
    """Five billion pairs overlap, and each entry is named without listing them all."""
    count = 100_000
    done = run(header([(12 + 12 * count, 1, n) for n in range(count)]) + b"x", [b"GPL"])
    assert (done.exit_code, done.stdout) == (1, "")
    lines = done.stderr.splitlines()
    assert len(lines) == count - 1
    assert all(f"overlaps section {n} " in line for n, line in enumerate(lines, 1))


def with_markers_of_any_bytes(count, *options):
    """Searches for this many markers of 100 bytes, in an image that has only the last of them."""
    rng = random.Random(2)
    # With these bytes left out, no marker has a byte order mark, a Ctrl-Z or an outer NUL.
    alphabet = [byte for byte in range(256) if byte not in b"\r\n\xef\xfe\x1a\0"]
    markers = [bytes(rng.choices(alphabet, k=100)) for _ in range(count - 1)] + [b"G" * 100]
    return run(with_one_section(markers[-1]), markers, *options)


def long_lists():
    """Such markers take a kilobyte of search tables for each byte, so 4.5 MB of them pass 4 GB."""
    inside = blocks(with_markers_of_any_bytes(5_000))[0]
    assert inside == [f'0x00000018  "{"G" * 100}"  section 0 (component 7)'], inside

    done = with_markers_of_any_bytes(45_000)
    refusal = "fw-notices: can't use markers: it's too large\n"
    assert (done.exit_code, done.stdout, done.stderr) == (2, "", refusal), done

    # A letter's two cases share their part of the tables, so it takes a longer list.
    done = with_markers_of_any_bytes(55_000, "--ignore-case")
    assert (done.exit_code, done.stdout, done.stderr) == (2, "", refusal), done


def every_marker_is_found():
    """A list of 100,000 known notices, all of them in the image, takes well under a second."""
    markers = [b"Copyright (c) %06d" % n for n in range(100_000)]
    done = run(with_one_section(b"\0".join(markers)), markers)
    assert blocks(done)[0] == [
        f'0x{24 + 21 * n:08x}  "{marker.decode()}"  section 0 (component 7)'
        for n, marker in enumerate(markers)
    ]
    assert done.seconds < 3, f"it took {done.seconds:.1f} s"


def many_spellings():
    """With --ignore-case, 100,000 spellings of a marker are one, so each of them is one hit."""
    rng = random.Random(3)
    spellings = [in_any_case(b"SPDX-License-Identifier", rng) for _ in range(100_000)]
    image = with_one_section(b"\0".join(spellings))
    assert blocks(run(image, spellings, "--ignore-case"))[0] == [
        f'0x{24 + 24 * n:08x}  "{spellings[0].decode()}"  section 0 (component 7)'
        for n in range(100_000)
    ]


def many_warnings():
    """Each of 100,000 markers gets its line, in order, and their repeats get none."""
    markers = [b"Copyright (c) %06d " % n for n in range(100_000)]
    done = run(header([]), markers + markers)
    assert blocks(done) == [[]] * 5
    assert done.stderr.splitlines() == [
        f'fw-notices: warning: the marker "{marker.decode()}" ends with a space'
        for marker in markers
    ]


def notices_in(body, marker):
    """Returns the notices of an image with one section, which have to take seconds at most."""
    done = run(with_one_section(body), [marker], "--notices")
    assert done.seconds < 8, f"it took {done.seconds:.1f} s"
    return blocks(done)[0]


def a_million_hits():
    """They take about a second, in one line of text or in a million, alike or not."""
    count = 1_000_000
    for unit, marker in [("GPL ", "GPL"), ("©", "©")]:
        line = unit * count
        notices = notices_in(line.encode(), marker.encode())
        assert notices == [f'component 7  0x00000018  {count} hits  "{line}"']

    notices = notices_in(b"GPL-2.0-only\n" * count, b"GPL")
    others = ", ".join(f"0x{24 + 13 * n:08x}" for n in range(1, count))
    assert notices == [f'component 7  0x00000018  {count} hits  "GPL-2.0-only"  also at {others}']

    notices = notices_in(b"".join(b"GPL %07d\n" % n for n in range(count)), b"GPL")
    assert notices == [
        f'component 7  0x{24 + 12 * n:08x}  1 hit  "GPL {n:07}"' for n in range(count)
    ]


many_sections_and_markers(ignore_case=False)
many_sections_and_markers(ignore_case=True)
largest_offset()
everything_overlaps()
long_lists()
every_marker_is_found()
many_spellings()
many_warnings()
a_million_hits()
