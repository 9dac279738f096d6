# Reviews

## 2027-01-07, second review, at 41fd41a

**One bug found.** It needs the image to be overwritten while the tool is reading it.

### Bug: an image overwritten by a larger build gets a report that's true of neither build
**Input.** In old.fw only component 1 has a notice. In new.fw, which is a little larger, only component 2 has. One is copied over the other during a run. The pause only makes the timing repeatable: this gave the wrong report 20 times of 20, half of them with the release.

    python3 - <<'END'
    import struct
    for name, n, at in ("old.fw", 200 << 20, 0), ("new.fw", 201 << 20, 1):
        with open(name, "wb") as f:
            f.write(b"FWIM" + struct.pack("<8I", 1, 2, 36, n, 1, 36 + n, n, 2))
            f.seek(36 + at * n); f.write(b"Copyright Acme"); f.truncate(36 + 2 * n)
    END
    cp old.fw x.fw
    tmp/main x.fw example/markers.txt & sleep 0.03
    kill -STOP $!; cp new.fw x.fw; kill -CONT $!; wait $!

**The right answer** is either build's report, each of which has one hit and one component with no notice, or else a refusal. SPEC.md's purpose is to show which notices ship in each build, and NOTES.md's rule 1 says that no notice is missed or made up.

**The program** printed `Hits: 2`, one for each component, and `Components with no notice: 0`, with exit code 0 and no warning.

It happens with no pause too. With images of 2 to 200 MiB, and the write begun at a random moment near the start of the run:

| How the larger build was written | Wrong reports |
|-|-|
| `cp`, sharing a core with the tool, which ran under `nice` | 9 of 95 |
| `dd conv=notrunc`, with the image not yet in the page cache | 16 of 95 |
| `dd conv=notrunc`, on an idle machine | 1 of 95 |
| `cp`, on an idle machine | 0 of 95 |

With a build of the same size, 1 run of 570 was wrong, and listed both components as having no notice. Replacing the image by `mv` always gave a right report.

### What else was tried
- The release as well as tmp/main. Both matched a new model's whole reports on 11,700 generated cases of up to 1 MiB, with up to 700 markers, markers of over 1,000 bytes, hits at block and section edges, and every option. The only two differences were the model's, which didn't escape a direction mark.
- About 60 command lines: misspelled and repeated options, odd values of `--shortest`, `--`, `-`, files named like options, and swapped operands.
- Output to pipes, sockets and terminals, blocking or not, with a reader that waited two minutes, or with the tool stopped and resumed. No line was lost. A file size limit gave exit code 3, and running out of memory gave a message and 102.
- Times for 7 lists on 14 kinds of image of 128 MiB, plain and with each option: all under half a second. A list of 63,000 real license lines took 6 s and 1.2 GB, and one just under the size limit took 8 s and 3.9 GB. A 3 GiB image came through a pipe.

### For the owner to decide
These follow the written rules, and are in addition to the first review's. The worst is first.

1. **With `--ignore-case`, ordinary words pass for notices.** With example/markers.txt, `Please submit license key` is a hit for `MIT License`, and `LoggingPlugin::start` for `GPL`. Both components leave "Components with no notice", and with `--notices` both are notices, not fragments. Without `--notices` the line reads `"MIT License"`, so nothing shows the mistake. README.md warns only of chance hits by short markers. Should a marker be able to ask for whole words?
2. **A marker of several words misses a notice that's wrapped.** Of 230 real copyright files that name the `GNU Lesser General Public License`, that marker left 85 with no notice, since a line break falls inside the name. README.md advises long markers, and doesn't mention this.
3. **A notice in a compressed section isn't seen.** A section with the GPL's text has 3 hits, and gzipped it has no notice. README.md mentions compressed data only as a source of chance hits.
4. **A line that looks blank can be a marker.** With `Copyright` and `MIT License`, all of 100 components of 256 KiB of random bytes have no notice. Add a line that holds only a no-break space, as text pasted from a web page may, and 2 have none. Add a lone `#`, meant as a comment, and the block is empty.
5. **A section count that's too low drops components silently.** Change a two-section image's count to 1, and the second component, which has no notice, is nowhere in the report. Nothing says how many bytes belong to no section.
6. **`--ignore-case` changes what a UTF-16 marker outside A to Z finds.** `版权` in UTF-16LE is the bytes `HrCg`, so it also finds `版杣`.

## 2027-01-07, at 0fe3b55

**No bug found.**

### What was tried
- Whole reports matched a model written for this review, on 6,000 generated images and lists, with every option. They had hits at and across boundaries, empty and unsorted sections, markers inside others, parts of UTF-8 characters, and text at the 100 and 200 byte limits. So did 300 lists of arbitrary bytes, and an image of 400 real programs.
- 3,000 generated tables, most of them bad, had exactly their offending entries named. An image cut at each of its bytes was rejected.
- An image inside another, an image twice over, every Unicode character in a passage, and lists in other encodings.
- Links, odd file names, slow pipes, a full or closed output, the tool's report as its own input, and an image replaced or rewritten during the run.
- An 8 GiB image with the largest offset and length (5 s), a million sections (1.4 s), a million faults (2.2 s) and 33 million hits (9 s). With 1 to 1,000 markers, `--ignore-case` took about as long as a scan without it.

### For the owner to decide
Each of these follows the written rules, and could still hurt a user. The worst is first.

1. **A list saved as Windows-1252 can empty "Components with no notice", with no warning.** Its `©` becomes the one byte A9. On 100 components of 4 KiB of random bytes, example/markers.txt lists 94 as having no notice. Saved as Windows-1252 it lists none, with exit code 0. A list cut short after the `M` of `MIT License` does the same. `--notices` shows most of them as having only fragments. Should a marker of one byte get a warning?
2. **A marker with something invisible in it finds nothing, with no warning.** `MIT License` followed by a space, a tab or a zero-width space, or typed with a no-break space, misses `MIT License` and leaves its component with no notice. The report doesn't say which markers had no hits.
3. **With `--notices`, different holders can vanish into one line.** A section with `Copyright (c) 2020`, LF, `  Acme Inc.`, NUL, `Copyright (c) 2020`, LF, `  Bolt Ltd.` gives only `2 hits  "Copyright (c) 2020"`, with no dots and no second offset. Likewise a Latin-1 `Copyright 2020 Müller AG` shows as `"Copyright 2020 M"`.
4. **Some UTF-16 strings can't be markers, and some are silently split.** `版权所有上海` in UTF-16LE has the byte 0A in `上`, so it's read as two markers, the second of them `Nwm`. Components holding only `东海` or `Nwm_init` were credited. The same bytes are a valid ASCII list of two lines, so the tool can't tell. `Компания` is refused for a Ctrl-Z, and `不得复制` for a CR. NOTES.md promises too much in saying that a UTF-16 list of a single line is accepted and read as its bytes. Should the list have escapes?
5. **A notice split between two sections of one component counts for none.** With `Copy` ending one and `right 2020 Acme` starting the next, the component has no notice, though the hit is listed as straddling. SPEC.md asks for this.
6. **A long marker can be slow with far fewer than the "millions of hits" in README.md.** The markers `-` and 100,000 dashes followed by `x` took 13 s on a section of 100,000 dashes. Only a contrived list did this: whole license texts as markers took 0.2 s on 30 MB of real programs.

NOTES.md's open question stands too: with `--ignore-case --notices`, a search of the report for `Copyright` misses `"COPYRIGHT 2020 ACME"`.
