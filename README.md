# fw-notices

fw-notices shows a compliance team which copyright and license notices ship in a firmware image. You give it a list of markers, which are the words to look for. It credits each hit to the component whose section holds it, and lists the components that have no notice.

## Running it

Build it with `stet release -o out/fw-notices`, and give it an image and a marker list:

    $ cat example/markers.txt
    Copyright
    ©
    SPDX-License-Identifier
    GPL
    MIT License
    $ out/fw-notices example/demo.fw example/markers.txt
    Hits: 3
      0x0000003c  "Copyright"  section 0 (component 7)
      0x00000051  "GPL"  section 0 (component 7)
      0x0000006c  "MIT License"  section 2 (component 12)

    Straddling a section boundary, counted for no component: 1
      0x00000059  "Copyright"  section 0 (component 7), section 1 (component 3)

    Outside every section, counted for no component: 0

    Components: 4
      component 3: 0 hits
      component 7: 2 hits
      component 9: 0 hits
      component 12: 1 hit

    Components with no notice: 2
      component 3
      component 9

Offsets count from the start of the image, and sections are numbered from 0 in the table's order.

| Exit code | Meaning |
|-|-|
| 0 | The report was written, even if some components have no notice. |
| 1 | The image was rejected. |
| 2 | The command line or the list is bad, or a file can't be read or changed as it was read. |
| 3 | The report couldn't be written. |
| 102 | Memory ran out. |
| 141 | The report's reader went away, as with `\| head`. |

**`--ignore-case`** lets each letter from A to Z match in either case. Markers that differ only in that way are then repeats, and a hit is spelled as the first of them is.

**`--notices`** replaces "Hits" with passages, so that you can read each holder, year and license:

    $ out/fw-notices --notices --shortest 12 example/demo.fw example/markers.txt | head -n 5
    Notices: 1
      component 7  0x0000003c  2 hits  "Copyright 2026 Acme. GPL-2.0"

    Fragments, too short to trust: 1
      component 12  0x0000006c  1 hit  "MIT License"

A passage is a credited hit and the unbroken text around it, up to 100 bytes before and 200 after, with `...` where the text goes on. Passages that share a byte become one. A component's passages that print alike share a line, which ends with `also at` and their other offsets.

A passage under 10 bytes is a fragment, and `--shortest N` replaces the 10 with a number from 1 to 1000. The report ends by listing the components that have only fragments.

## The inputs

**The marker list** has one marker on each line, matched byte for byte, including its spaces and its case. Blank lines and repeats are ignored. Markers that overlap in the image, such as `LGPL` and `GPL`, are each a hit.

Save the list as UTF-8, with LF or CR LF line endings. It's refused if it has no markers, or if a marker is a single byte, has a stray CR, Ctrl-Z or byte order mark, or begins or ends with a NUL. To find a UTF-16 string, leave off its outer NUL, as in `G`, NUL, `P`, NUL, `L`.

**The image** has this layout, in which every number is an unsigned 32-bit little-endian integer.

| Part | Size in bytes | Holds |
|-|-|-|
| Header | 12 | `FWIM`, the version (1), and the number of sections |
| Table | 12 for each section | Its offset, its length and its component id |
| The rest | Any | The sections' bytes, with any padding between them |

It's rejected if its header is bad, or if a section overlaps another, overlaps the header or the table, or runs past the end. Each offending entry is named.

**Time and memory.** The whole image is held in memory, and a gigabyte takes about a second with a few markers, or three with a thousand. Searching takes up to a kilobyte for each byte of the markers, and a list that needs over 4 GB is refused. Each hit can cost a pass over the longest marker, so a contrived list took over 10 s on 100,000 hits.

## What can make a report mislead

**A component can seem to have a notice that it lacks.**
- A marker is found inside longer words. With `--ignore-case`, `GPL` is in `LoggingPlugin`.
- A short marker turns up by chance. Random bytes have `©` about 16 times in a megabyte, and `GPL` once in 16 MB, or once in 2 MB with `--ignore-case`. So read the passages that `--notices` shows.
- A fragment's hits still count, so check "Components with only fragments" too. Chance can also make a passage that's long enough to be a notice.

**A notice can be missed.**
- A marker of several words misses a notice that's wrapped inside it.
- Compressed sections aren't unpacked.
- A hit across two sections counts for none, even if both are one component's. It's listed as straddling.
- A header whose section count is too low drops components silently.
- `--ignore-case` covers only A to Z, so `É` doesn't find `é`.
- Characters that you can't see in a marker are searched for too. A marker gets a warning on standard error if it begins or ends with a space or a tab, or has a no-break or zero-width space. Others, such as a soft hyphen, aren't noticed.

**A passage can leave out what matters.**
- It stops, with no dots, at a line ending, any other control character but a tab, a byte that isn't UTF-8, or its section's edge. So it may omit a license on the next line, most of a Latin-1 name, or nearly all of a UTF-16 notice.
- Passages that share a line may go on to name different holders, so look at each offset.
- A passage keeps the image's case, so ignore case when you search the report.

**A file can change during a run.** The tool then refuses it, but it goes by size and times. It can miss a half-done copy that's paused or inside one long write, a write within one tick of the disk's clock, a write through a memory mapping or from another machine, and any change to a device or behind a pipe. To replace a file safely, write the new one in the same folder and rename it into place.

## What's proved

The proofs cover what the tool works out, and stop where that becomes text.

- **The list.** The markers are exactly its lines that aren't blank, in order, without repeats. Apart from its size, it's refused exactly when one of the reasons above is true, and the reason given is a true one.
- **The image.** Its table is read as laid out above, and it's rejected exactly for the reasons above. Every offending entry is found, and every fault is real.
- **Hits.** They are all the occurrences of the markers, each once, even though sections with none of the markers' bytes are skipped. With `--ignore-case`, retyping the list's letters from A to Z in the other case changes no hit.
- **Counts.** A hit is credited exactly when it lies wholly inside a section, and straddles exactly when a boundary falls within it. A component's count is the number of hits credited to it, and it has no notice exactly when that's zero.
- **Passages.** Each is the image's own bytes, from one section of its component, and is widened, joined, marked as cut and classed as a fragment as described above. Every credited hit lies in exactly one, and each one's offset is on its component's lines exactly once.
- **The command.** It scans the whole of the image that you named for all of your markers, with the options that you gave. A rejected image gets exit code 1 and no report. Any other gets a report, unless the command line, a file or the list is refused, or writing fails.
- **No input can crash the tool,** short of running out of memory.

The proofs trust Stet's libraries to read the command line and the files, and rely on the search library's own proof, for which it checks its tables on every run. They say nothing of time or memory.

## What's only tested

- **The printed text** is only tested, including its order and which passages share a line. Reports, rejections and warnings are compared with simple models on generated inputs, and the other messages have fixed examples.
- **A badly saved list** has to be read as it was typed, or else refused. Which of several faults it's refused for has fixed examples.
- **A file that changes** is overwritten in several ways while the built tool reads it. The outcome has to be one version's report, or a refusal.
- **Large inputs** include 100,000 sections or markers, a million hits, an image of over 4 GiB and lists that are too large. The time has to grow about as the numbers of markers, hits and sections do.

`stet prove` checks the proofs, and `stet test --scripts` runs the tests. NOTES.md has the finer rules.
