# fw-notices

Shows which copyright and license notices ship in a firmware image. It finds every marker from your list, credits each hit to the component whose section holds it, and lists the components that have no notice. A hit that straddles a section boundary counts for no component.

Build it with `stet release -o out/fw-notices`, and then:

    $ out/fw-notices example/demo.fw example/markers.txt
    Hits: 3
      0x0000003c  "Copyright"  section 0 (component 7)
      0x00000051  "GPL"  section 0 (component 7)
      0x0000006c  "MIT License"  section 2 (component 12)

    Straddling a section boundary, counted for no component: 1
      0x00000059  "Copyright"  section 0 (component 7), section 1 (component 3)

    Outside every section, counted for no component: 0

    Components: 4
      component 3: 0 hits
      component 7: 2 hits
      component 9: 0 hits
      component 12: 1 hit

    Components with no notice: 2
      component 3
      component 9

An image whose sections overlap or run past its end is rejected, and each offending entry is named:

    $ head -c 130 example/demo.fw | out/fw-notices /dev/stdin example/markers.txt
    fw-notices: image rejected: section 3 (component 9) at 0x0000007c..0x0000009c runs past the image's end at 0x00000082

Offsets count from the start of the image, and sections are numbered from 0 in the table's order. The exit code is 0 after a report, 1 for a rejected image, 2 for a bad command line or marker list, or a file that can't be read or changes as it's read, and 3 if the report couldn't be written. If its reader goes away, as with `| head`, it's 141.

## Notices in their own words

`fw-notices --notices [--shortest N] IMAGE MARKERS` shows the text around the hits, so that you can read the holder, year and license. Two blocks replace "Hits", the other four are as above, and one more ends the report:

    $ out/fw-notices --notices --shortest 12 example/demo.fw example/markers.txt
    Notices: 1
      component 7  0x0000003c  2 hits  "Copyright 2026 Acme. GPL-2.0"

    Fragments, too short to trust: 1
      component 12  0x0000006c  1 hit  "MIT License"

    (the other four blocks)

    Components with only fragments: 1
      component 12

Each line shows a passage, which is a credited hit and the unbroken text on either side of it, up to 100 bytes before and 200 after. Passages that share a byte become one. `...` beside a quote means that the text goes on there.

A component's passages that print alike share a line, which has the lowest of their offsets, and ends with the others. Look at each, since the text that follows may name different holders:

      component 1  0x00000018  3 hits  "Copyright (c) 2020"  also at 0x00000037, 0x00000056

**A notice is cut where its line ends or its text isn't UTF-8,** and also at a NUL, at any other control character but a tab, and at its section's edge. No dots show those cuts. So a license on the next line is shown only if that line has a marker too, a Latin-1 name stops at its first accent, and a UTF-16 notice shows little more than its marker.

A passage under 10 bytes is a fragment, and is often a chance hit. `--shortest N` replaces the 10 with a number from 1 to 1000. A fragment's hits still count, so check "Components with only fragments" as well as "Components with no notice". Chance can still make a notice: of 100 components of 256 KiB of random bytes, the example's markers gave 6 a notice and 92 only fragments.

## Upper or lower case

With `--ignore-case`, each letter from A to Z in a marker matches that letter in either case, so `Copyright` finds `COPYRIGHT`, `copyright` and `CopyRight`. The report spells each hit as the list does. Markers that differ only in the case of those letters are repeats, and the first is kept:

    $ printf 'copyright\nGpl\nGPL\n' | out/fw-notices --ignore-case example/demo.fw /dev/stdin
    Hits: 2
      0x0000003c  "copyright"  section 0 (component 7)
      0x00000051  "Gpl"  section 0 (component 7)

    (the other four blocks)

**It covers only A to Z.** Every other byte matches only itself: `É` doesn't find `é`, and `[` doesn't find `{`.

**It makes a short marker turn up by chance more often,** twice as often for each letter. In random bytes, `GPL` turns up once in 2 MB, and not once in 16 MB.

It can be given with `--notices` and `--shortest`. A passage is still the image's own bytes, in the image's case, so ignore case when you search such a report.

## The inputs

**The marker list** has one marker on each line, matched byte for byte, spaces included, and case too unless you give `--ignore-case`. Blank lines and repeats are ignored. A line is blank if it has only ASCII white space, no-break spaces (U+00A0) and zero-width spaces (U+200B), in UTF-8. Markers that overlap in the image, such as `LGPL` and `GPL`, are each a hit. A short marker also turns up by chance in code or compressed data, and keeps its component off the list of those with no notice: the example's `©` about 16 times in a megabyte, and `GPL` once in 16 MB. So for a real image prefer long ones, or use `--notices`.

A space that you can't see is searched for too, so `MIT License` with a space after it misses a bare `MIT License`. After the report, standard error has a warning for each marker that begins or ends with a space or a tab, or has a no-break or zero-width space anywhere. It changes neither the report nor the exit code. **Other invisible characters aren't noticed,** such as a soft hyphen or a thin space, in a marker or alone on a line.

    fw-notices: warning: the marker "MIT License " ends with a space

Save the list as UTF-8, with LF or CR LF line endings. A list is refused if a marker has a stray CR, Ctrl-Z or byte order mark in it, or begins or ends with a NUL. Saving and joining files leave those, and the list would look right and give a wrong report. To find a UTF-16 string, leave off its outer NUL: the five bytes `G`, NUL, `P`, NUL, `L` find GPL in either byte order.

A list is also refused if a marker is a single byte, which would give nearly every component a notice. That's what `©` becomes in Windows-1252, and what a lone `#` or a list that's cut short may leave. A longer marker needn't be UTF-8.

**The image** has this layout, in which every number is an unsigned 32-bit little-endian integer.

| Part | Size in bytes | Holds |
|-|-|-|
| Header | 12 | `FWIM`, the version (1), and the number of sections |
| Table | 12 for each section | Its offset, its length and its component id |
| The rest | Any | The sections' bytes, with any padding between them |

The whole image is held in memory. A gigabyte takes about a second with a few markers, and three with a thousand, with `--ignore-case` or without. Sections that have none of the markers' bytes, such as erased flash, aren't searched. The search tables take up to a kilobyte for each byte of the markers, and a list that needs over 4 GB is refused. Each hit can cost a pass over the longest marker, which shows only with millions of hits. With `--notices`, a million hits take about a second.

## Replacing a file during a run

If the image or the marker list is overwritten while the tool is reading it, the tool says that it has changed, and exits with 2 and no report. It goes by the file's size and times, so **it can't notice every change:**

- A copy that's half done when the tool starts, and is paused, or inside one long write, for as long as the tool reads. The tool then gets the half-written file.
- A write that keeps the size and comes within one tick of the disk's clock after the last one. That's a few milliseconds, or 2 s on FAT.
- A write through a memory mapping, or from another machine on a network disk, which may not move the times until later.
- Any change to a device, or to the file that feeds a pipe.

**To replace an image safely,** write the new one under another name in the same folder, and rename it into place. A run then reports on the whole of one build. The same goes for a list.

    $ cp new.fw image.fw.part && mv image.fw.part image.fw

## What's proved

The proofs cover what the tool works out, and stop where that becomes text. So what's printed is only tested, even where a rule below says "listed" or "line".

**The marker list**
- The markers are exactly the list's lines that aren't blank, in order, without repeats. With `--ignore-case`, a line that differs from an earlier one only in the case of A to Z is a repeat too.
- A list is refused if it has no markers, if it has a UTF-16 byte order mark, or if a marker has a stray CR, Ctrl-Z or byte order mark, or a NUL at either end. Failing those, it's refused if a marker is a single byte. The reason given is a true one. The only other reason is that the search library finds it too large, and which lists those are is only tested.

**The image**
- The table is read as laid out above. A header is refused exactly when it's bad, and for a true reason.
- An image with a good header is rejected exactly when a section overlaps another, overlaps the header or table, or runs past the end. Every such entry is found, and every fault is real.

**Hits and counts**
- The hits are all the occurrences of the markers, each once, and nothing else. Skipping sections changes none of them.
- An occurrence is the marker's exact bytes. With `--ignore-case` it may differ in the case of A to Z, and in no other way.
- With `--ignore-case`, retyping any of the list's letters from A to Z in the other case gives the same hits, at the same offsets. It doesn't change whether the list is refused, leaving aside its size.
- A hit is credited exactly when it lies wholly inside a section, and to that section's component. It's classed as straddling exactly when a boundary falls within it. No hit is dropped or put in two classes.
- Each component in the table has a count, which is the number of hits credited to it. It's listed as having no notice exactly when that's zero, so one chance hit keeps it off that list.

**Passages, with `--notices`**
- A hit's passage is its own bytes and all the unbroken text of its section within the limits above, in whole characters. Passages are joined exactly where they share a byte.
- Every passage is the image's own bytes, from within one section of the component that it's listed for. It's marked as cut exactly where its section's text goes on.
- A passage is a fragment exactly when it's under 10 bytes, or under the size that you gave. A component has only fragments exactly when it has passages and all of them are fragments.
- Every credited hit lies in exactly one passage, and every passage has a line. A component's hits under notices and fragments add up to its count.
- Every passage's offset is on its component's lines exactly once, on a line that has that passage's text. The lines have no other offsets.

**The command**
- It scans the whole of the image that you named, for all the markers of the list that you named. Just those hits go to the report, in the form that you asked for. It ignores case, in the list and in the scan, exactly when you ask it to.
- A rejected image gets exit code 1 and nothing on standard output. If its table is at fault, there's a line for each fault and for nothing else.
- Every other image gets a report, unless the command line is bad, a file can't be read or has changed, or the list is refused. The exit code is then 0, or 3 if writing failed, unless the report's reader goes away first.
- The list's markers are checked for warnings whenever a whole report has been written, and at no other time.
- No input can crash the tool, short of running out of memory.

The proofs trust Stet's libraries to read the command line and the files. They rely on the search library's own proof, for which it checks its tables on every run. They say nothing of time or memory.

## What's only tested

- **The report's text:** that each hit and count is printed under the right heading, with the right offset, marker and sections, spelled as in the list, and in order. Whole reports are compared with a simple model's, on generated images and generated marker lists, with `--ignore-case` and without.
- **The lines of `--notices`:** that passages which print alike share one line, with their offsets lowest first and the sum of their hits, and the lines' order, wording and headings. Whole reports are compared with a second model's, on generated images whose markers may be only part of a character. The values that `--shortest` refuses have fixed examples.
- **A rejection's text:** that a fault's line names the right entries. On generated tables, valid or not, the printed lines have to name every offending entry and say nothing false. Every other refusal's message has a fixed example.
- **The warnings:** which markers get one, and their wording and order. All of standard error is compared with a model's, on generated lists.
- **That a badly saved list is refused.** Generated lists whose lines all have endings, saved in UTF-8, UTF-16 or UTF-32 and joined, have to be read as they were typed or else refused.
- **That a file which changes is noticed.** The built tool is paused as it reads the image or the list, and that's overwritten by a smaller, an equal or a larger one, with its modification time kept or not. The outcome has to be one version's report, or a refusal. After a `mv` it has to be a report. On a simulated disk, a file is also overwritten before each step of reading it.
- **Which lists are too large,** which the search library decides. The built tool has to accept a list of 0.5 MB and refuse one of 4.5 MB, both of random bytes. With `--ignore-case`, it has to refuse one of 5.5 MB.
- **Real sizes and streams.** The built tool is run on 100,000 sections, 100,000 markers, 100,000 spellings of one marker, 100,000 warnings, a million hits in one line, an image of over 4 GiB, a pipe and a full disk. Its time has to grow about as the numbers of markers, hits and sections do, with no option, with `--notices` and with `--ignore-case`.
