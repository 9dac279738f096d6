# fw-notices

Shows which copyright and license notices ship in a firmware image. It finds every marker from your list, credits each hit to the component whose section holds it, and lists the components that have no notice. A hit that straddles a section boundary counts for no component.

Build it with `stet release -o out/fw-notices`, and then:

    $ out/fw-notices example/demo.fw example/markers.txt
    Hits: 3
      0x0000003c  "Copyright"  section 0 (component 7)
      0x00000051  "GPL"  section 0 (component 7)
      0x0000006c  "MIT License"  section 2 (component 12)

    Straddling a section boundary, counted for no component: 1
      0x00000059  "Copyright"  section 0 (component 7), section 1 (component 3)

    Outside every section, counted for no component: 0

    Components: 4
      component 3: 0 hits
      component 7: 2 hits
      component 9: 0 hits
      component 12: 1 hit

    Components with no notice: 2
      component 3
      component 9

An image whose sections overlap or run past its end is rejected, and each offending entry is named:

    $ head -c 130 example/demo.fw | out/fw-notices /dev/stdin example/markers.txt
    fw-notices: image rejected: section 3 (component 9) at 0x0000007c..0x0000009c runs past the image's end at 0x00000082

Offsets count from the start of the image, and sections are numbered from 0 in the table's order. The exit code is 0 after a report, 1 for a rejected image, 2 for a bad command line, marker list or unreadable file, and 3 if the report couldn't be written.

## The inputs

**The marker list** has one marker on each line, matched byte for byte, case and spaces included. Blank lines and repeats are ignored. Markers that overlap in the image, such as `LGPL` and `GPL`, are each a hit.

**The image** has this layout, in which every number is an unsigned 32-bit little-endian integer.

| Part | Size in bytes | Holds |
|-|-|-|
| Header | 12 | `FWIM`, the version (1), and the number of sections |
| Table | 12 for each section | Its offset, its length and its component id |
| The rest | Any | The sections' bytes, with any padding between them |

The whole image is held in memory. A gigabyte takes about a second with a few markers, and three with a thousand. Sections that have none of the markers' bytes, such as erased flash, aren't searched.

## What's proved

- The scan that skips sections gives exactly the hits of scanning every byte, and those are all the occurrences of the markers, each once, and nothing else.
- A hit is credited exactly when it lies wholly inside a section, and to that section's component. It's classed as straddling exactly when a boundary falls within it. No hit is dropped or put in two classes.
- Each component in the table has a count, which is the number of hits credited to it. It has no notice exactly when that's zero.
- The table is read as laid out above. One whose header is good is rejected exactly when a section overlaps another, overlaps the header or table, or runs past the end. Every such entry is among the faults, and every fault is real.
- No input can crash the tool, short of running out of memory.

## What's only tested

Reading the marker list, accepting any list of ordinary size, printing the results and faults under the right words, and the exit codes. Whole reports are compared with a simple model's on generated images, and the built tool is run on 100,000 sections and on an image of over 4 GiB.
