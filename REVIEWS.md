# Reviews

## 2027-01-07, at 0fe3b55

**No bug found.**

### What was tried
- Whole reports matched a model written for this review, on 6,000 generated images and lists, with every option. They had hits at and across boundaries, empty and unsorted sections, markers inside others, parts of UTF-8 characters, and text at the 100 and 200 byte limits. So did 300 lists of arbitrary bytes, and an image of 400 real programs.
- 3,000 generated tables, most of them bad, had exactly their offending entries named. An image cut at each of its bytes was rejected.
- An image inside another, an image twice over, every Unicode character in a passage, and lists in other encodings.
- Links, odd file names, slow pipes, a full or closed output, the tool's report as its own input, and an image replaced or rewritten during the run.
- An 8 GiB image with the largest offset and length (5 s), a million sections (1.4 s), a million faults (2.2 s) and 33 million hits (9 s). With 1 to 1,000 markers, `--ignore-case` took about as long as a scan without it.

### For the owner to decide
Each of these follows the written rules, and could still hurt a user. The worst is first.

1. **A list saved as Windows-1252 can empty "Components with no notice", with no warning.** Its `©` becomes the one byte A9. On 100 components of 4 KiB of random bytes, example/markers.txt lists 94 as having no notice. Saved as Windows-1252 it lists none, with exit code 0. A list cut short after the `M` of `MIT License` does the same. `--notices` shows most of them as having only fragments. Should a marker of one byte get a warning?
2. **A marker with something invisible in it finds nothing, with no warning.** `MIT License` followed by a space, a tab or a zero-width space, or typed with a no-break space, misses `MIT License` and leaves its component with no notice. The report doesn't say which markers had no hits.
3. **With `--notices`, different holders can vanish into one line.** A section with `Copyright (c) 2020`, LF, `  Acme Inc.`, NUL, `Copyright (c) 2020`, LF, `  Bolt Ltd.` gives only `2 hits  "Copyright (c) 2020"`, with no dots and no second offset. Likewise a Latin-1 `Copyright 2020 Müller AG` shows as `"Copyright 2020 M"`.
4. **Some UTF-16 strings can't be markers, and some are silently split.** `版权所有上海` in UTF-16LE has the byte 0A in `上`, so it's read as two markers, the second of them `Nwm`. Components holding only `东海` or `Nwm_init` were credited. The same bytes are a valid ASCII list of two lines, so the tool can't tell. `Компания` is refused for a Ctrl-Z, and `不得复制` for a CR. NOTES.md promises too much in saying that a UTF-16 list of a single line is accepted and read as its bytes. Should the list have escapes?
5. **A notice split between two sections of one component counts for none.** With `Copy` ending one and `right 2020 Acme` starting the next, the component has no notice, though the hit is listed as straddling. SPEC.md asks for this.
6. **A long marker can be slow with far fewer than the "millions of hits" in README.md.** The markers `-` and 100,000 dashes followed by `x` took 13 s on a section of 100,000 dashes. Only a contrived list did this: whole license texts as markers took 0.2 s on 30 MB of real programs.

NOTES.md's open question stands too: with `--ignore-case --notices`, a search of the report for `Copyright` misses `"COPYRIGHT 2020 ACME"`.
