# Notes

## Open questions
- **What are the real bytes of the maker's layout?** SPEC.md names the parts, but no magic, widths or byte order. The layout in README.md is our choice, so a real image will be rejected until src/section_table.stet is matched to it.
- **Should a short marker be refused, or warned about?** Any hit counts as a notice, and `©`, which example/markers.txt has, is in random bytes about 16 times a megabyte. So with it a large compressed component is never listed as having no notice. We search for what the list says, and README.md advises long markers.
- **Does a hit in no section at all count?** Padding between sections belongs to no component, so such a hit counts for none. It's listed under a heading of its own.
- **Should a component with no notice fail the run?** We take it as a finding and not an error, so the exit code is 0.
- **Should case matter?** Markers match byte for byte, so "Copyright" doesn't find "COPYRIGHT". List both.
- **Does anyone need a marker that has a CR, a Ctrl-Z or a byte order mark in it, or a NUL at either end?** We refuse such a list, since those are nearly always left by an editor or by joining files, and the report is then wrong. So a marker can't ask for the NUL that ends a C string. A way to write any byte, such as `\xNN`, would allow them all. One UTF-16 list still gets through: a single line with no line ending or byte order mark, and no NUL at either end.

## Rules that must always hold
1. No notice is missed or made up: the hits are exactly those of scanning every byte, whichever sections were skipped.
2. A component is credited only with hits that lie wholly inside one of its sections, and with all of those.
3. A hit that straddles a section boundary counts for no component, and is still listed.
4. A component's count is the number of hits listed for it, and it's listed as having no notice exactly when that's zero.
5. An image whose sections overlap or run past its end gets no report. Every offending entry is named, and no innocent one.
6. No image, however damaged, crashes the tool.

## Other rules
- A section that starts inside the header or the table is rejected too.
- The table may be in any order, and may be empty.
- An empty section overlaps nothing and makes no boundary, but its component is reported. It's rejected only if its offset is past the end of the image.
- A hit that crosses between two sections of the same component still counts for none, and so does one that's partly in padding.
- An entry that overlaps several others is named with at least one of them, and not with every one.
- A marker list is refused if it has no markers or begins with a UTF-16 byte order mark, since it would make every component seem to lack a notice. So is one whose search tables would pass 4 GB, which takes megabytes of markers.
- A marker list may have CR LF line endings, and may begin with a UTF-8 byte order mark. It's refused if any other CR, or any other byte order mark of UTF-8 or UTF-16, would be part of a marker. It has no comments, so a marker may begin with `#`.
- In the report, a marker's control characters and any bytes that aren't UTF-8 are shown as `\xNN`.
