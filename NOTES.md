# Notes

## Rules that must always hold
Rules 1 to 4 hold for every real reading, whatever is missing around it.

1. A farther profile never shows through nearer ground, and whatever isn't behind nearer ground is drawn. A gap adds no ground, and takes none away.
2. When readings share a profile, each feeler keeps the greatest departure from the normal radius among its real readings.
3. Damage past the warning limit always gets a margin mark, even when the view hides it. Sound pipe gets none.
4. If a feeler's damage can't be seen in the plot, its row's mark names that feeler or counts it. That includes all damage between two gaps.
5. A missing reading never passes for sound pipe or for damage. It's never drawn, and its row's mark or its page's heading names or counts its feeler.
6. Every ring is plotted beside its own depth, or is on a page that's listed as skipped, or the log is refused. Outside a LAS header, no line is skipped or guessed at.
7. A ring that has no line end is never plotted, and its log never ends in success.
8. A log whose column names don't match its first ring in number gets no page.
9. Every page that has a pit, dent or NO DATA mark is saved, and so is the log's last. `--damage-only` skips every other, even one with ignored feelers or empty rows, and changes no byte of those that it saves.
10. The listing has one line for each page, saved or not, in order. A skipped page's line counts every empty row between its two depths.
11. A longer or rougher log takes no more memory.

## Other rules

### Options
- `--missing` and `--ignore` may each be given more than once, and every use counts.
- An `--ignore` list has only digits and commas. It's checked against the log once the first ring has been accepted, so a fault up to there exits with 1.
- A number in an option has at most nine whole digits and six places, and may have an exponent.

### Reading a log
- A number in a log is a plain decimal with at most nine whole digits, and no exponent or plus sign. Digits past the sixth place are rounded off before it's compared with the limit or a stand-in. So a reading that's past the limit by under half a millionth gets no mark.
- Every ring has as many radii as the first.
- The limit on a line's length covers comments too, and a LAS header is refused as soon as it has more columns than a line could have fields. Without those limits, memory would grow with the log, against rule 11.
- A spreadsheet's error has to be in capitals to make its line a ring, and anything may follow it. So `#n/a` is a comment, and `#N/A means none` is refused.
- A second line of column names above the first ring is refused as such, with or without a line end.
- Of a ring's faults, a line that's too long is reported first, then a missing line end, two tabs between fields, a bad number, and the number of fields. Column names that don't fit are reported last, at the first ring's line.

### A LAS header
- Blanks may come before a section's `~`, and between that and its letter. Sections may come in any order before `~A`, and a second `~C` adds to the columns.
- A value runs to the end of a line that has no colon.
- A line's first word ends at a blank, a dot, a colon or the line's end, so `NULLS 3` and `NULL=9999` aren't `NULL` lines. A second `NULL` that lacks its dot is refused for the dot.
- A feeler's column whose first dot is in its remark, as in `R3 : feeler no. 3`, is refused for having no dot. As some other column, its damage would go unmarked, against rule 3.
- A column that looks like one more feeler is refused at its own line, but only once `~A` is reached, so any other fault in the header is reported first.

### Pages
- A profile covers the depths from a multiple of the step up to the next, and is labeled with the smaller one.
- A new page starts at its first ring's step, so a long stretch with no rings makes no empty pages.
- The ground starts afresh at each page's first profile, and its underside can be seen below that one.
- Feeler 1's point is at both edges of the plot, even when the last feeler is a gap.
- With more than 960 feelers the page gets wider, so that each has its own pixel column.
- A mark's amount is cut to nine characters, so 100.000001 reads 100.00000. Of equal feelers with hidden damage, HIDDEN names the first.
- With `--las` or `--missing`, every page has the column and the key for NO DATA marks, even if it has no such mark.
- A title is drawn in capitals, with "?" for a character that the font lacks, and is shortened to fit.
- A page is saved whole or not at all, and never replaces a file. A run that stops early leaves the pages that it had finished. If it's killed, it may also leave a draft whose name begins with a dot, which can be deleted.
