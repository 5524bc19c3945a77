# Notes

## Rules that must always hold
1. A farther profile never shows through nearer ground, and whatever isn't behind nearer ground is drawn. A gap adds no ground, and takes none away.
2. When readings share a profile, each feeler keeps the greatest departure from the normal radius among its real readings.
3. Damage past the warning limit always gets a margin mark, even when the view hides it. Sound pipe gets none.
4. If I can't see a feeler's damage in the plot, its row's mark names that feeler or counts it. That includes all damage between two gaps.
5. Every ring is plotted beside its own depth, or is on a page that `--damage-only` lists as skipped, or the log is refused. Outside a LAS header, no line is skipped or guessed at.
6. A longer or rougher log takes no more memory.
7. A ring that has no line end is never plotted, and its log never ends in success.
8. A log whose column names don't match its first ring in number gets no page.
9. A missing reading never passes for sound pipe or for damage. It's never drawn, and its row's mark or its page's heading names or counts its feeler. So `--damage-only` saves a page whose only marks are NO DATA. An ignored feeler doesn't keep a page from being skipped, since the user chose it, and every saved page's heading names or counts it.
10. Every real reading is kept, hidden and marked by rules 1 to 4, whatever is missing around it.
11. Every page that has a pit, dent or NO DATA mark is saved, and so is the log's last. `--damage-only` skips every other, even with `--ignore` or empty rows.
12. A page that's saved is the same, byte for byte, with or without `--damage-only`.
13. The listing has one line for each page, saved or not, in order.
14. A skipped page's line counts every empty row between its two depths.

## Other rules
- A line of over 1,000,000 bytes is refused, even a comment. With no limit, a log that had lost its line ends would be held whole, against rule 6.
- A LAS header is refused as soon as it has more columns than such a line could have fields, for the same reason.
- A radius is missing if its feeler is ignored, if it equals a stand-in, or if it's empty between commas and `--missing` was given. Any other empty or negative radius is refused, since a value drawn in its place would pass for a measurement.
- A radius is compared with a stand-in after both are rounded to six places.
- `--missing` and `--ignore` may each be given more than once, and every use counts.
- An `--ignore` list has only digits and commas. It's checked against the log once the first ring has been accepted, so a fault up to there exits with 1.
- Blanks may come before a section's `~`, and between that and its letter. Sections may come in any order before `~A`, and a second `~C` adds to the columns. After `~A`, a line with `~` or with column names is a bad ring.
- A header's value runs to the end of a line that has no colon. Outside `~C`, a line with no dot is skipped, unless it's in `~W` and its first word is `NULL`.
- That word ends at a blank, a dot, a colon or the line's end, so `NULLS 3` and `NULL=9999` are other lines. A second `NULL` that lacks its dot is refused for the dot.
- A feeler's column whose first dot is in its remark, as in `R3 : feeler no. 3`, is refused for having no dot. As some other column, its damage would go unmarked, against rule 3.
- A column that looks like one more feeler is refused at its own line, but only once `~A` is reached, so any other fault in the header is reported first. The depth's column is never a feeler, whatever its name.
- In a ring with commas, a field that isn't read may be empty or have blanks in it. A ring's bad numbers are reported before its number of fields.
- With `--las` or `--missing`, every page has the column and the key for NO DATA marks, even if it has no such mark.
- Feeler 1's point is at both edges of the plot, even when the last feeler is a gap.
- A log's digits past the sixth place are rounded off, so a reading that's past the limit by under half a millionth gets no mark. A mark's amount is cut to nine characters, so 100.000001 reads 100.00000.
- A number has at most nine whole digits. In a log it's a plain decimal, with no exponent or plus sign. An option may have an exponent, but no more than six places.
- A ring's missing line end is reported before its other faults, unless the line is too long. Two tabs between fields come next. Column names that don't fit are reported last, at the first ring's line.
- A spreadsheet's error has to be in capitals to make its line a ring, and anything may follow it. So `#n/a` is a comment, and `#N/A means none` is refused.
- Every ring has as many radii as the first. Column names may only come above the first ring. A second line of them there is refused as such, with or without a line end.
- A profile covers the depths from a multiple of the step up to the next, and is labeled with the smaller one.
- A step with no rings leaves its row empty. A new page starts at its first ring's step, so a long gap makes no empty pages.
- The ground starts afresh at each page's first profile, and its underside can be seen below that one.
- Where a pit is kept over an equal dent, the dent still gets its mark.
- A row has one mark for its pits and one for its dents. When several feelers have hidden damage, the mark names the worst and counts the others. Of equal feelers, a mark names the first.
- With more than 960 feelers the page gets wider, so that each has its own pixel column.
- A title is drawn in capitals, with "?" for a character that the font lacks, and is shortened to fit.
- A page is saved whole or not at all, and never replaces a file. A run that stops early leaves the pages that it had finished, and none of them is headed "last". If it's killed, it may also leave a draft whose name begins with a dot, which can be deleted.
- A `--damage-only` run locks its folder, so a second one waits for it, and is then refused if there are pages. A run without the option takes no lock.
