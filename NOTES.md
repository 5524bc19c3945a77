# Notes

## Open questions
None.

## Rules that must always hold
1. A farther profile never shows through nearer ground, and whatever isn't behind nearer ground is drawn.
2. When readings share a profile, each feeler keeps its greatest departure from the normal radius.
3. Damage past the warning limit always gets a margin mark, even when the view hides it. Sound pipe gets none.
4. If I can't see a feeler's damage in the plot, its row's mark names that feeler or counts it.
5. Every ring is plotted beside its own depth, or the log is refused. No line is skipped or guessed at.
6. A longer or rougher log takes no more memory.
7. A ring that has no line end is never plotted, and its log never ends in success.
8. A log whose column names don't match its first ring in number gets no page.

## Other rules
- A line of over 1,000,000 bytes is refused, even a comment. With no limit, a log that had lost its line ends would be held whole, against rule 6.
- A log with a missing reading (an empty field, or a negative stand-in such as -999.25) is refused, since any value drawn in its place would pass for a measurement.
- A log's digits past the sixth place are rounded off, so a reading that's past the limit by under half a millionth gets no mark. A mark's amount is cut to nine characters, so 100.000001 reads 100.00000.
- A number has at most nine whole digits. In a log it's a plain decimal, with no exponent or plus sign. An option may have an exponent, but no more than six places.
- A ring's missing line end is reported before its other faults, unless the line is too long. Column names that don't fit are reported after them, at the first ring's line.
- Every ring has as many radii as the first. Column names may only come above the first ring. A second line of them there is refused as such, with or without a line end.
- A profile covers the depths from a multiple of the step up to the next, and is labeled with the smaller one.
- A step with no rings leaves its row empty. A new page starts at its first ring's step, so a long gap makes no empty pages.
- The ground starts afresh at each page's first profile, and its underside can be seen below that one.
- Where a pit is kept over an equal dent, the dent still gets its mark.
- A row has one mark for its pits and one for its dents. When several feelers have hidden damage, the mark names the worst and counts the others. Of equal feelers, a mark names the first.
- With more than 960 feelers the page gets wider, so that each has its own pixel column.
- A title is drawn in capitals, with "?" for a character that the font lacks, and is shortened to fit.
- A page is saved whole or not at all, and never replaces a file. A run that stops early leaves the pages that it had finished, and none of them is headed "last". If it's killed, it may also leave a draft whose name begins with a dot, which can be deleted.
