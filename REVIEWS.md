# Reviews

## 2027-01-08, at b0e3a3f

Every example is run as `ridge-plot LOG --normal 50 --warn 2 --out NEW-FOLDER`, plus the options that it names.

### Bug: the last feeler is dropped without a word, if its LAS line has lost its dot and has a later one

With `--las R --damage-only`:

    ~C
    DEPT.M :
    R1.MM :
    R2 MM 180.0 : feeler 2
    ~A
    0 50 57
    10 50 50

- **Right answer:** exit 1, with `line 4: this column has no dot after its name`, as it does for `R2 MM 180 : feeler 2`. README.md asks for a dot after each column's name, and by SPEC.md damage always gets a mark. NOTES.md refuses `R3 : feeler no. 3` for that reason, and the last ticket counts `NULL 9999.25 :` as having lost its dot.
- **What it did:** exit 0, with `skipped: depth 0 to 0, no damage`. The pipe is plotted with one feeler, and the pit of 7 is gone. With `R2.MM` it's marked.
- `R2,MM : feeler no. 2`, `R2MM : feeler no. 2`, `R2 in. : feeler 2` and `R2 feeler no. 2` do the same. In the first two the dot is the remark's, which NOTES.md says is refused. The same slip in an earlier feeler is refused, as out of order.

### For the owner to decide

Each of these was seen. They may be as intended, but could hurt a user. All but the last exit with 0.

1. **An empty cell between tabs moves the later feelers down by one.** `0⇥50⇥⇥57⇥50` and `10⇥50⇥⇥50⇥50`, where feeler 2 is dead, give "no damage" with `--ignore 2 --damage-only`: feeler 3 and its pit are ignored in its place. With commas the pit is marked, and with column names the log is refused. README.md doesn't warn of this.
2. **"No damage" covers depths that have no rings.** Rings at just 0, 9.9 and 10 give `skipped: depth 0 to 9.9, no damage`. The page would have shown 98 empty rows, and would be saved if they were rings of stand-ins.
3. **A run with `--damage-only` and one without can mix their pages** in one folder at the same time. It was left with pages 1 and 2 of different logs.
4. **A ring that has joined the line above is lost with its pit,** as in `~A 0 57`, `# c0 57` or `depth,f1,f2 1.0 54 50`.
5. **A log that was cut between lines passes for whole,** even a LAS log that says `STOP.M 3000` and ends at 10.
6. **What isn't a radius can be marked as damage, in place of the row's real damage.** That's so for a stand-in given as `NULL=9999`, `NULL9999`, `NULL, 9999` or in `~P`, for a plain log's tension column, and for decimal commas in a log with no column names.
7. **A depth that equals `NULL` is plotted.** A first ring of `-999.25 57` has its pit reported at depth -999.25.
8. **A link to the log can't be in the output folder.** After `ln -s ../s.log .`, plotting `s.log` with `--out .` exits with 2, says "access is denied", and advises editing package.stet. A copy works there, and so does the link with `--out pages`.

### Tried, with nothing wrong

- 250 random plain and LAS logs, with and without `--damage-only`, against a separate model. They had 1 to 961 feelers, both directions, negative depths, readings on the limit, dropouts and ignored feelers. The 601 pages' depths and counts of marks matched, and so did 1,697 marks that were read back from the pixels. Just the expected 187 pages were skipped, and the rest were the same byte for byte. HIDDEN tags weren't modeled.
- The edges of the `NULL` rule, the largest and smallest numbers and steps, odd titles, the same log twice, and the program's own output as its log.
- A log that was cut in a number, or emptied or replaced while it was read, and logs and folders reached by other links, pipes and names that aren't UTF-8.
- Two `--damage-only` runs into one folder, and runs stopped by KILL, TERM and INT, which had listed just their finished pages.
- 3 km of 60 feelers took 0.6 s and 1.6 MB. 101 rings of 499,990 feelers, at the line limit, took 6 s and 208 MB for their very wide pages.

### What's called proved

Each of these slips was made in a scratch copy. All 163 claims were still proved, and a test failed. README.md now says that these parts are only tested.

- `Plotter.emit_page` passes on a blank page, so that a damaged one would be skipped.
- Every page is taken for the last, so that none would be skipped.
- `run` passes over a line that has no end, so that a cut log would succeed.
- `run` takes `--normal` for the warning limit.
- A NO DATA mark names an ignored feeler, in place of the first with a dropout.

## 2027-01-08, second review, at 1b9add4

**No new bug was found.** The dropped last feeler, above, is still there. Examples are run as above.

### For the owner to decide

Each of these was seen, and may be as intended. The worst come first, and the numbers go on from the last list. All but 12 exit with 0.

9. **A ring whose depth is a spreadsheet's error passes for a comment.** The lines `0,50,50`, `#N/A,50,57`, `0.2,50,50` and `10,50,50` give `skipped: depth 0 to 0.2, no damage` with `--damage-only`. The pit is lost in the same way in `##### 50 57`, as a column that's too narrow is printed. README.md's limits don't give this.
10. **A last feeler whose name is slightly off passes for another column.** In the log of the bug above, make line 4 `R2_1.MM :`, `R 2.MM :` or `RO2.MM :`, or put a no-break space beside `R2` in `R2.MM :`. The pit gets no mark. These have their dots, so they follow README.md, and mending that bug needn't change them. The listing doesn't say how many feelers were found.
11. **A pit between two gaps can be all but invisible, and not be named or counted.** `0 50 50 56 50 50 57` with `--ignore 2,4` is marked just `▲ 7 F6`, with 0 hidden. Feeler 3's pit of 6 is one red pixel, at the height of a row six further on. README.md gives the single pixel, but rule 4 in NOTES.md is about what a person can see.
12. **A comma in a field that isn't read refuses a log that's separated by blanks, and the depth is blamed.** `0 57 1,5` with `--ignore 2` exits with 1 and `field 1 isn't a plain decimal…`. So does the LAS ring `0.1 50 50 1,200`, whose last column is tension. A comma is a separator, but README.md says that those fields may hold "anything" and "any word".
13. **With `--missing`, a comma at each line's end adds a feeler.** `0,50,50,` and `10,50,50,` with `--missing -999.25` are plotted as three feelers, so the angles are off. Each ring's row says `NO DATA F3`, and `--damage-only` skips nothing.
14. **Feeler 1 can be called HIDDEN while its tip shows at the right edge.** `0 54 118 50` and `0.1 53.1 50 50` give `HIDDEN F1`, though that tip is drawn in red at pixel (1100, 1139). It's hidden only at the left edge. This errs on the safe side, but README.md's "exactly when" doesn't mention it.

### Tried, with nothing wrong

- What the last review didn't model: HIDDEN tags, the plot itself and the labels. 400 random plain and LAS logs gave 720 pages, and every pixel of their plots matched a separate model. So did the listing, and what was read back from the pixels: 44,654 marks, 31,958 HIDDEN tags, 13,377 NO DATA marks, the depth labels, and the heading's depths, settings and ignored feelers. The logs had 1 to 1000 feelers, reliefs from 1 to 1000, steps from 0.000001 to 1,000,000, ties and wild readings.
- Those logs were piped in uneven pieces, with mixed line ends, byte-order marks, and breaks between CR and LF. Another came a byte at a time through a non-blocking pipe.
- Options in other orders and spellings, repeated or lacking a value, and odd names for the log and the folder. Of two `--warn` or `--out`, the last counts.
- A LAS log or header given twice, remarks that look like sections, `WRAP YES` with no dot, numbers that touch, UTF-16, semicolons, and a tail of NULs or Ctrl-Z. All were refused.
- Closed standard streams, limits on file size and open files, and an output folder that was removed during a run. Each failure exited with 2, and the limits left no draft. Page numbers go on past 9999.
- 3 km of 360 feelers took 1 s when smooth, 4 s when rough, and 11 s when rough at `--relief 1000`. Rough pipe took 2.1 to 2.4 MB against 1.6 MB for smooth, and no more at ten times the length.
