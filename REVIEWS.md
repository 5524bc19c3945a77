# Reviews

## 2027-01-08, at b0e3a3f

Every example is run as `ridge-plot LOG --normal 50 --warn 2 --out NEW-FOLDER`, plus the options that it names.

### Bug: the last feeler is dropped without a word, if its LAS line has lost its dot and has a later one

With `--las R --damage-only`:

    ~C
    DEPT.M :
    R1.MM :
    R2 MM 180.0 : feeler 2
    ~A
    0 50 57
    10 50 50

- **Right answer:** exit 1, with `line 4: this column has no dot after its name`, as it does for `R2 MM 180 : feeler 2`. README.md asks for a dot after each column's name, and by SPEC.md damage always gets a mark. NOTES.md refuses `R3 : feeler no. 3` for that reason, and the last ticket counts `NULL 9999.25 :` as having lost its dot.
- **What it did:** exit 0, with `skipped: depth 0 to 0, no damage`. The pipe is plotted with one feeler, and the pit of 7 is gone. With `R2.MM` it's marked.
- `R2,MM : feeler no. 2`, `R2MM : feeler no. 2`, `R2 in. : feeler 2` and `R2 feeler no. 2` do the same. In the first two the dot is the remark's, which NOTES.md says is refused. The same slip in an earlier feeler is refused, as out of order.

### For the owner to decide

Each of these was seen. They may be as intended, but could hurt a user. All but the last exit with 0.

1. **An empty cell between tabs moves the later feelers down by one.** `0⇥50⇥⇥57⇥50` and `10⇥50⇥⇥50⇥50`, where feeler 2 is dead, give "no damage" with `--ignore 2 --damage-only`: feeler 3 and its pit are ignored in its place. With commas the pit is marked, and with column names the log is refused. README.md doesn't warn of this.
2. **"No damage" covers depths that have no rings.** Rings at just 0, 9.9 and 10 give `skipped: depth 0 to 9.9, no damage`. The page would have shown 98 empty rows, and would be saved if they were rings of stand-ins.
3. **A run with `--damage-only` and one without can mix their pages** in one folder at the same time. It was left with pages 1 and 2 of different logs.
4. **A ring that has joined the line above is lost with its pit,** as in `~A 0 57`, `# c0 57` or `depth,f1,f2 1.0 54 50`.
5. **A log that was cut between lines passes for whole,** even a LAS log that says `STOP.M 3000` and ends at 10.
6. **What isn't a radius can be marked as damage, in place of the row's real damage.** That's so for a stand-in given as `NULL=9999`, `NULL9999`, `NULL, 9999` or in `~P`, for a plain log's tension column, and for decimal commas in a log with no column names.
7. **A depth that equals `NULL` is plotted.** A first ring of `-999.25 57` has its pit reported at depth -999.25.
8. **A link to the log can't be in the output folder.** After `ln -s ../s.log .`, plotting `s.log` with `--out .` exits with 2, says "access is denied", and advises editing package.stet. A copy works there, and so does the link with `--out pages`.

### Tried, with nothing wrong

- 250 random plain and LAS logs, with and without `--damage-only`, against a separate model. They had 1 to 961 feelers, both directions, negative depths, readings on the limit, dropouts and ignored feelers. The 601 pages' depths and counts of marks matched, and so did 1,697 marks that were read back from the pixels. Just the expected 187 pages were skipped, and the rest were the same byte for byte. HIDDEN tags weren't modeled.
- The edges of the `NULL` rule, the largest and smallest numbers and steps, odd titles, the same log twice, and the program's own output as its log.
- A log that was cut in a number, or emptied or replaced while it was read, and logs and folders reached by other links, pipes and names that aren't UTF-8.
- Two `--damage-only` runs into one folder, and runs stopped by KILL, TERM and INT, which had listed just their finished pages.
- 3 km of 60 feelers took 0.6 s and 1.6 MB. 101 rings of 499,990 feelers, at the line limit, took 6 s and 208 MB for their very wide pages.

### What's called proved

Each of these slips was made in a scratch copy. All 163 claims were still proved, and a test failed. README.md now says that these parts are only tested.

- `Plotter.emit_page` passes on a blank page, so that a damaged one would be skipped.
- Every page is taken for the last, so that none would be skipped.
- `run` passes over a line that has no end, so that a cut log would succeed.
- `run` takes `--normal` for the warning limit.
- A NO DATA mark names an ignored feeler, in place of the first with a dropout.
