# ridge-plot

Before an old well is plugged, a contractor lowers a caliper tool whose feelers measure the pipe's inner radius all the way around. The readings at one depth are a *ring*, and the tool's record of them is a *log*.

ridge-plot is a command that turns such a log into PNG pages, labeled by depth. It unrolls the rings into lines, called *profiles*, and stacks them like a landscape, so pits stand up as peaks and dents sink as hollows. Damage past your warning limit gets a mark in the margin, even when the view hides it.

## Try it

You need `stet`, and Python 3 to make up a log. Run these from the project's top folder:

    stet build -o out/ridge-plot
    python3 demo/make_log.py > out/well-7.csv
    out/ridge-plot out/well-7.csv --normal 78.5 --warn 2 --out out/well-7

The last command says that sound pipe has a radius of 78.5, and that anything more than 2 from that is damage. It saves two pages in out/well-7, and lists them:

    page-0001.png: depth 1500 to 1509.99, 37 marks, 4 hidden
    page-0002.png: depth 1510 to 1519.99, 16 marks, 1 hidden

Each line gives a page's depths, its number of marks, and how many of those say that some damage is hidden. To run it again, remove out/well-7 or name another folder.

## Reading a page

- The log's first ring is nearest, at the bottom, so a log that was recorded going down gets deeper up the page. The pipe is unrolled from feeler 1 (F1), at the left.
- A page has 100 rows, and each covers one step of depth. Rings within one step share that row's profile, and each feeler keeps its greatest departure from normal. A step with no rings leaves its row empty.
- Past the limit, a pit is red and a dent is blue.
- A feeler with no real reading on a row is a gap in that profile, from one neighbor's point to the other's. A gap hides nothing, and uncovers nothing. A feeler between two gaps is a single pixel, so its damage always counts as hidden. The first and last feelers are neighbors, and of two feelers, each is both neighbors of the other.
- `▲ 3.27 F14` in the margin says that this profile's worst pit is 3.27 deep, at feeler 14. `▼` is its worst dent.
- `HIDDEN F14` says that feeler 14 has damage of that kind whose tip you can't see. It's behind nearer ground, runs off the plot, is between two gaps, or lost its place in the profile to a departure the other way. Feeler 1 is drawn at both edges, and goes by its tip at the left.
- `HIDDEN F14 +2` says that two more feelers have such damage, which may be anywhere around the pipe. To see them, try a lower `--relief` or a shorter `--step`.
- `NO DATA F7 +2` says that feeler 7 and two later ones each lack a reading in at least one of that row's rings. The listing counts such rows apart from the marks, as `, 3 incomplete`.
- Ignored feelers are left out of that mark. Every page's heading names them instead, and counts any that don't fit.

## Options

The log's name is the only operand. Name `-` to read standard input.

| Option | Meaning |
|-|-|
| `--normal RADIUS` | This is the inner radius of sound pipe. It's required. |
| `--warn LIMIT` | A radius that's further than this from normal is damage. It's required. |
| `-o`, `--out FOLDER` | The pages go in this folder, which is made if it's missing, and mustn't have pages yet. It's required. |
| `--step DEPTH` | One profile covers this much depth, which is 0.1 by default. A page has 100 profiles. |
| `--relief PIXELS` | The warning limit is drawn this high. It may be from 1 to 1000, and is 20 by default. Less relief hides less. |
| `--title TEXT` | This heads each page, in place of the log's file name. |
| `--las PREFIX` | Read the log as LAS 2.0, whose feelers are named PREFIX and then a number. |
| `--missing VALUE` | This is a *stand-in*, a number such as -999.25 that means that a reading is missing. Empty radii are then missing too. |
| `--ignore 7,12` | These feelers are stuck or dead, so all of their readings are taken as missing. |
| `--damage-only` | Save only the pages with a pit, dent or NO DATA mark, and the last. |

The command exits with 0 when the whole log is plotted, damaged or not, with 1 for a bad log, and with 2 for a bad option or a file that can't be read or written. That includes standard output, so `| head` stops the run with a message.

## The log

The log is plain text, or LAS with `--las`. A DLIS file has to be exported first. In a plain log, each line is a ring: a depth, and then each feeler's radius, in order around the pipe. Separate them with commas or with blanks. A line may end in LF, CR LF or CR, and may have up to a million bytes.

    # Comments and blank lines are ignored.
    depth,f1,f2,f3,f4
    1500.00,78.5,78.6,81.2,78.4
    1500.01,78.5,78.5,80.9,78.4

A comment begins with `#`. But outside a LAS header, a line that begins with exactly `#N/A`, `#REF!`, `#VALUE!`, `#DIV/0!`, `#NUM!`, `#NAME?` or `#NULL!`, after any blanks, is a ring, and is refused for its depth.

Above the first ring there may be one line of column names, which begins with "dept" in either case. It has to have a name for each of that ring's fields, counting the depth, and only their number is checked. Names are split at commas if their line has any, so `Depth (m),Feeler 1` is two, and an empty name counts. Otherwise they're split at runs of blanks. The rings needn't use the same separator. If a log is refused for its names and you know that its rings are good, put `#` before the names.

With no column names, a ring that has no comma is refused if it has two or more tabs between fields, with or without spaces. They may be an empty cell, which would renumber the later feelers. Use commas if it is one, or add column names if the tabs only line things up.

Every ring needs its line end, even the last, since the log may otherwise have been cut off in the middle of a number. A last line that's blank, a comment or the column names needs none. If a log is refused for this and you know that it's whole, add the line end.

Any units will do, if the options use the same ones. Depths may rise or fall, and may repeat, but can't turn back.

### Missing readings

A radius that equals a stand-in as a number is missing, in either kind of log. So is an empty one between commas, if you give `--missing`. Any other empty or negative radius is refused, and a depth is always read as it stands.

An ignored feeler's field isn't read, and the feeler keeps its number and its place. It's a bad option to ignore a feeler that the log lacks, or all of them.

### LAS

With `--las FING`, this has two feelers, and one missing reading:

    ~Well
    NULL.      -999.25 : no reading
    ~Curves
    DEPT.M             : depth
    FING01.MM          : feeler 1
    FING02.MM          : feeler 2
    FINGMAX.MM         : not a feeler
    ~A
    1500.00  78.5  -999.25  78.5

A section is known by the letter after its `~`, and case doesn't matter anywhere in the header. `~C` lists the columns, each with a dot after its name. The first is the depth. The feelers are the later ones named PREFIX and then only digits, and have to be numbered 1, 2, 3… in order. Other columns aren't read. `NULL` in `~W` is a stand-in, and may be given once. A line there whose first word is `NULL` is refused unless a dot comes next, with or without blanks before it. `WRAP` in `~V` has to be `NO`, if it's given. The rest of the header is skipped.

A log is refused if a column after its last feeler begins with PREFIX and then the number that the next feeler would have, as `FING03_1.MM` or `FING3 MM 180.0` would above. All the digits there count, so `FING30X` is just another column. So is `FING02_RAW`, before or after `FING02`.

Everything after `~A` is rings, with one field for each column. The rules for comments, line ends, separators, numbers and depths are those of a plain log with column names.

## Saving only the damage

With `--damage-only`, a page with no mark isn't saved. Its line keeps its place in the listing:

    skipped: depth 0 to 9.9, no damage
    page-0002.png: depth 10 to 12, 1 mark, 0 hidden
    skipped: depth 20 to 29.95, no damage, 98 empty rows
    page-0004.png: depth 30 to 31, 0 marks, 0 hidden

- A saved page is the same as without the option, and keeps its number.
- The log's last page is always saved. A run that stops early has listed just the pages that it had finished, and none is headed "last".
- A page with a NO DATA mark is saved, since what wasn't measured may be damaged.
- "No damage" says nothing about the feelers that you `--ignore`.
- Nor does it cover empty rows, which are those with no ring between the page's first ring and its last. A skipped page's line counts them, if it has any. Depths between one line's last and the next line's first have no rings either, and aren't counted.
- Two such runs into one folder take turns, and the second is refused if the first saved a page. A run without the option doesn't wait, so don't start one of each into the same folder.

## Limits

A field that isn't read, such as an ignored feeler's or another LAS column's, may hold any word. In a ring with commas, it may also be empty or have blanks in it. But it can't hold a comma, which is always taken for a separator. So `0 57 1,5` is refused even with `--ignore 2`, and the message blames the depth.

A log that's a link to somewhere else is refused if that link is in the output folder. The run exits with 2, and says that access is denied. Name the file that the link leads to, or choose another folder.

Some faults can't be told from a log's text, so look out for them yourself:

- A log that was cut between lines passes for whole. Check the last depth in the listing.
- In a plain log, every column after the depth is taken for a feeler, even one of tension.
- With no column names, decimal commas can pass for separators. `1500,0,50,1,50,2` is read as a depth of 1500 and five radii. Add column names to have such a log refused.
- With `--missing`, a comma at each line's end adds a feeler that never has a reading. The angles are then off, every row with a ring says NO DATA, and `--damage-only` skips nothing.
- An empty last cell after a tab goes unseen, since blanks at either end of a line are dropped. If every ring has one and there are no column names, the pipe is plotted with a feeler too few. An empty first cell goes unseen too, and then feeler 1 is taken for the depth.
- In a LAS log, other slips in the last feeler's name still lose that feeler and its damage, such as `RO2` with a letter O, or `R 2`. Check that name in `~C`.
- A stand-in for a missing reading, such as 0 or 9999, is taken for a reading unless `--missing` or `NULL.` gives it, and so is a stuck feeler's unless it's ignored. It's marked as damage, in place of any lesser damage of that kind on its row.
- `##### 50 57` is a comment, though that's how a spreadsheet prints a depth that's too wide for its column. That ring is lost.
- A ring that has lost the line end before it is lost too, if it has joined a comment or the `~A` line. So is one with blanks that has joined names with commas, as in `depth,f1,f2 1.0 54 50`, since it reads as part of the last name.

## Speed and memory

The program holds one page, at two bits a pixel, with two horizon arrays and the current profile, and writes each file a piece at a time. So a longer log takes no more memory.

The time depends on the machine, and on how rough the pipe is. On one machine, each of these plain logs of 60 feelers took 4 to 5 seconds:

| Log | Readings | Pages | Memory |
|-|-|-|-|
| 5 km of smooth pipe, with no marks | 120 million | 500 | 1.6 MB |
| 3 km of noisy pipe, with marks on nearly every row | 72 million | 300 | 2.3 MB |

## What's proved

`stet prove` proves the rules below for every input. They cover how rings become a page's plot and marks, and they rely on the steps under "What's only tested", such as reading the log's text and lettering the page.

**Rings**
- A line is only skipped if it's blank, a comment, in a LAS header, or the one line of column names above the first ring. Outside a header, one that begins with a spreadsheet's error is no comment. A line that isn't skipped is added to the plot as the ring that was read from it, or the run fails.
- A ring that has no line end is never plotted. The run fails, and saves no more pages.
- If a log has column names, no page is saved unless its first ring has a field for each, and no more.
- A finished page has every ring that was added since it began, on the row that stands for its depth, and no others. Its rows were drawn from front to back, each once.
- A new page is only begun once the one before has been finished.
- A run only succeeds if it saved the page that it took for the last, and no read of the log or save of a page failed.
- A file gets a page's name only after it was written without a failure.
- When rings share a profile, each feeler keeps the greatest departure among its real readings. A pit is kept over an equal dent.

**The plot**
- A profile passes through each feeler's departure, to the nearest pixel, in red or blue exactly when that's past the limit. Between feelers it follows the straight line, unbroken where both have a reading.
- Drawing a profile inks exactly those of its pixels that are in the plot and not behind the ground of those drawn before it, and changes no other pixel.
- No later profile, mark or label changes a pixel of the plot that's been inked, and marks and labels ink none.

**Marks**
- A row gets a pit or a dent mark exactly when one of its readings is past the limit that way, whatever is in view. The mark has the worst reading, and the first feeler that met it.
- A mark says HIDDEN exactly when some feeler has damage of that kind that's between two gaps, or whose tip wasn't drawn, in red for a pit or blue for a dent. It names the worst such feeler, and counts each of them once. Feeler 1 goes by its tip at the left edge.
- No label, and no other row's mark, is drawn over a mark.

**Missing readings**
- A ring never has a stand-in, or an ignored feeler's field, as a reading. With no `--missing` or `NULL`, only the ignored feelers' readings are missing.
- A profile leaves out exactly the columns between the neighbors of a feeler that has no real reading on its row. The ground in those columns stays as it was. The rules above hold for the real readings, whatever is missing.
- A row gets a NO DATA mark exactly when a feeler that isn't ignored lacks a reading in one of its rings. The mark counts all such feelers.

**Skipped pages**
- With `--damage-only`, a page before the last is skipped exactly when none of its readings is past the limit, and none is missing but an ignored feeler's. That's so even if some of its rows have no rings.
- Each page before the last is finished with an exact count of the rows that have no ring, between its first depth and its last.
- A page that isn't skipped is saved, or the run fails. Without the option, none is skipped.
- Saving or skipping a page writes to the listing exactly once, or the run fails.

Indexes and arithmetic that the compiler couldn't prove safe are checked at run time, and so is each ring's number of feelers as it joins a profile. The proofs don't rule out a panic.

## What's only tested

`stet test --scripts` runs the tests. Nothing in this list is proved.

**Reading the log and the options**
- Splitting the log into lines, telling whether each had its end, counting column names and reading numbers are compared with plain versions.
- Refusing a misnamed last feeler, and an empty cell between tabs, are tried on generated logs.
- Examples show that every line is passed on, that a good line is accepted, that a bad one gets the right message and line number, and that the list of spreadsheet errors is right.
- Examples also cover reading a LAS header, picking out a LAS ring's feelers, and that no real reading is taken as missing when there's a `--missing` or a `NULL`.
- Whole runs check that the list after `--ignore` is read, and that your options are passed on, such as `--warn`, `--missing` and `--damage-only`.

**Drawing a page**
- The marks' lettering is read back from the pixels and compared with a model. That includes that a NO DATA mark names the first feeler that it counts, and never an ignored one.
- The heading, the depths, both axes and the key are read back from the pixels too.
- The PNG files are decoded by Python's zlib, and every pixel of the plot is compared with a back-to-front painting, with and without gaps. That covers a profile's ink between feelers, and just where a steep line steps to the next column.

**Saving and listing**
- Whole runs show that each page is handed over as it was drawn, to be saved or skipped, and that the right one is taken for the last.
- They also check what the listing's lines say, their counts and their order, and that a saved page is the same with or without `--damage-only`.
- Failures are simulated, including a kill, a power cut, a full disk and a closed pipe, and so are two runs into one folder.

**Memory**
- test/memory.sh compares the built command's peak on long logs and LAS headers with a short one's, and on rough pipe with smooth. It needs GNU time, and is skipped without it.

## The code

main.stet has the command line, and pipeline.stet takes a log through the rest of src/ in this order:

1. lines.stet splits the log, and rings.stet reads each line, with las.stet for a LAS header. problems.stet words their refusals.
2. plotter.stet gathers the rings for each row into a band, and page.stet draws it. profile.stet traces the line, horizon.stet hides what's behind ground, marks.stet decides the marks, and labels.stet does the lettering.
3. output.stet saves or skips each finished page, with folder.stet for the files and listing.stet for the words.

NOTES.md has the rules that a change has to keep.
