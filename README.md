# ridge-plot

Draws a well pipe's inner wall, as a multi-feeler caliper measured it, as stacked profiles on depth-labeled PNG pages. Pits stand up as peaks, dents sink as hollows, and damage past the warning limit gets a margin mark, even when the view hides it.

## Try it

    stet build -o out/ridge-plot
    python3 demo/make_log.py > out/well-7.csv
    out/ridge-plot out/well-7.csv --normal 78.5 --warn 2 --out out/well-7

That saves two pages in out/well-7, and lists them:

    page-0001.png: depth 1500 to 1509.99, 37 marks, 4 hidden
    page-0002.png: depth 1510 to 1519.99, 16 marks, 1 hidden

| Option | Meaning |
|-|-|
| `--normal RADIUS` | The inner radius of sound pipe. Required. |
| `--warn LIMIT` | A radius that's further than this from normal is damage. Required. |
| `-o`, `--out FOLDER` | Where the pages go. It's made if it's missing, and mustn't have pages yet. Required. |
| `--step DEPTH` | The depth that one profile covers, 0.1 by default. A page has 100 profiles. |
| `--relief PIXELS` | How high the warning limit is drawn, from 1 to 1000, and 20 by default. Less relief hides less. |
| `--title TEXT` | The pages' heading, in place of the log's file name. |

It exits with 0 when the whole log is plotted, damaged or not, with 1 for a bad log, and with 2 for a bad option or a file that can't be read or written.

## The log

Each line is a ring: a depth, and then each feeler's radius, in order around the pipe. Separate them with commas or with blanks. A line may end in LF, CR LF or CR. Name `-` as the log to read standard input.

    # Comments, blank lines, and column names that begin with "dept" are ignored.
    depth,f1,f2,f3,f4
    1500.00,78.5,78.6,81.2,78.4
    1500.01,78.5,78.5,80.9,78.4

Any units will do, if the options use the same ones. Depths may rise or fall, and may repeat, but can't turn back.

## Reading a page

- The log's first ring is nearest, at the bottom. The pipe is unrolled from feeler 1 (F1), at the left.
- Rings within one step share a profile, and each feeler keeps its greatest departure from normal.
- Past the limit, a pit is red and a dent is blue.
- `▲ 3.27 F14` in the margin says that this profile's worst pit is 3.27 deep, at feeler 14. `▼` is its worst dent.
- `HIDDEN F14` says that feeler 14 has damage of that kind whose tip you can't see. It's behind nearer ground, runs off the plot, or lost its place in the profile to a departure the other way.

It holds one page, at two bits a pixel, with two horizon arrays and the current profile. A 5 km log with 120 million readings (740 MB, 500 pages) took 2.2 seconds and 1.4 MB of memory.

## What's proved

- Drawing a profile inks exactly those of its pixels that are in the plot and not behind the ground of those drawn before it, and changes no other pixel.
- The departure that a shared profile keeps for a feeler is a real reading's, and none of its rings has a greater one.
- The rule for marks gives a profile a pit or a dent mark exactly when one of its readings is past the limit that way, whatever is in view, and picks the worst reading.
- When a profile with such a reading is added to a page, the page calls the code that draws that kind of mark on its row.
- If a mark doesn't say HIDDEN, each feeler's worst damage of that kind is in the profile, at a point that was found to be in view. Finding those points is only tested.

## What's only tested

- Reading the log, putting each ring in the right profile and page, the front-to-back order, and the lines between feelers.
- The marks' pixels, which are read back as text and compared with a model, and the labels.
- The PNG files, which are decoded by Python's zlib and compared with a back-to-front painting.
- Memory use, failures, and two runs into one folder.

Indexes and arithmetic that the compiler couldn't prove safe are checked at run time.
