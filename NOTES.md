# Notes

## Open questions
- **What do the logs look like?** SPEC.md names no format. The command reads plain text, with a depth and then one radius for each feeler on each line. A LAS or DLIS file has to be exported to that first.
- **What should a missing reading look like?** A log that has one (an empty field, or a negative stand-in such as -999.25) is refused, since any value drawn in its place would pass for a measurement.
- **Which reading is kept when a pit and a dent are equally large?** The pit, since lost metal is what leaks. The dent still gets its mark.

## Rules that must always hold
1. A farther profile never shows through nearer ground, and whatever isn't behind nearer ground is drawn.
2. When readings share a profile, each feeler keeps its greatest departure from the normal radius.
3. Damage past the warning limit always gets a margin mark, even when the view hides it. Sound pipe gets none.
4. If I can't see the damage in the plot, its mark says so.
5. Every ring is plotted beside its own depth, or the log is refused. No line is skipped or guessed at.
6. A longer log takes no more memory.
