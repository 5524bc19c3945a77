#!/bin/sh
# Checks that a longer or rougher log takes no more memory, by the peak size of the built program.
set -eu

if ! env time -f %M true 2> /dev/null; then
  echo "GNU time is needed to measure memory" > "$SKIP_FILE"
  exit 0
fi

# Plots a log into a new folder with any more options, checks the exit code, and prints the peak in KB.
peak() {
  expected_code=$1
  log=$2
  shift 2
  rm -rf plots
  code=0
  env time -o peak -f %M "$PROGRAM" "$log" --normal 50 --warn 2 --step 1000 --out plots "$@" \
    > listing 2> errors || code=$?
  [ "$code" = "$expected_code" ] || { echo "exit code $code: $(cat errors)" >&2; exit 1; }
  tail -n 1 peak
}

# Prints a log with this many rings, this far apart, and this line end. Each ring has a pit and a
# dent, and a comment above it.
log() {
  awk -v rings="$1" -v pitch="$2" -v ORS="$3" 'BEGIN {
    for (ring = 0; ring < rings; ring++) {
      print "# ring"
      print ring * pitch " 53 50 " (40 + ring % 7)
    }
  }'
}

# The peak varies by a few hundred KB from run to run. Keeping one byte for each ring of a long log
# would take 2 MB, and keeping each page's file would take more.
slack=1024
short=$(log 300 1000 '\n' | peak 0 -)

expect_peak() {
  name=$1
  most=$2
  shift 2
  found=$(peak "$@")
  [ "$found" -le "$most" ] || { echo "$name took $found KB, and may take $most KB"; exit 1; }
}

log 2000000 1 '\n' > long
expect_peak "a long file" $((short + slack)) 0 long
log 2000000 1 '\r' | expect_peak "a long pipe with CR line ends" $((short + slack)) 0 -
log 2000000 0 '\r\n' | expect_peak "a long stall at one depth" $((short + slack)) 0 -
log 30000 1000 '\n' | expect_peak "a log of 300 pages" $((short + slack)) 0 -

# This is refused once a line's limit of 1 MB has been read, into a list that grows by doubling.
log 2000000 1 ' ' > one-line
expect_peak "a log with no line ends" $((short + slack + 2048)) 1 one-line
echo "ridge-plot: line 1: it's over 1,000,000 bytes" | diff - errors

# Prints the start of a LAS header, and then two million numbered lines of it.
long_header() {
  awk -v start="$1" 'BEGIN { print start; for (n = 1; n <= 2000000; n++) print "R" n ". :" }'
}

{ long_header '~W\nNULL. 40'; printf '~C\nD.\nR1.\nR2.\nR3.\n~A\n'; cat long; } |
  expect_peak "a long LAS log with missing readings" $((short + slack)) 0 - \
    --las R --missing 41 --ignore 1
grep -q '100 incomplete' listing

# Like a line, the list of columns stops growing at 1 MB.
long_header '~C\nD.' > columns
expect_peak "a header with endless columns" $((short + slack + 2048)) 1 columns --las R
echo "ridge-plot: line 1000002: there are more columns than a ring could have fields" | diff - errors

# Prints a page of rings whose radii vary by this much. They're wide, so that the page takes 7 MB,
# and anything that grows with it stands out.
wide_page() {
  awk -v spread="$1" 'BEGIN {
    for (ring = 0; ring < 100; ring++) {
      printf "%d", ring * 1000
      for (feeler = 0; feeler < 20000; feeler++) printf " %.1f", 50 + spread * (rand() - 0.5)
      print ""
    }
  }'
}

smooth=$(wide_page 0 | peak 0 -)
wide_page 6 | expect_peak "a page of rough pipe" $((smooth + slack)) 0 -
