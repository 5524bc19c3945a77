// These tests run the real main on a simulated machine.
import server/scenarios {
  CommandResult, check_concurrent, read_file, read_file_bytes, run_command, write_file,
}

// ## Helpers

// The machine starts with two logs. "log" fills two pages, and "other" fills one.
fn with_tool(scene: fn()) {
  log = "100 50 50\n100.1 56 50\n100.2 53 50\n110 50 50\n"
  scenarios.run(main, autostart: false, files: [("log", log), ("other", "7 40\n")], scene)
}

// Adds the required options to a log's name and any others.
fn command_for(arguments: Str, out: Str = "plots") -> Text {
  "{arguments} --normal 50 --warn 2 --out {out}"
}

fn plot(arguments: Str, input: Str = "", out: Str = "plots") -> CommandResult {
  run_command(command_for(arguments, out), input: input)
}

fn refusal(exit_code: u8, message: Str) -> CommandResult {
  CommandResult { exit_code, stderr: "ridge-plot: {message}\n" }
}

fn cut_off(line_number: Int) -> CommandResult {
  refusal(1, "line {line_number}: it has no line end, so the log may have been cut off")
}

fn misnamed(line_number: Int, feeler: Int) -> CommandResult {
  reason = "this column looks like feeler {feeler}, but has no dot right after its number"
  refusal(1, "line {line_number}: {reason}")
}

// The names of all the files in a folder, in order.
fn files_in(folder: Str) -> List<Text> {
  var names = List<Text>()
  scenarios.main_host().edit_disk(disk => {
    for path, _ in disk.files {
      if "/{path}".cut_text("/{folder}/").1 is some(name) { names.push(name) }
    }
  })

  names.sorted()
}

// Whether two folders have the same bytes for a page, which has to be in both. If an `expect`
// compared the files itself, it would print their bytes when it failed.
fn is_same_page(name: Str, folder: Str, other_folder: Str) -> Bool {
  page = read_file_bytes("{folder}/{name}") else panic("{folder} has no {name}")
  other = read_file_bytes("{other_folder}/{name}") else panic("{other_folder} has no {name}")
  page == other
}

// ## Pages and options

test "each page is saved and listed" with scenarios {
  with_tool(() => {
    stdout = "page-0001.png: depth 100 to 100.2, 2 marks, 1 hidden\n"
      + "page-0002.png: depth 110 to 110, 0 marks, 0 hidden\n"
    expect plot("log") == CommandResult { stdout }
    for number in 1..=2 {
      expect read_file_bytes("plots/page-000{number}.png") is some(page)
        and page[1..4] == "PNG".bytes
    }
  })
}

test "-o is short for --out" with scenarios {
  with_tool(() => {
    expect run_command("other --normal 50 --warn 2 -o short") == plot("other")
    expect is_same_page("page-0001.png", "short", "plots")
  })
}

test "a longer step makes rings share a profile" with scenarios {
  with_tool(() => {
    expect plot("log --step 0.5")
      == CommandResult { stdout: "page-0001.png: depth 100 to 110, 1 mark, 0 hidden\n" }
  })
}

test "a lower relief hides less" with scenarios {
  with_tool(() => {
    expect plot("log --relief 4").stdout.contains("2 marks, 0 hidden")
  })
}

test "a tall pit hides the next one even at a low relief" with scenarios {
  with_tool(() => {
    write_file("log", "0 50\n0.1 56\n0.2 53\n0.3 80\n0.4 53\n")
    expect plot("log --relief 4")
      == CommandResult { stdout: "page-0001.png: depth 0 to 0.4, 4 marks, 1 hidden\n" }
  })
}

test "a page's hundred steps start at a multiple of the step, even below zero" with scenarios {
  with_tool(() => {
    write_file("log", "-0.4 53 50\n-0.1 46 50\n49.4 50 50\n49.5 50 52.5\n")
    stdout = "page-0001.png: depth -0.4 to 49.4, 2 marks, 1 hidden\n"
      + "page-0002.png: depth 49.5 to 49.5, 1 mark, 0 hidden\n"
    expect plot("log --step 0.5") == CommandResult { stdout }
  })
}

test "a second hidden pit on a row doesn't pass for sound pipe" with scenarios {
  with_tool(() => {
    ridge = "1 50 50 50 50\n1.1 56 56 56 56\n"
    for (folder, ring) in [("one", "1.2 54 50 50 50"), ("two", "1.2 54 50 53.9 50")] {
      expect plot("-", input: "{ridge}{ring}\n", out: folder)
        == CommandResult { stdout: "page-0001.png: depth 1 to 1.2, 2 marks, 1 hidden\n" }
    }

    expect not is_same_page("page-0001.png", "one", "two")
  })
}

test "an option that's out of range is refused" with scenarios {
  with_tool(() => {
    for (good, bad) in [
      ("--warn 2", "--normal 0"),
      ("--warn 2", "--normal 1000000000"),
      ("--normal 50", "--warn -2"),
      ("--normal 50 --warn 2", "--step 0"),
      ("--normal 50 --warn 2", "--relief 0"),
      ("--normal 50 --warn 2", "--missing NaN"),
      ("--normal 50 --warn 2", "--missing 1000000000"),
    ] {
      outcome = run_command("log --out plots {good} {bad}")
      expect outcome.exit_code == 2 and outcome.stderr.starts_with("ridge-plot: {bad.cut(' ').0}")
    }
  })
}

// ## Lines, and bad ones

test "a log can come from standard input, as Windows writes it" with scenarios {
  with_tool(() => {
    expect plot("-", input: "\u{feff}Depth,F1\r\n1,47\r\n")
      == CommandResult { stdout: "page-0001.png: depth 1 to 1, 1 mark, 0 hidden\n" }
  })
}

test "a carriage return alone ends a line, so a comment can't swallow rings" with scenarios {
  with_tool(() => {
    expect plot("-", input: "# c\r1 50\r2 56\r\n3 50\n")
      == CommandResult { stdout: "page-0001.png: depth 1 to 3, 1 mark, 0 hidden\n" }
  })
}

test "lines are counted alike whatever they end in" with scenarios {
  with_tool(() => {
    for end in ["\n", "\r\n", "\r"] {
      expect plot("-", input: "depth f1{end}1 50{end}{end}2{end}")
        == refusal(1, "line 4: there's a depth but no radii")
    }
  })
}

test "a bad log is refused with its reason" with scenarios {
  with_tool(() => {
    expect plot("-", input: "# nothing\n") == refusal(1, "the log has no rings")
    expect plot("-", input: "1 50 50\n\n2 50\n")
      == refusal(1, "line 3: this ring has 1 radius, but the first had 2")
    expect plot("x") == refusal(2, "\"x\": no such file or folder")
  })
}

test "a bad line stops the run, and leaves the pages that were finished" with scenarios {
  with_tool(() => {
    expect plot("-", input: "0 50\n10 50\n9 50\n") == CommandResult {
      ..refusal(1, "line 3: the depth turns back, but a log has to run one way"),
      stdout: "page-0001.png: depth 0 to 0, 0 marks, 0 hidden\n",
    }

    expect files_in("plots") == ["page-0001.png"]
  })
}

test "a log that runs up can't turn back, even within a step after a pause" with scenarios {
  with_tool(() => {
    write_file("log", "20 53\n10 50\n10 50\n10.01 50\n")
    expect plot("log") == CommandResult {
      ..refusal(1, "line 4: the depth turns back, but a log has to run one way"),
      stdout: "page-0001.png: depth 20 to 20, 1 mark, 0 hidden\n",
    }
  })
}

test "a ring with a spreadsheet's error for its depth doesn't pass for a comment" with scenarios {
  with_tool(() => {
    reason = "field 1 isn't a plain decimal with at most nine whole digits"
    write_file("log", "0,50,50\n#N/A,50,57\n0.2,50,50\n10,50,50\n")
    expect plot("log --damage-only") == refusal(1, "line 2: {reason}")

    write_file("log", "0,50,50\n10,50,50\n#N/A,50,57\n10.2,50,50\n20,50,50\n")
    stdout = "skipped: depth 0 to 0, no damage\n"
    expect plot("log --damage-only") == CommandResult { ..refusal(1, "line 3: {reason}"), stdout }
    expect plot("-", input: "0,50,50\n#N/A,50,57") == cut_off(2)
  })
}

// ## A log that was cut off

test "a log that was cut off in its last number is refused" with scenarios {
  with_tool(() => {
    write_file("log", "1.0,50,50\n1.1,50,{each("52", "5")}")
    expect plot("log") == cut_off(2)
    expect files_in("plots").is_empty()
  })
}

test "a log that was cut off leaves the pages that were finished" with scenarios {
  with_tool(() => {
    expect plot("-", input: "0,53,50\n10,50,50\n20,5")
      == CommandResult { ..cut_off(3), stdout: "page-0001.png: depth 0 to 0, 1 mark, 0 hidden\n" }
  })
}

test "a missing line end is reported before a ring's other faults" with scenarios {
  with_tool(() => {
    for ring in ["3 x", "3 -1", "3", "3 50 50", "1 50", "depth f1"] {
      expect plot("-", input: "1 50\n2 50\n{ring}") == cut_off(3)
    }
  })
}

test "a last comment needs no line end" with scenarios {
  with_tool(() => {
    write_file("log", "1.0,50,50\n1.1,50,52.9\n# end of run")
    expect plot("log")
      == CommandResult { stdout: "page-0001.png: depth 1 to 1.1, 1 mark, 0 hidden\n" }
  })
}

test "wherever a log is cut, only its whole lines are plotted, and part of a ring is refused"
    with scenarios {
  with_tool(() => {
    end = each("\n", "\r\n", "\r")
    log = ["dept f1", "0 47.5", "# a", " ", " 10 52.9 ", "20,53"]
    var whole_lines = ""
    for index, line in log {
      whole = plot("-", input: whole_lines, out: "{index}")
      pages = whole.stdout.lines()
      for size in 1..=line.size {
        part = line[..size]
        is_ring = not (part.is_blank() or part.starts_with("#") or part.starts_with("dept"))

        // The page that the whole lines end on isn't finished.
        kept = if is_ring { pages.first_items(max(pages.size - 1, 0)) } else { pages[..] }
        stdout = kept.map(page => "{page}\n").join("")
        folder = "{index}-{size}"
        expect plot("-", input: "{whole_lines}{part}", out: folder)
          == if is_ring { CommandResult { ..cut_off(index + 1), stdout } } else { whole }
        expect files_in(folder) == kept.map(page => "{page.cut(':').0}")
        for name in files_in(folder) { expect is_same_page(name, folder, "{index}") }
      }

      whole_lines.add("{line}{end}")
    }
  })
}

// ## Column names and tabs

test "column names that don't fit the first ring are refused, with no page" with scenarios {
  with_tool(() => {
    for (log, counts) in [
      ("depth,f1,f2 1.0,54,50\n1.1,50,50\n", "3 fields, but the column names number 5"),
      ("depth,f1,f2\n1500,0,50,1,50,2\n", "6 fields, but the column names number 3"),
    ] {
      write_file("log", log)
      expect plot("log") == refusal(1, "line 2: this ring has {counts}")
      expect files_in("plots").is_empty()
    }
  })
}

test "a second line of column names is refused" with scenarios {
  with_tool(() => {
    write_file("log", "depth,f1,f2 1.0,54,50\ndepth,f1,f2\n1.1,50,50\n")
    expect plot("log") == refusal(1, "line 2: this is a second line of column names")
    expect plot("-", input: "depth,f1\n\ndepth,f1")
      == refusal(1, "line 3: this is a second line of column names")
  })
}

test "the first ring's other faults are reported before names that don't fit" with scenarios {
  with_tool(() => {
    for (ring, expected) in [
      ("1 50", cut_off(2)),
      ("1\n", refusal(1, "line 2: there's a depth but no radii")),
      ("1 -1\n", refusal(1, "line 2: feeler 1 has a negative radius")),
      ("x\n", refusal(1, "line 2: field 1 isn't a plain decimal with at most nine whole digits")),
    ] {
      expect plot("-", input: "depth,f1,f2\n{ring}") == expected
    }
  })
}

test "column names needn't have the rings' separator" with scenarios {
  with_tool(() => {
    plotted = CommandResult { stdout: "page-0001.png: depth 1 to 1.1, 1 mark, 0 hidden\n" }
    write_file("log", "Depth (m),Feeler 1,Feeler 2\n# run 1\n1.0 50 50\n1.1 50 52.9\n")
    expect plot("log", out: "file") == plotted
    expect plot("-", input: "DEPT  F1\tF2\r\n1.0,50,50\r\n1.1,50,52.9\r") == plotted
  })
}

test "an empty cell between tabs is refused, so a pit can't move to an ignored feeler"
    with scenarios {
  with_tool(() => {
    write_file("log", "0\t50\t\t57\t50\n10\t50\t\t50\t50\n")
    reason = "two tabs between fields may be an empty cell, so use commas or add column names"
    expect plot("log --ignore 2 --damage-only") == refusal(1, "line 1: {reason}")
  })
}

test "a log with column names may line its fields up with tabs" with scenarios {
  with_tool(() => {
    log = "#####\ndepth\t\tf1\t\tf2\n0\t\t50\t \t53\n#0.1 50 43\n# N/A below\n#REFERENCE run 2\n"
      + "0.2\t\t50\t\t50\n"
    expect plot("-", input: log)
      == CommandResult { stdout: "page-0001.png: depth 0 to 0.2, 1 mark, 0 hidden\n" }
  })
}

// ## Missing readings and ignored feelers

test "rows with missing readings are counted apart, even a ring with no real one" with scenarios {
  with_tool(() => {
    log = "1.00,50,53,50\n1.05,50,-999.250,50\n1.10,50,50,50\n1.20,,50,\n"
      + "20,-999.25,-999.25,-999.25\n40,50,50,50\n"
    write_file("log", log)
    stdout = "page-0001.png: depth 1 to 1.2, 1 mark, 0 hidden, 2 incomplete\n"
      + "page-0002.png: depth 20 to 20, 0 marks, 0 hidden, 1 incomplete\n"
      + "page-0003.png: depth 40 to 40, 0 marks, 0 hidden\n"
    expect plot("log --missing -999.25") == CommandResult { stdout }
  })
}

test "a gap neither uncovers a hidden pit nor hides one" with scenarios {
  with_tool(() => {
    log = "1.0,50,50,50\n1.1,50,56,50\n1.2,50,0,50\n1.3,50,52.5,50\n"
      + "20.0,50,0,50\n20.1,50,56,50\n20.2,50,52.5,50\n"
    write_file("log", log)
    stdout = "page-0001.png: depth 1 to 1.3, 2 marks, 1 hidden, 1 incomplete\n"
      + "page-0002.png: depth 20 to 20.2, 2 marks, 0 hidden, 1 incomplete\n"
    expect plot("log --missing 0") == CommandResult { stdout }
  })
}

test "damage between two gaps is listed as hidden" with scenarios {
  with_tool(() => {
    expect plot("- --ignore 2,4", input: "0 50 50 56 50 50 57\n")
      == CommandResult { stdout: "page-0001.png: depth 0 to 0, 1 mark, 1 hidden\n" }

    input = "0 50 0 56 0 50 57\n10 47 0 50 50 50 0\n20 56 0 50 50 50 50\n"
      + "30 50 0 56 0 50 50\n30.05 50 50 50 0 50 50\n"
    stdout = "page-0001.png: depth 0 to 0, 1 mark, 1 hidden, 1 incomplete\n"
      + "page-0002.png: depth 10 to 10, 1 mark, 1 hidden, 1 incomplete\n"
      + "page-0003.png: depth 20 to 20, 1 mark, 0 hidden, 1 incomplete\n"
      + "page-0004.png: depth 30 to 30.05, 1 mark, 0 hidden, 1 incomplete\n"
    expect plot("- --missing 0", input: input, out: "gaps") == CommandResult { stdout }
  })
}

test "a negative radius that isn't a stand-in is still refused" with scenarios {
  with_tool(() => {
    expect plot("- --missing 0", input: "0,0,50\n10,50,50\n10.1,-999.25,50\n") == CommandResult {
      ..refusal(1, "line 3: feeler 1 has a negative radius"),
      stdout: "page-0001.png: depth 0 to 0, 0 marks, 0 hidden, 1 incomplete\n",
    }
  })
}

test "a second --missing doesn't turn the first one's stand-in into damage" with scenarios {
  with_tool(() => {
    expect plot("- --missing 0 --missing 9999", input: "1 0\n2 9999\n")
      == CommandResult { stdout: "page-0001.png: depth 1 to 2, 0 marks, 0 hidden, 2 incomplete\n" }
  })
}

test "an ignored feeler no longer takes a real dent's mark, however it's listed" with scenarios {
  with_tool(() => {
    listed = CommandResult { stdout: "page-0001.png: depth 1 to 2, 1 mark, 1 hidden\n" }
    expect plot("- --ignore 1,3", input: "1 0 47 60\n2 0 50 60\n") == listed
    lists = each("3,1,3", "03,1", "3 --ignore 1")
    expect plot("- --ignore {lists}", input: "1,,47,x\n2 50 50 -1\n", out: "same") == listed
    expect is_same_page("page-0001.png", "plots", "same")
  })
}

test "a malformed list of feelers is refused, with no page" with scenarios {
  with_tool(() => {
    for list in ["", ",", "1,", ",1", "1,,2", "0", "-1", "+1", "1.0", "1-2", "F1", "9".repeat(30)] {
      outcome = plot("log --ignore={list}")
      expect outcome.exit_code == 2 and outcome.stderr.starts_with("ridge-plot: --ignore")
      expect files_in("plots").is_empty()
    }
  })
}

test "ignoring a feeler that the log lacks, or all of them, is refused with no page"
    with scenarios {
  with_tool(() => {
    write_file("log", "1.0,50,50,50\n{each("", "20,50,50,50\n")}")
    expect plot("log --ignore 4") == refusal(2, "--ignore names feeler 4, but the log has only 3")
    expect plot("log --ignore 3,1,2,1") == refusal(2, "--ignore names all of the log's feelers")
    expect files_in("plots").is_empty()
  })
}

// ## LAS

test "a LAS log is plotted from its feelers' columns alone" with scenarios {
  with_tool(() => {
    log = """
      ~Version information
       VERS.   2.0 : CWLS log ASCII standard
       WRAP.   NO  : one line for each depth
      ~Well information
      #MNEM.UNIT  VALUE : DESCRIPTION
       STRT.M  1500.2 : start
       STOP.M  1500.0 : stop
       NULL .  -999.2500: null value
       WELL.   No. 7 : well
      ~curve information
       DEPT.M      : depth
       TENS.LB     : tension
       FING01.MM   : feeler 1
       Fing02 .MM  : feeler 2
       TIME.       : clock
       FING03.MM   : feeler 3
       FINGMAX.MM  : widest radius
      ~Other
       Logged going up
      ~A  DEPT TENS FING01 FING02 TIME FING03 FINGMAX
       1500.2  1200     50  50       10:15:00  50  50
       1500.1  -999.25  50  53       10:15:01  50  53
       1500.0  1.2E+03  50  -999.25  10:15:02  50  99
      """
    write_file("log", "{log}\n")
    stdout = "page-0001.png: depth 1500.2 to 1500, 1 mark, 0 hidden, 1 incomplete\n"
    expect plot("log --las fing") == CommandResult { stdout }

    write_file("log", "1500.2,50,50,50\n1500.1,50,53,50\n1500.0,50,,50\n")
    expect plot("log --missing 0", out: "plain") == CommandResult { stdout }
    expect is_same_page("page-0001.png", "plots", "plain")
  })
}

test "a LAS log may have NULL, another stand-in and ignored feelers at once" with scenarios {
  with_tool(() => {
    log = "~W\nNULL. -999.25 :\n~C\nMD.FT :\nR1. :\nR2. :\nR3. :\nR4. :\n~A\n"
      + "1.0 50 0 47 60\n1.1 50 NaN 50 -999.25\n1.2 9999 -1 50 60\n1.3 50 0 -999.25 60\n"
    input = log.replace("\n", each("\n", "\r\n", "\r"))
    stdout = "page-0001.png: depth 1 to 1.3, 1 mark, 1 hidden, 2 incomplete\n"
    expect plot("- --las R --missing 9999 --ignore 4,2,4", input: input) == CommandResult { stdout }
  })
}

test "~W may come between two ~C, and the depth may be named like a feeler" with scenarios {
  with_tool(() => {
    header = "~C\nR1.M : depth\nR1.MM :\n~W\nNULL. 0 :\n~C\nR2.MM :\nR3.MM :\n~A\n"
    write_file("log", "{header}0 53 50 0\n")
    expect plot("log --las R")
      == CommandResult { stdout: "page-0001.png: depth 0 to 0, 1 mark, 0 hidden, 1 incomplete\n" }
  })
}

test "a NULL line that has lost its dot is refused, with no page" with scenarios {
  with_tool(() => {
    for (line, value) in [("NULL 9999 :", "9999"), (" null  9999.25 : no reading", "9999.25")] {
      write_file("log", "~W\n{line}\n~C\nDEPT.M :\nR1.MM :\nR2.MM :\n~A\n1.0 50 {value}\n")
      expect plot("log --las R") == refusal(1, "line 2: NULL has no dot after it")
      expect files_in("plots").is_empty()
    }
  })
}

test "NULL may have blanks before its dot, and lines that only look like it are skipped"
    with scenarios {
  with_tool(() => {
    log = "~W\nNULLS 3 : count\nNULL  . 9999 :\n~Other\nNULL 53 in an older run\n"
      + "~C\nDEPT.M :\nR1.MM :\nR2.MM :\n~A\n1.0 53 9999\n"
    write_file("log", log)
    expect plot("log --las R")
      == CommandResult { stdout: "page-0001.png: depth 1 to 1, 1 mark, 1 hidden, 1 incomplete\n" }
  })
}

test "a bad LAS log is refused with its reason, and any line" with scenarios {
  with_tool(() => {
    for (log, expected) in [
      (
        "~V\nWRAP. YES :\n~C\nDEPT.M :\nR1.MM :\nR2.MM :\n~A\n1.0\n50 50\n",
        refusal(1, "line 2: WRAP has to be NO"),
      ),
      (
        "~C\nDEPT.M :\nR1.MM :\nR3.MM :\nR2.MM :\n~A\n1.0 50 50 50\n",
        refusal(1, "line 4: the feelers aren't in order, since this should be number 2"),
      ),
      (
        "~C\nD.\nF1.\n~A\n1 50\n",
        refusal(
          1,
          "line 4: there are no feelers, since no column after the depth is named R and then digits",
        ),
      ),
      ("~C\nD.\nR1.\n~A\n1\n", refusal(1, "line 5: this ring has 1 field, but ~C lists 2 columns")),
      ("~C\nD.\nR1.\n~A\n1 50\n2 5", cut_off(6)),
      ("~C\nD.\nR1.\n~A", refusal(1, "the log has no rings")),
      ("~C\nD.\nR1.\n1.0 50\n", refusal(1, "the log has no rings")),
    ] {
      write_file("log", log)
      expect plot("log --las R") == expected
      expect files_in("plots").is_empty()
    }
  })
}

test "a last feeler with a slip after its number is refused at its own line" with scenarios {
  with_tool(() => {
    for column in ["R2 MM 180.0 : feeler 2", "R2,MM : feeler no. 2", "R2_1.MM :"] {
      write_file("log", "~C\nDEPT.M :\nR1.MM :\n{column}\n~A\n0 50 57\n10 50 50\n")
      expect plot("log --las R --damage-only") == misnamed(4, 2)
    }

    log = "~C\nDEPT.M :\nR1.MM :\nTENS.LB :\n r02_1.MM :\nTIME.S :\n~A\n0 50 1200 57 1\n"
    expect plot("- --las R", input: log) == misnamed(5, 2)
    expect files_in("plots").is_empty()
  })
}

test "of two misnamed feelers the first is blamed, even from a later section" with scenarios {
  with_tool(() => {
    header = "~C\nDEPT.M :\nR1.MM :\nR2_1.MM :\nR2_2.MM :\n~W\nNULL. 0 :\n~A\n"
    write_file("log", "{header}0 50 57 57\n")
    expect plot("log --las R") == misnamed(4, 2)
  })
}

test "a column that only begins like a feeler is another column" with scenarios {
  with_tool(() => {
    log = "~C\n#N/A means no reading\nDEPT.M :\nR1.MM :\nR2_RAW.MM :\nR2.MM :\nR2MAX.MM :\n"
      + "R30X.MM :\n~A\n0\t\t50\t\t40\t\t53\t\t40\t\t40\n"
    expect plot("- --las R", input: log)
      == CommandResult { stdout: "page-0001.png: depth 0 to 0, 1 mark, 0 hidden\n" }
  })
}

test "a header's other faults are reported before a misnamed feeler" with scenarios {
  with_tool(() => {
    for (rest, reason) in [
      ("R3.\n~A\n", "line 5: the feelers aren't in order, since this should be number 2"),
      ("TENS\n~A\n", "line 5: this column has no dot after its name"),
      ("~V\nWRAP. YES\n~A\n", "line 6: WRAP has to be NO"),
      ("", "the log has no rings"),
    ] {
      expect plot("- --las R", input: "~C\nD.\nR1.\nR2_1.\n{rest}") == refusal(1, reason)
    }

    reason = "there are no feelers, since no column after the depth is named R and then digits"
    expect plot("- --las R", input: "~C\nD.\nR1_1.\n~A\n") == refusal(1, "line 4: {reason}")
  })
}

// What comes after a column's number, in place of a feeler's dot.
table Slip | rest: Str {
  unit     | " MM 180.0 : feeler"
  comma    | ",MM : feeler no. 2"
  joined   | "MM : no. 2"
  suffix   | "_1.MM :"
  no_break | "\u{a0}.MM :"
}

table Spelling | start: Str {
  plain        | "Fing"
  padded       | " FING0"
  long         | "fing000000000000000000000"
}

// A lookalike's number is the next feeler's, plus this.
type Offset = Int where -1 <= it <= 1

type HeaderLine =
  | feeler(Spelling)
  | lookalike(Spelling, Offset, Slip)
  | tenfold(Slip)
  | tension
  | comment
  | new_section

test "a LAS log is read with all of its feelers, or refused where one more seems to be" (
  header: List<HeaderLine>,
) with scenarios {
  with_tool(() => {
    var log: List<Text> = ["~C", "DEPT.M :", "FING1.MM :"], ring = "0 50"
    var feelers = 1, last_feeler_line = 3, lookalikes = List<(Int, Int)>()
    for line in header {
      next = feelers + 1
      log.push(match line {
        :feeler(spelling) => "{spelling.start}{next} .MM :"
        :lookalike(spelling, offset, slip) => "{spelling.start}{next + offset}{slip.rest}"
        :tenfold(slip) => "FING{next}0{slip.rest}"
        :tension => "TENS.LB :"
        :comment => "#FING{next}_1.MM :"
        :new_section => "~C"
      })

      if line is :feeler(_) { (feelers, last_feeler_line) = (next, log.size) }
      if line is :lookalike(_, offset, _) { lookalikes.push((log.size, next + offset)) }
      if not (line is :comment | :new_section) { ring.add(" 50") }
    }

    // Ignoring one too many has the run say how many feelers it found.
    extra = feelers + 1
    lost = lookalikes.filter(((at, number)) => at > last_feeler_line and number == extra)
    input = "{log.join("\n")}\n~A\n{ring}\n"
    expect plot("- --las Fing --ignore {extra}", input: input) == match lost {
      [(at, _), ..] => misnamed(at, extra)
      else => refusal(2, "--ignore names feeler {extra}, but the log has only {feelers}")
    }
  })
}

// ## Skipping pages with --damage-only

test "--damage-only lists each sound page in its place, and saves the rest under their numbers"
    with scenarios {
  with_tool(() => {
    log = "0,50,50\n9.9,50.5,49\n10,50,50\n12,50,53\n20,50,50\n29.95,50,50\n30,50,50\n"
      + "40,50,50\n41,50,50\n"
    write_file("log", log)
    stdout = "skipped: depth 0 to 9.9, no damage, 98 empty rows\n"
      + "page-0002.png: depth 10 to 12, 1 mark, 0 hidden\n"
      + "skipped: depth 20 to 29.95, no damage, 98 empty rows\n"
      + "skipped: depth 30 to 30, no damage\n"
      + "page-0005.png: depth 40 to 41, 0 marks, 0 hidden\n"
    expect plot("log --damage-only") == CommandResult { stdout }
    expect files_in("plots") == ["page-0002.png", "page-0005.png"]
  })
}

test "--damage-only saves the least dent and hidden damage, but not readings on the limit"
    with scenarios {
  with_tool(() => {
    input = "100 52 48\n90.1 48 52\n90 50 47.999999\n80 50 200\n70 53 47\n"
    stdout = "skipped: depth 100 to 90.1, no damage, 98 empty rows\n"
      + "page-0002.png: depth 90 to 90, 1 mark, 0 hidden\n"
      + "page-0003.png: depth 80 to 80, 1 mark, 1 hidden\n"
      + "page-0004.png: depth 70 to 70, 2 marks, 0 hidden\n"
    expect plot("- --damage-only", input: input) == CommandResult { stdout }
  })
}

test "--damage-only goes by readings that are rounded to six places" with scenarios {
  with_tool(() => {
    input = "\u{feff}Depth,F1\r\n0,52.0000004\r\n0.1,47.9999995\r\n10,52.0000005\r\n20,50\r\n"
    stdout = "skipped: depth 0 to 0.1, no damage\n"
      + "page-0002.png: depth 10 to 10, 1 mark, 0 hidden\n"
      + "page-0003.png: depth 20 to 20, 0 marks, 0 hidden\n"
    expect plot("- --damage-only", input: input) == CommandResult { stdout }
  })
}

test "a skipped page's line counts its empty rows, and a saved page's doesn't" with scenarios {
  with_tool(() => {
    depths = ["0", "9.9", "10", "10.05", "10.2", "20", "20.1", "30", "35"]
    write_file("log", depths.map(depth => "{depth} 50 50\n").join(""))
    stdout = "skipped: depth 0 to 9.9, no damage, 98 empty rows\n"
      + "skipped: depth 10 to 10.2, no damage, 1 empty row\n"
      + "skipped: depth 20 to 20.1, no damage\n"
      + "page-0004.png: depth 30 to 35, 0 marks, 0 hidden\n"
    expect plot("log --damage-only") == CommandResult { stdout }
  })
}

test "--damage-only saves a sound log's only page, since it's the last" with scenarios {
  with_tool(() => {
    write_file("log", "1.0,50,50\n1.1,51,49\n")
    expect plot("log --damage-only")
      == CommandResult { stdout: "page-0001.png: depth 1 to 1.1, 0 marks, 0 hidden\n" }
    expect files_in("plots") == ["page-0001.png"]
  })
}

test "a run that stops early has listed just the pages that it finished, saved or not"
    with scenarios {
  with_tool(() => {
    input = "0,50,50\n10,53,50\n20,50,50\n30,50,50\n40,5"
    stdout = "skipped: depth 0 to 0, no damage\n"
      + "page-0002.png: depth 10 to 10, 1 mark, 0 hidden\n"
      + "skipped: depth 20 to 20, no damage\n"
    expect plot("- --damage-only", input: input) == CommandResult { ..cut_off(5), stdout }
    expect files_in("plots") == ["page-0002.png"]
  })
}

test "a page with a missing reading isn't said to have no damage" with scenarios {
  with_tool(() => {
    (header, option) = each(("", "--missing 0"), ("~W\nNULL. 0\n~C\nD.\nR1.\nR2.\n~A\n", "--las R"))
    input = "{header}0 50 0\n0.05 50 50\n10 50 50\n20 0 0\n30 50 50\n"
    stdout = "page-0001.png: depth 0 to 0.05, 0 marks, 0 hidden, 1 incomplete\n"
      + "skipped: depth 10 to 10, no damage\n"
      + "page-0003.png: depth 20 to 20, 0 marks, 0 hidden, 1 incomplete\n"
      + "page-0004.png: depth 30 to 30, 0 marks, 0 hidden\n"
    expect plot("- {option} --damage-only", input: input) == CommandResult { stdout }
  })
}

test "an ignored feeler doesn't keep a page from being skipped" with scenarios {
  with_tool(() => {
    stdout = "skipped: depth 0 to 0, no damage\npage-0002.png: depth 10 to 10, 0 marks, 0 hidden\n"
    expect plot("- --ignore 2 --damage-only", input: "0 50 99\n10 50 99\n")
      == CommandResult { stdout }
  })
}

test "each stand-in keeps a page from being skipped, unless it's an ignored feeler's"
    with scenarios {
  with_tool(() => {
    write_file("log", "0 50 50 99\n10 50 0 99\n20 9999 50 99\n30 50 50 0\n40 50 50 99\n")
    stdout = "skipped: depth 0 to 0, no damage\n"
      + "page-0002.png: depth 10 to 10, 0 marks, 0 hidden, 1 incomplete\n"
      + "page-0003.png: depth 20 to 20, 0 marks, 0 hidden, 1 incomplete\n"
      + "skipped: depth 30 to 30, no damage\n"
      + "page-0005.png: depth 40 to 40, 0 marks, 0 hidden\n"
    expect plot("log --missing 0 --missing 9999 --ignore 3 --damage-only")
      == CommandResult { stdout }
  })
}

// A page's rings, as their second feeler's radii, which share a profile in pairs. 0 is a stand-in.
type Radius = Int where it == 0 or 47 <= it <= 53
type PageRadii = List<Radius> where 1 <= it.size <= 3
type Well = List<PageRadii> where it.size <= 4

test "--damage-only changes nothing but which pages are saved" (
  well: Well,
  is_upward: Bool,
  is_cut_off: Bool,
) with scenarios {
  with_tool(() => {
    var input = ""
    for index, radii in well {
      for ring, radius in radii {
        depth = index * 1000 + ring / 2
        input.add("{if is_upward { -depth } else { depth }} 50 {radius}\n")
      }
    }

    if is_cut_off { input.add("9999 5") }
    command = "- --step 1 --missing 0"
    whole = plot(command, input: input, out: "whole")
    outcome = plot("{command} --damage-only", input: input, out: "some")

    var stdout = "", saved = List<Text>()
    for index, line in whole.stdout.lines() {
      if index == well.size - 1 or well[index].any(radius => not (48 <= radius <= 52)) {
        stdout.add("{line}\n")
        saved.push(line.cut(':').0)
      } else {
        stdout.add("skipped{line[line.find_or_end(':')..line.find_or_end(',')]}, no damage\n")
      }
    }

    expect outcome == CommandResult { ..whole, stdout }
    expect files_in("some") == saved
    for name in saved { expect is_same_page(name, "some", "whole") }
  })
}

// How far a ring is from the one before. A row covers 3, and so a page covers 300.
table Move | distance: Int {
  stall    | 0
  creep    | 1
  step     | 3
  skip     | 5
  stride   | 97
  jump     | 296
}

type Moves = List<Move> where it.size <= 16

test "a skipped page owns up to every row between its depths that has no ring" (
  start: i8,
  is_upward: Bool,
  moves: Moves,
) with scenarios {
  with_tool(() => {
    var depths: List<Int> = [Int(start)]
    for distance in moves.map(move => move.distance) + [1000] {
      depths.push(depths[depths.size - 1] + if is_upward { -distance } else { distance })
    }

    var stdout = "", first = 0
    for index, depth in depths {
      if (depth.floor_div(3) - depths[first].floor_div(3)).abs() < 100 { continue }
      (from, to) = (depths[first], depths[index - 1])
      var unmeasured = Set<Int>()
      for between in min(from, to)..=max(from, to) {
        row = between.floor_div(3)
        if depths.all(ring => ring.floor_div(3) != row) { unmeasured.add(row) }
      }

      count = match unmeasured.size {
        0 => ""
        1 => ", 1 empty row"
        else => ", {unmeasured.size} empty rows"
      }

      stdout.add("skipped: depth {from} to {to}, no damage{count}\n")
      first = index
    }

    input = depths.map(depth => "{depth} 50\n").join("")
    outcome = plot("- --step 3 --damage-only", input: input)
    expect outcome.exit_code == 0 and outcome.stdout.cut_text("page-").0 == stdout
  })
}

// ## The output folder, and failures

test "new pages are never mixed with old ones" with scenarios {
  with_tool(() => {
    write_file("plots/page-0009.png", "old")
    if each(false, true) { write_file("log", "0 53\n") }  // This one has just one page.
    expect plot(each("log", "log --damage-only"))
      == refusal(2, "the output folder already has page-0009.png")
    expect read_file("plots/page-0009.png") == "old"
    expect files_in("plots") == ["page-0009.png"]
  })
}

test "a page that turns up during a run isn't replaced, and no draft is left" with scenarios {
  with_tool(() => {
    tool = scenarios.start_command(command_for("-"))
    scenarios.wait(1s)
    write_file("plots/page-0001.png", "other")
    tool.type_text("0 50\n")
    tool.close_input()
    expect tool.wait_for_exit(10s) == 2
    expect tool.stderr() == "ridge-plot: \"plots/page-0001.png\": it already exists\n"
    expect read_file("plots/page-0001.png") == "other"
    expect files_in("plots") == ["page-0001.png"]
  })
}

test "of two runs into one folder, only one writes pages" with scenarios {
  with_tool(() => check_concurrent(command_for("log"), command_for("other")))
}

test "two --damage-only runs don't mix their pages, even if they'd share no number" with scenarios {
  with_tool(() => {
    write_file("log", "0 50\n10 56\n20 50\n")
    check_concurrent(command_for("log --damage-only"), command_for("other --damage-only"))
  })
}

test "a full disk is reported, and leaves no part of a page" with scenarios {
  with_tool(() => {
    scenarios.main_host().edit_disk(disk => { disk.free_bytes = 1000 })
    outcome = plot("log")
    expect outcome.exit_code == 2 and outcome.stdout == ""
    expect outcome.stderr.contains("\"plots/page-0001.png\"")
    expect files_in("plots").is_empty()
  })
}

test "a run that's cut short by a closed pipe says so" with scenarios {
  with_tool(() => {
    tool = scenarios.start_command(command_for(each("-", "- --damage-only")))
    tool.close_output()
    tool.type_text("0 50\n10 50\n20 56\n")
    tool.close_input()
    expect tool.wait_for_exit(10s) == 2
    expect tool.stderr() == "ridge-plot: \"standard output\": it's closed\n"
  })
}

test "whatever fails, any page that's there is whole, and success means that all are"
    with scenarios {
  with_tool(() => {
    expected = plot("log", out: "whole")
    expect expected.exit_code == 0
    outcome = simulate(() => plot("log"))
    if outcome.exit_code == 0 { expect outcome == expected }
    for name in ["page-0001.png", "page-0002.png"] {
      if files_in("plots").has(name) or outcome.stdout.contains(name) {
        expect is_same_page(name, "plots", "whole")
      }
    }
  })
}
