// What ring prints, and where it takes its notation from.
import server/scenarios { CommandResult, run_command, write_file }
import ./methods { bristol_major, grandsire_doubles, plain_bob_minor }
import ./tool { prints_rows, refuses, with_tool }

// Rows and verdicts

test "ring prints rows until the opening one returns" with scenarios {
  with_tool(() => {
    expect run_command("ring x14 --only rows")
      == prints_rows("1234 2143 2413 4231 4321 3412 3142 1324 1234")
    expect run_command("ring -14") == run_command("ring x14")
    expect run_command("ring x --bells 6 --only rows") == prints_rows("123456 214365 123456")
    expect run_command("ring x --start 4321 --only rows") == prints_rows("4321 3412 4321")
  })
}

test "ring gives a verdict, and exits with 1 if it's false" with scenarios {
  with_tool(() => {
    expect run_command("ring {plain_bob_minor} --only truth")
      == CommandResult { stdout: "True: 60 changes on 6 bells, and no row repeats.\n" }
    expect run_command("ring x.14.14.x --only truth") == CommandResult {
      exit_code: 1,
      stdout: "Row 3 repeats row 1: 2143\nFalse: 4 changes on 4 bells, with 1 repeat.\n",
    }

    expect run_command("ring x.14.14.x --only rows").exit_code == 1
  })
}

test "ring prints the rows, a path and the repeats side by side" with scenarios {
  table_text = """
    0      1234  . 2 . .
    1  x   2143  2 . . .
    2  14  2413  2 . . .
    3  14  2143  2 . . .  repeats row 1
    4  x   1234  . 2 . .  end of lead 1

    Row 3 repeats row 1: 2143
    False: 4 changes on 4 bells, with 1 repeat.

    """
  with_tool(() => {
    expect run_command("ring x14.14x --path 2")
      == CommandResult { exit_code: 1, stdout: table_text }
  })
}

test "short notation is rung on the fewest bells that it names" with scenarios {
  short_bristol = "x5x4.5x5.36.4x4.5x4x1,1"
  with_tool(() => {
    expect run_command("ring {short_bristol} --only truth").stdout.lines().last()
      == "False: 160 changes on 6 bells, with 50 repeats."
    expect run_command("ring {short_bristol} -n 8") == run_command("ring {bristol_major}")
  })
}

test "ring says what's wrong with its input" with scenarios {
  with_tool(() => {
    expect run_command("ring x18 -n 6") == refuses("notation: there's no place 8 on 6 bells")
    expect run_command("ring x1?") == refuses("notation: '?' isn't a place, an x, a dot or a comma")
    expect run_command("ring x1614")
      == refuses("notation: place 1 can't follow place 6 in one change. Is a dot missing?")
    expect run_command("ring x13")
      == refuses("notation: 13 leaves the bell in place 2 nobody to swap with")
    expect run_command("ring .") == refuses("notation: there are no changes")
    expect run_command("ring x16,") == refuses("notation: a comma needs changes on both sides")
    expect run_command("ring x --start ' '") == refuses("--start: a row needs at least one bell")
    expect run_command("ring x --start 12x") == refuses("--start: 'x' isn't a bell")
    expect run_command("ring x --start 1245") == refuses("--start: bell 3 is missing")
    expect run_command("ring x --start 1224") == refuses("--start: bell 2 is there twice")
    expect run_command("ring x --start 1234 -n 6")
      == refuses("--start has 4 bells, but --bells is 6")
    expect run_command("ring x -n 0").exit_code == 2
    expect run_command("ring x -n 34").exit_code == 2
  })
}

// Paths

test "a path is printed a lead at a time" with scenarios {
  with_tool(() => {
    expect run_command("ring x14x14,12 --only path").stdout
      == "4 3 2 1 1 2 3 4 3\n3 4 4 3 2 1 1 2 2\n2 1 1 2 3 4 4 3 4\n"
    expect run_command("ring xx14 --only path").stdout == "4 3 4\n"
    expect run_command("ring x -n 12 --only path -p e").stdout == "11 12\n12 11\n"
    expect run_command("ring x -n 12 --only path -p 10").stdout == "10 9\n9 10\n"
    expect run_command("ring x14 -p 5") == refuses("--path: there's no bell '5' on 4 bells")
  })
}

test "a path is printed as numbers, whatever the bell's symbol is" with scenarios {
  path = """
    11 12 12
    12 11 10
    10 9 8
    8 7 6
    6 5 4
    4 3 2
    2 1 1
    1 2 3
    3 4 5
    5 6 7
    7 8 9
    9 10 11

    """
  with_tool(() => {
    expect run_command("ring x1 -n 12 --path e --only path") == CommandResult { stdout: path }
  })
}

// Courses

test "the calling is printed a course at a time" with scenarios {
  with_tool(() => {
    expect run_command("ring {plain_bob_minor} --only calling")
      == CommandResult { stdout: "ppppp\n" }
    expect run_command("ring {plain_bob_minor} --call B=14 --calling PPPPB --only calling").stdout
      == "ppppb ppppb ppppb\n"

    // The touch comes round in its second lead, before that lead's call.
    expect run_command("ring x14 --call b=1234 --calling b --only calling").stdout == "bp\n"
  })
}

test "each course is printed with its last row and its calls" with scenarios {
  with_tool(() => {
    expect run_command("ring {plain_bob_minor} --only courses")
      == CommandResult { stdout: "123456\n" }

    calls = "--call b=3.1 --call s=3.123 --calling pbpbps"
    expect run_command("ring {grandsire_doubles} {calls} --observe 3 --only courses")
      == CommandResult { stdout: "14325  I W sB W B\n12345  sT\n" }
  })
}

test "an unfinished lead's call is named as if the lead were finished" with scenarios {
  with_tool(() => {
    // The tenor is back in fourth's after two changes, but would end the lead in third's.
    expect run_command("ring xx14 --call b=x12 --calling b --only courses").stdout == "1234  W\n"

    // The second lead's call never begins.
    expect run_command("ring x14 --call b=1234 --calling b --only courses").stdout == "1234  W\n"
  })
}

test "--observe chooses the bell whose return ends a course, and --path doesn't" with scenarios {
  with_tool(() => {
    expect run_command("ring x14x14,12 --only calling --observe 1").stdout == "p p p\n"
    expect run_command("ring x14x14,12 --only calling --path 1").stdout == "ppp\n"
    expect run_command("ring x14x14,12 --observe 1") == run_command("ring x14x14,12")
    expect run_command("ring x14 --observe 5")
      == refuses("--observe: there's no bell '5' on 4 bells")
  })
}

// Files

test "ring takes its notation from a file or standard input" with scenarios {
  with_tool(() => {
    write_file("bob.txt", "{plain_bob_minor}\n")
    expect run_command("ring --file bob.txt --only truth")
      == CommandResult { stdout: "True: 60 changes on 6 bells, and no row repeats.\n" }
    expect run_command("ring --file - --only rows", input: "x --bells 4\n")
      == prints_rows("1234 2143 1234")

    write_file("lead.txt", "\u{feff}x14\r\n\t14x\r\n--start 4321\r\n")
    expect run_command("ring --file lead.txt --only truth") == CommandResult {
      exit_code: 1,
      stdout: "Row 3 repeats row 1: 3412\nFalse: 4 changes on 4 bells, with 1 repeat.\n",
    }

    write_file("grandsire.txt", grandsire_doubles)
    calls = "--call b=3.1 --call s=3.123 --calling pbpbps"
    expect run_command("ring --file grandsire.txt {calls} --only truth")
      == CommandResult { stdout: "True: 120 changes on 5 bells, and no row repeats.\n" }
  })
}

test "a line break inside a change splits it in two" with scenarios {
  with_tool(() => {
    expect run_command("ring --file -", input: "x16x16x1\n6,12\n")
      == run_command("ring x16x16x1.6,12")
  })
}

test "a dash in a file is an x" with scenarios {
  with_tool(() => {
    expect run_command("ring --file - --only rows", input: "14 -- 14\n")
      == CommandResult { ..prints_rows("1234 1324 3142 1324 1234"), exit_code: 1 }
    for text in ["14 -N 4", "14-n 4", "14 -n.4", "14.-n 4"] {
      expect run_command("ring --file -", input: text) == run_command("ring 14xN.4")
    }

    expect run_command("ring --file -", input: "-h") == run_command("ring xH")
    expect run_command("ring --file -", input: "-- --bells 4") == run_command("ring xx -n 4")
  })
}

test "ring says what's wrong with a file" with scenarios {
  with_tool(() => {
    write_file("bob.txt", "{plain_bob_minor}\n")
    expect run_command("ring x14 --file bob.txt")
      == refuses("ring takes NOTATION or --file, but not both")
    expect run_command("ring", input: "x14")
      == refuses("ring needs NOTATION or --file (see --help)")
    expect run_command("ring --file missing") == refuses("\"missing\": no such file or folder")
    expect run_command("ring --file -", input: ['x', 0xff])
      == refuses("the notation isn't UTF-8 text")
    for text in ["", "\u{feff}", " \r\n", "--bells 6\n", "--start 21"] {
      expect run_command("ring --file -", input: text) == refuses("notation: there are no changes")
    }
  })
}
