// These tests run the real main on a simulated machine.
import server/scenarios { CommandResult, run_command, start_command, write_file }
import ./changes
import ./methods {
  bristol_major, cambridge_major, grandsire_doubles, grandsire_triples, plain_bob_doubles,
  plain_bob_major, plain_bob_minor, plain_bob_triples, stedman_triples,
}
import ./tool { prints_rows, refuses, with_tool }

// These are the same as the standard calls. A test that gives them tries the ringer's own
// definitions, and one that leaves them out tries the standard calls.
const own_calls = "--call b=14 --call s=1234"

test "ring prints rows until the opening one returns" with scenarios {
  with_tool(() => {
    expect run_command("ring x14 --only rows")
      == prints_rows("1234 2143 2413 4231 4321 3412 3142 1324 1234")
    expect run_command("ring -14") == run_command("ring x14")
    expect run_command("ring x --bells 6 --only rows") == prints_rows("123456 214365 123456")
    expect run_command("ring x --start 4321 --only rows") == prints_rows("4321 3412 4321")
  })
}

test "notation that reads as an option goes after --" with scenarios {
  with_tool(() => {
    expect run_command("ring --") == refuses("ring needs NOTATION or --file (see --help)")
    expect run_command("ring --only rows -- --") == prints_rows("12 21 12")
    expect run_command("ring -- -h") == run_command("ring xH")
  })
}

test "ring gives a verdict, and exits with 1 if it's false" with scenarios {
  with_tool(() => {
    expect run_command("ring {plain_bob_minor} --only truth")
      == CommandResult { stdout: "True: 60 changes on 6 bells, and no row repeats.\n" }
    expect run_command("ring x.14.14.x --only truth") == CommandResult {
      exit_code: 1,
      stdout: "Row 3 repeats row 1: 2143\nFalse: 4 changes on 4 bells, with 1 repeat.\n",
    }

    expect run_command("ring x.14.14.x --only rows").exit_code == 1
  })
}

test "ring prints the rows, a path and the repeats side by side" with scenarios {
  table_text = """
    0      1234  . 2 . .
    1  x   2143  2 . . .
    2  14  2413  2 . . .
    3  14  2143  2 . . .  repeats row 1
    4  x   1234  . 2 . .  end of lead 1

    Row 3 repeats row 1: 2143
    False: 4 changes on 4 bells, with 1 repeat.

    """
  with_tool(() => {
    expect run_command("ring x14.14x --path 2")
      == CommandResult { exit_code: 1, stdout: table_text }
  })
}

test "a path is printed a lead at a time" with scenarios {
  with_tool(() => {
    expect run_command("ring x14x14,12 --only path").stdout
      == "4 3 2 1 1 2 3 4 3\n3 4 4 3 2 1 1 2 2\n2 1 1 2 3 4 4 3 4\n"
    expect run_command("ring xx14 --only path").stdout == "4 3 4\n"
    expect run_command("ring x -n 12 --only path -p e").stdout == "11 12\n12 11\n"
    expect run_command("ring x -n 12 --only path -p 10").stdout == "10 9\n9 10\n"
    expect run_command("ring x14 -p 5") == refuses("--path: there's no bell '5' on 4 bells")
  })
}

test "a path is printed as numbers, whatever the bell's symbol is" with scenarios {
  path = """
    11 12 12
    12 11 10
    10 9 8
    8 7 6
    6 5 4
    4 3 2
    2 1 1
    1 2 3
    3 4 5
    5 6 7
    7 8 9
    9 10 11

    """
  with_tool(() => {
    expect run_command("ring x1 -n 12 --path e --only path") == CommandResult { stdout: path }
  })
}

test "short notation is rung on the fewest bells that it names" with scenarios {
  short_bristol = "x5x4.5x5.36.4x4.5x4x1,1"
  with_tool(() => {
    expect run_command("ring {short_bristol} --only truth").stdout.lines().last()
      == "False: 160 changes on 6 bells, with 50 repeats."
    expect run_command("ring {short_bristol} -n 8") == run_command("ring {bristol_major}")
  })
}

test "calls are rung, and marked where they begin" with scenarios {
  table_text = """
    0       123  . . 3
    1  3    213  . . 3
    2  1    231  . 3 .  end of lead 1
    3  123  231  . 3 .  call s, repeats row 2
    4  1    213  . . 3  end of lead 2, repeats row 1
    5  3    123  . . 3

    Row 3 repeats row 2: 231
    Row 4 repeats row 1: 213
    False: 5 changes on 3 bells, with 2 repeats.

    """
  with_tool(() => {
    expect run_command("ring 3.1 --call s=123@1 --calling ps")
      == CommandResult { exit_code: 1, stdout: table_text }
    expect run_command("ring {plain_bob_doubles} --call b=145 --calling pppb --only truth")
      == CommandResult { stdout: "True: 120 changes on 5 bells, and no row repeats.\n" }
  })
}

test "a call may be made inside the lead, as in Stedman" with scenarios {
  with_tool(() => {
    expect run_command("ring {stedman_triples} --call b=5@3 --calling b --only truth")
      == CommandResult { stdout: "True: 84 changes on 7 bells, and no row repeats.\n" }
  })
}

test "the calling is printed a course at a time" with scenarios {
  with_tool(() => {
    expect run_command("ring {plain_bob_minor} --only calling")
      == CommandResult { stdout: "ppppp\n" }
    expect run_command("ring {plain_bob_minor} --call B=14 --calling PPPPB --only calling").stdout
      == "ppppb ppppb ppppb\n"

    // The touch comes round in its second lead, before that lead's call.
    expect run_command("ring x14 --call b=1234 --calling b --only calling").stdout == "bp\n"
  })
}

test "each course is printed with its last row and its calls" with scenarios {
  with_tool(() => {
    expect run_command("ring {plain_bob_minor} --only courses")
      == CommandResult { stdout: "123456\n" }

    calls = "--call b=3.1 --call s=3.123 --calling pbpbps"
    expect run_command("ring {grandsire_doubles} {calls} --observe 3 --only courses")
      == CommandResult { stdout: "14325  I W sB W B\n12345  sT\n" }
  })
}

test "an unfinished lead's call is named as if the lead were finished" with scenarios {
  with_tool(() => {
    // The tenor is back in fourth's after two changes, but would end the lead in third's.
    expect run_command("ring xx14 --call b=x12 --calling b --only courses").stdout == "1234  W\n"

    // The second lead's call never begins.
    expect run_command("ring x14 --call b=1234 --calling b --only courses").stdout == "1234  W\n"
  })
}

test "--observe chooses the bell whose return ends a course, and --path doesn't" with scenarios {
  with_tool(() => {
    expect run_command("ring x14x14,12 --only calling --observe 1").stdout == "p p p\n"
    expect run_command("ring x14x14,12 --only calling --path 1").stdout == "ppp\n"
    expect run_command("ring x14x14,12 --observe 1") == run_command("ring x14x14,12")
    expect run_command("ring x14 --observe 5")
      == refuses("--observe: there's no bell '5' on 4 bells")
  })
}

test "ring says what's wrong with a call" with scenarios {
  with_tool(() => {
    expect run_command("ring x16 --call b=14")
      == refuses("--call needs --calling or --positions, to say which leads have the call")
    expect run_command("ring x16 --call b=18 --calling b")
      == refuses("--call b: there's no place 8 on 6 bells")
    expect run_command("ring x14 --calling pb")
      == refuses("--calling: 'b' is neither p, for a plain lead, nor a call that --call defines")
    expect run_command("ring x16 --calling pbx")
      == refuses("--calling: 'x' is neither p, for a plain lead, nor a call that --call defines")
    expect run_command("ring x16 --call p=14 --calling p")
      == refuses("--call p: a call's name is one letter, other than p")
    expect run_command("ring x16 --call b=14@3 --calling b")
      == refuses("--call b: @ needs the number of a change in the lead, from 1 to 2")
    expect run_command("ring x16 --call b=x14@2 --calling b")
      == refuses("--call b: its changes don't fit in the lead")
    expect run_command("ring x16 --call b=14 --call B=12 --calling b")
      == refuses("--calling: call 'b' is defined twice")
    expect run_command("ring x16 --calling ' '") == refuses("--calling: there are no leads")
  })
}

test "published compositions have their course ends and lengths" with scenarios {
  extent = """
    145236  W H
    134256  W
    125346  W H
    142356  W
    135426  W H
    124356  W sH
    135246  W H
    143256  W
    125436  W H
    132456  W
    145326  W H
    123456  W sH

    """
  with_tool(() => {
    expect run_command(
      "ring {plain_bob_minor} {own_calls} --positions '3(W H W) sH' --only courses"
    ) == CommandResult { stdout: extent }
    expect run_command(
      "ring {cambridge_major} {own_calls} --positions 'B 3H 4(2M 2W 3H)' --only truth"
    ) == CommandResult { stdout: "True: 5,056 changes on 8 bells, and no row repeats.\n" }
  })
}

test "positions start again only after a course end" with scenarios {
  with_tool(() => {
    expect run_command("ring {plain_bob_major} --call b=14 --positions 'M W' --only calling")
      == CommandResult { exit_code: 1, stdout: "pppppbp bpppppp ".repeat(5).trim() + "\n" }
  })
}

test "a calling can pass over a call's first chance, and positions can't" with scenarios {
  with_tool(() => {
    expect run_command("ring {plain_bob_major} --calling 'bpppppp ppppppb' --only courses")
      == CommandResult {
        exit_code: 1,
        stdout: "15243678  W\n14523678  H\n13425678  W\n12345678  H\n",
      }

    expect run_command("ring {plain_bob_major} --positions 'W H' --only truth")
      == CommandResult { stdout: "True: 224 changes on 8 bells, and no row repeats.\n" }
  })
}

test "positions are those of the observation bell, and not of the path's" with scenarios {
  options = "--positions '( Sb st ) :4' --observe 5 --path 2 --only courses"
  with_tool(() => {
    expect run_command("ring {plain_bob_minor} {own_calls} {options}") == CommandResult {
      stdout: "143652  sB sT\n126354  F\n136452  sB sT\n124653  F\n164352  sB sT\n123456  F\n",
    }
  })
}

test "a touch may come round between its last call and the course end" with scenarios {
  with_tool(() => {
    expect run_command("ring {cambridge_major} {own_calls} --positions 'W sW' --only courses")
      == CommandResult { stdout: "15243678  W\n12345678  sW\n" }
  })
}

test "a return before the last call is a repeat" with scenarios {
  with_tool(() => {
    printed = run_command("ring {plain_bob_minor} {own_calls} --positions 4H --only truth")
    expect printed.exit_code == 1 and printed.stdout.starts_with("Row 180 repeats row 0: 123456\n")
  })
}

test "ring says which call can't be reached" with scenarios {
  with_tool(() => {
    expect run_command("ring {plain_bob_minor} {own_calls} --positions sW --observe 1")
      == refuses("--positions: plain leads would never bring up call 1, 'sW'")
    for call in [":0", ":1", "s:7", ":99999999999999999999"] {
      expect run_command("ring {plain_bob_minor} {own_calls} --positions '2W 3{call} H'")
        == refuses("--positions: plain leads would never bring up call 3, '{call}'")
    }

    // A bob takes the tenor into the hunt, where plain leads leave it.
    expect run_command("ring {grandsire_doubles} --call b=3.1 --positions I")
      == refuses("--positions: plain leads would never reach a course end after the last call, 'I'")
  })
}

test "ring says what's wrong with its positions" with scenarios {
  (options, message) = each(
    ("''", "there are no calls"),
    ("'W(H)'", "can't read 'W(H)'. Put spaces between calls, as in 2H sW :6 3(W H)"),
    ("'2(W H'", "the brackets don't match"),
    ("'W ()'", "a group needs at least one call"),
    ("xH", "'xH' needs call 'x', which --call doesn't define"),
    ("pH", "'pH' isn't a call, since p is a plain lead"),
    ("'99999(99999(99999(99999H)))'", "there are more than 10,000 calls"),
    ("H --call S=1256", "call 's' is defined twice"),
  )
  with_tool(() => {
    expect run_command("ring {plain_bob_minor} {own_calls} --positions {options}")
      == refuses("--positions: {message}")
  })
}

test "a missing space after B doesn't drop that call" with scenarios {
  with_tool(() => {
    expect run_command("ring {cambridge_major} --positions 'B W' --only truth").stdout
      .contains("1,056 changes")
    expect run_command("ring {cambridge_major} --positions BW --only truth") == refuses(
      "--positions: 'BW' begins with a capital B. Use a space after it for Before, or a small b for a bob"
    )
  })
}

test "any capital but B may be a call's letter" with scenarios {
  with_tool(() => {
    expect run_command("ring {plain_bob_major} --call w=16 --positions WH --only courses")
      == CommandResult {
        stdout: "14263578  wH\n16452378  wH\n15634278  wH\n13526478  wH\n12345678  wH\n",
      }
  })
}

test "positions may use the standard bob and single" with scenarios {
  with_tool(() => {
    expect run_command("ring {plain_bob_minor} --positions '3(W H W) sH' --only truth")
      == CommandResult { stdout: "True: 720 changes on 6 bells, and no row repeats.\n" }
    expect run_command("ring 7.1.7.1.7.1.7,2 --positions 'W sH' --only courses")
      == CommandResult { stdout: "1542367  W sH\n1325467  W sH\n1453267  W sH\n1234567  W sH\n" }
    expect run_command("ring {bristol_major} --positions '2H sH' --only courses") == CommandResult {
      stdout: "14235678  H\n13425678  H\n13245678  sH\n14325678  H\n12435678  H\n12345678  sH\n",
    }

    expect run_command("ring x1x1x1,2 --bells 6 --positions 4H --only courses")
      == CommandResult { exit_code: 1, stdout: "142356  H\n134256  H\n123456  H\n".repeat(2) }
  })
}

test "a bob at Wrong in Plain Bob Triples is the one that it is in Major" with scenarios {
  with_tool(() => {
    expect run_command("ring {plain_bob_triples} --positions W --only courses")
      == CommandResult { stdout: "1524367  W\n1354267  W\n1234567  W\n" }
  })
}

test "W and M go by the method, whatever its covers and whoever defines its calls" with scenarios {
  caters = """
    143652789  M
    163254789  M
    123456789  M
    152436789  W
    135426789  W
    123456789  W

    """
  with_tool(() => {
    expect run_command("ring {plain_bob_triples} -n 8 --positions 'W sH' --only courses")
      == CommandResult {
        stdout: "15423678  W sH\n13254678  W sH\n14532678  W sH\n12345678  W sH\n",
      }

    expect run_command("ring 9.1.9.1.9.1.9.1.9,129 --call b=14 --positions '3M 3bW' --only courses")
      == CommandResult { exit_code: 1, stdout: caters }
    expect run_command("ring {grandsire_triples} --call b=3.1 --positions W --only courses")
      == CommandResult { stdout: "1436527  W\n1632547  W\n1234567  W\n" }
  })
}

fn plain_bob_on(bells: Int) -> Text {
  last = changes.symbols[bells - 1..bells]
  if bells % 2 == 0 {
    "x1{last}".repeat(bells / 2) + ",12"
  } else {
    "{last}.1.".repeat(bells / 2) + "{last},12{last}"
  }
}

// This goes by what a ringer knows the positions for, and not by their places.
test "in Plain Bob, a position gives the same course end on any number of bells" with scenarios {
  (working, covers) = (each(7..=32), each(0, 1))
  (position, front) = each(("H", "142356"), ("W", "152436"), ("M", "143652"))
  options = "-n {working + covers} --positions {position} --only courses"
  with_tool(() => {
    expect run_command("ring {plain_bob_on(working)} {options}").stdout.lines().first()
      == "{front}{changes.symbols[6..working + covers]}  {position}"
  })
}

test "a method has the standard calls however it's spelled or given" with scenarios {
  method = each("-16-16-16-16-16-12", "x6x6x6,2", "x1x1x1,2 --start 123456", "--file bob.txt")
  with_tool(() => {
    write_file("bob.txt", "x1x1x1,2\n--bells 6\n")
    expect run_command("ring {method} --positions 'W sH'")
      == run_command("ring {plain_bob_minor} {own_calls} --positions 'W sH'")
  })
}

test "a call that's defined takes the place of one standard call" with scenarios {
  with_tool(() => {
    expect run_command("ring {plain_bob_major} --call s=1256 --positions 'H sH' --only courses")
      == CommandResult {
        stdout: "14235678  H\n14236578  sH\n13426578  H\n13425678  sH\n12345678  H\n",
      }

    expect run_command("ring {plain_bob_minor} --call B=1234 --positions 'H sH' --only rows")
      == run_command("ring {plain_bob_minor} {own_calls} --positions 2sH --only rows")
    expect run_command("ring {plain_bob_minor} --call b=14 --call b=14 --positions H")
      == refuses("--positions: call 'b' is defined twice")
  })
}

test "a call that's neither standard nor defined is refused" with scenarios {
  (arguments, written, name) = each(
    ("{grandsire_triples} --positions 3H", "H", "b"),
    ("{stedman_triples} --positions sH", "sH", "s"),
    ("{plain_bob_doubles} --call b=145 --positions 'H sH'", "sH", "s"),
    ("{cambridge_major} --positions 'W xH'", "xH", "x"),
    // It's the plain lead that counts, and not one with a call.
    ("{grandsire_triples} --call b=127 --positions sH", "sH", "s"),
  )
  with_tool(() => {
    expect run_command("ring {arguments}")
      == refuses("--positions: '{written}' needs call '{name}', which --call doesn't define")
  })
}

test "the letters of standard calls ring the same rows through --calling" with scenarios {
  method =
    each(plain_bob_minor, "7.1.7.1.7.1.7,2", bristol_major, "{plain_bob_major} --call s=1256")
  with_tool(() => {
    letters = run_command("ring {method} --positions 'H sH' --only calling").stdout.trim()
    expect letters.contains("b") and letters.contains("s")
    expect run_command("ring {method} --calling '{letters}'")
      == run_command("ring {method} --positions 'H sH'")
  })
}

test "a cover isn't the observation bell, and isn't counted for Home" with scenarios {
  with_tool(() => {
    expect run_command("ring {plain_bob_doubles} -n 6 --call b=145 --positions 3H --only truth")
      == CommandResult { stdout: "True: 120 changes on 6 bells, and no row repeats.\n" }
  })
}

test "the observation bell is the highest working one, whichever bell covers" with scenarios {
  with_tool(() => {
    expect run_command(
      "ring {plain_bob_doubles} --start 263451 --call b=145 --positions 3H --only courses"
    ) == CommandResult { stdout: "264531  H\n265341  H\n263451  H\n" }
  })
}

test "a cover doesn't give a method the standard calls" with scenarios {
  with_tool(() => {
    expect run_command("ring {grandsire_triples} -n 8 --calling ppb")
      == refuses("--calling: 'b' is neither p, for a plain lead, nor a call that --call defines")
  })
}

test "a cover can still be followed, observed, or moved by a call that's defined" with scenarios {
  doubles = "{plain_bob_doubles} -n 6"
  with_tool(() => {
    expect run_command("ring {doubles} --only path").stdout == "6 6 6 6 6 6 6 6 6 6 6\n".repeat(4)
    expect run_command("ring {doubles} --observe 6 --only calling").stdout == "p p p p\n"
    expect run_command(
      "ring {doubles} --call b=145 --observe 6 --positions :6 --only courses"
    ).stdout.starts_with("123546  :6\n")
    expect run_command("ring {doubles} --call b=14 --calling b --only rows").stdout.lines()[10]
      == "123564"
  })
}

test "a touch can't have both a calling and positions" with scenarios {
  with_tool(() => {
    expect run_command("ring {plain_bob_minor} {own_calls} --positions H --calling b")
      == refuses("ring takes --calling or --positions, but not both")
  })
}

test "no option but --call can be given twice" with scenarios {
  (options, name) = each(
    ("-n 6 --bells 8", "--bells"),
    ("--start 2134 --start 1234", "--start"),
    ("-p 1 -p 2", "--path"),
    ("--call b=14 --calling bbb --calling pb", "--calling"),
    ("--positions H --positions W", "--positions"),
    ("--observe 1 --observe 2", "--observe"),
    ("--only rows --only truth", "--only"),
    ("--file a --file b", "--file"),
  )
  with_tool(() => {
    expect run_command("ring x14 {options}") == refuses("{name} was given twice (see --help)")
  })
}

test "ring says what's wrong with its input" with scenarios {
  with_tool(() => {
    expect run_command("ring x18 -n 6") == refuses("notation: there's no place 8 on 6 bells")
    expect run_command("ring x1?") == refuses("notation: '?' isn't a place, an x, a dot or a comma")
    expect run_command("ring x1614")
      == refuses("notation: place 1 can't follow place 6 in one change. Is a dot missing?")
    expect run_command("ring x13")
      == refuses("notation: 13 leaves the bell in place 2 nobody to swap with")
    expect run_command("ring .") == refuses("notation: there are no changes")
    expect run_command("ring x16,") == refuses("notation: a comma needs changes on both sides")
    expect run_command("ring x --start ' '") == refuses("--start: a row needs at least one bell")
    expect run_command("ring x --start 12x") == refuses("--start: 'x' isn't a bell")
    expect run_command("ring x --start 1245") == refuses("--start: bell 3 is missing")
    expect run_command("ring x --start 1224") == refuses("--start: bell 2 is there twice")
    expect run_command("ring x --start 1234 -n 6")
      == refuses("--start has 4 bells, but --bells is 6")
    expect run_command("ring x -n 0").exit_code == 2
    expect run_command("ring x -n 34").exit_code == 2
  })
}

test "ring takes its notation from a file or standard input" with scenarios {
  with_tool(() => {
    write_file("bob.txt", "{plain_bob_minor}\n")
    expect run_command("ring --file bob.txt --only truth")
      == CommandResult { stdout: "True: 60 changes on 6 bells, and no row repeats.\n" }
    expect run_command("ring --file - --only rows", input: "x --bells 4\n")
      == prints_rows("1234 2143 1234")

    write_file("lead.txt", "\u{feff}x14\r\n\t14x\r\n--start 4321\r\n")
    expect run_command("ring --file lead.txt --only truth") == CommandResult {
      exit_code: 1,
      stdout: "Row 3 repeats row 1: 3412\nFalse: 4 changes on 4 bells, with 1 repeat.\n",
    }

    write_file("grandsire.txt", grandsire_doubles)
    calls = "--call b=3.1 --call s=3.123 --calling pbpbps"
    expect run_command("ring --file grandsire.txt {calls} --only truth")
      == CommandResult { stdout: "True: 120 changes on 5 bells, and no row repeats.\n" }
  })
}

test "a line break inside a change splits it in two" with scenarios {
  with_tool(() => {
    expect run_command("ring --file -", input: "x16x16x1\n6,12\n")
      == run_command("ring x16x16x1.6,12")
  })
}

test "a dash in a file is an x" with scenarios {
  with_tool(() => {
    expect run_command("ring --file - --only rows", input: "14 -- 14\n")
      == CommandResult { ..prints_rows("1234 1324 3142 1324 1234"), exit_code: 1 }
    for text in ["14 -N 4", "14-n 4", "14 -n.4", "14.-n 4"] {
      expect run_command("ring --file -", input: text) == run_command("ring 14xN.4")
    }

    expect run_command("ring --file -", input: "-h") == run_command("ring xH")
    expect run_command("ring --file -", input: "-- --bells 4") == run_command("ring xx -n 4")
  })
}

fn refuses_option(word: Str) -> CommandResult {
  refuses(
    "notation: '{word}' is an option. If you meant it as notation, write xN for -n, or xP for -p"
  )
}

test "-n in a file isn't rung as notation" with scenarios {
  with_tool(() => {
    write_file("bob.txt", "x1x1x1,2 -n 6\n")
    expect run_command("ring --file bob.txt --only truth") == refuses_option("-n")
  })
}

test "the refusal names the option, whatever else is wrong with the notation" with scenarios {
  word = each("-n", "-p")
  with_tool(() => {
    for text in ["{word}", "\u{feff}{word} 6 x", "x {word} 21 --only rows", "x {word} --bells 26"] {
      expect run_command("ring --file -", input: text) == refuses_option(word)
    }

    expect run_command("ring -- {word}") == refuses_option(word)
    expect run_command("ring 'x14 {word} 4'") == refuses_option(word)
  })
}

test "-n is still notation in a call" with scenarios {
  with_tool(() => {
    expect run_command("ring xN --call b=-n --calling b")
      == run_command("ring xN --call b=xN --calling b")
    expect run_command("ring xN --call b=-n --calling b").exit_code == 0
  })
}

// The options come from --help, so this covers any that's added later. Only -h is notation, as xH.
test "no option of ring's is rung as notation" with scenarios {
  gap = each(" ", "\t", "\r\n", "\u{a0}", "\u{2028}")
  with_tool(() => {
    help = run_command("ring --help").stdout
    options = help.words().map(word => word.trim_suffix(",")).filter(word => word.starts_with("-"))
    expect options.has("-n") and options.has("--only")
    for option in options.filter(word => word != "-h") {
      for words in [
        ["x16", option, "6", "x"],
        [option, "6", "x16", "x"],
        ["x", "6", "x16", option],
      ] {
        text = words.join(gap)
        for refusal in [
          run_command("ring -- '{text}'"),
          run_command("ring --file -", input: text),
        ] {
          expect (text, refusal.exit_code, refusal.stdout) == (text, 2, "")
        }
      }
    }
  })
}

test "all but one option at the end of a file is notation" with scenarios {
  text = each(
    "x --bells 4 14",
    "x --bells 4 --bells 4",
    "x --bells 4 --start 2134",
    "x --start 2134 --bells 4",
    "x --start 2 1 3 4",
    "--bells 4 x",
    "x --bells",
    "x --bells=4",
    "x--bells 4",
    "x --BELLS 4",
    "x --only rows",
    "x --file other",
    "x --help",
    "x \u{feff}14",
  )
  with_tool(() => {
    refusal = run_command("ring --file -", input: text)
    expect refusal.exit_code == 2 and refusal == run_command("ring -- '{text}'")
  })
}

test "a file's option counts as if it were on the command line" with scenarios {
  with_tool(() => {
    write_file("lead.txt", "x --bells 4\n")
    expect run_command("ring --file lead.txt -n 4")
      == refuses("--bells was given twice, in the file and on the command line")
    expect run_command("ring --file - --start 21", input: "x --start 21")
      == refuses("--start was given twice, in the file and on the command line")
    expect run_command("ring --file lead.txt --start 4321") == run_command("ring x --start 4321")
    expect run_command("ring --file lead.txt --start 21")
      == refuses("--start has 2 bells, but --bells is 4")
    expect run_command("ring --file -", input: "x --bells 34") == refuses("--bells must be 1 to 33")
    expect run_command("ring --file -", input: "x --bells E")
      == refuses("--bells has to be an integer")
  })
}

test "a file's option takes just the values that the command line does" with scenarios {
  name = each("--bells", "--start")
  value = each("1", "21", "33", "0", "34", "+4", "-4", "04", "4.0", "1_0", "-h", "9".repeat(30))
  with_tool(() => {
    from_file = run_command("ring --file -", input: "x {name} {value}")
    expected = run_command("ring x {name}={value}")
    expect (from_file.exit_code, from_file.stdout) == (expected.exit_code, expected.stdout)
  })
}

test "ring says what's wrong with a file" with scenarios {
  with_tool(() => {
    write_file("bob.txt", "{plain_bob_minor}\n")
    expect run_command("ring x14 --file bob.txt")
      == refuses("ring takes NOTATION or --file, but not both")
    expect run_command("ring", input: "x14")
      == refuses("ring needs NOTATION or --file (see --help)")
    expect run_command("ring --file missing") == refuses("\"missing\": no such file or folder")
    expect run_command("ring --file -", input: ['x', 0xff])
      == refuses("the notation isn't UTF-8 text")
    for text in ["", "\u{feff}", " \r\n", "--bells 6\n", "--start 21"] {
      expect run_command("ring --file -", input: text) == refuses("notation: there are no changes")
    }
  })
}

test "ring doesn't wait for input that it won't use" with scenarios {
  (arguments, exit_code) = each(("x14", 0), ("-", 0), ("", 2), ("x14 --file -", 2))
  with_tool(() => {
    expect start_command("ring {arguments}").wait_for_exit(1m) == exit_code
  })
}

test "compress recovers well-known methods from their rows" with scenarios {
  method = each(plain_bob_minor, grandsire_doubles, "3.1.5.3.1.3,1", cambridge_major, "x1Tx14,12")
  with_tool(() => {
    rows = run_command("ring {method} --only rows").stdout
    expect run_command("compress", input: rows) == CommandResult { stdout: "{method}\n" }
  })
}

test "compress reads a file, and says what's wrong with it" with scenarios {
  with_tool(() => {
    write_file("rows", "\u{feff}1234\n2143\n2413\n")
    expect run_command("compress rows") == CommandResult { stdout: "x14\n", stderr: no_return }
    expect run_command("compress missing") == refuses("\"missing\": no such file or folder")
    expect run_command("compress -", input: "123\n312")
      == refuses("line 2: bell 3 moves more than one place")
    expect run_command("compress", input: "1234\n2143\n4213\n")
      == refuses("line 3: bell 4 moves more than one place")
    expect run_command("compress", input: "123")
      == refuses("it takes at least two rows to make a change")
    expect run_command("compress", input: "123\n\n122") == refuses("line 3: bell 2 is there twice")
    expect run_command("compress", input: "123\n21")
      == refuses("line 2: this row has 2 bells, but the first has 3")
    expect run_command("compress", input: [0xff]) == refuses("the rows aren't UTF-8 text")
    expect run_command("compress", input: "12\n21\n12\n21") == CommandResult {
      stdout: "x\n",
      stderr: "bells: note: the opening row returns on line 3, so ring would stop there\n",
    }
  })
}

test "compress counts blank lines when it says where the opening row returns" with scenarios {
  with_tool(() => {
    write_file("rows.txt", "4321\n3412\n\n4321\n4231\n")
    expect run_command("compress rows.txt") == CommandResult {
      stdout: "xx14 --start 4321\n",
      stderr: "bells: note: the opening row returns on line 4, so ring would stop there\n",
    }
  })
}

const no_return = "bells: note: the rows don't come round, so ring would go on past them\n"

test "compress says if the rows don't come round" with scenarios {
  with_tool(() => {
    expect run_command("compress", input: "1234\n2143\n2413\n4231\n4321\n")
      == CommandResult { stdout: "x14\n", stderr: no_return }

    // This is a plain course of Plain Bob Minor, without its opening rounds.
    rows = run_command("ring {plain_bob_minor} --only rows").stdout.trim_prefix("123456\n")
    recovered = run_command("compress", input: rows)
    expect recovered.exit_code == 0 and recovered.stderr == no_return
  })
}

test "a reader that goes away ends the tool with 141" with scenarios {
  with_tool(() => {
    process = start_command("ring x16")
    process.close_output()
    expect process.wait_for_exit(1m) == 141
  })
}
