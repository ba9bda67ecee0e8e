// Which calls ring makes, and in which leads.
import server/scenarios { CommandResult, run_command, write_file }
import ./changes
import ./methods {
  bristol_major, cambridge_major, grandsire_doubles, grandsire_triples, plain_bob_doubles,
  plain_bob_major, plain_bob_minor, plain_bob_triples, stedman_triples,
}
import ./tool { refuses, with_tool }

// These are the same as the standard calls. A test that gives them tries the ringer's own
// definitions, and one that leaves them out tries the standard calls.
const own_calls = "--call b=14 --call s=1234"

fn plain_bob_on(bells: Int) -> Text {
  last = changes.symbols[bells - 1..bells]
  if bells % 2 == 0 {
    "x1{last}".repeat(bells / 2) + ",12"
  } else {
    "{last}.1.".repeat(bells / 2) + "{last},12{last}"
  }
}

// Calls and callings

test "calls are rung, and marked where they begin" with scenarios {
  table_text = """
    0       123  . . 3
    1  3    213  . . 3
    2  1    231  . 3 .  end of lead 1
    3  123  231  . 3 .  call s, repeats row 2
    4  1    213  . . 3  end of lead 2, repeats row 1
    5  3    123  . . 3

    Row 3 repeats row 2: 231
    Row 4 repeats row 1: 213
    False: 5 changes on 3 bells, with 2 repeats.

    """
  with_tool(() => {
    expect run_command("ring 3.1 --call s=123@1 --calling ps")
      == CommandResult { exit_code: 1, stdout: table_text }
    expect run_command("ring {plain_bob_doubles} --call b=145 --calling pppb --only truth")
      == CommandResult { stdout: "True: 120 changes on 5 bells, and no row repeats.\n" }
  })
}

test "a call may be made inside the lead, as in Stedman" with scenarios {
  with_tool(() => {
    expect run_command("ring {stedman_triples} --call b=5@3 --calling b --only truth")
      == CommandResult { stdout: "True: 84 changes on 7 bells, and no row repeats.\n" }
  })
}

test "ring says what's wrong with a call" with scenarios {
  with_tool(() => {
    expect run_command("ring x16 --call b=14")
      == refuses("--call needs --calling or --positions, to say which leads have the call")
    expect run_command("ring x16 --call b=18 --calling b")
      == refuses("--call b: there's no place 8 on 6 bells")
    expect run_command("ring x14 --calling pb")
      == refuses("--calling: 'b' is neither p, for a plain lead, nor a call that --call defines")
    expect run_command("ring x16 --calling pbx")
      == refuses("--calling: 'x' is neither p, for a plain lead, nor a call that --call defines")
    expect run_command("ring x16 --call p=14 --calling p")
      == refuses("--call p: a call's name is one letter, other than p")
    expect run_command("ring x16 --call b=14@3 --calling b")
      == refuses("--call b: @ needs the number of a change in the lead, from 1 to 2")
    expect run_command("ring x16 --call b=x14@2 --calling b")
      == refuses("--call b: its changes don't fit in the lead")
    expect run_command("ring x16 --call b=14 --call B=12 --calling b")
      == refuses("--calling: call 'b' is defined twice")
    expect run_command("ring x16 --calling ' '") == refuses("--calling: there are no leads")
  })
}

test "a touch can't have both a calling and positions" with scenarios {
  with_tool(() => {
    expect run_command("ring {plain_bob_minor} {own_calls} --positions H --calling b")
      == refuses("ring takes --calling or --positions, but not both")
  })
}

// Positions

test "published compositions have their course ends and lengths" with scenarios {
  extent = """
    145236  W H
    134256  W
    125346  W H
    142356  W
    135426  W H
    124356  W sH
    135246  W H
    143256  W
    125436  W H
    132456  W
    145326  W H
    123456  W sH

    """
  with_tool(() => {
    expect run_command(
      "ring {plain_bob_minor} {own_calls} --positions '3(W H W) sH' --only courses"
    ) == CommandResult { stdout: extent }
    expect run_command(
      "ring {cambridge_major} {own_calls} --positions 'B 3H 4(2M 2W 3H)' --only truth"
    ) == CommandResult { stdout: "True: 5,056 changes on 8 bells, and no row repeats.\n" }
  })
}

test "positions start again only after a course end" with scenarios {
  with_tool(() => {
    expect run_command("ring {plain_bob_major} --call b=14 --positions 'M W' --only calling")
      == CommandResult { exit_code: 1, stdout: "pppppbp bpppppp ".repeat(5).trim() + "\n" }
  })
}

test "a calling can pass over a call's first chance, and positions can't" with scenarios {
  with_tool(() => {
    expect run_command("ring {plain_bob_major} --calling 'bpppppp ppppppb' --only courses")
      == CommandResult {
        exit_code: 1,
        stdout: "15243678  W\n14523678  H\n13425678  W\n12345678  H\n",
      }

    expect run_command("ring {plain_bob_major} --positions 'W H' --only truth")
      == CommandResult { stdout: "True: 224 changes on 8 bells, and no row repeats.\n" }
  })
}

test "positions are those of the observation bell, and not of the path's" with scenarios {
  options = "--positions '( Sb st ) :4' --observe 5 --path 2 --only courses"
  with_tool(() => {
    expect run_command("ring {plain_bob_minor} {own_calls} {options}") == CommandResult {
      stdout: "143652  sB sT\n126354  F\n136452  sB sT\n124653  F\n164352  sB sT\n123456  F\n",
    }
  })
}

test "a touch may come round between its last call and the course end" with scenarios {
  with_tool(() => {
    expect run_command("ring {cambridge_major} {own_calls} --positions 'W sW' --only courses")
      == CommandResult { stdout: "15243678  W\n12345678  sW\n" }
  })
}

test "a return before the last call is a repeat" with scenarios {
  with_tool(() => {
    printed = run_command("ring {plain_bob_minor} {own_calls} --positions 4H --only truth")
    expect printed.exit_code == 1 and printed.stdout.starts_with("Row 180 repeats row 0: 123456\n")
  })
}

test "a bob at Wrong in Plain Bob Triples is the one that it is in Major" with scenarios {
  with_tool(() => {
    expect run_command("ring {plain_bob_triples} --positions W --only courses")
      == CommandResult { stdout: "1524367  W\n1354267  W\n1234567  W\n" }
  })
}

test "W and M go by the method, whatever its covers and whoever defines its calls" with scenarios {
  caters = """
    143652789  M
    163254789  M
    123456789  M
    152436789  W
    135426789  W
    123456789  W

    """
  with_tool(() => {
    expect run_command("ring {plain_bob_triples} -n 8 --positions 'W sH' --only courses")
      == CommandResult {
        stdout: "15423678  W sH\n13254678  W sH\n14532678  W sH\n12345678  W sH\n",
      }

    expect run_command("ring 9.1.9.1.9.1.9.1.9,129 --call b=14 --positions '3M 3bW' --only courses")
      == CommandResult { exit_code: 1, stdout: caters }
    expect run_command("ring {grandsire_triples} --call b=3.1 --positions W --only courses")
      == CommandResult { stdout: "1436527  W\n1632547  W\n1234567  W\n" }
  })
}

// This goes by what a ringer knows the positions for, and not by their places.
test "in Plain Bob, a position gives the same course end on any number of bells" with scenarios {
  (working, covers) = (each(7..=32), each(0, 1))
  (position, front) = each(("H", "142356"), ("W", "152436"), ("M", "143652"))
  options = "-n {working + covers} --positions {position} --only courses"
  with_tool(() => {
    expect run_command("ring {plain_bob_on(working)} {options}").stdout.lines().first()
      == "{front}{changes.symbols[6..working + covers]}  {position}"
  })
}

test "a missing space after B doesn't drop that call" with scenarios {
  with_tool(() => {
    expect run_command("ring {cambridge_major} --positions 'B W' --only truth").stdout
      .contains("1,056 changes")
    expect run_command("ring {cambridge_major} --positions BW --only truth") == refuses(
      "--positions: 'BW' begins with a capital B. Use a space after it for Before, or a small b for a bob"
    )
  })
}

test "any capital but B may be a call's letter" with scenarios {
  with_tool(() => {
    expect run_command("ring {plain_bob_major} --call w=16 --positions WH --only courses")
      == CommandResult {
        stdout: "14263578  wH\n16452378  wH\n15634278  wH\n13526478  wH\n12345678  wH\n",
      }
  })
}

test "ring says which call can't be reached" with scenarios {
  with_tool(() => {
    expect run_command("ring {plain_bob_minor} {own_calls} --positions sW --observe 1")
      == refuses("--positions: plain leads would never bring up call 1, 'sW'")
    for call in [":0", ":1", "s:7", ":99999999999999999999"] {
      expect run_command("ring {plain_bob_minor} {own_calls} --positions '2W 3{call} H'")
        == refuses("--positions: plain leads would never bring up call 3, '{call}'")
    }

    // A bob takes the tenor into the hunt, where plain leads leave it.
    expect run_command("ring {grandsire_doubles} --call b=3.1 --positions I")
      == refuses("--positions: plain leads would never reach a course end after the last call, 'I'")
  })
}

test "ring says what's wrong with its positions" with scenarios {
  (options, message) = each(
    ("''", "there are no calls"),
    ("'W(H)'", "can't read 'W(H)'. Put spaces between calls, as in 2H sW :6 3(W H)"),
    ("'2(W H'", "the brackets don't match"),
    ("'W ()'", "a group needs at least one call"),
    ("xH", "'xH' needs call 'x', which --call doesn't define"),
    ("pH", "'pH' isn't a call, since p is a plain lead"),
    ("'99999(99999(99999(99999H)))'", "there are more than 10,000 calls"),
    ("H --call S=1256", "call 's' is defined twice"),
  )
  with_tool(() => {
    expect run_command("ring {plain_bob_minor} {own_calls} --positions {options}")
      == refuses("--positions: {message}")
  })
}

// The standard calls

test "positions may use the standard bob and single" with scenarios {
  with_tool(() => {
    expect run_command("ring {plain_bob_minor} --positions '3(W H W) sH' --only truth")
      == CommandResult { stdout: "True: 720 changes on 6 bells, and no row repeats.\n" }
    expect run_command("ring 7.1.7.1.7.1.7,2 --positions 'W sH' --only courses")
      == CommandResult { stdout: "1542367  W sH\n1325467  W sH\n1453267  W sH\n1234567  W sH\n" }
    expect run_command("ring {bristol_major} --positions '2H sH' --only courses") == CommandResult {
      stdout: "14235678  H\n13425678  H\n13245678  sH\n14325678  H\n12435678  H\n12345678  sH\n",
    }

    expect run_command("ring x1x1x1,2 --bells 6 --positions 4H --only courses")
      == CommandResult { exit_code: 1, stdout: "142356  H\n134256  H\n123456  H\n".repeat(2) }
  })
}

test "a method has the standard calls however it's spelled or given" with scenarios {
  method = each("-16-16-16-16-16-12", "x6x6x6,2", "x1x1x1,2 --start 123456", "--file bob.txt")
  with_tool(() => {
    write_file("bob.txt", "x1x1x1,2\n--bells 6\n")
    expect run_command("ring {method} --positions 'W sH'")
      == run_command("ring {plain_bob_minor} {own_calls} --positions 'W sH'")
  })
}

test "a call that's defined takes the place of one standard call" with scenarios {
  with_tool(() => {
    expect run_command("ring {plain_bob_major} --call s=1256 --positions 'H sH' --only courses")
      == CommandResult {
        stdout: "14235678  H\n14236578  sH\n13426578  H\n13425678  sH\n12345678  H\n",
      }

    expect run_command("ring {plain_bob_minor} --call B=1234 --positions 'H sH' --only rows")
      == run_command("ring {plain_bob_minor} {own_calls} --positions 2sH --only rows")
    expect run_command("ring {plain_bob_minor} --call b=14 --call b=14 --positions H")
      == refuses("--positions: call 'b' is defined twice")
  })
}

test "a call that's neither standard nor defined is refused" with scenarios {
  (arguments, written, name) = each(
    ("{grandsire_triples} --positions 3H", "H", "b"),
    ("{stedman_triples} --positions sH", "sH", "s"),
    ("{plain_bob_doubles} --call b=145 --positions 'H sH'", "sH", "s"),
    ("{cambridge_major} --positions 'W xH'", "xH", "x"),
    // It's the plain lead that counts, and not one with a call.
    ("{grandsire_triples} --call b=127 --positions sH", "sH", "s"),
  )
  with_tool(() => {
    expect run_command("ring {arguments}")
      == refuses("--positions: '{written}' needs call '{name}', which --call doesn't define")
  })
}

test "the letters of standard calls ring the same rows through --calling" with scenarios {
  method =
    each(plain_bob_minor, "7.1.7.1.7.1.7,2", bristol_major, "{plain_bob_major} --call s=1256")
  with_tool(() => {
    letters = run_command("ring {method} --positions 'H sH' --only calling").stdout.trim()
    expect letters.contains("b") and letters.contains("s")
    expect run_command("ring {method} --calling '{letters}'")
      == run_command("ring {method} --positions 'H sH'")
  })
}

// Covers

test "a cover isn't the observation bell, and isn't counted for Home" with scenarios {
  with_tool(() => {
    expect run_command("ring {plain_bob_doubles} -n 6 --call b=145 --positions 3H --only truth")
      == CommandResult { stdout: "True: 120 changes on 6 bells, and no row repeats.\n" }
  })
}

test "the observation bell is the highest working one, whichever bell covers" with scenarios {
  with_tool(() => {
    expect run_command(
      "ring {plain_bob_doubles} --start 263451 --call b=145 --positions 3H --only courses"
    ) == CommandResult { stdout: "264531  H\n265341  H\n263451  H\n" }
  })
}

test "a cover doesn't give a method the standard calls" with scenarios {
  with_tool(() => {
    expect run_command("ring {grandsire_triples} -n 8 --calling ppb")
      == refuses("--calling: 'b' is neither p, for a plain lead, nor a call that --call defines")
  })
}

test "a cover can still be followed, observed, or moved by a call that's defined" with scenarios {
  doubles = "{plain_bob_doubles} -n 6"
  with_tool(() => {
    expect run_command("ring {doubles} --only path").stdout == "6 6 6 6 6 6 6 6 6 6 6\n".repeat(4)
    expect run_command("ring {doubles} --observe 6 --only calling").stdout == "p p p p\n"
    expect run_command(
      "ring {doubles} --call b=145 --observe 6 --positions :6 --only courses"
    ).stdout.starts_with("123546  :6\n")
    expect run_command("ring {doubles} --call b=14 --calling b --only rows").stdout.lines()[10]
      == "123564"
  })
}
