// What compress prints, and its notes.
import server/scenarios { CommandResult, run_command, write_file }
import ./methods { cambridge_major, grandsire_doubles, plain_bob_minor }
import ./tool { refuses, with_tool }

const no_return = "bells: note: the rows don't come round, so ring would go on past them\n"

test "compress recovers well-known methods from their rows" with scenarios {
  method = each(plain_bob_minor, grandsire_doubles, "3.1.5.3.1.3,1", cambridge_major, "x1Tx14,12")
  with_tool(() => {
    rows = run_command("ring {method} --only rows").stdout
    expect run_command("compress", input: rows) == CommandResult { stdout: "{method}\n" }
  })
}

test "compress reads a file, and says what's wrong with it" with scenarios {
  with_tool(() => {
    write_file("rows", "\u{feff}1234\n2143\n2413\n")
    expect run_command("compress rows") == CommandResult { stdout: "x14\n", stderr: no_return }
    expect run_command("compress missing") == refuses("\"missing\": no such file or folder")
    expect run_command("compress -", input: "123\n312")
      == refuses("line 2: bell 3 moves more than one place")
    expect run_command("compress", input: "1234\n2143\n4213\n")
      == refuses("line 3: bell 4 moves more than one place")
    expect run_command("compress", input: "123")
      == refuses("it takes at least two rows to make a change")
    expect run_command("compress", input: "123\n\n122") == refuses("line 3: bell 2 is there twice")
    expect run_command("compress", input: "123\n21")
      == refuses("line 2: this row has 2 bells, but the first has 3")
    expect run_command("compress", input: [0xff]) == refuses("the rows aren't UTF-8 text")
    expect run_command("compress", input: "12\n21\n12\n21") == CommandResult {
      stdout: "x\n",
      stderr: "bells: note: the opening row returns on line 3, so ring would stop there\n",
    }
  })
}

test "compress counts blank lines when it says where the opening row returns" with scenarios {
  with_tool(() => {
    write_file("rows.txt", "4321\n3412\n\n4321\n4231\n")
    expect run_command("compress rows.txt") == CommandResult {
      stdout: "xx14 --start 4321\n",
      stderr: "bells: note: the opening row returns on line 4, so ring would stop there\n",
    }
  })
}

test "compress says if the rows don't come round" with scenarios {
  with_tool(() => {
    expect run_command("compress", input: "1234\n2143\n2413\n4231\n4321\n")
      == CommandResult { stdout: "x14\n", stderr: no_return }

    // This is a plain course of Plain Bob Minor, without its opening rounds.
    rows = run_command("ring {plain_bob_minor} --only rows").stdout.trim_prefix("123456\n")
    recovered = run_command("compress", input: rows)
    expect recovered.exit_code == 0 and recovered.stderr == no_return
  })
}
