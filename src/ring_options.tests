// Options in a file, and options that could be mistaken for notation.
import server/scenarios { CommandResult, run_command, write_file }
import ./tool { refuses, with_tool }

fn refuses_option(word: Str) -> CommandResult {
  refuses(
    "notation: '{word}' is an option. If you meant it as notation, write xN for -n, or xP for -p"
  )
}

// A file's option

test "all but one option at the end of a file is notation" with scenarios {
  text = each(
    "x --bells 4 14",
    "x --bells 4 --bells 4",
    "x --bells 4 --start 2134",
    "x --start 2134 --bells 4",
    "x --start 2 1 3 4",
    "--bells 4 x",
    "x --bells",
    "x --bells=4",
    "x--bells 4",
    "x --BELLS 4",
    "x --only rows",
    "x --file other",
    "x --help",
    "x \u{feff}14",
  )
  with_tool(() => {
    refusal = run_command("ring --file -", input: text)
    expect refusal.exit_code == 2 and refusal == run_command("ring -- '{text}'")
  })
}

test "a file's option counts as if it were on the command line" with scenarios {
  with_tool(() => {
    write_file("lead.txt", "x --bells 4\n")
    expect run_command("ring --file lead.txt -n 4")
      == refuses("--bells was given twice, in the file and on the command line")
    expect run_command("ring --file - --start 21", input: "x --start 21")
      == refuses("--start was given twice, in the file and on the command line")
    expect run_command("ring --file lead.txt --start 4321") == run_command("ring x --start 4321")
    expect run_command("ring --file lead.txt --start 21")
      == refuses("--start has 2 bells, but --bells is 4")
    expect run_command("ring --file -", input: "x --bells 34") == refuses("--bells must be 1 to 33")
    expect run_command("ring --file -", input: "x --bells E")
      == refuses("--bells has to be an integer")
  })
}

test "a file's option takes just the values that the command line does" with scenarios {
  name = each("--bells", "--start")
  value = each("1", "21", "33", "0", "34", "+4", "-4", "04", "4.0", "1_0", "-h", "9".repeat(30))
  with_tool(() => {
    from_file = run_command("ring --file -", input: "x {name} {value}")
    expected = run_command("ring x {name}={value}")
    expect (from_file.exit_code, from_file.stdout) == (expected.exit_code, expected.stdout)
  })
}

// Options in notation

test "-n in a file isn't rung as notation" with scenarios {
  with_tool(() => {
    write_file("bob.txt", "x1x1x1,2 -n 6\n")
    expect run_command("ring --file bob.txt --only truth") == refuses_option("-n")
  })
}

test "the refusal names the option, whatever else is wrong with the notation" with scenarios {
  word = each("-n", "-p")
  with_tool(() => {
    for text in ["{word}", "\u{feff}{word} 6 x", "x {word} 21 --only rows", "x {word} --bells 26"] {
      expect run_command("ring --file -", input: text) == refuses_option(word)
    }

    expect run_command("ring -- {word}") == refuses_option(word)
    expect run_command("ring 'x14 {word} 4'") == refuses_option(word)
  })
}

test "-n is still notation in a call" with scenarios {
  with_tool(() => {
    expect run_command("ring xN --call b=-n --calling b")
      == run_command("ring xN --call b=xN --calling b")
    expect run_command("ring xN --call b=-n --calling b").exit_code == 0
  })
}

// The options come from --help, so this covers any that's added later. Only -h is notation, as xH.
test "no option of ring's is rung as notation" with scenarios {
  gap = each(" ", "\t", "\r\n", "\u{a0}", "\u{2028}")
  with_tool(() => {
    help = run_command("ring --help").stdout
    options = help.words().map(word => word.trim_suffix(",")).filter(word => word.starts_with("-"))
    expect options.has("-n") and options.has("--only")
    for option in options.filter(word => word != "-h") {
      for words in [
        ["x16", option, "6", "x"],
        [option, "6", "x16", "x"],
        ["x", "6", "x16", option],
      ] {
        text = words.join(gap)
        for refusal in [
          run_command("ring -- '{text}'"),
          run_command("ring --file -", input: text),
        ] {
          expect (text, refusal.exit_code, refusal.stdout) == (text, 2, "")
        }
      }
    }
  })
}
