// The command line as a whole: its options, its input and its output.
import server/scenarios { run_command, start_command }
import ./tool { prints_rows, refuses, with_tool }

test "notation that reads as an option goes after --" with scenarios {
  with_tool(() => {
    expect run_command("ring --") == refuses("ring needs NOTATION or --file (see --help)")
    expect run_command("ring --only rows -- --") == prints_rows("12 21 12")
    expect run_command("ring -- -h") == run_command("ring xH")
  })
}

test "no option but --call can be given twice" with scenarios {
  (options, name) = each(
    ("-n 6 --bells 8", "--bells"),
    ("--start 2134 --start 1234", "--start"),
    ("-p 1 -p 2", "--path"),
    ("--call b=14 --calling bbb --calling pb", "--calling"),
    ("--positions H --positions W", "--positions"),
    ("--observe 1 --observe 2", "--observe"),
    ("--only rows --only truth", "--only"),
    ("--file a --file b", "--file"),
  )
  with_tool(() => {
    expect run_command("ring x14 {options}") == refuses("{name} was given twice (see --help)")
  })
}

test "ring doesn't wait for input that it won't use" with scenarios {
  (arguments, exit_code) = each(("x14", 0), ("-", 0), ("", 2), ("x14 --file -", 2))
  with_tool(() => {
    expect start_command("ring {arguments}").wait_for_exit(1m) == exit_code
  })
}

test "a reader that goes away ends the tool with 141" with scenarios {
  with_tool(() => {
    process = start_command("ring x16")
    process.close_output()
    expect process.wait_for_exit(1m) == 141
  })
}
