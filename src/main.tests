// These tests run the real main on a simulated machine.
import server/scenarios { CommandResult, read_file, run_command, write_file }
import ./sample_trees { cousins }

fn with_tool(scene: fn()) {
  scenarios.run(main, autostart: false, files: [("family", cousins)], scene)
}

test "trace follows each quarter back to its house" with scenarios {
  expected = """
    Hugh has the arms of 3 houses.

    1. Varr: Azure, a lion or
       Hugh, son of Piers, son of Edric, son of Aldric, of house Varr.
       Inherited from both parents, and counted once.

    2. Thorne: Argent, three roses gules
       Hugh, son of Piers, son of Edric, son of the heiress Maud, of house Thorne.
       Inherited from both parents, and counted once.

    3. Mor: Barry or and vert
       Hugh, son of the heiress Isolde, daughter of the heiress Nan, of house Mor.

    """
  with_tool(() => {
    expect run_command("trace family hugh") == CommandResult { stdout: expected }
    expect run_command("trace - Wat", input: "man Wat")
      == CommandResult { stdout: "Wat has no arms.\n" }
  })
}

test "trace says who added each mark" with scenarios {
  with_tool(() => {
    expect run_command("trace family Isolde").stdout
      .ends_with("\nMarks of younger children:\n   a crescent, added by Tam\n")
  })
}

test "each kind of trouble has its message and exit code" with scenarios {
  with_tool(() => {
    expect run_command("trace - Wat", input: "\nman Wat: house Mor")
      == CommandResult { exit_code: 1, stderr: "arms: line 2: no house is called Mor\n" }
    write_file("latin", [u8(0xe9)])
    expect run_command("trace latin Wat")
      == CommandResult { exit_code: 1, stderr: "arms: the family file isn't UTF-8 text\n" }
    expect run_command("trace family Wat")
      == CommandResult { exit_code: 2, stderr: "arms: nobody is called Wat\n" }
    expect run_command("trace x Wat")
      == CommandResult { exit_code: 2, stderr: "arms: \"x\": no such file or folder\n" }
  })
}

test "roll prints the SVG, or saves it" with scenarios {
  with_tool(() => {
    printed = run_command("roll family")
    expect printed.exit_code == 0
      and printed.stdout.starts_with("<svg ")
      and printed.stdout.ends_with("</svg>\n")
    expect run_command("roll - -o roll.svg", input: cousins) == CommandResult {}
    expect read_file("roll.svg") == printed.stdout
    expect run_command("roll family --size 90").stdout.contains("Dropped")
      and not printed.stdout.contains("Dropped")
  })
}

test "a roll that fails replaces nothing" with scenarios {
  with_tool(() => {
    write_file("roll.svg", "old")
    expect run_command("roll - -o roll.svg", input: "king Wat").exit_code == 1
    expect run_command("roll family -o roll.svg --size 89")
      == CommandResult { exit_code: 2, stderr: "arms: --size must be 90 to 1000 (see --help)\n" }
    expect run_command("roll family -o ./family")
      == CommandResult { exit_code: 2, stderr: "arms: --out would replace the family file\n" }
    expect run_command("roll family -o missing/roll.svg").exit_code == 3
    expect read_file("roll.svg") == "old" and read_file("family") == cousins
  })
}

test "a family file that comes on standard input isn't replaced either" with scenarios {
  with_tool(() => {
    expect run_command("roll - -o family", input: cousins)
      == CommandResult { exit_code: 2, stderr: "arms: --out would replace the family file\n" }
    expect read_file("family") == cousins
  })
}
