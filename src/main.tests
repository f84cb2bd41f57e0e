// These tests run the real main on a simulated machine.
import vectors { vec2 }
import server/scenarios { CommandResult, read_file, run_command, write_file }
import ./blazon { Tincture }
import ./sample_families { cousins, dated_brothers, heiress_line }
import ./svg_reading { paint_at, read_svg, titles_in }

fn with_tool(scene: fn()) {
  scenarios.run(main, autostart: false, files: [("family", cousins)], scene)
}

fn trace_of(family: Str, arguments: Str) -> CommandResult {
  run_command("trace - {arguments}", input: family)
}

const founders = """
  house Varr: Azure, a lion or
  house Thorne: Argent, three roses gules
  man Aldric: house Varr
  woman Maud
  woman Anne: house Thorne, heiress

  """

const narrators = """
  house Varr: Azure, a lion or
  house Thorne: Argent, three roses gules
  man Aldric: house Varr, born 250, died 308
  woman Maud: house Thorne, heiress, born 255
  woman Anne: born 279
  marriage Aldric + Maud: married 275
    son Edric: born 277, died 310
    son Tam: born 278, died 305
  marriage Tam + Anne: married 299
    son Giles: born 300
    son Odo: born 302

  """

const two_wives = """
  succession sons first
  house Varr: Azure, a lion or
  house Thorne: Argent, three roses gules
  man Aldric: house Varr
  woman Maud: died 284
  woman Joan
  marriage Aldric + Maud: married 279
    daughter Ada: born 280
    daughter Bea: born 282, died 301
  marriage Aldric + Joan: married 289
    son Edric: born 290, died 295
    son Tam
  """

// The command line.

test "the help for each picture speaks of that picture" with scenarios {
  roll_help = """
    usage: arms roll [options] FILE
    draw everyone's arms, with explanations, as SVG
      -o, --out FILE  save the roll here, in place of printing it
      --size PIXELS   the width of a shield in pixels; a larger one has room for more quarters (90 to 1000) (180 by default)
      --year YEAR     show the arms as they stood in this year, and not after everything in the file (1 to 9999)
      -h, --help

    """
  shield_help = """
    usage: arms shield [options] FILE NAME
    draw one person's shield alone, as SVG
      -o, --out FILE  save the shield here, in place of printing it
      --size PIXELS   the width of the shield in pixels; a larger one has room for more quarters (90 to 1000) (180 by default)
      --year YEAR     show the arms as they stood in this year, and not after everything in the file (1 to 9999)
      -h, --help

    """
  with_tool(() => {
    expect run_command("roll --help") == CommandResult { stdout: roll_help }
    expect run_command("shield --help") == CommandResult { stdout: shield_help }
  })
}

test "each kind of trouble has its message and exit code" with scenarios {
  with_tool(() => {
    expect run_command("trace - Wat", input: "\nman Wat: house Mor")
      == CommandResult { exit_code: 1, stderr: "arms: line 2: no house is called Mor\n" }
    write_file("latin", [u8(0xe9)])
    expect run_command("trace latin Wat")
      == CommandResult { exit_code: 1, stderr: "arms: the family file isn't UTF-8 text\n" }
    expect run_command("trace family Wat")
      == CommandResult { exit_code: 2, stderr: "arms: nobody is called Wat\n" }
    expect run_command("trace x Wat")
      == CommandResult { exit_code: 2, stderr: "arms: \"x\": no such file or folder\n" }
  })
}

test "someone who is still to come can't be traced, and nor can a year that doesn't exist"
    with scenarios {
  with_tool(() => {
    expect trace_of(two_wives, "Tam --year 289")
      == CommandResult { exit_code: 2, stderr: "arms: Tam is not yet born in 289\n" }
    expect trace_of(two_wives, "Tam --year 290").exit_code == 0
    expect trace_of(two_wives, "Aldric --year {each("0", "10000", "2.5", "soon")}").exit_code == 2
  })
}

test "shield refuses whatever trace does, in the same words, and saves nothing" with scenarios {
  (arguments, exit_code, reason) = each(
    ("family.txt Odo --year 301", 2, "Odo is not yet born in 301"),
    ("family.txt Maud --year 254", 2, "Maud is not yet born in 254"),
    ("family.txt Varr", 2, "nobody is called Varr"),
    ("family.txt Odo --year 0", 2, "--year must be 1 to 9999"),
    ("missing Odo", 2, "no such file"),
    ("- Odo", 1, "line 1: expected title"),
  )
  with_tool(() => {
    write_file("family.txt", narrators)
    refusal = run_command("trace {arguments}", input: "king Odo")
    expect refusal.exit_code == exit_code and refusal.stderr.contains(reason)
    expect run_command("shield {arguments}", input: "king Odo") == refusal
    expect run_command("shield {arguments} -o head.svg", input: "king Odo") == refusal
    expect read_file("head.svg") is none
  })
}

// Mistakes in the family file.

fn expect_refused(arguments: Str, lines: Str, message: Str) {
  with_tool(() => {
    write_file("family.txt", founders + lines)
    expect run_command(arguments) == CommandResult { exit_code: 1, stderr: "arms: {message}\n" }
  })
}

test "the messages for an unknown word name those for years, even in a file with none"
    with scenarios {
  with_tool(() => {
    write_file(
      "family.txt",
      "sucession sons first\nhouse Varr: Azure, a lion or\nman Tam: house Varr\n",
    )
    expect run_command("roll family.txt") == CommandResult {
      exit_code: 1,
      stderr: "arms: line 1: expected title, succession, house, man, woman, marriage, son or daughter, but found 'sucession'\n",
    }

    write_file("family.txt", "house Varr: Azure, a lion or\nman Tam: house Varr, b. 278\n")
    expect run_command("{each("trace", "shield")} family.txt Tam") == CommandResult {
      exit_code: 1,
      stderr: "arms: line 2: expected 'house NAME', 'heiress', 'not heiress', 'born YEAR' or 'died YEAR', but found 'b. 278'\n",
    }
  })
}

test "a son isn't taken for his brother's child, or for the child of a couple further up"
    with scenarios {
  (arguments, lines, message) = each(
    (
      "trace family.txt Tam",
      "  son Edric\n    marriage Edric + Anne\n      daughter Ada\n  son Tam\n",
      "line 10: a child of the marriage on line 8 can't be indented less than that marriage",
    ),
    (
      "roll family.txt",
      "  son Edric\n  marriage Edric + Anne\n    daughter Ada\n  son Tam\n",
      "line 10: a child of the marriage on line 8 has to be indented like its first child, on line 9",
    ),
    (
      "trace family.txt Wat",
      "  son Edric\n\nwoman Joan\n  son Wat\n",
      "line 10: a child of the marriage on line 6 can't be indented under the man or woman on line 9",
    ),
  )
  expect_refused(arguments, "marriage Aldric + Maud\n{lines}", message)
}

test "a missing colon doesn't lose a death" with scenarios {
  expect_refused(
    "trace family.txt Tam --year 310",
    "marriage Aldric + Maud: married 275\n  son Edric, born 277, died 300\n  son Tam: born 278\n",
    "line 7: a colon is missing between the name and the years in 'Edric, born 277, died 300'",
  )
}

test "a baby doesn't displace a grown heir" with scenarios {
  lines = """
    marriage Aldric + Anne: married 300
      son Wat: born 301
    marriage Maud + Aldric: married 270
      son Edric: born 271

    """
  expect_refused(
    "trace family.txt Edric --year 280",
    lines,
    "line 8: Aldric's marriage of 270 has to come above the marriage of 300, on line 6",
  )
}

test "an impossible year is reported before a marriage that's out of order" with scenarios {
  family = """
    house Varr: Azure, a lion or
    house Thorne: Argent, three roses gules
    man Aldric: house Varr
    woman Maud: died 280
    woman Anne: house Thorne
    marriage Aldric + Anne: married 300
    marriage Aldric + Maud: married 270
      son Edric: born 281

    """
  with_tool(() => {
    expect run_command("roll -", input: family) == CommandResult {
      exit_code: 1,
      stderr: "arms: line 8: Edric would be born in 281, after Maud dies in 280\n",
    }
  })
}

test "a house can't have another's arms in other words" with scenarios {
  family = """
    house Varr: Azure, a lion or
    house Thorne: Argent, three roses gules
    house Sele: Blue, one lion gold

    """
  with_tool(() => {
    expect run_command("roll -", input: family)
      == CommandResult { exit_code: 1, stderr: "arms: line 3: house Varr already has these arms\n" }
  })
}

test "tabs, commas in names, and marriages with equal or missing years are allowed" with scenarios {
  family = """
    house Varr: Azure, a lion or
    house Thorne: Argent, three roses gules
    man Aldric: house Varr
    marriage Aldric + Maud, Lady of Thorne: married 270
    \twoman Maud, Lady of Thorne: house Thorne, heiress
    \tson Edric the Twice Born: born 271
        son Osborn 2: born 272
    marriage Aldric + Joan
    woman Joan
    marriage Aldric + Anne: married 270
    woman Anne
    son Tam: born 280

    """
  expected = """
    Tam has the arms of 1 house.

    1. Varr: Azure, a lion or
       Tam, son of Aldric, of house Varr.

    Marks of younger children:
       a mullet, added by Tam

    """
  with_tool(() => {
    expect trace_of(family, "Tam") == CommandResult { stdout: expected }
  })
}

// Tracing.

test "trace follows each quarter back to its house" with scenarios {
  expected = """
    Hugh has the arms of 3 houses.

    1. Varr: Azure, a lion or
       Hugh, son of Piers, son of Edric, son of Aldric, of house Varr.
       Inherited from both parents, and counted once.

    2. Thorne: Argent, three roses gules
       Hugh, son of Piers, son of Edric, son of the heiress Maud, of house Thorne.
       Inherited from both parents, and counted once.

    3. Mor: Barry or and vert
       Hugh, son of the heiress Isolde, daughter of the heiress Nan, of house Mor.

    """
  with_tool(() => {
    expect run_command("trace family hugh") == CommandResult { stdout: expected }
    expect run_command("trace - Wat", input: "man Wat")
      == CommandResult { stdout: "Wat has no arms.\n" }
  })
}

test "trace says who added each mark" with scenarios {
  with_tool(() => {
    expect run_command("trace family Isolde").stdout
      .ends_with("\nMarks of younger children:\n   a crescent, added by Tam\n")
  })
}

test "arms that are inherited twice come by the father's line, with his marks" with scenarios {
  family = """
    house Varr: Azure, a lion or
    house Thorne: Argent, three roses gules
    house Morwen: Barry of six argent and azure
    man Aldric: house Varr
    woman Maud: house Thorne, heiress
    woman Nan: house Morwen, heiress
    woman Joan
    marriage Aldric + Maud
      son Edric
      son Tam
    marriage Edric + Nan
      daughter Isolde
    marriage Tam + Joan
      son Piers
    marriage Piers + Isolde
      son Hugh

    """
  expected = """
    Hugh has the arms of 3 houses.

    1. Varr: Azure, a lion or
       Hugh, son of Piers, son of Tam, son of Aldric, of house Varr.
       Inherited from both parents, and counted once.

    2. Thorne: Argent, three roses gules
       Hugh, son of Piers, son of Tam, son of the heiress Maud, of house Thorne.
       Inherited from both parents, and counted once.

    3. Morwen: Barry of six argent and azure
       Hugh, son of the heiress Isolde, daughter of the heiress Nan, of house Morwen.

    Marks of younger children:
       a crescent, added by Tam

    """
  with_tool(() => {
    expect trace_of(family, "Hugh") == CommandResult { stdout: expected }
  })
}

test "the tenth child of all a father's marriages adds a number" with scenarios {
  family = """
    house Varr: Azure, a lion or
    house Thorne: Argent, three roses gules
    man Aldric: house Varr
    woman Maud
    woman Anne: house Thorne
    marriage Aldric + Maud
      son Edric
      son Tam
      son Hugh
      son Giles
      son Odo
    marriage Aldric + Anne
      daughter Ada
      daughter Bea
      daughter Joan
      daughter Nan
      daughter Rohese

    """
  expected = """
    Rohese has the arms of 1 house.

    1. Varr: Azure, a lion or
       Rohese, daughter of Aldric, of house Varr.

    Marks of younger children:
       the number 10, added by Rohese

    """
  with_tool(() => {
    expect trace_of(family, "Rohese") == CommandResult { stdout: expected }
  })
}

test "where only the mother has arms, a place is counted over all her marriages" with scenarios {
  family = """
    house Varr: Azure, a lion or
    house Thorne: Argent, three roses gules
    man Aldric: house Varr
    woman Maud
    man Piers: house Thorne
    man Wat
    marriage Aldric + Maud
      son Edric
      daughter Rohese: heiress
    marriage Piers + Rohese
      son Giles
    marriage Rohese + Wat
      son Tom
      son Dickon

    """
  expected = """
    Dickon has the arms of 1 house.

    1. Varr: Azure, a lion or
       Dickon, son of the heiress Rohese, daughter of Aldric, of house Varr.

    Marks of younger children:
       a crescent, added by Rohese
       a mullet, added by Dickon

    """
  with_tool(() => {
    expect trace_of(family, "Dickon") == CommandResult { stdout: expected }
  })
}

// Tracing through the years.

test "the living have the arms of the year that's asked for" with scenarios {
  expected = """
    Odo has the arms of 2 houses.

    1. Varr: Azure, a lion or
       Odo, son of Tam, son of Aldric, of house Varr.

    2. Thorne: Argent, three roses gules
       Odo, son of Tam, son of the heiress Maud, of house Thorne.

    Marks of younger children:
       a crescent, added by Tam
       a crescent, added by Odo

    """
  with_tool(() => {
    expect trace_of(dated_brothers, "Odo --year 310") == CommandResult { stdout: expected }
  })
}

test "the dead have the arms of the year they died" with scenarios {
  expected = """
    Tam had the arms of 2 houses at his death in 305.

    1. Varr: Azure, a lion or
       Tam, son of Aldric, of house Varr.

    2. Thorne: Argent, three roses gules
       Tam, son of the heiress Maud, of house Thorne.

    Marks of younger children:
       a crescent, added by Tam

    """
  with_tool(() => {
    expect trace_of(dated_brothers, "Tam --year 315") == CommandResult { stdout: expected }
    expect trace_of(dated_brothers, "Tam --year 305").stdout
      .starts_with("Tam has the arms of 2 houses.\n")
    expect trace_of("woman Ada: died 9999", "Ada").stdout
      == "Ada had no arms at her death in 9999.\n"
  })
}

test "marks go as the lines ahead die out" with scenarios {
  expected = """
    Odo has the arms of 2 houses.

    1. Varr: Azure, a lion or
       Odo, son of Tam, son of Aldric, of house Varr.

    2. Thorne: Argent, three roses gules
       Odo, son of Tam, son of the heiress Maud, of house Thorne.

    Earlier arms:
       until 310: Varr, Thorne; a crescent, a crescent
       until 320: Varr, Thorne; a crescent

    """
  with_tool(() => {
    expect trace_of(dated_brothers, "Odo") == CommandResult { stdout: expected }
  })
}

test "a quarter goes while the mother has a brother, and comes back after her death"
    with scenarios {
  family = """
    house Varr: Azure, a lion or
    house Thorne: Argent, three roses gules
    man Aldric: house Varr
    woman Maud
    marriage Aldric + Maud: married 270
      daughter Rohese: born 271, died 303
      son Edric: born 295, died 310
    man Piers: house Thorne
    marriage Piers + Rohese: married 290
      son Dickon: born 292
    """
  expected = """
    Dickon has the arms of 2 houses.

    1. Thorne: Argent, three roses gules
       Dickon, son of Piers, of house Thorne.

    2. Varr: Azure, a lion or
       Dickon, son of the heiress Rohese, daughter of Aldric, of house Varr.

    Earlier arms:
       until 294: Thorne, Varr
       until 310: Thorne

    """
  with_tool(() => {
    expect trace_of(family, "Dickon --year 311") == CommandResult { stdout: expected }
  })
}

test "someone who died with no arms may have had some earlier" with scenarios {
  family = """
    house Varr: Azure, a lion or
    house Thorne: Argent, three roses gules
    man Aldric: house Varr
    woman Maud
    marriage Aldric + Maud: married 270
      daughter Rohese: born 271, died 303
      son Edric: born 295, died 310
    man Piers
    marriage Piers + Rohese: married 290
      son Dickon: born 292, died 309
    """
  expected = """
    Dickon had no arms at his death in 309.

    Earlier arms:
       until 294: Varr

    """
  with_tool(() => {
    expect trace_of(family, "Dickon") == CommandResult { stdout: expected }
  })
}

test "a daughter moves down when sons are born, if sons come first" with scenarios {
  expected = """
    Bea has the arms of 1 house.

    1. Varr: Azure, a lion or
       Bea, daughter of Aldric, of house Varr.

    Marks of younger children:
       a mullet, added by Bea

    Earlier arms:
       until 289: Varr; a crescent
       until 295: Varr; a martlet

    """
  with_tool(() => {
    expect trace_of(two_wives, "Bea --year 296") == CommandResult { stdout: expected }
  })
}

// The roll.

test "roll prints the SVG, or saves it" with scenarios {
  with_tool(() => {
    printed = run_command("roll family")
    expect printed.exit_code == 0
      and printed.stdout.starts_with("<svg ")
      and printed.stdout.ends_with("</svg>\n")
    expect run_command("roll - -o roll.svg", input: cousins) == CommandResult {}
    expect read_file("roll.svg") == printed.stdout
    expect run_command("roll family --size 90").stdout.contains("Dropped")
      and not printed.stdout.contains("Dropped")
  })
}

test "roll takes a year, and refuses an impossible file whatever that is" with scenarios {
  family = """
    house Varr: Azure, a lion or
    house Thorne: Argent, three roses gules
    man Aldric: house Varr, died 300
    woman Maud
    marriage Aldric + Maud: married 290
      son Edric: born 302
    """
  with_tool(() => {
    expect run_command("roll - --year 295", input: dated_brothers).stdout
      .contains(">In the year 295<")
    expect run_command("roll - --year 295", input: family) == CommandResult {
      exit_code: 1,
      stderr: "arms: line 6: Edric would be born in 302, more than a year after Aldric dies in 300\n",
    }

    expect run_command("roll family --year 0")
      == CommandResult { exit_code: 2, stderr: "arms: --year must be 1 to 9999 (see --help)\n" }
  })
}

// A shield by itself.

fn saved_shield(arguments: Str, input: Str = "") -> Text {
  write_file("family.txt", narrators)
  expect run_command("shield {arguments} -o head.svg", input: input) == CommandResult {}
  read_file("head.svg") else panic("the shield was saved")
}

test "shield saves someone's arms for a year, or as they were at their death" with scenarios {
  crosswise: List<Text> = ["Varr", "Thorne", "Thorne", "Varr"]
  with_tool(() => {
    odo = saved_shield("family.txt Odo --year 310")
    expect titles_in(odo) == crosswise and odo.count("#crescent") == 2
    expect odo.contains(`width="196" height="232"`) and not odo.contains("Odo")
    expect saved_shield("family.txt Odo").count("#crescent") == 1

    tam = saved_shield("family.txt Tam --size 400")
    expect titles_in(tam) == crosswise and tam.count("#crescent") == 1
    expect tam.contains(`width="416" height="496"`)
  })
}

test "a founder has their house's shield, and someone with no arms a blank one" with scenarios {
  with_tool(() => {
    expect titles_in(saved_shield("- maud", input: narrators)) == ["Thorne"]
    anne = saved_shield("family.txt Anne")
    expect titles_in(anne).is_empty() and anne.contains(`fill="#e4d9bd"`)
    expect run_command("shield family.txt Anne") == CommandResult { stdout: anne }
  })
}

test "shield lists the quarters that it drops, outside the picture" with scenarios {
  with_tool(() => {
    write_file("family.txt", heiress_line(7).replace("Lord 6", "Hugh"))
    small = run_command("shield family.txt Hugh --size 90")
    expect small.exit_code == 0
      and small.stderr == "arms: dropped for lack of room: H4, H5 and H6\n"
    expect titles_in(small.stdout) == ["H0", "H1", "H2", "H3"] and not small.stdout.contains(">H4")
    expect run_command("shield family.txt Hugh -o head.svg") == CommandResult {}
  })
}

test "a shield that drops quarters is still saved" with scenarios {
  family = """
    house Varr: Azure, a lion or
    house Thorne: Argent, three roses gules
    house Morwen: Barry of six argent and azure
    house Sele: Sable, a key or
    house Harrow: Vert, a tower argent
    house Norreys: Gules, a sun or
    man Aldric: house Varr
    woman Maud: house Thorne, heiress
    marriage Aldric + Maud
      son Edric
    woman Anne: house Morwen, heiress
    marriage Edric + Anne
      son Tam
    woman Joan: house Sele, heiress
    marriage Tam + Joan
      son Giles
    woman Nan: house Harrow, heiress
    marriage Giles + Nan
      son Odo
    woman Ada: house Norreys, heiress
    marriage Odo + Ada
      son Hugh

    """
  with_tool(() => {
    expect run_command("shield - Hugh --size 90 -o hugh.svg", input: family)
      == CommandResult { stderr: "arms: dropped for lack of room: Harrow and Norreys\n" }
    expect titles_in(read_file("hugh.svg") else "") == ["Varr", "Thorne", "Morwen", "Sele"]
  })
}

test "all the stripes show below a chief or inside a bordure, and are equal" with scenarios {
  (count, band) = each((6, "chief"), (12, "bordure"))
  family =
    "house Morwen: Barry of {count} argent and azure, a {band} gules\nman Osric: house Morwen"
  with_tool(() => {
    write_file("family.txt", family)
    expect run_command("shield family.txt Osric -o morwen.svg") == CommandResult {}
    paths =
      read_svg(read_file("morwen.svg") else "").children[0].children[1].children[0].find_all("path")

    // This looks at each row of pixels, down the middle of the shield.
    stripes = List
      .filled_by(216, row => paint_at(paths, vec2(90.01, F64(row) + 0.5)) else "")
      .filter(paint => paint != Tincture.gules.paint)
      .chunks_by(paint => paint)
      .map(rows => (rows[0], rows.size))
    expect stripes.map(stripe => stripe.0)
      == List.filled_by(count, at => "{[Tincture.argent, Tincture.azure][at % 2].paint}")
    expect stripes.all(stripe => (stripe.1 - stripes[0].1).abs() <= 1)
  })
}

test "a younger son's mark grows with his shield, in a picture of the same size" with scenarios {
  with_tool(() => {
    write_file("family.txt", "{founders}marriage Aldric + Anne\n  son Edric\n  son Tam\n")
    expect run_command("shield family.txt Tam --size 1000 -o tam.svg") == CommandResult {}
    picture = read_svg(read_file("tam.svg") else "").children[0]
    expect picture.get("viewBox") == "0 0 1016 1216"

    shield = picture.children[1]
    [disk] = shield.find_all("circle") else panic("Tam has one mark")
    center = shield.transformed(vec2(disk.number("cx"), disk.number("cy")))
    expect 2.0 * disk.number("r") >= 83.0 and center.y > disk.number("r")
  })
}

// What --out may replace.

test "a roll that fails replaces nothing" with scenarios {
  with_tool(() => {
    write_file("roll.svg", "old")
    expect run_command("roll - -o roll.svg", input: "king Wat").exit_code == 1
    expect run_command("roll family -o roll.svg --size 89")
      == CommandResult { exit_code: 2, stderr: "arms: --size must be 90 to 1000 (see --help)\n" }
    expect run_command("roll family -o ./family")
      == CommandResult { exit_code: 2, stderr: "arms: --out would replace the family file\n" }
    lost = run_command("roll family -o missing/roll.svg")
    expect lost.exit_code == 3 and lost.stdout.is_empty() and lost.stderr.contains("no such file")
    expect read_file("roll.svg") == "old" and read_file("family") == cousins
  })
}

test "a family file that comes on standard input isn't replaced either" with scenarios {
  with_tool(() => {
    expect run_command("roll - -o family", input: cousins)
      == CommandResult { exit_code: 2, stderr: "arms: --out would replace the family file\n" }
    expect read_file("family") == cousins
  })
}

test "shield refuses the same sizes and outputs as roll" with scenarios {
  (file, options, exit_code, reason) = each(
    ("family.txt", "-o family.txt", 2, "--out would replace the family file"),
    ("-", "--out family.txt", 2, "--out would replace the family file"),
    ("family.txt", "--size 89", 2, "--size must be 90 to 1000"),
    ("family.txt", "--size 1001", 2, "--size must be 90 to 1000"),
    ("family.txt", "-o missing/head.svg", 3, "no such file"),
  )
  with_tool(() => {
    write_file("family.txt", narrators)
    refusal = run_command("roll {file} {options}", input: narrators)
    expect refusal.exit_code == exit_code and refusal.stderr.contains(reason)
    expect run_command("shield {file} Odo {options}", input: narrators) == refusal
    expect read_file("family.txt") == narrators
  })
}

test "an unknown name is reported before an output that would replace the family file"
    with scenarios {
  with_tool(() => {
    write_file("family.txt", founders)
    expect run_command("shield family.txt Tam -o family.txt")
      == CommandResult { exit_code: 2, stderr: "arms: nobody is called Tam\n" }
    expect read_file("family.txt") == founders
  })
}
