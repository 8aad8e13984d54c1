// These tests run the real main on a simulated machine.
import server/scenarios {
  CommandResult, check_all_or_nothing, check_concurrent, read_file, run_command, write_file,
}
import ./cases/tool {
  check_building, depot_page, is_refused_at, library, library_page, print_building, trouble,
  with_tool,
}

test "print shows a building's handbook" with scenarios {
  with_tool(() => {
    expect run_command("print book north/library") == CommandResult { stdout: library }
    expect run_command("print book north/library.txt") == CommandResult { stdout: library }
    depot = run_command("print book depot")
    expect depot.exit_code == 0 and depot.stdout.ends_with("master:2\n")
  })
}

test "print shows the master" with scenarios {
  with_tool(() => {
    printed = run_command("print book")
    expect printed.exit_code == 0 and printed.stdout.contains("1.2    Mop.")
  })
}

test "print lists what didn't apply, and still shows the handbook" with scenarios {
  with_tool(() => {
    write_file(
      "book/north/library.txt",
      "@strike \"sweep\"\n@add after \"grit\"\nDust.\n@strike \"wax\"",
    )
    expect run_command("print book north/library") == CommandResult {
      exit_code: 1,
      stdout: library,
      stderr: "north/library.txt:4: not applied, as its target isn't in the master: @strike \"wax\"\n",
    }
  })
}

test "a master that's missing or mistaken prints nothing" with scenarios {
  with_tool(() => {
    expect run_command("print x") == trouble("x/master.txt: no such file or folder")
    write_file("book/master.txt", "1.")
    expect run_command("print book") == trouble("master.txt:1: some words have to follow this")
  })
}

test "a building needs a known name, and its region's file" with scenarios {
  with_tool(() => {
    expect run_command("print book library") == trouble(
      "there's no building called library. The folder has [depot.txt, north/library.txt, north/school.txt]"
    )
    write_file("book/south/pool.txt", "")
    expect run_command("print book south/pool")
      == trouble("book/south/region.txt: no such file or folder")
  })
}

test "check is quiet when all is well" with scenarios {
  with_tool(() => {
    write_file("book/.hidden.txt", "junk")
    write_file("book/north/plan.pdf", "junk")
    write_file("book/photos/hall.jpg", "junk")
    expect run_command("check book") == CommandResult {}
  })
}

test "check lists each amendment whose target left the master, once" with scenarios {
  with_tool(() => {
    write_file("book/master.txt", "## Halls\n- Vacuum.\n- Mop.\n")
    write_file("book/west/region.txt", "@strike \"wax\"")
    expect run_command("check book") == CommandResult {
      exit_code: 1,
      stdout: """
        north/region.txt:1: not applied, as its target isn't in the master: @add after "sweep"
        north/library.txt:1: not applied, as its target isn't in the master: @strike "sweep"
        north/library.txt:2: not applied, as its target isn't in the master: @add after "grit"
        west/region.txt:1: not applied, as its target isn't in the master: @strike "wax"

        """,
    }
  })
}

test "write saves each building's handbook" with scenarios {
  with_tool(() => {
    expect run_command("write book --out crews") == CommandResult {
      stdout: "saved depot.txt\nsaved north/library.txt\nsaved north/school.txt\n",
    }

    expect read_file("crews/north/library.txt") == library
    for building in ["depot", "north/school"] {
      expect read_file("crews/{building}.txt") == run_command("print book {building}").stdout
    }
  })
}

test "a master with no buildings is still checked" with scenarios {
  with_tool(() => {
    write_file("alone/master.txt", `- Repeat [step "wax"].`)
    expect run_command("check alone")
      == CommandResult { exit_code: 1, stdout: "master.txt:1: [step \"wax\"] matches no step\n" }
  })
}

test "write lists what didn't apply, and saves every building even so" with scenarios {
  with_tool(() => {
    write_file("book/north/school.txt", `@strike "wax"`)
    write_file("book/west/region.txt", `@strike "buff"`)
    expect run_command("write book --out crews") == CommandResult {
      exit_code: 1,
      stdout: "saved depot.txt\nsaved north/library.txt\nsaved north/school.txt\n",
      stderr: """
        north/school.txt:1: not applied, as its target isn't in the master: @strike "wax"
        west/region.txt:1: not applied, as its target isn't in the master: @strike "buff"

        """,
    }

    expect read_file("crews/west/region.txt") is none
  })
}

test "a mistake holds up only the buildings that it affects" with scenarios {
  with_tool(() => {
    write_file("book/north/region.txt", "Lay grit.")
    expect run_command("write book --out crews") == CommandResult {
      exit_code: 2,
      stdout: "saved depot.txt\n",
      stderr: """
        north/region.txt:1: this needs a mark above it, or @note before it
        no new handbook for north/library.txt, north/school.txt

        """,
    }

    expect read_file("crews/north/library.txt") is none
  })
}

test "a region's file beside the master holds up the buildings beside it" with scenarios {
  with_tool(() => {
    write_file("book/region.txt", `@strike "sweep"`)
    expect run_command("print book depot")
      == trouble("region.txt: put this in a region's folder, with that region's buildings")
    expect run_command("print book north/library") == CommandResult { stdout: library }
  })
}

test "a building that's in a folder within a region isn't passed over" with scenarios {
  with_tool(() => {
    write_file("book/north/campus/hall.txt", `@strike "wax"`)
    expect run_command("check book") == CommandResult {
      exit_code: 2,
      stdout: "north/campus/hall.txt: move this up, as a region can't have folders within it\n",
      stderr: "no new handbook for north/campus/hall.txt\n",
    }

    expect run_command("print book north/campus/hall")
      == trouble("north/campus/hall.txt: move this up, as a region can't have folders within it")
  })
}

test "write never saves among a supervisor's own files" with scenarios {
  with_tool(() => {
    write_file("other/master.txt", "")
    expect run_command("write book --out {each("book", "book/north", "book/new", ".", "other")}")
      == trouble("--out has to be a folder that's apart from any master and amendments")
  })
}

test "write doesn't replace the amendments of another master" with scenarios {
  with_tool(() => {
    amendments = `@strike "mop"`
    for file in ["other/master.txt", "other/west/region.txt", "clients/north/master.txt"] {
      write_file(file, "")
    }

    (out, file) = each(("other/west", "depot.txt"), ("clients", "north/school.txt"))
    write_file("{out}/{file}", amendments)
    written = run_command("write book --out {out}")
    expect read_file("{out}/{file}") == amendments
    expect written.exit_code == 2 and written.stderr.contains("apart from any master")
  })
}

test "whatever fails, a crew's handbook is the old one or the new one" with scenarios {
  files: List<(Str, [u8])> = [
    ("book/master.txt", "- Mop."),
    ("book/depot.txt", ""),
    ("crews/depot.txt", "the old handbook"),
  ]
  scenarios.run(main, autostart: false, files: files, () => {
    check_all_or_nothing("write book --out crews")
  })
}

test "two runs may write at once" with scenarios {
  with_tool(() => check_concurrent("write book --out crews", "write book --out crews"))
}

test "striking step 2.2 leaves its neighbors" with scenarios {
  with_tool(() => {
    book = "## 2. Toilets\n2.1 Flush.\n2.2 Scrub.\n2.3 Mop.\n"
    expect print_building(book, `@strike "scrub"`) == depot_page("""
      1      TOILETS                                                    master:1

      1.1    Flush.                                                     master:2
      1.2    Mop.                                                       master:4
      """)
  })
}

test "steps that are numbered in full can be locked and referred to" with scenarios {
  book = """
    ## 1. Halls
    1.1. Sweep.
    1.2. Mop with
      1.5 litres of water.
    ## 2. Toilets
    2.1 [locked] Wear gloves.
    2.2 Scrub, using
    \\0.5 litres.
    3. Repeat [step 2], then [step 1.2].
    """
  depot =
    "@add after \"sweep\"\n@note Agreed in May.\n- Dust.\n@add after \"wear gloves\"\nFlush.\n"
  with_tool(() => {
    expect print_building(book, depot) == depot_page("""
      1      HALLS                                                      master:1

      1.1    Sweep.                                                     master:2
      1.2    Dust.                                                      building:3
      1.3    Mop with 1.5 litres of water.                              master:3

      2      TOILETS                                                    master:5

      2.1    SAFETY: Wear gloves.                                       master:6
      2.2    Flush.                                                     building:5
      2.3    Scrub, using 0.5 litres.                                   master:7
      2.4    Repeat step 2.3, then step 1.3.                            master:9
      """)
  })
}

test "a number that doesn't begin a step of its section is refused" with scenarios {
  with_tool(() => {
    wrapped = print_building("## 1. Halls\n1.4 Dilute the cleaner in\n1.5 litres of water.\n")
    expect is_refused_at(wrapped, "master.txt:3")
    expect is_refused_at(print_building("## 2. Toilets\n2.1 Flush.\n3.2 Scrub.\n"), "master.txt:3")
    depot = "@replace section \"Toilets\"\n2.1 Steam.\n2.2 Dry.\n"
    expect is_refused_at(print_building("## 2. Toilets\n1. Flush.\n", depot), "depot.txt:2")
  })
}

test "a locked warning can't leave its list unlocked" with scenarios {
  with_tool(() => {
    book = "## Chemicals\n[locked] Never mix bleach with:\n- ammonia\n- acid descaler\n"
    expect print_building(book, `@strike section "Chemicals"`) == trouble(
      "master.txt:2: this warning ends with a colon, but what follows isn't locked. Indent the list directly below the warning, or lock each item"
    )
  })
}

test "a warning that ends with a colon and a dash can't leave its list unlocked" with scenarios {
  with_tool(() => {
    book = "## Chemicals\n[locked] Never mix bleach with:-\n- ammonia\n"
    expect is_refused_at(print_building(book, `@strike section "Chemicals"`), "master.txt:2")
  })
}

test "a warning's list survives if it's indented, or each item is locked" with scenarios {
  with_tool(() => {
    warning = "## Chemicals\n[locked] Never mix bleach with:\n"
    strike = `@strike section "Chemicals"`
    locked = "\n- [locked] ammonia\n- [locked] acid descaler\n"
    expect is_refused_at(
      print_building("{warning}{locked}- Rinse the bucket.\n", strike),
      "master.txt:6",
    )
    expect print_building("{warning}{locked}\n- Rinse the bucket.\n", strike) == depot_page("""
      1      CHEMICALS                                                  master:1

             SAFETY: Never mix bleach with:                             master:2

      1.1    SAFETY: ammonia                                            master:4
      1.2    SAFETY: acid descaler                                      master:5
      """)
    expect print_building("{warning}  - ammonia\n  - acid\n", strike) == depot_page("""
      1      CHEMICALS                                                  master:1

             SAFETY: Never mix bleach with: - ammonia - acid            master:2
      """)
  })
}

test "the second line of a remark isn't printed as an instruction" with scenarios {
  depot = """
    @add after "sweep"
    Lock the hall.
    @note The caretaker is careless, and
    leaves the key under the mat.
    """
  with_tool(() => {
    expect print_building("## Halls\n1. Sweep.\n", depot) == trouble(
      "depot.txt:4: this line is directly below a note. Begin it with @note, or put a blank line above it"
    )
  })
}

test "an invisible character doesn't hide a heading" with scenarios {
  with_tool(() => {
    book = "## Halls\n- Sweep.\n\n\u{200b}## Kitchen\n- Scrub the oven.\n"
    expect print_building(book, `@strike section "Halls"`) == depot_page("""
      1      KITCHEN                                                    master:4

      1.1    Scrub the oven.                                            master:5
      """)
  })
}

test "an invisible character doesn't turn a mark or a note into an instruction" with scenarios {
  with_tool(() => {
    depot = "@add after \"sweep\"\nDust.\n\u{feff}@strike \"sweep\"\n\u{200e}@note He is careless."
    expect print_building("- Sweep.", depot)
      == depot_page("0.1    Dust.                                                      building:2")
  })
}

test "a line separator can't join two steps" with scenarios {
  with_tool(() => {
    expect is_refused_at(
      print_building("1. Sweep.\u{2028}2. Mop.", `@strike "sweep"`),
      "master.txt:1",
    )
  })
}

test "a step's number in a heading doesn't go stale" with scenarios {
  with_tool(() => {
    book = "## 1. Halls\n1. Sweep.\n2. Mop.\n## 2. If STEP leaves marks\n"
    expect print_building(book.replace("STEP", "[step 1.2]"), `@strike "sweep"`) == depot_page("""
      1      HALLS                                                      master:1

      1.1    Mop.                                                       master:3

      2      IF STEP 1.1 LEAVES MARKS                                   master:4
      """)
    expect is_refused_at(print_building(book.replace("STEP", "step 1.2")), "master.txt:4")
  })
}

test "a step's number that's left outside the brackets doesn't go stale" with scenarios {
  with_tool(() => {
    reference = each("[step 1], 2 and 3", "[step 1] & 3", "step no. 3")
    book = "1. Sweep.\n2. Mop.\n3. Wax.\n4. Repeat {reference}."
    expect is_refused_at(print_building(book, "@add after \"sweep\"\nDust."), "master.txt:4")
  })
}

test "a step can't be added inside a warning" with scenarios {
  book =
    "## Chemicals\n[locked] Never mix bleach with:\n- [locked] ammonia\n- [locked] acid\n\n- Mop.\n"
  depot = """
    @add after "never mix bleach"
    Rinse the bucket.
    @add after "ammonia"
    [locked] vinegar
    @add after "acid"
    Open a window.
    """
  body = """
    1      CHEMICALS                                                  master:1

           SAFETY: Never mix bleach with:                             master:2

    1.1    SAFETY: ammonia                                            master:3
    1.2    SAFETY: acid                                               master:4
    1.3    Open a window.                                             building:6
    1.4    Mop.                                                       master:6
    """
  with_tool(() => {
    expect print_building(book, depot) == depot_page(body, listed: """
      depot.txt:1: not applied, as it would split a locked warning (master.txt:2): @add after "never mix bleach"
      depot.txt:3: not applied, as it would split a locked warning (master.txt:2): @add after "ammonia"

      """)
  })
}

const lock_or_blank = "Lock it, or put a blank line above it"

test "a later item of a warning's list can't be left unlocked" with scenarios {
  with_tool(() => {
    gap = each("", "\n")
    book = "## Chemicals\n[locked] Never mix bleach with:\n{gap}- [locked] ammonia\n- acid\n"
    expect print_building(book, `@strike section "Chemicals"`) == trouble(
      "master.txt:{4 + gap.size}: this line is in a locked warning's list. {lock_or_blank}"
    )
  })
}

test "a locked line can't lose the half that wrapped onto a dash" with scenarios {
  with_tool(() => {
    book = "## Plant room\n[locked] Do not enter\n- unless the engineer is with you.\n"
    expect print_building(book, `@strike section "Plant room"`) == trouble(
      "master.txt:3: this line may be part of the locked paragraph above. {lock_or_blank}"
    )
  })
}

test "a paragraph can't look locked unless it is" with scenarios {
  with_tool(() => {
    depot = "@add after \"sweep\"\n- Mop.\n- SAFETY: Wear gloves.\n"
    expect print_building("## Halls\n1. Sweep.\n", depot) == trouble(
      "depot.txt:3: this would look locked, but isn't. Write [locked] in place of SAFETY:"
    )
  })
}

test "a list of a), b) and c) isn't run together and struck as one" with scenarios {
  with_tool(() => {
    book = "## Halls\na) Sweep.\nb) Mop.\nc) Wax.\n"
    expect print_building(book, `@strike "wax"`) == trouble(
      `master.txt:2: begin a step like "3. Mop" or "- Mop". If this isn't a step, put a backslash before it`
    )
  })
}

test "a stray space doesn't make a step part of the one above" with scenarios {
  with_tool(() => {
    book = "## Halls\n1. Sweep.\n 2. Mop.\n3. Wax.\n"
    expect print_building(book, `@strike "mop"`) == trouble(
      "master.txt:3: this is one space out from the step above. Line it up, or indent it further to make it part of that step"
    )
  })
}

test "indented labels, escaped ones and addresses are ordinary text" with scenarios {
  book = """
    ## 1. Halls
    [locked] Wear gloves.
    1. Wipe:
      a) doors
      b) rails
    2. Ask
    \\A. Shah or jo@note.org.
    3. Repeat [steps 1 and 1.2].
    """
  depot = "@add after \"rails\"\n- [locked] Unplug the buffer\n- Safety: tag it \\@note.\n"
  with_tool(() => {
    expect print_building(book, depot) == depot_page("""
      1      HALLS                                                      master:1

             SAFETY: Wear gloves.                                       master:2

      1.1    Wipe: a) doors b) rails                                    master:3
      1.2    SAFETY: Unplug the buffer                                  building:2
      1.3    Safety: tag it @note.                                      building:3
      1.4    Ask A. Shah or jo@note.org.                                master:6
      1.5    Repeat steps 1.1 and 1.4.                                  master:8
      """)
  })
}

test "a remark after an instruction isn't printed for the crew" with scenarios {
  with_tool(() => {
    depot = "@add after \"sweep\"\nLock up. @note He is careless\n"
    expect print_building("## Halls\n1. Sweep.\n", depot)
      == trouble(`depot.txt:2: @note has to begin its line. If it's ordinary text, write \@note`)
  })
}

test "a short number after a full one isn't taken for a step of another section" with scenarios {
  book = """
    ## 1. Halls
    1. Sweep.
    2. Mop.
    3. Wax.
    ## 2. Yard
    1. Rake.
    2. Hose.
    3. Grit.
    4. Repeat [steps 1.1 and 3].
    """
  with_tool(() => {
    expect print_building(book)
      == trouble("master.txt:9: write 3 in full, with its section's number, since it follows 1.1")
  })
}

test "steps are added before a paragraph, but not inside a warning" with scenarios {
  book = """
    ## Stores
    [locked] Never mix bleach with:
    - [locked] ammonia
    - [locked] acid

    1. Fill the bucket.
    2. Wet the mop.
    3. Redo [steps 1 to 2] hourly.
    """
  depot = """
    @add before "never mix bleach"
    Unlock the store.
    @add before "acid"
    Rinse the jug.
    @add before "fill the bucket"
    Put on gloves.
    @add before "wet the mop"
    Add the soap.
    """
  body = """
    1      STORES                                                     master:1

    1.1    Unlock the store.                                          building:2

           SAFETY: Never mix bleach with:                             master:2

    1.2    SAFETY: ammonia                                            master:3
    1.3    SAFETY: acid                                               master:4
    1.4    Put on gloves.                                             building:6
    1.5    Fill the bucket.                                           master:6
    1.6    Add the soap.                                              building:8
    1.7    Wet the mop.                                               master:7
    1.8    Redo steps 1.5 and 1.7 hourly.                             master:8
    """
  with_tool(() => {
    expect print_building(book, depot) == depot_page(
      body,
      listed: "depot.txt:3: not applied, as it would split a locked warning (master.txt:2): @add before \"acid\"\n",
    )
  })
}

const washrooms = """
  ## 1. Washrooms
  1. Put out the sign.
  2. Mop the floor.
  3. Dry the floor.
  4. [locked] Keep the door open for [step 2].

  ## 2. Offices
  Start at the far end.

  1. Treat a spill as in [steps 1.1 to 1.3].
  2. Do the lobby as in [step "mop the floor"].
  """

test "a reworded step keeps its place and its references" with scenarios {
  depot = """
    @replace "mop the floor" in section "Washrooms"
    Wash the floor with chlorine solution.

    @replace "far end"
    Start with the surgery.
    """
  with_tool(() => {
    expect print_building(washrooms, depot) == depot_page("""
      1      WASHROOMS                                                  master:1

      1.1    Put out the sign.                                          master:2
      1.2    Wash the floor with chlorine solution.                     building:2
      1.3    Dry the floor.                                             master:4
      1.4    SAFETY: Keep the door open for step 1.2.                   master:5

      2      OFFICES                                                    master:7

             Start with the surgery.                                    building:5

      2.1    Treat a spill as in steps 1.1 to 1.3.                      master:10
      2.2    Do the lobby as in step 1.2.                               master:11
      """)
  })
}

const halls = "## Halls\n1. Sweep the hall.\n2. Mop the floor.\n3. Repeat [step 2] on Fridays.\n"
const scrub = "@replace \"mop the floor\"\nScrub the tiles.\n"

test "a building rewords its region's rewording" with scenarios {
  building = """
    @replace "scrub the tiles"
    [locked] Steam the tiles.

    @strike "mop the floor"

    @add before "sweep"
    Turn off the alarm.

    Get the steamer for [step "steam the tiles"].
    """
  with_tool(() => {
    expect print_building(halls, building, region: scrub) == library_page(
      """
        1      HALLS                                                      master:1

        1.1    Turn off the alarm.                                        building:7
        1.2    Get the steamer for step 1.4.                              building:9
        1.3    Sweep the hall.                                            master:2
        1.4    SAFETY: Steam the tiles.                                   building:2
        1.5    Repeat step 1.4 on Fridays.                                master:4
        """,
      listed: "north/library.txt:4: not applied, as its target was reworded by north/region.txt:1: @strike \"mop the floor\"\n",
    )
  })
}

test "a building strikes its region's rewording" with scenarios {
  with_tool(() => {
    expect print_building(halls, `@strike "scrub"`, region: scrub) == library_page(
      """
        1      HALLS                                                      master:1

        1.1    Sweep the hall.                                            master:2
        1.2    Repeat step [REMOVED: Scrub the tiles.] on Fridays.        master:4
        """,
      listed: "master.txt:4: refers to the step at north/region.txt:2, which north/library.txt:1 removed\n",
    )
  })
}

test "a step isn't reworded as two" with scenarios {
  with_tool(() => {
    depot = "@replace \"mop the floor\"\n1. Scrub the tiles.\n2. Rinse them.\n"
    expect is_refused_at(print_building(halls, depot), "depot.txt:3")
  })
}

test "a region and its building add sections, and the building amends both" with scenarios {
  book = """
    Wear your badge.

    ## 1. Offices
    1. Empty the bins.
    2. Leave as in [step 2.1].

    ## 2. Leaving
    1. Lock up.
    """
  region = """
    @add after section "Offices"
    ## 7. Pool
    [locked] Never enter the plant room alone.

    1. Hose the deck.
    2. Skim the water.
    3. Repeat [step 1].
    """
  building = """
    @add before section "Offices"
    ## Arrival
    Use the side door.

    - Fetch the hose for [step "hose the deck"].

    @strike "skim" in section "Pool"

    @add after section "pool"
    Dry the benches.
    """
  page = library_page("""
           Wear your badge.                                           master:1

    1      ARRIVAL                                                    building:2

           Use the side door.                                         building:3

    1.1    Fetch the hose for step 3.1.                               building:5

    2      OFFICES                                                    master:3

    2.1    Empty the bins.                                            master:4
    2.2    Leave as in step 4.1.                                      master:5

    3      POOL                                                       region:2

           SAFETY: Never enter the plant room alone.                  region:3

    3.1    Hose the deck.                                             region:5
    3.2    Repeat step 3.1.                                           region:7
    3.3    Dry the benches.                                           building:10

    4      LEAVING                                                    master:7

    4.1    Lock up.                                                   master:8
    """)
  with_tool(() => {
    expect print_building(book, building, region: region) == page
  })
}

test "check lists the rewordings and the sections that don't apply" with scenarios {
  building = """
    @replace "keep the door open"
    Shut the door.
    @replace "the floor" in section "Washrooms"
    Wax it.
    @add after section "Washrooms"
    ## 3. OFFICES
    - Dust.
    @add before section "Roof"
    ## Offices
    - Dust.
    @add before section "Offices"
    ## Gym
    - Wipe the mats.
    @add after section "Offices"
    ## gym
    - Stack the mats.
    """
  with_tool(() => {
    expect check_building(washrooms, building) == CommandResult {
      exit_code: 1,
      stdout: """
        depot.txt:1: not applied, as its target is locked (master.txt:5): @replace "keep the door open"
        depot.txt:3: not applied, as its target matches 2 places (master.txt:3, master.txt:4): @replace "the floor" in section "Washrooms"
        depot.txt:5: not applied, as that section already exists (master.txt:7): @add after section "Washrooms"
        depot.txt:8: not applied, as its target isn't in the master: @add before section "Roof"
        depot.txt:14: not applied, as that section already exists (depot.txt:12): @add after section "Offices"

        """,
    }
  })
}

test "only a section is added before a section" with scenarios {
  with_tool(() => {
    depot =
      "@add before \"sweep\"\nTurn off the alarm.\n\n@add before section \"Halls\"\n- Sign in.\n"
    expect is_refused_at(print_building(halls, depot), "depot.txt:4")
  })
}

const waxing = """
  ## Halls
  - Sweep the hall.
  - Strip the old wax.
  - Rinse twice.
  - Lay the new wax.
  - Buff the floor.

  ## Offices
  - Empty the bins.
  """

test "a rewording that has lost its @ isn't printed as an instruction" with scenarios {
  depot = """
    @add after "empty the bins"
    Replace "Wet floor" signs that are cracked.

    Replace "rinse twice"
    Rinse once.
    """
  with_tool(() => {
    expect print_building(waxing, depot)
      == trouble("depot.txt:4: this looks like a mark that has lost its @")
  })
}

test "a run is struck with all that's between its ends" with scenarios {
  book = """
    ## 1. Halls
    1. Sweep the hall.
    2. Strip the old wax.

    The wax is in the basement.

    3. Let the wax dry.
    4. Buff the floor.
    5. Lock up.

    ## 2. Offices
    1. Finish as in [step 1.5].
    """
  with_tool(() => {
    expect print_building(book, `@strike from "strip the old wax" to "buff the floor"`)
      == depot_page("""
        1      HALLS                                                      master:1

        1.1    Sweep the hall.                                            master:2
        1.2    Lock up.                                                   master:9

        2      OFFICES                                                    master:11

        2.1    Finish as in step 1.2.                                     master:12
        """)
  })
}

test "a run takes what the region added or reworded within it" with scenarios {
  book = """
    ## 1. Halls
    1. Sweep the hall.
    2. Strip the old wax.
    3. Rinse twice.
    4. Buff the floor.
    5. Repeat [step 3].
    """
  region = """
    @add after "strip the old wax"
    Open the windows.

    @replace "rinse twice"
    Rinse once.

    @add after "buff the floor"
    Clean the pad.
    """
  with_tool(() => {
    expect print_building(book, `@strike from "strip" to "buff"`, region: region) == library_page(
      """
        1      HALLS                                                      master:1

        1.1    Sweep the hall.                                            master:2
        1.2    Clean the pad.                                             region:8
        1.3    Repeat step [REMOVED: Rinse once.].                        master:6
        """,
      listed: "master.txt:6: refers to the step at north/region.txt:5, which north/library.txt:1 removed\n",
    )
  })
}

test "a run in a named section leaves its heading" with scenarios {
  book = """
    ## Halls
    - Sweep the floor.
    - Mop the floor.

    ## Kitchen
    - Sweep the floor.
    - Wipe the worktops.
    - Mop the floor.

    ## Yard
    - Go to the shed, and take the bins to the gate.
    - Lock up.
    """
  depot = """
    @strike from "sweep" to "mop" in section "Kitchen"
    @strike from "go to the shed" to "bins to the gate"
    """
  with_tool(() => {
    expect print_building(book, depot) == depot_page("""
      1      HALLS                                                      master:1

      1.1    Sweep the floor.                                           master:2
      1.2    Mop the floor.                                             master:3

      2      KITCHEN                                                    master:5

      3      YARD                                                       master:10

      3.1    Lock up.                                                   master:12
      """)
  })
}

test "check lists the runs whose ends don't match one paragraph each" with scenarios {
  building = """
    @strike from "polish" to "wax"
    @strike from "sweep" to "wax"
    @strike from "strip" to "lay"
    @strike from "sweep" to "rinse"
    @add after "rinse twice"
    Dry it.
    """
  with_tool(() => {
    expect check_building(waxing, building) == CommandResult {
      exit_code: 1,
      stdout: """
        depot.txt:1: not applied, as its target isn't in the master: @strike from "polish" to "wax"
        depot.txt:2: not applied, as its target matches 2 places (master.txt:3, master.txt:5): @strike from "sweep" to "wax"
        depot.txt:4: not applied, as its target was removed by depot.txt:3: @strike from "sweep" to "rinse"
        depot.txt:5: not applied, as its target was removed by depot.txt:3: @add after "rinse twice"

        """,
    }
  })
}

test "check lists the runs whose ends are reversed, or in two sections" with scenarios {
  building = """
    @strike from "buff" to "strip"
    @strike from "rinse" to "bins"
    @strike from "strip" to "buff"
    """
  with_tool(() => {
    expect check_building(waxing, building) == CommandResult {
      exit_code: 1,
      stdout: """
        depot.txt:1: not applied, as its ends aren't in order in one section (master.txt:6, master.txt:3): @strike from "buff" to "strip"
        depot.txt:2: not applied, as its ends aren't in order in one section (master.txt:4, master.txt:9): @strike from "rinse" to "bins"

        """,
    }
  })
}

test "a run that lacks its second phrase or its @ is refused" with scenarios {
  with_tool(() => {
    half = "@strike from \"sweep\" to \"strip\"\n\n@strike from \"rinse twice\"\n"
    expect is_refused_at(print_building(waxing, half), "depot.txt:3")
    bare = "@add after \"empty the bins\"\nLock up.\n\nStrike from \"strip\" to \"buff\"\n"
    expect print_building(waxing, bare)
      == trouble("depot.txt:4: this looks like a mark that has lost its @")
  })
}

test "a warning isn't turned into an order by striking its lead-in" with scenarios {
  book = "## Chemicals\nNever do any of these:\n- [locked] Mix bleach with descaler.\n"
  marble =
    "@add after \"mop the floor\"\n- On the marble, never\n  do this:\n\n- [locked] Use acid.\n"
  advice =
    "this ends with a colon, and what follows is locked. Lock it too, or end it with a full stop"
  with_tool(() => {
    expect print_building(book, `@strike section "Chemicals"`) == trouble("master.txt:2: {advice}")
    expect print_building("## Hall\n1. Mop the floor.\n", marble)
      == trouble("depot.txt:2: {advice}")
  })
}

test "a lock before a heading doesn't join its section to the one above" with scenarios {
  book = "## Kitchen\n- Wipe the counters.\n\n[locked] ## Chemicals\n\n- Never mix bleach with ammonia.\n"
  with_tool(() => {
    expect print_building(book, `@strike section "Kitchen"`) == trouble(
      `master.txt:4: a heading can't be locked. Lock each of its paragraphs, or write \# if this isn't one`
    )
  })
}

test "a phrase that's part of a number or a Korean word is listed as not in the master"
    with scenarios {
  book = """
    ## Mixing
    1. Add .5 ml of bleach.
    2. Add 1 500 ml of water.
    3. Add 1 1/2 cups of soda.
    4. Add 2·5 ml of soap.
    5. Add 1\u{2044}2 cup of salt.
    6. Add ２５ ml.
    7. 창문을 닫으세요.
    8. Pour 2\u{202f}000 ml away.
    """
  building = """
    @replace "5 ml of bleach"
    Add 10 ml of bleach.
    @strike "500 ml of water"
    @strike "1/2 cups"
    @strike "5 ml of soap"
    @strike "2 cup of salt"
    @strike "５ ml"
    @strike "문을 닫으세요"
    @strike "pour 2"
    """
  with_tool(() => {
    expect check_building(book, building) == CommandResult {
      exit_code: 1,
      stdout: """
        depot.txt:1: not applied, as its target isn't in the master: @replace "5 ml of bleach"
        depot.txt:3: not applied, as its target isn't in the master: @strike "500 ml of water"
        depot.txt:4: not applied, as its target isn't in the master: @strike "1/2 cups"
        depot.txt:5: not applied, as its target isn't in the master: @strike "5 ml of soap"
        depot.txt:6: not applied, as its target isn't in the master: @strike "2 cup of salt"
        depot.txt:7: not applied, as its target isn't in the master: @strike "５ ml"
        depot.txt:8: not applied, as its target isn't in the master: @strike "문을 닫으세요"
        depot.txt:9: not applied, as its target isn't in the master: @strike "pour 2"

        """,
    }
  })
}

test "marks and quoted references find whole numbers" with scenarios {
  book = """
    ## Mixing
    1. Add .5 ml of bleach.
    2. Add 5 ml of bleach.
    3. Add 1\u{202f}500 ml of water.
    4. Use the No.7 pad.
    5. Repeat [step ".5 ml"].
    """
  depot = """
    @strike "5 ml of bleach"
    @replace "1 500 ml"
    Add 2 litres of water.
    @strike "7 pad"
    """
  with_tool(() => {
    expect print_building(book, depot) == depot_page("""
      1      MIXING                                                     master:1

      1.1    Add .5 ml of bleach.                                       master:2
      1.2    Add 2 litres of water.                                     building:3
      1.3    Repeat step 1.1.                                           master:6
      """)
  })
}

test "a second master holds up every building" with scenarios {
  message = "keep only one of Master.txt and master.txt"
  with_tool(() => {
    write_file("book/Master.txt", "## Halls\n[locked] Never mix bleach.\n\n1. Mop.\n")
    expect run_command("print book{each("", " depot", " north/library")}") == trouble(message)
    held_up = "no new handbook for depot.txt, north/library.txt, north/school.txt"
    expect run_command("check book") == CommandResult { ..trouble(held_up), stdout: "{message}\n" }
    expect run_command("write book --out crews") == trouble("{message}\n{held_up}")
  })
}

test "two masters are reported even if master.txt is mistaken or missing" with scenarios {
  with_tool(() => {
    (other, text) = each(("master.txt", "1."), ("Master.txt", "- Mop."))
    write_file("alone/MASTER.TXT", "- Mop.")
    write_file("alone/{other}", text)
    expect run_command("print alone") == trouble("keep only one of MASTER.TXT and {other}")
  })
}

test "a wrapped mark doesn't change another section" with scenarios {
  book = "## Kitchen\n1. Mop the floor.\n\n## Pool\n1. Sweep the deck.\n"
  with_tool(() => {
    expect print_building(book, "@replace \"mop the floor\"\nin section \"Pool\"\nHose the deck.\n")
      == trouble(
        "depot.txt:2: this looks like more of the mark above. Keep the mark on one line, or put a blank line above this"
      )
  })
}

test "text that's only a little like a lead-in, a heading or a wrapped mark is printed"
    with scenarios {
  book = "## Hall\nDo these daily:\n1. Mop.\n2. Sign here:\n\n## Pool\n[locked] \\#3 bucket is for acid.\n"
  depot = "@add after \"mop\"\n\nIn section \"Pool\", use the blue mop.\n"
  with_tool(() => {
    expect print_building(book, depot) == depot_page("""
      1      HALL                                                       master:1

             Do these daily:                                            master:2

      1.1    Mop.                                                       master:3
      1.2    In section "Pool", use the blue mop.                       building:3
      1.3    Sign here:                                                 master:4

      2      POOL                                                       master:6

             SAFETY: #3 bucket is for acid.                             master:7
      """)
  })
}
