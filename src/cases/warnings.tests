// Locked warnings, with their lists and their lead-ins.
import server/scenarios { CommandResult, run_command }
import ./tool { depot_page, is_refused_at, print_building, trouble, with_files, with_tool }

test "a locked warning can't leave its list unlocked" with scenarios {
  with_tool(() => {
    book = "## Chemicals\n[locked] Never mix bleach with:\n- ammonia\n- acid descaler\n"
    expect print_building(book, `@strike section "Chemicals"`) == trouble(
      "master.txt:2: this warning ends with a colon, but what follows isn't locked. Indent the list directly below the warning, or lock each item"
    )
  })
}

test "a warning that ends with a colon and a dash can't leave its list unlocked" with scenarios {
  with_tool(() => {
    book = "## Chemicals\n[locked] Never mix bleach with:-\n- ammonia\n"
    expect is_refused_at(print_building(book, `@strike section "Chemicals"`), "master.txt:2")
  })
}

test "a warning's list survives if it's indented, or each item is locked" with scenarios {
  with_tool(() => {
    warning = "## Chemicals\n[locked] Never mix bleach with:\n"
    strike = `@strike section "Chemicals"`
    locked = "\n- [locked] ammonia\n- [locked] acid descaler\n"
    expect is_refused_at(
      print_building("{warning}{locked}- Rinse the bucket.\n", strike),
      "master.txt:6",
    )
    expect print_building("{warning}{locked}\n- Rinse the bucket.\n", strike) == depot_page("""
      1      CHEMICALS                                                  master:1

             SAFETY: Never mix bleach with:                             master:2

      1.1    SAFETY: ammonia                                            master:4
      1.2    SAFETY: acid descaler                                      master:5
      """)
    expect print_building("{warning}  - ammonia\n  - acid\n", strike) == depot_page("""
      1      CHEMICALS                                                  master:1

             SAFETY: Never mix bleach with: - ammonia - acid            master:2
      """)
  })
}

const lock_or_blank = "Lock it, or put a blank line above it"

test "a later item of a warning's list can't be left unlocked" with scenarios {
  with_tool(() => {
    gap = each("", "\n")
    book = "## Chemicals\n[locked] Never mix bleach with:\n{gap}- [locked] ammonia\n- acid\n"
    expect print_building(book, `@strike section "Chemicals"`) == trouble(
      "master.txt:{4 + gap.size}: this line is in a locked warning's list. {lock_or_blank}"
    )
  })
}

test "a locked line can't lose the half that wrapped onto a dash" with scenarios {
  with_tool(() => {
    book = "## Plant room\n[locked] Do not enter\n- unless the engineer is with you.\n"
    expect print_building(book, `@strike section "Plant room"`) == trouble(
      "master.txt:3: this line may be part of the locked paragraph above. {lock_or_blank}"
    )
  })
}

test "a warning isn't turned into an order by striking its lead-in" with scenarios {
  book = "## Chemicals\nNever do any of these:\n- [locked] Mix bleach with descaler.\n"
  marble =
    "@add after \"mop the floor\"\n- On the marble, never\n  do this:\n\n- [locked] Use acid.\n"
  advice =
    "this ends with a colon, and what follows is locked. Lock it too, or end it with a full stop"
  with_tool(() => {
    expect print_building(book, `@strike section "Chemicals"`) == trouble("master.txt:2: {advice}")
    expect print_building("## Hall\n1. Mop the floor.\n", marble)
      == trouble("depot.txt:2: {advice}")
  })
}

test "a paragraph can't look locked unless it is" with scenarios {
  with_tool(() => {
    depot = "@add after \"sweep\"\n- Mop.\n- SAFETY: Wear gloves.\n"
    expect print_building("## Halls\n1. Sweep.\n", depot) == trouble(
      "depot.txt:3: this would look locked, but isn't. Write [locked] in place of SAFETY:"
    )
  })
}

test "a step can't be added inside a warning" with scenarios {
  book =
    "## Chemicals\n[locked] Never mix bleach with:\n- [locked] ammonia\n- [locked] acid\n\n- Mop.\n"
  depot = """
    @add after "never mix bleach"
    Rinse the bucket.
    @add after "ammonia"
    [locked] vinegar
    @add after "acid"
    Open a window.
    """
  body = """
    1      CHEMICALS                                                  master:1

           SAFETY: Never mix bleach with:                             master:2

    1.1    SAFETY: ammonia                                            master:3
    1.2    SAFETY: acid                                               master:4
    1.3    Open a window.                                             building:6
    1.4    Mop.                                                       master:6
    """
  with_tool(() => {
    expect print_building(book, depot) == depot_page(body, listed: """
      depot.txt:1: not applied, as it would split a locked warning (master.txt:2): @add after "never mix bleach"
      depot.txt:3: not applied, as it would split a locked warning (master.txt:2): @add after "ammonia"

      """)
  })
}

test "steps are added before a paragraph, but not inside a warning" with scenarios {
  book = """
    ## Stores
    [locked] Never mix bleach with:
    - [locked] ammonia
    - [locked] acid

    1. Fill the bucket.
    2. Wet the mop.
    3. Redo [steps 1 to 2] hourly.
    """
  depot = """
    @add before "never mix bleach"
    Unlock the store.
    @add before "acid"
    Rinse the jug.
    @add before "fill the bucket"
    Put on gloves.
    @add before "wet the mop"
    Add the soap.
    """
  body = """
    1      STORES                                                     master:1

    1.1    Unlock the store.                                          building:2

           SAFETY: Never mix bleach with:                             master:2

    1.2    SAFETY: ammonia                                            master:3
    1.3    SAFETY: acid                                               master:4
    1.4    Put on gloves.                                             building:6
    1.5    Fill the bucket.                                           master:6
    1.6    Add the soap.                                              building:8
    1.7    Wet the mop.                                               master:7
    1.8    Redo steps 1.5 and 1.7 hourly.                             master:8
    """
  with_tool(() => {
    expect print_building(book, depot) == depot_page(
      body,
      listed: "depot.txt:3: not applied, as it would split a locked warning (master.txt:2): @add before \"acid\"\n",
    )
  })
}

test "only the first mistake is reported for a warning that has two" with scenarios {
  files: List<(Str, [u8])> = [
    ("book/master.txt", "## Halls\n1. Sweep.\n"),
    ("book/a.txt", "@add after \"sweep\"\nNever do these:\n[locked] Mix acids. @note Agreed\n"),
    ("book/b.txt", "@add after \"sweep\"\n[locked] Wear:\n- gloves @note Agreed\n"),
    ("book/c.txt", "@add after \"sweep\"\n[locked] Wear:\n- SAFETY: gloves\n"),
  ]
  with_files(files, () => {
    expect run_command("check book") == CommandResult {
      exit_code: 2,
      stdout: """
        a.txt:2: this ends with a colon, and what follows is locked. Lock it too, or end it with a full stop
        b.txt:3: @note has to begin its line. If it's ordinary text, write \\@note
        c.txt:2: this warning ends with a colon, but what follows isn't locked. Indent the list directly below the warning, or lock each item

        """,
      stderr: "no new handbook for a.txt, b.txt, c.txt\n",
    }
  })
}
