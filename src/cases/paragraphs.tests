// How lines become headings, steps and prose, and what is kept from a crew as a note.
import server/scenarios
import ./tool { depot_page, is_refused_at, print_building, trouble, with_tool }

test "striking step 2.2 leaves its neighbors" with scenarios {
  with_tool(() => {
    book = "## 2. Toilets\n2.1 Flush.\n2.2 Scrub.\n2.3 Mop.\n"
    expect print_building(book, `@strike "scrub"`) == depot_page("""
      1      TOILETS                                                    master:1

      1.1    Flush.                                                     master:2
      1.2    Mop.                                                       master:4
      """)
  })
}

test "steps that are numbered in full can be locked and referred to" with scenarios {
  book = """
    ## 1. Halls
    1.1. Sweep.
    1.2. Mop with
      1.5 litres of water.
    ## 2. Toilets
    2.1 [locked] Wear gloves.
    2.2 Scrub, using
    \\0.5 litres.
    3. Repeat [step 2], then [step 1.2].
    """
  depot =
    "@add after \"sweep\"\n@note Agreed in May.\n- Dust.\n@add after \"wear gloves\"\nFlush.\n"
  with_tool(() => {
    expect print_building(book, depot) == depot_page("""
      1      HALLS                                                      master:1

      1.1    Sweep.                                                     master:2
      1.2    Dust.                                                      building:3
      1.3    Mop with 1.5 litres of water.                              master:3

      2      TOILETS                                                    master:5

      2.1    SAFETY: Wear gloves.                                       master:6
      2.2    Flush.                                                     building:5
      2.3    Scrub, using 0.5 litres.                                   master:7
      2.4    Repeat step 2.3, then step 1.3.                            master:9
      """)
  })
}

test "a number that doesn't begin a step of its section is refused" with scenarios {
  with_tool(() => {
    wrapped = print_building("## 1. Halls\n1.4 Dilute the cleaner in\n1.5 litres of water.\n")
    expect is_refused_at(wrapped, "master.txt:3")
    expect is_refused_at(print_building("## 2. Toilets\n2.1 Flush.\n3.2 Scrub.\n"), "master.txt:3")
    depot = "@replace section \"Toilets\"\n2.1 Steam.\n2.2 Dry.\n"
    expect is_refused_at(print_building("## 2. Toilets\n1. Flush.\n", depot), "depot.txt:2")
  })
}

test "a list of a), b) and c) isn't run together and struck as one" with scenarios {
  with_tool(() => {
    book = "## Halls\na) Sweep.\nb) Mop.\nc) Wax.\n"
    expect print_building(book, `@strike "wax"`) == trouble(
      `master.txt:2: begin a step like "3. Mop" or "- Mop". If this isn't a step, put a backslash before it`
    )
  })
}

test "a stray space doesn't make a step part of the one above" with scenarios {
  with_tool(() => {
    book = "## Halls\n1. Sweep.\n 2. Mop.\n3. Wax.\n"
    expect print_building(book, `@strike "mop"`) == trouble(
      "master.txt:3: this is one space out from the step above. Line it up, or indent it further to make it part of that step"
    )
  })
}

test "a line separator can't join two steps" with scenarios {
  with_tool(() => {
    expect is_refused_at(
      print_building("1. Sweep.\u{2028}2. Mop.", `@strike "sweep"`),
      "master.txt:1",
    )
  })
}

test "indented labels, escaped ones and addresses are ordinary text" with scenarios {
  book = """
    ## 1. Halls
    [locked] Wear gloves.
    1. Wipe:
      a) doors
      b) rails
    2. Ask
    \\A. Shah or jo@note.org.
    3. Repeat [steps 1 and 1.2].
    """
  depot = "@add after \"rails\"\n- [locked] Unplug the buffer\n- Safety: tag it \\@note.\n"
  with_tool(() => {
    expect print_building(book, depot) == depot_page("""
      1      HALLS                                                      master:1

             SAFETY: Wear gloves.                                       master:2

      1.1    Wipe: a) doors b) rails                                    master:3
      1.2    SAFETY: Unplug the buffer                                  building:2
      1.3    Safety: tag it @note.                                      building:3
      1.4    Ask A. Shah or jo@note.org.                                master:6
      1.5    Repeat steps 1.1 and 1.4.                                  master:8
      """)
  })
}

test "an invisible character doesn't hide a heading" with scenarios {
  with_tool(() => {
    book = "## Halls\n- Sweep.\n\n\u{200b}## Kitchen\n- Scrub the oven.\n"
    expect print_building(book, `@strike section "Halls"`) == depot_page("""
      1      KITCHEN                                                    master:4

      1.1    Scrub the oven.                                            master:5
      """)
  })
}

test "a lock before a heading doesn't join its section to the one above" with scenarios {
  book = "## Kitchen\n- Wipe the counters.\n\n[locked] ## Chemicals\n\n- Never mix bleach with ammonia.\n"
  with_tool(() => {
    expect print_building(book, `@strike section "Kitchen"`) == trouble(
      `master.txt:4: a heading can't be locked. Lock each of its paragraphs, or write \# if this isn't one`
    )
  })
}

test "text that's only a little like a lead-in, a heading or a wrapped mark is printed"
    with scenarios {
  book = "## Hall\nDo these daily:\n1. Mop.\n2. Sign here:\n\n## Pool\n[locked] \\#3 bucket is for acid.\n"
  depot = "@add after \"mop\"\n\nIn section \"Pool\", use the blue mop.\n"
  with_tool(() => {
    expect print_building(book, depot) == depot_page("""
      1      HALL                                                       master:1

             Do these daily:                                            master:2

      1.1    Mop.                                                       master:3
      1.2    In section "Pool", use the blue mop.                       building:3
      1.3    Sign here:                                                 master:4

      2      POOL                                                       master:6

             SAFETY: #3 bucket is for acid.                             master:7
      """)
  })
}

test "the second line of a remark isn't printed as an instruction" with scenarios {
  depot = """
    @add after "sweep"
    Lock the hall.
    @note The caretaker is careless, and
    leaves the key under the mat.
    """
  with_tool(() => {
    expect print_building("## Halls\n1. Sweep.\n", depot) == trouble(
      "depot.txt:4: this line is directly below a note. Begin it with @note, or put a blank line above it"
    )
  })
}

test "a remark after an instruction isn't printed for the crew" with scenarios {
  with_tool(() => {
    depot = "@add after \"sweep\"\nLock up. @note He is careless\n"
    expect print_building("## Halls\n1. Sweep.\n", depot)
      == trouble(`depot.txt:2: @note has to begin its line. If it's ordinary text, write \@note`)
  })
}

test "an invisible character doesn't turn a mark or a note into an instruction" with scenarios {
  with_tool(() => {
    depot = "@add after \"sweep\"\nDust.\n\u{feff}@strike \"sweep\"\n\u{200e}@note He is careless."
    expect print_building("- Sweep.", depot)
      == depot_page("0.1    Dust.                                                      building:2")
  })
}
