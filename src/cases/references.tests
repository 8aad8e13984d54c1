// References to steps, as the steps are renumbered.
import server/scenarios
import ./tool { depot_page, is_refused_at, print_building, trouble, with_tool }

test "a step's number in a heading doesn't go stale" with scenarios {
  with_tool(() => {
    book = "## 1. Halls\n1. Sweep.\n2. Mop.\n## 2. If STEP leaves marks\n"
    expect print_building(book.replace("STEP", "[step 1.2]"), `@strike "sweep"`) == depot_page("""
      1      HALLS                                                      master:1

      1.1    Mop.                                                       master:3

      2      IF STEP 1.1 LEAVES MARKS                                   master:4
      """)
    expect is_refused_at(print_building(book.replace("STEP", "step 1.2")), "master.txt:4")
  })
}

test "a step's number that's left outside the brackets doesn't go stale" with scenarios {
  with_tool(() => {
    reference = each("[step 1], 2 and 3", "[step 1] & 3", "step no. 3")
    book = "1. Sweep.\n2. Mop.\n3. Wax.\n4. Repeat {reference}."
    expect is_refused_at(print_building(book, "@add after \"sweep\"\nDust."), "master.txt:4")
  })
}

test "a short number after a full one isn't taken for a step of another section" with scenarios {
  book = """
    ## 1. Halls
    1. Sweep.
    2. Mop.
    3. Wax.
    ## 2. Yard
    1. Rake.
    2. Hose.
    3. Grit.
    4. Repeat [steps 1.1 and 3].
    """
  with_tool(() => {
    expect print_building(book)
      == trouble("master.txt:9: write 3 in full, with its section's number, since it follows 1.1")
  })
}

test "a quotation that matches several steps or none is printed as that, and listed"
    with scenarios {
  book = """
    ## Halls
    1. Mop the stairs.
    2. Mop the landing.
    3. Add 1
      500 ml of water.
    """
  depot = """
    @add after section "Halls"
    - Redo [step "mop"].
    - Redo [step "500 ml"].
    - Redo [step "1 500 ml"].
    """
  body = """
    1      HALLS                                                      master:1

    1.1    Mop the stairs.                                            master:2
    1.2    Mop the landing.                                           master:3
    1.3    Add 1 500 ml of water.                                     master:4
    1.4    Redo step [UNCLEAR: "mop"].                                building:2
    1.5    Redo step [NOT FOUND: "500 ml"].                           building:3
    1.6    Redo step 1.3.                                             building:4
    """
  listed = """
    depot.txt:2: [step "mop"] matches 2 places (master.txt:2, master.txt:3)
    depot.txt:3: [step "500 ml"] matches no step

    """
  with_tool(() => {
    expect print_building(book, depot) == depot_page(body, listed)
  })
}
