// What each mark does to paragraphs, sections and runs, and marks that are mistyped.
import server/scenarios { CommandResult }
import ./tool {
  check_building, depot_page, is_refused_at, library_page, print_building, trouble, with_tool,
}

const washrooms = """
  ## 1. Washrooms
  1. Put out the sign.
  2. Mop the floor.
  3. Dry the floor.
  4. [locked] Keep the door open for [step 2].

  ## 2. Offices
  Start at the far end.

  1. Treat a spill as in [steps 1.1 to 1.3].
  2. Do the lobby as in [step "mop the floor"].
  """

const halls = "## Halls\n1. Sweep the hall.\n2. Mop the floor.\n3. Repeat [step 2] on Fridays.\n"
const scrub = "@replace \"mop the floor\"\nScrub the tiles.\n"

const waxing = """
  ## Halls
  - Sweep the hall.
  - Strip the old wax.
  - Rinse twice.
  - Lay the new wax.
  - Buff the floor.

  ## Offices
  - Empty the bins.
  """

test "a reworded step keeps its place and its references" with scenarios {
  depot = """
    @replace "mop the floor" in section "Washrooms"
    Wash the floor with chlorine solution.

    @replace "far end"
    Start with the surgery.
    """
  with_tool(() => {
    expect print_building(washrooms, depot) == depot_page("""
      1      WASHROOMS                                                  master:1

      1.1    Put out the sign.                                          master:2
      1.2    Wash the floor with chlorine solution.                     building:2
      1.3    Dry the floor.                                             master:4
      1.4    SAFETY: Keep the door open for step 1.2.                   master:5

      2      OFFICES                                                    master:7

             Start with the surgery.                                    building:5

      2.1    Treat a spill as in steps 1.1 to 1.3.                      master:10
      2.2    Do the lobby as in step 1.2.                               master:11
      """)
  })
}

test "a building rewords its region's rewording" with scenarios {
  building = """
    @replace "scrub the tiles"
    [locked] Steam the tiles.

    @strike "mop the floor"

    @add before "sweep"
    Turn off the alarm.

    Get the steamer for [step "steam the tiles"].
    """
  with_tool(() => {
    expect print_building(halls, building, region: scrub) == library_page(
      """
        1      HALLS                                                      master:1

        1.1    Turn off the alarm.                                        building:7
        1.2    Get the steamer for step 1.4.                              building:9
        1.3    Sweep the hall.                                            master:2
        1.4    SAFETY: Steam the tiles.                                   building:2
        1.5    Repeat step 1.4 on Fridays.                                master:4
        """,
      listed: "north/library.txt:4: not applied, as its target was reworded by north/region.txt:1: @strike \"mop the floor\"\n",
    )
  })
}

test "a building strikes its region's rewording" with scenarios {
  with_tool(() => {
    expect print_building(halls, `@strike "scrub"`, region: scrub) == library_page(
      """
        1      HALLS                                                      master:1

        1.1    Sweep the hall.                                            master:2
        1.2    Repeat step [REMOVED: Scrub the tiles.] on Fridays.        master:4
        """,
      listed: "master.txt:4: refers to the step at north/region.txt:2, which north/library.txt:1 removed\n",
    )
  })
}

test "a step isn't reworded as two" with scenarios {
  with_tool(() => {
    depot = "@replace \"mop the floor\"\n1. Scrub the tiles.\n2. Rinse them.\n"
    expect is_refused_at(print_building(halls, depot), "depot.txt:3")
  })
}

test "a region and its building add sections, and the building amends both" with scenarios {
  book = """
    Wear your badge.

    ## 1. Offices
    1. Empty the bins.
    2. Leave as in [step 2.1].

    ## 2. Leaving
    1. Lock up.
    """
  region = """
    @add after section "Offices"
    ## 7. Pool
    [locked] Never enter the plant room alone.

    1. Hose the deck.
    2. Skim the water.
    3. Repeat [step 1].
    """
  building = """
    @add before section "Offices"
    ## Arrival
    Use the side door.

    - Fetch the hose for [step "hose the deck"].

    @strike "skim" in section "Pool"

    @add after section "pool"
    Dry the benches.
    """
  page = library_page("""
           Wear your badge.                                           master:1

    1      ARRIVAL                                                    building:2

           Use the side door.                                         building:3

    1.1    Fetch the hose for step 3.1.                               building:5

    2      OFFICES                                                    master:3

    2.1    Empty the bins.                                            master:4
    2.2    Leave as in step 4.1.                                      master:5

    3      POOL                                                       region:2

           SAFETY: Never enter the plant room alone.                  region:3

    3.1    Hose the deck.                                             region:5
    3.2    Repeat step 3.1.                                           region:7
    3.3    Dry the benches.                                           building:10

    4      LEAVING                                                    master:7

    4.1    Lock up.                                                   master:8
    """)
  with_tool(() => {
    expect print_building(book, building, region: region) == page
  })
}

test "only a section is added before a section" with scenarios {
  with_tool(() => {
    depot =
      "@add before \"sweep\"\nTurn off the alarm.\n\n@add before section \"Halls\"\n- Sign in.\n"
    expect is_refused_at(print_building(halls, depot), "depot.txt:4")
  })
}

test "check lists the rewordings and the sections that don't apply" with scenarios {
  building = """
    @replace "keep the door open"
    Shut the door.
    @replace "the floor" in section "Washrooms"
    Wax it.
    @add after section "Washrooms"
    ## 3. OFFICES
    - Dust.
    @add before section "Roof"
    ## Offices
    - Dust.
    @add before section "Offices"
    ## Gym
    - Wipe the mats.
    @add after section "Offices"
    ## gym
    - Stack the mats.
    """
  with_tool(() => {
    expect check_building(washrooms, building) == CommandResult {
      exit_code: 1,
      stdout: """
        depot.txt:1: not applied, as its target is locked (master.txt:5): @replace "keep the door open"
        depot.txt:3: not applied, as its target matches 2 places (master.txt:3, master.txt:4): @replace "the floor" in section "Washrooms"
        depot.txt:5: not applied, as that section already exists (master.txt:7): @add after section "Washrooms"
        depot.txt:8: not applied, as its target isn't in the master: @add before section "Roof"
        depot.txt:14: not applied, as that section already exists (depot.txt:12): @add after section "Offices"

        """,
    }
  })
}

test "a section that is struck or replaced leaves its locked paragraphs" with scenarios {
  book = """
    ## 1. Porch
    1. Shake the mat.

    ## 2. Kitchen
    1. Wipe the hob.
    2. [locked] Keep the fan on.
    3. Mop.

    ## 3. Stores
    [locked] Lock the acid away.

    1. Count the cloths.

    ## 4. Leaving
    1. Check [steps 2.1 to 2.2].
    """
  depot = """
    @strike section "Porch"
    @replace section "Kitchen"
    The café has its own staff.

    - Take out the rubbish.
    @strike section "Stores"
    """
  body = """
    1      KITCHEN                                                    master:4

    1.1    SAFETY: Keep the fan on.                                   master:6

           The café has its own staff.                                building:3

    1.2    Take out the rubbish.                                      building:5

    2      STORES                                                     master:9

           SAFETY: Lock the acid away.                                master:10

    3      LEAVING                                                    master:14

    3.1    Check steps [REMOVED: Wipe the hob.] and 1.1.              master:15
    """
  listed = """
    master.txt:15: refers to the step at master.txt:5, which depot.txt:2 removed

    """
  with_tool(() => {
    expect print_building(book, depot) == depot_page(body, listed)
  })
}

test "a run is struck with all that's between its ends" with scenarios {
  book = """
    ## 1. Halls
    1. Sweep the hall.
    2. Strip the old wax.

    The wax is in the basement.

    3. Let the wax dry.
    4. Buff the floor.
    5. Lock up.

    ## 2. Offices
    1. Finish as in [step 1.5].
    """
  with_tool(() => {
    expect print_building(book, `@strike from "strip the old wax" to "buff the floor"`)
      == depot_page("""
        1      HALLS                                                      master:1

        1.1    Sweep the hall.                                            master:2
        1.2    Lock up.                                                   master:9

        2      OFFICES                                                    master:11

        2.1    Finish as in step 1.2.                                     master:12
        """)
  })
}

test "a run takes what the region added or reworded within it" with scenarios {
  book = """
    ## 1. Halls
    1. Sweep the hall.
    2. Strip the old wax.
    3. Rinse twice.
    4. Buff the floor.
    5. Repeat [step 3].
    """
  region = """
    @add after "strip the old wax"
    Open the windows.

    @replace "rinse twice"
    Rinse once.

    @add after "buff the floor"
    Clean the pad.
    """
  with_tool(() => {
    expect print_building(book, `@strike from "strip" to "buff"`, region: region) == library_page(
      """
        1      HALLS                                                      master:1

        1.1    Sweep the hall.                                            master:2
        1.2    Clean the pad.                                             region:8
        1.3    Repeat step [REMOVED: Rinse once.].                        master:6
        """,
      listed: "master.txt:6: refers to the step at north/region.txt:5, which north/library.txt:1 removed\n",
    )
  })
}

test "a run in a named section leaves its heading" with scenarios {
  book = """
    ## Halls
    - Sweep the floor.
    - Mop the floor.

    ## Kitchen
    - Sweep the floor.
    - Wipe the worktops.
    - Mop the floor.

    ## Yard
    - Go to the shed, and take the bins to the gate.
    - Lock up.
    """
  depot = """
    @strike from "sweep" to "mop" in section "Kitchen"
    @strike from "go to the shed" to "bins to the gate"
    """
  with_tool(() => {
    expect print_building(book, depot) == depot_page("""
      1      HALLS                                                      master:1

      1.1    Sweep the floor.                                           master:2
      1.2    Mop the floor.                                             master:3

      2      KITCHEN                                                    master:5

      3      YARD                                                       master:10

      3.1    Lock up.                                                   master:12
      """)
  })
}

test "a run leaves its locked steps, and is listed if it has no others" with scenarios {
  book = """
    ## Halls
    1. Strip the old wax.
    2. [locked] Open the windows.
    3. Buff the floor.
    4. [locked] Unplug the buffer.
    5. Lock up.
    """
  depot = """
    @strike from "strip" to "unplug"
    @strike from "open" to "unplug"
    """
  body = """
    1      HALLS                                                      master:1

    1.1    SAFETY: Open the windows.                                  master:3
    1.2    SAFETY: Unplug the buffer.                                 master:5
    1.3    Lock up.                                                   master:6
    """
  listed = """
    depot.txt:2: not applied, as its target is locked (master.txt:3): @strike from "open" to "unplug"

    """
  with_tool(() => {
    expect print_building(book, depot) == depot_page(body, listed)
  })
}

test "check lists the runs whose ends don't match one paragraph each" with scenarios {
  building = """
    @strike from "polish" to "wax"
    @strike from "sweep" to "wax"
    @strike from "strip" to "lay"
    @strike from "sweep" to "rinse"
    @add after "rinse twice"
    Dry it.
    """
  with_tool(() => {
    expect check_building(waxing, building) == CommandResult {
      exit_code: 1,
      stdout: """
        depot.txt:1: not applied, as its target isn't in the master: @strike from "polish" to "wax"
        depot.txt:2: not applied, as its target matches 2 places (master.txt:3, master.txt:5): @strike from "sweep" to "wax"
        depot.txt:4: not applied, as its target was removed by depot.txt:3: @strike from "sweep" to "rinse"
        depot.txt:5: not applied, as its target was removed by depot.txt:3: @add after "rinse twice"

        """,
    }
  })
}

test "check lists the runs whose ends are reversed, or in two sections" with scenarios {
  building = """
    @strike from "buff" to "strip"
    @strike from "rinse" to "bins"
    @strike from "strip" to "buff"
    """
  with_tool(() => {
    expect check_building(waxing, building) == CommandResult {
      exit_code: 1,
      stdout: """
        depot.txt:1: not applied, as its ends aren't in order in one section (master.txt:6, master.txt:3): @strike from "buff" to "strip"
        depot.txt:2: not applied, as its ends aren't in order in one section (master.txt:4, master.txt:9): @strike from "rinse" to "bins"

        """,
    }
  })
}

test "a run that lacks its second phrase or its @ is refused" with scenarios {
  with_tool(() => {
    half = "@strike from \"sweep\" to \"strip\"\n\n@strike from \"rinse twice\"\n"
    expect is_refused_at(print_building(waxing, half), "depot.txt:3")
    bare = "@add after \"empty the bins\"\nLock up.\n\nStrike from \"strip\" to \"buff\"\n"
    expect print_building(waxing, bare)
      == trouble("depot.txt:4: this looks like a mark that has lost its @")
  })
}

test "a rewording that has lost its @ isn't printed as an instruction" with scenarios {
  depot = """
    @add after "empty the bins"
    Replace "Wet floor" signs that are cracked.

    Replace "rinse twice"
    Rinse once.
    """
  with_tool(() => {
    expect print_building(waxing, depot)
      == trouble("depot.txt:4: this looks like a mark that has lost its @")
  })
}

test "a wrapped mark doesn't change another section" with scenarios {
  book = "## Kitchen\n1. Mop the floor.\n\n## Pool\n1. Sweep the deck.\n"
  with_tool(() => {
    expect print_building(book, "@replace \"mop the floor\"\nin section \"Pool\"\nHose the deck.\n")
      == trouble(
        "depot.txt:2: this looks like more of the mark above. Keep the mark on one line, or put a blank line above this"
      )
  })
}
