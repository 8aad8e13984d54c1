// These tests run the real main on a simulated machine.
import server/scenarios {
  CommandResult, check_all_or_nothing, check_concurrent, read_file, run_command, write_file,
}

fn with_tool(scene: fn()) {
  files: List<(Str, [u8])> = [
    ("book/master.txt", "## Halls\n- Sweep.\n- Mop.\n"),
    ("book/depot.txt", "@strike \"mop\"\n"),
    ("book/north/region.txt", "@add after \"sweep\"\nLay grit.\n"),
    ("book/north/library.txt", "@strike \"sweep\"\n@add after \"grit\"\nDust.\n"),
    ("book/north/school.txt", ""),
  ]
  scenarios.run(main, autostart: false, files: files, scene)
}

const library = """
  building: north/library.txt
  region:   north/region.txt
  master:   master.txt

  1      HALLS                                                      master:1

  1.1    Lay grit.                                                  region:2
  1.2    Dust.                                                      building:3
  1.3    Mop.                                                       master:3

  """

test "print shows a building's handbook" with scenarios {
  with_tool(() => {
    expect run_command("print book north/library") == CommandResult { stdout: library }
    expect run_command("print book north/library.txt") == CommandResult { stdout: library }
    depot = run_command("print book depot")
    expect depot.exit_code == 0 and depot.stdout.ends_with("master:2\n")
  })
}

test "print shows the master" with scenarios {
  with_tool(() => {
    printed = run_command("print book")
    expect printed.exit_code == 0 and printed.stdout.contains("1.2    Mop.")
  })
}

test "print lists what didn't apply, and still shows the handbook" with scenarios {
  with_tool(() => {
    write_file(
      "book/north/library.txt",
      "@strike \"sweep\"\n@add after \"grit\"\nDust.\n@strike \"wax\"",
    )
    expect run_command("print book north/library") == CommandResult {
      exit_code: 1,
      stdout: library,
      stderr: "north/library.txt:4: not applied, as its target isn't in the master: @strike \"wax\"\n",
    }
  })
}

fn trouble(message: Str) -> CommandResult { CommandResult { exit_code: 2, stderr: "{message}\n" } }

test "a master that's missing or mistaken prints nothing" with scenarios {
  with_tool(() => {
    expect run_command("print x") == trouble("x/master.txt: no such file or folder")
    write_file("book/master.txt", "1.")
    expect run_command("print book") == trouble("master.txt:1: some words have to follow this")
  })
}

test "a building needs a known name, and its region's file" with scenarios {
  with_tool(() => {
    expect run_command("print book library") == trouble(
      "there's no building called library. The folder has [depot.txt, north/library.txt, north/school.txt]"
    )
    write_file("book/south/pool.txt", "")
    expect run_command("print book south/pool")
      == trouble("book/south/region.txt: no such file or folder")
  })
}

test "check is quiet when all is well" with scenarios {
  with_tool(() => {
    write_file("book/.hidden.txt", "junk")
    write_file("book/north/plan.pdf", "junk")
    write_file("book/photos/hall.jpg", "junk")
    expect run_command("check book") == CommandResult {}
  })
}

test "check lists each amendment whose target left the master, once" with scenarios {
  with_tool(() => {
    write_file("book/master.txt", "## Halls\n- Vacuum.\n- Mop.\n")
    write_file("book/west/region.txt", "@strike \"wax\"")
    expect run_command("check book") == CommandResult {
      exit_code: 1,
      stdout: """
        north/region.txt:1: not applied, as its target isn't in the master: @add after "sweep"
        north/library.txt:1: not applied, as its target isn't in the master: @strike "sweep"
        north/library.txt:2: not applied, as its target isn't in the master: @add after "grit"
        west/region.txt:1: not applied, as its target isn't in the master: @strike "wax"

        """,
    }
  })
}

test "write saves each building's handbook" with scenarios {
  with_tool(() => {
    expect run_command("write book --out crews") == CommandResult {
      stdout: "saved depot.txt\nsaved north/library.txt\nsaved north/school.txt\n",
    }

    expect read_file("crews/north/library.txt") == library
    for building in ["depot", "north/school"] {
      expect read_file("crews/{building}.txt") == run_command("print book {building}").stdout
    }
  })
}

test "a mistake holds up only the buildings that it affects" with scenarios {
  with_tool(() => {
    write_file("book/north/region.txt", "Lay grit.")
    expect run_command("write book --out crews") == CommandResult {
      exit_code: 2,
      stdout: "saved depot.txt\n",
      stderr: """
        north/region.txt:1: this needs a mark above it, or @note before it
        no new handbook for north/library.txt, north/school.txt

        """,
    }

    expect read_file("crews/north/library.txt") is none
  })
}

test "write never saves among a supervisor's own files" with scenarios {
  with_tool(() => {
    write_file("other/master.txt", "")
    expect run_command("write book --out {each("book", "book/north", "book/new", ".", "other")}")
      == trouble("--out has to be a folder that's apart from any master and amendments")
  })
}

test "whatever fails, a crew's handbook is the old one or the new one" with scenarios {
  files: List<(Str, [u8])> = [
    ("book/master.txt", "- Mop."),
    ("book/depot.txt", ""),
    ("crews/depot.txt", "the old handbook"),
  ]
  scenarios.run(main, autostart: false, files: files, () => {
    check_all_or_nothing("write book --out crews")
  })
}

test "two runs may write at once" with scenarios {
  with_tool(() => check_concurrent("write book --out crews", "write book --out crews"))
}
