// Tests print, check and write on a simulated machine. The tests in cases/ do the same, by subject.
import server/scenarios {
  CommandResult, check_all_or_nothing, check_concurrent, main_host, read_file, run_command,
  write_file,
}
import ./cases/tool { library, trouble, with_files, with_tool }

test "print shows a building's handbook" with scenarios {
  with_tool(() => {
    expect run_command("print book north/library") == CommandResult { stdout: library }
    expect run_command("print book north/library.txt") == CommandResult { stdout: library }
    depot = run_command("print book depot")
    expect depot.exit_code == 0 and depot.stdout.ends_with("master:2\n")
  })
}

test "print shows the master" with scenarios {
  with_tool(() => {
    printed = run_command("print book")
    expect printed.exit_code == 0 and printed.stdout.contains("1.2    Mop.")
  })
}

test "print renumbers the master's steps, and wraps a long paragraph" with scenarios {
  book = """
    # Crew Handbook
    - Sign in.

    ## 7. Halls
    [locked] Never mix bleach with any other cleaner, even in a bucket that looks empty.

    5. Sweep.
    2. Mop.
    3. Repeat [step 5].
    """
  page = """
    master:   master.txt

           CREW HANDBOOK                                              master:1

    0.1    Sign in.                                                   master:2

    1      HALLS                                                      master:4

           SAFETY: Never mix bleach with any other cleaner, even in   master:5
           a bucket that looks empty.

    1.1    Sweep.                                                     master:7
    1.2    Mop.                                                       master:8
    1.3    Repeat step 1.1.                                           master:9

    """
  with_tool(() => {
    write_file("book/master.txt", book)
    expect run_command("print book") == CommandResult { stdout: page }
  })
}

test "print lists what didn't apply, and still shows the handbook" with scenarios {
  with_tool(() => {
    write_file(
      "book/north/library.txt",
      "@strike \"sweep\"\n@add after \"grit\"\nDust.\n@strike \"wax\"",
    )
    expect run_command("print book north/library") == CommandResult {
      exit_code: 1,
      stdout: library,
      stderr: "north/library.txt:4: not applied, as its target isn't in the master: @strike \"wax\"\n",
    }
  })
}

test "check is quiet when all is well" with scenarios {
  with_tool(() => {
    write_file("book/.hidden.txt", "junk")
    write_file("book/north/plan.pdf", "junk")
    write_file("book/photos/hall.jpg", "junk")
    expect run_command("check book") == CommandResult {}
  })
}

test "check lists each amendment whose target left the master, once" with scenarios {
  with_tool(() => {
    write_file("book/master.txt", "## Halls\n- Vacuum.\n- Mop.\n")
    write_file("book/west/region.txt", "@strike \"wax\"")
    expect run_command("check book") == CommandResult {
      exit_code: 1,
      stdout: """
        north/region.txt:1: not applied, as its target isn't in the master: @add after "sweep"
        north/library.txt:1: not applied, as its target isn't in the master: @strike "sweep"
        north/library.txt:2: not applied, as its target isn't in the master: @add after "grit"
        west/region.txt:1: not applied, as its target isn't in the master: @strike "wax"

        """,
    }
  })
}

test "a master with no buildings is still checked" with scenarios {
  with_tool(() => {
    write_file("alone/master.txt", `- Repeat [step "wax"].`)
    expect run_command("check alone")
      == CommandResult { exit_code: 1, stdout: "master.txt:1: [step \"wax\"] matches no step\n" }
  })
}

fn files_under(folder: Str) -> List<Text> {
  paths = main_host().edit_disk(disk => disk.files.keys())
  paths.filter(path => path.starts_with("{folder}/")).sorted()
}

test "write saves each building's handbook" with scenarios {
  with_tool(() => {
    expect run_command("write book --out crews") == CommandResult {
      stdout: "saved depot.txt\nsaved north/library.txt\nsaved north/school.txt\n",
    }

    expect read_file("crews/north/library.txt") == library
    for building in ["depot", "north/school"] {
      expect read_file("crews/{building}.txt") == run_command("print book {building}").stdout
    }
  })
}

test "write lists what didn't apply, and saves every building even so" with scenarios {
  with_tool(() => {
    write_file("book/north/school.txt", `@strike "wax"`)
    write_file("book/west/region.txt", `@strike "buff"`)
    expect run_command("write book --out crews") == CommandResult {
      exit_code: 1,
      stdout: "saved depot.txt\nsaved north/library.txt\nsaved north/school.txt\n",
      stderr: """
        north/school.txt:1: not applied, as its target isn't in the master: @strike "wax"
        west/region.txt:1: not applied, as its target isn't in the master: @strike "buff"

        """,
    }

    expect read_file("crews/west/region.txt") is none
  })
}

test "write saves just the buildings that have no mistake, as print shows them" with scenarios {
  files: List<(Str, [u8])> = [
    ("book/master.txt", "## Halls\n1. Sweep.\n2. Mop.\n"),
    ("book/depot.txt", "@strike \"mop\"\n"),
    ("book/north/region.txt", "Lay grit.\n"),
    ("book/north/library.txt", ""),
    ("book/south/region.txt", ""),
    ("book/south/pool.txt", "@add after \"mop\"\nHose the deck.\n"),
  ]
  with_files(files, () => {
    expect run_command("write book --out crews") == CommandResult {
      exit_code: 2,
      stdout: """
        saved depot.txt
        saved south/pool.txt

        """,
      stderr: """
        north/region.txt:1: this needs a mark above it, or @note before it
        no new handbook for north/library.txt

        """,
    }

    expect files_under("crews") == ["crews/depot.txt", "crews/south/pool.txt"]
    for building in ["depot", "south/pool"] {
      expect read_file("crews/{building}.txt") == run_command("print book {building}").stdout
    }
  })
}

test "write never saves among a supervisor's own files" with scenarios {
  with_tool(() => {
    write_file("other/master.txt", "")
    expect run_command("write book --out {each("book", "book/north", "book/new", ".", "other")}")
      == trouble("--out has to be a folder that's apart from any master and amendments")
  })
}

test "write saves nothing if --out is inside the master's folder" with scenarios {
  files: List<(Str, [u8])> = [("book/master.txt", "## Halls\n1. Sweep.\n"), ("book/b.txt", "")]
  with_files(files, () => {
    expect run_command("write book --out book/crews")
      == trouble("--out has to be a folder that's apart from any master and amendments")
    expect files_under("book") == ["book/b.txt", "book/master.txt"]
  })
}

test "write doesn't replace the amendments of another master" with scenarios {
  with_tool(() => {
    amendments = `@strike "mop"`
    for file in ["other/master.txt", "other/west/region.txt", "clients/north/master.txt"] {
      write_file(file, "")
    }

    (out, file) = each(("other/west", "depot.txt"), ("clients", "north/school.txt"))
    write_file("{out}/{file}", amendments)
    written = run_command("write book --out {out}")
    expect read_file("{out}/{file}") == amendments
    expect written.exit_code == 2 and written.stderr.contains("apart from any master")
  })
}

test "whatever fails, a crew's handbook is the old one or the new one" with scenarios {
  files: List<(Str, [u8])> = [
    ("book/master.txt", "- Mop."),
    ("book/depot.txt", ""),
    ("crews/depot.txt", "the old handbook"),
  ]
  with_files(files, () => { check_all_or_nothing("write book --out crews") })
}

test "two runs may write at once" with scenarios {
  with_tool(() => check_concurrent("write book --out crews", "write book --out crews"))
}

const readme: [u8] = embed "../README.md"

// Returns the indented example that follows these words in README.md.
fn example_after(words: Str) -> Text {
  rest = readme.utf8()?.cut_text("{words}\n\n").1 else panic("README.md has these words")
  lines = rest.lines()
  end = lines.find_where(line => not line.is_empty() and not line.starts_with("    "))
    else panic("some text follows the example")
  lines[..end].map(line => copy line.trim_prefix("    ")).join("\n")
}

test "the example in README.md runs as it's shown" with scenarios {
  book = example_after("as `master.txt`:")
  with_files(
    [("book/master.txt", book), ("book/depot.txt", example_after("what to change."))],
    () => {
      expect run_command("print book depot")
        == CommandResult { stdout: example_after("that building's handbook:") }
      expect run_command("check book") == CommandResult {}
      expect run_command("write book --out tmp/crews")
        == CommandResult { stdout: "saved depot.txt\n" }

      write_file("book/master.txt", book.replace("1. Water the plants.\n", ""))
      expect run_command("check book")
        == CommandResult { exit_code: 1, stdout: example_after("`check` prints this:") }
    },
  )
}
