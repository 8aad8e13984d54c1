// Files that are missing or out of place, and the buildings that they hold up.
import server/scenarios { CommandResult, read_file, run_command, write_file }
import ./tool { library, trouble, with_files, with_tool }

test "a master that's missing or mistaken prints nothing" with scenarios {
  with_tool(() => {
    expect run_command("print x") == trouble("x/master.txt: no such file or folder")
    write_file("book/master.txt", "1.")
    expect run_command("print book") == trouble("master.txt:1: some words have to follow this")
  })
}

test "a building needs a known name, and its region's file" with scenarios {
  with_tool(() => {
    expect run_command("print book library") == trouble(
      "there's no building called library. The folder has [depot.txt, north/library.txt, north/school.txt]"
    )
    write_file("book/south/pool.txt", "")
    expect run_command("print book south/pool")
      == trouble("book/south/region.txt: no such file or folder")
  })
}

test "a mistake holds up only the buildings that it affects" with scenarios {
  with_tool(() => {
    write_file("book/north/region.txt", "Lay grit.")
    expect run_command("write book --out crews") == CommandResult {
      exit_code: 2,
      stdout: "saved depot.txt\n",
      stderr: """
        north/region.txt:1: this needs a mark above it, or @note before it
        no new handbook for north/library.txt, north/school.txt

        """,
    }

    expect read_file("crews/north/library.txt") is none
  })
}

test "a region's file beside the master holds up the buildings beside it" with scenarios {
  with_tool(() => {
    write_file("book/region.txt", `@strike "sweep"`)
    expect run_command("print book depot")
      == trouble("region.txt: put this in a region's folder, with that region's buildings")
    expect run_command("print book north/library") == CommandResult { stdout: library }
  })
}

test "a building that's in a folder within a region isn't passed over" with scenarios {
  with_tool(() => {
    write_file("book/north/campus/hall.txt", `@strike "wax"`)
    expect run_command("check book") == CommandResult {
      exit_code: 2,
      stdout: "north/campus/hall.txt: move this up, as a region can't have folders within it\n",
      stderr: "no new handbook for north/campus/hall.txt\n",
    }

    expect run_command("print book north/campus/hall")
      == trouble("north/campus/hall.txt: move this up, as a region can't have folders within it")
  })
}

test "check lists what is out of place among the other problems" with scenarios {
  files: List<(Str, [u8])> = [
    ("book/master.txt", "## Halls\n1. Sweep.\n"),
    ("book/north/region.txt", "@strike \"wax\"\n"),
    ("book/north/a.txt", ""),
    ("book/north/b.txt", ""),
    ("book/north/campus/hall.txt", ""),
    ("book/south/Region.txt", ""),
    ("book/south/region.txt", ""),
    ("book/south/c.txt", ""),
  ]
  with_files(files, () => {
    expect run_command("check book") == CommandResult {
      exit_code: 2,
      stdout: """
        north/region.txt:1: not applied, as its target isn't in the master: @strike "wax"
        north/campus/hall.txt: move this up, as a region can't have folders within it
        south: keep only one of Region.txt and region.txt

        """,
      stderr: "no new handbook for north/campus/hall.txt, south/c.txt\n",
    }
  })
}

test "a second master holds up every building" with scenarios {
  message = "keep only one of Master.txt and master.txt"
  with_tool(() => {
    write_file("book/Master.txt", "## Halls\n[locked] Never mix bleach.\n\n1. Mop.\n")
    expect run_command("print book{each("", " depot", " north/library")}") == trouble(message)
    held_up = "no new handbook for depot.txt, north/library.txt, north/school.txt"
    expect run_command("check book") == CommandResult { ..trouble(held_up), stdout: "{message}\n" }
    expect run_command("write book --out crews") == trouble("{message}\n{held_up}")
  })
}

test "two masters are reported even if master.txt is mistaken or missing" with scenarios {
  with_tool(() => {
    (other, text) = each(("master.txt", "1."), ("Master.txt", "- Mop."))
    write_file("alone/MASTER.TXT", "- Mop.")
    write_file("alone/{other}", text)
    expect run_command("print alone") == trouble("keep only one of MASTER.TXT and {other}")
  })
}
