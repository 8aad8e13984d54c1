// Runs the real main on a simulated machine, for the tests in this folder and in main.tests.
import server/scenarios { CommandResult, run_command, write_file }
import /src/main

pub fn with_files(files: [(Str, [u8])], scene: fn()) {
  scenarios.run(main.main, autostart: false, files: files, scene)
}

// Runs `scene` on a machine that has a folder called book, with three buildings.
pub fn with_tool(scene: fn()) {
  files: List<(Str, [u8])> = [
    ("book/master.txt", "## Halls\n- Sweep.\n- Mop.\n"),
    ("book/depot.txt", "@strike \"mop\"\n"),
    ("book/north/region.txt", "@add after \"sweep\"\nLay grit.\n"),
    ("book/north/library.txt", "@strike \"sweep\"\n@add after \"grit\"\nDust.\n"),
    ("book/north/school.txt", ""),
  ]
  with_files(files, scene)
}

// The handbook of one of those buildings.
pub const library = """
  building: north/library.txt
  region:   north/region.txt
  master:   master.txt

  1      HALLS                                                      master:1

  1.1    Lay grit.                                                  region:2
  1.2    Dust.                                                      building:3
  1.3    Mop.                                                       master:3

  """

pub fn trouble(message: Str) -> CommandResult {
  CommandResult { exit_code: 2, stderr: "{message}\n" }
}

pub fn is_refused_at(printed: CommandResult, place: Str) -> Bool {
  printed.exit_code == 2 and printed.stdout.is_empty() and printed.stderr.starts_with("{place}: ")
}

// Writes a master and one building, and returns the building's name. It's north/library if there's
// a region's file, and otherwise depot.
fn write_building(folder: Str, book: Str, building: Str, region: Str? = none) -> Str {
  name = if region is none { "depot" } else { "north/library" }
  write_file("{folder}/master.txt", book)
  if region is some(text) { write_file("{folder}/north/region.txt", text) }
  write_file("{folder}/{name}.txt", building)
  name
}

pub fn print_building(book: Str, building: Str = "", region: Str? = none) -> CommandResult {
  run_command("print book {write_building("book", book, building, region)}")
}

// This uses a folder of its own, so that no other building's problems are listed.
pub fn check_building(book: Str, building: Str) -> CommandResult {
  _ = write_building("alone", book, building)
  run_command("check alone")
}

fn page(legend: Str, body: Str, listed: Str) -> CommandResult {
  CommandResult {
    exit_code: if listed.is_empty() { 0 } else { 1 },
    stdout: "{legend}\nmaster:   master.txt\n\n{body}\n",
    stderr: listed,
  }
}

pub fn depot_page(body: Str, listed: Str = "") -> CommandResult {
  page("building: depot.txt", body, listed)
}

pub fn library_page(body: Str, listed: Str = "") -> CommandResult {
  page("building: north/library.txt\nregion:   north/region.txt", body, listed)
}
