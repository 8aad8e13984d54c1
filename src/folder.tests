// Draws the ways that a supervisor might lay out her folder, and checks what the crews would get.
import server/scenarios { read_file, run_command }
import ./main

table Place     | folder: Str     | name: Str    | is_expected: Bool {
  depot         | ""              | "depot.txt"  | true
  north         | "north/"        | "region.txt" | true
  library       | "north/"        | "lib.txt"    | true
  school        | "north/"        | "SCHOOL.TXT" | true
  loose_region  | ""              | "region.txt" | false
  loud_region   | ""              | "REGION.TXT" | false
  second_region | "north/"        | "Region.txt" | false
  second_master | ""              | "Master.txt" | false
  loud_master   | ""              | "master.TXT" | false
  second_depot  | ""              | "Depot.txt"  | true
  inner_master  | "north/"        | "master.txt" | false
  campus        | "north/campus/" | "region.txt" | false
  hall          | "north/campus/" | "hall.txt"   | false
  pool          | "uk/west/bay/"  | "pool.txt"   | false
}

fn Place.path(self) -> Text { "{@folder}{@name}" }
fn Place.is_regional(self) -> Bool { @name.lower_ascii() == "region.txt" }
fn Place.is_master(self) -> Bool { @path().lower_ascii() == "master.txt" }

// Each file adds a step of its own.
fn Place.step(self) -> Text { "Task{Int(self)}." }

test "a file's amendments reach each crew that they're for, or that crew is named as held up" (
  drawn: List<Place>,
) with scenarios {
  places = Place.all.filter(place => drawn.has(place))
  written = places.map(place => {
    ("book/{place.path()}", "@add after section \"Halls\"\n{place.step()}")
  })

  var files: List<(Str, [u8])> = [
    ("book/master.txt", "## Halls"),
    ("book/north/.old/lib.txt", "junk"),
    ("book/north/photos/.hall.txt", "junk"),
    ("book/north/photos/hall.jpg", "junk"),
  ]
  for (path, text) in written { files.push((path, text)) }
  scenarios.run(main.main, autostart: false, files: files, () => {
    outcome = run_command("write book --out crews")
    held_up =
      outcome.stderr.cut_text("no new handbook for ").1?.trim().split_text(", ").list() else []
    for building in places.filter(place => not place.is_regional() and not place.is_master()) {
      if read_file("crews/{building.path()}") is some(handbook) {
        for place in places {
          is_for_it = place == building
            or place.is_master()
            or (place.is_regional() and place.folder == building.folder)
          expect handbook.contains(place.step()) == is_for_it
        }
      } else {
        expect held_up.has(building.path())
      }
    }

    has_north = places.has(:north) or not places.any(place => place.folder == "north/")
    is_in_order = has_north and places.all(place => place.is_expected)
    expect outcome.exit_code == if is_in_order { 0 } else { 2 }
  })
}
