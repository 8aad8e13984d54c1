import ./helpers { edition_of }

const book = "## Halls\n- Sweep.\n- Mop.\n## Roof\n- Clear the drains."

fn Edition.words(self) -> Text { @paragraphs.map(paragraph => paragraph.opening()).join(" ") }
fn Edition.reasons(self) -> List<Reason> { @unapplied.map(entry => entry.reason) }

test "the building amends what the region left" {
  edition =
    edition_of(book, "@add after \"mop\"\nWax.", "@add after \"wax\"\nBuff.\n@strike \"mop\"")
  expect edition.words() == "Halls Sweep. Wax. Buff. Roof Clear the drains."
  expect edition.unapplied == []
}

test "the region can't see what the building adds" {
  edition = edition_of(book, "@strike \"wax\"", "@add after \"mop\"\nWax.")
  expect edition.words() == "Halls Sweep. Mop. Wax. Roof Clear the drains."
  expect edition.reasons() == [:disappeared]
}

test "a target that the region removed is told apart from one that left the master" {
  edition = edition_of(book, "\n@strike section \"Roof\"", "@strike \"drains\"\n@strike \"moss\"")
  expect edition.reasons() == [:removed(Source { layer: :region, line: 2 }), :disappeared]
}

test "a region's own text can make a building's target ambiguous" {
  edition = edition_of(book, "@add after \"drains\"\nSweep the roof.", "@strike \"sweep\"")
  expect edition.reasons() == [
    :refused(:ambiguous([Source { layer: :master, line: 2 }, Source { layer: :region, line: 2 }])),
  ]
}

test "what the region locks survives the building" {
  edition = edition_of(
    book,
    "@add after \"drains\"\n[locked] Clip on.",
    "@strike \"clip on\"\n@strike section \"Roof\"",
  )
  expect edition.words() == "Halls Sweep. Mop. Roof Clip on."
  expect edition.reasons() == [:refused(:locked(Source { layer: :region, line: 2 }))]
}

test "an amendment to an old amount is listed once the master has a new one" {
  edition = edition_of("- Add 2.5 ml of bleach.", `@strike "5 ml of bleach"`)
  expect edition.words() == "Add 2.5 ml of bleach." and edition.reasons() == [:disappeared]
}

test "an amendment to a step that's gone doesn't fall on a paragraph that quoted it" {
  edition =
    edition_of(`- Lock up after [step "sweep the steps \2 times a day"].`, `@strike "a day"`)
  expect edition.words() == "Lock up after step " and edition.reasons() == [:disappeared]
}

test "a warning's list is taken as the handbook then stands" {
  warned = "[locked] Wear:\n- [locked] gloves\n\n- Mop.\n- [locked] Vent."
  add = "@add after \"gloves\"\nDust."
  expect edition_of(warned, "", add).reasons() == []

  lengthen = each("@add after \"gloves\"\n[locked] goggles", `@strike "mop"`)
  expect edition_of(warned, lengthen, add).reasons()
    == [:refused(:splits(Source { layer: :master, line: 1 }))]
}

test "the warning that's named is the nearest at or above the target" {
  warned =
    "[locked] Vent.\n[locked] Wear:\n[locked] gloves\n[locked] Avoid:-\n[locked] acid\n[locked] lye"
  (phrase, line) = each(("wear", 2), ("gloves", 2), ("avoid", 4), ("acid", 4))
  expect edition_of(warned, "@add after \"{phrase}\"\nDust.").reasons()
    == [:refused(:splits(Source { layer: :master, line }))]
  expect edition_of(warned, "@add after \"{each("vent", "lye")}\"\nDust.").reasons() == []
}

test "a building can't split its region's warning" {
  region = "@add after \"mop\"\n[locked] Wear:\n[locked] gloves"
  edition = edition_of(book, region, "@add after \"wear\"\n[locked] Vent.")
  expect edition.words() == "Halls Sweep. Mop. Wear: gloves Roof Clear the drains."
  expect edition.reasons() == [:refused(:splits(Source { layer: :region, line: 2 }))]
}

test "steps that are added before one target come out in order" {
  edition = edition_of(book, "@add before \"sweep\"\nVent.", "@add before \"sweep\"\nDust.")
  expect edition.words() == "Halls Vent. Dust. Sweep. Mop. Roof Clear the drains."
}

test "nothing is added before an item, even one that's a warning itself" {
  warned = "[locked] Vent.\n[locked] Wear:\n[locked] gloves\n[locked] Avoid:\n[locked] acid\n\nMop."
  (phrase, line) = each(("gloves", 2), ("avoid", 2), ("acid", 4))
  expect edition_of(warned, "@add before \"{phrase}\"\n{each("", "[locked] ")}Dust.").reasons()
    == [:refused(:splits(Source { layer: :master, line }))]
  expect edition_of(warned, "@add before \"{each("vent", "wear", "mop")}\"\nDust.").reasons() == []
}

test "a rewording is a step if the old paragraph was, or if it's typed as one" {
  (former, typed) = (each("", "- "), each("", "- ", "7. "))
  edition = edition_of("{former}Mop.", "@replace \"mop\"\n{typed}Scrub.")
  expect edition.words() == "Scrub."
  expect edition.paragraphs[0].source == Source { layer: :region, line: 2 }
  expect (edition.paragraphs[0].kind == :prose) == (former == "" and typed == "")
}

test "later marks see only the new words" {
  region = "@replace \"mop\"\nScrub."
  edition = edition_of(book, region, "@add after \"mop\"\nWax.\n@add after \"scrub\"\nRinse.")
  expect edition.words() == "Halls Sweep. Scrub. Rinse. Roof Clear the drains."
}

test "a locked paragraph isn't reworded, even if a rewording locked it" {
  warned = "[locked] Wear:\n[locked] gloves\n[locked] boots\n\nMop."
  (phrase, locked) = each(
    ("wear", Source { layer: :master, line: 1 }),
    ("gloves", Source { layer: :master, line: 2 }),
    ("steam", Source { layer: :region, line: 2 }),
  )
  edition = edition_of(warned, "@replace \"mop\"\n[locked] Steam.", "@replace \"{phrase}\"\nRest.")
  expect edition.words() == "Wear: gloves boots Steam."
    and edition.reasons() == [:refused(:locked(locked))]
}

test "a section is added before or after the whole of its target" {
  pool = "section \"Halls\"\n## Pool\nHose."
  expect edition_of("# Book\nSign in.\n{book}", "@add before {pool}").words()
    == "Book Sign in. Pool Hose. Halls Sweep. Mop. Roof Clear the drains."
  expect edition_of(book, "@add after {pool}").words()
    == "Halls Sweep. Mop. Pool Hose. Roof Clear the drains."
}

test "a heading is taken only while the handbook has it" {
  add = "@add after section \"Halls\"\n## 9. ROOF\nGrit."
  strike = `@strike section "Roof"`
  expect edition_of(book, strike, add).words() == "Halls Sweep. Mop. ROOF Grit."
  taken = Reason.refused(:exists(Source { layer: :master, line: 4 }))
  expect edition_of("{book}\n[locked] Clip on.", strike, add).reasons() == [taken]
  expect edition_of("{book}\n## Roof", "", add).reasons() == [taken]
  expect edition_of("# Roof\nRoof\n## Halls\n## Roof garden", add).reasons() == []
}

fn in_master(line: Int) -> Source { Source { layer: :master, line } }

test "a run may be one paragraph, or above the first heading" {
  expect edition_of(book, `@strike from "drains" to "clear"`).words() == "Halls Sweep. Mop. Roof"
  expect edition_of("# Book\nSign in.\n- Knock.\n{book}", `@strike from "sign" to "knock"`).words()
    == "Book Halls Sweep. Mop. Roof Clear the drains."
}

test "a run is listed once, for the first of its phrases that fails" {
  region = "@replace \"sweep\"\nDust the roof.\n@add after \"mop\"\nDry the rails.\n@strike \"mop\""
  (first, last, reason) = each(
    ("mop", "sweep", Reason.removed(Source { layer: :region, line: 5 })),
    ("dust", "sweep", Reason.reworded(Source { layer: :region, line: 1 })),
    ("dust", "wax", Reason.disappeared),
  )
  edition = edition_of(book, region, "@strike from \"{first}\" to \"{last}\"")
  expect edition.reasons() == [reason] and edition.words() == edition_of(book, region).words()
}

test "a run's second phrase can't match above the first as well" {
  edition = edition_of("- Mop.\n- Wax.\n- Mop.", `@strike from "wax" to "mop"`)
  expect edition.reasons() == [:refused(:ambiguous([in_master(1), in_master(3)]))]
}

const mixed = "- Sweep.\n[locked] Wear:\n[locked] gloves\n\n- Mop.\n- [locked] Vent.\n- Wax."

test "a run's locked paragraphs stay, even at its ends" {
  (first, last, left) = each(
    ("sweep", "wax", "Wear: gloves Vent."),
    ("gloves", "vent", "Sweep. Wear: gloves Vent. Wax."),
    ("sweep", "wear", "Wear: gloves Mop. Vent. Wax."),
  )
  edition = edition_of(mixed, "@strike from \"{first}\" to \"{last}\"")
  expect edition.words() == left and edition.reasons() == []
}

test "a run that's all locked is listed" {
  edition = edition_of(mixed, "@strike from \"wear\" to \"{each("wear", "gloves")}\"")
  expect edition.reasons() == [:refused(:locked(in_master(2)))]
}
