import ./helpers { copy_of }

const library = Site { region: "north", building: "library.txt" }

test "each amendment that didn't apply is listed, with its reason" {
  book = "- [locked] Ventilate.\n- Mop here.\n- Mop there.\n- Dust."
  building = """
    @strike "dust"
    @strike "mop"
    @strike "ventilate"
    @strike section "Roof"
    """
  expect list(library, copy_of(book, `@strike "dust"`, building)) == [
    `north/library.txt:1: not applied, as its target was removed by north/region.txt:1: @strike "dust"`,
    `north/library.txt:2: not applied, as its target matches 2 places (master.txt:2, master.txt:3): @strike "mop"`,
    `north/library.txt:3: not applied, as its target is locked (master.txt:1): @strike "ventilate"`,
    `north/library.txt:4: not applied, as its target isn't in the master: @strike section "Roof"`,
  ]
}

test "a reference to a step that's gone is listed" {
  expect list(library, copy_of("1. Wax.\n2. Buff after [step 1].", `@strike "wax"`))
    == ["master.txt:2: refers to the step at master.txt:1, which north/region.txt:1 removed"]
}

test "a quoted reference that doesn't match one step is listed" {
  book = "- Mop here.\n- Mop there.\n- Do [step \"mop\"], then [step \"wax\"]."
  expect list(library, copy_of(book)) == [
    `master.txt:3: [step "mop"] matches 2 places (master.txt:1, master.txt:2)`,
    `master.txt:3: [step "wax"] matches no step`,
  ]
}

test "a target that has other words is listed with its first rewording" {
  region = "@replace \"dust\"\nWipe.\n@replace \"wipe\"\nWash.\n{each("", `@strike "wash"`)}"
  expect list(library, copy_of("- Dust.", region, "@strike \"dust\"\n@strike \"wipe\"")) == [
    `north/library.txt:1: not applied, as its target was reworded by north/region.txt:1: @strike "dust"`,
    `north/library.txt:2: not applied, as its target isn't in the master: @strike "wipe"`,
  ]
}
