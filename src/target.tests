import ./master

const book = """
  # Halls
  Mop the floor last.
  ## Halls
  - Mop the floor.
  - Dust the rails, and then the rails upstairs.
  ## Upper halls
  - Mop the
    floor.
  - Hang the "Closed" sign.
  """

fn lines_matching(written: Str) -> List<Int> {
  paragraphs = master.read(book)
  target = parse(written) else panic("the test's target is well formed")
  target.places(paragraphs).map(at => paragraphs[at].source.line)
}

test "a section is found by its whole heading" {
  expect lines_matching(`section "halls"`) == [3]
  expect lines_matching(`Section “Upper Halls”`) == [6]
  expect lines_matching(`section "Upper"`) == []
}

test "a phrase is found in prose and steps, but not in headings" {
  expect lines_matching(`"mop the floor"`) == [2, 4, 7]
  expect lines_matching(`"the "Closed" sign"`) == [9]
  expect lines_matching(`"halls"`) == []
}

test "a section narrows a phrase" {
  expect lines_matching(`"mop the floor" in section "Halls"`) == [4]
  expect lines_matching(`"mop the floor" in section "Upper halls"`) == [7]
  expect lines_matching(`"mop the floor" in section "Roof"`) == []
}

test "a paragraph that has the phrase twice is one place" {
  expect lines_matching(`"the rails"`) == [5]
}

test "a target needs quoted words" {
  expect parse(each("", "mop", `"`, `""`, `" "`, `"mop`, "section Halls", `"a" in section ""`))
    is none
}

fn ends(first: Str, last: Str, heading: Str? = none) -> (Target, Target)? {
  section = heading.map(words => Wording(words))
  (:phrase(Wording(first), section), :phrase(Wording(last), section))
}

test "a run's first phrase ends at the first quoted \"to\"" {
  expect parse_ends(`“Go to bed” TO “b”`) == ends("go to bed", "b")
  expect parse_ends(`"a" to "b" to "c"`) == ends("a", `b" to "c`)
  expect parse_ends(`"a" in section "b" to "c"`) == ends(`a" in section "b`, "c")
}

test "a closing section narrows both ends of a run" {
  expect parse_ends(`"a" to "b" in section "c"`) == ends("a", "b", "c")
  expect parse_ends(`"a" to "b" in section "c" to "d"`) == ends("a", "b", `c" to "d`)
}
