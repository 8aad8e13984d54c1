import ./master

const book = """
  ## Halls
  - Sweep.
  - [locked] Ventilate.
  - Mop.
  ## Kitchen
  - Mop.
  - Wipe.
  """

fn amendment_of(written: Str, take action: Action) -> Amendment {
  aim = target.parse(written) else panic("the test's target is well formed")
  Amendment { source: Source { layer: :region, line: 1 }, mark: written, target: aim, action }
}

fn amended(written: Str, take action: Action) -> Text {
  var paragraphs = master.read(book)
  _ = amendment_of(written, action).apply(edit paragraphs)
  paragraphs.map(paragraph => paragraph.opening()).join(" ")
}

fn buff() -> List<Paragraph> { master.read("- Buff.") }

test "a step is added after a paragraph or a section" {
  expect amended(`"sweep"`, :add(:after, buff()))
    == "Halls Sweep. Buff. Ventilate. Mop. Kitchen Mop. Wipe."
  expect amended(`section "Halls"`, :add(:after, buff()))
    == "Halls Sweep. Ventilate. Mop. Buff. Kitchen Mop. Wipe."
}

test "a paragraph or a section is struck" {
  expect amended(`"wipe"`, :strike) == "Halls Sweep. Ventilate. Mop. Kitchen Mop."
  expect amended(`section "Kitchen"`, :strike) == "Halls Sweep. Ventilate. Mop."
}

test "a section is replaced under its own heading" {
  expect amended(`section "Kitchen"`, :replace_section(buff()))
    == "Halls Sweep. Ventilate. Mop. Kitchen Buff."
}

test "a locked paragraph survives, under its heading" {
  expect amended(`section "Halls"`, :strike) == "Halls Ventilate. Kitchen Mop. Wipe."
  expect amended(`section "Halls"`, :replace_section(buff()))
    == "Halls Ventilate. Buff. Kitchen Mop. Wipe."
  expect amended(`"ventilate"`, :strike) fails :locked(Source { layer: :master, line: 3 })
}

test "a target has to match exactly one place" {
  expect amended(`"polish"`, :strike) fails NotFound { .. }
  expect amended(`"mop"`, :add(:after, buff())) fails :ambiguous([
    Source { line: 4, .. },
    Source { line: 6, .. },
  ])
}

test "what was removed is returned" {
  var paragraphs = master.read(book)
  removed = amendment_of(`section "Halls"`, :strike).apply(edit paragraphs)
  expect removed.map(paragraph => paragraph.source.line) == [2, 4]
}
