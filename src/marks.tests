import ./wording { Wording }

const file = """
  @note Agreed with the client.

  @Replace section “Kitchen”:
  The café has its own staff.
  - Empty the bins.

  @add a step after "mop the floor" in section "Halls"
  Buff it with
  the green pad.

  [locked] Unplug the buffer.
  @strike "water the plants".
  @strike section "Roof"
  """

test "each mark is read with its line and its target" {
  amendments = read(:region, file)
  expect amendments.map(amendment => amendment.source.line) == [3, 7, 12, 13]
  expect amendments.map(amendment => amendment.target) == [
    :section(Wording("kitchen")),
    :phrase(Wording("mop the floor"), Wording("halls")),
    :phrase(Wording("water the plants"), none),
    :section(Wording("roof")),
  ]
  expect amendments[2].action is :strike
}

test "a replacement has prose and steps, and all that's added is steps" {
  amendments = read(:building, file)
  expect amendments[0].action is :replace_section(body)
    and body.map(paragraph => paragraph.kind) == [:prose, :step]
  expect amendments[1].action is :add(:after, steps)
    and steps.map(step => (step.kind, step.is_locked)) == [(:step, false), (:step, true)]
}

test "a file may have no amendments" { expect read(:region, each("", "\n@note None yet\n")) == [] }

test "a mark that's misspelled or has no text is a mistake" {
  mark = each(
    `@stirke "a"`,
    "@strike a",
    "@",
    `@replace section "a"`,
    `@add after "a"`,
    `@add before "a"`,
    `@replace "a"`,
  )
  expect read(:region, "\n{mark}") fails Mistake { line: 2, .. }
}

test "text that would be lost or misread is a mistake" {
  stray = each("\nMop twice.", "@strike \"a\"\nMop.", "@add after \"a\"\n## Roof")
  expect read(:region, stray) fails Mistake { line: 2, .. }
  expect read(:region, "@add after \"a\"\nMop.\nStrike \"b\"") fails Mistake { line: 3, .. }
}

test "all that's added before a paragraph is steps" {
  amendments = read(:region, "@Add before “mop” in section “Halls”:\nVent.\n\n- Dust.")
  expect amendments[0].target == :phrase(Wording("mop"), Wording("halls"))
  expect amendments[0].action is :add(:before, steps)
    and steps.map(step => step.kind) == [:step, :step]
}

test "@add before or @replace is a mistake if it has lost its @" {
  text = each(`Add before "opening".`, `Add before section "B"`, `Replace "Wet floor"`)
  expect read(:region, "@add after \"a\"\n{text}") fails Mistake {
    line: 2,
    message: "this looks like a mark that has lost its @",
  }
}

test "text that only begins like a mark is accepted" {
  text = each(`Add before "opening" time.`, `Replace "Wet floor" signs.`, `- Replace "Wet floor"`)
  expect read(:region, "@add after \"a\"\n{text}")[0].action is :add(:after, [step])
    and step.opening() == text.trim_prefix("- ")
}

test "a paragraph is reworded by exactly one" {
  expect read(:region, "@replace \"a\"\nMop\nthe floor.")[0].action is :reword(paragraph)
    and paragraph.opening() == "Mop the floor."
  two = each("1. Scrub.\n2. Rinse.", "Scrub.\n[locked] Vent.", "[locked] Wear:\n[locked] gloves")
  expect read(:region, "@replace \"a\"\n{two}") fails Mistake { line: 3, .. }
}

test "a rewording can't be half a warning, or feign a lock" {
  expect read(:region, "@replace \"a\"\n{each("[locked] Wear:", "SAFETY: Vent.")}") fails Mistake {
    line: 2,
    ..,
  }
}

test "a colon may end one amendment though the next begins with a lock" {
  expect read(:region, "@add after \"a\"\nSign here:\n@add after \"b\"\n[locked] Vent.").size == 2
}

const section_marks: List<Text> = [`@add after section "a"`, `@Add before section “a”:`]

test "a new section has its heading, without a number, and its prose stays prose" {
  section = "\n@note Since May.\n## 7. Pool\nTake care.\n1. Hose."
  expect read(:region, "{each(section_marks)}\n{section}")[0].action is :add(_, text)
    and text.map(paragraph => (paragraph.kind, paragraph.source.line))
      == [(:heading, 4), (:prose, 5), (:step, 6)]
    and text[0].opening() == "Pool"
}

// Returns the words of the first amendment's paragraphs, or else its mistake.
fn reading(text: Str) -> List<Text> {
  amendments = read(:region, text) catch e { return List.filled(1, "{e.line}: {e.message}") }
  (:add(_, body) | :replace_section(body)) =
    amendments[0].action else panic("the test's mark has text")
  body.filter(paragraph => paragraph.kind != :heading).map(paragraph => {
    "{paragraph.source.line} {paragraph.kind} {paragraph.is_locked} {paragraph.opening()}"
  })
}

test "what's below a new heading is read as under @replace section" {
  forms: List<Text> = [
    "", "Mop", "- Mop", "1. Mop", "8. Mop", "7.1 Mop", "  1. Mop", "[locked] Wear:", "[locked] Mop",
    "See [step 1]", "See [step 7.1]", "@note Hush", "# Book", "## 3. Gym",
  ]
  for first in forms {
    for second in forms {
      text = "{first}\n{second}\n\nRest."
      expect reading("@add after section \"a\"\n## 7. Pool\n{text}")
        == reading("@replace section \"a\"\n\n{text}")
    }
  }
}

test "a new section needs its heading first, and a paragraph" {
  text = each("", "- Mop.", "- Mop.\n## Pool\n- Hose.", "# Pool\n- Hose.")
  expect read(:region, "\n@add before section \"a\"\n{text}") fails Mistake { line: 2, .. }
  expect read(:region, "\n{each(section_marks)}\n## Pool\n\n@strike \"b\"") fails Mistake {
    line: 2,
    ..,
  }
}

test "any other heading or title is a mistake at its own line" {
  mark = each(
    `@add after "a" in section "b"`,
    `@add before "a"`,
    `@add a step after section "a"`,
    `@replace "a"`,
    `@replace section "a"`,
    `@strike section "a"`,
  )
  expect read(:region, "{mark}\n## 2. Pool\n2.1 Hose.") fails Mistake { line: 2, .. }
  for text in ["\n\n# Pool", "- Mop.\n\n## Pool", "## Gym\n- Mop.\n## Pool", "## Gym\n\n## Pool"] {
    expect read(:region, "@add after section \"a\"\n{text}\n- Hose.") fails Mistake { line: 4, .. }
  }
}

test "a run is read with both of its ends" {
  amendments = read(:region, "@Strike From “a” to “b”{each("", ".", ":")}\n@note Since May.")
  expect amendments[0].target == :phrase(Wording("a"), none)
  expect amendments[0].action == :strike_to(:phrase(Wording("b"), none))
}

test "a run needs both phrases" {
  ends = each(
    "",
    `"a"`,
    `"a" to`,
    `"a" to b`,
    `"a" to " "`,
    `"" to "b"`,
    `" to "b"`,
    `to "b"`,
    `"a" in section "b"`,
    `"a" to " in section "b"`,
    `"a" to section "b"`,
    `section "a" to "b"`,
  )
  expect read(:region, "\n@strike from {ends}") fails Mistake {
    line: 2,
    message: `write @strike from "phrase" to "phrase"`,
  }
}

test "a run takes no text" {
  text = each("Mop.", "## Pool\n- Hose.")
  expect read(:region, "@strike from \"a\" to \"b\"\n{text}") fails Mistake { line: 2, .. }
}

// Each kind of mark in its longest form, and text that it takes.
const whole_marks: List<(Text, Text)> = [
  (`@replace "mop it" in section "Deep end"`, "Hose."),
  (`@replace section "Deep end"`, "Hose."),
  (`@add after "mop it" in section "Deep end"`, "- Hose."),
  (`@add a step after "mop it" in section "Deep end":`, "Hose."),
  (`@Add Before “mop it” In Section “Deep end”.`, "\n[locked] Vent."),
  (`@add after section "Deep end"`, "Hose."),
  (`@add before section "Deep end"`, "## Gym\n- Hose."),
  (`@strike "mop it" in section "Deep end"`, ""),
  (`@strike section "Deep end"`, ""),
  (`@strike from "mop it" to "dry it" in section "Deep end"`, ""),
]

test "a mark that's wrapped at any of its spaces is refused" {
  wrap = each("\n", " \r\n  ", "\n\t", "\n\u{200b}\u{a0}", "\n@note Agreed.\n")
  for (mark, text) in whole_marks {
    expect read(:region, "{mark}\n{text}").size == 1
    for at, byte in mark.bytes {
      if byte != ' ' { continue }
      expect read(:region, "{mark[..at]}{wrap}{mark[at + 1..]}\n{text}") fails mistake
        and (mistake.line == 1 or mistake.line == wrap.count("\n") + 1)
    }
  }
}

test "in section and a quotation mark are a mistake directly below a mark, and text elsewhere" {
  words = each("in section ", "IN\u{a0}Section  ", "in sec\u{ad}tion \u{200b} ", "in section")
  line = "{words}{each(`"Pool"`, "“Pool”, mop", "„Pool“", "'Pool'", "‘Pool’", "«Pool»", `"`)}"
  for (mark, _) in whole_marks {
    expect read(:building, "\n{mark}\n{line}") fails mistake
      and mistake.line == 3
      and mistake.message.contains("Keep the mark on one line")
  }

  for above in ["\n", "@note Agreed.\n\n", "Mop\n", "- ", "[locked] "] {
    expect read(:building, "@add after \"a\"\n{above}{line}").size == 1
  }
}

test "other words may be directly below a mark" {
  text =
    each("In section A, mop.", `In sections "A" and "B", mop.`, `In "Pool", mop.`, "In section")
  expect read(:region, "@add after \"a\"\n{text}").size == 1
}
