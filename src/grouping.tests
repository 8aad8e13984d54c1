import ./lines { Mistake, read_lines }

fn read(file: Str) -> List<Block> { group(read_lines(file)) }
fn texts(file: Str) -> List<Text> { read(file).map(block => block.text) }

test "each kind of block is recognized" {
  expect read("# Book\n## 2. Halls\nBe quiet.\n1. Sweep.\n- Mop.\n") == [
    Block { line: 1, kind: :title, text: "Book" },
    Block { line: 2, kind: :heading, number: 2, text: "Halls" },
    Block { line: 3, kind: :prose, text: "Be quiet." },
    Block { line: 4, kind: :step, number: 1, text: "Sweep." },
    Block { line: 5, kind: :step, text: "Mop." },
  ]
}

test "lines are joined until a blank line or a new step" {
  expect texts("a\nb\n\nc\n1) d\ne\n* f") == ["a b", "c", "d e", "f"]
  expect texts("\u{feff}a \t b\r\nc\r\n \r\nd") == ["a b c", "d"]
  expect texts("- Add\n  1.5 litres") == ["Add 1.5 litres"]
  expect texts("- Add\n1.5 litres") fails Mistake { line: 2, .. }
}

test "a lock goes before or after a step's number, in any case" {
  expect read(each("[locked] 3. Vent.", "3. [LOCKED] Vent.", "3. [locked]\nVent."))
    == [Block { line: 1, kind: :step, number: 3, is_locked: true, text: "Vent." }]
}

test "a # that isn't directly after a lock is text" {
  expect texts(each("- #3 bucket", "[locked] - #3 bucket")) == ["#3 bucket"]
  expect texts("[locked] Use #3") == ["Use #3"]
}

test "a lock begins a new paragraph, and covers an indented list" {
  expect read("Be quick.\n[locked] Wear:\n  - gloves\n  - goggles\n1. Mop.") == [
    Block { line: 1, kind: :prose, text: "Be quick." },
    Block { line: 2, kind: :prose, is_locked: true, text: "Wear: - gloves - goggles" },
    Block { line: 5, kind: :step, number: 1, text: "Mop." },
  ]
}

test "an invisible character doesn't hide a warning's colon" {
  unseen = each("\u{200b}", "\u{feff}\u{200e}", " \u{200b}", "\n\u{2060}")
  warning = "[locked] Never mix bleach with{each(":", "：")}{unseen}"
  expect read("{warning}\n- ammonia") fails Mistake { line: 1, .. }
  expect read("{warning}\n- [locked] ammonia").size == 2
  expect read("[locked] Danger: stay out{unseen}\n\n- Mop.").size == 2
}

const flourishes: List<Text> = ["-", "–", "—", "*", "_", " ", "\u{200b}"]

test "a warning is unfinished until something that can be read follows its colon" (
  picks: List<u8>,
) {
  flourish = picks.map(pick => flourishes[Int(pick) % flourishes.size]).join("")
  warning = "[locked] Never mix bleach with{each(":", "：")}{flourish}"
  expect read("{warning}\n- ammonia") fails Mistake { line: 1, .. }
  expect read("{warning}\n- [locked] ammonia").size == 2
  expect read("{warning}{each("acid", "5", "☣")}{flourish}\n\n- Mop.").size == 2
}

test "an unlocked colon is a mistake only if the next paragraph in its section is locked" {
  expect read("Fine.\n\n- Never\n  do:\n\n@note Agreed.\n[locked] Mix.") fails Mistake {
    line: 3,
    ..,
  }

  above = each("# Book:", "## Never:", "Never: see below.", "Sign:\n## Pool", "Never:\n- Run.\n")
  expect texts("{above}\n[locked] Mix.").last() == "Mix."
}

test "steps may be indented under prose" {
  expect texts("Daily:\n  1. Sweep.\n  2. Mop.") == ["Daily:", "Sweep.", "Mop."]
}

test "a mistake names its line" {
  mistaken = each(
    "### Deep",
    "##Halls",
    "##",
    "## Halls [locked]",
    "[locked]\n- Mop.",
    "1.",
    `@strike "a"`,
    "a\u{1b}[2J",
  )
  expect read("Fine.\n\n{mistaken}") fails Mistake { line: 3, .. }
}

test "a note is left out, and can't run on" {
  expect texts("a\n@note Agreed in May.\n\nb\nc") == ["a", "b c"]
  expect texts("a\n@note Agreed in May.\nb") fails Mistake { line: 3, .. }
}

test "a number that ends a wrapped sentence isn't taken for a step's" {
  expect read(
    each(
      "[locked] Call\n999. Then leave.",
      "Call:\n999. Then leave.",
      "1. Use cupboard\n14. Lock it.",
    )
  ) fails Mistake { line: 2, .. }
  expect texts("1. Sweep\n2. Mop\n\n7. Wax.\n4. Buff") == ["Sweep", "Mop", "Wax.", "Buff"]
}

test "other lines that begin with a digit are still text" {
  line = each("3 times", "10:30 sharp", "1,5 litres", "3rd floor", "3), and dry", "3). Dry")
  expect texts("- Mop (shelf\n{line}") == ["Mop (shelf {line}"]
  expect texts("- 1.5 litres.\n1. 2.5 litres") == ["1.5 litres.", "2.5 litres"]
}

test "a full number needn't have a capital after it, so long as there's no lower-case letter" {
  words = each("20 towels", "(daily) mop", "拖地", "[locked] ammonia")
  expect read("## 2. Halls\n2.1 {words}") == read("## 2. Halls\n1. {words}")
}

test "a warning's list ends at a blank line or a heading" {
  list = "[locked] Wear:\n- [locked] gloves.\n- [locked] goggles.\n"
  step = each("- Mop.", "1. Mop.")
  expect read("{list}{each("", "@note Agreed.\n")}{step}") fails mistake
    and mistake.message.contains("in a locked warning's list")
  expect texts("{list}{each("\n", "## Halls\n", "\n- [locked] Vent.\n")}{step}").last() == "Mop."
}

test "a bullet may be directly below a locked paragraph only if that has a bullet too" {
  bullet = each("-", "*", "•")
  locked = each("[locked] Stay out", "1. [locked] Stay out", "[locked] Stay\nout\n@note Agreed.")
  expect read("{locked}\n{bullet} unless told.") fails mistake
    and mistake.line == locked.count("\n") + 2
  for above in ["{locked}\n", "- [locked] Vent", "[locked] * Vent", "[locked] Vent\n1. Dust"] {
    expect texts("{above}\n{bullet} Mop.").last() == "Mop."
  }
}

test "SAFETY: is a mistake only in capitals, at the start of unlocked text" {
  expect read(
    "Fine.\n\n{each("", "- ", "1.\n")}SAFETY:{each(" Vent.", "Vent.", "")}"
  ) fails Mistake { line: 3, .. }
  fine = each(
    "Safety: vent.",
    "SAFETY first.",
    "For SAFETY: vent.",
    "## SAFETY: Halls",
    "# SAFETY: Book",
  )
  expect read(fine).size == 1 and texts("[locked] SAFETY: Vent.") == ["SAFETY: Vent."]
}

test "other lines that look a little like items are still text, and keep their backslashes" {
  line = each(
    "B.",
    "e.g. this",
    "ab) this",
    "A.Shah",
    "é) this",
    "(ab) this",
    "() this",
    "(1.2) this",
    "(1)",
    "-5 outside",
    "--",
    "•5",
    "*Mop*",
    "keys",
  )
  expect texts("- Ask\n{line}") == ["Ask {line}"]
  expect texts("- Ask\n\\{line}") == ["Ask \\{line}"]
}

test "a label counts only at the start of a line" {
  words = each("a) this", `\a) this`, `C:\a. b`, `up \– then`)
  expect texts("- {words}") == [words] and texts("Ask {words}") == ["Ask {words}"]
}

test "one space is enough for other text, and under locked prose" {
  line = each("slowly", "1.5 litres", "a) doors")
  expect texts("- Wipe\n {line}") == ["Wipe {line}"]
  expect texts("[locked] Wear:\n - gloves") == ["Wear: - gloves"]
}

test "where a line has two mistakes, the order of the checks decides which is reported" {
  (file, line, words) = each(
    ("@note Hush\na) Mop @add", 2, "directly below a note"),
    ("Never:\n[locked] Mix. @note Hush", 1, "what follows is locked"),
    ("- Mop.\n - Wax. @note Hush", 2, "has to begin its line"),
    ("1. Mop\n 7. Wax.", 2, "one space out"),
    ("[locked] Call:\n999. Then leave.", 2, "put a blank line above this step"),
    ("[locked] Wear:\n- SAFETY: gloves", 1, "what follows isn't locked"),
    ("[locked] Stay out\n- SAFETY: always", 2, "may be part of the locked paragraph"),
    ("1.\n\na) Mop", 3, "begin a step like"),
  )
  expect read(file) fails mistake and mistake.line == line and mistake.message.contains(words)
}
