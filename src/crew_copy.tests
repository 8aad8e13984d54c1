import ./handbook { Layer }
import ./helpers { copy_of }
import ./lines { Mistake }

const book = """
  ## 1. Porch
  1. Shake the mat.
  ## 2. Halls
  1. Sweep.
  2. Mop.
  3. Wax.
  4. Buff.
  """

// Ends the master with a paragraph, and returns that paragraph as the crew will read it.
fn spelled(text: Str, region: Str = "", building: Str = "") -> Text {
  entries = copy_of("{book}\n\n{text}", region, building).entries
  entries[entries.size - 1].text
}

test "a reference follows its step through both files" {
  expect spelled("See [step 3] and [Step 1.1].") == "See step 2.3 and Step 1.1."
  expect spelled("[step 3]", "@add after \"sweep\"\nDust.") == "step 2.4"
  expect spelled("[step 2.3]", "@add after \"sweep\"\nDust.", `@strike section "Porch"`)
    == "step 1.4"
  expect spelled("[steps 2,3, or 4]", `@strike "sweep"`) == "steps 2.1, 2.2, or 2.3"
  expect spelled("[steps 1, 2 and 4]") == "steps 2.1, 2.2 and 2.4"
}

test "a range names the same steps, and no others" {
  range = each("[steps 2 to 4]", "[steps 2-4]", "[steps 2.2–2.4]", "[steps 2 through 4]")
  expect spelled(range, `@strike "sweep"`) == "steps 2.1 to 2.3"
  expect spelled(range, "@add after \"mop\"\nRinse.") == "steps 2.2, 2.4 and 2.5"
  expect spelled(range, `@strike "wax"`) == "steps 2.2, [REMOVED: Wax.] and 2.3"
}

test "a reference to a removed step doesn't pass to the step that took its number" {
  replaced = "@replace section \"Porch\"\n1. Hose it down."
  expect spelled("[step 1.1]", replaced) == "step [REMOVED: Shake the mat.]"
}

test "an amendment's numbers are its own" {
  added = "@add after section \"Halls\"\n1. Rinse.\n2. Repeat [step 1]."
  expect spelled("", added, `@strike "sweep"`) == "Repeat step 2.4."
  expect spelled("", "@add after \"wax\"\nRepeat [step {each("1", "2.1")}].") fails Mistake {
    line: 2,
    ..,
  }
}

test "a backslash makes ordinary text" {
  expect spelled(`Sweep the steps \2-3 times \[a week].`) == "Sweep the steps 2-3 times [a week]."
  expect spelled(`\@ Doorstep 2 is in C:\keys`) == `@ Doorstep 2 is in C:\keys`
}

test "a number that might be a reference is never guessed at" {
  text = each("See step 3.", "(Steps 2-3)", "step #3", "step3", "[step 2] and 3", "See section 2.")
  expect spelled(text) fails Mistake { line: 9, .. }
}

test "a number after a reference can't be read as part of it" {
  text =
    each("[step 1]0 times", `[step 1]\0`, `[step "mop"]5`, "[step 2] through 4", "[STEP 2] TO 4")
  expect spelled(text) fails Mistake { line: 9, .. }
  expect spelled(`[step 1] 10 times, or [step 2] through \4 doors`)
    == "step 2.1 10 times, or step 2.2 through 4 doors"
}

// What may stand between two steps that are named together.
const joints: List<Text> = [
  ",", "and", "OR", "to", "through", "then", "&", "+", "/", "-", "‑", "–", "—",
]

test "in any kind of paragraph, a step's number is renumbered or refused" {
  pattern = each("# Book X\nBOOK", "BOOK\n## If X", "BOOK\n\nIf X", "BOOK\n- [locked] If X")
  around = pattern.replace("BOOK", book)
  entries = copy_of(around.replace("X", "[step 2.3]"), `@strike section "Porch"`).entries
  expect entries.count(entry => entry.text.ends_with(" step 1.3")) == 1

  for name in ["step", "Steps", "step no.", "step no", "steps nos.", "STEP NUMBER", "step №"] {
    expect copy_of(around.replace("X", "{name} 2.3")) fails Mistake { .. }
  }

  for first in joints {
    for second in joints + [""] {
      for space in ["", " "] {
        between = "{space}{first} {second}{space}"
        expect copy_of(around.replace("X", "[step 2.1]{between}2.3")) fails Mistake { .. }
      }
    }
  }
}

test "a number that can't be a step's needs no backslash" {
  rest = each(" for 5 minutes", ". 2 people lift", " (5 minutes)", ", in room 2, 3 or 4", ". No. 3")
  expect spelled("[step 1]{rest}") == "step 2.1{rest}"
}

test "a heading may begin with a number of its own" {
  heading = each("Step 1: Prepare", "Section 12", "Steps 1-3")
  expect copy_of("{each("#", "##")} {heading}").entries[0].text == heading
  expect copy_of("## Step 1.2 in winter") fails Mistake { line: 1, .. }
}

test "a reference has to name steps that were written" {
  inside = each(
    "step 9",
    "step 3.1",
    "steps 4 to 2",
    "steps 2 to",
    "steps 2 3",
    "steps 2 and",
    "step 99999999999999999999",
    "step",
  )
  expect spelled("See [{inside}].") fails Mistake { line: 9, .. }
}

test "a number is used once, so that a reference has one meaning" {
  expect spelled(each("4. Dry.", "## 2. Roof")) fails Mistake { line: 9, .. }
}

test "a lock that's misspelled or misplaced is a mistake" {
  expect spelled(
    each("[lockd] Vent.", "Vent. [locked]", "[locked Vent.", "[locked 1] Vent.")
  ) fails Mistake { line: 9, .. }
}

test "a lock that's indented into another paragraph is a mistake, and isn't lost" {
  expect spelled(
    "{each("- Mop.", "[locked] Vent.")}\n  {each("", "- ")}[locked] Wear gloves."
  ) fails Mistake { line: 9, .. }
}

test "a quoted reference finds its step, even one that comes later in its file" {
  expect spelled(`Let the wax dry after [step “wax”].`, `@strike "sweep"`)
    == "Let the wax dry after step 2.2."
  expect spelled(`- Wax again, as in [step "wax" in section "Halls"].`)
    == "Wax again, as in step 2.3."
  region = "@add after \"buff\"\nRepeat [step \"dust\"].\n@add after \"mat\"\nDust."
  expect spelled("", region) == "Repeat step 1.2."
}

test "a later file can't draw a quoted reference to another step" {
  expect spelled(`[step "wax"]`, "@add after \"mat\"\nWax the door.") == "step 2.3"
  expect spelled(`[step "mat"]`, "@replace section \"Porch\"\n- Beat the mat.")
    == "step [REMOVED: Shake the mat.]"
  expect spelled("", "@add after \"buff\"\n[step \"dust\"]", "@add after \"mat\"\nDust.")
    == `step [NOT FOUND: "dust"]`
}

test "a quoted reference has to match exactly one step" {
  expect spelled("- Mop again.\n\n[step \"mop\"]") == `step [UNCLEAR: "mop"]`
  expect spelled("Be quiet.\n\n[step \"quiet\"]") == `step [NOT FOUND: "quiet"]`
}

// Pieces of every part of the format, which are strung together at random.
const scraps: List<Text> = [
  "\n",
  "\n\n",
  " ",
  "\n  ",
  "\n## ",
  "\n1. ",
  "\n2. ",
  "\n- ",
  "[locked] ",
  "[step ",
  "[steps ",
  "]",
  "1",
  "2",
  "1.1",
  " to ",
  ", ",
  "mop",
  "é",
  "\"mop\"",
  "“",
  "\\",
  "\n@add after ",
  "\n@strike ",
  "\n@replace ",
  "section \"Halls\"",
  "\n",
  "[step 1]",
  "[step \"wax\"]",
  "\n@strike \"wax\"\n",
]

test "any text gives a handbook or a mistake" (picks: List<u8>, layer: Layer) {
  text = picks.map(pick => scraps[Int(pick) % scraps.size]).join("")
  _ = match layer {
    :master => copy_of("{book}{text}", `@strike section "Halls"`)
    :region => copy_of(book, "@add after \"sweep\"\n{text}", `@strike section "Halls"`)
    :building => copy_of(book, `@strike "wax"`, text)
  } catch mistake {
    expect mistake.line >= 1
    return
  }
}

test "a backslash before a label also says that its number isn't a reference" {
  expect spelled("Sweep the steps\n\\3.) Mop.") == "Sweep the steps 3.) Mop."
}

type Fullness = List<Bool> where 1 <= it.size <= 4

test "a reference is refused just if a short number comes after a full one" (in_full: Fullness) {
  joint = each(", ", " and ", " or ", " to ", "-", " through ")
  var written = ""
  for at, is_full in in_full {
    // A range has only two ends.
    if at > 0 {
      written.add(if at % 2 == 1 { joint } else { ", " })
    }

    written.add(if is_full { "2.{at + 1}" } else { "{at + 1}" })
  }

  if in_full.is_sorted() {
    expect spelled("[steps {written}] or else [step 1]")
      .ends_with("2.{in_full.size} or else step 2.1")
  } else {
    expect spelled("[steps {written}]") fails mistake
      and mistake.line == 9
      and mistake.message.contains("in full")
  }
}

test "a short number after a full one is refused even if it names no step" {
  expect spelled("[steps 1.1 and 9]") fails mistake and mistake.message.contains("write 9 in full")
  expect spelled("", "@add after \"wax\"\n1. Repeat [steps 2.1 and 1].") fails mistake
    and mistake.message.contains("no step of this amendment is numbered 2.1")
}

const twice = "@replace \"wax\"\nSeal.\n@replace \"seal\"\n1. Oil."

test "a reference goes on naming a step, however often it's reworded" {
  building = "@replace \"oil\"\nPolish.\n@add before \"sweep\"\nWax the door."
  expect spelled(each("[step 3]", "[step 2.3]", `[step "wax"]`), twice, building) == "step 2.4"
  expect spelled(each("[steps 2 to 4]", "[steps 2.2-2.4]"), twice, building) == "steps 2.3 to 2.5"
  expect copy_of("{book}\n\n[step 3]", twice, building).broken == []
}

test "a reference to a rewording follows the next one" {
  region = "{twice}\n@add after \"buff\"\nRepeat [step \"oil\"]."
  expect spelled("", region, "@replace \"oil\"\nPolish.") == "Repeat step 2.3."
  expect spelled("", "@replace \"buff\"\n1. Redo [step 1] until dry.") == "Redo step 2.4 until dry."
}

test "a quotation that hasn't been looked up sees only the new words" {
  expect spelled("", "@add after \"buff\"\n[step \"wax\"]\n{twice}") == `step [NOT FOUND: "wax"]`
  expect spelled("", "@add after \"buff\"\n[step \"oil\"]\n{twice}") == "step 2.3"
}

test "a reworded step that's removed is given by its last words" {
  removal = each(`@strike "oil"`, "@replace section \"Halls\"\n- Wax.")
  crew_copy = copy_of("{book}\n## Yard\nSee [step 2.3].", twice, removal)
  expect crew_copy.entries.last()?.text == "See step [REMOVED: Oil.]."
  expect crew_copy.broken.map(entry => entry.fault)
    == [:removed(Source { layer: :region, line: 4 }, Source { layer: :building, line: 1 })]
}

test "a range doesn't take in prose that's reworded as a step" {
  apart = "1. Sweep.\n\nRest.\n\n2. Mop.\n3. Redo [steps 1 to 2]."
  expect copy_of(apart, "@replace \"rest\"\n- Dust.").entries[3].text == "Redo steps 0.1 and 0.3."
}

test "a reference in a new heading follows its step" {
  region = "@add before section \"Porch\"\n## 7. If [step 1] or [step \"wax\"] fails\n1. Ring."
  expect copy_of(book, region).entries[0].text == "If step 1.1 or step 3.3 fails"
}
