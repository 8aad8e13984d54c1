fn is_found(phrase: Str, text: Str) -> Bool { Wording(text).includes(Wording(phrase)) }

test "case, spacing and typography don't count" {
  expect is_found("MOP  the floor", "Then mop the\nfloor.")
  expect is_found(`don't move the "wet-floor" sign`, "Don’t move the “wet–floor” sign.")
  expect is_found("cafe\u{301} floor", "Mop the CAFÉ\u{a0}floor.")
  expect is_found("repeat step 2, twice", "Repeat [step 2], twice.")
  expect is_found("disinfect", "Dis\u{ad}infect it.")
}

test "only whole words match, in order" {
  expect not is_found(each("dry", "laun", "room laundry", "laundry, room", ""), "The laundry room.")
  expect not is_found("1:10", "Dilute 1:100.")
  expect is_found("地板", "请拖地板。")
}

test "a reference's quotation matches only as a whole" {
  text = `Repeat [step "mop the floor"] at noon.`
  expect not is_found(each("mop", "the", "mop the floor", `repeat [step "wax"]`), text)
  expect is_found(each("at noon", text), text)
  expect is_found("closed", `Hang \[the "Closed" sign].`)
}

table Amount | text: Str {
  one        | "1"
  five       | "5"
  hundreds   | "500"
  decimal    | "1.5"
  deep       | "1.5.1"
  thousands  | "1,500"
  ratio      | "1:5"
  fraction   | "1/5"
  point      | ".5"
  spaced     | "1 500"
  mixed      | "1 1/5"
  raised     | "1·5"
  half       | "½"
  and_a_half | "1 ½"
  wide       | "５"
  wider      | "１５"
}

type Amounts = List<Amount> where 1 <= it.size <= 4

fn written(amounts: [Amount]) -> Text { amounts.map(amount => amount.text).join(", ") }

test "a number matches only as a whole" (text: Amounts, phrase: Amounts) {
  is_there = any at in 0..text.size { text[at..].first_items(phrase.size) == phrase }
  expect is_found(written(phrase), "Use {each("", `\`)}{written(text)}.") == is_there
}

// The parts of a number, as they're typed in a paragraph and as a phrase might quote them.
table Digit | typed: Str | quoted: Str {
  one       | "1"        | "1"
  five      | "5"        | "5"
  escaped   | `\5`       | "5"
  wide      | "５"       | "５"
  arabic    | "٥"        | "٥"
  half      | "½"        | "½"
  eighth    | "⅛"        | "⅛"
}

table Joint  | typed: Str    | quoted: Str {
  nothing    | ""            | ""
  stop       | "."           | "."
  comma      | ","           | ","
  colon      | ":"           | ":"
  slash      | "/"           | "/"
  raised_dot | "·"           | "·"
  solidus    | "\u{2044}"    | "\u{2044}"
  space      | " "           | "\u{a0}"
  narrow     | "\u{202f}"    | " "
  several    | "\t\u{3000} " | "\u{2009}"
  wrapped    | "\n"          | "  "
  hidden     | " \u{200b} "  | " "
}

type Tail = List<(Joint, Digit)> where it.size <= 4

test "however a number is written, a phrase finds all of it and never a part" (
  has_point: Bool,
  first: Digit,
  tail: Tail,
) {
  var typed = "{if has_point { "." } else { "" }}{first.typed}"
  var parts = List<Text>()
  if has_point { parts.push(".") }
  parts.push(first.quoted)
  for (joint, digit) in tail {
    typed.add("{joint.typed}{digit.typed}")
    if joint != :nothing { parts.push(joint.quoted) }
    parts.push(digit.quoted)
  }

  (before, after) = each(("Use ", " ml"), ("(", ")"), ("1, ", "."), ("水 ", "杯"))
  text = "{before}{typed}{after}"
  for from in 0..parts.size {
    for to in from + 1..=parts.size {
      part = parts[from..to].join("")
      if unicode.trim(part).is_empty() { continue }  // A lone space quotes nothing of the number.
      is_whole = to - from == parts.size
      expect is_found("{before}{part}", text) == is_whole
      expect is_found("{part}{after}", text) == is_whole
      expect is_found(part, typed) == is_whole
    }
  }
}

test "a full stop after a letter isn't part of a number" {
  name = each("No", "Nº", "cafe\u{301}", "İ", "सं", "号", "번")
  text = "Use {name}.{each("", `\`)}7 pads."
  expect is_found(each("7 pads", "use {name}.", "{name}. 7", "{name}.7"), text)
  expect not is_found(".7 pads", text)
}

test "a number ends at anything else" {
  between = each(", ", ". ", " ,", " / ", "::", "-", " x ", "；", "．")
  expect is_found(each("use 1", "5 ml"), "Use 1{between}5 ml.")
  expect is_found(each("m²", "5 times", "② 10"), "② 10 m² 5 times")
  expect not is_found(".5 ml", "Stir. 5 ml") and not is_found("25", "2 5")
  expect not is_found("5 chairs", "room 12 5 chairs")
  expect is_found("5 chairs", "room 12 5 chairs, or 5 chairs")
}

test "a reference's bracket ends a number, and a phrase may still leave it out" {
  text = "Repeat [step 2] 1 000 times."
  expect is_found(each(text, "repeat step 2", "1 000 times", "step 2 1 000 times"), text)
  expect not is_found(each("step 2 1", "000 times"), text)
}

type Syllable = Int where 0 <= it < 3
type Korean = List<List<Syllable>> where 1 <= it.size <= 4

fn korean_words(drawn: Korean) -> List<Text> {
  drawn.map(word => word.first_items(2).map(at => ["창", "문", "을"][at]).join("") + "문")
}

test "Korean matches by whole words" (text: Korean, phrase: Korean) {
  (words, quoted) = (korean_words(text), korean_words(phrase))
  is_there = any at in 0..words.size { words[at..].first_items(quoted.size) == quoted }
  typed = "{words.join(" ")}."
  expect is_found(quoted.join(" "), each(typed, unicode.nfd(typed))) == is_there
}

// All that a quotation may hold, since the first ] ends its reference.
const scraps: List<Text> = [" mop ", " ", `\2`, `\`, `\[`, "[", `"`, "”", ".", "地"]

test "no word is found inside a reference's quotation, whatever is around it" (picks: List<u8>) {
  quotation = picks.map(pick => scraps[Int(pick) % scraps.size]).join("")
  text = "Repeat [step \"{quotation}\"] at noon."
  expect not is_found(each("mop", "2", "地"), text) and is_found("at noon", text)
}
