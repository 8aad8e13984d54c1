fn is_found(phrase: Str, text: Str) -> Bool { Wording(text).includes(Wording(phrase)) }

test "case, spacing and typography don't count" {
  expect is_found("MOP  the floor", "Then mop the\nfloor.")
  expect is_found(`don't move the "wet-floor" sign`, "Don’t move the “wet–floor” sign.")
  expect is_found("cafe\u{301} floor", "Mop the CAFÉ\u{a0}floor.")
  expect is_found("repeat step 2, twice", "Repeat [step 2], twice.")
  expect is_found("disinfect", "Dis\u{ad}infect it.")
}

test "only whole words match, in order" {
  expect not is_found(each("dry", "laun", "room laundry", "laundry, room", ""), "The laundry room.")
  expect not is_found("1:10", "Dilute 1:100.")
  expect is_found("地板", "请拖地板。")
}

test "a reference's quotation matches only as a whole" {
  text = `Repeat [step "mop the floor"] at noon.`
  expect not is_found(each("mop", "the", "mop the floor", `repeat [step "wax"]`), text)
  expect is_found(each("at noon", text), text)
  expect is_found("closed", `Hang \[the "Closed" sign].`)
}

table Amount | text: Str {
  one        | "1"
  five       | "5"
  hundreds   | "500"
  decimal    | "1.5"
  deep       | "1.5.1"
  thousands  | "1,500"
  ratio      | "1:5"
  fraction   | "1/5"
}

type Amounts = List<Amount> where 1 <= it.size <= 4

fn written(amounts: [Amount]) -> Text { amounts.map(amount => amount.text).join(", ") }

test "a number matches only as a whole" (text: Amounts, phrase: Amounts) {
  is_there = any at in 0..text.size { text[at..].first_items(phrase.size) == phrase }
  expect is_found(written(phrase), "Use {each("", `\`)}{written(text)}.") == is_there
}

// All that a quotation may hold, since the first ] ends its reference.
const scraps: List<Text> = [" mop ", " ", `\2`, `\`, `\[`, "[", `"`, "”", ".", "地"]

test "no word is found inside a reference's quotation, whatever is around it" (picks: List<u8>) {
  quotation = picks.map(pick => scraps[Int(pick) % scraps.size]).join("")
  text = "Repeat [step \"{quotation}\"] at noon."
  expect not is_found(each("mop", "2", "地"), text) and is_found("at noon", text)
}
