fn is_found(phrase: Str, text: Str) -> Bool { Wording(text).includes(Wording(phrase)) }

test "case, spacing and typography don't count" {
  expect is_found("MOP  the floor", "Then mop the\nfloor.")
  expect is_found(`don't move the "wet-floor" sign`, "Don’t move the “wet–floor” sign.")
  expect is_found("cafe\u{301} floor", "Mop the CAFÉ\u{a0}floor.")
  expect is_found("repeat step 2, twice", "Repeat [step 2], twice.")
  expect is_found("disinfect", "Dis\u{ad}infect it.")
}

test "only whole words match, in order" {
  expect not is_found(each("dry", "laun", "room laundry", "laundry, room", ""), "The laundry room.")
  expect not is_found("1:10", "Dilute 1:100.")
  expect is_found("地板", "请拖地板。")
}

test "a reference's quotation matches only as a whole" {
  text = `Repeat [step "mop the floor"] at noon.`
  expect not is_found(each("mop", "the", "mop the floor", `repeat [step "wax"]`), text)
  expect is_found(each("at noon", text), text)
  expect is_found("closed", `Hang \[the "Closed" sign].`)
}
