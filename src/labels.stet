// Recognizes the labels that can begin a line: a step's number, a bullet or a lock.
import unicode
import ./wording

pub const lock = "[locked]"
pub const digits = ascii_set("0123456789")

// A label has no sign, so the number before any other can be worked out without overflow.
pub type TypedNumber = Int where it >= 0

// Takes "3. " or "3) " off the front of a line.
pub fn strip_number(text: Str) -> (TypedNumber, Str)? {
  (word, rest) = text.cut(' ')
  number = try (word.strip_suffix(".") else word.strip_suffix(")"))
  (try number.parse_digits(10), rest else "")
}

// Takes "2.3 " or "2.3. " off the front of a line, if `section` is 2. Before a lower-case letter
// it may be an amount, as in a wrapped "1.5 litres", so it's left on.
pub fn strip_full_number(text: Str, section: Int?) -> (TypedNumber, Str)? {
  (word, some(rest)) = text.cut(' ') else return none
  (first, some(second)) = word.trim_suffix(".").cut('.') else return none
  if first.parse_digits(10) != try section { return none }
  if rest.first_chars(1).char_list().any(c => unicode.is_lower(c)) { return none }
  (try second.parse_digits(10), rest)
}

pub fn strip_bullet(text: Str) -> Str? {
  (word, rest) = text.cut(' ')
  if word is "-" | "*" | "•" { rest else "" } else { none }
}

// Takes a lock off the front of some text.
pub fn strip_lock(text: Str) -> Str? {
  if text.first_bytes(lock.size).lower_ascii() != lock { return none }
  text[lock.size..].trim()
}

// Says whether text begins like a list's item, but in a way that doesn't begin a step.
pub fn has_foreign_label(text: Str) -> Bool {
  seen = wording.visible(text)
  start = seen.first_chars(2).char_list()
  if start is ['–' | '—' | '◦' | '▪', ..] { return true }
  if start is ['-' | '•', next] { return unicode.is_letter(next) }

  (word, some(_)) = seen.cut(' ') else return false
  if word.bytes is [letter, ')' | '.'] { return letter.is_letter() }
  if word.bytes is ['(', letter, ')'] and letter.is_letter() { return true }
  number = word.strip_prefix("(")?.strip_suffix(")") else word.strip_suffix(".)") else return false
  not number.is_empty() and number.skip(0, digits) == number.size
}
