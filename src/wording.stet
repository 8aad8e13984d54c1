// Compares what an amendment quotes with what a paragraph says.
import unicode

// Text in the form that's compared: its words and punctuation marks in lower case, with one space
// before and after each. So case and line breaks don't count, and "dry" isn't found in "laundry".
pub type Wording { spaced: Text }

// Word processors curl quotation marks and lengthen hyphens as people type.
fn straighten(c: Char) -> Char {
  match c {
    '“' | '”' | '„' => '"'
    '‘' | '’' => '\''
    '‐' | '‑' | '–' | '—' => '-'
    else => c
  }
}

pub fn straightened(text: Str) -> Text {
  var plain = ""
  for c in text.chars { plain.push_char(straighten(c)) }
  plain
}

// Pasted text may have characters that nobody can see, such as a zero-width space.
pub fn visible(text: Str) -> Text {
  var seen = ""
  for c in text.chars {
    if not unicode.is_default_ignorable(c) { seen.push_char(c) }
  }

  seen
}

// Wide scripts, such as Chinese, put no spaces between words, so each character counts as one.
fn is_word_by_itself(c: Char) -> Bool {
  unicode.is_punctuation_or_symbol(c) or unicode.char_width(c) == 2
}

// Says whether a word is over where `rest` begins.
pub fn ends_word(rest: Str) -> Bool {
  rest.first_chars(1).char_list().all(c => c.is_space() or is_word_by_itself(c))
}

// A number such as 2.5, 1,500 or 1:10 is one word, so that "5 ml" isn't found in "2.5 ml".
fn is_inside_number(chars: [Char], at: Size) -> Bool {
  require at < chars.size

  chars[at] is '.' | ',' | ':' | '/'
    and chars.get(at - 1) is some('0'..='9')
    and chars.get(at + 1) is some('0'..='9')
}

pub fn Wording.new(text: Str) -> Wording {
  chars = straightened(unicode.name_key(visible(text))).char_list()
  var separated = "", in_brackets = false, in_quotation = false
  for at, c in chars {
    if (in_quotation or (in_brackets and c == '"')) and c != ']' {
      // The words in [step "mop the floor"] belong to another step. They're run together, so that
      // an amendment aimed at that step doesn't match this paragraph too.
      in_quotation = true
      if not c.is_space() { separated.push_char(c) }
    } else if c is '[' | ']' | '\\' {
      separated.add(" ")  // These aren't printed, so a phrase may leave them out.
      in_brackets = c == '[' and chars.get(at - 1) is not some('\\')
      in_quotation = false
    } else if is_word_by_itself(c) and not is_inside_number(chars, at) {
      separated.add(" {c} ")
    } else {
      separated.push_char(c)
    }
  }

  Wording { spaced: " {unicode.words(separated).join(" ")} " }
}

pub fn Wording.includes(self, phrase: Wording) -> Bool { @spaced.contains(phrase.spaced) }

pub Wording is Equal
