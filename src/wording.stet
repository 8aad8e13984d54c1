// Compares what an amendment quotes with what a paragraph says.
import unicode

// Text in the form that's compared: its words and punctuation marks in lower case, with one space
// before and after each. So case and line breaks don't count, and "dry" isn't found in "laundry".
pub type Wording {
  spaced: Text,
  gaps: List<Size>,  // the spaces that are inside a number, as in "1 500", in order
}

// Word processors curl quotation marks and lengthen hyphens as people type.
fn straighten(c: Char) -> Char {
  match c {
    '“' | '”' | '„' => '"'
    '‘' | '’' => '\''
    '‐' | '‑' | '–' | '—' => '-'
    else => c
  }
}

pub fn straightened(text: Str) -> Text {
  var plain = ""
  for c in text.chars { plain.push_char(straighten(c)) }
  plain
}

// Pasted text may have characters that nobody can see, such as a zero-width space.
pub fn visible(text: Str) -> Text {
  var seen = ""
  for c in text.chars {
    if not unicode.is_default_ignorable(c) { seen.push_char(c) }
  }

  seen
}

// Says whether a word in Latin letters is over where `rest` begins.
pub fn ends_word(rest: Str) -> Bool {
  rest.first_chars(1).char_list().all(c => {
    c.is_space() or unicode.is_punctuation_or_symbol(c) or unicode.char_width(c) == 2
  })
}

fn is_digit(c: Char) -> Bool { unicode.is_digit(c) or c is '¼'..='¾' | '⅐'..='⅟' | '↉' }

// Wide scripts, such as Chinese, put no spaces between words, so each character counts as one.
// Korean is wide too, but has spaces.
fn is_word_by_itself(c: Char) -> Bool {
  unicode.is_punctuation_or_symbol(c)
    or (unicode.char_width(c) == 2 and not is_digit(c) and unicode.script(c) != :hangul)
}

// U+2044 is the slash of a fraction.
fn joins_digits(c: Char) -> Bool { c is '.' | ',' | ':' | '/' | '·' | '\u{2044}' | ' ' }

// A number such as 2.5, 1:10 or 1 500 goes on between its digits, so that "5 ml" isn't found in
// "2.5 ml".
fn is_inside_number(chars: [Char], at: Size) -> Bool {
  require at < chars.size

  joins_digits(chars[at]) and has_digit_at(chars, at + 1) and has_digit_at(chars, at - 1)
}

fn has_digit_at(chars: [Char], at: Int) -> Bool { chars.get(at) is some(c) and is_digit(c) }

// An accent or a vowel sign is part of the letter before it.
fn ends_letter(c: Char) -> Bool {
  unicode.is_letter(c) or unicode.category(c) is :nonspacing_mark | :spacing_mark
}

// The full stop is part of the number in ".5", but not in "No.5".
fn is_leading_point(chars: [Char], at: Size) -> Bool {
  require at < chars.size

  chars[at] == '.'
    and has_digit_at(chars, at + 1)
    and not (chars.get(at - 1) is some(before) and ends_letter(before))
}

// Leaves one plain space for any run of spaces, and no escaping backslash within a number, where
// it isn't printed and so mustn't part the digits.
fn plain_chars(text: Str) -> List<Char> {
  var chars = List<Char>()
  for c in unicode.name_key(visible(text)).chars {
    if c.is_space() {
      if chars.last() != ' ' { chars.push(' ') }
      continue
    }

    is_escaped = c.is_digit() and chars.last() == '\\'
    if is_escaped
        and chars.last_items(2) is [before, _]
        and (is_digit(before) or joins_digits(before)) {
      _ = chars.pop()
    }

    chars.push(straighten(c))
  }

  chars
}

// Stands for a space inside a number while words are split. No file has this character.
const gap = '\0'

pub fn Wording.new(text: Str) -> Wording {
  chars = plain_chars(text)
  var separated = "", in_brackets = false, in_quotation = false
  for at, c in chars {
    if (in_quotation or (in_brackets and c == '"')) and c != ']' {
      // The words in [step "mop the floor"] belong to another step. They're run together, so that
      // an amendment aimed at that step doesn't match this paragraph too.
      in_quotation = true
      if not c.is_space() { separated.push_char(c) }
    } else if c is '[' | ']' | '\\' {
      separated.add(" ")  // These aren't printed, so a phrase may leave them out.
      in_brackets = c == '[' and chars.get(at - 1) is not some('\\')
      in_quotation = false
    } else if is_inside_number(chars, at) {
      separated.push_char(if c == ' ' { gap } else { c })
    } else if is_leading_point(chars, at) {
      separated.add(" .")
    } else if is_word_by_itself(c) {
      separated.add(" {c} ")
    } else {
      separated.push_char(c)
    }
  }

  joined = " {unicode.words(separated).join(" ")} "
  var gaps = List<Size>()
  for at, byte in joined.bytes {
    if Char(byte) == gap { gaps.push(at) }
  }

  Wording { spaced: joined.replace("{gap}", " "), gaps }
}

fn Wording.has_gap_at(self, at: Int) -> Bool {
  @gaps.get(@gaps.partition_point(each_gap => each_gap < at)) == at
}

// A phrase may span a gap, but can't begin or end at one.
fn Wording.has_whole(self, phrase: Wording) -> Bool {
  claim never panics
  claim terminates

  for start in 0..@spaced.size {
    if @spaced.bytes[start..].starts_with(phrase.spaced)
        and not @has_gap_at(start)
        and not @has_gap_at(start + phrase.spaced.size - 1) {
      return true
    }
  }

  false
}

// The first two tests are quick, and settle nearly every paragraph.
pub fn Wording.includes(self, phrase: Wording) -> Bool {
  @spaced.contains(phrase.spaced) and (@gaps.is_empty() or @has_whole(phrase))
}

pub Wording is Equal
