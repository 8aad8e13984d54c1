// Compares what an amendment quotes with what a paragraph says.
import unicode

// Text in the form that's compared: its words and punctuation marks in lower case, with one space
// before and after each. So case and line breaks don't count, and "dry" isn't found in "laundry".
pub type Wording {
  spaced: Text,
  gaps: List<Size>,  // the spaces that are inside a number, as in "1 500", in order
}

// Word processors curl quotation marks and lengthen hyphens as people type.
fn straighten(c: Char) -> Char {
  match c {
    '“' | '”' | '„' => '"'
    '‘' | '’' => '\''
    '‐' | '‑' | '–' | '—' => '-'
    else => c
  }
}

pub fn straightened(text: Str) -> Text {
  var plain = ""
  for c in text.chars { plain.push_char(straighten(c)) }
  plain
}

// Pasted text may have characters that nobody can see, such as a zero-width space.
pub fn visible(text: Str) -> Text {
  var seen = ""
  for c in text.chars {
    if not unicode.is_default_ignorable(c) { seen.push_char(c) }
  }

  seen
}

// A digit of any script, or a fraction such as ½.
fn is_numeral(c: Char) -> Bool { unicode.is_digit(c) or c is '¼'..='¾' | '⅐'..='⅟' | '↉' }

// Wide scripts, such as Chinese, put no spaces between words, so each character counts as one.
// Korean is wide too, but has spaces.
fn is_word_by_itself(c: Char) -> Bool {
  unicode.is_punctuation_or_symbol(c)
    or (unicode.char_width(c) == 2 and not is_numeral(c) and unicode.script(c) != :hangul)
}

// U+2044 is the slash of a fraction.
fn joins_digits(c: Char) -> Bool { c is '.' | ',' | ':' | '/' | '·' | '\u{2044}' | ' ' }

// A number such as 2.5, 1:10 or 1 500 goes on between its digits, so that "5 ml" isn't found in
// "2.5 ml".
fn is_inside_number(chars: [Char], at: Size) -> Bool {
  require at < chars.size

  joins_digits(chars[at]) and has_numeral_at(chars, at + 1) and has_numeral_at(chars, at - 1)
}

fn has_numeral_at(chars: [Char], at: Int) -> Bool { chars.get(at) is some(c) and is_numeral(c) }

// An accent or a vowel sign is part of the letter before it.
fn ends_letter(c: Char) -> Bool {
  unicode.is_letter(c) or unicode.category(c) is :nonspacing_mark | :spacing_mark
}

// The full stop is part of the number in ".5", but not in "No.5".
fn is_leading_point(chars: [Char], at: Size) -> Bool {
  require at < chars.size

  chars[at] == '.'
    and has_numeral_at(chars, at + 1)
    and not (chars.get(at - 1) is some(before) and ends_letter(before))
}

// Says whether `c` follows a backslash that's within a number, as in "1 \500". A backslash escapes
// only 0 to 9, and is printed before any other numeral. But the number so far may be in any script.
fn is_escaped_in_number(before: [Char], c: Char) -> Bool {
  c is '0'..='9'
    and before.last_items(2) is [previous, '\\']
    and (is_numeral(previous) or joins_digits(previous))
}

// Leaves one plain space for any run of spaces, and no escaping backslash within a number, where
// it isn't printed and so mustn't part the digits.
fn plain_chars(text: Str) -> List<Char> {
  var chars = List<Char>()
  for c in unicode.name_key(visible(text)).chars {
    if c.is_space() {
      if chars.last() != ' ' { chars.push(' ') }
      continue
    }

    if is_escaped_in_number(chars, c) { _ = chars.pop() }
    chars.push(straighten(c))
  }

  chars
}

// In [step "mop the floor"], the quotation runs from its first mark up to the closing bracket.
type Nesting = outside | in_brackets | in_quotation

// Returns the nesting of the character at `at`, given that of the one before.
fn Nesting.next(self, chars: [Char], at: Size) -> Nesting {
  require at < chars.size

  match chars[at] {
    ']' => :outside
    _ if self == :in_quotation => :in_quotation
    '"' if self == :in_brackets => :in_quotation
    '[' if chars.get(at - 1) != '\\' => :in_brackets
    '[' | '\\' => :outside
    else => self
  }
}

fn Wording.end_word(edit self) {
  if @spaced.bytes.last() != ' ' { @spaced.push(' ') }
}

// Adds the character at `at`, with a space on any side where a word ends.
fn Wording.add(edit self, chars: [Char], at: Size) {
  require at < chars.size

  c = chars[at]
  if is_inside_number(chars, at) {
    if c == ' ' { @gaps.push(@spaced.size) }
    @spaced.push_char(c)
  } else if c is ' ' | '[' | ']' | '\\' {
    @end_word()  // Brackets and backslashes aren't printed, so a phrase may leave them out.
  } else if is_leading_point(chars, at) {
    @end_word()
    @spaced.push_char(c)
  } else if is_word_by_itself(c) {
    @end_word()
    @spaced.push_char(c)
    @end_word()
  } else {
    @spaced.push_char(c)
  }
}

pub fn Wording.new(text: Str) -> Wording {
  chars = plain_chars(text)
  var wording = Wording { spaced: " ", gaps: [] }, nesting = Nesting.outside
  for at, c in chars {
    nesting = nesting.next(chars, at)
    if nesting != :in_quotation {
      wording.add(chars, at)
    } else if c != ' ' {
      // A quotation's words belong to another step. They're run together, so that an amendment
      // aimed at that step doesn't match this paragraph too.
      wording.spaced.push_char(c)
    }
  }

  // With no words there's still a space on each side, since just one would be found in any text.
  if wording.spaced == " " { wording.spaced.push(' ') } else { wording.end_word() }
  wording
}

fn Wording.has_gap_at(self, at: Int) -> Bool {
  @gaps.get(@gaps.partition_point(each_gap => each_gap < at)) == at
}

// A phrase may span a gap, but can't begin or end at one.
fn Wording.has_whole(self, phrase: Wording) -> Bool {
  claim never panics
  claim terminates

  for start in 0..@spaced.size {
    if @spaced.bytes[start..].starts_with(phrase.spaced)
        and not @has_gap_at(start)
        and not @has_gap_at(start + phrase.spaced.size - 1) {
      return true
    }
  }

  false
}

// The first two tests are quick, and settle nearly every paragraph.
pub fn Wording.includes(self, phrase: Wording) -> Bool {
  @spaced.contains(phrase.spaced) and (@gaps.is_empty() or @has_whole(phrase))
}

pub Wording is Equal
