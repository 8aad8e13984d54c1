// Splits a file into lines, cleans up their spaces and leaves out the notes.
import unicode
import ./labels
import ./typing
import ./wording { visible }

// Something in a file that its author has to correct.
pub data Mistake { line: Int, message: Text }

// `size` counts a tab or any kind of space as one.
pub data Indent { size: Size, tabs: Size }

pub fn Indent.is_one_space_past(self, above: Indent) -> Bool {
  @size == above.size + 1 and @tabs == above.tabs
}

// `text` has single spaces between its words, and none around them.
pub data Line {
  number: Int,
  indent: Indent,
  text: Text,
  is_below_note: Bool,
  is_escaped: Bool,  // A backslash has been taken from before a label such as "a)".
}

pub fn Line.is_mark(self) -> Bool { @text.starts_with("@") }

pub spec fn are_in_order(passage: [Line]) -> Bool {
  every later in 0..passage.size {
    every earlier in 0..later { passage[earlier].number < passage[later].number }
  }
}

pub fn is_unseen(c: Char) -> Bool { c.is_space() or unicode.is_default_ignorable(c) }

// Splits off what could be a line's indent, and its number, bullet, "##" or "@".
fn split_label(text: Str) -> (Str, Str) {
  unicode.split_prefix_where(text, c => {
    is_unseen(c) or c is '0'..='9' | '.' | ')' | '-' | '*' | '•' | '#' | '@'
  })
}

// Leaves single spaces between a line's words, and nothing invisible before them, where it would
// hide what kind of line this is. Among the words it stays, since some scripts need it.
fn tidied(raw: Str) -> Text {
  (label, rest) = split_label(raw)
  uncovered = if rest.first_bytes(labels.lock.size).lower_ascii() == labels.lock {
    (late_label, words) = split_label(rest[labels.lock.size..])
    visible(label) + rest[..labels.lock.size] + visible(late_label) + words
  } else {
    visible(label) + rest
  }

  unicode.words(uncovered).join(" ")
}

// Takes the backslash from a line that begins like "\a) Mop", after any lock. One that's before a
// digit stays, since it also says that the number isn't a reference.
fn without_escape(text: Str) -> Text {
  claim result == text
    or (text.cut('\\') is (before, some(after)) and result == before.bytes + after)

  (before, some(after)) = text.cut('\\') else return text
  is_first = before.is_empty() or before.trim().lower_ascii() == labels.lock
  if is_first and after.get(0) is not some('0'..='9') and labels.has_foreign_label(after) {
    "{before}{after}"
  } else {
    text
  }
}

// Returns a file's lines, apart from its notes.
pub fn read_lines(file: Str) -> List<Line> {
  claim if succeeds { are_in_order(result) }
  claim if succeeds {
    every line in result {
      file.lines().get(line.number - 1) is some(raw)
        and line.text == without_escape(tidied(raw))
        and not typing.is_note(tidied(raw))
        and line.is_below_note
          == (file.lines().get(line.number - 2) is some(above) and typing.is_note(tidied(above)))
    }
  }

  claim if succeeds {
    every index, raw in file.lines() {
      typing.is_note(tidied(raw)) or any line in result { line.number == index + 1 }
    }
  }

  var all = List<Line>(), is_below_note = false
  for index, raw in file.lines() {
    invariant is_below_note
      == (file.lines().get(index - 1) is some(above) and typing.is_note(tidied(above)))

    if raw.replace("\t", " ").has_controls() {
      fail Mistake { line: index + 1, message: "this line has a control character" }
    }

    // Some editors show these as a new line, and others as a space or as nothing.
    if raw.contains("\u{2028}") or raw.contains("\u{2029}") {
      fail Mistake { line: index + 1, message: "this line has a soft line break. Use Enter alone" }
    }

    typed = tidied(raw)
    if typed.cut(' ').0.lower_ascii() is "@note" | "@note:" {
      is_below_note = true
      continue
    }

    margin = visible(unicode.split_prefix_where(raw, is_unseen).0)
    indent = Indent { size: margin.char_count(), tabs: margin.count("\t") }
    text = without_escape(typed)
    all.push(Line { number: index + 1, indent, text, is_below_note, is_escaped: text != typed })
    is_below_note = false
  }

  all
}
