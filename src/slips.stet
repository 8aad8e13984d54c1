// Refuses text that can be read, but perhaps not as its author meant it.
import unicode
import ./blocks { Block }
import ./labels
import ./lines { Line, Mistake }
import ./wording { ends_word, visible }

// Plain prose directly below a note may be the rest of that note, which no crew should read.
pub fn refuse_run_on_note(line: Line, section: Int? = none) {
  if line.is_below_note and blocks.read_block(line, section).is_plain_prose() {
    fail Mistake {
      line: line.number,
      message: "this line is directly below a note. Begin it with @note, or put a blank line above it",
    }
  }
}

// If a list is locked and its "Never do these:" isn't, an amendment could leave an order in place
// of a warning.
pub fn refuse_unlocked_lead_in(before: [Block]) {
  above = before.last() else return
  if above.kind is :prose | :step and not above.is_locked and blocks.ends_with_colon(above.text) {
    fail Mistake {
      line: above.line,
      message: "this ends with a colon, and what follows is locked. "
        + "Lock it too, or end it with a full stop",
    }
  }
}

const mark_words: List<Text> = ["note", "add", "strike", "replace"]

// A note or a mark that doesn't begin its line would be printed for the crew.
pub fn refuse_late_mark(line: Line) {
  if not line.text.has('@') { return }

  text = visible(line.text).lower_ascii()
  for word in mark_words {
    if text.split_text(" @{word}").list()[1..].any(rest => ends_word(rest)) {
      fail Mistake {
        line: line.number,
        message: "@{word} has to begin its line. If it's ordinary text, write \\@{word}",
      }
    }
  }
}

// One space may be a slip. The step would become part of the one above, and be struck with it.
pub fn refuse_stray_space(above: Block, below: Block) {
  if above.kind == :step and below.kind == :step {
    fail Mistake {
      line: below.line,
      message: "this is one space out from the step above. "
        + "Line it up, or indent it further to make it part of that step",
    }
  }
}

// Prose that begins with something like a step's number may have been meant as a step. It would be
// run together with its neighbors, and an amendment to one of them would take them all.
pub fn refuse_stray_number(block: Block, section: Int?) {
  word = block.text.cut(' ').0
  end = word.skip(0, labels.digits)
  if block.kind != :prose or end == 0 { return }

  advice: Text = match word[end..].bytes {
    ['.', '0'..='9', ..] if section is some(number) =>
      "begin a step here like \"{number}.3 Mop\", with a capital letter"
    ['.', '0'..='9', ..] =>
      `begin a step here like "3. Mop", as "2.3" is only for the master, under "## 2. Heading"`
    ['.' | ')', ..] if word[end..].char_list().any(c => unicode.is_letter(c) or c.is_digit()) =>
      "put a space after a step's number"
    else => return
  }

  fail Mistake {
    line: block.line,
    message: "{advice}. If this isn't a step, put a backslash before the number",
  }
}

// Such items would be run together too.
pub fn refuse_foreign_label(block: Block) {
  if block.kind == :prose and labels.has_foreign_label(block.text) {
    fail Mistake {
      line: block.line,
      message: `begin a step like "3. Mop" or "- Mop". If this isn't a step, put a backslash before it`,
    }
  }
}

// In "call", a line break and "999. Then leave", the number is part of the sentence. If it were
// taken for a step's number it wouldn't be printed, so a number that's out of turn there is
// refused.
pub fn may_be_wrapped(before: [Block], block: Block) -> Bool {
  number = block.number else return false
  above = before.last() else return false
  if block.kind != :step or above.kind is :title | :heading { return false }
  if above.text.ends_with(".") { return false }
  if above.kind == :prose and number == 1 { return false }
  before.last_where(earlier => earlier.number is not none)?.number != number - 1
}

// A lock covers one paragraph. If the list after a warning's colon isn't locked too, an amendment
// could remove it and leave half a warning.
pub fn refuse_half_locked(before: [Block], is_next_locked: Bool) {
  warning = before.last() else return
  if warning.is_warning() and not is_next_locked {
    fail Mistake {
      line: warning.line,
      message: "this warning ends with a colon, but what follows isn't locked. "
        + "Indent the list directly below the warning, or lock each item",
    }
  }
}

// An unlocked paragraph that looks like more of the locked text directly above it could be removed,
// and what's left would look whole.
pub fn refuse_loose_part(above: Block, block: Block, is_in_list: Bool) {
  // A paragraph with no words is an earlier mistake.
  if block.is_locked or block.kind is :title | :heading or above.text.is_empty() { return }

  reason = if is_in_list {
    "this line is in a locked warning's list"
  } else if above.is_locked and not above.has_bullet() and block.has_bullet() {
    "this line may be part of the locked paragraph above"
  } else {
    return
  }

  fail Mistake { line: block.line, message: "{reason}. Lock it, or put a blank line above it" }
}

// A crew and its supervisor know a locked paragraph only by its first word.
pub fn refuse_false_lock(block: Block) {
  claim if succeeds { not block.feigns_lock() }

  if block.is_locked or block.kind is :title | :heading { return }

  // The claim rests on the first test. The second sees through invisible characters.
  if block.text.starts_with("SAFETY:") or visible(block.text.cut(' ').0).starts_with("SAFETY:") {
    fail Mistake {
      line: block.line,
      message: "this would look locked, but isn't. Write [locked] in place of SAFETY:",
    }
  }
}
