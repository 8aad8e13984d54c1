// Refuses text that can be read, but perhaps not as its author meant it.
import unicode
import ./blocks { Block }
import ./grouping { Context, Placing }
import ./labels
import ./lines { Line, Mistake }
import ./typing
import ./wording { visible }

// Checks a line before it's added to the blocks above it. `block` is what the line would be if it
// began one.
//
// Only a file's first mistake is reported, so the order of these checks decides which one its
// author sees when several apply. Changing it changes the program's answers.
pub fn refuse_line(before: [Block], context: Context, line: Line, block: Block, placing: Placing) {
  claim if succeeds and line.is_below_note { typing.may_follow_note(line.text) }

  // The rest of a note may look like any other mistake.
  refuse_run_on_note(line, context.section)

  // This mistake is on an earlier line, so it comes before the rest of this line's.
  if block.is_locked and placing != :nested { refuse_unlocked_lead_in(before) }

  // These are about how the line itself is typed.
  refuse_late_mark(line)
  if context.open_indent is some(indent) and line.indent.is_one_space_past(indent) {
    refuse_stray_space(before, block)
  }

  if placing != :nested and not line.is_escaped {
    refuse_stray_number(block, context.section)
    refuse_foreign_label(block)
  }

  // The rest are about a new block. If it's only a wrapped line, the other two give the wrong
  // advice.
  if placing == :below { refuse_wrapped_number(before, block) }
  if not placing.joins { refuse_half_locked(before, block.is_locked) }
  if placing == :below { refuse_loose_part(before, block, context.is_in_list) }
}

// Checks what can't be known until the last line has been read. These come after every line's
// mistakes, wherever they are.
pub fn refuse_unfinished(all: [Block]) {
  if all.first_where(block => block.text.is_empty()) is some(empty) {
    fail Mistake { line: empty.line, message: "some words have to follow this" }
  }

  refuse_half_locked(all, is_next_locked: false)
}

// Plain prose directly below a note may be the rest of that note, which no crew should read.
pub fn refuse_run_on_note(line: Line, section: Int? = none) {
  claim if succeeds and line.is_below_note { typing.may_follow_note(line.text) }

  if line.is_below_note and blocks.read_block(line, section).is_plain_prose() {
    fail Mistake {
      line: line.number,
      message: "this line is directly below a note. Begin it with @note, or put a blank line above it",
    }
  }
}

// If a list is locked and its "Never do these:" isn't, an amendment could leave an order in place
// of a warning.
fn refuse_unlocked_lead_in(before: [Block]) {
  above = before.last() else return
  if above.kind is :prose | :step and not above.is_locked and blocks.ends_with_colon(above.text) {
    fail Mistake {
      line: above.line,
      message: "this ends with a colon, and what follows is locked. "
        + "Lock it too, or end it with a full stop",
    }
  }
}

const mark_words: List<Text> = ["note", "add", "strike", "replace"]

// Says whether one of those words is over where `rest` begins. They're in Latin letters, so any
// wide character ends one, and "@note그" is refused. A phrase's words end by another rule, in
// wording.stet, where a Korean letter or a wide digit goes on with the word that it touches.
fn ends_mark_word(rest: Str) -> Bool {
  rest.first_chars(1).char_list().all(c => {
    c.is_space() or unicode.is_punctuation_or_symbol(c) or unicode.char_width(c) == 2
  })
}

// A note or a mark that doesn't begin its line would be printed for the crew.
fn refuse_late_mark(line: Line) {
  if not line.text.has('@') { return }

  text = visible(line.text).lower_ascii()
  for word in mark_words {
    if text.split_text(" @{word}").list()[1..].any(rest => ends_mark_word(rest)) {
      fail Mistake {
        line: line.number,
        message: "@{word} has to begin its line. If it's ordinary text, write \\@{word}",
      }
    }
  }
}

// One space may be a slip. The step would become part of the one above, and be struck with it.
fn refuse_stray_space(before: [Block], block: Block) {
  if before.last()?.kind == :step and block.kind == :step {
    fail Mistake {
      line: block.line,
      message: "this is one space out from the step above. "
        + "Line it up, or indent it further to make it part of that step",
    }
  }
}

// Prose that begins with something like a step's number may have been meant as a step. It would be
// run together with its neighbors, and an amendment to one of them would take them all.
fn refuse_stray_number(block: Block, section: Int?) {
  word = block.text.cut(' ').0
  end = word.skip(0, labels.digits)
  if block.kind != :prose or end == 0 { return }

  advice: Text = match word[end..].bytes {
    ['.', '0'..='9', ..] if section is some(number) =>
      "begin a step here like \"{number}.3 Mop\", with a capital letter"
    ['.', '0'..='9', ..] =>
      `begin a step here like "3. Mop", as "2.3" is only for the master, under "## 2. Heading"`
    ['.' | ')', ..] if word[end..].char_list().any(c => unicode.is_letter(c) or c.is_digit()) =>
      "put a space after a step's number"
    else => return
  }

  fail Mistake {
    line: block.line,
    message: "{advice}. If this isn't a step, put a backslash before the number",
  }
}

// Such items would be run together too.
fn refuse_foreign_label(block: Block) {
  if block.kind == :prose and labels.has_foreign_label(block.text) {
    fail Mistake {
      line: block.line,
      message: `begin a step like "3. Mop" or "- Mop". If this isn't a step, put a backslash before it`,
    }
  }
}

// In "call", a line break and "999. Then leave", the number is part of the sentence. If it were
// taken for a step's number it wouldn't be printed, so a number that's out of turn there is
// refused.
fn refuse_wrapped_number(before: [Block], block: Block) {
  number = block.number else return
  above = before.last() else return
  if block.kind != :step or above.kind is :title | :heading { return }
  if above.text.ends_with(".") { return }
  if above.kind == :prose and number == 1 { return }
  if before.last_where(earlier => earlier.number is not none)?.number != number - 1 {
    fail Mistake {
      line: block.line,
      message: "put a blank line above this step, or a backslash before it if it isn't one",
    }
  }
}

// A lock covers one paragraph. If the list after a warning's colon isn't locked too, an amendment
// could remove it and leave half a warning.
fn refuse_half_locked(before: [Block], is_next_locked: Bool) {
  warning = before.last() else return
  if warning.is_warning() and not is_next_locked {
    fail Mistake {
      line: warning.line,
      message: "this warning ends with a colon, but what follows isn't locked. "
        + "Indent the list directly below the warning, or lock each item",
    }
  }
}

// An unlocked paragraph that looks like more of the locked text directly above it could be removed,
// and what's left would look whole.
fn refuse_loose_part(before: [Block], block: Block, is_in_list: Bool) {
  above = before.last() else return

  // A paragraph with no words is an earlier mistake, which `refuse_unfinished` reports.
  if block.is_locked or block.kind is :title | :heading or above.text.is_empty() { return }

  reason = if is_in_list {
    "this line is in a locked warning's list"
  } else if above.is_locked and not above.has_bullet() and block.has_bullet() {
    "this line may be part of the locked paragraph above"
  } else {
    return
  }

  fail Mistake { line: block.line, message: "{reason}. Lock it, or put a blank line above it" }
}

// A crew and its supervisor know a locked paragraph only by its first word.
pub fn refuse_false_lock(block: Block) {
  claim if succeeds { not block.feigns_lock() }

  if block.is_locked or block.kind is :title | :heading { return }

  // The claim rests on the first test. The second sees through invisible characters.
  if block.text.starts_with("SAFETY:") or visible(block.text.cut(' ').0).starts_with("SAFETY:") {
    fail Mistake {
      line: block.line,
      message: "this would look locked, but isn't. Write [locked] in place of SAFETY:",
    }
  }
}
