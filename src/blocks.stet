// Groups a file's lines into blocks, each of which is a title, a heading, prose or a step.
import unicode
import ./handbook { Kind }
import ./labels
import ./lines { Indent, Line, Mistake, are_in_order, is_unseen }
import ./typing
import ./wording { ends_word, visible }

pub data Block {
  line: Int,
  kind: Kind,
  number: Int? = none,  // the number that the author wrote before a step or a heading
  is_locked: Bool = false,
  text: Text,
}

// Only a step or a heading has a number, and only a step or prose has a lock.
pub spec fn Block.is_sound(self) -> Bool {
  (@number is none or @kind is :step | :heading) and (not @is_locked or @kind is :step | :prose)
}

const locked_heading = "a heading can't be locked. Lock each of its paragraphs"

fn read_heading(line: Int, text: Str) -> Block {
  if text.lower_ascii().contains(labels.lock) { fail Mistake { line, message: locked_heading } }

  (hashes, rest) = text.cut(' ')
  words = rest else ""
  match hashes {
    "#" => Block { line, kind: :title, text: words }
    "##" if labels.strip_number(words) is some((number, name)) => Block {
      line,
      kind: :heading,
      number,
      text: name,
    }
    "##" => Block { line, kind: :heading, text: words }
    else => fail Mistake { line, message: `write "# Title" or "## Heading"` }
  }
}

// A heading after a lock would be read as a paragraph, and its whole section as part of the one
// above.
fn refuse_locked_heading(line: Int, after_lock: Str) {
  if after_lock.starts_with("#") {
    fail Mistake { line, message: "{locked_heading}, or write \\# if this isn't one" }
  }
}

// Reads a line as the first of a paragraph. The lock may come before or after a step's number.
fn read_paragraph(line: Int, text: Str, section: Int?) -> Block {
  if labels.strip_lock(text) is some(rest) {
    refuse_locked_heading(line, rest)
    return Block { ..read_unlocked(line, rest, section), is_locked: true }
  }

  block = read_unlocked(line, text, section)
  if labels.strip_lock(block.text) is some(rest) {
    refuse_locked_heading(line, rest)
    return Block { ..block, is_locked: true, text: rest }
  }

  block
}

fn read_unlocked(line: Int, text: Str, section: Int?) -> Block {
  if (labels.strip_number(text) else labels.strip_full_number(text, section))
      is some((number, rest)) {
    return Block { line, kind: :step, number, text: rest }
  }

  if labels.strip_bullet(text) is some(rest) { return Block { line, kind: :step, text: rest } }
  Block { line, kind: :prose, text }
}

fn Block.is_plain_prose(self) -> Bool { @kind == :prose and not @is_locked }

// An indented list stays inside its step or its locked paragraph, so that the lock covers the list
// too.
fn is_nested(above: Block, below: Block, is_indented: Bool) -> Bool {
  is_indented and (above.kind == :step or above.is_locked) and below.kind is :prose | :step
}

// One space may be a slip. The step would become part of the one above, and be struck with it.
fn refuse_stray_space(above: Block, below: Block) {
  if above.kind == :step and below.kind == :step {
    fail Mistake {
      line: below.line,
      message: "this is one space out from the step above. "
        + "Line it up, or indent it further to make it part of that step",
    }
  }
}

// Says whether a line is more of the text that's directly above it.
fn continues(above: Block, below: Block) -> Bool {
  above.kind is :prose | :step and below.is_plain_prose()
}

// Prose that begins with something like a step's number may have been meant as a step. It would be
// run together with its neighbors, and an amendment to one of them would take them all.
fn refuse_stray_number(block: Block, section: Int?) {
  word = block.text.cut(' ').0
  end = word.skip(0, labels.digits)
  if block.kind != :prose or end == 0 { return }

  advice: Text = match word[end..].bytes {
    ['.', '0'..='9', ..] if section is some(number) =>
      "begin a step here like \"{number}.3 Mop\", with a capital letter"
    ['.', '0'..='9', ..] =>
      `begin a step here like "3. Mop", as "2.3" is only for the master, under "## 2. Heading"`
    ['.' | ')', ..] if word[end..].char_list().any(c => unicode.is_letter(c) or c.is_digit()) =>
      "put a space after a step's number"
    else => return
  }

  fail Mistake {
    line: block.line,
    message: "{advice}. If this isn't a step, put a backslash before the number",
  }
}

// Such items would be run together too.
fn refuse_foreign_label(block: Block) {
  if block.kind == :prose and labels.has_foreign_label(block.text) {
    fail Mistake {
      line: block.line,
      message: `begin a step like "3. Mop" or "- Mop". If this isn't a step, put a backslash before it`,
    }
  }
}

// `section` is the number of the heading above the line, if it has one.
fn read_block(line: Line, section: Int?) -> Block {
  claim if succeeds {
    result.is_sound()
      and typing.begins_on(result, line)
      and result.text == typing.first_words(result, line.text)
      and (not typing.looks_like_heading(line.text) or result.kind is :title | :heading)
  }

  if line.is_mark() {
    fail Mistake { line: line.number, message: "marks belong in a region's or a building's file" }
  }

  if line.text.starts_with("#") { return read_heading(line.number, line.text) }
  read_paragraph(line.number, line.text, section)
}

// Plain prose directly below a note may be the rest of that note, which no crew should read.
pub fn refuse_run_on_note(line: Line, section: Int? = none) {
  if line.is_below_note and read_block(line, section).is_plain_prose() {
    fail Mistake {
      line: line.number,
      message: "this line is directly below a note. Begin it with @note, or put a blank line above it",
    }
  }
}

const mark_words: List<Text> = ["note", "add", "strike", "replace"]

// A note or a mark that doesn't begin its line would be printed for the crew.
fn refuse_late_mark(line: Line) {
  if not line.text.has('@') { return }

  text = visible(line.text).lower_ascii()
  for word in mark_words {
    if text.split_text(" @{word}").list()[1..].any(rest => ends_word(rest)) {
      fail Mistake {
        line: line.number,
        message: "@{word} has to begin its line. If it's ordinary text, write \\@{word}",
      }
    }
  }
}

// In "call", a line break and "999. Then leave", the number is part of the sentence. If it were
// taken for a step's number it wouldn't be printed, so a number that's out of turn there is
// refused.
fn may_be_wrapped(before: [Block], block: Block) -> Bool {
  number = block.number else return false
  above = before.last() else return false
  if block.kind != :step or above.kind is :title | :heading { return false }
  if above.text.ends_with(".") { return false }
  if above.kind == :prose and number == 1 { return false }
  before.last_where(earlier => earlier.number is not none)?.number != number - 1
}

// Chinese and Japanese have a wider colon. One may be written ":-" or "**Wear:**", and pasted text
// may have invisible characters after it.
fn ends_with_colon(text: Str) -> Bool {
  claim if text.ends_with(":") or text.ends_with("：") { result }

  var rest = text
  while not (rest.ends_with(":") or rest.ends_with("：")) {
    invariant rest == text or not (text.ends_with(":") or text.ends_with("："))

    last = rest.next_back() else return false
    if not (is_unseen(last) or last is '-' | '–' | '—' | '*' | '_') { return false }
  }

  true
}

pub fn Block.is_warning(self) -> Bool {
  claim if @leads_on() { result }

  @is_locked and ends_with_colon(@text)
}

// A lock covers one paragraph. If the list after a warning's colon isn't locked too, an amendment
// could remove it and leave half a warning.
fn refuse_half_locked(before: [Block], is_next_locked: Bool) {
  warning = before.last() else return
  if warning.is_warning() and not is_next_locked {
    fail Mistake {
      line: warning.line,
      message: "this warning ends with a colon, but what follows isn't locked. "
        + "Indent the list directly below the warning, or lock each item",
    }
  }
}

// If a list is locked and its "Never do these:" isn't, an amendment could leave an order in place
// of a warning.
fn refuse_unlocked_lead_in(before: [Block]) {
  above = before.last() else return
  if above.kind is :prose | :step and not above.is_locked and ends_with_colon(above.text) {
    fail Mistake {
      line: above.line,
      message: "this ends with a colon, and what follows is locked. "
        + "Lock it too, or end it with a full stop",
    }
  }
}

fn Block.has_bullet(self) -> Bool { @kind == :step and @number is none }

// An unlocked paragraph that looks like more of the locked text directly above it could be removed,
// and what's left would look whole.
fn refuse_loose_part(above: Block, block: Block, is_in_list: Bool) {
  // A paragraph with no words is an earlier mistake.
  if block.is_locked or block.kind is :title | :heading or above.text.is_empty() { return }

  reason = if is_in_list {
    "this line is in a locked warning's list"
  } else if above.is_locked and not above.has_bullet() and block.has_bullet() {
    "this line may be part of the locked paragraph above"
  } else {
    return
  }

  fail Mistake { line: block.line, message: "{reason}. Lock it, or put a blank line above it" }
}

spec fn Block.has_final_colon(self) -> Bool { @text.ends_with(":") or @text.ends_with("：") }

pub spec fn Block.leads_on(self) -> Bool { @is_locked and @has_final_colon() }

spec fn Block.is_unlocked_lead_in(self) -> Bool {
  @kind is :prose | :step and not @is_locked and @has_final_colon()
}

pub spec fn Block.feigns_lock(self) -> Bool {
  @kind is :prose | :step and not @is_locked and @text.starts_with("SAFETY:")
}

// A crew and its supervisor know a locked paragraph only by its first word.
fn refuse_false_lock(block: Block) {
  claim if succeeds { not block.feigns_lock() }

  if block.is_locked or block.kind is :title | :heading { return }

  // The claim rests on the first test. The second sees through invisible characters.
  if block.text.starts_with("SAFETY:") or visible(block.text.cut(' ').0).starts_with("SAFETY:") {
    fail Mistake {
      line: block.line,
      message: "this would look locked, but isn't. Write [locked] in place of SAFETY:",
    }
  }
}

pub fn group(passage: [Line]) -> List<Block> {
  proved require are_in_order(passage)

  claim if succeeds {
    every block in result { block.is_sound() }
  }

  // No word is lost, added or moved, and no lock is lost or made up.
  claim if succeeds { typing.are_read_from(result, passage) }

  claim if succeeds {
    every line in passage {
      if line.is_below_note { typing.may_follow_note(line.text) }
    }
  }

  // A heading never becomes part of the section above it, even if there's a lock before it.
  claim if succeeds {
    every line in passage {
      if typing.looks_like_heading(line.text) {
        any block in result {
          block.line == line.number and block.kind is :title | :heading
        }
      }
    }
  }

  // Each block begins on a line of its own.
  claim if succeeds {
    every at, block in result {
      (any line in passage { line.number == block.line })
        and every earlier in 0..at { result[earlier].line < block.line }
    }
  }

  // What a locked warning's colon leads on to is locked too, so no amendment can remove it.
  claim if succeeds {
    every at, block in result {
      if block.leads_on() { at + 1 < result.size and result[at + 1].is_locked }
    }
  }

  // Nor can one remove the step or the prose whose colon leads on to locked text.
  claim if succeeds {
    every at in 1..result.size {
      if result[at].is_locked { not result[at - 1].is_unlocked_lead_in() }
    }
  }

  claim if succeeds {
    every block in result { not block.feigns_lock() }
  }

  var blocks = List<Block>()
  var open_indent: Indent? = none  // the last block's indent, until a blank line ends that block
  var section: Int? = none
  var is_in_list = false         // from a warning's first item to the next blank line or heading
  spec var firsts = List<Int>()  // where in the passage each block begins
  for done, line in passage {
    invariant firsts.size == blocks.size and (open_indent is none or blocks.size > 0)
    invariant every at, block in blocks {
      typing.is_read_from(block, passage, firsts[at], firsts.get(at + 1) else done)
    }

    invariant every earlier in passage[..done] {
      earlier.text.is_empty() or (blocks.size > 0 and blocks[0].line <= earlier.number)
    }

    // The last block may still grow, so it's checked only when the next begins, or at the end.
    invariant every at in 1..blocks.size {
      if blocks[at - 1].leads_on() { blocks[at].is_locked }
    }

    if line.text.is_empty() {
      open_indent = none
      is_in_list = false
      continue
    }

    refuse_run_on_note(line, section)
    block = read_block(line, section)
    if block.kind == :heading { section = block.number }

    is_inside = open_indent is some(above)
      and is_nested(blocks[blocks.size - 1], block, line.indent.size > above.size)

    // This mistake is on an earlier line, so it comes before any on this one.
    if block.is_locked and not is_inside { refuse_unlocked_lead_in(blocks) }
    refuse_late_mark(line)
    if open_indent is some(above) and line.indent.is_one_space_past(above) {
      refuse_stray_space(blocks[blocks.size - 1], block)
    }

    if not is_inside and not line.is_escaped {
      refuse_stray_number(block, section)
      refuse_foreign_label(block)
    }

    if is_inside or (open_indent is not none and continues(blocks[blocks.size - 1], block)) {
      edit last = blocks[blocks.size - 1]
      if not last.text.is_empty() { last.text.add(" ") }
      last.text.add(line.text)
    } else if open_indent is not none and may_be_wrapped(blocks, block) {
      fail Mistake {
        line: line.number,
        message: "put a blank line above this step, or a backslash before it if it isn't one",
      }
    } else {
      refuse_half_locked(blocks, block.is_locked)
      if blocks.last() is some(above) {
        if open_indent is not none { refuse_loose_part(above, block, is_in_list) }
        is_in_list = block.is_locked and (is_in_list or above.is_warning())
      }

      blocks.push(block)
      spec firsts = firsts + [done]
      open_indent = line.indent
    }

    // A step's first word may be on the line below its number.
    refuse_false_lock(blocks[blocks.size - 1])
  }

  if blocks.first_where(block => block.text.is_empty()) is some(empty) {
    fail Mistake { line: empty.line, message: "some words have to follow this" }
  }

  refuse_half_locked(blocks, is_next_locked: false)
  blocks
}
