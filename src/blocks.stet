// A block is a title, a heading, prose or a step, as it was typed. Its first line says which.
import ./handbook { Kind }
import ./labels
import ./lines { Line, Mistake, is_unseen }
import ./typing

pub data Block {
  line: Int,
  kind: Kind,
  // the number that the author wrote before a step or a heading
  number: labels.TypedNumber? = none,
  is_locked: Bool = false,
  text: Text,
}

// Only a step or a heading has a number, and only a step or prose has a lock.
pub spec fn Block.is_sound(self) -> Bool {
  (@number is none or @kind is :step | :heading) and (not @is_locked or @kind is :step | :prose)
}

pub fn Block.is_plain_prose(self) -> Bool { @kind == :prose and not @is_locked }
pub fn Block.has_bullet(self) -> Bool { @kind == :step and @number is none }

// Chinese and Japanese have a wider colon. One may be written ":-" or "**Wear:**", and pasted text
// may have invisible characters after it.
pub fn ends_with_colon(text: Str) -> Bool {
  claim if text.ends_with(":") or text.ends_with("：") { result }

  var rest = text
  while not (rest.ends_with(":") or rest.ends_with("：")) {
    invariant rest == text or not (text.ends_with(":") or text.ends_with("："))

    last = rest.next_back() else return false
    if not (is_unseen(last) or last is '-' | '–' | '—' | '*' | '_') { return false }
  }

  true
}

pub fn Block.is_warning(self) -> Bool {
  claim if @leads_on() { result }

  @is_locked and ends_with_colon(@text)
}

// The claims cover only a colon that's the very last character. That's plain enough to state
// without `ends_with_colon`, so a slip in that function can't weaken them too. Its other endings,
// such as ":-", are only tested.
spec fn Block.has_final_colon(self) -> Bool { @text.ends_with(":") or @text.ends_with("：") }

// A warning, as the claims know it. This is narrower than `is_warning`, for the reason above.
pub spec fn Block.leads_on(self) -> Bool { @is_locked and @has_final_colon() }

pub spec fn Block.is_unlocked_lead_in(self) -> Bool {
  @kind is :prose | :step and not @is_locked and @has_final_colon()
}

pub spec fn Block.feigns_lock(self) -> Bool {
  @kind is :prose | :step and not @is_locked and @text.starts_with("SAFETY:")
}

const locked_heading = "a heading can't be locked. Lock each of its paragraphs"

fn read_heading(line: Int, text: Str) -> Block {
  if text.lower_ascii().contains(labels.lock) { fail Mistake { line, message: locked_heading } }

  (hashes, rest) = text.cut(' ')
  words = rest else ""
  match hashes {
    "#" => Block { line, kind: :title, text: words }
    "##" if labels.strip_number(words) is some((number, name)) => Block {
      line,
      kind: :heading,
      number,
      text: name,
    }
    "##" => Block { line, kind: :heading, text: words }
    else => fail Mistake { line, message: `write "# Title" or "## Heading"` }
  }
}

// A heading after a lock would be read as a paragraph, and its whole section as part of the one
// above.
fn refuse_locked_heading(line: Int, after_lock: Str) {
  if after_lock.starts_with("#") {
    fail Mistake { line, message: "{locked_heading}, or write \\# if this isn't one" }
  }
}

fn read_unlocked(line: Int, text: Str, section: Int?) -> Block {
  if (labels.strip_number(text) else labels.strip_full_number(text, section))
      is some((number, rest)) {
    return Block { line, kind: :step, number, text: rest }
  }

  if labels.strip_bullet(text) is some(rest) { return Block { line, kind: :step, text: rest } }
  Block { line, kind: :prose, text }
}

// Reads a line as the first of a paragraph. The lock may come before or after a step's number.
fn read_paragraph(line: Int, text: Str, section: Int?) -> Block {
  if labels.strip_lock(text) is some(rest) {
    refuse_locked_heading(line, rest)
    return Block { ..read_unlocked(line, rest, section), is_locked: true }
  }

  block = read_unlocked(line, text, section)
  if labels.strip_lock(block.text) is some(rest) {
    refuse_locked_heading(line, rest)
    return Block { ..block, is_locked: true, text: rest }
  }

  block
}

// `section` is the number of the heading above the line, if it has one.
pub fn read_block(line: Line, section: Int?) -> Block {
  claim if succeeds {
    result.is_sound()
      and typing.begins_on(result, line)
      and result.text == typing.first_words(result, line.text)
      and (not typing.looks_like_heading(line.text) or result.kind is :title | :heading)
  }

  if line.is_mark() {
    fail Mistake { line: line.number, message: "marks belong in a region's or a building's file" }
  }

  if line.text.starts_with("#") { return read_heading(line.number, line.text) }
  read_paragraph(line.number, line.text, section)
}
