// Groups a file's lines into blocks, each of which is a title, a heading, prose or a step.
import unicode
import ./handbook { Kind }

// Something in a file that its author has to correct.
pub data Mistake { line: Int, message: Text }

// `text` has single spaces between its words, and none around them.
pub data Line { number: Int, indent: Int, text: Text }

pub fn Line.is_mark(self) -> Bool { @text.starts_with("@") }

pub data Block {
  line: Int,
  kind: Kind,
  number: Int? = none,  // the number that the author wrote before a step or a heading
  is_locked: Bool = false,
  text: Text,
}

const lock = "[locked]"

// Takes "3. " or "3) " off the front of a line.
fn strip_number(text: Str) -> (Int, Str)? {
  (word, rest) = text.cut(' ')
  number = try (word.strip_suffix(".") else word.strip_suffix(")"))
  (try number.parse_digits(10), rest else "")
}

fn strip_bullet(text: Str) -> Str? {
  (word, rest) = text.cut(' ')
  if word is "-" | "*" | "•" { rest else "" } else { none }
}

fn read_heading(line: Int, text: Str) -> Block {
  if text.lower_ascii().contains(lock) {
    fail Mistake { line, message: "a heading can't be locked. Lock each of its paragraphs" }
  }

  (hashes, rest) = text.cut(' ')
  words = rest else ""
  match hashes {
    "#" => Block { line, kind: :title, text: words }
    "##" if strip_number(words) is some((number, name)) => Block {
      line,
      kind: :heading,
      number,
      text: name,
    }
    "##" => Block { line, kind: :heading, text: words }
    else => fail Mistake { line, message: `write "# Title" or "## Heading"` }
  }
}

// Reads a line as the first of a paragraph. The lock may come before or after a step's number.
fn read_paragraph(line: Int, text: Str) -> Block {
  if text.first_bytes(lock.size).lower_ascii() == lock {
    return Block { ..read_unlocked(line, text[lock.size..].trim()), is_locked: true }
  }

  block = read_unlocked(line, text)
  if block.text.first_bytes(lock.size).lower_ascii() == lock {
    return Block { ..block, is_locked: true, text: block.text[lock.size..].trim() }
  }

  block
}

fn read_unlocked(line: Int, text: Str) -> Block {
  if strip_number(text) is some((number, rest)) {
    return Block { line, kind: :step, number, text: rest }
  }

  if strip_bullet(text) is some(rest) { return Block { line, kind: :step, text: rest } }
  Block { line, kind: :prose, text }
}

// Says whether a line belongs to the paragraph that's directly above it. An indented list stays
// inside its step or its locked paragraph, so that the lock covers the list too.
fn continues(above: Block, below: Block, is_indented: Bool) -> Bool {
  if above.kind is :title | :heading or below.kind is :title | :heading { return false }
  if is_indented and (above.kind == :step or above.is_locked) { return true }
  below.kind == :prose and not below.is_locked
}

// Returns a file's lines, apart from its notes.
pub fn lines(file: Str) -> List<Line> {
  var all = List<Line>()
  for index, raw in file.lines() {
    if raw.replace("\t", " ").has_controls() {
      fail Mistake { line: index + 1, message: "this line has a control character" }
    }

    text = unicode.words(raw).join(" ")
    if text.cut(' ').0.lower_ascii() is "@note" | "@note:" { continue }
    indent = unicode.split_prefix_where(raw, c => c.is_space()).0.char_count()
    all.push(Line { number: index + 1, indent, text })
  }

  all
}

fn read_block(line: Line) -> Block {
  if line.is_mark() {
    fail Mistake { line: line.number, message: "marks belong in a region's or a building's file" }
  }

  if line.text.starts_with("#") { return read_heading(line.number, line.text) }
  read_paragraph(line.number, line.text)
}

// In "call", a line break and "999. Then leave", the number is part of the sentence. If it were
// taken for a step's number it wouldn't be printed, so a number that's out of turn there is
// refused.
fn may_be_wrapped(before: [Block], block: Block) -> Bool {
  number = block.number else return false
  above = before.last() else return false
  if block.kind != :step or above.kind is :title | :heading { return false }
  if above.text.ends_with(".") { return false }
  if above.kind == :prose and number == 1 { return false }
  before.last_where(earlier => earlier.number is not none)?.number != number - 1
}

pub fn group(passage: [Line]) -> List<Block> {
  var blocks = List<Block>()
  var open_indent: Int? = none  // the last block's indent, until a blank line ends that block
  for line in passage {
    if line.text.is_empty() {
      open_indent = none
      continue
    }

    block = read_block(line)
    if open_indent is some(above)
        and continues(blocks[blocks.size - 1], block, line.indent > above) {
      edit last = blocks[blocks.size - 1]
      if not last.text.is_empty() { last.text.add(" ") }
      last.text.add(line.text)
    } else if open_indent is not none and may_be_wrapped(blocks, block) {
      fail Mistake {
        line: line.number,
        message: "put a blank line above this step, or a backslash before it if it isn't one",
      }
    } else {
      blocks.push(block)
      open_indent = line.indent
    }
  }

  if blocks.first_where(block => block.text.is_empty()) is some(empty) {
    fail Mistake { line: empty.line, message: "some words have to follow this" }
  }

  blocks
}
