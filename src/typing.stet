// How a block's text and its lock come from the lines that were typed. This is the spec that
// lines, blocks and grouping are proved to meet, and none of it runs.
import ./blocks { Block }
import ./lines { Line }

spec fn has_lock(text: [u8]) -> Bool { text.size >= 8 and text[..8].lower_ascii() == "[locked]" }

spec fn without_lock(text: [u8]) -> [u8] {
  if has_lock(text) { text[8..].trim() } else { text }
}

spec fn after_first_word(text: [u8]) -> [u8] { text.cut(' ').1 else [] }

// A step's number or its bullet, which is the only word that isn't printed.
pub spec fn begins_with_label(text: [u8]) -> Bool {
  word = text.cut(' ').0
  word == "-" or word == "*" or word == "•" or every c in word { c is '0'..='9' | '.' | ')' }
}

// The 3 in a first word of "3.", "3)", "2.3" or "2.3.".
spec fn label_number(text: [u8]) -> Int? {
  word = text.cut(' ').0
  bare = if word.last() is some('.' | ')') { word[..word.size - 1] } else { word }
  (bare.cut('.').1 else bare).parse_digits(10)
}

// What a block's first line gives to its text.
pub spec fn first_words(block: Block, line: [u8]) -> [u8] {
  match block.kind {
    :prose => without_lock(line)
    :step if has_lock(line) => after_first_word(without_lock(line))
    :step => without_lock(after_first_word(line))
    :heading if block.number is not none => after_first_word(after_first_word(line))
    :title | :heading => after_first_word(line)
  }
}

// The block begins on this line, and has the lock and the number that the line gives it.
pub spec fn begins_on(block: Block, line: Line) -> Bool {
  block.line == line.number
    and block.is_locked
      == (has_lock(line.text) or (block.kind == :step and has_lock(after_first_word(line.text))))
    and match block.kind {
      :step => begins_with_label(without_lock(line.text))
        and block.number == label_number(without_lock(line.text))
      :heading => block.number is none or block.number == label_number(after_first_word(line.text))
      :title | :prose => block.number is none
    }
}

// Each line that isn't blank is added whole, after a space.
pub spec fn run_on(start: [u8], lines: [Line]) -> [u8] {
  last = lines.last() else return start
  so_far = run_on(start, lines[..lines.size - 1])
  if so_far.size == 0 or last.text.is_empty() {
    so_far + last.text
  } else {
    so_far + " " + last.text
  }
}

// The block has all the words of the lines `first..end`, and no others.
pub spec fn is_read_from(block: Block, passage: [Line], first: Int, end: Int) -> Bool {
  0 <= first < end <= passage.size
    and begins_on(block, passage[first])
    and block.text == run_on(first_words(block, passage[first].text), passage[first + 1..end])
}

// Each block runs up to the next, and only blank lines come before the first.
pub spec fn are_read_from(all: [Block], passage: [Line]) -> Bool {
  (every line in passage {
    line.text.is_empty() or (all.size > 0 and all[0].line <= line.number)
  })
    and every at, block in all {
      any first in 0..passage.size {
        any end in 0..=passage.size {
          is_read_from(block, passage, first, end)
            and passage.get(end)?.number == all.get(at + 1)?.line
        }
      }
    }
}

// It begins as a title or a heading does, whether or not a lock has been put in front.
pub spec fn looks_like_heading(text: [u8]) -> Bool { without_lock(text).starts_with("#") }

pub spec fn is_note(text: [u8]) -> Bool {
  word = text.cut(' ').0.lower_ascii()
  word == "@note" or word == "@note:"
}

// Anything else directly below a note might be the rest of that note.
pub spec fn may_follow_note(text: [u8]) -> Bool {
  text.size == 0 or text[0] == '#' or has_lock(text) or begins_with_label(text)
}
