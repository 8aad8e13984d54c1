// Groups a file's lines into blocks, by joining the lines of each paragraph.
import ./blocks { Block, read_block }
import ./lines { Indent, Line, Mistake, are_in_order }
import ./slips
import ./typing

// An indented list stays inside its step or its locked paragraph, so that the lock covers the list
// too.
fn is_nested(above: Block, below: Block, is_indented: Bool) -> Bool {
  is_indented and (above.kind == :step or above.is_locked) and below.kind is :prose | :step
}

// Says whether a line is more of the text that's directly above it.
fn continues(above: Block, below: Block) -> Bool {
  above.kind is :prose | :step and below.is_plain_prose()
}

pub fn group(passage: [Line]) -> List<Block> {
  proved require are_in_order(passage)

  claim if succeeds {
    every block in result { block.is_sound() }
  }

  // No word is lost, added or moved, and no lock is lost or made up.
  claim if succeeds { typing.are_read_from(result, passage) }

  claim if succeeds {
    every line in passage {
      if line.is_below_note { typing.may_follow_note(line.text) }
    }
  }

  // A heading never becomes part of the section above it, even if there's a lock before it.
  claim if succeeds {
    every line in passage {
      if typing.looks_like_heading(line.text) {
        any block in result {
          block.line == line.number and block.kind is :title | :heading
        }
      }
    }
  }

  // Each block begins on a line of its own.
  claim if succeeds {
    every at, block in result {
      (any line in passage { line.number == block.line })
        and every earlier in 0..at { result[earlier].line < block.line }
    }
  }

  // What a locked warning's colon leads on to is locked too, so no amendment can remove it.
  claim if succeeds {
    every at, block in result {
      if block.leads_on() { at + 1 < result.size and result[at + 1].is_locked }
    }
  }

  // Nor can one remove the step or the prose whose colon leads on to locked text.
  claim if succeeds {
    every at in 1..result.size {
      if result[at].is_locked { not result[at - 1].is_unlocked_lead_in() }
    }
  }

  claim if succeeds {
    every block in result { not block.feigns_lock() }
  }

  var blocks = List<Block>()
  var open_indent: Indent? = none  // the last block's indent, until a blank line ends that block
  var section: Int? = none
  var is_in_list = false         // from a warning's first item to the next blank line or heading
  spec var firsts = List<Int>()  // where in the passage each block begins
  for done, line in passage {
    invariant firsts.size == blocks.size and (open_indent is none or blocks.size > 0)
    invariant every at, block in blocks {
      typing.is_read_from(block, passage, firsts[at], firsts.get(at + 1) else done)
    }

    invariant every earlier in passage[..done] {
      earlier.text.is_empty() or (blocks.size > 0 and blocks[0].line <= earlier.number)
    }

    // The last block may still grow, so it's checked only when the next begins, or at the end.
    invariant every at in 1..blocks.size {
      if blocks[at - 1].leads_on() { blocks[at].is_locked }
    }

    if line.text.is_empty() {
      open_indent = none
      is_in_list = false
      continue
    }

    slips.refuse_run_on_note(line, section)
    block = read_block(line, section)
    if block.kind == :heading { section = block.number }

    is_inside = open_indent is some(above)
      and is_nested(blocks[blocks.size - 1], block, line.indent.size > above.size)

    // This mistake is on an earlier line, so it comes before any on this one.
    if block.is_locked and not is_inside { slips.refuse_unlocked_lead_in(blocks) }
    slips.refuse_late_mark(line)
    if open_indent is some(above) and line.indent.is_one_space_past(above) {
      slips.refuse_stray_space(blocks[blocks.size - 1], block)
    }

    if not is_inside and not line.is_escaped {
      slips.refuse_stray_number(block, section)
      slips.refuse_foreign_label(block)
    }

    if is_inside or (open_indent is not none and continues(blocks[blocks.size - 1], block)) {
      edit last = blocks[blocks.size - 1]
      if not last.text.is_empty() { last.text.add(" ") }
      last.text.add(line.text)
    } else if open_indent is not none and slips.may_be_wrapped(blocks, block) {
      fail Mistake {
        line: line.number,
        message: "put a blank line above this step, or a backslash before it if it isn't one",
      }
    } else {
      slips.refuse_half_locked(blocks, block.is_locked)
      if blocks.last() is some(above) {
        if open_indent is not none { slips.refuse_loose_part(above, block, is_in_list) }
        is_in_list = block.is_locked and (is_in_list or above.is_warning())
      }

      blocks.push(block)
      spec firsts = firsts + [done]
      open_indent = line.indent
    }

    // A step's first word may be on the line below its number.
    slips.refuse_false_lock(blocks[blocks.size - 1])
  }

  if blocks.first_where(block => block.text.is_empty()) is some(empty) {
    fail Mistake { line: empty.line, message: "some words have to follow this" }
  }

  slips.refuse_half_locked(blocks, is_next_locked: false)
  blocks
}
