// Groups a file's lines into blocks, by joining the lines of each paragraph.
import ./blocks { Block, read_block }
import ./lines { Indent, Line, are_in_order }
import ./slips
import ./typing

// How a line stands to the last block above it.
pub table Placing | joins: Bool {
  apart           | false  // It's the first, or is below a blank line.
  below           | false  // It begins a block directly below that one.
  run_on          | true   // It's more of that block's words.
  nested          | true   // It's indented under that block, whatever its label.
}

// What the lines so far mean for the next.
pub data Context {
  section: Int? = none,         // the last heading's number, if it has one
  open_indent: Indent? = none,  // the last block's indent, until a blank line ends that block
  is_in_list: Bool = false,     // from a warning's first item to the next blank line or heading
}

// `block` is what the line would be if it began one.
fn Context.placing(self, before: [Block], line: Line, block: Block) -> Placing {
  indent = @open_indent else return :apart
  above = before.last() else return :apart
  if above.kind is :title | :heading or block.kind is :title | :heading { return :below }

  // An indented list stays inside its step or its locked paragraph, so that the lock covers the
  // list too.
  if line.indent.size > indent.size and not above.is_plain_prose() { return :nested }
  if block.is_plain_prose() { :run_on } else { :below }
}

// Returns the context below a line that begins a block.
fn Context.after(self, before: [Block], line: Line, block: Block) -> Context {
  Context {
    section: if block.kind == :heading { block.number } else { @section },
    open_indent: line.indent,
    is_in_list: block.is_locked and (@is_in_list or before.last()?.is_warning() == true),
  }
}

fn run_on(edit block: Block, line: Line) {
  if not block.text.is_empty() { block.text.add(" ") }
  block.text.add(line.text)
}

pub fn group(passage: [Line]) -> List<Block> {
  proved require are_in_order(passage)

  claim if succeeds {
    every block in result { block.is_sound() }
  }

  // No word is lost, added or moved, and no lock is lost or made up.
  claim if succeeds { typing.are_read_from(result, passage) }

  claim if succeeds {
    every line in passage {
      if line.is_below_note { typing.may_follow_note(line.text) }
    }
  }

  // A heading never becomes part of the section above it, even if there's a lock before it.
  claim if succeeds {
    every line in passage {
      if typing.looks_like_heading(line.text) {
        any block in result {
          block.line == line.number and block.kind is :title | :heading
        }
      }
    }
  }

  // Each block begins on a line of its own.
  claim if succeeds {
    every at, block in result {
      (any line in passage { line.number == block.line })
        and every earlier in 0..at { result[earlier].line < block.line }
    }
  }

  // What a locked warning's colon leads on to is locked too, so no amendment can remove it.
  claim if succeeds {
    every at, block in result {
      if block.leads_on() { at + 1 < result.size and result[at + 1].is_locked }
    }
  }

  // Nor can one remove the step or the prose whose colon leads on to locked text.
  claim if succeeds {
    every at in 1..result.size {
      if result[at].is_locked { not result[at - 1].is_unlocked_lead_in() }
    }
  }

  claim if succeeds {
    every block in result { not block.feigns_lock() }
  }

  var blocks = List<Block>(), context = Context {}
  spec var firsts = List<Int>()  // where in the passage each block begins
  for done, line in passage {
    invariant firsts.size == blocks.size
    invariant every at, block in blocks {
      typing.is_read_from(block, passage, firsts[at], firsts.get(at + 1) else done)
    }

    invariant every earlier in passage[..done] {
      earlier.text.is_empty() or (blocks.size > 0 and blocks[0].line <= earlier.number)
    }

    // The last block may still grow, so it's checked only when the next begins, or at the end.
    invariant every at in 1..blocks.size {
      if blocks[at - 1].leads_on() { blocks[at].is_locked }
    }

    if line.text.is_empty() {
      context = Context { section: context.section }
      continue
    }

    block = read_block(line, context.section)
    placing = context.placing(blocks, line, block)
    slips.refuse_line(blocks, context, line, block, placing)
    if not placing.joins {
      context = context.after(blocks, line, block)
      blocks.push(block)
      spec firsts = firsts + [done]
    }

    edit last = blocks[blocks.size - 1]
    if placing.joins { run_on(edit last, line) }

    // A step's first word may be on the line below its number, so this waits until they're joined.
    slips.refuse_false_lock(last)
  }

  slips.refuse_unfinished(blocks)
  blocks
}
