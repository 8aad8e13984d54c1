// Reads the master handbook.
import ./blocks { Mistake }
import ./handbook { Paragraph, Source }
import ./wording { Wording }

pub fn read(file: Str) -> List<Paragraph> {
  var paragraphs = List<Paragraph>()
  for at, block in blocks.read(file) {
    if block.kind == :title and at > 0 {
      fail Mistake { line: block.line, message: `the title comes first. Begin a section with "##"` }
    }

    source = Source { layer: :master, line: block.line }
    paragraphs.push(Paragraph {
      source,
      kind: block.kind,
      is_locked: block.is_locked,
      text: block.text,
      wording: Wording(block.text),
    })
  }

  paragraphs
}

expect read("# Book\n# Halls") fails Mistake { line: 2, .. }
