// Reads the master handbook.
import ./grouping
import ./handbook { Paragraph, are_from }
import ./lines { Mistake, read_lines }
import ./references
import ./warnings

pub fn read(file: Str) -> List<Paragraph> {
  claim if succeeds {
    are_from(:master, result) and warnings.are_whole(result) and warnings.have_true_locks(result)
  }

  claim if succeeds {
    references.are_made_of(result, :master, grouping.group(read_lines(file)))
  }

  all = grouping.group(read_lines(file))
  for at, block in all {
    if block.kind == :title and at > 0 {
      fail Mistake { line: block.line, message: `the title comes first. Begin a section with "##"` }
    }
  }

  references.tie(:master, all)
}

expect read("# Book\n# Halls") fails Mistake { line: 2, .. }
