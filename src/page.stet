// Lays a handbook out as plain text, with each paragraph's source in the right margin.
import printf
import unicode
import unicode/wrapping
import ./crew_copy { CrewCopy }
import ./handbook { Layer }
import ./site { Site }

// With the margin, these fit a page of 80 columns.
const label_columns = 6
const text_columns = 57

fn add_paragraph(edit page: Text, label: Str, text: Str, margin: Str) {
  rows = wrapping.at_spaces(text, F64(text_columns), word => F64(unicode.display_width(word)))
  for at, row in rows {
    if at == 0 {
      page.add("{label.pad_end(label_columns)} {unicode.pad_end(row, text_columns)}  {margin}\n")
    } else {
      page.add("{" ".repeat(label_columns)} {row}\n")
    }
  }
}

// Says whose handbook this is, and which file each word in the margin stands for.
fn legend(site: Site) -> Text {
  var lines = ""
  for layer in reverse Layer.all {
    if site.file(layer) is some(file) {
      lines.add("{"{layer.name}:".pad_end(9)} {printf.replace_control_chars(file)}\n")
    }
  }

  lines
}

pub fn lay_out(site: Site, handbook: CrewCopy) -> Text {
  paragraphs = handbook.entries
  var page = legend(site)
  for at, paragraph in paragraphs {
    words = if paragraph.is_locked { "SAFETY: {paragraph.text}" } else { paragraph.text }
    (label, text) = match paragraph.kind {
      :title => ("", unicode.upper(words))
      :heading => ("{paragraph.number.section}", unicode.upper(words))
      :step => (paragraph.number.label(), words)
      :prose => ("", words)
    }

    // Steps that follow one another are set close, as a list.
    if not (at > 0 and paragraph.kind == :step and paragraphs[at - 1].kind == :step) {
      page.add("\n")
    }

    add_paragraph(edit page, label, text, "{paragraph.source.layer.name}:{paragraph.source.line}")
  }

  page
}
