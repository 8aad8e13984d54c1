// Lays a handbook out as plain text, with each paragraph's source in the right margin.
import unicode
import unicode/wrapping
import ./handbook { Paragraph }
import ./numbering

// With the margin, these fit a page of 80 columns.
const label_columns = 6
const text_columns = 57

fn add_paragraph(edit page: Text, label: Str, text: Str, margin: Str) {
  rows = wrapping.at_spaces(text, F64(text_columns), word => F64(unicode.display_width(word)))
  for at, row in rows {
    if at == 0 {
      page.add("{label.pad_end(label_columns)} {unicode.pad_end(row, text_columns)}  {margin}\n")
    } else {
      page.add("{" ".repeat(label_columns)} {row}\n")
    }
  }
}

pub fn lay_out(paragraphs: [Paragraph]) -> Text {
  numbers = numbering.numbers(paragraphs)
  var page = ""
  for at, paragraph in paragraphs {
    words = if paragraph.is_locked { "SAFETY: {paragraph.text}" } else { paragraph.text }
    (label, text) = match paragraph.kind {
      :title => ("", unicode.upper(words))
      :heading => ("{numbers[at].section}", unicode.upper(words))
      :step => (numbers[at].label(), words)
      :prose => ("", words)
    }

    // Steps that follow one another are set close, as a list.
    if at > 0 and not (paragraph.kind == :step and paragraphs[at - 1].kind == :step) {
      page.add("\n")
    }

    add_paragraph(edit page, label, text, "{paragraph.source.layer.name}:{paragraph.source.line}")
  }

  page
}
