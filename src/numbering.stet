// Numbers the sections and steps of a finished handbook.
import ./handbook { Paragraph }

// Section 0 is what comes before the first heading.
pub data Number { section: Int, step: Int }

pub fn Number.label(self) -> Text { "{@section}.{@step}" }

// Returns a number for each paragraph. Only those of headings and steps are printed.
pub fn numbers(paragraphs: [Paragraph]) -> List<Number> {
  var all = List<Number>(), section = 0, step = 0
  for paragraph in paragraphs {
    match paragraph.kind {
      :heading => {
        section += 1
        step = 0
      }
      :step => step += 1
      :title | :prose => {}
    }

    all.push(Number { section, step })
  }

  all
}
