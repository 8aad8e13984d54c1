// Numbers the sections and steps of a finished handbook.
import ./handbook { Paragraph, Source }

// Section 0 is what comes before the first heading.
pub data Number { section: Int, step: Int }

pub fn Number.label(self) -> Text { "{@section}.{@step}" }

// Returns a number for each paragraph. Only those of headings and steps are printed.
pub fn numbers(paragraphs: [Paragraph]) -> List<Number> {
  var all = List<Number>(), section = 0, step = 0
  for paragraph in paragraphs {
    match paragraph.kind {
      :heading => {
        section += 1
        step = 0
      }
      :step => step += 1
      :title | :prose => {}
    }

    all.push(Number { section, step })
  }

  all
}

// Returns the number that a reference to each step has to show.
pub fn by_source(paragraphs: [Paragraph], numbered: [Number]) -> Map<Source, Number> {
  require numbered.size == paragraphs.size

  var steps = Map<Source, Number>()
  for at, paragraph in paragraphs {
    if paragraph.kind == :step { steps[paragraph.source] = numbered[at] }
  }

  steps
}
