// Numbers the sections and steps of a finished handbook.
import ./handbook { Paragraph, Source }

// Section 0 is what comes before the first heading.
pub data Number { section: Int, step: Int }

pub fn Number.label(self) -> Text { "{@section}.{@step}" }

spec fn is_before(a: Number, b: Number) -> Bool {
  a.section < b.section or (a.section == b.section and a.step < b.step)
}

// Returns a number for each paragraph. Only those of headings and steps are printed.
pub fn numbers(paragraphs: [Paragraph]) -> List<Number> {
  claim result.size == paragraphs.size

  // Steps are numbered in rising order, so no two have the same number.
  claim every later in 0..paragraphs.size {
    every earlier in 0..later {
      if paragraphs[later].kind == :step { is_before(result[earlier], result[later]) }
    }
  }

  var all = List<Number>(), section = 0, step = 0
  for paragraph in paragraphs {
    invariant every number in all {
      is_before(number, Number { section, step }) or number == Number { section, step }
    }

    match paragraph.kind {
      :heading => {
        section += 1
        step = 0
      }
      :step => step += 1
      :title | :prose => {}
    }

    all.push(Number { section, step })
  }

  all
}

// Returns the number that a reference to each step has to show.
pub fn by_source(paragraphs: [Paragraph], numbered: [Number]) -> Map<Source, Number> {
  require numbered.size == paragraphs.size
  claim every paragraph in paragraphs {
    if paragraph.kind == :step { result.has(paragraph.source) }
  }

  claim every source, number in result {
    any at in 0..paragraphs.size {
      paragraphs[at].kind == :step and paragraphs[at].source == source and numbered[at] == number
    }
  }

  var steps = Map<Source, Number>()
  for at, paragraph in paragraphs {
    if paragraph.kind == :step { steps[paragraph.source] = numbered[at] }
  }

  steps
}
