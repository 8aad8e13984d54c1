// Numbers the sections and steps of a finished handbook.
import ./handbook { Paragraph, Source, are_distinct }

// Section 0 is what comes before the first heading.
pub data Number { section: Int, step: Int }

pub spec fn Number.pair(self) -> (Int, Int) { (@section, @step) }

pub spec fn printed(number: (Int, Int)) -> [u8] {
  signed_decimal(number.0) + "." + signed_decimal(number.1)
}

pub fn Number.label(self) -> Text {
  claim result == printed(@pair())

  "{@section}.{@step}"
}

spec fn is_before(a: Number, b: Number) -> Bool {
  a.section < b.section or (a.section == b.section and a.step < b.step)
}

// Sections are counted from the top, and steps from the last heading.
pub spec fn number_at(paragraphs: [Paragraph], at: Int) -> (Int, Int) {
  require 0 <= at < paragraphs.size

  so_far = paragraphs[..at + 1]
  (so_far.count(paragraph => paragraph.kind == :heading), steps_since_heading(so_far))
}

spec fn steps_since_heading(paragraphs: [Paragraph]) -> Int {
  last = paragraphs.last() else return 0
  if last.kind == :heading { return 0 }
  steps_since_heading(paragraphs[..paragraphs.size - 1]) + Int(last.kind == :step)
}

// Returns a number for each paragraph. Only those of headings and steps are printed.
pub fn numbers(paragraphs: [Paragraph]) -> List<Number> {
  claim result.size == paragraphs.size
  claim every at, number in result { number.pair() == number_at(paragraphs, at) }

  // Steps are numbered in rising order, so no two have the same number.
  claim every later in 0..paragraphs.size {
    every earlier in 0..later {
      if paragraphs[later].kind == :step { is_before(result[earlier], result[later]) }
    }
  }

  var all = List<Number>(), section = 0, step = 0
  for at, paragraph in paragraphs {
    invariant section == paragraphs[..at].count(earlier => earlier.kind == :heading)
    invariant step == steps_since_heading(paragraphs[..at])
    invariant every number in all {
      is_before(number, Number { section, step }) or number == Number { section, step }
    }

    match paragraph.kind {
      :heading => {
        section += 1
        step = 0
      }
      :step => step += 1
      :title | :prose => {}
    }

    all.push(Number { section, step })
  }

  all
}

// Returns the number that a reference to each step has to show.
pub fn by_source(paragraphs: [Paragraph], numbered: [Number]) -> Map<Source, Number> {
  require numbered.size == paragraphs.size
  proved require are_distinct(paragraphs)
  claim every at, paragraph in paragraphs {
    if paragraph.kind == :step { result.get(paragraph.source) == numbered[at] }
  }

  claim every source, number in result {
    any at in 0..paragraphs.size {
      paragraphs[at].kind == :step and paragraphs[at].source == source and numbered[at] == number
    }
  }

  var steps = Map<Source, Number>()
  for at, paragraph in paragraphs {
    if paragraph.kind == :step { steps[paragraph.source] = numbered[at] }
  }

  steps
}

// Different numbers are never printed alike.
pub proof fn labels_differ(a: (Int, Int), b: (Int, Int)) {
  claim if printed(a) == printed(b) { a == b }
}

pub proof fn numbers_rise(paragraphs: [Paragraph], earlier: Int, later: Int) {
  require 0 <= earlier < later < paragraphs.size
  claim number_at(paragraphs, earlier) <= number_at(paragraphs, later)
  claim if paragraphs[later].kind == :step {
    number_at(paragraphs, earlier) < number_at(paragraphs, later)
  }

  if earlier < later - 1 { numbers_rise(paragraphs, earlier, later - 1) }
}
