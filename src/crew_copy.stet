// A finished handbook, in which every step has its new number and every reference shows it.
import unicode
import ./edition { Edition, Unapplied }
import ./handbook { Kind, Paragraph, Quotation, Source }
import ./numbering { Number }

pub data Entry { source: Source, kind: Kind, is_locked: Bool, number: Number, text: Text }

pub type Fault =
  | removed(step: Source, by: Source)
  | unmatched(quotation: Text, steps: List<Source>)  // it matches no step, or several

// A reference that can't be given a number. `source` is the paragraph that it's in.
pub data Broken { source: Source, fault: Fault }

pub data CrewCopy { entries: List<Entry>, unapplied: List<Unapplied>, broken: List<Broken> }

// Enough of a removed step for the crew to tell which it was.
const reminder_columns = 40

type Speller { edition: read Edition, numbers: Map<Source, Number>, broken: List<Broken> = [] }

fn Speller.step(edit self, within: Source, step: Source) -> Text {
  if @numbers.get(step) is some(number) { return number.label() }
  removal = @edition.removals.get(step) else panic("only an amendment removes a step")
  @broken.push(Broken { source: within, fault: :removed(step, removal.by) })
  "[REMOVED: {unicode.truncate(removal.paragraph.opening().trim(), reminder_columns)}]"
}

fn Speller.are_consecutive(self, steps: [Source]) -> Bool {
  first = @numbers.get(steps[0]) else return false
  for offset, step in steps {
    if @numbers.get(step) != Number { ..first, step: first.step + offset } { return false }
  }

  true
}

// A range that has gained or lost a step becomes a list, so that it names just the steps that its
// author named.
fn Speller.steps(edit self, within: Source, steps: [Source]) -> Text {
  require steps.size > 0

  labels = steps.map(step => @step(within, step))
  last = labels[labels.size - 1]
  if labels.size == 1 { return last }
  if @are_consecutive(steps) { return "{labels[0]} to {last}" }
  "{labels[..labels.size - 1].join(", ")} and {last}"
}

fn Speller.quoted(edit self, within: Source, at: Size, quotation: Quotation) -> Text {
  steps = @edition.matches.get((within, at)) else panic("every quotation has been looked up")
  if steps is [step] { return @step(within, step) }
  @broken.push(Broken { source: within, fault: :unmatched(quotation.written, steps) })
  "[{if steps.is_empty() { "NOT FOUND" } else { "UNCLEAR" }}: {quotation.written}]"
}

fn Speller.text(edit self, paragraph: Paragraph) -> Text {
  var text = ""
  for at, piece in paragraph.pieces {
    match piece {
      :words(words) => text.add(words)
      :steps(steps) => text.add(@steps(paragraph.source, steps))
      :quoted(quotation) => text.add(@quoted(paragraph.source, at, quotation))
    }
  }

  text
}

pub fn CrewCopy.new(edition: Edition) -> CrewCopy {
  claim result.entries.size == edition.paragraphs.size
  claim every at, entry in result.entries {
    entry.source == edition.paragraphs[at].source
      and entry.is_locked == edition.paragraphs[at].is_locked
  }

  claim result.unapplied == edition.unapplied

  numbers = numbering.numbers(edition.paragraphs)
  var speller = Speller { edition, numbers: numbering.by_source(edition.paragraphs, numbers) }
  var entries = List<Entry>()
  for at, paragraph in edition.paragraphs {
    entries.push(Entry {
      source: paragraph.source,
      kind: paragraph.kind,
      is_locked: paragraph.is_locked,
      number: numbers[at],
      text: speller.text(paragraph),
    })
  }

  CrewCopy { entries, unapplied: edition.unapplied, broken: speller.broken }
}
