// A finished handbook, in which every step has its new number and every reference shows it.
import unicode
import ./edition { Edition, Unapplied }
import ./handbook { Kind, Paragraph, Quotation, Source }
import ./spelling
import ./warnings
import ./numbering { Number, number_at }

pub data Entry { source: Source, kind: Kind, is_locked: Bool, number: Number, text: Text }

pub type Fault =
  | removed(step: Source, by: Source)
  | unmatched(quotation: Text, steps: List<Source>)  // it matches no step, or several

// A reference that can't be given a number. `source` is the paragraph that it's in.
pub data Broken { source: Source, fault: Fault }

pub data CrewCopy { entries: List<Entry>, unapplied: List<Unapplied>, broken: List<Broken> }

// Enough of a removed step for the crew to tell which it was.
const reminder_columns = 40

pub fn reminder(removed: Paragraph) -> Text {
  unicode.truncate(removed.opening().trim(), reminder_columns)
}

type Speller { edition: read Edition, numbers: Map<Source, Number>, broken: List<Broken> = [] }
  claim every step: Source {
    @number(step).map(number => number.pair()) == spelling.number_of(@edition, step)
  }

fn Speller.number(self, step: Source) -> Number? { @numbers.get(@edition.latest(step)) }

spec fn Speller.has_listed(self, within: Source) -> Bool {
  any entry in @broken { entry.source == within }
}

spec fn Speller.follows(self, earlier: Speller) -> Bool {
  identical(@edition, earlier.edition) and earlier.broken.is_prefix_of(@broken)
}

fn Speller.step(edit self, within: Source, step: Source) -> Text {
  claim result == spelling.step(@edition, step) and @follows(old self)
  claim if spelling.is_gone(@edition, step) { @has_listed(within) }

  if @number(step) is some(number) { return number.label() }
  last = @edition.latest(step)
  removal = @edition.removals.get(last) else panic("only an amendment removes a step")
  @broken.push(Broken { source: within, fault: :removed(last, removal.by) })
  "[REMOVED: {reminder(removal.paragraph)}]"
}

fn Speller.are_consecutive(self, steps: [Source]) -> Bool {
  require steps.size > 0
  claim result == spelling.is_unbroken(@edition, steps)

  first = @number(steps[0]) else return false
  for offset, step in steps {
    if @number(step) != Number { ..first, step: first.step + offset } { return false }
  }

  true
}

// A range that has gained or lost a step becomes a list, so that it names just the steps that its
// author named.
fn Speller.steps(edit self, within: Source, steps: [Source]) -> Text {
  require steps.size > 0
  claim result == spelling.steps(@edition, steps) and @follows(old self)
  claim if (any step in steps { spelling.is_gone(@edition, step) }) { @has_listed(within) }

  labels = steps.map(step => @step(within, step))
  last = labels[labels.size - 1]
  if labels.size == 1 { return last }
  if @are_consecutive(steps) { return "{labels[0]} to {last}" }
  "{labels[..labels.size - 1].join(", ")} and {last}"
}

fn Speller.quoted(edit self, within: Source, at: Size, quotation: Quotation) -> Text {
  claim result == spelling.quoted(@edition, within, at, quotation) and @follows(old self)
  claim if spelling.is_broken(@edition, within, at, :quoted(quotation)) { @has_listed(within) }

  steps = @edition.matches.get((within, at)) else panic("every quotation has been looked up")
  if steps is [step] { return @step(within, step) }
  @broken.push(Broken { source: within, fault: :unmatched(quotation.written, steps) })
  "[{if steps.is_empty() { "NOT FOUND" } else { "UNCLEAR" }}: {quotation.written}]"
}

fn Speller.text(edit self, paragraph: Paragraph) -> Text {
  claim result == spelling.text(@edition, paragraph.source, paragraph.pieces) and @follows(old self)
  claim if spelling.has_broken(@edition, paragraph) { @has_listed(paragraph.source) }

  var text = ""
  for at, piece in paragraph.pieces {
    match piece {
      :words(words) | :noun(words) | :joint(words) => text.add(words)
      :steps(steps) => text.add(@steps(paragraph.source, steps))
      :quoted(quotation) => text.add(@quoted(paragraph.source, at, quotation))
    }
  }

  text
}

pub fn CrewCopy.new(edition: Edition) -> CrewCopy {
  claim result.entries.size == edition.paragraphs.size
  claim every at, entry in result.entries {
    entry.source == edition.paragraphs[at].source
      and entry.is_locked == edition.paragraphs[at].is_locked
  }

  // Each paragraph has its own number, its own words and the right number for each reference.
  claim every at, paragraph in edition.paragraphs {
    result.entries[at].kind == paragraph.kind
      and result.entries[at].number.pair() == number_at(edition.paragraphs, at)
      and result.entries[at].text == spelling.text(edition, paragraph.source, paragraph.pieces)
  }

  claim every paragraph in edition.paragraphs {
    if spelling.has_broken(edition, paragraph) {
      any entry in result.broken { entry.source == paragraph.source }
    }
  }

  // A locked warning that ends with a colon has locked text after it, before the next heading.
  claim every at, paragraph in edition.paragraphs {
    if warnings.leads_on(paragraph) {
      any next in at + 1..result.entries.size {
        result.entries[next].is_locked
          and every between in at + 1..=next { result.entries[between].kind != :heading }
      }
    }
  }

  claim result.unapplied == edition.unapplied

  numbers = numbering.numbers(edition.paragraphs)
  var speller = Speller { edition, numbers: numbering.by_source(edition.paragraphs, numbers) }
  var entries = List<Entry>()
  for at, paragraph in edition.paragraphs {
    entries.push(Entry {
      source: paragraph.source,
      kind: paragraph.kind,
      is_locked: paragraph.is_locked,
      number: numbers[at],
      text: speller.text(paragraph),
    })
  }

  CrewCopy { entries, unapplied: edition.unapplied, broken: speller.broken }
}
