// What a paragraph has to say in a crew's handbook. This is the spec that crew_copy is proved to
// meet, and none of it runs.
import ./crew_copy { reminder }
import ./edition { Edition }
import ./handbook { Paragraph, Piece, Quotation, Source }
import ./numbering { number_at, printed }

// The number that's printed beside the step, if it's still in the handbook, in whatever words.
pub spec fn number_of(edition: Edition, step: Source) -> (Int, Int)? {
  latest = edition.latest(step)
  at = try edition.paragraphs.find_where(found => found.kind == :step and found.source == latest)
  number_at(edition.paragraphs, at)
}

pub spec fn is_gone(edition: Edition, step: Source) -> Bool { number_of(edition, step) is none }

pub spec fn step(edition: Edition, source: Source) -> [u8] {
  opaque

  if number_of(edition, source) is some(number) { return printed(number) }
  words: [u8] = if edition.removals.get(edition.latest(source)) is some(removal) {
    reminder(removal.paragraph)
  } else {
    ""
  }

  "[REMOVED: " + words + "]"
}

// These steps are all in one section, each with the number after the last one's.
pub spec fn is_unbroken(edition: Edition, sources: [Source]) -> Bool {
  start = sources.first() else return false
  (section, first) = number_of(edition, start) else return false
  every offset, source in sources { number_of(edition, source) == (section, first + offset) }
}

pub spec fn steps(edition: Edition, sources: [Source]) -> [u8] {
  if sources.size == 0 { return [] }
  last = step(edition, sources[sources.size - 1])
  if sources.size == 1 { return last }
  if is_unbroken(edition, sources) { return step(edition, sources[0]) + " to " + last }
  sources[..sources.size - 1].map(source => step(edition, source)).join(", ") + " and " + last
}

spec fn matches(edition: Edition, within: Source, at: Int) -> [Source] {
  position = Size.of(at) else return []
  edition.matches.get((within, position)) else []
}

pub spec fn quoted(edition: Edition, within: Source, at: Int, quotation: Quotation) -> [u8] {
  match matches(edition, within, at) {
    [] => "[NOT FOUND: " + quotation.written + "]"
    [only] => step(edition, only)
    else => "[UNCLEAR: " + quotation.written + "]"
  }
}

pub spec fn text(edition: Edition, within: Source, pieces: [Piece]) -> [u8] {
  last = pieces.last() else return []
  at = pieces.size - 1
  text(edition, within, pieces[..at]) + match last {
    :words(words) | :noun(words) | :joint(words) => words.bytes
    :steps(sources) => steps(edition, sources)
    :quoted(quotation) => quoted(edition, within, at, quotation)
  }
}

pub spec fn is_broken(edition: Edition, within: Source, at: Int, piece: Piece) -> Bool {
  match piece {
    :words(_) | :noun(_) | :joint(_) => false
    :steps(sources) => any source in sources { is_gone(edition, source) }
    :quoted(_) => not (matches(edition, within, at) is [only] and not is_gone(edition, only))
  }
}

pub spec fn has_broken(edition: Edition, paragraph: Paragraph) -> Bool {
  any at, piece in paragraph.pieces { is_broken(edition, paragraph.source, at, piece) }
}

// A crew that looks up what's printed for a step finds that step, and never another.
pub proof fn finds_its_step(edition: Edition, named: Source, at: Int) {
  require 0 <= at < edition.paragraphs.size and edition.paragraphs[at].kind == :step
  claim (step(edition, named) == printed(number_at(edition.paragraphs, at)))
    == (edition.paragraphs[at].source == edition.latest(named))

  has_own_number(edition, named, at)
}

// A crew that does every step from a range's first to its last does just the steps that it named.
pub proof fn range_is_exact(edition: Edition, named: [Source], at: Int) {
  require 0 <= at < edition.paragraphs.size and edition.paragraphs[at].kind == :step
  require named.size > 0 and is_unbroken(edition, named)
  claim number_of(edition, named[0]) is some(first)
    and number_of(edition, named[named.size - 1]) is some(last)
    and (first <= number_at(edition.paragraphs, at) <= last)
      == any source in named { edition.paragraphs[at].source == edition.latest(source) }

  prove every source in named {
    (number_of(edition, source) == number_at(edition.paragraphs, at))
      == (edition.paragraphs[at].source == edition.latest(source))
  } by {
    has_own_number(edition, source, at)
  }

  if number_of(edition, named[0]) is some(first) {
    offset = number_at(edition.paragraphs, at).1 - first.1
    prove if 0 <= offset < named.size {
      number_of(edition, named[offset]) == (first.0, first.1 + offset)
    }
  }
}

proof fn has_own_number(edition: Edition, named: Source, at: Int) {
  require 0 <= at < edition.paragraphs.size and edition.paragraphs[at].kind == :step
  claim (number_of(edition, named) == number_at(edition.paragraphs, at))
    == (edition.paragraphs[at].source == edition.latest(named))

  latest = edition.latest(named)
  place = edition.paragraphs.find_where(found => found.kind == :step and found.source == latest)
  if place is some(other) and other != at {
    numbering.numbers_rise(edition.paragraphs, min(at, other), max(at, other))
  }
}
