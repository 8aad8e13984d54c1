// A handbook is a flat list of paragraphs. A section is a heading and all that follows it, up to
// the next heading.
import ./target { Target }
import ./wording { Wording }

// The three files that make up a crew's handbook, in the order that they're applied.
pub type Layer = master | region | building

// Where a paragraph was written. No two begin on the same line of a file, so this is also the
// paragraph's identity, which no renumbering changes. A rewording has a source of its own, and the
// edition records which one it took over from.
pub data Source { layer: Layer, line: Int }

pub type Kind = title | heading | prose | step

pub data Quotation { written: Text, target: Target }

pub type Piece =
  | words(Text)          // words from outside brackets
  | noun(Text)           // the "step " or "steps " that begins a reference
  | joint(Text)          // a comma, "and" or "or" within a reference
  | steps(List<Source>)  // a reference to one step, or to each step of a range
  | quoted(Quotation)    // a reference to a step by its words

pub data Paragraph {
  source: Source,
  kind: Kind,
  is_locked: Bool,
  is_warning: Bool,  // It's locked and ends with a colon, so a list follows it.
  pieces: List<Piece>,
  wording: Wording,
}

// Returns the words before the first reference's number.
pub fn Paragraph.opening(self) -> Text {
  var opening = ""
  for piece in @pieces {
    if piece is :words(text) | :noun(text) { opening.add(text) } else { break }
  }

  opening
}

// No file has this byte, so claims use it to stand for a whole reference.
pub const reference_placeholder = u8(0)

// A paragraph's own words, with a placeholder for each reference.
pub spec fn outline(pieces: [Piece]) -> [u8] {
  pieces.flat_map(piece => match piece {
    :words(words) => words.bytes
    :noun(_) => [reference_placeholder]
    :joint(_) | :steps(_) | :quoted(_) => []
  })
}

// Every locked paragraph of `before` is in `after`, word for word and still locked.
pub spec fn keeps_locked(before: [Paragraph], after: [Paragraph]) -> Bool {
  every paragraph in before {
    if paragraph.is_locked { after.has(paragraph) }
  }
}

// No two of these paragraphs have the same file and line.
pub spec fn are_distinct(paragraphs: [Paragraph]) -> Bool {
  every later in 0..paragraphs.size {
    every earlier in 0..later { paragraphs[earlier].source != paragraphs[later].source }
  }
}

// These paragraphs are all from one file, and each is from a later line than those before it.
pub spec fn are_from(layer: Layer, paragraphs: [Paragraph]) -> Bool {
  every at, paragraph in paragraphs {
    paragraph.source.layer == layer
      and every earlier in 0..at { paragraphs[earlier].source.line < paragraph.source.line }
  }
}

pub proof fn some_are_distinct(all: [Paragraph], chosen: [Paragraph], added: [Paragraph]) {
  require are_distinct(all + added) and are_distinct(chosen)
  require every paragraph in chosen { has_source(all, paragraph.source) }
  claim are_distinct(chosen + added)
}

pub proof fn rearranged_are_distinct(before: [Paragraph], kept: [Paragraph], removed: [Paragraph]) {
  require are_distinct(before) and is_permutation(kept + removed, before)
  claim are_distinct(kept)
}

// The paragraph is one of these as it was written, though prose may have become a step.
pub spec fn is_among(paragraph: Paragraph, written: [Paragraph]) -> Bool {
  written.has(paragraph)
    or (paragraph.kind == :step and written.has(Paragraph { ..paragraph, kind: :prose }))
}

pub spec fn has_source(paragraphs: [Paragraph], source: Source) -> Bool {
  any paragraph in paragraphs { paragraph.source == source }
}
