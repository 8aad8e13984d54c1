// A handbook is a flat list of paragraphs. A section is a heading and all that follows it, up to
// the next heading.
import ./target { Target }
import ./wording { Wording }

// The three files that make up a crew's handbook, in the order that they're applied.
pub type Layer = master | region | building

// Where a paragraph was written. No two begin on the same line of a file, so this is also the
// paragraph's identity, which no amendment or renumbering changes.
pub data Source { layer: Layer, line: Int }

pub type Kind = title | heading | prose | step

pub data Quotation { written: Text, target: Target }

pub type Piece =
  | words(Text)
  | steps(List<Source>)  // a reference to one step, or to each step of a range
  | quoted(Quotation)    // a reference to a step by its words

pub data Paragraph {
  source: Source,
  kind: Kind,
  is_locked: Bool,
  pieces: List<Piece>,
  wording: Wording,
}

// Returns the words before the first reference.
pub fn Paragraph.opening(self) -> Str {
  if @pieces.first() is some(:words(text)) { text } else { "" }
}

// Every locked paragraph of `before` is in `after`, word for word and still locked.
pub spec fn keeps_locked(before: [Paragraph], after: [Paragraph]) -> Bool {
  every paragraph in before {
    if paragraph.is_locked { after.has(paragraph) }
  }
}

// No two of these paragraphs have the same file and line.
pub spec fn are_distinct(paragraphs: [Paragraph]) -> Bool {
  every later in 0..paragraphs.size {
    every earlier in 0..later { paragraphs[earlier].source != paragraphs[later].source }
  }
}

// These paragraphs are all from one file, and each is from a later line than those before it.
pub spec fn are_from(layer: Layer, paragraphs: [Paragraph]) -> Bool {
  every at, paragraph in paragraphs {
    paragraph.source.layer == layer
      and every earlier in 0..at { paragraphs[earlier].source.line < paragraph.source.line }
  }
}
