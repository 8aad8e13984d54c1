// A handbook is a flat list of paragraphs. A section is a heading and all that follows it, up to
// the next heading.
import ./wording { Wording }

// The three files that make up a crew's handbook, in the order that they're applied.
pub type Layer = master | region | building

// Where a paragraph was written. No two begin on the same line of a file, so this is also the
// paragraph's identity, which no amendment or renumbering changes.
pub data Source { layer: Layer, line: Int }

pub type Kind = title | heading | prose | step

pub data Paragraph { source: Source, kind: Kind, is_locked: Bool, text: Text, wording: Wording }
