// Finds the place that an amendment is aimed at. A place is a paragraph or a heading.
import ./handbook { Paragraph }
import ./wording { Wording }

pub type Target =
  | section(heading: Wording)           // the section with exactly this heading
  | phrase(Wording, heading: Wording?)  // a paragraph with these words, perhaps under this heading

// Returns the position of the heading of the section that the paragraph at `at` is in.
fn heading_above(paragraphs: [Paragraph], at: Size) -> Size? {
  require at < paragraphs.size

  paragraphs[..at].find_last_where(paragraph => paragraph.kind == :heading)
}

// The paragraph at `at` is in a section that has this heading.
spec fn is_under(heading: Wording, paragraphs: [Paragraph], at: Int) -> Bool {
  require 0 <= at < paragraphs.size

  any above in 0..at {
    paragraphs[above].kind == :heading
      and paragraphs[above].wording == heading
      and every between in above + 1..at { paragraphs[between].kind != :heading }
  }
}

// What it means for a target to match. How words are compared is only tested.
pub spec fn Target.is_at(self, paragraphs: [Paragraph], at: Int) -> Bool {
  paragraph = paragraphs.get(at) else return false
  match self {
    :section(heading) => paragraph.kind == :heading and paragraph.wording == heading
    :phrase(phrase, section) => paragraph.kind is :prose | :step
      and paragraph.wording.includes(phrase)
      and if section is some(heading) { is_under(heading, paragraphs, at) }
  }
}

pub fn Target.matches(self, paragraphs: [Paragraph], at: Size) -> Bool {
  require at < paragraphs.size
  claim result == @is_at(paragraphs, at)

  paragraph = paragraphs[at]
  match self {
    :section(heading) => paragraph.kind == :heading and paragraph.wording == heading
    :phrase(phrase, section) => {
      if paragraph.kind is :title | :heading { return false }
      if not paragraph.wording.includes(phrase) { return false }
      heading = section else return true
      heading_above(paragraphs, at) is some(above) and paragraphs[above].wording == heading
    }
  }
}

// Returns the position of every place that matches, in order.
pub fn Target.places(self, paragraphs: [Paragraph]) -> List<Size> {
  claim every at in result { at < paragraphs.size and @is_at(paragraphs, at) }
  claim every at in 0..paragraphs.size {
    if @is_at(paragraphs, at) { result.has(at) }
  }

  claim every i in 1..result.size { result[i - 1] < result[i] }
  claim result == range_list(0, paragraphs.size).filter(at => @is_at(paragraphs, at))

  var found = List<Size>()
  for at in 0..paragraphs.size {
    if @matches(paragraphs, at) { found.push(at) }
  }

  found
}

fn unquoted(text: Str) -> Wording? {
  words = try (try text.strip_prefix(`"`)).strip_suffix(`"`)
  if words.is_blank() { none } else { Wording(words) }
}

// Reads `section "Heading"`, `"phrase"` or `"phrase" in section "Heading"`. Only the outer
// quotation marks count, so a phrase may have some of its own.
pub fn parse(written: Str) -> Target? {
  text = wording.straightened(written).lower_ascii()
  if text.strip_prefix("section ") is some(heading) { return :section(try unquoted(heading)) }
  if text.cut_last_text(`" in section "`) is (phrase, some(heading)) {
    return :phrase(try unquoted("{phrase}\""), try unquoted("\"{heading}"))
  }

  :phrase(try unquoted(text), none)
}

// Reads `"phrase" to "phrase"`. A closing `in section "Heading"` applies to both.
pub fn parse_ends(written: Str) -> (Target, Target)? {
  text = wording.straightened(written).lower_ascii()
  (first, some(rest)) = text.cut_text(`" to "`) else return none
  some(:phrase(last, heading)) = parse("\"{rest}") else return none
  (:phrase(try unquoted("{first}\""), heading), :phrase(last, heading))
}
