// Turns blocks into paragraphs, and ties each reference in them to the steps that it names. From
// here on, the numbers that the author wrote play no part.
import unicode
import ./blocks { Block, Mistake }
import ./handbook { Layer, Paragraph, Piece, Quotation, Source }
import ./target
import ./wording { Wording }

const escapable = ascii_set("0123456789[]@#-*")

const unknown_brackets =
  `write [step 3], [locked] at a paragraph's start, or \[ for a plain bracket`

// The numbers that are written in the master, or in one amendment. A section is known by the line
// of its heading, and what's above the first heading by line 0.
type Index {
  layer: Layer,
  headings: Map<Int, Int> = Map(),           // from a section's number to its heading's line
  positions: Map<(Int, Int), Size> = Map(),  // from a section and a step's number into `steps`
  steps: List<Source> = [],
}

fn Index.new(layer: Layer, passage: [Block]) -> Index {
  var index = Index { layer }, section = 0
  for block in passage {
    if block.kind == :heading { section = block.line }
    if block.number is some(number) {
      is_taken = if block.kind == :heading {
        index.headings.put(number, section) is not none
      } else {
        index.positions.put((section, number), index.steps.size) is not none
      }

      if is_taken {
        fail Mistake { line: block.line, message: "another {block.kind.name} is numbered {number}" }
      }
    }

    if block.kind == :step { index.steps.push(Source { layer, line: block.line }) }
  }

  index
}

// Finds "3", which is in `section`, or "2.3".
fn Index.find(self, section: Int, written: Str) -> Size? {
  (first, second) = written.cut('.')
  number = try first.parse_digits(10)
  step = second else return @positions.get((section, number))
  @positions.get((try @headings.get(number), try step.parse_digits(10)))
}

// Splits one block's text into words and references.
type Splitter {
  index: read Index,
  section: Int,
  line: Int,
  pieces: List<Piece> = [],
  words: Text = "",  // what has been read since the last reference
}

fn Splitter.mistake(self, message: Str) -> Mistake { Mistake { line: @line, message } }

fn Splitter.end_words(edit self) {
  if not @words.is_empty() { @pieces.push(:words(replace(edit @words, ""))) }
}

fn Splitter.position(self, written: Str) -> Size {
  if @index.find(@section, written) is some(position) { return position }
  fail @mistake(
    if @index.layer == :master {
      "no step is numbered {written}. Name any other as [step \"its words\"]"
    } else {
      "no step of this amendment is numbered {written}. Name any other as [step \"its words\"]"
    }
  )
}

// Reads "2", "2 to 4" or "1, 2-4 and 3.1".
fn Splitter.add_numbers(edit self, written: Str) {
  spaced = written.replace("-", " to ").replace(" through ", " to ").replace(",", " , ")
  tokens = spaced.words().list()
  var at = 0
  while at < tokens.size {
    if tokens[at] is "," | "and" | "or" and at > 0 and at + 1 < tokens.size {
      if tokens[at] != "," and @words.is_empty() { @words.add(" ") }
      @words.add("{tokens[at]} ")
      at += 1
      continue
    }

    first = @position(tokens[at])
    is_range = at + 2 < tokens.size and tokens[at + 1] == "to"
    last = if is_range { @position(tokens[at + 2]) } else { first }
    if last < first {
      fail @mistake("steps {tokens[at]} to {tokens[at + 2]} run backwards")
    }

    if @words.is_empty() { fail @mistake("put a comma between the steps in {written}") }
    @end_words()
    @pieces.push(:steps(copy @index.steps[first..=last]))
    at += if is_range { 3 } else { 1 }
  }
}

// Anything else in brackets is refused, so that a misspelled lock can't go unnoticed.
fn Splitter.add_reference(edit self, inside: Str) {
  (noun, some(rest)) = inside.trim().cut(' ') else fail @mistake(unknown_brackets)
  if noun.lower_ascii() is not ("step" | "steps") { fail @mistake(unknown_brackets) }

  @words.add("{noun} ")
  if target.parse(rest) is some(aim) and aim is :phrase(_, _) {
    @end_words()
    @pieces.push(:quoted(Quotation { written: rest, target: aim }))
  } else {
    @add_numbers(wording.straightened(rest).lower_ascii())
  }
}

// Only the author knows whether "steps 2-3" names steps, or goes on "times a week". So a number
// that might need renumbering has to be in brackets, or else follow a backslash.
fn Splitter.refuse_bare_number(self) {
  before = @words.trim_end_chars(ascii_set(" #"))
  noun = unicode.split_suffix_where(before, c => unicode.is_letter(c)).1.lower_ascii()
  extends_reference = not @pieces.is_empty()
    and before.trim().lower_ascii() is "and" | "or" | "to" | "through" | "-" | "–"
  if noun is "step" | "steps" or extends_reference {
    fail @mistake(`write [step 3] or [steps 3 and 4] for a reference, or \3 for any other number`)
  }

  if noun is "section" | "sections" {
    fail @mistake(`name a section by its heading, or write \3 for another document's section`)
  }
}

fn Splitter.split(take self, text: Str) -> List<Piece> {
  var rest = text
  while rest.next_char() is some(c) {
    if c == '[' {
      (inside, after) = rest.cut(']')
      rest = after else fail @mistake(`this [ has no ]. If it's ordinary text, write \[`)
      @add_reference(inside)

      // "[step 1]0" would be printed as step 1.10.
      if rest.trim_prefix(`\`).get(0) is some('0'..='9') {
        fail @mistake("put a space between a reference and the number after it")
      }
    } else if c == '\\' and rest.get(0) is some(next) and escapable.has(next) {
      @words.add(rest[..1])
      rest = rest[1..]
    } else {
      if c.is_digit() { @refuse_bare_number() }
      @words.push_char(c)
    }
  }

  @end_words()
  @pieces
}

// `passage` is the whole master, or the text of one amendment.
pub fn tie(layer: Layer, passage: [Block]) -> List<Paragraph> {
  claim if succeeds {
    result.size == passage.size and every at, block in passage {
      result[at].source == Source { layer, line: block.line }
        and result[at].kind == block.kind
        and result[at].is_locked == block.is_locked
    }
  }

  index = Index(layer, passage)
  var paragraphs = List<Paragraph>(), section = 0
  for block in passage {
    if block.kind == :heading { section = block.line }
    pieces: List<Piece> = match block.kind {
      :title | :heading => [:words(block.text)]
      :prose | :step => Splitter { index, section, line: block.line }.split(block.text)
    }

    paragraphs.push(Paragraph {
      source: Source { layer, line: block.line },
      kind: block.kind,
      is_locked: block.is_locked,
      pieces,
      wording: Wording(block.text),
    })
  }

  paragraphs
}
