// Turns blocks into paragraphs, and ties each reference in them to the steps that it names. From
// here on, the numbers that the author wrote play no part.
import unicode
import ./blocks { Block }
import ./handbook { Layer, Paragraph, Piece, Quotation, Source, outline, reference_placeholder }
import ./labels
import ./lines { Mistake }
import ./target
import ./warnings { has_final_colon }
import ./wording { Wording }

const escapable = ascii_set("0123456789[]@#-*")

const unknown_brackets =
  `write [step 3], [locked] at a paragraph's start, or \[ for a plain bracket`

// The numbers that are written in the master, or in one amendment. A section is known by the line
// of its heading, and what's above the first heading by line 0.
type Index {
  layer: Layer,
  headings: Map<Int, Int> = Map(),           // from a section's number to its heading's line
  positions: Map<(Int, Int), Size> = Map(),  // from a section and a step's number into `steps`
  steps: List<Source> = [],
  passage: ProofOnly<List<Block>>,
}

// The line of the last heading among these blocks, or 0 if there's none.
spec fn section_of(above: [Block]) -> Int {
  last = above.last() else return 0
  if last.kind == :heading { last.line } else { section_of(above[..above.size - 1]) }
}

// The block at `at` is the step that's typed with this number, in the section that begins there.
spec fn is_typed_as(passage: [Block], at: Int, section: Int, number: Int) -> Bool {
  block = passage.get(at) else return false
  block.kind == :step and block.number == number and section_of(passage[..at]) == section
}

spec fn steps_of(layer: Layer, passage: [Block]) -> [Source] {
  passage.filter(block => block.kind == :step).map(block => Source { layer, line: block.line })
}

spec fn Index.describes(self, passage: [Block]) -> Bool {
  @steps == steps_of(@layer, passage)
    and (every number, line in @headings {
      any block in passage {
        block.kind == :heading and block.number == number and block.line == line
      }
    })
    and (every key, position in @positions {
      position < @steps.size and any at, block in passage {
        is_typed_as(passage, at, key.0, key.1) and @steps[position].line == block.line
      }
    })
}

fn Index.new(layer: Layer, passage: [Block]) -> Index {
  proved require every block in passage { block.is_sound() }
  claim if succeeds {
    result.layer == layer and result.passage == passage and result.describes(passage)
  }

  var index = Index { layer, passage: proof_only(passage) }, section = 0
  for at, block in passage {
    invariant index.layer == layer
      and index.passage == passage
      and section == section_of(passage[..at])

    if block.kind == :heading { section = block.line }
    if block.number is some(number) {
      is_taken = if block.kind == :heading {
        index.headings.put(number, section) is not none
      } else {
        index.positions.put((section, number), index.steps.size) is not none
      }

      if is_taken {
        fail Mistake { line: block.line, message: "another {block.kind.name} is numbered {number}" }
      }
    }

    if block.kind == :step { index.steps.push(Source { layer, line: block.line }) }
  }

  index
}

// In the section that begins at line `section`, `written` names the step at `at`.
spec fn names(passage: [Block], section: Int, written: Str, at: Int) -> Bool {
  (first, second) = written.cut('.')
  number = first.parse_digits(10) else return false
  after_stop = second else return is_typed_as(passage, at, section, number)
  step = after_stop.parse_digits(10) else return false
  any heading in passage {
    heading.kind == :heading
      and heading.number == number
      and is_typed_as(passage, at, heading.line, step)
  }
}

// Finds "3", which is in `section`, or "2.3".
fn Index.find(self, section: Int, written: Str) -> Size? {
  proved require @describes(@passage)
  claim if result is some(position) {
    position < @steps.size and any at, block in @passage {
      names(@passage, section, written, at) and @steps[position].line == block.line
    }
  }

  (first, second) = written.cut('.')
  number = try first.parse_digits(10)
  step = second else return @positions.get((section, number))
  @positions.get((try @headings.get(number), try step.parse_digits(10)))
}

// Splits one block's text into words and references.
type Splitter {
  index: read Index,
  section: Int,
  line: Int,
  is_heading: Bool,  // or a title
  pieces: List<Piece> = [],
  words: Text = "",  // what has been read since the last reference
}
  claim @index.describes(@index.passage)
  claim any at, block in @index.passage {
    block.line == @line and @section == section_of(@index.passage[..at + 1])
  }

fn Splitter.mistake(self, message: Str) -> Mistake { Mistake { line: @line, message } }

fn Splitter.end_words(edit self) {
  if not @words.is_empty() { @pieces.push(:words(replace(edit @words, ""))) }
}

fn Splitter.position(self, written: Str) -> Size {
  if @index.find(@section, written) is some(position) { return position }
  fail @mistake(
    if @index.layer == :master {
      "no step is numbered {written}. Name any other as [step \"its words\"]"
    } else {
      "no step of this amendment is numbered {written}. Name any other as [step \"its words\"]"
    }
  )
}

// The 3 in "1.1 and 3" might mean 1.3, or step 3 of the reference's own section.
fn Splitter.refuse_short_after_full(self, tokens: [Str]) {
  at = tokens.find_where(token => token.has('.')) else return
  short = tokens[at..].first_where(token => token.parse_digits(10) is not none) else return

  // A full number that names no step, as in an amendment, is the earlier mistake.
  _ = @position(tokens[at])
  fail @mistake("write {short} in full, with its section's number, since it follows {tokens[at]}")
}

spec fn is_joint(token: Str) -> Bool { token is "," | "and" | "or" }

// The steps that each number or range names. A range has all that was typed between its ends.
spec fn Index.ranges(self, section: Int, tokens: [Str]) -> [[Source]] {
  require @describes(@passage)

  token = tokens.first() else return []
  if is_joint(token) { return @ranges(section, tokens[1..]) }
  size = if tokens.size > 2 and tokens[1] == "to" { 3 } else { 1 }
  first = @find(section, token) else return []
  last = @find(section, tokens[size - 1]) else return []
  if last < first { return [] }
  [@steps[first..=last]] + @ranges(section, tokens[size..])
}

spec fn ranges_in(pieces: [Piece]) -> [[Source]] {
  pieces.flat_map(piece => if piece is :steps(steps) { [steps] } else { [] })
}

// Reads "2", "2 to 4" or "1 , 2 to 4 and 3.1", a word at a time.
fn Splitter.add_numbers(edit self, tokens: [Str], written: Str) {
  claim if succeeds {
    outline(@pieces) == outline(old @pieces) and @words == old @words
  }

  claim if succeeds {
    ranges_in(@pieces) == ranges_in(old @pieces) + @index.ranges(@section, tokens)
  }

  // A reader might take a short number to be in the same section as a full one before it.
  claim if succeeds {
    every later, token in tokens {
      token.has('.')
        or is_joint(token)
        or token == "to"
        or every earlier in tokens[..later] { not earlier.has('.') }
    }
  }

  @refuse_short_after_full(tokens)
  var at = 0, joint = ""
  while at < tokens.size {
    invariant outline(@pieces) == outline(old @pieces) and @words == old @words
    invariant identical(@index, old @index) and @section == old @section and 0 <= at <= tokens.size
    invariant ranges_in(@pieces) + @index.ranges(@section, tokens[at..])
      == ranges_in(old @pieces) + @index.ranges(@section, tokens)
    invariant every token in tokens[..at] {
      token.has('.') or is_joint(token) or token == "to" or token.parse_digits(10) is not none
    }

    if tokens[at] is "," | "and" | "or" and at > 0 and at + 1 < tokens.size {
      if tokens[at] != "," and joint.is_empty() { joint.add(" ") }
      joint.add("{tokens[at]} ")
      at += 1
      continue
    }

    first = @position(tokens[at])
    is_range = at + 2 < tokens.size and tokens[at + 1] == "to"
    last = if is_range { @position(tokens[at + 2]) } else { first }
    if last < first {
      fail @mistake("steps {tokens[at]} to {tokens[at + 2]} run backwards")
    }

    if at > 0 {
      if joint.is_empty() { fail @mistake("put a comma between the steps in {written}") }
      @pieces.push(:joint(replace(edit joint, "")))
    }

    @pieces.push(:steps(copy @index.steps[first..=last]))
    at += if is_range { 3 } else { 1 }
  }
}

// Anything else in brackets is refused, so that a misspelled lock can't go unnoticed.
fn Splitter.add_reference(edit self, inside: Str) {
  claim if succeeds {
    outline(@pieces) == outline(old @pieces) + old @words + [reference_placeholder] and @words == ""
  }

  (noun, some(rest)) = inside.trim().cut(' ') else fail @mistake(unknown_brackets)
  if noun.lower_ascii() is not ("step" | "steps") { fail @mistake(unknown_brackets) }

  @end_words()
  @pieces.push(:noun("{noun} "))
  if target.parse(rest) is some(aim) and aim is :phrase(_, _) {
    @pieces.push(:quoted(Quotation { written: rest, target: aim }))
  } else {
    written = wording.straightened(rest).lower_ascii()
    spaced = written.replace("-", " to ").replace(" through ", " to ").replace(",", " , ")
    @add_numbers(spaced.words().list(), written)
  }
}

// Says whether a number after this text would be read as one more step of the reference before it.
fn joins_steps(between: Str) -> Bool {
  words = between.split_in(ascii_set(" ,&+/-"))
  not between.is_blank()
    and words.all(word => word is "" | "and" | "or" | "to" | "through" | "then")
}

// Returns the "step" in "see step", "see step #" or "see step no.", and all that's before it.
fn split_noun(text: Str) -> (Str, Str) {
  var before = text.trim_end_chars(ascii_set(" #"))
  if before.cut_last(' ')
      is (start, some("no" | "no." | "nos" | "nos." | "number" | "numbers" | "№")) {
    before = start
  }

  unicode.split_suffix_where(before, c => unicode.is_letter(c))
}

// Only the author knows whether "steps 2-3" names steps, or goes on "times a week". So a number
// that might need renumbering has to be in brackets, or else follow a backslash. `rest` is what
// follows the digit that has just been read.
fn Splitter.refuse_bare_number(self, rest: Str) {
  (earlier, since_digit) = unicode.split_suffix_where(@words, c => not c.is_digit())
  recent = wording.straightened(wording.visible(since_digit)).lower_ascii()
  (lead, noun) = split_noun(recent)

  // A heading such as "Step 1: Prepare" begins with its own name, but "Step 1.2" is a reference.
  is_opening = @pieces.is_empty() and earlier.is_empty() and lead.is_empty()
  is_in_full = rest[rest.skip(0, labels.digits)..].bytes is ['.', '0'..='9', ..]
  if @is_heading and is_opening and not is_in_full { return }

  extends_reference = not @pieces.is_empty() and earlier.is_empty() and joins_steps(recent)
  if noun is "step" | "steps" or extends_reference {
    fail @mistake(`write [step 3] or [steps 3 and 4] for a reference, or \3 for any other number`)
  }

  if noun is "section" | "sections" {
    fail @mistake(`name a section by its heading, or write \3 for another document's section`)
  }
}

// Typed text without its escaping backslashes, and with a placeholder for each reference.
pub spec fn unescaped(text: [u8]) -> [u8] {
  decreases text.size

  first = text.first() else return []
  if first == '[' {
    end = text[1..].find(']') else return [reference_placeholder]
    return [reference_placeholder] + unescaped(text[end + 2..])
  }

  if first == '\\' and text.get(1) is some('0'..='9' | '[' | ']' | '@' | '#' | '-' | '*') {
    return [text[1]] + unescaped(text[2..])
  }

  [first] + unescaped(text[1..])
}

proof fn colon_was_typed(text: [u8]) {
  claim if has_final_colon(unescaped(text)) { has_final_colon(text) }
}

proof fn label_was_typed(text: [u8]) {
  claim if unescaped(text).starts_with("SAFETY:") { text.starts_with("SAFETY:") }
}

proof fn plain_run_is_kept(run: [u8], rest: [u8]) {
  require not run.has('[') and not run.has('\\')
  claim unescaped(run + rest) == run + unescaped(rest)

  if run.size > 0 { plain_run_is_kept(run[1..], rest) }
}

fn Splitter.split(take self, text: Str) -> List<Piece> {
  require @pieces.is_empty() and @words.is_empty()
  claim if succeeds { outline(result) == unescaped(text) }

  var rest = text
  loop {
    invariant outline(@pieces) + @words + unescaped(rest) == unescaped(text)

    spec before = rest
    c = rest.next_char() else break
    spec run = before.bytes[..before.size - rest.size]
    prove before == run + rest
    prove run == "{c}"
    if c == '[' {
      (inside, after) = rest.cut(']')
      rest = after else fail @mistake(`this [ has no ]. If it's ordinary text, write \[`)
      @add_reference(inside)

      // "[step 1]0" would be printed as step 1.10.
      next_seen = unicode.split_prefix_where(rest, unicode.is_default_ignorable).1
      if next_seen.trim_prefix(`\`).get(0) is some('0'..='9') {
        fail @mistake("put a space between a reference and the number after it")
      }
    } else if c == '\\' and rest.get(0) is some(next) and escapable.has(next) {
      @words.add(rest[..1])
      rest = rest[1..]
    } else {
      if c.is_digit() { @refuse_bare_number(rest) }
      proof if c != '\\' { plain_run_is_kept(run, rest) }
      @words.push_char(c)
    }
  }

  @end_words()
  @pieces
}

// There's a paragraph for each block, with its line, its lock and its words. Those are also the
// words that a target is compared with.
pub spec fn are_made_of(paragraphs: [Paragraph], layer: Layer, passage: [Block]) -> Bool {
  paragraphs.size == passage.size and every at, block in passage {
    paragraphs[at].source == Source { layer, line: block.line }
      and paragraphs[at].is_locked == block.is_locked
      and paragraphs[at].is_warning == block.is_warning()
      and outline(paragraphs[at].pieces) == unescaped(block.text)
      and paragraphs[at].wording == Wording(block.text)
  }
}

// `passage` is the whole master, or the text of one amendment.
pub fn tie(layer: Layer, passage: [Block]) -> List<Paragraph> {
  proved require every block in passage { block.is_sound() and not block.feigns_lock() }
  proved require every at, block in passage {
    if block.leads_on() { at + 1 < passage.size and passage[at + 1].is_locked }
  }

  claim if succeeds {
    are_made_of(result, layer, passage)
      and warnings.are_whole(result)
      and warnings.have_true_locks(result)
  }

  claim if succeeds {
    every at, paragraph in result { paragraph.kind == passage[at].kind }
  }

  index = Index(layer, passage)
  var paragraphs = List<Paragraph>(), section = 0
  for done, block in passage {
    invariant section == section_of(passage[..done])

    if block.kind == :heading { section = block.line }
    is_heading = block.kind is :title | :heading
    pieces = Splitter { index, section, line: block.line, is_heading }.split(block.text)
    paragraphs.push(Paragraph {
      source: Source { layer, line: block.line },
      kind: block.kind,
      is_locked: block.is_locked,
      is_warning: block.is_warning(),
      pieces,
      wording: Wording(block.text),
    })
  }

  prove every at, paragraph in paragraphs {
    if warnings.leads_on(paragraph) {
      passage[at].leads_on() and warnings.reach_locked(paragraphs[at + 1..])
    }
  } by {
    colon_was_typed(passage[at].text)
  }

  prove every at, paragraph in paragraphs { not warnings.feigns_lock(paragraph) } by {
    label_was_typed(passage[at].text)
  }

  paragraphs
}
