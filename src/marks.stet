// Reads a region's or a building's file. Each amendment is a mark, and the text up to the next.
import unicode
import ./amendment { Action, Amendment, Side, new_texts }
import ./blocks { Block }
import ./grouping
import ./handbook { Layer, Source, are_from }
import ./lines { Line, Mistake, are_in_order, read_lines }
import ./references
import ./slips
import ./target { Target }
import ./wording

// What a mark asks for. This settles what text it takes, and what becomes of that text.
type Request =
  | add_steps(Side)
  | add_section(Side)
  | replace_section
  | reword
  | strike
  | strike_to(last: Target)

data Mark { target: Target, request: Request }

// The verbs that take one target.
table Verb   | words: Str {
  add_after  | "add after "
  add_before | "add before "
  add_step   | "add a step after "
  replace    | "replace "
  strike     | "strike "
}

const run_verb = "strike from "

// Only a section can be added before a section, so that's what is asked for even with no heading.
table request_for(verb: Verb, aims_at_section: Bool, has_heading: Bool) -> Request {
  :add_after              | true  | true => :add_section(:after)
  :add_after or :add_step | _     | _    => :add_steps(:after)
  :add_before             | true  | _    => :add_section(:before)
  :add_before             | false | _    => :add_steps(:before)
  :replace                | true  | _    => :replace_section
  :replace                | false | _    => :reword
  :strike                 | _     | _    => :strike
}

// A mark may end like a sentence.
fn without_ending(text: Str) -> Str { text.trim_suffix(":").trim_suffix(".") }

// Reads a mark without its @, such as `strike "water the plants"`. `has_heading` says whether the
// text below it begins with one.
fn parse_mark(text: Str, has_heading: Bool = false) -> Mark? {
  lower = text.lower_ascii()
  if lower.starts_with(run_verb) {
    (first, last) = try target.parse_ends(without_ending(text[run_verb.size..]))
    return Mark { target: first, request: :strike_to(last) }
  }

  verb = try Verb.all.first_where(each_verb => lower.starts_with(each_verb.words))
  aim = try target.parse(without_ending(text[verb.words.size..]))
  Mark { target: aim, request: request_for(verb, aim is :section(_), has_heading) }
}

fn has_lost_its_at(line: Line) -> Bool { parse_mark(wording.visible(line.text)) is not none }

fn is_quotation_mark(c: Char) -> Bool {
  unicode.category(c) is :initial_punctuation | :final_punctuation
    or c is '"' | '\'' | '„' | '\u{201a}' | '「' | '『' | '\u{ff02}' | '\u{ff07}'
}

// A mark is well formed without its `in section "Heading"`, so if that wrapped onto the next line,
// the mark would be aimed at every section.
fn is_rest_of_mark(line: Line) -> Bool {
  seen = unicode.words(wording.visible(line.text)).join(" ").lower_ascii()
  rest = seen.strip_prefix("in section") else return false
  rest.trim().first_chars(1).char_list() is [c] and is_quotation_mark(c)
}

// Returns where the heading ends, if these lines begin with one.
fn end_of_heading(lines: [Line]) -> Size? {
  claim if result is some(end) { end <= lines.size }

  first = try lines.find_where(line => not line.text.is_empty())
  if lines[first].text.starts_with("## ") { first + 1 } else { none }
}

// Says how to write a mark that couldn't be read.
fn advice_for(line: Line) -> Text {
  if line.text.lower_ascii().starts_with("@strike from") {
    `write @strike from "phrase" to "phrase"`
  } else {
    `write @replace section "Heading", @add after "phrase", @strike "phrase" or @note`
  }
}

// `lines` are those below the mark, up to the next.
fn read_mark(line: Line, lines: [Line]) -> Mark {
  parse_mark(line.text.trim_prefix("@"), has_heading: end_of_heading(lines) is not none)
    else fail Mistake { line: line.number, message: advice_for(line) }
}

// What's below a new heading is read by itself, so no step or reference can use a number that was
// typed in the heading.
fn group_text(request: Request, lines: [Line]) -> List<Block> {
  proved require are_in_order(lines)

  // Each line is read once, and only a heading's number is dropped.
  claim if succeeds {
    result
      == if request is :add_section(_) and end_of_heading(lines) is some(end) {
        grouping.group(lines[..end]).map(block => Block { ..block, number: none })
          + grouping.group(lines[end..])
      } else {
        grouping.group(lines)
      }
  }

  claim if succeeds {
    every at, block in result {
      block.is_sound()
        and not block.feigns_lock()
        and (if block.leads_on() { at + 1 < result.size and result[at + 1].is_locked })
    }
  }

  claim if succeeds {
    every at, block in result {
      (any line in lines { line.number == block.line })
        and every earlier in 0..at { result[earlier].line < block.line }
    }
  }

  if request is :add_section(_) and end_of_heading(lines) is some(end) {
    heading = grouping.group(lines[..end]).map(block => Block { ..block, number: none })
    return heading + grouping.group(lines[end..])
  }

  grouping.group(lines)
}

fn read_body(request: Request, lines: [Line]) -> List<Block> {
  proved require are_in_order(lines)

  if lines.first() is some(below) and not below.is_below_note and is_rest_of_mark(below) {
    fail Mistake {
      line: below.number,
      message: "this looks like more of the mark above. "
        + "Keep the mark on one line, or put a blank line above this",
    }
  }

  for line in lines {
    // Otherwise the mark would be printed as an instruction, and its amendment would be lost.
    if has_lost_its_at(line) {
      slips.refuse_run_on_note(line)
      fail Mistake { line: line.number, message: "this looks like a mark that has lost its @" }
    }
  }

  group_text(request, lines)
}

fn refuse_headings(text: [Block]) {
  if text.first_where(block => block.kind is :title | :heading) is some(heading) {
    fail Mistake {
      line: heading.line,
      message: "headings belong in the master, or first under @add after section or @add before section",
    }
  }
}

// Fails unless this is the kind of text that the mark on that line takes.
fn check_body(line: Int, request: Request, body: [Block]) {
  claim if succeeds {
    (request is :strike | :strike_to(_)) == body.is_empty()
      and (request is not :reword or body.size == 1)
  }

  claim if succeeds {
    every at, block in body {
      block.kind is :prose | :step
        or (block.kind == :heading and at == 0 and request is :add_section(_))
    }
  }

  match request {
    :add_steps(_) | :replace_section | :reword if body.is_empty() => fail Mistake {
      line,
      message: "the new text has to follow this mark",
    }
    :add_steps(_) | :replace_section => refuse_headings(body)
    :add_section(_) => {
      if body.first()?.kind != :heading {
        fail Mistake { line, message: `a new section's "## Heading" has to follow this mark` }
      }

      if not body.any(block => block.kind is :prose | :step) {
        fail Mistake { line, message: "the new section needs a paragraph below its heading" }
      }

      refuse_headings(body[1..])
    }
    :reword => {
      refuse_headings(body.first_items(2))  // One further down comes after the mistake below.
      if body.get(1) is some(extra) {
        fail Mistake {
          line: extra.line,
          message: "a paragraph is replaced by just one. Put any more under @add after",
        }
      }
    }
    :strike | :strike_to(_) => {
      refuse_headings(body)
      if body.first() is some(stray) {
        fail Mistake {
          line: stray.line,
          message: "@strike takes no text. Begin a remark with @note",
        }
      }
    }
  }
}

// The amendment has all the text below its mark, and no other.
spec fn has_text_below(amendment: Amendment, layer: Layer, mark: Line, lines: [Line]) -> Bool {
  opaque

  require are_in_order(lines)

  read_mark(mark, lines) returns parsed
    and group_text(parsed.request, lines) returns body
    and references.are_made_of(amendment.new_text(), layer, body)
}

fn read_amendment(layer: Layer, mark: Line, lines: [Line]) -> Amendment {
  proved require are_in_order(lines)
  claim if succeeds { result.is_whole() }
  claim if succeeds {
    result.source == Source { layer, line: mark.number } and result.mark == mark.text
  }

  claim if succeeds { has_text_below(result, layer, mark, lines) }

  claim if succeeds {
    are_from(layer, result.new_text()) and every paragraph in result.new_text() {
      any line in lines { line.number == paragraph.source.line }
    }
  }

  Mark { target: aim, request } = read_mark(mark, lines)
  body = read_body(request, lines)
  check_body(mark.number, request, body)
  action: Action = match request {
    :add_steps(side) =>
      :add(side, references.tie(layer, body.map(block => Block { ..block, kind: :step })))
    :add_section(side) => :add(side, references.tie(layer, body))
    :replace_section => :replace_section(references.tie(layer, body))
    :reword => :reword(references.tie(layer, body)[0])
    :strike => :strike
    :strike_to(last) => :strike_to(last)
  }

  Amendment { source: Source { layer, line: mark.number }, mark: mark.text, target: aim, action }
}

spec fn mark_positions(lines: [Line]) -> [Int] {
  range_list(0, lines.size).filter(at => lines[at].text.starts_with("@"))
}

pub fn read(layer: Layer, file: Str) -> List<Amendment> {
  claim if succeeds { are_from(layer, new_texts(result)) }
  claim if succeeds {
    every amendment in result { amendment.is_whole() }
  }

  // No text is lost for want of a mark above it.
  claim if succeeds and read_lines(file) returns all {
    every at, line in all {
      line.text.is_empty() or (mark_positions(all).first() is some(first) and first <= at)
    }
  }

  // Every mark becomes an amendment, in order, whose text is all the lines up to the next mark.
  claim if succeeds and read_lines(file) returns all {
    result.size == mark_positions(all).size and every index, start in mark_positions(all) {
      result[index].source == Source { layer, line: all[start].number }
        and has_text_below(
          result[index],
          layer,
          all[start],
          all[start + 1..mark_positions(all).get(index + 1) else all.size],
        )
    }
  }

  lines = read_lines(file)
  var starts = List<Size>()
  for at, line in lines {
    invariant starts == range_list(0, at).filter(i => lines[i].text.starts_with("@"))
    invariant every earlier in 0..(starts.first() else at) { lines[earlier].text.is_empty() }
    invariant every i, start in starts { start < at and (i == 0 or starts[i - 1] < start) }

    if line.is_mark() {
      starts.push(at)
    } else if starts.is_empty() and not line.text.is_empty() {
      slips.refuse_run_on_note(line)
      fail Mistake { line: line.number, message: "this needs a mark above it, or @note before it" }
    }
  }

  var amendments = List<Amendment>()
  for index, start in starts {
    invariant are_from(layer, new_texts(amendments))
    invariant every paragraph in new_texts(amendments) {
      index == starts.size or paragraph.source.line < lines[starts[index]].number
    }

    end = starts.get(index + 1) else lines.size
    amendments.push(read_amendment(layer, lines[start], lines[start + 1..end]))
  }

  amendments
}
