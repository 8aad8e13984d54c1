// Reads a region's or a building's file. Each amendment is a mark, and the text up to the next.
import unicode
import ./amendment { Action, Amendment, Side, new_texts }
import ./blocks { Block }
import ./grouping
import ./handbook { Layer, Source, are_from }
import ./lines { Line, Mistake, are_in_order, read_lines }
import ./references
import ./slips
import ./target { Target }
import ./wording

table Verb   | words: Str {
  add        | "add after "
  add_before | "add before "
  add_step   | "add a step after "
  replace    | "replace "
  strike_run | "strike from "  // The first row that fits is taken.
  strike     | "strike "
}

// Reads a mark without its @, such as `strike "water the plants"`. Only a run has a second target.
fn parse_mark(text: Str) -> (Verb, Target, Target?)? {
  lower = text.lower_ascii()
  verb = try Verb.all.first_where(each_verb => lower.starts_with(each_verb.words))
  rest = text[verb.words.size..].trim_suffix(":").trim_suffix(".")
  if verb != :strike_run { return (verb, try target.parse(rest), none) }
  (first, last) = try target.parse_ends(rest)
  (verb, first, last)
}

fn rewords(verb: Verb, aim: Target) -> Bool { verb == :replace and aim is :phrase(_, _) }

fn has_lost_its_at(line: Line) -> Bool { parse_mark(wording.visible(line.text)) is not none }

fn is_quotation_mark(c: Char) -> Bool {
  unicode.category(c) is :initial_punctuation | :final_punctuation
    or c is '"' | '\'' | '„' | '\u{201a}' | '「' | '『' | '\u{ff02}' | '\u{ff07}'
}

// A mark is well formed without its `in section "Heading"`, so if that wrapped onto the next line,
// the mark would be aimed at every section.
fn is_rest_of_mark(line: Line) -> Bool {
  seen = unicode.words(wording.visible(line.text)).join(" ").lower_ascii()
  rest = seen.strip_prefix("in section") else return false
  rest.trim().first_chars(1).char_list() is [c] and is_quotation_mark(c)
}

fn may_add_section(verb: Verb, aim: Target) -> Bool {
  verb is :add | :add_before and aim is :section(_)
}

// Returns where a new section's heading ends, or 0 if these lines aren't a new section.
fn end_of_heading(mark: Line, lines: [Line]) -> Size {
  claim result <= lines.size

  first = lines.find_where(line => not line.text.is_empty()) else return 0
  if not lines[first].text.starts_with("## ") { return 0 }
  (verb, aim, _) = parse_mark(mark.text.trim_prefix("@")) else return 0
  if may_add_section(verb, aim) { first + 1 } else { 0 }
}

// What's below a new heading is read by itself, so no step or reference can use a number that was
// typed in the heading.
fn group_text(mark: Line, lines: [Line]) -> List<Block> {
  proved require are_in_order(lines)

  // Each line is read once, and only a heading's number is dropped.
  claim if succeeds {
    result
      == grouping.group(lines[..end_of_heading(mark, lines)])
          .map(block => Block { ..block, number: none })
        + grouping.group(lines[end_of_heading(mark, lines)..])
  }

  claim if succeeds {
    every at, block in result {
      block.is_sound()
        and not block.feigns_lock()
        and (if block.leads_on() { at + 1 < result.size and result[at + 1].is_locked })
    }
  }

  claim if succeeds {
    every at, block in result {
      (any line in lines { line.number == block.line })
        and every earlier in 0..at { result[earlier].line < block.line }
    }
  }

  end = end_of_heading(mark, lines)
  heading = grouping.group(lines[..end]).map(block => Block { ..block, number: none })
  heading + grouping.group(lines[end..])
}

fn read_body(mark: Line, lines: [Line]) -> List<Block> {
  proved require are_in_order(lines)

  if lines.first() is some(below) and not below.is_below_note and is_rest_of_mark(below) {
    fail Mistake {
      line: below.number,
      message: "this looks like more of the mark above. "
        + "Keep the mark on one line, or put a blank line above this",
    }
  }

  for line in lines {
    // Otherwise the mark would be printed as an instruction, and its amendment would be lost.
    if has_lost_its_at(line) {
      slips.refuse_run_on_note(line)
      fail Mistake { line: line.number, message: "this looks like a mark that has lost its @" }
    }
  }

  group_text(mark, lines)
}

// Fails unless this is the kind of text that the mark takes.
fn check_body(mark: Line, verb: Verb, aim: Target, body: [Block]) {
  claim if succeeds {
    (verb is :strike | :strike_run) == body.is_empty()
      and (not rewords(verb, aim) or body.size == 1)
  }

  claim if succeeds {
    every at, block in body {
      block.kind is :prose | :step
        or (block.kind == :heading and at == 0 and may_add_section(verb, aim))
    }
  }

  is_section = body.first()?.kind == :heading and may_add_section(verb, aim)
  if verb == :add_before and aim is :section(_) and not is_section {
    fail Mistake {
      line: mark.number,
      message: `a new section's "## Heading" has to follow this mark`,
    }
  }

  if is_section and not body.any(block => block.kind is :prose | :step) {
    fail Mistake {
      line: mark.number,
      message: "the new section needs a paragraph below its heading",
    }
  }

  for at, block in body {
    invariant not rewords(verb, aim) or at <= 1

    if block.kind is :title | :heading and not (is_section and at == 0) {
      fail Mistake {
        line: block.line,
        message: "headings belong in the master, or first under @add after section or @add before section",
      }
    }

    if rewords(verb, aim) and at > 0 {
      fail Mistake {
        line: block.line,
        message: "a paragraph is replaced by just one. Put any more under @add after",
      }
    }
  }

  if verb is :strike | :strike_run and body.first() is some(stray) {
    fail Mistake { line: stray.line, message: "@strike takes no text. Begin a remark with @note" }
  }

  if verb is not :strike | :strike_run and body.is_empty() {
    fail Mistake { line: mark.number, message: "the new text has to follow this mark" }
  }
}

// Says how to write a mark that couldn't be read.
fn advice_for(mark: Line) -> Text {
  if mark.text.lower_ascii().starts_with("@strike from") {
    `write @strike from "phrase" to "phrase"`
  } else {
    `write @replace section "Heading", @add after "phrase", @strike "phrase" or @note`
  }
}

fn read_amendment(layer: Layer, mark: Line, lines: [Line]) -> Amendment {
  proved require are_in_order(lines)
  claim if succeeds { result.is_whole() }
  claim if succeeds {
    result.source == Source { layer, line: mark.number } and result.mark == mark.text
  }

  claim if succeeds {
    references.are_made_of(result.new_text(), layer, group_text(mark, lines))
  }

  claim if succeeds {
    are_from(layer, result.new_text()) and every paragraph in result.new_text() {
      any line in lines { line.number == paragraph.source.line }
    }
  }

  (verb, aim, last) = parse_mark(mark.text[1..])
    else fail Mistake { line: mark.number, message: advice_for(mark) }

  body = read_body(mark, lines)
  check_body(mark, verb, aim, body)
  side: Side = if verb == :add_before { :before } else { :after }
  action: Action = match verb {
    :add | :add_before if body[0].kind == :heading => :add(side, references.tie(layer, body))
    :add | :add_step | :add_before =>
      :add(side, references.tie(layer, body.map(block => Block { ..block, kind: :step })))
    :replace if rewords(verb, aim) => :reword(references.tie(layer, body)[0])
    :replace => :replace(references.tie(layer, body))
    :strike | :strike_run => if last is some(end) { :strike_to(end) } else { :strike }
  }

  Amendment { source: Source { layer, line: mark.number }, mark: mark.text, target: aim, action }
}

spec fn mark_positions(lines: [Line]) -> [Int] {
  range_list(0, lines.size).filter(at => lines[at].text.starts_with("@"))
}

pub fn read(layer: Layer, file: Str) -> List<Amendment> {
  claim if succeeds { are_from(layer, new_texts(result)) }
  claim if succeeds {
    every amendment in result { amendment.is_whole() }
  }

  // No text is lost for want of a mark above it.
  claim if succeeds and read_lines(file) returns all {
    every at, line in all {
      line.text.is_empty() or (mark_positions(all).first() is some(first) and first <= at)
    }
  }

  // Every mark becomes an amendment, in order, whose text is all the lines up to the next mark.
  claim if succeeds and read_lines(file) returns all {
    result.size == mark_positions(all).size and every index, start in mark_positions(all) {
      result[index].source == Source { layer, line: all[start].number }
        and references.are_made_of(
          result[index].new_text(),
          layer,
          group_text(all[start], all[start + 1..mark_positions(all).get(index + 1) else all.size]),
        )
    }
  }

  lines = read_lines(file)
  var starts = List<Size>()
  for at, line in lines {
    invariant starts == range_list(0, at).filter(i => lines[i].text.starts_with("@"))
    invariant every earlier in 0..(starts.first() else at) { lines[earlier].text.is_empty() }
    invariant every i, start in starts { start < at and (i == 0 or starts[i - 1] < start) }

    if line.is_mark() {
      starts.push(at)
    } else if starts.is_empty() and not line.text.is_empty() {
      slips.refuse_run_on_note(line)
      fail Mistake { line: line.number, message: "this needs a mark above it, or @note before it" }
    }
  }

  var amendments = List<Amendment>()
  for index, start in starts {
    invariant are_from(layer, new_texts(amendments))
    invariant every paragraph in new_texts(amendments) {
      index == starts.size or paragraph.source.line < lines[starts[index]].number
    }

    end = starts.get(index + 1) else lines.size
    amendments.push(read_amendment(layer, lines[start], lines[start + 1..end]))
  }

  amendments
}
