// The rules that a locked warning's colon leads on to locked text, and that nothing comes between
// them, with the lemmas that carry these from the files to a crew's handbook. None of this runs.
import ./handbook { Paragraph, outline }

pub spec fn has_final_colon(text: [u8]) -> Bool { text.ends_with(":") or text.ends_with("：") }

pub spec fn leads_on(paragraph: Paragraph) -> Bool {
  opaque

  paragraph.is_locked and has_final_colon(outline(paragraph.pieces))
}

// A locked paragraph comes before the next heading.
pub spec fn reach_locked(paragraphs: [Paragraph]) -> Bool {
  claim if result {
    any next, paragraph in paragraphs {
      paragraph.is_locked and every earlier in 0..=next { paragraphs[earlier].kind != :heading }
    }
  }

  first = paragraphs.first() else return false
  first.kind != :heading and (first.is_locked or reach_locked(paragraphs[1..]))
}

// Each locked warning that ends with a colon has locked text after it, in its own section.
pub spec fn are_whole(paragraphs: [Paragraph]) -> Bool {
  claim result == every at, paragraph in paragraphs {
    if leads_on(paragraph) { reach_locked(paragraphs[at + 1..]) }
  }

  first = paragraphs.first() else return true
  (not leads_on(first) or reach_locked(paragraphs[1..])) and are_whole(paragraphs[1..])
}

pub spec fn have_no_heading(paragraphs: [Paragraph]) -> Bool {
  every paragraph in paragraphs { paragraph.kind != :heading }
}

// `after` can take the place of `before` at the end of any handbook.
pub spec fn stands_in(before: [Paragraph], after: [Paragraph]) -> Bool {
  (not are_whole(before) or are_whole(after)) and (not reach_locked(before) or reach_locked(after))
}

pub proof fn same_start(start: [Paragraph], before: [Paragraph], after: [Paragraph]) {
  require stands_in(before, after)
  claim stands_in(start + before, start + after)

  if start.size > 0 { same_start(start[1..], before, after) }
}

pub proof fn adding(added: [Paragraph], rest: [Paragraph]) {
  require are_whole(added) and have_no_heading(added)
  claim stands_in(rest, added + rest)
  claim if reach_locked(added) { reach_locked(added + rest) }

  if added.size > 0 { adding(added[1..], rest) }
}

pub proof fn removing_unlocked(place: [Paragraph], before: [Paragraph], after: [Paragraph]) {
  require stands_in(before, after) and have_no_heading(place)
  claim stands_in(place + before, place.filter(paragraph => paragraph.is_locked) + after)

  if place.size > 0 { removing_unlocked(place[1..], before, after) }
}

// The paragraphs in `from..to` are a warning, and some or all of its list.
pub spec fn is_list(paragraphs: [Paragraph], from: Int, to: Int) -> Bool {
  0 <= from < to <= paragraphs.size
    and paragraphs[from].is_warning
    and every at in from..to { paragraphs[at].is_locked and paragraphs[at].kind != :heading }
}

pub spec fn has_run(paragraphs: [Paragraph], run: [Paragraph]) -> Bool {
  any at in 0..=paragraphs.size - run.size { paragraphs[at..at + run.size] == run }
}

// Each warning of `before` is in `after` with its whole list, and with nothing in between.
pub spec fn keeps_lists(before: [Paragraph], after: [Paragraph]) -> Bool {
  opaque

  every from in 0..before.size {
    every to in 0..=before.size {
      if is_list(before, from, to) { has_run(after, before[from..to]) }
    }
  }
}
