// The rules that a locked warning's colon leads on to locked text, that nothing comes between them,
// and that only locked text looks locked. The lemmas carry these from the files to a crew's
// handbook. None of this runs.
import ./handbook { Paragraph, outline }

pub spec fn has_final_colon(text: [u8]) -> Bool { text.ends_with(":") or text.ends_with("：") }

pub spec fn leads_on(paragraph: Paragraph) -> Bool {
  opaque

  paragraph.is_locked and has_final_colon(outline(paragraph.pieces))
}

// A locked paragraph comes before the next heading.
pub spec fn reach_locked(paragraphs: [Paragraph]) -> Bool {
  claim if result {
    any next, paragraph in paragraphs {
      paragraph.is_locked and every earlier in 0..=next { paragraphs[earlier].kind != :heading }
    }
  }

  first = paragraphs.first() else return false
  first.kind != :heading and (first.is_locked or reach_locked(paragraphs[1..]))
}

// Each locked warning that ends with a colon has locked text after it, in its own section.
pub spec fn are_whole(paragraphs: [Paragraph]) -> Bool {
  claim result == every at, paragraph in paragraphs {
    if leads_on(paragraph) { reach_locked(paragraphs[at + 1..]) }
  }

  first = paragraphs.first() else return true
  (not leads_on(first) or reach_locked(paragraphs[1..])) and are_whole(paragraphs[1..])
}

pub spec fn have_no_heading(paragraphs: [Paragraph]) -> Bool {
  every paragraph in paragraphs { paragraph.kind != :heading }
}

// It's unlocked, but its own words begin as a locked paragraph's are printed.
pub spec fn feigns_lock(paragraph: Paragraph) -> Bool {
  opaque

  paragraph.kind is :prose | :step
    and not paragraph.is_locked
    and outline(paragraph.pieces).starts_with("SAFETY:")
}

pub spec fn have_true_locks(paragraphs: [Paragraph]) -> Bool {
  every paragraph in paragraphs { not feigns_lock(paragraph) }
}

// `after` can take the place of `before` at the end of any handbook.
pub spec fn stands_in(before: [Paragraph], after: [Paragraph]) -> Bool {
  (not are_whole(before) or are_whole(after)) and (not reach_locked(before) or reach_locked(after))
}

pub proof fn same_start(start: [Paragraph], before: [Paragraph], after: [Paragraph]) {
  require stands_in(before, after)
  claim stands_in(start + before, start + after)

  if start.size > 0 { same_start(start[1..], before, after) }
}

pub proof fn adding(added: [Paragraph], rest: [Paragraph]) {
  require are_whole(added) and (have_no_heading(added) or not reach_locked(rest))
  claim stands_in(rest, added + rest)
  claim if reach_locked(added) { reach_locked(added + rest) }

  if added.size > 0 { adding(added[1..], rest) }
}

pub proof fn removing_unlocked(place: [Paragraph], before: [Paragraph], after: [Paragraph]) {
  require stands_in(before, after) and have_no_heading(place)
  claim stands_in(place + before, place.filter(paragraph => paragraph.is_locked) + after)

  if place.size > 0 { removing_unlocked(place[1..], before, after) }
}

// The paragraphs in `from..to` are a warning, and some or all of its list.
pub spec fn is_list(paragraphs: [Paragraph], from: Int, to: Int) -> Bool {
  0 <= from < to <= paragraphs.size
    and paragraphs[from].is_warning
    and every at in from..to { paragraphs[at].is_locked and paragraphs[at].kind != :heading }
}

// The paragraph at `at` is in the list of a warning above it.
pub spec fn is_item(paragraphs: [Paragraph], at: Int) -> Bool {
  any warning in 0..at { is_list(paragraphs, warning, at + 1) }
}

pub spec fn has_run(paragraphs: [Paragraph], run: [Paragraph]) -> Bool {
  any at in 0..=paragraphs.size - run.size { paragraphs[at..at + run.size] == run }
}

// Each warning of `before` is in `after` with its whole list, and with nothing in between.
pub spec fn keeps_lists(before: [Paragraph], after: [Paragraph]) -> Bool {
  opaque

  every from in 0..before.size {
    every to in 0..=before.size {
      if is_list(before, from, to) { has_run(after, before[from..to]) }
    }
  }
}

pub proof fn keeps_lists_in_turn(first: [Paragraph], second: [Paragraph], third: [Paragraph]) {
  require keeps_lists(first, second) and keeps_lists(second, third)
  claim keeps_lists(first, third)

  prove every from in 0..first.size {
    every to in 0..=first.size {
      if is_list(first, from, to) { has_run(third, first[from..to]) }
    }
  } by {
    prove every at in 0..=second.size - (to - from) {
      if second[at..at + (to - from)] == first[from..to] { has_run(third, first[from..to]) }
    }
  }
}

spec fn locked(paragraphs: [Paragraph]) -> [Paragraph] {
  paragraphs.filter(paragraph => paragraph.is_locked)
}

// Taking out unlocked paragraphs can't part a list, so only new text in the middle of one could.
pub proof fn splicing(before: [Paragraph], from: Int, to: Int, added: [Paragraph]) {
  require 0 <= from <= to <= before.size
  claim if added.size == 0 or not is_item(before, to) {
    keeps_lists(before, before[..from] + locked(before[from..to]) + added + before[to..])
  }

  after = before[..from] + locked(before[from..to]) + added + before[to..]
  prove every start in 0..before.size {
    every end in 0..=before.size {
      if is_list(before, start, end) and (added.size == 0 or not is_item(before, to)) {
        has_run(after, before[start..end])
      }
    }
  } by {
    splicing_around(before, from, to, added, start, end)
  }
}

proof fn splicing_around(
  before: [Paragraph],
  from: Int,
  to: Int,
  added: [Paragraph],
  start: Int,
  end: Int,
) {
  require 0 <= from <= to <= before.size and is_list(before, start, end)
  require added.size == 0 or not is_item(before, to)
  claim has_run(
    before[..from] + locked(before[from..to]) + added + before[to..],
    before[start..end],
  )

  run = before[start..end]
  after = before[..from] + locked(before[from..to]) + added + before[to..]
  if end <= from {
    at = start
    prove after[at..at + run.size] == run
  } else if to <= start {
    at = from + locked(before[from..to]).size + added.size + start - to
    prove after[at..at + run.size] == run
  } else {
    // The list overlaps the place, so nothing is added inside it, and the overlap is all locked.
    (low, high) = (max(from, start), min(to, end))
    filter_all(before[low..high], paragraph => paragraph.is_locked)
    at = min(from, start) + locked(before[from..low]).size
    prove after[at..at + run.size] == run
  }
}
