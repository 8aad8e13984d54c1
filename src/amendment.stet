// Applies one amendment to a handbook.
import ./handbook { Kind, Paragraph, Source, keeps_locked }
import ./target { Target }
import ./warnings

pub type Side = before | after

pub type Action =
  | add(Side, List<Paragraph>)  // steps, or else a whole section that begins with its heading
  | replace_section(List<Paragraph>)
  | reword(Paragraph)
  | strike
  | strike_to(last: Target)  // the run of paragraphs from the amendment's target to this one

pub data Amendment {
  source: Source,
  mark: Text,  // the line that begins the amendment, as its author wrote it
  target: Target,
  action: Action,
}

// No paragraph matches. Only the edition knows whether one did before.
pub data NotFound { target: Target }

// Why an amendment can't apply, though its target was found.
pub type Refusal =
  | ambiguous(List<Source>)
  | out_of_order(first: Source, last: Source)  // a run's ends are reversed, or in two sections
  | locked(Source)
  | splits(warning: Source)
  | exists(heading: Source)

pub spec fn Amendment.new_text(self) -> [Paragraph] {
  match @action {
    :add(_, text) | :replace_section(text) => text
    :reword(paragraph) => [paragraph]
    :strike | :strike_to(_) => []
  }
}

pub spec fn new_texts(amendments: [Amendment]) -> [Paragraph] {
  amendments.flat_map(amendment => amendment.new_text())
}

// Where the place that begins at `at` ends: at the next heading if it's a section.
spec fn place_end(paragraphs: [Paragraph], at: Int) -> Int {
  require 0 <= at < paragraphs.size
  claim at < result <= paragraphs.size

  if paragraphs[at].kind != :heading { return at + 1 }
  count = paragraphs[at + 1..].find_where(next => next.kind == :heading) else return paragraphs.size
  at + 1 + count
}

// Returns the end of the place that begins at `at`, which for a heading is its whole section.
fn end_of_place(paragraphs: [Paragraph], at: Size) -> Size {
  require at < paragraphs.size

  claim at < result <= paragraphs.size and result == place_end(paragraphs, at)
  claim every inner in at + 1..result { paragraphs[inner].kind != :heading }
  claim if paragraphs[at].kind == :heading {
    result == paragraphs.size or paragraphs[result].kind == :heading
  } else {
    result == at + 1
  }

  var end = at + 1
  if paragraphs[at].kind != :heading { return end }
  while end < paragraphs.size and paragraphs[end].kind != :heading { end += 1 }
  end
}

// Returns the nearest warning that would be split if text were put in above the paragraph at `at`.
fn warning_split_at(paragraphs: [Paragraph], at: Size) -> Size? {
  claim (result is not none) == warnings.is_item(paragraphs, at)
  claim if result is some(warning) {
    warning < at
      and warnings.is_list(paragraphs, warning, at + 1)
      and every nearer in warning + 1..at { not paragraphs[nearer].is_warning }
  }

  if at >= paragraphs.size { return none }
  for above in reverse 0..at + 1 {
    paragraph = paragraphs[above]
    if not paragraph.is_locked or paragraph.kind == :heading { return none }
    if paragraph.is_warning and above < at { return above }
  }

  none
}

// Removes the unlocked paragraphs in `from..to`, and returns them. `added` goes after the locked
// ones, so that a crew reads the warnings first. No other code takes a paragraph out of a handbook.
fn splice(
  edit paragraphs: List<Paragraph>,
  from: Size,
  to: Size,
  added: [Paragraph],
) -> List<Paragraph> {
  require from <= to <= paragraphs.size
  claim keeps_locked(old paragraphs, paragraphs)
  claim paragraphs
    == (old paragraphs)[..from]
      + (old paragraphs)[from..to].filter(paragraph => paragraph.is_locked)
      + added
      + (old paragraphs)[to..]
  claim is_permutation(paragraphs + result, old paragraphs + added)
  claim if added.size == 0 or not warnings.is_item(old paragraphs, to) {
    warnings.keeps_lists(old paragraphs, paragraphs)
  }

  proof warnings.splicing(paragraphs, from, to, added)
  kept = paragraphs[from..to].filter(paragraph => paragraph.is_locked)
  removed = paragraphs[from..to].filter(paragraph => not paragraph.is_locked)
  paragraphs.replace_range(from, to, kept + added)
  removed
}

spec fn is_only_match(aim: Target, paragraphs: [Paragraph], at: Int) -> Bool {
  0 <= at < paragraphs.size
    and every other in 0..paragraphs.size { aim.is_at(paragraphs, other) == (other == at) }
}

// Fails unless the target matches exactly one place.
fn only_place(aim: Target, paragraphs: [Paragraph]) -> Size {
  claim succeeds == any at in 0..paragraphs.size { is_only_match(aim, paragraphs, at) }
  claim if succeeds { is_only_match(aim, paragraphs, result) }

  places = aim.places(paragraphs)
  if places.is_empty() { fail NotFound { target: aim } }
  if places.size > 1 {
    fail Refusal.ambiguous(places.map(at => paragraphs[at].source))
  }

  places[0]
}

// Where the run from `at` to `last` ends, if `last` is just one place and no heading comes first.
spec fn run_end(paragraphs: [Paragraph], at: Int, last: Target) -> Int? {
  require 0 <= at < paragraphs.size
  claim if result is some(end) { at < end <= paragraphs.size }

  to = try range_list(0, paragraphs.size).find_where(other => last.is_at(paragraphs, other))
  if not is_only_match(last, paragraphs, to) or to < at { return none }
  if warnings.have_no_heading(paragraphs[at..to + 1]) { to + 1 } else { none }
}

// Returns the end of the run that begins at `at`, or fails with NotFound or a Refusal.
fn end_of_run(paragraphs: [Paragraph], at: Size, last: Target) -> Size {
  require at < paragraphs.size
  claim succeeds == (run_end(paragraphs, at, last) is not none)
  claim if succeeds {
    at < result <= paragraphs.size and run_end(paragraphs, at, last) == result
  }

  to = only_place(last, paragraphs)
  if to < at or paragraphs[at..to + 1].any(paragraph => paragraph.kind == :heading) {
    fail Refusal.out_of_order(paragraphs[at].source, paragraphs[to].source)
  }

  to + 1
}

// The text begins with a heading that the handbook already has.
spec fn repeats_heading(text: [Paragraph], paragraphs: [Paragraph]) -> Bool {
  text.first() is some(first) and first.kind == :heading and any paragraph in paragraphs {
    paragraph.kind == :heading and paragraph.wording == first.wording
  }
}

// Returns the first section that has the heading that the text begins with.
fn section_repeated_by(text: [Paragraph], paragraphs: [Paragraph]) -> Source? {
  claim (result is not none) == repeats_heading(text, paragraphs)

  first = try text.first()
  if first.kind != :heading { return none }
  paragraphs[try Target.section(first.wording).places(paragraphs).first()].source
}

pub spec fn Amendment.can_apply(self, paragraphs: [Paragraph]) -> Bool {
  if @action is :add(_, text) and repeats_heading(text, paragraphs) { return false }
  any at in 0..paragraphs.size {
    is_only_match(@target, paragraphs, at) and match @action {
      :strike | :reword(_) => not paragraphs[at].is_locked
      :strike_to(last) => run_end(paragraphs, at, last) is some(end)
        and any inner in at..end { not paragraphs[inner].is_locked }
      :add(:before, _) => not warnings.is_item(paragraphs, at)
      :add(:after, _) | :replace_section(_) =>
        not warnings.is_item(paragraphs, place_end(paragraphs, at))
    }
  }
}

// A rewording is a step if the old paragraph was, or if it's typed as one.
spec fn in_place_of(former: Paragraph, typed: Paragraph) -> Paragraph {
  if former.kind == :step { Paragraph { ..typed, kind: :step } } else { typed }
}

// What each action does to the place that begins at `at`, as the README's table has it.
spec fn Action.done_at(self, before: [Paragraph], at: Int) -> [Paragraph] {
  require 0 <= at < before.size

  end = place_end(before, at)
  locked = before[at + 1..end].filter(paragraph => paragraph.is_locked)
  match self {
    :add(:before, text) => before[..at] + text + before[at..]
    :add(:after, text) => before[..end] + text + before[end..]
    :replace_section(body) => before[..at + 1] + locked + body + before[end..]
    :reword(typed) => before[..at] + [in_place_of(before[at], typed)] + before[at + 1..]
    :strike if before[at].is_locked or locked.size > 0 => before[..at + 1] + locked + before[end..]
    :strike => before[..at] + before[end..]
    :strike_to(last) => {
      stop = run_end(before, at, last) else return before
      before[..at] + before[at..stop].filter(paragraph => paragraph.is_locked) + before[stop..]
    }
  }
}

// Where the amendment applies, if it does.
pub spec fn Amendment.place(self, before: [Paragraph]) -> Int? {
  claim if result is some(at) { is_only_match(@target, before, at) }
  claim (result is not none) == @can_apply(before)

  if not @can_apply(before) { return none }
  range_list(0, before.size).find_where(at => @target.is_at(before, at))
}

// The new text, as it goes into this handbook.
pub spec fn Amendment.text_for(self, before: [Paragraph]) -> [Paragraph] {
  if @action is :reword(typed) and @place(before) is some(at) {
    [in_place_of(before[at], typed)]
  } else {
    @new_text()
  }
}

// What a reference to `wording` has to name after this amendment.
pub spec fn Amendment.successor(self, before: [Paragraph], wording: Source) -> Source {
  if @action is :reword(typed) and @place(before) is some(at) and before[at].source == wording {
    typed.source
  } else {
    wording
  }
}

// The whole handbook after this amendment, whether or not it applies.
pub spec fn Amendment.applied_to(self, before: [Paragraph]) -> [Paragraph] {
  opaque

  at = @place(before) else return before
  @action.done_at(before, at)
}

// Where the place or the run that begins at `at` ends. A run that has no proper end is empty.
spec fn Amendment.end_of_target(self, paragraphs: [Paragraph], at: Int) -> Int {
  require 0 <= at < paragraphs.size

  if @action is :strike_to(last) {
    run_end(paragraphs, at, last) else at
  } else {
    place_end(paragraphs, at)
  }
}

// Fails if new text can't go in directly above the paragraph at `edge`.
fn refuse_split(paragraphs: [Paragraph], edge: Size) {
  if warning_split_at(paragraphs, edge) is some(warning) {
    fail Refusal.splits(paragraphs[warning].source)
  }
}

// Each action has a function below. It's aimed at the place that begins at `at`, and returns the
// paragraphs that it removed.

fn add(
  edit paragraphs: List<Paragraph>,
  at: Size,
  side: Side,
  text: [Paragraph],
) -> List<Paragraph> {
  require at < paragraphs.size

  if section_repeated_by(text, paragraphs) is some(heading) { fail Refusal.exists(heading) }
  edge = if side == :before { at } else { end_of_place(paragraphs, at) }
  refuse_split(paragraphs, edge)
  splice(edit paragraphs, edge, edge, text)
}

fn replace_section(
  edit paragraphs: List<Paragraph>,
  at: Size,
  body: [Paragraph],
) -> List<Paragraph> {
  require at < paragraphs.size

  end = end_of_place(paragraphs, at)
  refuse_split(paragraphs, end)
  splice(edit paragraphs, at + 1, end, body)
}

fn reword(edit paragraphs: List<Paragraph>, at: Size, typed: Paragraph) -> List<Paragraph> {
  require at < paragraphs.size

  if paragraphs[at].is_locked { fail Refusal.locked(paragraphs[at].source) }
  kind: Kind = if paragraphs[at].kind == :step { :step } else { typed.kind }
  splice(edit paragraphs, at, at + 1, [Paragraph { ..typed, kind }])
}

fn strike(edit paragraphs: List<Paragraph>, at: Size) -> List<Paragraph> {
  require at < paragraphs.size

  if paragraphs[at].is_locked { fail Refusal.locked(paragraphs[at].source) }
  end = end_of_place(paragraphs, at)

  // A heading stays if there's a locked paragraph to go under it.
  keeps_heading = paragraphs[at + 1..end].any(paragraph => paragraph.is_locked)
  splice(edit paragraphs, if keeps_heading { at + 1 } else { at }, end, [])
}

fn strike_run(edit paragraphs: List<Paragraph>, at: Size, last: Target) -> List<Paragraph> {
  require at < paragraphs.size

  end = end_of_run(paragraphs, at, last)

  // A run's locked paragraphs stay, so one that has no others can't be struck at all.
  if paragraphs[at..end].all(paragraph => paragraph.is_locked) {
    fail Refusal.locked(paragraphs[at].source)
  }

  splice(edit paragraphs, at, end, [])
}

// Returns the paragraphs that it removed, or fails with NotFound or a Refusal.
pub fn Amendment.apply(self, edit paragraphs: List<Paragraph>) -> List<Paragraph> {
  claim keeps_locked(old paragraphs, paragraphs)
  claim warnings.keeps_lists(old paragraphs, paragraphs)
  claim if fails { paragraphs == old paragraphs }
  claim succeeds == @can_apply(old paragraphs)
  claim paragraphs == @applied_to(old paragraphs)

  // Each paragraph, old or new, ends up once in the handbook or once among those removed.
  claim if succeeds {
    is_permutation(paragraphs + result, old paragraphs + @text_for(old paragraphs))
  }

  claim if succeeds and @action is :reword(_) {
    @place(old paragraphs) is some(at) and result == [(old paragraphs)[at]]
  }

  // The new text is all there, and nothing outside the target is lost.
  claim if succeeds {
    every paragraph in @text_for(old paragraphs) { paragraphs.has(paragraph) }
  }

  claim every only in 0..(old paragraphs).size {
    if is_only_match(@target, old paragraphs, only) {
      every other, paragraph in old paragraphs {
        if other < only or other >= @end_of_target(old paragraphs, only) {
          paragraphs.has(paragraph)
        }
      }
    }
  }

  // A run is struck only when each of its ends matches exactly one paragraph.
  claim if succeeds and @action is :strike_to(last) {
    (any at in 0..(old paragraphs).size { is_only_match(@target, old paragraphs, at) })
      and any to in 0..(old paragraphs).size { is_only_match(last, old paragraphs, to) }
  }

  // A run never takes a heading, or anything above its first phrase or below its second.
  claim if @action is :strike_to(last) {
    every other, paragraph in old paragraphs {
      if paragraph.kind == :heading
          or (every above in 0..=other { not @target.is_at(old paragraphs, above) })
          or (every below in other..(old paragraphs).size {
            not last.is_at(old paragraphs, below)
          }) {
        paragraphs.has(paragraph)
      }
    }
  }

  at = only_place(@target, paragraphs)
  match @action {
    :add(side, text) => add(edit paragraphs, at, side, text)
    :replace_section(body) => replace_section(edit paragraphs, at, body)
    :reword(typed) => reword(edit paragraphs, at, typed)
    :strike => strike(edit paragraphs, at)
    :strike_to(last) => strike_run(edit paragraphs, at, last)
  }
}

// What the reader makes sure of in an amendment's text. Only a new section has a heading.
pub spec fn Amendment.is_whole(self) -> Bool {
  warnings.are_whole(@new_text())
    and warnings.have_true_locks(@new_text())
    and (if @action is :reword(typed) { @target is :phrase(_, _) and typed.kind is :prose | :step })
    and every at, paragraph in @new_text() {
      if paragraph.kind == :heading { at == 0 and @action is :add(_, _) and @target is :section(_) }
    }
}

// No amendment parts a warning from all of the locked text after it.
pub proof fn keeps_warnings_whole(amendment: Amendment, before: [Paragraph]) {
  require amendment.is_whole() and warnings.are_whole(before)
  claim warnings.are_whole(amendment.applied_to(before))

  if amendment.place(before) is some(at) {
    end = place_end(before, at)
    (inside, below) = (before[at + 1..end], before[end..])
    locked = inside.filter(paragraph => paragraph.is_locked)
    added = amendment.new_text()
    if amendment.action is :add(side, _) {
      edge = if side == :before { at } else { end }
      warnings.adding(added, before[edge..])
      warnings.same_start(before[..edge], before[edge..], added + before[edge..])
    } else if amendment.action is :reword(typed) {
      new = [in_place_of(before[at], typed)]
      warnings.same_start(before[..at], before[at..], new + before[at + 1..])
    } else if amendment.action is :strike_to(last) {
      if run_end(before, at, last) is some(stop) {
        (run, rest) = (before[at..stop], before[stop..])
        warnings.removing_unlocked(run, rest, rest)
        warnings.same_start(
          before[..at],
          run + rest,
          run.filter(paragraph => paragraph.is_locked) + rest,
        )
      }
    } else if amendment.action is :replace_section(_) or before[at].is_locked or locked.size > 0 {
      warnings.adding(added, below)
      warnings.removing_unlocked(inside, below, added + below)
      warnings.same_start(before[..at + 1], inside + below, locked + (added + below))
    } else {
      warnings.same_start(before[..at], before[at..], below)
    }
  }
}
