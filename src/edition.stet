// One crew's handbook: the master, with the amendments that have been applied to it so far.
import ./amendment { Amendment, NotFound, Refusal, keeps_warnings_whole, new_texts }
import ./handbook {
  Paragraph, Quotation, Source, are_distinct, are_from, has_source, is_among, keeps_locked,
}
import ./target { Target }
import ./warnings

// Why an amendment wasn't applied.
pub type Reason =
  | disappeared           // its target isn't in the master
  | removed(by: Source)   // its target is in the master, but an earlier amendment took it out
  | reworded(by: Source)  // the same, but that amendment put other words in its place
  | refused(Refusal)

pub data Unapplied { source: Source, mark: Text, reason: Reason }
pub data Removal { paragraph: Paragraph, by: Source }

// The steps that each quoted reference matched, by its paragraph and its position there.
pub type Matches = Map<(Source, Size), List<Source>>

pub type Edition {
  master: List<Paragraph>,
  history: ProofOnly<List<Amendment>> = proof_only([]),  // every amendment that has had its turn
  pub readonly paragraphs: List<Paragraph>,
  pub readonly removals: Map<Source, Removal> = Map(),  // with the wordings that were replaced
  rewordings: Map<Source, Source> = Map(),  // from each of those wordings to its paragraph's last
  pub readonly unapplied: List<Unapplied> = [],
  pub readonly matches: Matches = Map(),
}
  claim keeps_locked(@master, @paragraphs) and warnings.keeps_lists(@master, @paragraphs)
  claim @paragraphs == amended(@master, @history)
  claim lists(@unapplied, refused(@master, @history))
  claim every named: Source { @latest(named) == followed(@master, @history, named) }
  claim warnings.are_whole(@paragraphs) and warnings.have_true_locks(@paragraphs)
  // A source means one paragraph. Not even one that's been removed has passed its source on.
  claim are_distinct(@master + new_texts(@history)) and are_distinct(@paragraphs)
  claim every paragraph in @paragraphs { is_among(paragraph, @master + new_texts(@history)) }
  // Only a wording that has left the handbook leads to another, and both have been written.
  claim every paragraph in @paragraphs { not @rewordings.has(paragraph.source) }
  claim every former, latest in @rewordings {
    has_source(@master + new_texts(@history), former)
      and has_source(@master + new_texts(@history), latest)
  }

// The handbook after each amendment has had its turn, on what the ones before it left.
pub spec fn amended(master: [Paragraph], amendments: [Amendment]) -> [Paragraph] {
  last = amendments.last() else return master
  last.applied_to(amended(master, amendments[..amendments.size - 1]))
}

// Where the paragraph that was written at `named` has its last wording.
pub spec fn followed(master: [Paragraph], amendments: [Amendment], named: Source) -> Source {
  last = amendments.last() else return named
  earlier = amendments[..amendments.size - 1]
  last.successor(amended(master, earlier), followed(master, earlier, named))
}

// The amendments that can't apply when their turn comes.
pub spec fn refused(master: [Paragraph], amendments: [Amendment]) -> [Amendment] {
  last = amendments.last() else return []
  earlier = amendments[..amendments.size - 1]
  refused(master, earlier) + if last.can_apply(amended(master, earlier)) { [] } else { [last] }
}

// The list has one entry for each of these amendments, in order, and no others.
pub spec fn lists(unapplied: [Unapplied], amendments: [Amendment]) -> Bool {
  unapplied.size == amendments.size and every at, entry in unapplied {
    entry.source == amendments[at].source and entry.mark == amendments[at].mark
  }
}

// A reference holds the source that its step had then. Returns the one that it has now, or had
// last.
pub fn Edition.latest(self, named: Source) -> Source { @rewordings.get(named) else named }

// All that led to the `former` wording now leads to the new one.
fn redirect(edit rewordings: Map<Source, Source>, former: Source, new: Source) {
  claim every named: Source {
    rewordings.get(named)
      == if named == former or (old rewordings).get(named) == former {
        some(new)
      } else {
        (old rewordings).get(named)
      }
  }

  for _, edit latest in rewordings {
    if latest == former { latest = new }
  }

  rewordings[former] = new
}

// Says why nothing in the handbook matches the target.
fn Edition.explain_missing(self, aim: Target) -> Reason {
  at = aim.places(@master).first() else return :disappeared
  removal = @removals.get(@master[at].source) else panic("only an amendment removes a target")
  if @rewordings.has(@master[at].source) { :reworded(removal.by) } else { :removed(removal.by) }
}

fn Edition.apply(edit self, amendment: Amendment) {
  proved require are_distinct(@master + new_texts(@history) + amendment.new_text())
  proved require amendment.is_whole()
  claim keeps_locked(old @paragraphs, @paragraphs) and @master == old @master
  claim warnings.keeps_lists(old @paragraphs, @paragraphs)
  claim @history == old @history + [amendment] and identical(@matches, old @matches)
  claim every paragraph in @paragraphs {
    (old @paragraphs).has(paragraph) or is_among(paragraph, amendment.new_text())
  }

  // After a rewording, each step is in its place, and is named by just the references that named
  // it.
  claim if amendment.action is :reword(typed) {
    @paragraphs.size == (old @paragraphs).size and every at, former in old @paragraphs {
      (former.kind != :step or @paragraphs[at].kind == :step) and every named: Source {
        named == typed.source
          or (@latest(named) == @paragraphs[at].source)
            == ((old self).latest(named) == former.source)
      }
    }
  }

  // No heading comes in that the handbook already had.
  claim every added in @paragraphs {
    if added.kind == :heading and not (old @paragraphs).has(added) {
      every had in old @paragraphs { had.kind != :heading or had.wording != added.wording }
    }
  }

  claim if amendment.can_apply(old @paragraphs) {
    @unapplied == old @unapplied
  } else {
    @paragraphs == old @paragraphs
      and @unapplied.map(entry => entry.source)
        == (old @unapplied).map(entry => entry.source) + [amendment.source]
  }

  proof keeps_warnings_whole(amendment, @paragraphs)
  spec before = @paragraphs + amendment.text_for(@paragraphs)
  proof handbook.some_are_distinct(
    @master + new_texts(@history),
    @paragraphs,
    amendment.text_for(@paragraphs),
  )
  removed = amendment.apply(edit @paragraphs) catch e {
    reason: Reason = match e {
      NotFound(missing) => @explain_missing(missing.target)
      Refusal(refusal) => :refused(refusal)
    }

    @unapplied.push(Unapplied { source: amendment.source, mark: amendment.mark, reason })
    @history = proof_only(@history + [amendment])
    return
  }

  proof warnings.keeps_lists_in_turn(@master, old @paragraphs, @paragraphs)
  proof handbook.rearranged_are_distinct(before, @paragraphs, removed)
  @history = proof_only(@history + [amendment])
  if amendment.action is :reword(typed) {
    spec written = @master + new_texts(@history)
    prove written == @master + new_texts(old @history) + [typed]
    prove has_source(written, typed.source) and has_source(written, removed[0].source)
    prove every former, latest in @rewordings {
      has_source(written, former) and has_source(written, latest)
    }

    prove not has_source(@master + new_texts(old @history), typed.source)
    redirect(edit @rewordings, removed[0].source, typed.source)
  }

  for paragraph in removed {
    @removals[paragraph.source] = Removal { paragraph, by: amendment.source }
  }
}

// The other steps of a handbook that a quotation in `within` matches.
pub spec fn quoted_steps(
  paragraphs: [Paragraph],
  quotation: Quotation,
  within: Source,
) -> [Source] {
  opaque

  range_list(0, paragraphs.size)
    .filter(at => quotation.target.is_at(paragraphs, at))
    .filter(at => paragraphs[at].kind == :step and paragraphs[at].source != within)
    .map(at => paragraphs[at].source)
}

// Each quoted reference in this paragraph is tied to what it matched in `paragraphs`.
pub spec fn Edition.looked_up(self, paragraph: Paragraph, paragraphs: [Paragraph]) -> Bool {
  opaque

  every at in 0..paragraph.pieces.size {
    if paragraph.pieces[at] is :quoted(quotation) {
      @matches.get((paragraph.source, at)) is some(steps)
        and steps == quoted_steps(paragraphs, quotation, paragraph.source)
    }
  }
}

// A paragraph can't refer to itself, so it may repeat the words that it quotes.
fn steps_matching(paragraphs: [Paragraph], quotation: Quotation, within: Source) -> List<Source> {
  claim result == quoted_steps(paragraphs, quotation, within)

  places = quotation.target.places(paragraphs)
  steps = places.filter(at => paragraphs[at].kind == :step and paragraphs[at].source != within)
  spec plain = range_list(0, paragraphs.size).filter(at => quotation.target.is_at(paragraphs, at))
  prove steps
    == plain.filter(at => paragraphs[at].kind == :step and paragraphs[at].source != within)
  steps.map(at => paragraphs[at].source)
}

// Each quoted reference among the paragraph's first pieces has been looked up.
spec fn has_matches(matches: Matches, paragraph: Paragraph, count: Int) -> Bool {
  every at, piece in paragraph.pieces {
    if at < count and piece is :quoted(_) { matches.has((paragraph.source, at)) }
  }
}

// What had been looked up stands, and the rest was looked up in `paragraphs`.
spec fn adds_matches(before: Matches, after: Matches, paragraphs: [Paragraph]) -> Bool {
  (every key, steps in before { after.get(key) == steps }) and every key, steps in after {
    before.has(key) or any paragraph in paragraphs {
      paragraph.source == key.0
        and paragraph.pieces.get(key.1) is some(:quoted(quotation))
        and steps == quoted_steps(paragraphs, quotation, paragraph.source)
    }
  }
}

// A quoted reference is looked up once, as soon as its own file has been applied. So a later file
// can't draw it to another step that has the same words.
fn Edition.match_new_quotations(edit self) {
  claim identical(self, Edition { ..old self, matches: @matches })
  claim adds_matches(old @matches, @matches, @paragraphs)
  claim every paragraph in @paragraphs {
    if every key, _ in old @matches { key.0 != paragraph.source } {
      @looked_up(paragraph, @paragraphs)
    }
  }

  for done, paragraph in @paragraphs {
    // Earlier look-ups stand, and the paragraphs that are done have all of theirs.
    invariant adds_matches(old @matches, @matches, @paragraphs)
    invariant every i in 0..done {
      has_matches(@matches, @paragraphs[i], @paragraphs[i].pieces.size)
    }

    for at, piece in paragraph.pieces {
      // The same holds within a paragraph.
      invariant adds_matches(old @matches, @matches, @paragraphs)
      invariant every i in 0..done {
        has_matches(@matches, @paragraphs[i], @paragraphs[i].pieces.size)
      }

      if piece is :quoted(quotation) and not @matches.has((paragraph.source, at)) {
        @matches[(paragraph.source, at)] = steps_matching(@paragraphs, quotation, paragraph.source)
      }
    }
  }
}

// Applies a file's amendments from top to bottom, each to what the ones before it left.
fn Edition.amend(edit self, amendments: [Amendment]) {
  proved require are_distinct(@master + new_texts(@history) + new_texts(amendments))
  proved require every amendment in amendments { amendment.is_whole() }
  claim keeps_locked(old @paragraphs, @paragraphs) and @master == old @master
  claim @history == old @history + amendments and identical(@matches, old @matches)
  claim every paragraph in @paragraphs {
    (old @paragraphs).has(paragraph) or is_among(paragraph, new_texts(amendments))
  }

  for at, amendment in amendments {
    invariant @master == old @master and @history == old @history + amendments[..at]

    // What's been written so far is the start of all that will be.
    prove @master + new_texts(old @history) + new_texts(amendments)
      == (@master + new_texts(@history) + amendment.new_text()) + new_texts(amendments[at + 1..])
    @apply(amendment)
  }
}

pub fn Edition.new(master: [Paragraph], region: [Amendment], building: [Amendment]) -> Edition {
  proved require warnings.are_whole(master) and warnings.have_true_locks(master)
  proved require every amendment in region + building { amendment.is_whole() }
  proved require are_from(:master, master)
  proved require are_from(:region, new_texts(region)) and are_from(:building, new_texts(building))
  claim keeps_locked(master, result.paragraphs) and warnings.keeps_lists(master, result.paragraphs)

  // Every amendment has one turn, the region's first, and is applied then or else listed.
  claim result.paragraphs == amended(master, region + building)
  claim lists(result.unapplied, refused(master, region + building))
  claim every named: Source {
    result.latest(named) == followed(master, region + building, named)
  }

  // A quoted reference names what it matched once its own file had been applied.
  claim every paragraph in result.paragraphs {
    match paragraph.source.layer {
      :master => result.looked_up(paragraph, master)
      :region => result.looked_up(paragraph, amended(master, region))
      :building => result.looked_up(paragraph, result.paragraphs)
    }
  }

  var edition = Edition { master: copy master, paragraphs: copy master }
  edition.match_new_quotations()
  spec unamended = edition

  edition.amend(region)
  edition.match_new_quotations()
  spec regional = edition

  edition.amend(building)
  edition.match_new_quotations()

  // A file's paragraphs are new at its own stage, so they're looked up then, and that stands.
  prove every key, _ in unamended.matches { key.0.layer == :master }
  prove every paragraph in regional.paragraphs { paragraph.source.layer != :building }
  prove every paragraph in edition.paragraphs {
    if paragraph.source.layer == :master { edition.looked_up(paragraph, master) }
  } by {
    stays_looked_up(unamended, regional, paragraph, master)

    // The master's look-ups have to outlast the building's file too.
    stays_looked_up(regional, edition, paragraph, master)
  }

  prove every paragraph in edition.paragraphs {
    if paragraph.source.layer == :region { edition.looked_up(paragraph, regional.paragraphs) }
  } by {
    stays_looked_up(regional, edition, paragraph, regional.paragraphs)
  }

  edition
}

proof fn stays_looked_up(before: Edition, after: Edition, paragraph: Paragraph, then: [Paragraph]) {
  require every key, steps in before.matches { after.matches.get(key) == steps }
  require before.looked_up(paragraph, then)
  claim after.looked_up(paragraph, then)
}
