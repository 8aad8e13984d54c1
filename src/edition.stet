// One crew's handbook: the master, with the amendments that have been applied to it so far.
import ./amendment { Amendment, Refusal, new_texts }
import ./handbook { Paragraph, Quotation, Source, are_distinct, are_from, keeps_locked }

// Why an amendment wasn't applied.
pub type Reason =
  | disappeared          // its target isn't in the master
  | removed(by: Source)  // its target is in the master, but an earlier amendment took it out
  | ambiguous(List<Source>)
  | locked(Source)

pub data Unapplied { source: Source, mark: Text, reason: Reason }
pub data Removal { paragraph: Paragraph, by: Source }

pub type Edition {
  master: List<Paragraph>,
  history: ProofOnly<List<Amendment>> = proof_only([]),  // every amendment that has had its turn
  pub readonly paragraphs: List<Paragraph>,
  pub readonly removals: Map<Source, Removal> = Map(),
  pub readonly unapplied: List<Unapplied> = [],
  // The steps that each quoted reference matched, by its paragraph and its position there.
  pub readonly matches: Map<(Source, Size), List<Source>> = Map(),
}
  claim keeps_locked(@master, @paragraphs)
  claim @paragraphs == amended(@master, @history)
  claim lists(@unapplied, refused(@master, @history))
  // A source means one paragraph. Not even one that's been removed has passed its source on.
  claim are_distinct(@master + new_texts(@history)) and are_distinct(@paragraphs)
  claim every paragraph in @paragraphs { (@master + new_texts(@history)).has(paragraph) }

// The handbook after each amendment has had its turn, on what the ones before it left.
pub spec fn amended(master: [Paragraph], amendments: [Amendment]) -> [Paragraph] {
  last = amendments.last() else return master
  last.applied_to(amended(master, amendments[..amendments.size - 1]))
}

// The amendments that can't apply when their turn comes.
pub spec fn refused(master: [Paragraph], amendments: [Amendment]) -> [Amendment] {
  last = amendments.last() else return []
  earlier = amendments[..amendments.size - 1]
  refused(master, earlier) + if last.can_apply(amended(master, earlier)) { [] } else { [last] }
}

// The list has one entry for each of these amendments, in order, and no others.
pub spec fn lists(unapplied: [Unapplied], amendments: [Amendment]) -> Bool {
  unapplied.size == amendments.size and every at, entry in unapplied {
    entry.source == amendments[at].source and entry.mark == amendments[at].mark
  }
}

fn Edition.explain(self, amendment: Amendment, refusal: Refusal) -> Reason {
  match refusal {
    :ambiguous(places) => :ambiguous(places)
    :locked(place) => :locked(place)
    :not_found => {
      at = amendment.target.places(@master).first() else return :disappeared
      removal = @removals.get(@master[at].source) else panic("only an amendment removes a target")
      :removed(removal.by)
    }
  }
}

fn Edition.apply(edit self, amendment: Amendment) {
  proved require are_distinct(@master + new_texts(@history) + amendment.new_text())
  claim keeps_locked(old @paragraphs, @paragraphs) and @master == old @master
  claim @history == old @history + [amendment]
  claim if amendment.can_apply(old @paragraphs) {
    @unapplied == old @unapplied
  } else {
    @paragraphs == old @paragraphs
      and @unapplied.map(entry => entry.source)
        == (old @unapplied).map(entry => entry.source) + [amendment.source]
  }

  removed = amendment.apply(edit @paragraphs) catch refusal {
    reason = @explain(amendment, refusal)
    @unapplied.push(Unapplied { source: amendment.source, mark: amendment.mark, reason })
    @history = proof_only(@history + [amendment])
    return
  }

  @history = proof_only(@history + [amendment])
  for paragraph in removed {
    @removals[paragraph.source] = Removal { paragraph, by: amendment.source }
  }
}

// A paragraph can't refer to itself, so it may repeat the words that it quotes.
fn steps_matching(paragraphs: [Paragraph], quotation: Quotation, within: Source) -> List<Source> {
  quotation.target.places(paragraphs)
    .filter(at => paragraphs[at].kind == :step and paragraphs[at].source != within)
    .map(at => paragraphs[at].source)
}

// A quoted reference is looked up once, as soon as its own file has been applied. So a later file
// can't draw it to another step that has the same words.
fn Edition.match_new_quotations(edit self) {
  for paragraph in @paragraphs {
    for at, piece in paragraph.pieces {
      if piece is :quoted(quotation) and not @matches.has((paragraph.source, at)) {
        @matches[(paragraph.source, at)] = steps_matching(@paragraphs, quotation, paragraph.source)
      }
    }
  }
}

// Applies a file's amendments from top to bottom, each to what the ones before it left.
fn Edition.amend(edit self, amendments: [Amendment]) {
  proved require are_distinct(@master + new_texts(@history) + new_texts(amendments))
  claim keeps_locked(old @paragraphs, @paragraphs) and @master == old @master
  claim @history == old @history + amendments

  for at, amendment in amendments {
    invariant @master == old @master and @history == old @history + amendments[..at]
    invariant keeps_locked(old @paragraphs, @paragraphs)

    // What's been written so far is the start of all that will be.
    prove @master + new_texts(old @history) + new_texts(amendments)
      == (@master + new_texts(@history) + amendment.new_text()) + new_texts(amendments[at + 1..])
    @apply(amendment)
  }

  @match_new_quotations()
}

pub fn Edition.new(master: [Paragraph], region: [Amendment], building: [Amendment]) -> Edition {
  proved require are_from(:master, master)
  proved require are_from(:region, new_texts(region)) and are_from(:building, new_texts(building))
  claim keeps_locked(master, result.paragraphs)

  // Every amendment has one turn, the region's first, and is applied then or else listed.
  claim result.paragraphs == amended(master, region + building)
  claim lists(result.unapplied, refused(master, region + building))

  var edition = Edition { master: copy master, paragraphs: copy master }
  edition.match_new_quotations()
  edition.amend(region)
  edition.amend(building)
  edition
}
