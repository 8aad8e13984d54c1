// Words the list of what the supervisor has to look at.
import ./amendment { Refusal }
import ./crew_copy { CrewCopy, Fault }
import ./edition { Reason }
import ./handbook { Source }
import ./site { Site }

fn count_places(site: Site, places: [Source]) -> Text {
  "{places.size} places ({places.map(place => site.locate(place)).join(", ")})"
}

fn explain(site: Site, reason: Reason) -> Text {
  match reason {
    :disappeared => "its target isn't in the master"
    :removed(by) => "its target was removed by {site.locate(by)}"
    :reworded(by) => "its target was reworded by {site.locate(by)}"
    :refused(refusal) => explain_refusal(site, refusal)
  }
}

fn explain_refusal(site: Site, refusal: Refusal) -> Text {
  match refusal {
    :ambiguous(places) => "its target matches {count_places(site, places)}"
    :out_of_order(first, last) =>
      "its ends aren't in order in one section ({site.locate(first)}, {site.locate(last)})"
    :locked(place) => "its target is locked ({site.locate(place)})"
    :splits(warning) => "it would split a locked warning ({site.locate(warning)})"
    :exists(heading) => "that section already exists ({site.locate(heading)})"
  }
}

fn describe(site: Site, fault: Fault) -> Text {
  match fault {
    :removed(step, by) =>
      "refers to the step at {site.locate(step)}, which {site.locate(by)} removed"
    :unmatched(quotation, steps) if steps.is_empty() => "[step {quotation}] matches no step"
    :unmatched(quotation, steps) => "[step {quotation}] matches {count_places(site, steps)}"
  }
}

// Returns a line for each problem.
pub fn list(site: Site, crew_copy: CrewCopy) -> List<Text> {
  claim result.size == crew_copy.unapplied.size + crew_copy.broken.size
  claim every at, entry in crew_copy.unapplied {
    result[at].starts_with(site.locate(entry.source)) and result[at].ends_with(entry.mark)
  }

  claim every at, entry in crew_copy.broken {
    result[crew_copy.unapplied.size + at].starts_with(site.locate(entry.source))
  }

  unapplied = crew_copy.unapplied.map(entry => {
    "{site.locate(entry.source)}: not applied, as {explain(site, entry.reason)}: {entry.mark}"
  })

  broken =
    crew_copy.broken.map(entry => "{site.locate(entry.source)}: {describe(site, entry.fault)}")
  unapplied + broken
}
