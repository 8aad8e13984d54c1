// Words the list of what the supervisor has to look at.
import ./edition { Edition, Reason }
import ./handbook { Source }
import ./site { Site }

fn count_places(site: Site, places: [Source]) -> Text {
  "{places.size} places ({places.map(place => site.locate(place)).join(", ")})"
}

fn explain(site: Site, reason: Reason) -> Text {
  match reason {
    :disappeared => "its target isn't in the master"
    :removed(by) => "its target was removed by {site.locate(by)}"
    :ambiguous(places) => "its target matches {count_places(site, places)}"
    :locked(place) => "its target is locked ({site.locate(place)})"
  }
}

// Returns a line for each problem.
pub fn list(site: Site, edition: Edition) -> List<Text> {
  edition.unapplied.map(entry => {
    "{site.locate(entry.source)}: not applied, as {explain(site, entry.reason)}: {entry.mark}"
  })
}
