// Reads the supervisor's folder: the master, a folder for each region and a file for each building.
import io
import ./crew_copy { CrewCopy }
import ./edition { Edition }
import ./handbook { Layer, Paragraph, Source, are_from }
import ./lines { Mistake }
import ./marks
import ./master
import ./site { Site, master_file, region_file }
import ./warnings

// Something that keeps a handbook from being made.
pub data Trouble { message: Text }

// `clash` is the message for a second master. It holds up each building in turn, so that `check`
// and `write` name them all.
pub data Master { paragraphs: List<Paragraph>, clash: Text? }

// What was found in the folder. A file that's in a folder within a region can't be a site, but it
// may have been meant as a building, so it's named among them and refused.
pub type Candidate = site(Site) | too_deep(path: Text)

pub fn Candidate.building_file(self) -> Text? {
  match self {
    :site(site) => site.file(:building)
    :too_deep(path) => path
  }
}

pub fn Candidate.name(self) -> Text {
  match self {
    :site(site) => site.name()
    :too_deep(path) => path
  }
}

// The user may leave ".txt" off a building's name.
pub fn Candidate.is_called(self, name: Str) -> Bool {
  @building_file() is some(file) and (file == name or file.cut_last('.').0 == name)
}

// Editors and version control leave files of their own about.
fn is_hidden(name: Str) -> Bool { name.starts_with(".") or name.starts_with("~$") }

fn names_in(folder: Path) -> List<Text> {
  io.list_names(folder).filter(name => not is_hidden(name))
}

fn is_text_file(name: Str) -> Bool { name.lower_ascii().ends_with(".txt") }

// Returns the names in a folder that are `file` in any case.
fn spellings_in(folder: Path, file: Str) -> List<Text> {
  names_in(folder).filter(name => name.lower_ascii() == file)
}

// Says what to do if two names in a folder are `file` but for their case.
fn clash_in(folder: Path, file: Str) -> Text? {
  [first, second, ..] = spellings_in(folder, file) else return none
  "keep only one of {first} and {second}"
}

// Returns each text file in the folders within a region's. Those are for such things as photos,
// so one that can't be read holds nothing up.
fn files_too_deep(folder: Path, region: Str) -> List<Candidate> {
  entries = io.walk(
    "{folder}/{region}",
    enter: below => not below.split('/').any(name => is_hidden(name)),
    on_failure: (_, _) => {},
  )

  entries.filter_map(entry => {
    (_, some(name)) = entry.name.cut_last('/') else return none
    if is_hidden(name) or not is_text_file(name) { return none }
    Candidate.too_deep("{region}/{entry.name}")
  })
}

// Returns every building, a region at a time. A region that has no buildings is listed by itself,
// so that its file is still checked. A file that's out of place is listed too, to be refused.
pub fn candidates(folder: Path) -> List<Candidate> {
  var all = List<Candidate>()
  for name in names_in(folder) {
    if is_text_file(name) {
      if name.lower_ascii() != master_file { all.push(:site(Site { building: name })) }
    } else if io.stat("{folder}/{name}")?.kind == :folder {
      files = names_in("{folder}/{name}").filter(file => is_text_file(file))
      buildings = files.filter(file => file.lower_ascii() != region_file)
      for building in buildings { all.push(:site(Site { region: name, building })) }
      if buildings.is_empty() and not files.is_empty() { all.push(:site(Site { region: name })) }
      all.append(files_too_deep(folder, name))
    }
  }

  all
}

// Returns the candidate's site, unless a file is out of place. A crew mustn't get a handbook that
// leaves out a file that was meant for it. `clash` is the master's.
pub fn admit(folder: Path, candidate: Candidate, clash: Text?) -> Site {
  if clash is some(message) { fail Trouble { message } }
  match candidate {
    :too_deep(path) => fail Trouble {
      message: "{path}: move this up, as a region can't have folders within it",
    }
    :site(site) => {
      refuse_misplaced(folder, site)
      site
    }
  }
}

fn refuse_misplaced(folder: Path, site: Site) {
  if site.region is some(region) {
    if site.building?.lower_ascii() == master_file {
      fail Trouble { message: "{site.name()}: a region can't have a master of its own" }
    }

    if clash_in("{folder}/{region}", region_file) is some(clash) {
      fail Trouble { message: "{region}: {clash}" }
    }
  } else if site.building is not none and spellings_in(folder, region_file) is [stray, ..] {
    fail Trouble { message: "{stray}: put this in a region's folder, with that region's buildings" }
  }
}

// A layer that the site doesn't have reads as an empty file. One that it has must be there.
fn read_layer<T: Owned>(
  folder: Path,
  site: Site,
  layer: Layer,
  parse: fn(Str) -> T fails Mistake,
) -> T {
  text = if site.file(layer) is some(file) {
    path = folder.inside(file) else fail io.error(folder, :invalid)
    io.read_text(path)
  } else {
    ""
  }

  parse(text) catch mistake {
    fail Trouble {
      message: "{site.locate(Source { layer, line: mistake.line })}: {mistake.message}",
    }
  }
}

fn read_master_file(folder: Path) -> List<Paragraph> {
  read_layer(folder, Site {}, :master, text => master.read(text))
}

pub fn read_master(folder: Path) -> Master {
  claim if succeeds {
    any io.read_text(path, _) returned contents {
      path == folder.inside(master_file) and result.paragraphs == master.read(contents)
    }
  }

  claim if succeeds {
    are_from(:master, result.paragraphs)
      and warnings.are_whole(result.paragraphs)
      and warnings.have_true_locks(result.paragraphs)
  }

  clash = clash_in(folder, master_file) catch e {
    _ = read_master_file(folder)  // If this fails too, it says which file was wanted.
    fail e
  }

  paragraphs = read_master_file(folder) catch e {
    // A second master is the earlier mistake, since it may be the one to keep.
    if clash is some(message) { fail Trouble { message } }
    fail e
  }

  Master { paragraphs, clash }
}

pub fn read_copy(folder: Path, master_paragraphs: [Paragraph], site: Site) -> CrewCopy {
  proved require are_from(:master, master_paragraphs) and warnings.are_whole(master_paragraphs)
  proved require warnings.have_true_locks(master_paragraphs)

  // Each file is read as the layer that it is, and all of its amendments go to the edition.
  claim before marks.read(layer, text) {
    if site.file(layer) is some(file) {
      any io.read_text(path, _) returned contents {
        path == folder.inside(file) and contents == text
      }
    } else {
      text == ""
    }
  }

  claim if succeeds {
    any marks.read(first, _) returned regional {
      any marks.read(second, _) returned local {
        (first, second) == (:region, :building)
          and identical(result, CrewCopy(Edition(master_paragraphs, regional, local)))
      }
    }
  }

  region = read_layer(folder, site, :region, text => marks.read(:region, text))
  building = read_layer(folder, site, :building, text => marks.read(:building, text))
  CrewCopy(Edition(master_paragraphs, region, building))
}
