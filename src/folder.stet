// Reads the supervisor's folder: the master, a folder for each region and a file for each building.
import io
import ./blocks { Mistake }
import ./crew_copy { CrewCopy }
import ./edition { Edition }
import ./handbook { Layer, Paragraph, Source, are_from }
import ./marks
import ./master
import ./site { Site }
import ./warnings

// Something that keeps a handbook from being made.
pub data Trouble { message: Text }

// Editors and version control leave files of their own about.
fn names_in(folder: Path) -> List<Text> {
  io.list_names(folder).filter(name => not name.starts_with(".") and not name.starts_with("~$"))
}

fn is_text_file(name: Str) -> Bool { name.lower_ascii().ends_with(".txt") }

// Returns every building, in order of name. A region that has no buildings is listed by itself,
// so that its file is still checked.
pub fn sites(folder: Path) -> List<Site> {
  var all = List<Site>()
  for name in names_in(folder) {
    if is_text_file(name) {
      if name.lower_ascii() != site.master_file { all.push(Site { building: name }) }
    } else if io.stat("{folder}/{name}")?.kind == :folder {
      files = names_in("{folder}/{name}").filter(file => is_text_file(file))
      buildings = files.filter(file => file.lower_ascii() != site.region_file)
      for building in buildings { all.push(Site { region: name, building }) }
      if buildings.is_empty() and not files.is_empty() { all.push(Site { region: name }) }
    }
  }

  all
}

// A layer that the site doesn't have reads as an empty file. One that it has must be there.
fn read_layer<T: Owned>(
  folder: Path,
  site: Site,
  layer: Layer,
  parse: fn(Str) -> T fails Mistake,
) -> T {
  text = if site.file(layer) is some(file) {
    path = folder.inside(file) else fail io.error(folder, :invalid)
    io.read_text(path)
  } else {
    ""
  }

  parse(text) catch mistake {
    fail Trouble {
      message: "{site.locate(Source { layer, line: mistake.line })}: {mistake.message}",
    }
  }
}

pub fn read_master(folder: Path) -> List<Paragraph> {
  claim if succeeds {
    any io.read_text(path, _) returned contents {
      path == folder.inside(site.master_file) and result == master.read(contents)
    }
  }

  claim if succeeds { are_from(:master, result) and warnings.are_whole(result) }

  read_layer(folder, Site {}, :master, text => master.read(text))
}

pub fn read_copy(folder: Path, master_paragraphs: [Paragraph], site: Site) -> CrewCopy {
  proved require are_from(:master, master_paragraphs) and warnings.are_whole(master_paragraphs)

  // Each file is read as the layer that it is, and all of its amendments go to the edition.
  claim before marks.read(layer, text) {
    if site.file(layer) is some(file) {
      any io.read_text(path, _) returned contents {
        path == folder.inside(file) and contents == text
      }
    } else {
      text == ""
    }
  }

  claim if succeeds {
    any marks.read(first, _) returned regional {
      any marks.read(second, _) returned local {
        (first, second) == (:region, :building)
          and identical(result, CrewCopy(Edition(master_paragraphs, regional, local)))
      }
    }
  }

  region = read_layer(folder, site, :region, text => marks.read(:region, text))
  building = read_layer(folder, site, :building, text => marks.read(:building, text))
  CrewCopy(Edition(master_paragraphs, region, building))
}
