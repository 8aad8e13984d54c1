// Names the files that one handbook is made from.
import ./handbook { Layer, Source }

pub const master_file = "master.txt"
pub const region_file = "region.txt"

// `region` is a folder's name, and `building` is the name of a file in it. A building that's in no
// region has its file beside the master.
pub data Site { region: Text? = none, building: Text? = none }

// Returns the path of one of the site's files, from the master's folder.
pub fn Site.file(self, layer: Layer) -> Text? {
  match layer {
    :master => master_file
    :region => "{try @region}/{region_file}"
    :building => if @region is some(region) { "{region}/{try @building}" } else { @building }
  }
}

pub fn Site.locate(self, source: Source) -> Text {
  file = @file(source.layer) else panic("a source is in one of the site's files")
  "{file}:{source.line}"
}

// A site goes by the name of its most local file.
pub fn Site.name(self) -> Text { @file(:building) else @file(:region) else master_file }
