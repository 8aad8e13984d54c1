import ./edition { Edition }
import ./marks
import ./master

pub fn edition_of(book: Str, region: Str = "", building: Str = "") -> Edition {
  Edition(master.read(book), marks.read(:region, region), marks.read(:building, building))
}
