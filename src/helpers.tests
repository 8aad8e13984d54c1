import ./crew_copy { CrewCopy }
import ./edition { Edition }
import ./marks
import ./master

pub fn edition_of(book: Str, region: Str = "", building: Str = "") -> Edition {
  Edition(master.read(book), marks.read(:region, region), marks.read(:building, building))
}

pub fn copy_of(book: Str, region: Str = "", building: Str = "") -> CrewCopy {
  CrewCopy(edition_of(book, region, building))
}
