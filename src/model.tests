// Compares the whole command with a slow model of the spec, which calls none of the real code.
import server/scenarios { run_command }
import ./main

// With so few words and names, targets often match once, twice or not at all.
type Word = mop | wax | dust | buff | wipe
type Name = halls | roof | yard

data Draft { word: Word, is_step: Bool, is_locked: Bool, cites: Word? }
data Chapter { name: Name, drafts: List<Draft>, is_numbered: Bool }

type Mark =
  | add(after: Word, under: Name?, Draft)
  | strike(Word, under: Name?)
  | replace(Name, Draft, Draft)
  | strike_section(Name)

// `cited` is the origins of the steps that the draft's reference matched.
data Item { draft: Draft, origin: Text, cited: List<Text>? = none }
data Section { name: Name, origin: Text, items: List<Item> }

// A file that's being written, a line at a time.
type File { layer: Text, text: Text = "", line_count: Int = 0 }

// Returns the line's origin, as the margin shows it.
fn File.write(edit self, line: Str) -> Text {
  @text.add("{line}\n\n")
  @line_count += 2
  "{@layer}:{@line_count - 1}"
}

// A word that follows a number such as 2.3 can't be in lower case.
fn Word.typed(self) -> Text { @name.upper_ascii() }

// Every paragraph is its word and then "step", which may begin a reference.
fn File.write_draft(edit self, draft: Draft, label: Str = "-") -> Item {
  bullet = if draft.is_step { "{label} " } else { "" }
  lock = if draft.is_locked { "[locked] " } else { "" }
  reference = if draft.cites is some(word) { "[step \"{word}\"]" } else { "step" }
  Item { draft, origin: @write("{bullet}{lock}{draft.word.typed()} {reference}") }
}

type Model { sections: List<Section> = [], unapplied: List<Text> = [] }

fn Model.find(self, word: Word, under: Name?) -> List<(Size, Size)> {
  var found = List<(Size, Size)>()
  for s, section in @sections {
    for i, item in section.items {
      if item.draft.word == word and (under is none or under == section.name) { found.push((s, i)) }
    }
  }

  found
}

fn Model.find_section(self, name: Name) -> Size? {
  if @sections.count(section => section.name == name) != 1 { return none }
  @sections.find_where(section => section.name == name)
}

fn quote(word: Word, under: Name?) -> Text {
  if under is some(name) { "\"{word}\" in section \"{name}\"" } else { "\"{word}\"" }
}

// Writes the mark to its file, and returns false if it doesn't apply.
fn Model.apply(edit self, mark: Mark, edit file: File) -> Bool {
  match mark {
    :add(word, under, draft) => {
      _ = file.write("@add after {quote(word, under)}")
      item = file.write_draft(draft)
      [(s, i)] = @find(word, under) else return false
      @sections[s].items.insert(i + 1, Item { ..item, draft: Draft { ..draft, is_step: true } })
    }
    :strike(word, under) => {
      _ = file.write("@strike {quote(word, under)}")
      [(s, i)] = @find(word, under) else return false
      if @sections[s].items[i].draft.is_locked { return false }
      @sections[s].items.remove(i)
    }
    :replace(name, first, second) => {
      _ = file.write("@replace section \"{name}\"")
      items: List<Item> = [file.write_draft(first), file.write_draft(second)]
      s = @find_section(name) else return false
      @sections[s].items.retain(item => item.draft.is_locked)
      @sections[s].items.append(items)
    }
    :strike_section(name) => {
      _ = file.write("@strike section \"{name}\"")
      s = @find_section(name) else return false
      @sections[s].items.retain(item => item.draft.is_locked)
      if @sections[s].items.is_empty() { @sections.remove(s) }
    }
  }

  true
}

fn Model.look_up_references(edit self) {
  steps = @sections.flat_map(section => section.items.filter(item => item.draft.is_step))
  for edit section in @sections {
    for edit item in section.items {
      if item.draft.cites is some(word) and item.cited is none {
        others = steps.filter(step => step.draft.word == word and step.origin != item.origin)
        item.cited = others.map(step => step.origin)
      }
    }
  }
}

fn Model.amend(edit self, layer: Str, marks: [Mark]) -> Text {
  var file = File { layer }
  for mark in marks {
    line = file.line_count + 1
    if not @apply(mark, edit file) { @unapplied.push("north/{layer}.txt:{line}") }
  }

  @look_up_references()
  file.text
}

fn Model.label(self, origin: Str) -> Text? {
  for s, section in @sections {
    for i, step in section.items.filter(item => item.draft.is_step) {
      if step.origin == origin { return "{s + 1}.{i + 1}" }
    }
  }

  none
}

fn Model.reference(self, item: Item) -> Text {
  (some(word), some(cited)) = (item.draft.cites, item.cited) else return "step"
  if cited.is_empty() { return "step [NOT FOUND: \"{word}\"]" }
  if cited.size > 1 { return "step [UNCLEAR: \"{word}\"]" }
  if @label(cited[0]) is some(label) { return "step {label}" }
  "step [REMOVED: {word.typed()} step]"
}

fn Model.page(self) -> Text {
  var page = "building: north/building.txt\nregion: north/region.txt\nmaster: master.txt\n"
  for s, section in @sections {
    page.add("{s + 1} {section.name.name.upper_ascii()} {section.origin}\n")
    for item in section.items {
      label = @label(item.origin) else ""
      warning = if item.draft.is_locked { "SAFETY:" } else { "" }
      page.add("{label} {warning} {item.draft.word.typed()} {@reference(item)} {item.origin}\n")
    }
  }

  page
}

fn rows(page: Str) -> List<Text> {
  page.lines().filter(line => not line.is_blank()).map(line => line.words().list().join(" "))
}

type Chapters = List<Chapter> where it.size <= 4
type Marks = List<Mark> where it.size <= 8

test "the command agrees with the model" (chapters: Chapters, regional: Marks, local: Marks)
    with scenarios {
  var model = Model {}, book = File { layer: "master" }
  for at, chapter in chapters {
    number = 10 + at  // Typed numbers are only labels, so they differ from the printed ones.
    origin = book.write("## {if chapter.is_numbered { "{number}. " } else { "" }}{chapter.name}")
    var items = List<Item>()
    for i, draft in chapter.drafts.first_items(3) {
      items.push(book.write_draft(draft, if chapter.is_numbered { "{number}.{i}" } else { "-" }))
    }

    model.sections.push(Section { name: chapter.name, origin, items })
  }

  model.look_up_references()
  region = model.amend("region", regional)
  building = model.amend("building", local)
  files: List<(Str, [u8])> = [
    ("book/master.txt", book.text),
    ("book/north/region.txt", region),
    ("book/north/building.txt", building),
  ]
  scenarios.run(main.main, autostart: false, files: files, () => {
    printed = run_command("print book north/building")
    expect rows(printed.stdout) == rows(model.page())

    listed = printed.stderr.lines()
    unapplied = listed.filter(line => line.contains(": not applied"))
    expect unapplied.map(line => copy line.cut_text(": ").0) == model.unapplied
    expect listed.size == unapplied.size + model.page().count("[")
    expect printed.exit_code == if listed.is_empty() { 0 } else { 1 }
  })
}
