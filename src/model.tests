// Compares the whole command with a slow model of the spec, which calls none of the real code.
import server/scenarios { run_command }
import ./main

// With so few words and names, targets often match once, twice or not at all.
type Word = mop | wax | dust | buff | wipe
type Name = halls | roof | yard

// A Pick chooses among the steps that a reference could name by number.
type Pick = Int where 0 <= it < 12
type Cite = quoted(Word) | one(Pick) | pair(Pick, Pick) | range(Pick, Pick)
type Form = numbered | bullet | prose

table Colon | typed: Str {
  plain     | ":"
  dashed    | ":-"
  wide      | "："
}

// A draft keeps its colon only if it and the next are both locked, which makes it a warning.
data Draft {
  word: Word,
  form: Form,
  is_locked: Bool,
  cites: Cite?,
  is_in_full: Bool,
  colon: Colon?,
}

type Drafts = List<Draft> where 1 <= it.size <= 4
data Chapter { name: Name, drafts: List<Draft>, is_numbered: Bool }

type Mark =
  | add(after: Word, under: Name?, Drafts)
  | add_before(Word, under: Name?, Drafts)
  | add_to_section(Name, Drafts)
  | add_section(beside: Name, is_before: Bool, Name, is_numbered: Bool, Drafts)
  | strike(Word, under: Name?)
  | strike_run(from: Word, to: Word, under: Name?)
  | reword(Word, under: Name?, Draft)
  | replace(Name, Drafts)
  | strike_section(Name)

// A paragraph keeps its `origin` when it's reworded, and `margin` is where its words are from.
// `cited` is the origins of the steps that the draft's reference names. A quoted one has none until
// it's looked up.
data Item {
  draft: Draft,
  origin: Text,
  margin: Text,
  is_step: Bool,
  colon: Text,
  cited: List<Text>? = none,
}

data Section { name: Name, origin: Text, items: List<Item> }

// A step of the master or of one amendment, with the numbers that were typed for it and its
// heading.
data Slot { origin: Text, chapter: Size, heading: Int?, number: Int? }

// A file that's being written, a line at a time.
type File { layer: Text, text: Text = "", line_count: Int = 0 }

// Returns the line's origin, as the margin shows it.
fn File.write(edit self, line: Str) -> Text {
  @text.add("{line}\n\n")
  @line_count += 2
  "{@layer}:{@line_count - 1}"
}

// A word that follows a number such as 2.3 can't be in lower case.
fn Word.typed(self) -> Text { @name.upper_ascii() }

// Typed numbers are only labels, so they're out of order, and differ from the printed ones.
fn typed_number(at: Size) -> Int { [3, 1, 7, 2][at] }

// Returns how a paragraph in `chapter` could name the step.
fn Slot.name(self, chapter: Size, is_in_full: Bool) -> Text? {
  number = try @number
  if @heading is some(heading) and (is_in_full or @chapter != chapter) {
    return "{heading}.{number}"
  }

  if @chapter == chapter { "{number}" } else { none }
}

// After a full number, a step has to be named in full, which takes a numbered heading.
fn Slot.name_after(self, earlier: Str, name: Str) -> Text? {
  if earlier.has('.') { "{try @heading}.{try @number}" } else { name }
}

// Returns the draft's reference as it's typed, and the steps that it names by number.
fn Draft.reference(self, slots: [Slot], chapter: Size) -> (Text, List<Text>?) {
  cite = @cites else return ("step", none)
  if cite is :quoted(word) { return ("[step \"{word}\"]", none) }

  var named = List<(Size, Text)>()
  for at, slot in slots {
    if slot.name(chapter, @is_in_full) is some(name) { named.push((at, name)) }
  }

  if named.is_empty() { return ("step", none) }
  (a, b) = match cite {
    :one(a) => (a % named.size, a % named.size)
    :pair(a, b) | :range(a, b) => (a % named.size, b % named.size)
    :quoted(_) => panic("it has been handled")
  }

  (first, last) = (named[min(a, b)], named[max(a, b)])
  match cite {
    :range(_, _) if slots[last.0].name_after(first.1, last.1) is some(end) =>
      ("[step {first.1} to {end}]", slots[first.0..=last.0].map(slot => slot.origin))
    :pair(_, _) if slots[first.0].name_after(last.1, first.1) is some(other) =>
      ("[step {last.1} or {other}]", [last.0, first.0].map(at => slots[at].origin))
    else => ("[step {first.1}]", List.filled(1, slots[first.0].origin))
  }
}

// Writes the whole master, or else the text of one amendment, which is one chapter with no heading.
// Every paragraph is its word and then "step", which may begin a reference.
fn File.write_passage(edit self, chapters: [Chapter], is_added: Bool = false) -> List<Section> {
  is_master = @layer == "master"
  var slots = List<Slot>(), line = @line_count + 1
  for c, chapter in chapters {
    if is_master { line += 2 }
    for at, draft in chapter.drafts {
      if is_added or draft.form != :prose {
        slots.push(Slot {
          origin: "{@layer}:{line}",
          chapter: c,
          heading: if chapter.is_numbered { 10 + c } else { none },
          number: if draft.form == :numbered { typed_number(at) } else { none },
        })
      }

      line += 2
    }
  }

  var sections = List<Section>()
  for c, chapter in chapters {
    heading = "## {if chapter.is_numbered { "{10 + c}. " } else { "" }}{chapter.name}"
    origin = if is_master { @write(heading) } else { "" }
    var items = List<Item>()
    for at, draft in chapter.drafts {
      label: Text = match draft.form {
        :numbered if chapter.is_numbered and draft.is_in_full => "{10 + c}.{typed_number(at)} "
        :numbered => "{typed_number(at)}. "
        :bullet => "- "
        :prose => ""
      }

      lock = if draft.is_locked { "[locked] " } else { "" }
      (reference, cited) = draft.reference(slots, c)
      has_list = draft.is_locked and chapter.drafts.get(at + 1)?.is_locked == true
      colon = if has_list { draft.colon?.typed else "" } else { "" }
      margin = @write("{label}{lock}{draft.word.typed()} {reference}{colon}")
      items.push(Item {
        draft,
        origin: margin,
        margin,
        colon,
        is_step: is_added or draft.form != :prose,
        cited,
      })
    }

    sections.push(Section { name: chapter.name, origin, items })
  }

  sections
}

fn File.write_text(edit self, drafts: [Draft], is_added: Bool) -> List<Item> {
  @write_passage([Chapter { name: :halls, drafts, is_numbered: false }], is_added)[0].items
}

// `words` has the last word of each paragraph that was ever in the handbook, by its origin.
type Model { sections: List<Section>, unapplied: List<Text> = [], words: Map<Text, Word> = Map() }

fn Model.find(self, word: Word, under: Name?) -> List<(Size, Size)> {
  var found = List<(Size, Size)>()
  for s, section in @sections {
    for i, item in section.items {
      if item.draft.word == word and (under is none or under == section.name) { found.push((s, i)) }
    }
  }

  found
}

fn Model.find_section(self, name: Name) -> Size? {
  if @sections.count(section => section.name == name) != 1 { return none }
  @sections.find_where(section => section.name == name)
}

// Says whether the item is a warning, or any but the last of the locked items after one.
fn Section.has_more_of_list(self, at: Size) -> Bool {
  for start, item in @items {
    if item.colon.is_empty() { continue }
    var last = start
    while @items.get(last + 1)?.draft.is_locked == true { last += 1 }
    if start <= at < last { return true }
  }

  false
}

fn quote(word: Word, under: Name?) -> Text {
  if under is some(name) { "\"{word}\" in section \"{name}\"" } else { "\"{word}\"" }
}

// Writes the mark to its file, and returns false if it doesn't apply.
fn Model.apply(edit self, mark: Mark, edit file: File) -> Bool {
  match mark {
    :add(word, under, drafts) => {
      _ = file.write("@add after {quote(word, under)}")
      items = file.write_text(drafts, is_added: true)
      [(s, i)] = @find(word, under) else return false
      if @sections[s].has_more_of_list(i) { return false }
      for at, item in items { @sections[s].items.insert(i + 1 + at, item) }
    }
    :add_before(word, under, drafts) => {
      _ = file.write("@add before {quote(word, under)}")
      items = file.write_text(drafts, is_added: true)
      [(s, i)] = @find(word, under) else return false
      if i > 0 and @sections[s].has_more_of_list(i - 1) { return false }
      for at, item in items { @sections[s].items.insert(i + at, item) }
    }
    :add_to_section(name, drafts) => {
      _ = file.write("@add after section \"{name}\"")
      items = file.write_text(drafts, is_added: true)
      s = @find_section(name) else return false
      @sections[s].items.append(items)
    }
    :add_section(beside, is_before, name, is_numbered, drafts) => {
      _ = file.write("@add {if is_before { "before" } else { "after" }} section \"{beside}\"")
      origin = file.write("## {if is_numbered { "7. " } else { "" }}{name}")
      items = file.write_text(drafts, is_added: false)
      s = @find_section(beside) else return false
      if @sections.any(section => section.name == name) { return false }
      @sections.insert(if is_before { s } else { s + 1 }, Section { name, origin, items })
    }
    :strike(word, under) => {
      _ = file.write("@strike {quote(word, under)}")
      [(s, i)] = @find(word, under) else return false
      if @sections[s].items[i].draft.is_locked { return false }
      @sections[s].items.remove(i)
    }
    :strike_run(from, to, under) => {
      _ = file.write("@strike from \"{from}\" to {quote(to, under)}")
      [(s, first)] = @find(from, under) else return false
      [(t, last)] = @find(to, under) else return false
      if s != t or last < first { return false }
      edit items = @sections[s].items
      had = items.size
      for i in reverse first..last + 1 {
        if not items[i].draft.is_locked { items.remove(i) }
      }

      if items.size == had { return false }
    }
    :reword(word, under, draft) => {
      _ = file.write("@replace {quote(word, under)}")
      typed = file.write_text([draft], is_added: false)[0]
      [(s, i)] = @find(word, under) else return false
      edit item = @sections[s].items[i]
      if item.draft.is_locked { return false }

      // By number, a lone paragraph can name only itself.
      cited = typed.cited.map(steps => List.filled(steps.size, item.origin))
      item = Item { ..typed, origin: item.origin, is_step: item.is_step or typed.is_step, cited }
    }
    :replace(name, drafts) => {
      _ = file.write("@replace section \"{name}\"")
      items = file.write_text(drafts, is_added: false)
      s = @find_section(name) else return false
      @sections[s].items.retain(item => item.draft.is_locked)
      @sections[s].items.append(items)
    }
    :strike_section(name) => {
      _ = file.write("@strike section \"{name}\"")
      s = @find_section(name) else return false
      @sections[s].items.retain(item => item.draft.is_locked)
      if @sections[s].items.is_empty() { @sections.remove(s) }
    }
  }

  true
}

fn Model.look_up_references(edit self) {
  steps = @sections.flat_map(section => section.items.filter(item => item.is_step))
  for edit section in @sections {
    for edit item in section.items {
      if item.draft.cites is some(:quoted(word)) and item.cited is none {
        others = steps.filter(step => step.draft.word == word and step.origin != item.origin)
        item.cited = others.map(step => step.origin)
      }
    }
  }
}

fn Model.amend(edit self, layer: Str, marks: [Mark]) -> Text {
  var file = File { layer }
  for mark in marks {
    for item in @sections.flat_map(section => section.items) {
      @words[item.origin] = item.draft.word
    }

    line = file.line_count + 1
    if not @apply(mark, edit file) { @unapplied.push("north/{layer}.txt:{line}") }
  }

  @look_up_references()
  file.text
}

// Returns the numbers of a step's section, and of the step within it.
fn Model.number(self, origin: Str) -> (Int, Int)? {
  for s, section in @sections {
    for i, step in section.items.filter(item => item.is_step) {
      if step.origin == origin { return (s + 1, i + 1) }
    }
  }

  none
}

fn Model.label(self, origin: Str) -> Text? { @number(origin).map(((s, i)) => "{s}.{i}") }

fn Model.mention(self, origin: Str) -> Text {
  @label(origin) else "[REMOVED: {@words[origin].typed()} step]"
}

// Says whether a crew that read "first to last" would find just these steps.
fn Model.is_unbroken(self, origins: [Text]) -> Bool {
  (some((s, first)), some((t, last))) =
    (@number(origins[0]), @number(origins[origins.size - 1])) else return false
  s == t
    and @sections[s - 1].items
        .filter(item => item.is_step)[first - 1..last]
        .map(item => item.origin)
      == origins
}

fn Model.reference(self, item: Item) -> Text {
  (some(cite), some(cited)) = (item.draft.cites, item.cited) else return "step"
  if cite is :quoted(word) and cited.size != 1 {
    return "step [{if cited.is_empty() { "NOT FOUND" } else { "UNCLEAR" }}: \"{word}\"]"
  }

  mentions = cited.map(origin => @mention(origin))
  last = mentions[mentions.size - 1]
  if cited.size == 1 { return "step {last}" }
  if cite is :pair(_, _) { return "step {mentions[0]} or {last}" }
  if @is_unbroken(cited) { return "step {mentions[0]} to {last}" }
  "step {mentions[..mentions.size - 1].join(", ")} and {last}"
}

// Returns where each broken reference is, as the list shows it.
fn Model.broken(self) -> List<Text> {
  @sections.flat_map(section => section.items).flat_map(item => {
    place = "{if item.margin.starts_with("master") { "" } else { "north/" }}{item.margin}"
    List.filled(@reference(item).count("["), place.replace(":", ".txt:"))
  })
}

fn Model.page(self) -> Text {
  var page = "building: north/building.txt\nregion: north/region.txt\nmaster: master.txt\n"
  for s, section in @sections {
    page.add("{s + 1} {section.name.name.upper_ascii()} {section.origin}\n")
    for item in section.items {
      label = @label(item.origin) else ""
      warning = if item.draft.is_locked { "SAFETY:" } else { "" }
      words = "{item.draft.word.typed()} {@reference(item)}{item.colon}"
      page.add("{label} {warning} {words} {item.margin}\n")
    }
  }

  page
}

// Returns a line for each paragraph, with its margin last, however the paragraph was wrapped.
fn paragraphs(page: Str) -> List<Text> {
  var all = List<List<Text>>()
  for at, line in page.lines().filter(line => not line.is_blank()) {
    words = line.words().map(word => copy word)
    if at < 3 or words[words.size - 1].cut(':').0 is "master" | "region" | "building" {
      all.push(words)
    } else {
      edit last = all[all.size - 1]
      last.replace_range(last.size - 1, last.size - 1, words)
    }
  }

  all.map(words => words.join(" "))
}

type Chapters = List<Chapter> where it.size <= 4
type Marks = List<Mark> where it.size <= 8

fn compare_with_model(chapters: [Chapter], regional: [Mark], local: [Mark]) {
  var book = File { layer: "master" }
  short = chapters.map(chapter => Chapter { ..chapter, drafts: chapter.drafts.first_items(4) })
  var model = Model { sections: book.write_passage(short) }
  model.look_up_references()
  region = model.amend("region", regional)
  building = model.amend("building", local)
  files: List<(Str, [u8])> = [
    ("book/master.txt", book.text),
    ("book/north/region.txt", region),
    ("book/north/building.txt", building),
  ]
  scenarios.run(main.main, autostart: false, files: files, () => {
    printed = run_command("print book north/building")
    expect paragraphs(printed.stdout) == paragraphs(model.page())

    listed = printed.stderr.lines()
    expect listed.map(line => copy line.cut_text(": ").0) == model.unapplied + model.broken()
    expect listed.count(line => line.contains(": not applied")) == model.unapplied.size
    expect printed.exit_code == if listed.is_empty() { 0 } else { 1 }
  })
}

test "the command agrees with the model" (chapters: Chapters, regional: Marks, local: Marks)
    with scenarios {
  compare_with_model(chapters, regional, local)
}

// Above, a run's ends seldom both match once. Here no two of the master's paragraphs share a word.
test "a run is struck as the model has it" (
  drafts: [Draft; 5],
  from: Word,
  to: Word,
  earlier: Mark?,
) with scenarios {
  apart = List.filled_by(5, at => Draft { ..drafts[at], word: Word.all[at] })
  chapters = [
    Chapter { name: :halls, drafts: apart[..4], is_numbered: true },
    Chapter { name: :roof, drafts: apart[4..], is_numbered: true },
  ]
  regional: List<Mark> = if earlier is some(mark) { [mark] } else { [] }
  compare_with_model(chapters, regional, [:strike_run(from, to, none)])
}
