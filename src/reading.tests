// Draws the ways that a supervisor might type her files, and checks what the crew would get.
import ./crew_copy { CrewCopy }
import ./handbook { Layer }
import ./helpers { copy_of }
import ./lines { Mistake }
import ./page
import ./site { Site }
import ./wording

data Files { book: Text, region: Text = "", building: Text = "" }
type Reading = accepted(CrewCopy) | refused(Mistake)

fn Files.crew_copy(self) -> CrewCopy { copy_of(@book, @region, @building) }

// Returns a mistake as a value, so that two readings can be compared however they end.
fn Files.read(self) -> Reading {
  crew_copy = @crew_copy() catch mistake { return :refused(mistake) }
  :accepted(crew_copy)
}

// One of the three files is `file`, and the others are as plain as they can be.
fn files_with(layer: Layer, file: Str) -> Files {
  match layer {
    :master => Files { book: file }
    :region => Files { book: "- Sweep.", region: file }
    :building => Files { book: "- Sweep.", building: file }
  }
}

fn copy_with(layer: Layer, file: Str) -> CrewCopy { files_with(layer, file).crew_copy() }

type Lock = unlocked | before_number | after_number

fn Lock.write(self, number: Str, words: Str) -> Text {
  match self {
    :unlocked => "{number}{words}"
    :before_number => "[locked] {number}{words}"
    :after_number => "{number}[locked] {words}"
  }
}

// The ways to number step N under a heading that's numbered 2.
table Style     | pattern: Str | is_allowed: Bool {
  short         | "N. "        | true
  bracket       | "N) "        | true
  full          | "2.N "       | true
  full_stop     | "2.N. "      | true
  other_section | "3.N "       | false
  deep          | "2.N.1 "     | false
  full_bracket  | "2.N) "      | false
  tight         | "N."         | false
  tight_bracket | "N)"         | false
  tight_full    | "2.N"        | false
}

type Skip = Int where -1 <= it <= 1

// `skip` puts the step's number out of turn, so that numbers also repeat or look wrapped.
data Step { style: Style, skip: Skip, lock: Lock, has_stop: Bool, has_gap: Bool }
type Steps = List<Step> where it.size <= 5

fn Step.words(self, at: Int) -> Text { "Task{at}{if @has_stop { "." } else { "" }}" }

fn write_steps(steps: [Step]) -> Text {
  var text = ""
  for at, step in steps {
    if step.has_gap { text.add("\n") }
    number = step.style.pattern.replace("N", "{at + 1 + step.skip}")
    text.add("{step.lock.write(number, step.words(at))}\n")
  }

  text
}

// Returns the steps that the crew gets, with `text` under the heading in the master, or else put
// there by the region.
fn steps_from(layer: Layer, heading: Str, text: Str, building: Str = "") -> List<Text> {
  crew_copy = if layer == :master {
    copy_of("{heading}\n{text}", "", building)
  } else {
    copy_of(heading, "@replace section \"Halls\"\n{text}", building)
  }

  crew_copy.entries.filter(entry => entry.kind == :step).map(entry => entry.text)
}

test "numbered lines are separate steps, or the file is refused" (steps: Steps) {
  layer = each(Layer.master, :region)
  heading = each("## 2. Halls", "## Halls")
  text = write_steps(steps)
  printed = steps_from(layer, heading, text) catch _ { return }
  expect printed.size == steps.size
  for at, step in steps {
    expect printed[at] == step.words(at)
    others = printed.filter(words => words != step.words(at) or step.lock != :unlocked)
    expect steps_from(layer, heading, text, "@strike \"task{at}\"") == others
  }
}

test "2.3 is the same as 3., in a mistake as in a handbook" (steps: Steps) {
  allowed = steps.map(step => {
    Step { ..step, style: if step.style.is_allowed { step.style } else { :full } }
  })

  short = steps.map(step => Step { ..step, style: :short })
  ending = each("", "\nSee [step 2].", "## 3. Roof\nSee [steps 2.1 to 2.2].")
  region = `@strike "task0"`
  expect Files { book: "## 2. Halls\n{write_steps(allowed)}{ending}", region }.read()
    == Files { book: "## 2. Halls\n{write_steps(short)}{ending}", region }.read()
}

test "any other number is a mistake at its line, unless it's escaped or indented" {
  line = each(
    "2.2 litres",
    "2.2. éponges",
    "2.2",
    "2.2L",
    "2.2.Mop",
    "2.2) Mop",
    "2.2.. Mop",
    "2.1.1 Mop",
    "1.2 Mop",
    "2.99999999999999999999 Mop",
    "3.Mop",
    "3)mop",
    "3.(Daily) mop",
    "3)20 towels",
  )
  above = each("2.1 Sweep.", "[locked] Vent.", "Be quiet.", "2.1 Sweep.\n", "")
  book = "## 2. Halls\n{above}\n"
  expect copy_of("{book}{each("", "[locked] ")}{line}") fails mistake
    and mistake.line == book.count("\n") + 1
  expect copy_of("{book}\\{line}").entries.last()?.text.ends_with(line) == true
  if above is "2.1 Sweep." | "[locked] Vent." {
    expect copy_of("{book}  {line}").entries[1].text.ends_with(". {line}")
  } else {
    expect copy_of("{book}  {line}") fails Mistake { .. }
  }
}

test "a step is numbered in full only in the master, under a heading with that number" {
  above = each("", "# 2. Book", "## Halls", "## 2 Halls", "## 3. Halls", "## 2. Roof\n## Halls")
  expect copy_of("\n{above}\n2.1 Mop.") fails mistake and mistake.line == above.count("\n") + 3
  mark = each(`@replace section "Halls"`, `@add after "sweep"`)
  expect copy_of("## 2. Halls\n2.1 Sweep.", "{mark}\n2.2 Mop.") fails Mistake { line: 2, .. }
}

// Most paragraphs are locked, so that warnings often lead on to one another.
table Item        | pattern: Str               | is_locked: Bool | has_colon: Bool {
  warning         | "[locked] W:"              | true            | true
  warning_step    | "- [locked] W："           | true            | true
  wrapped_warning | "[locked] W\nwith: "       | true            | true
  whole_warning   | "[locked] W:\n  - ammonia" | true            | false
  locked_step     | "- [locked] W"             | true            | false
  locked_prose    | "[locked] W: stay out."    | true            | false
  step            | "- W"                      | false           | false
  lead_in         | "- W:"                     | false           | true
}

table Gap | written: Str {
  close   | "\n"
  blank   | "\n\n"
  note    | "\n@note Why:\n"
}

type Items = List<(Item, Gap)> where 1 <= it.size <= 4

// A file that's being written, and the first line of each paragraph in it that's a mistake.
type Typescript { text: Text = "", mistakes: List<Int> = [] }

fn Item.is_warning(self) -> Bool { @is_locked and @has_colon }
fn Item.has_bullet(self) -> Bool { @pattern.starts_with("-") }

// Says whether a reader could take the item for more of the locked text above it.
fn looks_attached(items: [(Item, Gap)], at: Size) -> Bool {
  (above, gap) = items.get(at - 1) else return false
  if gap == :blank { return false }
  if above.is_locked and not above.has_bullet() and items[at].0.has_bullet() { return true }
  for first in 1..at {
    is_unbroken = items[first..at].all(((_, below)) => below != :blank)
    if items[first - 1].0.is_warning() and is_unbroken { return true }
  }

  false
}

// Writes a heading or a mark, and paragraphs whose words are `name` and their position.
fn Typescript.write(edit self, opening: Str, name: Str, items: [(Item, Gap)]) {
  @text.add("{opening}\n")
  for at, (item, gap) in items {
    is_followed = items.get(at + 1) is some((next, _)) and next.is_locked
    if (item.has_colon and item.is_locked != is_followed)
        or (not item.is_locked and looks_attached(items, at)) {
      @mistakes.push(@text.count("\n") + 1)
    }

    @text.add("{item.pattern.replace("W", "{name}{at}")}{gap.written}")
  }
}

test "a warning that ends with a colon always has its own locked text directly after it" (
  halls: Items,
  added: Items,
) {
  var book = Typescript {}, region = Typescript {}
  book.write("## Halls", "hall", halls)
  book.write("## Roof", "roof", [(:locked_step, :close)])
  region.write(each(`@add after "hall0"`, `@replace section "Halls"`), "added", added)
  region.write(`@add after "roof0"`, "last", [(:locked_step, :close)])
  building = each("", `@strike section "Halls"`, "@strike \"hall1\"\n@strike \"added1\"")
  mistakes = book.mistakes + region.mistakes
  entries = copy_of(book.text, region.text, building).entries catch mistake {
    expect mistake.line == mistakes.first()
    return
  }

  for at, entry in entries {
    if entry.is_locked and entry.text.char_list().last() is some(':' | '：') {
      expect entries.get(at + 1) is some(next)
        and next.is_locked
        and next.source.layer == entry.source.layer
    }
  }

  expect mistakes.is_empty()
}

// The ways to begin a paragraph, where N is its number.
const labels: List<Text> = ["- ", "* ", "• ", "N. ", "N) ", ""]

type Label = Int where 0 <= it < 6
type Entries = List<(Label, Lock, Bool)> where 1 <= it.size <= 4

test "a list that's typed without a gap is refused, or survives whole" (entries: Entries) {
  var text = "[locked] Avoid:{each(Gap.all).written}{each("", "- ", "1. ")}[locked] Acid.\n"
  for at, (label, lock, has_note) in entries {
    if has_note { text.add("@note Agreed.\n") }
    text.add("{lock.write(labels[label].replace("N", "{at + 2}"), "Item{at}.")}\n")
  }

  strike = `@strike section "Halls"`
  crew_copy = {
    if each(true, false) {
      copy_of("## Halls\n{text}", strike)
    } else {
      copy_of("## Halls", "@replace section \"Halls\"\n{text}", strike)
    }
  } catch _ {
    return
  }

  expect crew_copy.entries.sum(entry => entry.text.count("Item")) == entries.size
}

// The ways to type a lead-in's colon, with what may follow it.
const colons: List<Text> = [":", "：", ":-", ":**", ": —", ":\u{200b}", "\nof these:"]

const removals: List<Text> = [
  `@strike "never"`,
  `@strike section "Halls"`,
  `@strike from "never" to "bleach"`,
  "@replace \"never\"\nAlways.",
  "@replace section \"Halls\"\nAlways.",
]

test "a lead-in above locked text is refused at its line, or survives every amendment" (
  lead_in: (Label, Lock),
  item: (Label, Bool),
  gap: Gap,
) {
  first = lead_in.1.write(labels[lead_in.0].replace("N", "1"), "Never do any{each(colons)}")
  lock: Lock = if item.1 { :before_number } else { :after_number }
  text = "{first}{gap.written}{lock.write(labels[item.0].replace("N", "2"), "Mix bleach.")}"
  is_out_of_turn = labels[item.0].has('N') and not labels[lead_in.0].has('N') and gap != :blank
  files: List<(Text, Text)> = [
    ("## Halls\n{text}", ""),
    ("## Halls", "@add after section \"Halls\"\n{text}"),
    ("## Halls", "@replace section \"Halls\"\n{text}"),
  ]
  for (book, region) in files {
    for removal in removals {
      entries = copy_of(book, region, removal).entries catch mistake {
        expect if lead_in.1 == :unlocked {
          mistake.line == 2
        } else {
          is_out_of_turn and mistake.line == text.count("\n") + 2
        }

        continue
      }

      expect entries[1].text.starts_with("Never do any") and entries[2].text == "Mix bleach."
    }
  }
}

// Where a note may stand. The first is the top of any file.
table Above       | in_master: Str             | in_amendments: Str {
  nothing         | ""                         | ""
  opening         | "## 2. Halls\n"            | "@add after \"sweep\"\n"
  title_or_strike | "# Book\n"                 | "@strike \"sweep\"\n"
  prose           | "Be quiet.\n"              | "@add after \"sweep\"\nDust.\n"
  step            | "## 2. Halls\n2.1 Dust.\n" | "@add after \"sweep\"\n1. Dust.\n"
  warning         | "[locked] Wear:\n"         | "@add after \"sweep\"\n[locked] Wear:\n"
  blank           | "- Dust.\n\n"              | "@add after \"sweep\"\nDust.\n\n"
}

// None of these begins a step, though some look as if they might.
const remarks: List<Text> = [
  "leaves the key",
  "Leaves the key.",
  `\- leaves the key`,
  "-5 outside",
  "a) the key",
  "[step 1] is skipped",
  "1.5 litres",
  "1.5 L",
  "2.2 litres",
  "3.Key",
  `strike "the key"`,
]

test "plain prose directly below a note is refused at its line, in any file" (
  layer: Layer,
  above: Above,
  has_earlier_note: Bool,
) {
  before = if layer == :master { above.in_master } else { above.in_amendments }
  earlier = if has_earlier_note { "@note Agreed.\n" } else { "" }
  noted = "{before}{earlier}{each("@note He", "  @NOTE: he", "@note")}\n"
  for indent in ["", "  ", "\t"] {
    for remark in remarks {
      expect copy_with(layer, "{noted}{indent}{remark}") fails mistake
        and mistake.line == noted.count("\n") + 1
        and mistake.message.contains("@note, or put a blank line above it")
    }
  }
}

// A note moves the lines below it, so this has just the crew's words, or else the mistake's.
fn Reading.without_line_numbers(self) -> Text {
  match self {
    :accepted(crew_copy) =>
      "{crew_copy.entries.map(entry => (entry.kind, entry.is_locked, entry.text))}"
    :refused(mistake) => mistake.message
  }
}

test "a note makes no difference to any other line below it" (layer: Layer, above: Above) {
  before = if layer == :master { above.in_master } else { above.in_amendments }
  others: List<Text> = [
    "",
    " \nMop.",
    "- Mop.",
    "2. Mop.",
    "[locked] Vent.",
    "## Roof",
    "# Book",
    `@strike "dust"`,
    "@note Or June.",
  ]
  in_full: List<Text> = if before.starts_with("## 2.") { ["2.2 Mop."] } else { [] }
  for below in others + in_full {
    for indent in ["", "  "] {
      expect files_with(layer, "{before}@note In May.\n{indent}{below}")
          .read()
          .without_line_numbers()
        == files_with(layer, "{before}{indent}{below}").read().without_line_numbers()
    }
  }
}

table Term | typed: Str    | printed: Str {
  plain    | "bleach"      | "bleach"
  capitals | "NEVER"       | "NEVER"
  ratio    | "1:10"        | "1:10"
  amount   | `\1.5`        | "1.5"
  brackets | `\[acid]`     | "[acid]"
  path     | `C:\keys`     | `C:\keys`
  curled   | "“don’t”"     | "“don’t”"
  accented | "cafe\u{301}" | "cafe\u{301}"
  wide     | "请拖地板。"  | "请拖地板。"
  symbol   | "⚠\u{fe0f}"   | "⚠\u{fe0f}"
}

const spaces: List<Text> = [" ", "   ", "\t", "\u{a0}", "\u{3000}", "\n", "\r\n", " \n  "]

// The proofs take a line's words as the library splits them, so this tries every kind of space.
test "a locked paragraph is printed in the words that were typed" (
  terms: List<(Term, u8)>,
  layer: Layer,
) {
  rest = terms.map(((term, space)) => spaces[Int(space) % spaces.size] + term.typed).join("")
  added = "@replace section \"Halls\"\n[locked] Mind{rest}\n"
  strike = `@strike section "Halls"`
  crew_copy = match layer {
    :master => copy_of("## Halls\n[locked] Mind{rest}", strike, strike)
    :region => copy_of("## Halls", added, strike)
    :building => copy_of("## Halls", "", added + strike)
  }

  var printed = page.lay_out(Site {}, crew_copy).cut_text("SAFETY:").1?.words().list() else []
  printed.retain(word => word != "{layer.name}:2")
  expect printed == ["Mind"] + terms.map(((term, _)) => term.printed)
}

const unseen: List<Text> = ["\u{200b}", "\u{feff}", "\u{200f}", "\u{ad}", "\u{2060}\u{fe0f}"]

// These have every kind of line.
const full_master = """
  # Book
  Be quiet.

  Sign in.
  ## 2. Halls
  @note Agreed.
  1. Sweep.
  2.2 Mop, using
    3) soap.
  [locked] 3. Vent.
  • [locked] Wear:
  [locked] gloves
  ## Roof
  - Do [steps 2.1 to 2.2].
  """

const full_amendments = """
  @add after "sweep"
  Dust.
  @note Agreed.

  Do [step "vent"].
  @strike "quiet"
  """

const full_files = Files { book: full_master, building: full_amendments }

// Returns what the crew would see and how much would be listed, or none if a file was refused.
fn Reading.visible_text(self) -> Text? {
  :accepted(crew_copy) = self else return none
  var all = "{crew_copy.unapplied.size} {crew_copy.broken.size}\n"
  for entry in crew_copy.entries {
    all.add("{entry.source} {entry.kind} {entry.number} {entry.is_locked} {entry.text}\n")
  }

  for hidden in unseen { all = all.replace(hidden, "") }
  all
}

// Returns `text` with `hidden` put in at each place in turn, and whether that's a line's start.
fn insertions(text: Str, hidden: Str) -> List<(Text, Bool)> {
  List.filled_by(text.char_count() + 1, count => {
    start = text.first_chars(count)
    ("{start}{hidden}{text[start.size..]}", start.is_empty() or start.ends_with("\n"))
  })
}

test "a file with an invisible character is read as it looks, or is refused" {
  hidden = unseen[each(0..unseen.size)]
  expected = full_files.read().visible_text()
  expect expected is not none
  for (book, is_at_start) in insertions(full_master, hidden) {
    actual = Files { ..full_files, book }.read().visible_text()
    expect actual == expected or (actual is none and not is_at_start)
  }

  for (building, is_at_start) in insertions(full_amendments, hidden) {
    actual = Files { ..full_files, building }.read().visible_text()
    expect actual == expected or (actual is none and not is_at_start)
  }
}

test "an invisible character doesn't hide a mistake" {
  mistaken = each(
    "3.Mop",
    "(a) Mop",
    "[locked] 3.) Mop",
    "•Mop",
    "2.1.1 Mop",
    "See step 1.",
    "See section 2.",
    "[step 1] and 2",
    "[step 1]0",
    "[locked] Wear:",
    "@note He\nis late.",
    `Strike "mop"`,
  )
  for (text, _) in insertions(mistaken, unseen[each(0..unseen.size)]) {
    expect copy_with(:building, "@add after \"sweep\"\n1. Dust.\n{text}") fails Mistake { .. }
  }
}

test "what some editors show as a new line is never read as a space" {
  separator = each("\r", "\u{b}", "\u{c}", "\u{85}", "\u{2028}", "\u{2029}")
  expect copy_of(full_master.replace("\n", separator)) fails Mistake { .. }
  expect copy_of(full_master, "", "@note Agreed.{separator}@strike \"quiet\"") fails Mistake { .. }
}

// Each of these may come before a paragraph's first word, and none is printed as a word.
const openings: List<Text> = [
  "- ",
  "1. ",
  "-\n",
  "\n",
  "  ",
  "\u{200b}",
  "\\",
  "[locked] ",
  "@note\n",
]

test "only a locked paragraph is printed as beginning with SAFETY:" (
  picks: List<u8>,
  layer: Layer,
) {
  opening = picks.first_items(4).map(pick => openings[Int(pick) % openings.size]).join("")
  mark = if layer == :master { "" } else { "@add after \"sweep\"\n" }
  for (label, _) in insertions("SAFETY:", each("", "\u{200b}")) {
    crew_copy = copy_with(layer, "{mark}{opening}{label} Vent.") catch _ { continue }
    printed = wording.visible(page.lay_out(Site {}, crew_copy)).lines()
    expect printed.count(row => row.size > 7 and row[7..].starts_with("SAFETY:"))
      == crew_copy.entries.count(entry => entry.is_locked)
  }
}

// Ways to begin a list's item that don't begin a step. X is any letter, and N any number.
const foreign_labels: List<Text> = [
  "X) ",
  "X. ",
  "(X) ",
  "(N) ",
  "N.) ",
  "– ",
  "–",
  "— ",
  "—",
  "◦ ",
  "◦",
  "▪ ",
  "▪\u{fe0f} ",
  "-",
  "•",
]

test "an item that isn't a step is a mistake at its line, unless it's escaped or indented" (
  letter: u8,
  is_capital: Bool,
  number: u16,
  layer: Layer,
) {
  x = Char((if is_capital { u8('A') } else { u8('a') }) + letter % 26)
  above = each("- Dust.\n", "[locked] Vent.\n", "Be quiet.\n", "- Dust.\n\n")
  before = "{if layer == :master { "## Halls" } else { `@add after "sweep"` }}\n{above}"
  is_open = above is "- Dust.\n" | "[locked] Vent.\n"
  for label in foreign_labels {
    item = "{label.replace("N", "{number}").replace("X", "{x}")}Écurer."
    for lock in ["", "[locked] ", "[LOCKED]"] {
      expect copy_with(layer, "{before}{lock}{item}") fails mistake
        and mistake.line == before.count("\n") + 1
      expect ends_as(copy_with(layer, "{before}{lock}\\{item}"), item)
    }

    if is_open {
      for start in [" ", "  ", "\t", "  \\"] {
        expect ends_as(copy_with(layer, "{before}{start}{item}"), ". {item}")
      }
    } else {
      expect copy_with(layer, "{before}  {item}") fails Mistake { .. }
    }
  }
}

// Says whether the last paragraph ends with these words, and has no backslash.
fn ends_as(crew_copy: CrewCopy, words: Str) -> Bool {
  crew_copy.entries.last() is some(last) and last.text.ends_with(words) and not last.text.has('\\')
}

// How much further a line is indented than the step above it.
table Margin | written: Str | is_slip: Bool {
  space      | " "          | true
  hard_space | "\u{a0}"     | true
  two_spaces | "  "         | false
  tab        | "\t"         | false
  space_tab  | " \t"        | false
}

test "an indented step is part of the one above only if the indent can't be a slip" (
  lock: Lock,
  style: Style,
  has_more: Bool,
) {
  margin = each(Margin.all)
  base = each("", " ", "\t")
  upper = lock.write(each("- ", "1. ", "2.1 "), "Sweep.")
  lower = "{if style.is_allowed { style.pattern.replace("N", "2") } else { "• " }}Mop."
  above = "## 2. Halls\n{base}{upper}\n{if has_more { "Slowly.\n" } else { "" }}"
  book = "{above}{base}{margin.written}{lower}"
  if margin.is_slip {
    expect copy_of(book) fails mistake and mistake.line == above.count("\n") + 1
    expect copy_of("{above}\n{base}{margin.written}{lower}").entries.size == 3
  } else {
    expect copy_of(book).entries.size == 2
  }
}

test "wherever a note or a mark is typed after a space, its words don't reach a crew" {
  mark = each("@note", "@NOTE:", "@Add", "@strike", "@replace", "\u{200b}@no\u{ad}te")
  remark = "{each(" ", "\t", "\u{a0}")}{mark} careless "
  for (book, _) in insertions(full_master, remark) {
    expect Files { ..full_files, book }.read().visible_text()?.contains("careless") != true
  }

  for (building, _) in insertions(full_amendments, remark) {
    expect Files { ..full_files, building }.read().visible_text()?.contains("careless") != true
  }
}

test "a mark's word is a mistake at its own line, and other words with an @ aren't" (layer: Layer) {
  before = "{if layer == :master { "## Halls" } else { `@add after "sweep"` }}\n- Dust\nand tag "
  word = each("note", "add", "strike", "replace")
  for ending in ["", ".", ", then", "-taker", "'s", "他", "그", "５"] {
    expect copy_with(layer, "{before}@{word}{ending}") fails Mistake { line: 3, .. }
    expect ends_as(copy_with(layer, "{before}\\@{word}{ending}"), " @{word}{ending}")
  }

  for text in ["jo@{word}.org", "@{word}s", "@{word}2", "@{word}é", "@ {word}", "@desk"] {
    expect ends_as(copy_with(layer, "{before}{text}"), text)
  }
}

test "a # directly after a lock is a mistake at its line, in any file, unless it's escaped" (
  layer: Layer,
  label: Label,
  gap: Gap,
) {
  opening = if layer == :master { "## Halls" } else { `@add after "sweep"` }
  before = "{opening}\n{each("", "1. Dust.", "- [locked] Vent.")}{gap.written}"
  number = labels[label].replace("N", "2")
  for lock in ["[locked] ", "[LOCKED]", "[locked]\u{a0}\u{200b}"] {
    for heading in ["## Roof", "## 3. Roof", "# Book", "##Roof", "#3 bucket", "#"] {
      for indent in ["", "\t"] {
        expect copy_with(layer, "{before}{indent}{number}{lock}{heading}\n\n- Hose.") fails mistake
          and mistake.line == before.count("\n") + 1
      }

      expect ends_as(copy_with(layer, "{before}{number}{lock}\\{heading}"), heading)
    }
  }
}
