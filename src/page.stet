// Lays a handbook out as plain text, with each paragraph's source in the right margin.
import printf
import unicode
import ./crew_copy { CrewCopy, Entry }
import ./handbook { Layer }
import ./numbering { printed }
import ./site { Site }

// With the margin, these fit a page of 80 columns.
const label_columns = 6
const text_columns = 57

// Fills each row with as many words as fit. A word that's wider than a row has one to itself.
fn wrap(text: Str) -> List<Text> {
  claim result.size > 0 and result.join(" ") == text

  var rows = List<Text>(), width = 0
  words = text.split(' ').list()
  for at, word in words {
    invariant (rows.size == 0) == (at == 0) and rows.join(" ") == words[..at].join(" ")

    word_width = unicode.display_width(word)
    if at > 0 and width + 1 + word_width <= text_columns {
      edit row = rows[rows.size - 1]
      row.add(" ")
      row.add(word)
      width += 1 + word_width
    } else {
      rows.push(word)
      width = word_width
    }
  }

  proof parts_rejoin(text, words, " ")
  rows
}

spec fn label_of(entry: Entry) -> [u8] {
  match entry.kind {
    :heading => signed_decimal(entry.number.section)
    :step => printed(entry.number.pair())
    :title | :prose => []
  }
}

spec fn words_of(entry: Entry) -> [u8] {
  if entry.is_locked { "SAFETY: " + entry.text } else { entry.text.bytes }
}

spec fn margin_of(entry: Entry) -> [u8] {
  entry.source.layer.name + ":" + signed_decimal(entry.source.line)
}

// The first row has the entry's number on its left and its source on its right.
spec fn is_set_out(lines: [u8], entry: Entry, rows: [Text], gap: Int) -> Bool {
  first = rows.first() else return false
  gap >= 2
    and lines
      == label_of(entry).pad_end(label_columns, ' ')
        + " "
        + first
        + repeated_byte(' ', gap)
        + margin_of(entry)
        + "\n"
        + rows[1..].flat_map(row => "       " + row + "\n")
}

fn set_out(entry: Entry) -> Text {
  // The rows have all of the entry's words, and are broken only at spaces. A title or a heading is
  // put in capitals, so that its words are only tested.
  claim any rows: List<Text> {
    any gap: Int {
      is_set_out(result, entry, rows, gap)
        and (entry.kind is :title | :heading or rows.join(" ") == words_of(entry))
    }
  }

  words = if entry.is_locked { "SAFETY: {entry.text}" } else { entry.text }
  (label, text) = match entry.kind {
    :title => ("", unicode.upper(words))
    :heading => ("{entry.number.section}", unicode.upper(words))
    :step => (entry.number.label(), words)
    :prose => ("", words)
  }

  rows = wrap(text)
  gap = max(text_columns - unicode.display_width(rows[0]), 0) + 2
  margin = "{entry.source.layer.name}:{entry.source.line}"
  var lines = "{label.pad_end(label_columns)} {rows[0]}{" ".repeat(gap)}{margin}\n"
  for row in rows[1..] { lines.add("{" ".repeat(label_columns)} {row}\n") }
  prove is_set_out(lines, entry, rows, gap)
  lines
}

// Says whose handbook this is, and which file each word in the margin stands for.
fn legend(site: Site) -> Text {
  var lines = ""
  for layer in reverse Layer.all {
    if site.file(layer) is some(file) {
      lines.add("{"{layer.name}:".pad_end(9)} {printf.replace_control_chars(file)}\n")
    }
  }

  lines
}

// Steps that follow one another are set close, as a list.
fn space_above(entries: [Entry], at: Size) -> Str {
  require at < entries.size
  claim result is "" | "\n"

  if at > 0 and entries[at].kind == :step and entries[at - 1].kind == :step { "" } else { "\n" }
}

pub fn lay_out(site: Site, crew_copy: CrewCopy) -> Text {
  // The page has every entry once, in order, and nothing else below its legend.
  claim result
    == legend(site) + range_list(0, crew_copy.entries.size)
      .flat_map(at => space_above(crew_copy.entries, at) + set_out(crew_copy.entries[at]))

  var page = legend(site)
  for at, entry in crew_copy.entries {
    page.add(space_above(crew_copy.entries, at))
    page.add(set_out(entry))
  }

  page
}
