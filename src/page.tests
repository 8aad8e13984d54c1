import unicode/wrapping
import ./helpers { copy_of }

test "steps are numbered by position, and each paragraph shows its source" {
  file = """
    # Book
    - Sign in.
    ## 7. Halls
    [locked] Never mix bleach with any other cleaner, even in a bucket that looks empty.
    5. Sweep.
    2. Mop.
    ## Café
    - Wipe.
    """
  expect lay_out(Site {}, copy_of(file)) == """
    master:   master.txt

           BOOK                                                       master:1

    0.1    Sign in.                                                   master:2

    1      HALLS                                                      master:3

           SAFETY: Never mix bleach with any other cleaner, even in   master:4
           a bucket that looks empty.

    1.1    Sweep.                                                     master:5
    1.2    Mop.                                                       master:6

    2      CAFÉ                                                       master:7

    2.1    Wipe.                                                      master:8

    """
}

type WordSize = Int where 1 <= it <= 70
type Letter = narrow | wide | accented

test "rows are filled as the library fills them" (words: List<(Letter, WordSize)>) {
  if words.is_empty() { return }  // No paragraph is empty.
  text = words
    .map(((letter, size)) => match letter {
      :narrow => "m".repeat(size)
      :wide => "地".repeat(size)
      :accented => "e\u{301}".repeat(size)
    })
    .join(" ")
  expect wrap(text) == wrapping.at_spaces(text, 57.0, word => F64(unicode.display_width(word)))
}

test "the margin lines up after wide characters, and stays apart from a word that's too long" {
  expect lay_out(Site {}, copy_of("- 拖地板\n- {"m".repeat(58)} dry")).lines()[2..]
    == ["0.1    拖地板{" ".repeat(53)}master:1", "0.2    {"m".repeat(58)}  master:2", "       dry"]
}
