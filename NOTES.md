# Notes

## Rules that must always hold
1. An amendment applies only when its target matches exactly one place, and a run only when each of
   its ends does. Otherwise it changes nothing. A phrase never matches part of a number.
2. A locked safety paragraph survives every amendment unchanged, even the removal of its section. Any
   step or prose that's printed beginning "SAFETY:" is locked.
3. A warning stays whole. A locked one that ends with a colon is never printed without locked text
   after it, and no amendment puts anything between it and its list, or between two of its items. Nor
   can one remove a lead-in that ends with a colon and was typed directly above locked text.
4. A reference to a step names the same step after renumbering or rewording. If that step is gone, the
   reference says so, and never points at another.
5. The regional file is applied first, and then the building's. No amendment is dropped silently: each
   one is applied or listed.
6. An amendment takes nothing but what it's aimed at. Nothing outside a struck run is removed, and a
   heading never ends up as part of the section above it through being locked. Steps that are numbered
   2.1, 2.2 and so on are separate steps, or the file is refused. A line that's indented under a step
   or a locked paragraph isn't a step.
7. No amendment adds a section whose heading the handbook already has. A number that isn't typed as
   `2. ` or `2) ` counts as part of the heading.
8. Every printed paragraph shows the file and the line that it came from.
9. Plain prose directly below a note never reaches a crew.
10. The supervisor's own files are never changed. README.md's limits say which files of another master
    `write` can't tell from old handbooks.

## Other rules
These are the ones that neither SPEC.md nor README.md gives.

### Files and commands
- Files that are hidden or don't end in .txt are ignored, apart from the links in README.md's limits.
  Links can't lead out of the folder.
- A region.txt beside the master holds up the buildings beside it, and no others.
- With two masters, `check` lists the mistake once and names every building as held up. If master.txt
  is also mistaken or missing, it stops at the two masters, on standard error.
- `check` lists on standard output, and `print` and `write` on standard error. A problem that several
  buildings share is listed once.
- Only a file's first mistake is reported. A note or a mark that's later in a line is reported at that
  line, and not at its paragraph's first.

### Lines and paragraphs
- Sections don't nest. Steps above the first heading are 0.1, 0.2 and so on.
- Typed numbers are only labels. They may be in any order, but can't repeat within a section.
- Invisible characters before a line's first word are dropped. Unicode's line and paragraph
  separators are mistakes, as control characters are.
- Unknown brackets, unknown marks and text with no mark above it are mistakes.
- A backslash makes a digit or one of `[ ] @ # - *` ordinary text. Before a label such as `a)` or `–`,
  it does so only at the start of a line or after its lock. Any other is printed.
- The rule against an indent of one space refuses only a line that would otherwise be a step. So `a)`
  or `1.5 litres` that's indented by one space stays part of the step above.
- A paragraph under `@add` or `@replace` that has no number or dash is read as prose, even if it's
  printed as a step. So a "1.5 litres" that's indented under it still needs a backslash.
- In `[locked] 1. #3 bucket`, the `#` isn't directly after the lock, so it's text, as in `1. #3 bucket`.
- The wide colon of Chinese and Japanese counts as a colon at the end of a locked warning or a
  lead-in. So does a colon that has only dashes, `*`, `_` or invisible characters after it.

### Marks and their targets
- Each amendment applies to what the ones before it left, so those that add before one place come out
  in order.
- `@add a step after` is another way to write `@add after`, but it can't add a section. There's no
  `@add a step before`.
- A section is matched by its whole heading. A phrase never matches a heading, and one that occurs twice
  in a paragraph is one place.
- A phrase is compared with the text as it was typed, not with the renumbered page. So a bracket ends
  a number, and "3 times" is found in `[step 2] 3 times`. The backslash in `1 \500` doesn't.
- The digits of any script are digits, but `²` and `②` aren't. A wide digit or a Korean letter makes
  one word with a letter or a digit that it touches, as in `５ml` or `5개`.
- A phrase may hold quotation marks. It ends at the last `" in section "` in its mark, even if that's
  inside a reference. In `@strike from "a" in section "B" to "c"`, the section is part of the first phrase.
- Below a mark, single and angled quotation marks after `in section` are refused as double ones are.
- Each end of a run is looked for in the whole handbook, or the whole of the named section. So a
  second phrase that also matches above the first end matches two places.
- A new section may take the heading of one that has been struck, unless a locked paragraph kept it.

### What's listed
- A mark that finds nothing is explained by the first place that it matches in the master. If that
  was reworded, the list names the first rewording, even if the paragraph has since been removed.
- A target that's missing or matches several places is listed as that, even if the new section's
  heading is taken too.
- A run that's all locked is listed as "its target is locked", with its first place. `@strike section`
  isn't listed, even if it removes nothing.

### References
- A step can be removed though another paragraph refers to it, even a locked one.
- A range that gains or loses a step is printed as a list of the steps that it first named.
- A quoted reference never matches its own paragraph. If it matches no step or several, it's printed as
  NOT FOUND or UNCLEAR, and listed.
- The number that's typed in a new section's heading means nothing, so `[step 7.1]` can't use it.
- A digit directly after a reference is a mistake, even with a backslash, as it would lengthen the
  step's number. A later number needs brackets or a backslash if only "and", "or", "to", "through",
  "then", dashes or `, & + /` come between.
- "section 2" is refused like a bare "step 2". Sections are renumbered, so name them by heading.
