# Reviews

Since these reviews, bugs 1, 2, 4 and 5 have been fixed, and the lead-in of question 2 is refused. The
owner has settled the other questions as built. Bugs 3 and 6 to 8 stay for now, and README.md gives
them as limits.

## 2027-01-07, at 08a4bd3

Everything below was seen in the built program.

### What was tried
- About 45 folders made by hand: the edges of each mark, runs with locks and references, text that
  looks like a step, a lock or a mark, CRLF, a byte order mark, UTF-16 and empty files.
- 5,000 random folders with every mark, against a model written for this review. The pages, the marks
  that were listed and the exit codes all agreed. These had no references or warnings' lists.
- 20,000 folders of scrambled text, with references and colons. None caused a panic.
- Links in the folder and in `--out`, a master within a master, six `write`s at once, a full standard
  output, and a printed handbook given back as input. None of the supervisor's files was changed.
- Thirty handbooks of 5,000 steps: under a second with 500 quoted references, and 8 s with 4,750.

### Bugs, worst first

**1. A lock before a heading joins two sections, and striking one silently strikes the other.**

    ## Kitchen
    - Wipe the counters.

    [locked] ## Chemicals

    - Never mix bleach with ammonia.

with `@strike section "Kitchen"` in b.txt.
- Right: a mistake at master.txt:4, as `## [locked] Chemicals` gets "a heading can't be locked". A
  `[locked]` alone above the heading is refused too. The author meant to protect that
  section, and no amendment was aimed at it.
- Seen: exit code 0 and nothing listed. The crew gets KITCHEN and "SAFETY: ## Chemicals", and the
  bleach warning is gone. `@replace section` loses such text too. Under `@add after section`,
  `[locked] ## Pool` adds the step "SAFETY: ## Pool" to the old section, and no new section.

**2. "5 ml" matches ".5 ml", so an amendment whose target has gone is applied.** The master is
`1. Add .5 ml of bleach.`, and b.txt is:

    @replace "5 ml of bleach"
    Add 10 ml of bleach.

- Right: listed as not in the master, as it is when the master has `0.5 ml`. README.md says that a
  target matches whole words, and that a number is one word.
- Seen: exit code 0, and the crew is told to add 10 ml. If the master has both a `.5 ml` step and a
  `5 ml` one, the phrase is listed as matching two places.

**3. A link that's no part of any handbook holds up every building.** Beside a sound master and
depot.txt, run `ln -s ../elsewhere/rota.pdf book/rota.pdf`.
- Right: it's ignored, as the same link is inside a region's folder. NOTES.md says that files that
  don't end in .txt are ignored, and README.md that a bad file holds up only the buildings that use it.
- Seen: `print book depot`, `check` and `write` all exit with 2 and "book/rota.pdf: access is denied",
  after advice to edit package.stet. No handbook is made. A link to itself stops `check` too.

### For the owner to decide
These follow README.md or NOTES.md, but could hurt a crew. All but the last exit with 0 and list nothing.

1. **A quoted reference can land on another step.** A building adds `Repeat [step "mop the floor"]`.
   Lower down, it rewords that step, and adds "Mop the floor with acid" in a new section. The
   reference is printed as the acid step, since it's looked up only after the whole file. Rule 13
   reads as if that couldn't happen. Should it be tied when its own mark is applied?
2. **A warning can lose its "never".** Below the unlocked prose `Never do any of these:` stands
   `- [locked] Mix bleach with descaler.` Striking the section leaves "SAFETY: Mix bleach with
   descaler." Should an unlocked colon that leads to locked text be refused?
3. **A locked paragraph can lose its number.** Under `## 1. Floors`, `[locked] 1.5 L of bleach is the
   most for one drum.` prints "SAFETY: L of bleach…", even after a blank line. So too `2.5 % bleach`
   in section 2. And if `[locked] If you are splashed, call ext.` wraps onto `214. Then rinse your
   eyes.`, that line is an unlocked step, which goes with its section.
4. **A locked paragraph's meaning can change.** `[locked] Never open the urn before [step 1]` goes on
   naming step 1 when a building rewords it from "Switch off the power" to "Switch on the urn".
   Should rewording a step that a locked paragraph names be listed?
5. **A run leaves its locked steps behind.** A building that strikes the waxing still gets "Open the
   windows while the wax dries". This is the open question in NOTES.md.
6. **A building's `@replace section` drops the steps that its region added there.**
7. **An empty master is accepted.** If no mark is left without a target, `write` replaces good
   handbooks with ones that have no paragraphs.
8. **A number in an indented list isn't a step's.** With `1. Spray.` indented under step 2, a
   `[step 1]` in that list names the section's first step.
9. **The limits that README.md lists are all real.** An unlocked item after a blank line is struck
   from its warning. Striking one `○` item, or a step at four spaces below one at a tab, takes its
   neighbors. `Lock up.@note …` and a remark's second line that begins with a dash reach the crew.
   "As in 1.1", "step (1)", "item 2" and `[step 1] thru 3` go stale.
10. **Some ordinary sentences are refused as lost marks,** such as `Replace "Wet floor" signs with ones
    that say "Caution".` NOTES.md allows that, but README.md says that a line that goes on after the
    quotation is text. A backslash before it is printed.

## 2027-01-07, at cc06c4a

This review looked where the one above didn't. Everything below was seen in the built program. The
code hasn't changed since, so the three bugs above are still open, and the numbers go on from them.

### What was tried
- 10,000 random folders with references and warnings' lists, which the last model left out, and every
  mark, against a new model. The pages, the exit codes and every word of the lists from `print` and
  `check` agreed. The words after REMOVED were compared only as far as the step's name.
- About 90 folders made by hand: numbers in headings, ways to write an amount or a reference, other
  scripts and quotation marks, Latin-1, and a file cut inside a character.
- File names that are odd, long, not UTF-8 or alike but for case. A pipe, a dangling link, a building
  that's a link into `--out`, and an `--out` with `..` in it or inside another master's folder.
- 100 `write`s that were killed at random while the master was being replaced. No handbook was cut
  short, or mixed two masters.
- Thirty buildings with a paragraph of 50,000 lines, 5,000 steps in Russian or Chinese, or a range of
  5,000 struck steps. Each `check` took under 2 s.

### Bugs, worst first

**4. A phrase matches part of a number or a word, so an amendment whose target has gone is applied.**
This has the effect of bug 2, on other input. The master is `1. Add 1 500 ml of water.`, and b.txt is:

    @replace "500 ml of water"
    Add 600 ml of water.

- Right: listed as not in the master. README.md says that a target matches whole words, and that a
  number is one word.
- Seen: exit code 0, and the crew is told to add 600 ml. With a plain space an owner might accept
  that, but it's the same with the narrow no-break space (U+202F) that groups digits in French.
- So too `5 ml` matches `2·5 ml`, `５ ml` matches `２５ ml` in Japanese wide digits, `2 cup` matches
  `1⁄2 cup` with a fraction slash, and `1/2 cups` matches `1 1/2 cups`. In Korean, which has spaces,
  `@strike "문을 닫으세요"` (close the door) strikes `창문을 닫으세요` (close the window).

**5. A second master is ignored without a word, if its name differs only in case.** Beside
master.txt, save Master.txt with a new `[locked] Never mix bleach.`
- Right: a mistake, as a region gets "keep only one of Region.txt and region.txt". README.md says that
  a .txt file that's out of place is a mistake, and NOTES.md ignores only hidden files and other types.
- Seen: `check` and `write` exit with 0 and list nothing. No crew gets the new warning.

**6. A heading's number stays in its name unless it's typed as `2. ` or `2) `, so a section can be
added twice.** The master has `## 1. Hall` and `## 2. Kitchen`, each with a step, and b.txt is:

    @add after section "Kitchen"
    ## 2.Kitchen
    1. Scrub.

- Right: "that section already exists", as with `## 2. Kitchen`, or a mistake, as `2.Scrub` is.
  README.md says that a number typed in the heading is dropped, and rule 14 forbids a second Kitchen.
- Seen: exit code 0, and the crew gets both "2 KITCHEN" and "3 2.KITCHEN". `## 2 Kitchen`, which is
  how the program itself prints a heading, does the same.
- In the master such a number goes stale: `## 2.1 Ovens` is printed as "3 2.1 OVENS", while step 2.1
  is in another section. And `@strike section "Offices"` is listed as not in a master that has
  `## 3.Offices`, though NOTES.md says that a section is matched without its number.

**7. The style of quotation marks does count.** The master is `1. Put out the ‘wet floor’ sign.`, and
b.txt is `@strike "the "wet floor" sign"`.
- Right: it's struck. README.md says that words match "whatever their … style of quotation marks".
- Seen: listed as not in the master, and so are `«wet floor»` and `'wet floor'`. With a second step,
  `Take in the “wet floor” sign.`, that one is struck with exit code 0, where two places should match.

**8. A paragraph's own words aren't found if they hold a reference with `in section`.** The master has
`1. Mop.` under `## K`, and `1. Repeat [step "mop" in section "K"] twice.` under `## L`. b.txt is:

    @strike "Repeat [step "mop" in section "K"] twice"

- Right: it's struck, as it is when neither has `in section "K"`. NOTES.md says that a phrase may hold
  quotation marks, and is compared with the text as it was typed.
- Seen: exit code 1, and "its target isn't in the master", which is false.

### For the owner to decide
README.md and NOTES.md allow these, or don't cover them, but they could hurt a crew. All but 14 exit
with 0 and list nothing.

11. **`@replace section` moves a locked step ahead of the step that made it safe.** The master has
    `1. Unplug the urn.` and `2. [locked] Reach in and lift out the element.` A building replaces the
    section with `1. Switch off at the wall.` Its crew is told to reach in at 1.1, and to switch off
    at 1.2. Should replacing a section that has a locked step below an unlocked one be listed?
12. **A warning doesn't cover a step that's added within its range.** `[locked] Wear a mask during
    [steps 1 to 3]` becomes "steps 1.1, 1.2 and 1.4" when a building adds "Stir the acid" as 1.3.
    Should that be listed when the paragraph is locked?
13. **Steps that are added after one paragraph come out backwards.** Two marks that add "Apply the
    stripper" and then "Rinse off the stripper" print the rinse first. So does a building's mark
    that follows its region's.
14. **A crew can't tell that its own warning was left out.** If the target of an `@add after` has
    gone, its `[locked] The ceiling has asbestos` is dropped. The supervisor's list names the mark, but
    not that its text was locked, and the handbook is made with no sign of the gap.
15. **A stale handbook looks like a new one.** Rename north/ to south/, and `write` leaves
    north/lib.txt in `--out` beside south/lib.txt. Neither has a date. Should `write` name the handbooks
    that it didn't replace? A region that's a dangling link is passed over just as quietly.
16. **`write` can overwrite another master's old files.** `--out other/.old` replaces the amendments
    that were set aside there, as README.md advises. `--out other/crews` is accepted too, and `check
    other` then fails. Rule 7 reads as if any folder below a master were safe.
17. **Text that belongs together comes apart, or the reverse.**
    - Under `@add`, `Never use these on the marble:` with an indented `- bleach` makes "bleach" a step
      of its own. With a dash before "Never", it's one step.
    - Striking a step leaves its indented second paragraph, "Leave the acid in it overnight", below
      the step before.
    - A heading that's underlined with dashes, with no `##`, is prose. Its section is struck with the
      one above, as in bug 1.
18. **`@strike section` on a section that's all locked changes nothing, and isn't listed,** though
    `@strike` and `@strike from` say "its target is locked".
19. **Chinese and Japanese are only partly handled.** Their wide colon counts, but a wide `＠strike` or
    `＠note` in an amendment's text is printed for the crew, and `［locked］` locks nothing. A paragraph
    with no spaces isn't wrapped, so its source is far off the page.
