# Reviews

## 2027-01-07, at 08a4bd3

Everything below was seen in the built program.

### What was tried
- About 45 folders made by hand: the edges of each mark, runs with locks and references, text that
  looks like a step, a lock or a mark, CRLF, a byte order mark, UTF-16 and empty files.
- 5,000 random folders with every mark, against a model written for this review. The pages, the marks
  that were listed and the exit codes all agreed. These had no references or warnings' lists.
- 20,000 folders of scrambled text, with references and colons. None caused a panic.
- Links in the folder and in `--out`, a master within a master, six `write`s at once, a full standard
  output, and a printed handbook given back as input. None of the supervisor's files was changed.
- Thirty handbooks of 5,000 steps: under a second with 500 quoted references, and 8 s with 4,750.

### Bugs, worst first

**1. A lock before a heading joins two sections, and striking one silently strikes the other.**

    ## Kitchen
    - Wipe the counters.

    [locked] ## Chemicals

    - Never mix bleach with ammonia.

with `@strike section "Kitchen"` in b.txt.
- Right: a mistake at master.txt:4, as `## [locked] Chemicals` gets "a heading can't be locked". A
  `[locked]` alone above the heading is refused too. The author meant to protect that
  section, and no amendment was aimed at it.
- Seen: exit code 0 and nothing listed. The crew gets KITCHEN and "SAFETY: ## Chemicals", and the
  bleach warning is gone. `@replace section` loses such text too. Under `@add after section`,
  `[locked] ## Pool` adds the step "SAFETY: ## Pool" to the old section, and no new section.

**2. "5 ml" matches ".5 ml", so an amendment whose target has gone is applied.** The master is
`1. Add .5 ml of bleach.`, and b.txt is:

    @replace "5 ml of bleach"
    Add 10 ml of bleach.

- Right: listed as not in the master, as it is when the master has `0.5 ml`. README.md says that a
  target matches whole words, and that a number is one word.
- Seen: exit code 0, and the crew is told to add 10 ml. If the master has both a `.5 ml` step and a
  `5 ml` one, the phrase is listed as matching two places.

**3. A link that's no part of any handbook holds up every building.** Beside a sound master and
depot.txt, run `ln -s ../elsewhere/rota.pdf book/rota.pdf`.
- Right: it's ignored, as the same link is inside a region's folder. NOTES.md says that files that
  don't end in .txt are ignored, and README.md that a bad file holds up only the buildings that use it.
- Seen: `print book depot`, `check` and `write` all exit with 2 and "book/rota.pdf: access is denied",
  after advice to edit package.stet. No handbook is made. A link to itself stops `check` too.

### For the owner to decide
These follow README.md or NOTES.md, but could hurt a crew. All but the last exit with 0 and list nothing.

1. **A quoted reference can land on another step.** A building adds `Repeat [step "mop the floor"]`.
   Lower down, it rewords that step, and adds "Mop the floor with acid" in a new section. The
   reference is printed as the acid step, since it's looked up only after the whole file. Rule 13
   reads as if that couldn't happen. Should it be tied when its own mark is applied?
2. **A warning can lose its "never".** Below the unlocked prose `Never do any of these:` stands
   `- [locked] Mix bleach with descaler.` Striking the section leaves "SAFETY: Mix bleach with
   descaler." Should an unlocked colon that leads to locked text be refused?
3. **A locked paragraph can lose its number.** Under `## 1. Floors`, `[locked] 1.5 L of bleach is the
   most for one drum.` prints "SAFETY: L of bleach…", even after a blank line. So too `2.5 % bleach`
   in section 2. And if `[locked] If you are splashed, call ext.` wraps onto `214. Then rinse your
   eyes.`, that line is an unlocked step, which goes with its section.
4. **A locked paragraph's meaning can change.** `[locked] Never open the urn before [step 1]` goes on
   naming step 1 when a building rewords it from "Switch off the power" to "Switch on the urn".
   Should rewording a step that a locked paragraph names be listed?
5. **A run leaves its locked steps behind.** A building that strikes the waxing still gets "Open the
   windows while the wax dries". This is the open question in NOTES.md.
6. **A building's `@replace section` drops the steps that its region added there.**
7. **An empty master is accepted.** If no mark is left without a target, `write` replaces good
   handbooks with ones that have no paragraphs.
8. **A number in an indented list isn't a step's.** With `1. Spray.` indented under step 2, a
   `[step 1]` in that list names the section's first step.
9. **The limits that README.md lists are all real.** An unlocked item after a blank line is struck
   from its warning. Striking one `○` item, or a step at four spaces below one at a tab, takes its
   neighbors. `Lock up.@note …` and a remark's second line that begins with a dash reach the crew.
   "As in 1.1", "step (1)", "item 2" and `[step 1] thru 3` go stale.
10. **Some ordinary sentences are refused as lost marks,** such as `Replace "Wet floor" signs with ones
    that say "Caution".` NOTES.md allows that, but README.md says that a line that goes on after the
    quotation is text. A backslash before it is printed.
