# Notes

## Open questions
- **Is a phrase that occurs twice in one paragraph one place?** Here it is, since marks act on whole
  paragraphs, and both occurrences give the same result.
- **Should a step be protected because another paragraph refers to it, even a locked one?** Here it
  isn't. The step goes, and the reference is shown as broken and is listed.
- **Should a crew get a handbook when one of its amendments didn't apply?** Here it does, without
  that amendment. The supervisor gets the list, and exit code 1.

## Rules that must always hold
1. An amendment applies only when its target matches exactly one place. Otherwise it changes nothing.
2. A locked safety paragraph survives every amendment, even the removal of its section.
3. A reference to a step names the same step after renumbering. If that step is gone, the reference
   says so, and never points at another.
4. No amendment is dropped silently. Each one is applied or listed.
5. The regional file is applied first, and then the building's.
6. Every printed paragraph shows the file and the line that it came from.
7. The supervisor's own files are never changed.
