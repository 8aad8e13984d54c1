#!/bin/sh
# Runs five large inputs through the built program, $PROGRAM: thirty buildings, thousands of
# rewordings, many short runs, one long run, and a number that's 50,000 lines long.
set -eu

# Thirty handbooks are made from a master of 5,000 steps, with 100 amendments in each local file.
# Every other section has its steps numbered in full, as in "2.3.".
mkdir book
awk 'BEGIN {
  for (s = 1; s <= 250; s++) {
    printf "## %d. Area %d\n[locked] Ventilate area %d before you open any chemical.\n", s, s, s
    prefix = s % 2 ? "" : s "."
    for (t = 1; t <= 20; t++)
      printf prefix "%d. Wipe fixture F%dx%d with a damp cloth and let it dry, as in [step 250.20].\n", t, s, t
  }
}' > book/master.txt

for region in north south west; do
  mkdir book/$region
  awk 'BEGIN { for (s = 1; s <= 100; s++) printf "@strike section \"Area %d\"\n", s }' \
    > book/$region/region.txt
  for building in 0 1 2 3 4 5 6 7 8 9; do
    awk 'BEGIN {
      for (s = 151; s <= 250; s++) printf "@add after \"F%dx1\"\nRepeat [step \"F%dx5\"].\n", s, s
    }' > book/$region/b$building.txt
  done
done

"$PROGRAM" check book
"$PROGRAM" write book --out crews > saved
test "$(wc -l < saved)" -eq 30
"$PROGRAM" print book west/b9 > printed
cmp printed crews/west/b9.txt

test "$(grep -c 'SAFETY:' printed)" -eq 250
test "$(grep -c ' 250\.21\.$' printed)" -eq 3000
grep -q '^250\.2  Repeat step 250\.6\. ' printed

# One building rewords every step of the last 150 sections, and the step that they all refer to
# 1,000 times more. It also adds a step before each of those sections' first, and a section after it.
awk 'BEGIN {
  for (s = 101; s <= 250; s++) {
    for (t = 1; t <= 20; t++) printf "@replace \"F%dx%d\"\nRinse G%dx%d.\n", s, t, s, t
    printf "@add before \"G%dx1\"\nKnock.\n", s
    printf "@add after section \"Area %d\"\n## Annex %d\n- Air it.\n", s, s
  }
  for (n = 1; n <= 1000; n++) printf "@replace \"G250x20\"\nRinse G250x20, edition %d.\n", n
}' > book/reworded.txt

"$PROGRAM" print book reworded > printed
test "$(grep -c ' ANNEX ' printed)" -eq 150
test "$(grep -c ' 399\.21\.$' printed)" -eq 2000
grep -q '^399\.21 Rinse G250x20, edition 1000\. ' printed

# Another strikes steps 2 to 19 of every section, in 1,500 runs.
awk 'BEGIN {
  for (s = 1; s <= 250; s++)
    for (t = 2; t < 20; t += 3)
      printf "@strike from \"F%dx%d\" to \"F%dx%d\" in section \"Area %d\"\n", s, t, s, t + 2, s
}' > book/short.txt

"$PROGRAM" print book short > printed
test "$(grep -c 'Wipe fixture' printed)" -eq 500
test "$(grep -c ' 250\.2\.$' printed)" -eq 500

# One run takes all but the ends and the locked steps of a section of 5,000.
mkdir long
awk 'BEGIN {
  for (t = 1; t <= 5000; t++) printf "%d. %sWipe F%d.\n", t, t % 100 == 50 ? "[locked] " : "", t
}' > long/master.txt
echo '@strike from "F2" to "F4999"' > long/b.txt

"$PROGRAM" print long b > printed
test "$(grep -c 'SAFETY:' printed)" -eq 50
grep -q '^0\.52  *Wipe F5000\. ' printed

# A number runs on for 50,000 lines, and only the "1" after its end is a match.
mkdir digits
awk 'BEGIN {
  print "- Keep"
  for (n = 1; n <= 50000; n++) print "  1"
  print "- Drop 1 1 1 or 1."
}' > digits/master.txt
echo '@strike "1"' > digits/b.txt

"$PROGRAM" print digits b > printed
test "$(grep -c 'Keep' printed)" -eq 1
test "$(grep -c 'Drop' printed)" -eq 0
