#!/bin/sh
# Runs the built program, $PROGRAM, on a plan that's far larger than anyone would draw by hand.
set -eu

# Draws 8 machines of 6 disks, with 100 blocks on each disk. Each group has one block in each
# machine, in the same bay, and its parity is in the last machine.
awk -v machines=8 -v bays=6 -v rows=100 'BEGIN {
  for (m = 1; m <= machines; m++) printf "|%-" (13 * bays - 1) "s", "m" m
  print "|"
  for (m = 1; m <= machines; m++) for (b = 1; b <= bays; b++) printf "|%-12s", "bay" b
  print "|"
  for (r = 1; r <= rows; r++) {
    for (m = 1; m <= machines; m++) for (b = 1; b <= bays; b++) printf "|%-12s", r "." b "." m
    print "|"
  }
  for (r = 1; r <= rows; r++) for (b = 1; b <= bays; b++) {
    members = ""
    for (m = 1; m < machines; m++) members = members " " r "." b "." m
    print "parity " r "." b "." machines " =" members
    print "file f" r "." b " =" members
  }
}' > plan

expect_count() {
  found=$(grep -c -- "$2" report || true)
  [ "$found" = "$1" ] || { echo "expected $1 lines with '$2', but got $found"; exit 1; }
}

"$PROGRAM" plan > report
expect_count 1 '^Usable space: 4,200 blocks$'
expect_count 1 '^Losing one machine: 8 of 8 safe$'

# Only two disks in the same bay lose files, and there are 6 * 28 such pairs.
expect_count 1 '^Losing two disks: 960 of 1,128 safe$'
expect_count $((168 * 100)) '^  Lost file: '
expect_count $((8 * 600 + 960 * 200)) ' from '

"$PROGRAM" --summary < plan > summary
head -n "$(wc -l < summary)" report | cmp - summary

# The last row's file comes first wherever it can be solved, and the lines are otherwise the same.
unnumbered() { sed 's/^ *[0-9]*\.  //' "$1" | LC_ALL=C sort; }
unnumbered report > usual
"$PROGRAM" --first f100.6 plan > report
unnumbered report | cmp - usual
expect_count $((7 + 7 * 40)) '^ *1\.  solve  *100\.6\.'

# Draws 10 machines of 4 disks, with 100 blocks on each disk. Each row is a group of 20 members and
# 20 parity blocks, so a search through a group's subsets would never end.
awk -v machines=10 -v bays=4 -v rows=100 'BEGIN {
  disks = machines * bays
  for (m = 1; m <= machines; m++) printf "|%-" (9 * bays - 1) "s", "m" m
  print "|"
  for (d = 1; d <= disks; d++) printf "|%-8s", "d" d
  print "|"
  for (r = 1; r <= rows; r++) {
    for (d = 1; d <= disks; d++) printf "|%-8s", r "." d
    print "|"
  }
  for (r = 1; r <= rows; r++) {
    members = parities = ""
    for (d = 1; d <= disks / 2; d++) {
      members = members " " r "." d
      parities = parities " " r "." (d + disks / 2)
    }
    print "parity" parities " =" members
    print "file f" r " =" members
  }
}' > wide

"$PROGRAM" wide > report
expect_count 1 '^Usable space: 2,000 blocks$'
expect_count 1 '^Losing one machine: 10 of 10 safe$'
expect_count 1 '^Losing two disks: 780 of 780 safe$'

# In each row, a failure takes one solve if it loses any members, and a recompute for each parity.
expect_count $(((5 + 190 + 400) * 100)) ' solve '
expect_count $(((5 * 4 + 190 * 2 + 400) * 100)) ' recompute '

# A report that can't be written isn't a success.
if [ -w /dev/full ]; then
  code=0
  "$PROGRAM" --summary plan > /dev/full 2> errors || code=$?
  [ "$code" = 3 ] || { echo "expected exit code 3 on a full disk, but got $code"; exit 1; }
fi
