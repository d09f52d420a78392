# Reviews

## 2027-01-09, after `--first`
**No bug found.**

Tried, on the built program:
- 4,000 random plans with copies, nested groups and several parity blocks, with and without
  `--first`, against a model written for this review. Usable space, verdicts and lost files agreed,
  and every step could be carried out. The order with `--first` was as README.md says. One plan was
  checked by hand, since it has a block twice on one disk, and the report can't tell the two apart.
- 20,000 plans with typos and odd characters, and the examples cut short at every character. None
  panicked, and no refusal came with part of a report.
- `--first` with 27 odd file names, and with a missing, empty, unknown or second name. Every name
  that a report printed was found. Also 24 ways to write a block size.
- CRLF, UTF-16, a link, a pipe, a folder, a plan given twice, a report fed back in, and a closed or
  full output.
- Size: 200 disks take 0.6 s. 240,000 blocks on 12 disks take 10 s, or 12 s with `--first`.

### For the owner to decide
README.md or NOTES.md names each of the first three, so they aren't bugs, but they could hurt.

1. **A missing row of names can give a wrong "safe", with no warning.** Here the machines' row was
   forgotten. The report says "Losing one machine: 2 of 2 safe", though losing sda loses A. It has no
   line "Data blocks in no file", so only disks called `sda:A` and `sdb:B` give it away. Disk names
   drawn as `| -- |` do the same. A title, a row of sizes or a stacked machine adds false usable
   space, but that line does show it.

       | sda | sdb |
       | A   | B   |
       | C   | C   |
       file x = C

2. **`--first` can leave a file until last, though it needn't wait.** If machine a dies below,
   `--first taxes` copies F1, F2 and F3, and only then solves T, from those new copies. T could be
   step 1 if it read the copies on b. The ticket says both that the file comes first and that each
   step reads what it does today, and here the two can't both hold. May `--first` change a step's
   sources to surviving copies? This goes with the open question in NOTES.md.

       | a  | b  | c |
       | 1  | 1  | 1 |
       | F1 | F1 | P |
       | F2 | F2 |   |
       | F3 | F3 |   |
       | T  |    |   |
       parity P = F1 F2 F3 T
       file films = F1 F2 F3
       file taxes = T

3. **Labels that look alike are different blocks.** A Latin A mirrored by a Cyrillic А is reported
   as 2 usable blocks, where 1 was meant. The verdicts err toward loss.

4. **A long chain of groups is slow if it has to be solved from the bottom up.** With
   `parity P0 = A0 A1`, `parity P1 = A1 A2` and so on, every A on one disk, and only the last A on
   another, 1,000 groups take 0.1 s, 4,000 take 1.9 s and 10,000 take 13 s. Nobody would draw that
   by hand, so it isn't counted as a bug.
