# Reviews

## 2027-01-08, of 59ab192

No bug was found in ringing, truth, positions, the standard calls or `compress`. There's one trivial
bug, in an exit code.

### What was tried
- 6,000 random requests against a model written for this review, on 1 to 33 bells, by argument and
  by `--file`, with `--start`, `--observe`, long calls, `@`, standard calls, callings and nested
  positions. About half were refused, as the model expected, and 7 were too long to compare. The
  rest matched in the table and in each `--only`, and came back through `--calling` and `compress`.
- Odd notation, calls, positions and rows: leading dashes, Unicode spaces, control characters, huge
  numbers, one bell, and brackets 60,000 deep.
- Files through links, pipes and odd names, a folder, an empty file, closed input and a full disk.
- The extent of ten bells through `compress` and back, row for row (about 1 s each way, 470 MB),
  and 10,000 calls of Plain Bob Maximus (14 million rows, 1.5 s, 770 MB).

### Bug
1. **Help that can't be written exits with 101** (trivial).
   - Input: `bells --help > /dev/full`, or `bells ring --help > /dev/full`.
   - Right answer: exit 3, which README.md gives "if standard output couldn't be written", and
     which `bells ring x16 > /dev/full` does give.
   - What it did: it said "The program couldn't write its standard output." and exited with 101.

### For the owner to decide
Each of these is as README.md or NOTES.md says, but can mislead a ringer. The worst is first.
1. **A false touch can come out of `compress | ring` as true.**
   `bells ring x16x16x16,12 --calling bbbp` is false, with 240 changes. Its rows, piped through
   `bells compress | bells ring --file - --only truth`, give "True: 36 changes" and exit 0. The only
   sign is a note on standard error, since `compress` exits with 0 too. The opposite has no note:
   leave the opening or closing rounds off the plain course, and the pipe says "False: 118 changes".
2. **`-n` and `-p` in a file are rung as notation.** A file that holds `x1x1x1,2 -n 6` gives "True:
   2,574 changes on 24 bells" and exit 0. The same words on the command line give 60 changes on 6.
3. **A missing space after `B` drops that call.** In `x18x18x18x18,12`, `--positions 'B W'` is
   false, with 720 changes. `--positions BW` is one bob at Wrong, and gives "True: 336 changes".
   `WH` is refused only because `w` isn't defined, and `b` now nearly always is.
4. **The standard calls are rung without a word where they aren't the usual ones.** Double Norwich,
   `x14x36x58x18,18 --positions 3H`, gives "True: 240 changes" with a `14` bob. Grandsire Minor,
   `36,16x16x16x`, gets them too, though Grandsire Triples doesn't. `--only truth` and
   `--only courses` don't say which changes were rung for a call.
5. **Short notation can be rung on too few bells.** Bristol Major as `x5x4.5x5.36.4x4.5x4x1,1`,
   without `-n 8`, gives "False: 160 changes on 6 bells".
6. **`--only calling` can print more than `--calling` can be given, with no note.**
   `x1Tx1Tx1Tx1Tx1Tx1T,12 --positions '3333(M W sH) B'` prints 640 KB. Rule 10 allows for this, and
   it takes a touch far longer than anyone rings.
