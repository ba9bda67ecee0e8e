# Reviews

## 2027-01-08, of 59ab192

No bug was found in ringing, truth, positions, the standard calls or `compress`. There's one trivial
bug, in an exit code.

### What was tried
- 6,000 random requests against a model written for this review, on 1 to 33 bells, by argument and
  by `--file`, with `--start`, `--observe`, long calls, `@`, standard calls, callings and nested
  positions. About half were refused, as the model expected, and 7 were too long to compare. The
  rest matched in the table and in each `--only`, and came back through `--calling` and `compress`.
- Odd notation, calls, positions and rows: leading dashes, Unicode spaces, control characters, huge
  numbers, one bell, and brackets 60,000 deep.
- Files through links, pipes and odd names, a folder, an empty file, closed input and a full disk.
- The extent of ten bells through `compress` and back, row for row (about 1 s each way, 470 MB),
  and 10,000 calls of Plain Bob Maximus (14 million rows, 1.5 s, 770 MB).

### Bug
1. **Help that can't be written exits with 101** (trivial).
   - Input: `bells --help > /dev/full`, or `bells ring --help > /dev/full`.
   - Right answer: exit 3, which README.md gives "if standard output couldn't be written", and
     which `bells ring x16 > /dev/full` does give.
   - What it did: it said "The program couldn't write its standard output." and exited with 101.

### For the owner to decide
Each of these is as README.md or NOTES.md says, but can mislead a ringer. The worst is first.
1. **A false touch can come out of `compress | ring` as true.**
   `bells ring x16x16x16,12 --calling bbbp` is false, with 240 changes. Its rows, piped through
   `bells compress | bells ring --file - --only truth`, give "True: 36 changes" and exit 0. The only
   sign is a note on standard error, since `compress` exits with 0 too. The opposite has no note:
   leave the opening or closing rounds off the plain course, and the pipe says "False: 118 changes".
2. **`-n` and `-p` in a file are rung as notation.** A file that holds `x1x1x1,2 -n 6` gives "True:
   2,574 changes on 24 bells" and exit 0. The same words on the command line give 60 changes on 6.
3. **A missing space after `B` drops that call.** In `x18x18x18x18,12`, `--positions 'B W'` is
   false, with 720 changes. `--positions BW` is one bob at Wrong, and gives "True: 336 changes".
   `WH` is refused only because `w` isn't defined, and `b` now nearly always is.
4. **The standard calls are rung without a word where they aren't the usual ones.** Double Norwich,
   `x14x36x58x18,18 --positions 3H`, gives "True: 240 changes" with a `14` bob. Grandsire Minor,
   `36,16x16x16x`, gets them too, though Grandsire Triples doesn't. `--only truth` and
   `--only courses` don't say which changes were rung for a call.
5. **Short notation can be rung on too few bells.** Bristol Major as `x5x4.5x5.36.4x4.5x4x1,1`,
   without `-n 8`, gives "False: 160 changes on 6 bells".
6. **`--only calling` can print more than `--calling` can be given, with no note.**
   `x1Tx1Tx1Tx1Tx1Tx1T,12 --positions '3333(M W sH) B'` prints 640 KB. Rule 10 allows for this, and
   it takes a touch far longer than anyone rings.

## 2027-01-08, of 2338208

A second review of the same code, looking where the first didn't. No new bug was found.

### What was tried
- Known lengths of real methods and touches: Stedman from Doubles to Cinques, Erin, Kent, London,
  Cambridge, Little Bob and Bristol Maximus, and Doubles and Triples with a cover bell.
- Every sequence of up to 8 changes on two bells, 6 on three and 4 on four (2,382 in all) through
  `compress`, against a brute-force search for the shortest lead, its comma and the early return.
- 1,500 random `--positions` in ten real methods, of which 377 were refused. Each gave the same
  answer with its bells renamed by `--start`, and the true ones came back through `compress` with
  their rows reversed. The calls from `--only courses` were given back to `--positions` (see 1).
- Option forms (`-n6`, `--call=b=14`, abbreviations, empty values), odd numbers in a file beside the
  same on the command line, other programs' notation (`&`, `le12`), and text that isn't UTF-8.
- Files that were cut short, wrapped, doubled or joined, and rows in UTF-16 or with bare CRs.
- A terminal, non-blocking pipes, input a byte at a time, signals, a file size limit, and a closed
  or full standard error.
- Three million rows on 12 to 33 bells, as a table and through `compress`, including changes that
  repeat until the very last. Each took about 3 s or less, and under 900 MB.

### For the owner to decide
Each of these is as README.md or NOTES.md says, but can give a wrong verdict with no warning. The
worst is first.
1. **`--positions` can't say "in the next course", so a false composition can be copied in as a true
   one.** `x18x18x18x18,12 --calling 'bpppppp ppppppb'` is false, with 448 changes, and
   `--only courses` prints `W`, `H`, `W` and `H`, a course to a line. Copied as `--positions 'W H'`,
   both calls go in one course: "True: 224 changes". Only `--calling` can pass over a call's first
   chance. In 432 of the 1,123 random touches, the calls from `--only courses` rang another touch
   for this reason. Nor is a count a number of parts: in Plain Bob Minor, `sT` is 336 changes in
   four parts, but `2sT` is 216.
2. **On an odd number of bells, `W` and `M` give each other's course ends.** In Plain Bob Major, a
   bob at `W` gives 15243678 and one at `M` gives 14365278. In Plain Bob Triples,
   `7.1.7.1.7.1.7,127`, `W` gives 1436527 and `M` gives 1524367. The ticket asked for n−1 and n−2 on
   any number of bells. As far as I know, published Triples have Wrong in fifth's and Middle in
   sixth's, so they'd be rung with the two swapped. I had no published source to check.
3. **A cover bell becomes the observation bell, so every lead is Home.** Plain Bob Triples with
   `--call b=147 --positions 3H` is 252 changes. With `-n 8` for the cover, it has a bob at every
   lead: "True: 56 changes". The true 120 of Plain Bob Doubles,
   `5.1.5.1.5,125 --call b=145 --positions 3H`, is "False: 40 changes" with `-n 6`. Adding
   `--observe 5` gets it refused, since `H` is still sixth's. It takes `--positions 3:5` as well.
4. **A wrapped file, or one with a method on each line, is rung as some other method.** A line break
   is a space, so Cambridge Major with a break inside `1258` gives "True: 510 changes", not 224. The
   5,056 in README.md, through `--only rows`, `compress`, `fold -w 80` and `ring --file -`, gives
   "False: 15,336 changes". A file with `x16x16x16,12` on each of two lines is "False: 48 changes".
