# Notes

## Rules that must always hold
1. Every row has each bell exactly once.
2. No bell moves more than one place from one row to the next.
3. The places that I wrote stay still, and no others do, apart from an outside place whose bell has
   nobody to swap with.
4. The ringing follows my notation and my calls, and stops when the opening row returns with my
   calling done.
5. A touch is called true only if no row repeats before the final return, and I'm told of every
   repeat.
6. Notation that's recovered from my rows rings those rows again, however long it is. If `ring`
   wouldn't ring exactly my rows from it, `compress` tells me.
7. Notation from a file gives the same output and exit code as that notation and its option would on
   the command line. All of the file is used.
8. Every call that I give by position is made, in order, at its first chance, and no others are.
   Positions are refused as unreachable only if they are, and the search always ends.
9. `--calling` and `--positions` know the same calls, the standard ones included, and a call that I
   define is always the one that's rung. So the letters from `--only calling`, if they fit in an
   argument, ring the same rows through `--calling`.
10. Adding a cover that no call moves never changes which calls are rung, or in which leads.

## Other rules
These are the ones that neither SPEC.md nor README.md gives.

### Notation and options
- `x` on an odd number of bells leaves the last bell still, so on five bells it's `5`.
- An inside place is never supplied, so `13` is refused on six bells. So are places out of order.
- Notation that reads as an option, such as `--` for `xx` or `-h` for `xH`, has to follow a `--` on
  the command line. In a `--call`, even `-n` and `-p` are notation.
- A file's option and its value are its last two words, so a `--start` row there has no spaces in
  it. Any Unicode space or line break ends a word. A second option, or `--bells=6`, is read as
  notation, and so is refused. A refusal of a file's option may be worded differently from the
  command line's.
- The number of bells never comes from a call. If `--start` and `--bells` disagree, they're refused.
- An option that's given twice is refused, apart from `--call`. So is `--calling` with
  `--positions`, and `--file` with a notation argument.
- `--path` and `--observe` take a bell's number or its symbol, as in `11` or `E`, and have to name a
  bell even if nothing uses it.
- `--only path` prints numbers, and each line begins with the place that the one before it ended in.
- `--only` doesn't change the exit code, so a false touch exits with 1 even with `--only rows`.

### Coming round
- A touch has no greatest length, and may come round partway through a lead.
- A `--calling` is done once its last lead has begun, and so has that lead's call, if it has one.
  `--positions` are done once their last call has begun in the first part, so a later part may be
  cut short. The call only has to begin, so `xx14 --call b=x12 --calling b` is true after two
  changes.
- If the opening row returns before the calling is done, ringing goes on and that row is a repeat.
  The spec's "final return" is the one with the calling done, so `bbbp` of Plain Bob Minor is false.

### Calls and positions
- A call is named by one letter other than `p`, in either case. It has to fit in one lead, and can't
  be defined twice. A `--call` with neither `--calling` nor `--positions` is refused.
- Whether a method has the standard calls goes by its lead as it's given, so a lead that's written
  from another starting point may gain or lose them.
- Positions need a space between any two items, so `(W)(H)` is refused. Any Unicode space or line
  break will do, and there may be some at either end.
- A count or a numbered place is decimal digits, and may begin with zeros. Groups nest to any depth.
- A position that the bells don't have, such as `:0`, or `V` on four, is one that never comes up.
  The refusal names the call as it was written, without its count.
- Positions with no course end after their last call are refused even if the touch would come round
  partway through a lead.
- `H`, `W` and `M` are counted from the last working place, even if the observation bell opens
  somewhere else or is a cover, and even if a call of mine moves a cover.

### Compressing
- `compress` ignores blank lines, and spaces in a row. It needs two rows or more, all of one size,
  but they needn't come round or be true.
- It writes outside places in full, and doesn't pick out calls: they become part of a longer lead.
  It shortens the changes only if they're a whole number of leads.
- If the opening row returns early, that's its only note on coming round, even if the last row isn't
  the opening one. A note never changes the exit code from 0.
