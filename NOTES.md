# Notes

## Open question
Should every position's capital be refused as a call's letter, as `B` is? Only `B` was asked for. So
if I define a call `w`, then `WH` is still that call at Home, though I may have meant `W H`.

## Rules that must always hold
1. Every row has each bell exactly once.
2. No bell moves more than one place from one row to the next.
3. The places that I wrote stay still, and no others do, apart from an outside place whose bell has
   nobody to swap with.
4. The ringing follows my notation and my calls, and stops when the opening row returns with my
   calling done.
5. A touch is called true only if no row repeats before the final return, and I'm told of every
   repeat.
6. Notation that's recovered from my rows rings those rows again, however long it is. If `ring`
   wouldn't ring exactly my rows from it, `compress` tells me.
7. Notation from a file gives the same output and exit code as that notation and its option would on
   the command line. All of the file is used.
8. Every call that I give by position is made, in order, at its first chance, and no others are.
9. Positions are refused as unreachable only if they are, and the search always ends.
10. The letters from `--only calling`, if they fit in an argument, ring the same rows through
    `--calling`.
11. A call that I define is always the one that's rung.
12. A command that rings a touch without the standard calls prints the same with them, and has the
    same exit code, except that on an odd number of working bells they swap `W` and `M`.
13. Adding a cover that no call moves never changes which calls are rung, or in which leads.
14. `--calling` knows the standard calls, in the same methods as `--positions` does.

## Other rules
- The opening row is row 0. A repeat is reported against the first time that its row was rung.
- A touch may come round partway through a lead.
- A touch has no greatest length.
- `x` on an odd number of bells leaves the last bell still, so on five bells it's `5`.
- The only calls that are built in are the standard bob and single. Whether a method has them goes
  by the working bells and the last change of the lead as it's given, so a lead that's written from
  another starting point may gain or lose them.
- A calling that runs out starts again, as in a touch of several parts.
- A `--calling` is done once its last lead has begun, and so has that lead's call, if it has one.
  `--positions` are done once their last call has begun in the first part, so a later part may be
  cut short.
- The last call only has to begin, so `xx14 --call b=x12 --calling b` is true after two changes.
- If the opening row returns before the calling is done, ringing goes on and that row is a repeat.
  The spec's "final return" is the one with the calling done, so `bbbp` of Plain Bob Minor is false.
- An inside place is never supplied, so `13` is refused on six bells. So are places out of order.
- Notation that reads as an option, such as `--` for `xx` or `-h` for `xH`, has to follow a `--` on
  the command line. Even there, a word that's exactly `-n` or `-p` is refused. In a `--call`, it's
  notation.
- A file's option and its value are its last two words, so a `--start` row there has no spaces in
  it. Any Unicode space or line break ends a word. A second option, or `--bells=6`, is read as
  notation, and so is refused.
- A refusal of a file's option may be worded differently from the command line's.
- `ring` reads no file, and no standard input, unless `--file` asks for it.
- The number of bells comes from `--start`, `--bells` or the notation, and never from a call.
- A call is named by one letter, in either case. It has to fit in one lead, and `--call` with
  neither `--calling` nor `--positions` is refused.
- Positions need a space between any two items, so `(W)(H)` is refused, and `WH` is call `w` at Home.
  Any Unicode space or line break will do, and there may be some at either end.
- A count or a numbered place is decimal digits, and may begin with zeros. Groups nest to any depth.
- A position that the bells don't have, such as `:0`, or `V` on four, is one that never comes up.
  The refusal names the call as it was written, without its count.
- `H`, `W` and `M` are counted from the last working place, even if the observation bell opens
  somewhere else, or is a cover.
- A cover is still a cover if a call of mine moves it.
- Positions with no course end after their last call are refused even if the touch would come round
  partway through a lead.
- `--observe` has to name a bell even if nothing uses it.
- An option that's given twice is refused, apart from `--call`.
- `--only` doesn't change the exit code, so a false touch exits with 1 even with `--only rows`.
- `--path` takes a bell's number or its symbol, as in `11` or `E`. `--only path` prints numbers, and
  each line begins with the place that the one before it ended in.
- `compress` ignores blank lines, and spaces in a row. The rows needn't come round or be true.
- `compress` writes outside places in full, and doesn't pick out calls: they become part of a longer
  lead. It shortens the changes only if they're a whole number of leads.
- If the opening row returns before the last row, `compress` says on standard error that `ring`
  would stop there, and still exits with 0. That's its only note on coming round, even if the last
  row isn't the opening one.
