# bells

A command for change ringers. It expands place notation into rows, draws one bell's path, says
whether the touch is true, and compresses written rows back into notation.

Build it with `stet release -o out/bells`, and put out/ on your PATH.

## Ringing

    $ bells ring x14.14x --path 2
    0      1234  . 2 . .
    1  x   2143  2 . . .
    2  14  2413  2 . . .
    3  14  2143  2 . . .  repeats row 1
    4  x   1234  . 2 . .  end of lead 1

    Row 3 repeats row 1: 2143
    False: 4 changes on 4 bells, with 1 repeat.

    $ bells ring x16x16x16,12 --only truth
    True: 60 changes on 6 bells, and no row repeats.

`x` or `-` swaps every pair. Other changes name the places that stay, in rising order, with a dot or
a space between two changes. Outside places may be left out. With commas, each section is rung
forward and then backward, and its last change only once. Bells and places are
`1234567890ETABCDFGHJKLMNPQRSUVWYZ`, in either case, so there can be up to 33.

| Option | What it does |
|-|-|
| `-n`, `--bells N` | Sets the number of bells. The default is the highest place, made even if there's an `x`. |
| `--start ROW` | Opens with this row, and not rounds. |
| `-p`, `--path BELL` | Follows this bell, and not the highest numbered. |
| `--only rows`, `path` or `truth` | Prints just the rows, the bell's places in each lead, or the repeats and the verdict. |
| `--call b=14` | Defines call `b`, which replaces as many changes as it has at the end of a lead. `b=14@3` replaces them from the third change. |
| `--calling ppb` | Gives each lead a call's letter, or `p` for plain. All of it is rung, and it repeats until the opening row returns. |

An extent of Grandsire Doubles:

    $ bells ring 3,1.5.1.5.1 --call b=3.1 --call s=3.123 --calling pbpbps --only truth
    True: 120 changes on 5 bells, and no row repeats.

## Compressing

`bells compress [FILE]` reads a row from each line of a file or standard input, and prints what to
give `bells ring`. That's the shortest repeating lead, with `--bells` or `--start` if one is needed.

    $ bells ring x1x1x1x1x1x2 -n 6 --only rows | bells compress
    x16x16x16,12

The exit code is 0 for a true touch or recovered notation, 1 for a false touch, 2 for bad input, and
3 if output was lost.

## What's proved, and what's tested

Proved, for every input:
- Every row has each bell exactly once, and a change moves no bell more than one place.
- In a change, the named places stay still. No other inside place does, and an outside one does only
  where the pairing needs it.
- Given a lead and a calling, each row follows from the one before by the lead's change or the
  call's. Ringing stops only at the opening row, and not before every call has begun.
- Every repeat before the final return is found, and each one that's found is real.
- The lead that's recovered from rows takes each of them to the next, and folding it at a comma loses
  nothing. A bell that's said to move more than one place really does.

Only tested, by well-known methods and against a separate model:
- reading and writing notation, calls and rows as text, and which notation is refused;
- that ringing comes to an end, and does so at the first return after the calling;
- that the recovered lead is the shortest, and gets a comma whenever one would shorten it;
- all that's printed, including the verdict's wording and the path, and the exit codes.

A touch is held in memory, at about 100 bytes a row. Three million rows take a second or two.
