# bells

`bells` is a command that tells a change ringer whether a touch is true. A touch is a piece of
ringing in which the bells sound in a new order, or row, each time, until the opening row returns.
It's true if no row is rung twice on the way.

You give `bells` a method's place notation and the calls to make. It works out every row, and shows
you any that repeat. It can also draw one bell's path, and turn rows that you've written down back
into notation.

## Getting started

The program is written in Stet, so you need the `stet` command. Build it from this folder:

    $ stet release -o out/bells
    $ export PATH="$PWD/out:$PATH"

To check a touch, give `bells ring` the notation and a letter for each lead, with `p` for a plain
lead and `b` for a bob. This is Plain Bob Minor, with a bob at every other lead:

    $ bells ring x16x16x16,12 --calling pb --only truth
    True: 120 changes on 6 bells, and no row repeats.

Without `--only truth`, you see the rows too. Each line has the row's number, the change that made
it, the row, and the place of the bell that you're following. This short touch is false:

    $ bells ring x14.14x --path 2
    0      1234  . 2 . .
    1  x   2143  2 . . .
    2  14  2413  2 . . .
    3  14  2143  2 . . .  repeats row 1
    4  x   1234  . 2 . .  end of lead 1

    Row 3 repeats row 1: 2143
    False: 4 changes on 4 bells, with 1 repeat.

Before you rely on a verdict, read [Limits](#limits). It gives some ways to ring a different touch
from the one that you meant.

## Notation and options

`x` or `-` swaps every pair. Other changes name the places that stay, in rising order, with a dot or
a space between two changes. Outside places may be left out. With commas, each section is rung
forward and then backward, and its last change only once. Bells and places are
`1234567890ETABCDFGHJKLMNPQRSUVWYZ`, in either case, so there can be up to 33.

| Option | What it does |
|-|-|
| `--file FILE` | Takes the notation from a file, or from standard input for `-`, in place of the argument. |
| `-n`, `--bells N` | Sets the number of bells. The default is the highest place, made even if there's an `x`. |
| `--start ROW` | Opens with this row, and not rounds. |
| `-p`, `--path BELL` | Follows this bell, and not the highest numbered. |
| `--only rows`, `path` or `truth` | Prints just the rows, the bell's places in each lead, or the repeats and the verdict. |
| `--only calling` | Prints a letter for each lead that was begun, with a space between courses. `--calling` takes them. |
| `--only courses` | Prints each course's last row, and the positions of the calls that began in it. |
| `--call b=14` | Defines call `b`, which replaces as many changes as it has at the end of a lead. `b=14@3` replaces them from the third change. |
| `--calling ppb` | Gives each lead a call's letter, or `p` for plain. Every lead and call of it is begun, and it repeats until the opening row returns. |
| `--positions 'W sH'` | Gives the calls by their positions, in place of `--calling`. |
| `--observe BELL` | Takes positions and course ends from this bell, and not the highest numbered working bell. |

An extent of Grandsire Doubles:

    $ bells ring 3,1.5.1.5.1 --call b=3.1 --call s=3.123 --calling pbpbps --only truth
    True: 120 changes on 5 bells, and no row repeats.

A file holds notation of any length, in UTF-8. That may be followed by either `--bells N` or
`--start ROW`, which counts as if it were on the command line, and so can't be given there too.
Everything else in the file is notation, with `-` for `x` as usual. So `--` there is `xx`. A line
break or a tab counts as a space, and a byte-order mark at the start is ignored.

The method's notation, in a file or an argument, is refused if one of its words is exactly `-n` or
`-p`, which are likely to be meant as options. As notation, write them `xN` and `xP`.

## Calling by position

    $ bells ring x38x14x1258x36x14x58x16x78,12 --positions 'B 3H 4(2M 2W 3H)' --only truth
    True: 5,056 changes on 8 bells, and no row repeats.

    $ bells ring x16x16x16,12 --positions 'W H' --only courses
    145236  W H
    123456  W H

A position is the place that the observation bell ends the lead in, with the call made. On n working
bells, which are all but any covers:

| `H` | `W` | `M` | `I` | `T` | `F` | `V` | `B` | `:6` |
|-|-|-|-|-|-|-|-|-|
| n | n−1 | n−2 | 2 | 3 | 4 | 5 | 2 if the lead's last change keeps second's still, or else 3 | 6, and so for any number |

Where n is odd and the method has the standard calls (see below), `W` is n−2 and `M` is n−1, even if
you define your own calls. So a bob at `W` in Plain Bob gives a course end that begins 152436 on any
number of bells from six up. Grandsire and all Doubles go by the table.

A call's letter goes before its position, and is `b` if it's left out. A count repeats a call or a
group in brackets, so `2sH` is two of call `s` at Home. Groups nest, and either case will do,
except that a capital `B` is refused as a call's letter: write `B W` for two calls, or `bW` for one.
Only `B` is refused in this way, so if you define a call `w`, then `WH` is that call at Home. There
can be 10,000 calls once the counts are written out.

Each call goes in the next lead that brings it up. After the last, plain leads run to a course end,
which is a lead end with the observation bell in the place that it opened in. Then the positions
start again. The touch may come round at any time once its last call has begun. Positions are
refused if plain leads would never bring up a call, or that course end.

## The standard bob and single

    $ bells ring x16x16x16,12 --positions '3(W H W) sH' --only truth
    True: 720 changes on 6 bells, and no row repeats.

In many methods, `--positions` and `--calling` can use two calls that you haven't defined. The bob,
`b`, is `14`, and the single, `s`, is `1234`. Each replaces the lead's last change, with outside
places supplied as usual, so the bob on seven bells is `147`.

A method has them if it has six or more working bells, and the last change of its plain lead, with
outside places supplied, keeps just these of their places still:
- on an even number of working bells, the first and second, or the first and last;
- on an odd number, the first, second and last.

So Plain Bob Triples, Cambridge Major and Bristol Major have them. Grandsire Triples, Stedman
Triples and all Doubles don't, and there every call needs a `--call`. Your own `--call` for `b` or
`s` takes the place of that one standard call, and leaves the other.

This is a rule of thumb. A few methods that pass it, such as Double Norwich Court Bob Major, are
usually rung with other calls, which you have to define.

## Cover bells

    $ bells ring 5.1.5.1.5,125 -n 6 --call b=145 --positions 3H --only truth
    True: 120 changes on 6 bells, and no row repeats.

The covers are the bells that open behind the last place that any change of the plain lead moves.
If nothing moves, there are none. The others are the working bells, and only they count for the
default observation bell, for `H`, `W` and `M`, and for the standard calls. Those calls keep the
covers still, so the bob of Plain Bob Triples on eight is `1478`.

Notation, `--call`, `--path`, `--observe` and the verdict's count take in every bell. So on eight,
your own `--call b=14` moves the cover, and `b=147` doesn't.

## Compressing

`bells compress [FILE]` reads a row from each line of a file or standard input, and prints what to
give `bells ring`. That's the shortest repeating lead, with `--bells` or `--start` if one is needed.

    $ bells ring x1x1x1x1x1x2 -n 6 --only rows | bells compress
    x16x16x16,12

A pipe hands it to `ring`, however long it is:

    $ bells compress rows.txt | bells ring --file - --only truth

`ring` stops when the opening row returns. If that's before your last row, or your rows don't come
round at all, `compress` says so on standard error, since `ring`'s verdict won't be on your rows.

## Exit codes

The exit code is 0 for a true touch or recovered notation, 1 for a false touch, 2 for bad input, and
3 if standard output couldn't be written. A closed pipe, as with `| head`, ends it quietly with 141.

## Limits

Positions can't pass over a call's first chance, so use `--calling` for a composition that does. In
Plain Bob Major, `--calling 'bpppppp ppppppb'` is a false touch of 448 changes, with a Wrong in one
course and a Home in the next. Copied as `--positions 'W H'`, both calls go in one course, and the
touch is a true 224.

A line break inside a change splits it in two, so a file whose lines have been wrapped may ring
another method.

Short notation may need `-n`. Without `-n 8`, Bristol Major written as `x5x4.5x5.36.4x4.5x4x1,1` is
rung on six bells.

If `--help` can't be written, the command exits with 101, and not 3.

A touch is held in memory, at about 100 bytes a row. Three million rows take a second or two. All
of it is rung before any is printed, and its calling may have to repeat thousands of times. If
memory runs out, the command exits with 102, unless the system kills it first.

Linux limits an argument to 128 KB. That's enough for any extent of seven bells, but one of eight
can need more. `compress` prints longer notation in full, with a note on standard error to give it
to `ring` with `--file`, and exits with 0. `--only calling` can print more than 128 KB too, with no
note, and `--calling` can't take its letters from a file.

## What's proved, and what's tested

The compiler proves these for any input, as long as the run finishes. The proofs start from the
command line as Stet's libraries read it, and from the bytes of a file or standard input.

- **Rows.** Every row has each bell once, and no bell moves more than one place. The places that you
  write stay still, an outside place stays only where the pairing needs it, and the others move.
- **Ringing.** The touch opens with the row that you asked for, and follows your notation and calls.
  It stops at the first return of that row once the calling is done. `--only rows` prints its rows.
- **Truth.** The table and `--only truth` list each repeat once, against its row's first ringing.
  The verdict is True just if no row repeats before the final return. The exit code agrees, unless
  the output couldn't be written.
- **Calls.** The known calls are yours, and the method's standard ones whose letters you've left
  free. A call that you define is rung as you defined it. With the same calls, the letters from
  `--only calling` ring the same rows through `--calling`, if they fit in an argument.
- **Positions.** The calls that are read from `--positions` are all made, in order, at their first
  chance, and no others are. The search for their leads always ends, and says that a call or the
  course end can't be reached only if that's so.
- **Files.** A file's notation and final option are rung by the same code as the command line's, and
  only spaces and a byte-order mark are left out. `ring` reads no input unless it has `--file`.
- **Compressing.** What `compress` prints rings exactly your rows through `ring --file`, or else it
  writes a note that `ring` would stop early or go on. No shorter lead makes the rows in a whole
  number of leads.
- **Reading.** Notation, a call's definition, a calling, a row and a bell's name are each accepted
  just if they're valid.
- **Covers.** Take a lead that moves some bell, and add covers that no call moves. The default
  observation bell, the known calls, the leads that positions put them in, and a calling's length
  each stay the same. Those steps are proved one by one, and that they add up is only tested.

The rest is only tested, on well-known methods and against a separate, slow model on 1 to 33 bells:

- reading the command line and files, the pipe between the commands, and the refusal of an option
  that's inside notation;
- reading `--positions`, and the place that each position, such as `H` or `B`, stands for;
- that the command as a whole accepts a valid request, comes to an end, and doesn't panic;
- that the standard calls change nothing but `W` and `M` for a command that doesn't use them;
- the table's own lines, the path, the courses, the verdict's counts, the order of the bells'
  symbols, the wording of notes and refusals, and exit code 2 for a bad command line;
- that recovered notation has a comma whenever one would shorten it, and an option only if needed.

A few things are checked on every run, where only a bug could fail the check and cause a panic. They
are that the opening row, the lead and the calls have the same number of bells, that there are
positions to place and each has a known call, and any index or sum that isn't proved to be in range.

`stet prove --thorough` checks the proofs, and `stet test --thorough --scripts` runs the tests. To
read the code, start at src/main.stet.
