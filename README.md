# bells

`bells` is a command that tells a change ringer whether a touch is true. A touch is a piece of
ringing in which the bells sound in a new order, or row, each time, until the opening row returns.
It's true if no row is rung twice on the way.

You give `bells` a method's place notation and the calls to make. It works out every row, and shows
you any that repeat. It can also draw one bell's path, and turn rows that you've written down back
into notation.

## Getting started

The program is written in Stet, so you need the `stet` command. Build it from this folder:

    $ stet release -o out/bells
    $ export PATH="$PWD/out:$PATH"

To check a touch, give `bells ring` the notation and a letter for each lead, with `p` for a plain
lead and `b` for a bob. This is Plain Bob Minor, with a bob at every other lead:

    $ bells ring x16x16x16,12 --calling pb --only truth
    True: 120 changes on 6 bells, and no row repeats.

Without `--only truth`, you see the rows too. Each line has the row's number, the change that made
it, the row, and the place of the bell that you're following. This short touch is false:

    $ bells ring x14.14x --path 2
    0      1234  . 2 . .
    1  x   2143  2 . . .
    2  14  2413  2 . . .
    3  14  2143  2 . . .  repeats row 1
    4  x   1234  . 2 . .  end of lead 1

    Row 3 repeats row 1: 2143
    False: 4 changes on 4 bells, with 1 repeat.

Before you rely on a verdict, read [Limits](#limits). It gives some ways to ring a different touch
from the one that you meant.

## Notation and options

`x` or `-` swaps every pair. Other changes name the places that stay, in rising order, with a dot or
a space between two changes. Outside places may be left out. With commas, each section is rung
forward and then backward, and its last change only once. Bells and places are
`1234567890ETABCDFGHJKLMNPQRSUVWYZ`, in either case, so there can be up to 33.

| Option | What it does |
|-|-|
| `--file FILE` | Takes the notation from a file, or from standard input for `-`, in place of the argument. |
| `-n`, `--bells N` | Sets the number of bells. The default is the highest place, made even if there's an `x`. |
| `--start ROW` | Opens with this row, and not rounds. |
| `-p`, `--path BELL` | Follows this bell, and not the highest numbered. |
| `--only rows`, `path` or `truth` | Prints just the rows, the bell's places in each lead, or the repeats and the verdict. |
| `--only calling` | Prints a letter for each lead that was begun, with a space between courses. `--calling` takes them. |
| `--only courses` | Prints each course's last row, and the positions of the calls that began in it. |
| `--call b=14` | Defines call `b`, which replaces as many changes as it has at the end of a lead. `b=14@3` replaces them from the third change. |
| `--calling ppb` | Gives each lead a call's letter, or `p` for plain. Every lead and call of it is begun, and it repeats until the opening row returns. |
| `--positions 'W sH'` | Gives the calls by their positions, in place of `--calling`. |
| `--observe BELL` | Takes positions and course ends from this bell, and not the highest numbered working bell. |

An extent of Grandsire Doubles:

    $ bells ring 3,1.5.1.5.1 --call b=3.1 --call s=3.123 --calling pbpbps --only truth
    True: 120 changes on 5 bells, and no row repeats.

A file holds notation of any length, in UTF-8. That may be followed by either `--bells N` or
`--start ROW`, which counts as if it were on the command line, and so can't be given there too.
Everything else in the file is notation, with `-` for `x` as usual. So `--` there is `xx`. A line
break or a tab counts as a space, and a byte-order mark at the start is ignored.

The method's notation, in a file or an argument, is refused if one of its words is exactly `-n` or
`-p`, which are likely to be meant as options. As notation, write them `xN` and `xP`.

## Calling by position

    $ bells ring x38x14x1258x36x14x58x16x78,12 --positions 'B 3H 4(2M 2W 3H)' --only truth
    True: 5,056 changes on 8 bells, and no row repeats.

    $ bells ring x16x16x16,12 --positions 'W H' --only courses
    145236  W H
    123456  W H

A position is the place that the observation bell ends the lead in, with the call made. On n working
bells, which are all but any covers:

| `H` | `W` | `M` | `I` | `T` | `F` | `V` | `B` | `:6` |
|-|-|-|-|-|-|-|-|-|
| n | n−1 | n−2 | 2 | 3 | 4 | 5 | 2 if the lead's last change keeps second's still, or else 3 | 6, and so for any number |

Where n is odd and the method has the standard calls (see below), `W` is n−2 and `M` is n−1, even if
you define your own calls. So a bob at `W` in Plain Bob gives a course end that begins 152436 on any
number of bells from six up. Grandsire and all Doubles go by the table.

A call's letter goes before its position, and is `b` if it's left out. A count repeats a call or a
group in brackets, so `2sH` is two of call `s` at Home. Groups nest, and either case will do,
except that a capital `B` is refused as a call's letter: write `B W` for two calls, or `bW` for one.
Only `B` is refused in this way, so if you define a call `w`, then `WH` is that call at Home. There
can be 10,000 calls once the counts are written out.

Each call goes in the next lead that brings it up. After the last, plain leads run to a course end,
which is a lead end with the observation bell in the place that it opened in. Then the positions
start again. The touch may come round at any time once its last call has begun. Positions are
refused if plain leads would never bring up a call, or that course end.

## The standard bob and single

    $ bells ring x16x16x16,12 --positions '3(W H W) sH' --only truth
    True: 720 changes on 6 bells, and no row repeats.

In many methods, `--positions` and `--calling` can use two calls that you haven't defined. The bob,
`b`, is `14`, and the single, `s`, is `1234`. Each replaces the lead's last change, with outside
places supplied as usual, so the bob on seven bells is `147`.

A method has them if it has six or more working bells, and the last change of its plain lead, with
outside places supplied, keeps just these of their places still:
- on an even number of working bells, the first and second, or the first and last;
- on an odd number, the first, second and last.

So Plain Bob Triples, Cambridge Major and Bristol Major have them. Grandsire Triples, Stedman
Triples and all Doubles don't, and there every call needs a `--call`. Your own `--call` for `b` or
`s` takes the place of that one standard call, and leaves the other.

This is a rule of thumb. A few methods that pass it, such as Double Norwich Court Bob Major, are
usually rung with other calls, which you have to define.

## Cover bells

    $ bells ring 5.1.5.1.5,125 -n 6 --call b=145 --positions 3H --only truth
    True: 120 changes on 6 bells, and no row repeats.

The covers are the bells that open behind the last place that any change of the plain lead moves.
If nothing moves, there are none. The others are the working bells, and only they count for the
default observation bell, for `H`, `W` and `M`, and for the standard calls. Those calls keep the
covers still, so the bob of Plain Bob Triples on eight is `1478`.

Notation, `--call`, `--path`, `--observe` and the verdict's count take in every bell. So on eight,
your own `--call b=14` moves the cover, and `b=147` doesn't.

## Compressing

`bells compress [FILE]` reads a row from each line of a file or standard input, and prints what to
give `bells ring`. That's the shortest repeating lead, with `--bells` or `--start` if one is needed.

    $ bells ring x1x1x1x1x1x2 -n 6 --only rows | bells compress
    x16x16x16,12

A pipe hands it to `ring`, however long it is:

    $ bells compress rows.txt | bells ring --file - --only truth

`ring` stops when the opening row returns. If that's before your last row, or your rows don't come
round at all, `compress` says so on standard error, since `ring`'s verdict won't be on your rows.

## Exit codes

The exit code is 0 for a true touch or recovered notation, 1 for a false touch, 2 for bad input, and
3 if standard output couldn't be written. A closed pipe, as with `| head`, ends it quietly with 141.

## Limits

Positions can't pass over a call's first chance, so use `--calling` for a composition that does. In
Plain Bob Major, `--calling 'bpppppp ppppppb'` is a false touch of 448 changes, with a Wrong in one
course and a Home in the next. Copied as `--positions 'W H'`, both calls go in one course, and the
touch is a true 224.

A line break inside a change splits it in two, so a file whose lines have been wrapped may ring
another method.

Short notation may need `-n`. Without `-n 8`, Bristol Major written as `x5x4.5x5.36.4x4.5x4x1,1` is
rung on six bells.

If `--help` can't be written, the command exits with 101, and not 3.

A touch is held in memory, at about 100 bytes a row. Three million rows take a second or two. All
of it is rung before any is printed, and its calling may have to repeat thousands of times. If
memory runs out, the command exits with 102, unless the system kills it first.

Linux limits an argument to 128 KB. That's enough for any extent of seven bells, but one of eight
can need more. `compress` prints longer notation in full, with a note on standard error to give it
to `ring` with `--file`, and exits with 0. `--only calling` can print more than 128 KB too, with no
note, and `--calling` can't take its letters from a file.

## What's proved, and what's tested

These are proved for any input, as long as the run finishes.

1. Every row has each bell exactly once.
2. A change moves no bell more than one place.
3. The bells in the written places stay still. An outside one stays too just where the pairing needs
   it, and all the others move. Rising places are refused only if one is beyond the last bell, or an
   odd number of bells lies between two of them. Every possible change can be written.
4. The touch is the one that was asked for.
   - It opens with `--start`, or with rounds on `--bells` or the fewest bells that the notation
     needs.
   - Its lead has the written changes in order, and its sections are mirrored just if there's a
     comma.
   - Each lead has the call that its letter names, at the lead end or where `@` puts it.
   - Each row follows from the one before by the lead's change or the call's.
   - It stops at the first return of the opening row once every lead and call of `--calling` has
     begun, or the last call of `--positions`.
   - `--only rows` prints exactly its rows.
5. The table and `--only truth` end with a line for each repeat, and then the verdict. Each repeat
   is listed once, in order, against its row's first ringing. The verdict begins with True just if
   no row repeats before the final return. Once a touch is rung, the exit code is 0 if it's true and
   1 if it's false, or else 3 just if it couldn't be written to standard output.
6. What `compress` prints rings the given rows again through `ring --file`, however long it is.
   - If the opening row returns before your last row, `ring` stops there, and `compress` writes a
     note that names the line. If it never returns, `ring` goes on past your rows, and a note says
     so. With neither note, `ring` rings exactly your rows.
   - The only other note comes just if the notation is too long for an argument.
   - No shorter lead makes the rows in a whole number of leads.
   - Well-formed rows are refused only if there are fewer than two, they differ in size, or a bell
     moves more than one place.
7. A file's notation and option are rung by the same code as the command line's.
   - Nothing in the file is left out but a byte-order mark, and spaces after the notation.
   - A final `--bells` or `--start` is found whatever spaces are around it, and changes no other
     option. It's then treated as on the command line, and is refused if it's given there too, or
     if `--bells` isn't a number from 1 to 33. A file can't give it as `-n`.
   - `ring` reads no file and no standard input unless it has `--file` and no notation argument.
8. The calls that are read from `--positions` are all made, in order, and no others are. Each goes
   in the first lead that would leave the observation bell in its position, and the part ends at the
   first course end after the last call. Later parts are called the same way, until the touch comes
   round.
9. The search for each call's lead always ends. It refuses positions only if no number of plain
   leads would bring up a call, or the course end after the last, and it says which. Reading
   positions ends too, and never gives more than 10,000 calls.
10. `--only calling` prints a letter for each lead that was begun, which is `p` unless a call began
    in it. With the same calls defined, `--calling` accepts those letters and rings the same rows,
    if they fit in an argument (see Limits).
11. The calls that `--positions` and `--calling` can use are yours, the standard ones whose letters
    you've left free, and no others. A method has the standard ones just if it passes the rule
    above, and they have the changes given there. They never count as a second definition. Wherever
    a letter that you've defined is rung, it's rung as you defined it.

That a cover which no call moves doesn't change the calling is proved a step at a time.
With covers added to a lead that moves some bell, and to your calls:
- the working bells, the default observation bell and the places of `H`, `W` and `M` are the same;
- the known calls are the same, with the covers still;
- the same positions put the same calls in the same leads, or can't be placed either way;
- the same calling comes round after as many changes.

Notation, calls, callings, rows, `--start`, `--path` and `--observe` are each proved to be accepted
if they're valid, and refused if they aren't. The path's bell is the one that `--path` names, and
the observation bell the one that `--observe` names. Otherwise they're the highest numbered bell and
the highest numbered working bell. Beyond those, it's proved that `ring` refuses a request only if:
- its positions can't be read;
- its notation has `-n` or `-p` in it;
- rule 3 refuses its places, rule 7 its file's option, or rule 9 its positions;
- a call is defined twice;
- it has both `--calling` and `--positions`, or a `--call` with neither;
- it has both a notation argument and `--file`, or neither;
- its file can't be read, or isn't UTF-8.

The proofs start from what Stet's libraries make of the command line, and from the bytes that they
read from a file or standard input. These are only tested, on well-known ringing methods and against
a separate model that tries every option on 1 to 33 bells (src/model.tests):
- reading the command line, a file or standard input, and so the pipe from `compress` to `ring`;
- that a file's `--bells` takes the same numbers as the command line's, and that a `--bells` or
  `--start` anywhere but at the file's end is refused;
- that notation is refused for `-n` or `-p` just if that's a whole word;
- that the command as a whole accepts a valid request, and doesn't panic;
- that ringing comes to an end;
- that the calls read from `--positions` have the letters, counts and positions that you wrote, and
  which texts are refused (src/positions.tests has a model of its own);
- that the standard calls change nothing but `W` and `M` for a command that doesn't use them;
- that the steps about covers add up for the whole command, from the text that you give it;
- the place that each position, such as `H` or `B`, stands for;
- the lines of `--only courses`, and the spaces in `--only calling`;
- the order of the bells' symbols;
- the table's own lines, the path as it's printed, and the counts in the verdict;
- the wording of each note and refusal, and exit code 2 for a bad command line;
- that recovered notation gets a comma whenever one would shorten it, and an option only if it needs
  one.

Checked on every run, where only a bug could fail the check and cause a panic: that the opening row,
the lead and the calls have the same number of bells, that there are positions to place and each has
a defined call, and any index or sum that isn't proved to be in range.
