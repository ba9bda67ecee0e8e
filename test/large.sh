#!/bin/sh
# Runs the built program, $PROGRAM, on long touches.
set -eu
. "$(dirname "$0")/helpers.sh"

# Prints every row on this many bells, by plain changes, and then rounds again.
plain_changes() {
  awk -v bells="$1" 'function hunt(row, bell,    place, size, at) {
    if (bell > bells) { print row; return }
    size = length(row)
    is_falling[bell] = !is_falling[bell]
    for (place = 0; place <= size; place++) {
      at = is_falling[bell] ? size - place : place
      hunt(substr(row, 1, at) bell substr(row, at + 1), bell + 1)
    }
  }
  BEGIN { hunt("1", 2); print substr("123456789", 1, bells) }'
}

# Checks that a file of rows comes back row for row through a pipe, and has this verdict.
expect_rung_again() {
  "$PROGRAM" compress "$1" 2> note | "$PROGRAM" ring --file - --only rows > rung
  cmp "$1" rung
  "$PROGRAM" compress "$1" > notation 2> note
  test "$("$PROGRAM" ring --file notation --only truth)" = "$2"
}

# Fails unless the command is refused in good time, with these words and no output.
expect_refusal() {
  words=$1
  shift
  expect_exit 2 timeout 20 "$PROGRAM" "$@"
  test ! -s out
  expect_text err "$words"
}

plain_changes 8 > extent
notation=$("$PROGRAM" compress extent)
"$PROGRAM" ring "$notation" --only rows > rung
cmp extent rung
test "$("$PROGRAM" ring "$notation" --only truth)" = 'True: 40,320 changes on 8 bells, and no row repeats.'

# With six rows rung backward it's still an extent, but has no symmetry to shorten its notation.
awk '{ rows[NR] = $0 }
END { for (at = 1; at <= NR; at++) print rows[102 <= at && at <= 107 ? 209 - at : at] }' extent > uneven
"$PROGRAM" compress uneven > notation 2> note
test "$(wc -c < notation)" -gt 280000
grep -q 'too long' note
expect_rung_again uneven 'True: 40,320 changes on 8 bells, and no row repeats.'

plain_changes 9 > nine
expect_rung_again nine 'True: 362,880 changes on 9 bells, and no row repeats.'
test "$(wc -c < notation)" -eq 483848

# Prints rows whose notation, 14.12xxx…, has this many bytes. They need a --start as well.
rows_for_bytes() {
  awk -v bytes="$1" 'BEGIN {
    print "4321\n4231"
    for (at = 5; at <= bytes; at++) print (at % 2 ? "4213" : "2431")
  }'
}

# The longest notation that isn't called too long can really be rung. These rows never come round.
no_return="bells: note: the rows don't come round, so ring would go on past them"
rows_for_bytes 131071 > longest
arguments=$("$PROGRAM" compress longest 2> note)
test "$(cat note)" = "$no_return"
expect_exit 1 "$PROGRAM" ring $arguments --only rows
head -n "$(wc -l < longest)" out | cmp - longest

rows_for_bytes 131072 | "$PROGRAM" compress > notation 2> note
test "$(cat note)" = "bells: note: this notation is too long for an argument, so give it to ring with --file
$no_return"

# On the most bells, a cycle of 31 and a swap of the other two come round after 62 leads.
test "$("$PROGRAM" ring WYZ.1 --only truth)" = 'True: 124 changes on 33 bells, and no row repeats.'

# A calling of 70,000 plain leads is 10,000 courses of Cambridge Major.
calling=$(awk 'BEGIN { for (lead = 0; lead < 70000; lead++) printf "p" }')
expect_exit 1 "$PROGRAM" ring x38x14x1258x36x14x58x16x78,12 --calling "$calling" --only truth
test "$(tail -n 1 out)" = 'False: 2,240,000 changes on 8 bells, with 2,239,776 repeats.'

# A million changes that are symmetric but for two. Trying each place for a comma takes minutes.
awk 'function hunt(course, courses,    at) { for (at = 0; at < courses; at++) print course }
BEGIN {
  course = "2143\n2413\n4231\n4321\n3412\n3142\n1324\n1234"
  print "1234"
  hunt(course, 62500)
  print "1243\n2143"
  hunt("1234\n1324\n3142\n3412\n4321\n4231\n2413\n2143", 62500)
}' > nearly_symmetric
timeout 60 "$PROGRAM" compress nearly_symmetric > notation 2> note
grep -q 'x14x14.12.34x14x14' notation

# The most calls there can be, in 10,000 courses of Plain Bob Major. Two more bring it round.
bob_major='x18x18x18x18,12 --call b=14'
expect_exit 1 "$PROGRAM" ring $bob_major --positions '100(100H)' --only courses
mv out courses
test "$(grep -c '  H$' courses)" = 10002
test "$(tail -n 1 courses)" = '12345678  H'
expect_refusal '10,000 calls' ring $bob_major --positions '100(100H) H'

# The standard bob rings the same courses.
expect_exit 1 "$PROGRAM" ring x18x18x18x18,12 --positions '100(100H)' --only courses
cmp courses out

# The 158 letters of a peal of Cambridge ring the same rows as its positions.
cambridge='x38x14x1258x36x14x58x16x78,12 --call b=14'
letters=$("$PROGRAM" ring $cambridge --positions 'B 3H 4(2M 2W 3H)' --only calling)
test "$(printf %s "$letters" | tr -d ' ' | wc -c)" -eq 158
"$PROGRAM" ring $cambridge --positions 'B 3H 4(2M 2W 3H)' --only rows > peal
"$PROGRAM" ring $cambridge --calling "$letters" --only rows | cmp - peal

# Tracing a lead of a million changes again for each call would take minutes.
awk 'BEGIN { for (at = 0; at < 1000000; at++) printf "x"; print "18" }' > long_lead
expect_refusal "call 10000, ':1'" ring --file long_lead --call b=18 --positions '9999H :1'

# Nor are a long lead's 27 covers looked for again at each call.
covers=7890ETABCDFGHJKLMNPQRSUVWYZ
awk -v covers=$covers 'BEGIN { for (at = 0; at < 200000; at++) print covers; print "16" covers }' > covered
expect_refusal "call 10000, ':1'" ring --file covered --call b=16$covers --positions '9999H :1'

# An option is found at the end of a long file.
echo '-n 33' >> covered
expect_refusal xN ring --file covered
