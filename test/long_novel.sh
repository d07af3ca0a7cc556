#!/bin/sh
# Runs each command on a book that's far longer than a real one: 5,000 scenes and two million words,
# printed in the reverse of story order, with a chain of 2,000 deductions that's declared backward.
set -eu

awk 'BEGIN {
  for (i = 0; i < 50; i++) print "@character P" i
  for (i = 0; i < 5000; i++) print "@" (i < 2000 ? "clue" : "fact") " f" i
  for (i = 2000; i > 0; i--) print "@deduction f" i ": f" (i - 1)
  for (i = 0; i < 80; i++) prose = prose "It was a dark night. "
  for (i = 4999; i >= 0; i--) {
    printf "@scene %04d-01-01 12:00\n@present P0", i
    for (j = 1; j < 10; j++) printf ", P%d", 1 + (i + j) % 49
    print "\n" prose
    if (i == 0 || i > 2000) print "@witness P0: f" i
    else print "@deduces P0: f" i
    if (i == 4999) print "@narrates f0"
    print "@lies P0: f" i "\n@says P0: f" i "\n@acts P" 1 + (i + 1) % 49 ": f" i
  }
}' > book.md

"$PROGRAM" check book.md > out
test "$(cat out)" = "No problems in 5,000 scenes."
"$PROGRAM" knows P0 book.md > out
test "$(head -n 1 out)" = "By the end, P0 knows 5,000 facts."
"$PROGRAM" reader book.md > out
test "$(head -n 1 out)" = "The reader is shown 5,000 facts."
"$PROGRAM" trace f2000 book.md > out
grep -q "deduced by P0 (new to P0)" out

# At one gathering, a witness's word starts that chain, and 2,000 revelations rest on its end. The
# last is the witness's own.
awk 'BEGIN {
  print "@character Vera\n@character Pike\n@clue f0"
  for (i = 2000; i > 0; i--) print "@fact f" i "\n@deduction f" i ": f" (i - 1)
  for (i = 1; i <= 2000; i++) print "@fact s" i "\n@deduction s" i ": f2000"
  print "@scene 1931-10-04 18:00\n@present Vera, Pike\n@hidden witness f0, f2000\n@says Pike: f0"
  for (i = 1; i <= 2000; i++) print "@deduces " (i < 2000 ? "Vera" : "Pike") ": s" i
}' > gathering.md

"$PROGRAM" check gathering.md > out || test $? = 1
grep -qF 'unfair revelation: "s2000" relies on "f2000"' out
test "$(tail -n 1 out)" = "1 problem in 1 scene."

# In 5,000 scenes, also printed in reverse, P0 builds a chain of 2,000 false solutions on an alibi
# that 100 facts refute, and spreads each. The reader sees just the last of those facts, which P0
# learns near the end, before relying on the alibi once more.
awk 'BEGIN {
  for (i = 0; i < 50; i++) print "@character P" i
  for (i = 0; i < 100; i++) print "@clue r" i "\n@refutes r" i ": x0"
  print "@fact truth"
  for (i = 0; i < 4998; i++) print "@falsehood x" i "\n@refutes truth: x" i
  for (i = 2000; i > 0; i--) print "@deduction x" i ": x" (i - 1)
  print "@scene 4999-01-01 12:00\n@present P0\n@acts P0: x0, x2000\n@narrates truth"
  print "@scene 4998-01-01 12:00\n@present P0\n@witness r99"
  for (i = 4997; i >= 0; i--) {
    printf "@scene %04d-01-01 12:00\n@present P0", i
    for (j = 1; j < 10; j++) printf ", P%d", 1 + (i + j) % 49
    print ""
    if (i == 0 || i > 2000) print "@witness P0: x" i
    else print "@deduces P0: x" i
    print "@says P0: x0, x" i "\n@acts P" 1 + (i + 1) % 49 ": x0, x" i
  }
}' > alibis.md

"$PROGRAM" check alibis.md > out || test $? = 1
grep -qF 'stale belief: P0 relies on "x0" at 4999-01-01 12:00' out
test "$(tail -n 1 out)" = "1 problem in 5,000 scenes."
"$PROGRAM" knows P0 alibis.md > out
test "$(head -n 1 out)" = "By the end, P0 knows 1 fact."
test "$(grep -c '  x[0-9]*$' out)" = 4997
"$PROGRAM" reader alibis.md > out
test "$(grep -c '  x[0-9]*$' out)" = 4998
"$PROGRAM" trace x0 alibis.md > out
grep -q '^P0 believes it until .*, at 4998-01-01 12:00\.$' out
test "$(grep -c 'still believes it at the end' out)" = 49

# A rumor passes along 5,000 scenes, each timed from the one before. Every report has to be the same
# as for the book with its times written out. The last scene goes back to before the rumor began.
mkdir gaps full
for form in gaps full; do
  awk -v form=$form 'BEGIN {
    for (i = 0; i <= 5000; i++) print "@character P" i
    print "@fact rumor\n@scene 1899-12-30 22:00\n@present P0\n@witness rumor"
    split("31 28 31 30 31 30 31 31 30 31 30 31", days)
    year = 1899; month = 12; day = 30; minute = 22 * 60
    for (i = 1; i < 4999; i++) {
      minute += (i % 40) * 1440 + (i % 30) * 60 + i % 101
      for (; minute >= 1440; minute -= 1440) {
        is_leap = year % 4 == 0 && (year % 100 != 0 || year % 400 == 0)
        if (++day > days[month] + (month == 2 && is_leap)) { day = 1; month++ }
        if (month > 12) { month = 1; year++ }
      }
      printf "* * *\n@%s ", i % 7 ? "scene" : "offstage"
      if (form == "gaps") printf "+%dd%dh%dm\n", i % 40, i % 30, i % 101
      else printf "%04d-%02d-%02d %02d:%02d\n", year, month, day, minute / 60, minute % 60
      print "@present P" (i - 1) ", P" i "\n@says P" (i - 1) ": rumor"
    }
    print "@scene 1899-12-30 21:00\n@present P4998\n@acts P4998: rumor"
  }' > $form/book.md

  (
    cd $form
    "$PROGRAM" check book.md > check || test $? = 1
    "$PROGRAM" knows P4998 book.md > knows
    "$PROGRAM" trace rumor book.md > trace
    "$PROGRAM" reader book.md > reader
  )
done

for report in check knows trace reader; do cmp gaps/$report full/$report; done
test "$(tail -n 1 gaps/check)" = "1 problem in 5,000 scenes."
