#!/bin/sh
# Runs each command on a book that's far longer than a real one: 5,000 scenes and two million words,
# printed in the reverse of story order, with a chain of 2,000 deductions that's declared backward.
set -eu

awk 'BEGIN {
  for (i = 0; i < 50; i++) print "@character P" i
  for (i = 0; i < 5000; i++) print "@" (i < 2000 ? "clue" : "fact") " f" i
  for (i = 2000; i > 0; i--) print "@deduction f" i ": f" (i - 1)
  for (i = 0; i < 80; i++) prose = prose "It was a dark night. "
  for (i = 4999; i >= 0; i--) {
    printf "@scene %04d-01-01 12:00\n@present P0", i
    for (j = 1; j < 10; j++) printf ", P%d", 1 + (i + j) % 49
    print "\n" prose
    if (i == 0 || i > 2000) print "@witness P0: f" i
    else print "@deduces P0: f" i
    if (i == 4999) print "@narrates f0"
    print "@lies P0: f" i "\n@says P0: f" i "\n@acts P" 1 + (i + 1) % 49 ": f" i
  }
}' > book.md

"$PROGRAM" check book.md > out
test "$(cat out)" = "No problems in 5,000 scenes."
"$PROGRAM" knows P0 book.md > out
test "$(head -n 1 out)" = "By the end, P0 knows 5,000 facts."
"$PROGRAM" reader book.md > out
test "$(head -n 1 out)" = "The reader is shown 5,000 facts."
"$PROGRAM" trace f2000 book.md > out
grep -q "deduced by P0 (new to P0)" out
