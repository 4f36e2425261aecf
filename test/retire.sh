#!/bin/sh
# Retires 199 of 200 laptops with the built program, and brings them back.
set -eu

cart() { "$PROGRAM" "$@" --classroom room --dock dock 2> log || { cat log; exit 1; }; }

mkdir -p room/lessons/math
echo sums > room/lessons/math/1
printf 'student,courses\nann,math\n' > next.csv
others=$(seq -f L%g 2 200)
for name in L1 $others; do mkdir -p "dock/$name"; done
cart enroll L1 $others > /dev/null
echo found > dock/L2/note

# It needs no dock.
mv dock shelf
"$PROGRAM" retire $others L2 --classroom room > report
printf '%s is retired\n' $others | cmp - report
mv shelf dock

(cd dock && ls -ilR $others) > before
cart prepare next.csv > handout
test "$(grep L handout)" = "  ann  L1"
(cd dock && ls -ilR $others) | cmp - before

cart enroll $others > report
printf '%s is enrolled\n' $others | cmp - report
cart resume next.csv > handout
grep -q '^L1: still ready$' log
test "$(grep -c 'spare, and cleared' handout)" = 199
test "$(cat room/unclaimed/L2/note)" = found
