#!/bin/sh
# Runs the built program, $PROGRAM, through two classes on real folders. It starts in an empty one.
set -eu

cart() { "$PROGRAM" "$@" --classroom room --dock dock; }

mkdir -p room/lessons/math room/lessons/art dock/L1/work dock/L2
echo sums > room/lessons/math/1
echo color > room/lessons/art/1
printf 'student,courses\nbob,art\ncy,math\n' > next.csv
cart enroll L1 --student ann
cart enroll L2

# Ann has left what a real disk allows: odd names, a deep folder, a pipe and a link.
odd=$(printf 'caf\351\nline two')
long=$(printf '%0251d.txt' 0)
deep=$(printf 'd/%.0s' $(seq 300))
echo odd > "dock/L1/work/$odd"
echo mine > "dock/L1/work/$long"
mkdir -p "dock/L1/work/$deep" room/students/ann
echo deep > "dock/L1/work/${deep}end"
echo "the teacher's" > "room/students/ann/$long"
mkfifo dock/L1/work/pipe
ln -s ../../room dock/L1/shortcut

cart prepare next.csv > handout
grep -q '^2 of 2 students ready' handout
grep -q 'two versions' handout
test "$(cat "room/students/ann/$odd")" = odd
test "$(cat "room/students/ann/${deep}end")" = deep
test "$(cat room/students/ann/*' (2).txt')" = mine
test "$(cat "room/students/ann/$long")" = "the teacher's"
test "$(find dock ! -type d | wc -l)" = 4  # a lesson and a ready mark on each

# She gets it all back in her next class.
printf 'student,courses\nann,art\n' > next.csv
cart prepare next.csv > handout
laptop=$(awk '$1 == "ann" { print $2 }' handout)
diff -r room/students/ann "dock/$laptop/work"
grep -q 'spare, and cleared' handout
