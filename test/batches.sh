#!/bin/sh
# Turns 16 laptops around with the built program, in a dock that takes four at a time.
set -eu

# Exit code 1 only means that the turnaround isn't over.
cart() { "$PROGRAM" "$@" --classroom room --dock dock > handout 2> log || test $? = 1; }

mkdir -p room/lessons/math dock shelf
head -c 1000000 /dev/urandom > room/lessons/math/video
odd=$(printf 'caf\351\nline two')
echo student,courses > next.csv
for n in $(seq 16); do
  echo "s$n,math" >> next.csv
  mkdir -p "dock/L$n/work" "room/students/s$n"
  printf draft > "room/students/s$n/$odd"
  printf final > "dock/L$n/work/$odd"
  cart enroll "L$n" --student "s$n"
  mv "dock/L$n" shelf
done

command=prepare
for last in 4 8 12 16; do
  for n in $(seq $((last - 3)) "$last"); do mv "shelf/L$n" dock; done
  cart "$command" next.csv
  grep -q "^$last of 16 students ready, with $last,000,$(printf %03d $((last * 10))) bytes" handout
  test "$(grep -c 'two versions' handout)" = "$last"
  test "$(grep -c ' on L' handout)" = $((16 - last))
  mv dock/* shelf
  command=resume
done

# With all of them docked, each is inspected again, and nothing is written to any.
mv shelf/* dock
mv handout expected
ls -ilR dock > before
"$PROGRAM" resume next.csv --classroom room --dock dock > handout 2> log
cmp handout expected
test "$(grep -c ': still ready$' log)" = 16
ls -ilR dock | cmp - before
