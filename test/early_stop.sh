#!/bin/sh
# Stops the built program while it's still reading a huge lesson.
set -eu

folders="--classroom room --dock dock"
mkdir -p room/lessons/math dock/L1
echo sums > room/lessons/math/1
printf 'student,courses\nann,math\n' > next.csv
"$PROGRAM" enroll L1 $folders > /dev/null

expect_l1_to_be_held_back() {
  grep -q '^0 of 1 student ready' "$1"
  grep -q '^  ann  on L1$' "$1"
  grep -q '^  L1  not in the dock$' "$1"
}

for signal in INT KILL; do
  "$PROGRAM" prepare next.csv $folders > handout 2> log
  grep -q '^  ann  L1$' handout
  mv dock/L1 .

  # The video takes up no space, and minutes to read.
  truncate -s 500G room/lessons/math/video
  status=0
  timeout --foreground --preserve-status -s $signal -k 30 3 \
    "$PROGRAM" prepare next.csv $folders > handout || status=$?
  if test $signal = INT; then
    test $status = 1
    expect_l1_to_be_held_back handout
    cmp handout room/handout.txt
  else
    grep -q 'cut short' room/handout.txt
  fi

  rm room/lessons/math/video
  status=0
  "$PROGRAM" resume next.csv $folders > handout || status=$?
  test $status = 1
  expect_l1_to_be_held_back handout
  mv L1 dock
done
