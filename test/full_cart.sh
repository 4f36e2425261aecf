#!/bin/sh
# Turns a full cart around with the built program: 24 laptops, 4 courses, and one long video.
set -eu

cart() { "$PROGRAM" "$@" --classroom room --dock dock 2> log || { cat log; exit 1; }; }

# Fills a folder with this many files of 10 kB.
fill() {
  mkdir -p "$1"
  head -c "$(($2 * 10000))" /dev/urandom | split -b 10000 -a 3 - "$1/file-"
}

for course in 0 1 2 3; do fill "room/lessons/course$course" 30; done
head -c 20000000 /dev/urandom > room/lessons/course0/video

# Both classes take the same courses, but not in the same order.
echo student,courses | tee am.csv > pm.csv
for n in $(seq 24); do
  mkdir -p "dock/L$n"
  echo "am$n,course$((n % 4))" >> am.csv
  echo "pm$n,course$(((n + 1) % 4))" >> pm.csv
done

cart enroll $(ls dock) > /dev/null
cart prepare am.csv > handout
grep -q '^24 of 24 students ready, with 127,200,000 bytes' handout

mkdir expected
awk '$1 ~ /^am/ { print $1, $2 }' handout | while read -r student laptop; do
  fill "expected/$student" 20
  cp "expected/$student"/* "dock/$laptop/work"
done

cart prepare pm.csv > handout
grep -q '^24 of 24 students ready, with 0 bytes' handout
diff -r expected room/students
test -z "$(find dock -path '*/work/*')"
for n in $(seq 24); do
  laptop=$(awk -v student="pm$n" '$1 == student { print $2 }' handout)
  course=course$(((n + 1) % 4))
  test -f "dock/$laptop/READY for pm$n.txt"
  test "$(ls "dock/$laptop/lessons")" = "$course"
  diff -r "room/lessons/$course" "dock/$laptop/lessons/$course"
done
