#!/bin/sh
# Runs the built program, $PROGRAM, on real folders. It starts in an empty one.
set -eu

cart() { "$PROGRAM" "$@" --classroom room --dock dock; }

mkdir -p room dock/L1
cart enroll L1 --student ann
test -d dock/L1/.cart
grep -q ann room/laptops/L1.json
