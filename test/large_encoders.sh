#!/bin/sh
# Runs the built program on 20,000 structs, each in an instance that has a row. Half are queued for an
# encoder, at the end of a chain of 10,000 functions.
set -eu
export GOROOT="$(go env GOROOT)"
mkdir queued
echo 'module queued' > queued/go.mod
echo 'type,count' > live.csv
awk 'BEGIN {
  print "package queued\nimport \"encoding/binary\""
  print "type Slot[T any] struct { v T }\nvar queue chan any\nfunc drain() { f0(<-queue) }"
  for (n = 0; n < 20000; n++) {
    print "type T" n " struct { a bool; n int64; b bool }"
    print "queued.Slot[queued.T" n "],1000" >> "live.csv"
  }
  for (n = 0; n < 10000; n++) print "func f" n "(v any) { queue <- T" n "{}; f" n + 1 "(v) }"
  print "func f10000(v any) { binary.Append(nil, nil, v) }"
}' > queued/queued.go

"$PROGRAM" --write queued live.csv > report
grep -q '^Reordering 10,000 structs saves 80,000,000 of 480,000,000 live bytes' report
test "$(grep -c '^queued.Slot' report)" -eq 10000
test "$(grep -c 'possibly encoded' report)" -eq 10000
