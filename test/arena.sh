#!/bin/sh
# Runs the built program, $PROGRAM, on a copy of examples/arena, with Go's real standard library.
# Go's compiler then judges the result, by running the game before and after.
set -eu
cp -R "$(dirname "$0")/../examples/arena" arena
export GOROOT="$(go env GOROOT)" GOCACHE="$PWD/cache"
cp -R arena original
(cd arena && go run .) > before

"$PROGRAM" arena arena/live.csv > preview
diff -r original arena

chmod 640 arena/world/world.go
"$PROGRAM" --write arena arena/live.csv > report
(cd arena && go run .) > after
test "$(ls -l arena/world/world.go | cut -c1-10)" = -rw-r-----
test -z "$(gofmt -l arena)"

# Every value, and every byte that's sent, is as it was.
grep -v '^size' before > values_before
grep -v '^size' after > values_after
diff values_before values_after

# The compiler's sizes are the report's.
awk '/^ +[0-9]+  / { print "size", $2, $5 }' report | sort > predicted
test "$(wc -l < predicted)" -eq 3
grep '^size' after | sort | diff predicted -
grep -q '^world.Header .*marked as fixed' report
grep -q '^world.Snapshot .*encoded in the order of its fields' report

"$PROGRAM" arena arena/live.csv | grep -q "nothing to reorder"
"$PROGRAM" --os windows --arch 386 original arena/live.csv | grep -q '^Reordering 3 structs'
