#!/bin/sh
# Has Go's runtime judge --heap. It allocates each row's objects before and after the rewrite, for
# structs of every size up to the largest class and past it, with and without pointers.
set -eu
export GOROOT="$(go env GOROOT)" GOCACHE="$PWD/cache" LC_ALL=C
mkdir m
printf 'module m\ngo 1.24\n' > m/go.mod
cp "$(dirname "$0")/../testdata/allocate/main.go" m
echo 'type,count,batch' > live.csv
awk '
  function row(field, count, batch) {
    name = "T" ++rows
    print "type " name " struct { a bool; f " field "; b bool }"
    list = list "{(*" name ")(nil), " count ", " batch "},\n"
    print "main." name "," count "," batch >> "live.csv"
  }
  BEGIN {
    print "package main\nimport (\"sync/atomic\"; \"unsafe\")"
    for (n = 1; n <= 4200; n++) { row("[" n "]int64", 2, 1); row("[" n "]*int", 2, 1) }
    kinds = "int16,int32,int64,uintptr,string,[]int,any,func(),chan int,map[int]int,unsafe.Pointer,"
    split(kinds "atomic.Pointer[int],struct{ _ [0]*int; n int },struct{ s [1]string }", kind, ",")
    for (at in kind) for (batch = 1; batch < 3000; batch += 1 + int(batch / 8)) row(kind[at], 101, batch)
    print "var rows = []row{\n" list "}"
  }' > m/types.go

(cd m && go run .) | sort > before
"$PROGRAM" --heap --write m live.csv > report
(cd m && go run .) | sort | join before - > measured

# No struct stores another that changes, so each is credited with just what its own row saves.
awk '{ print $1, $2 - $3 }' measured > expected
tr -d , < report | awk '/^ *[0-9]+  / { print $2, $6 }' | sort | diff expected -
test "$(wc -l < expected)" -gt 9000
awk '{ saved += $2 - $3; all += $2 } END { printf "%.0f %.0f\n", saved, all }' measured > expected
tr -d , < report | awk '/^Reordering/ { print $5, $7 }' | diff expected -
