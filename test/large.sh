#!/bin/sh
# Runs the built program on 20,000 structs in 200 packages, and on one struct of 20,000 fields.
set -eu
export GOROOT="$(go env GOROOT)"
mkdir big
echo 'module big' > big/go.mod
echo 'type,count' > live.csv
for package in $(seq 200); do
  mkdir "big/p$package"
  awk -v package="$package" 'BEGIN {
    print "package p" package "\nimport \"big\""
    for (n = 0; n < 100; n++) {
      print "type T" n " struct { a bool; item big.Item; b bool }"
      print "var _ = T" n "{true, big.Item{true, " n ", false}, false}"
      print "p" package ".T" n ",1000000" >> "live.csv"
    }
  }' > "big/p$package/p.go"
done
awk 'BEGIN {
  print "package big\ntype Item struct { A bool; B int64; C bool }\ntype Wide struct {"
  for (n = 0; n < 10000; n++) print "a" n " bool\nb" n " int64" (n % 100 ? "" : " //padtrim:together g")
  print "}"
}' > big/big.go

# Half of the packages are excluded. They build Item by position, so that keeps its order too.
cp -R big half
"$PROGRAM" --write $(seq -f '--exclude p%g' 100) half live.csv > report
grep -q '^Reordering 10,001 structs saves 80,000,000,000 of 800,000,000,000 live bytes' report
grep -q '^Rewrote 101 files, and repaired 10,000 literals' report
test "$(grep -c '  in an excluded folder' report)" -eq 10000
for package in $(seq 100); do cmp "big/p$package/p.go" "half/p$package/p.go"; done

"$PROGRAM" --write big live.csv > report
grep -q '^Reordering 20,002 structs saves 320,000,000,000 of 800,000,000,000 live bytes' report
grep -q '^Rewrote 201 files, and repaired 40,000 literals' report
grep -Eq '^ +1  big.Item +20,000,000,000 +24 +16 +160,000,000,000 ' report
grep -Eq 'big.Wide +0 +160,000 +90,000 ' report

# Each of 20,000 structs is in an instance that has a row. Half are queued for an encoder, at the end
# of a chain of 10,000 functions.
mkdir queued
echo 'module queued' > queued/go.mod
echo 'type,count' > live.csv
awk 'BEGIN {
  print "package queued\nimport \"encoding/binary\""
  print "type Slot[T any] struct { v T }\nvar queue chan any\nfunc drain() { f0(<-queue) }"
  for (n = 0; n < 20000; n++) {
    print "type T" n " struct { a bool; n int64; b bool }"
    print "queued.Slot[queued.T" n "],1000" >> "live.csv"
  }
  for (n = 0; n < 10000; n++) print "func f" n "(v any) { queue <- T" n "{}; f" n + 1 "(v) }"
  print "func f10000(v any) { binary.Append(nil, nil, v) }"
}' > queued/queued.go

"$PROGRAM" --write queued live.csv > report
grep -q '^Reordering 10,000 structs saves 80,000,000 of 480,000,000 live bytes' report
test "$(grep -c '^queued.Slot' report)" -eq 10000
test "$(grep -c 'possibly encoded' report)" -eq 10000

# Each of 10,000 structs is cast from C's memory, and 5,000 more are given to a fixed generic struct
# by 100 files for another target.
mkdir unseen
echo 'module unseen' > unseen/go.mod
echo 'type,count' > live.csv
echo 'package unseen; import "C"; const Key = C.KEY; var region = C.region()' > unseen/c.go
awk 'BEGIN {
  print "package unseen\nimport (\"encoding/binary\"; \"unsafe\")"
  print "type Packet[T any] struct { v T } //padtrim:fixed\nfunc wrap[T any](T) (p Packet[T]) { return }"
  print "func put(v any) { binary.Append(nil, nil, v) }"
  for (n = 0; n < 10000; n++) {
    print "type T" n " struct { a bool; n int64; b bool }\ntype U" n " struct { c bool; n int64; d bool }"
    print "var u" n " U" n "\nfunc f" n "(v any) { put(v); h := (*T" n ")(unsafe.Pointer(region)); h.n = Key }"
  }
  for (n = 0; n < 5000; n++) {
    file = "unseen/x" int(n / 50) "_windows.go"
    if (n % 50 == 0) print "package unseen" > file
    print "func g" n "() { wrap(u" n ") }" > file
  }
}' > unseen/unseen.go

"$PROGRAM" unseen live.csv > report
test "$(grep -c 'named in a file that uses C' report)" -eq 10000
test "$(grep -c 'marked as fixed' report)" -eq 5000
grep -q '^Reordering 5,000 structs' report
