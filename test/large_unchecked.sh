#!/bin/sh
# Runs the built program on a large module of unchecked code. Each of 10,000 structs is cast from C's
# memory, and 5,000 more are given to a fixed generic struct by 100 files for another target.
set -eu
export GOROOT="$(go env GOROOT)"
mkdir unchecked
echo 'module unchecked' > unchecked/go.mod
echo 'type,count' > live.csv
echo 'package unchecked; import "C"; const Key = C.KEY; var region = C.region()' > unchecked/c.go
awk 'BEGIN {
  print "package unchecked\nimport (\"encoding/binary\"; \"unsafe\")"
  print "type Packet[T any] struct { v T } //padtrim:fixed\nfunc wrap[T any](T) (p Packet[T]) { return }"
  print "func put(v any) { binary.Append(nil, nil, v) }"
  for (n = 0; n < 10000; n++) {
    print "type T" n " struct { a bool; n int64; b bool }\ntype U" n " struct { c bool; n int64; d bool }"
    print "var u" n " U" n "\nfunc f" n "(v any) { put(v); h := (*T" n ")(unsafe.Pointer(region)); h.n = Key }"
  }
  for (n = 0; n < 5000; n++) {
    file = "unchecked/x" int(n / 50) "_windows.go"
    if (n % 50 == 0) print "package unchecked" > file
    print "func g" n "() { wrap(u" n ") }" > file
  }
}' > unchecked/unchecked.go

"$PROGRAM" unchecked live.csv > report
test "$(grep -c 'named in a file that uses C' report)" -eq 10000
test "$(grep -c 'marked as fixed' report)" -eq 5000
grep -q '^Reordering 5,000 structs' report
