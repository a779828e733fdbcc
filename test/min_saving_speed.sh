#!/bin/sh
# Times --heap with --min-saving on modules of 30,000 structs, most of which are dropped.
# It should take about as long as with neither, so three times as long is far past any noise.
set -eu
export GOROOT="$(go env GOROOT)"

# Writes T0 to T29999 around a field of type $1, of which every hundredth has a million objects.
# World stores the first $2 of them.
make_module() {
  rm -rf m
  mkdir m
  echo 'module m' > m/go.mod
  printf 'type,count\nm.World,1\n' > live.csv
  awk -v field="$1" -v stored="$2" 'BEGIN {
    print "package m"
    for (n = 0; n < 30000; n++) {
      print "type T" n " struct { a bool; f " field "; b bool }"
      print "m.T" n "," (n % 100 ? 10 : 1000000) >> "live.csv"
    }
    print "type World struct {\na bool\nid int64"
    for (n = 0; n < stored; n++) print "t" n " T" n
    print "b bool\n}\ntype Item struct { a bool; n int64; b bool }"
  }' > m/m.go
}

# Checks that $1 structs are reordered, in good time.
expect_kept() {
  start=$(date +%s)
  "$PROGRAM" m live.csv > report
  middle=$(date +%s)
  "$PROGRAM" --heap --min-saving 100000 m live.csv > report
  end=$(date +%s)
  echo "$((middle - start)) s with neither option, and $((end - middle)) s with both"
  grep -q "^Reordering $1 structs " report
  test "$(grep -c '^m\.T.*under the minimum saving' report)" -eq 29700
  test $((end - middle)) -le $((3 * (middle - start + 2)))
}

# Each drop bears on the worth of Item, which they all store.
make_module Item 0
expect_kept 301

# Each drop bears on the worth of all the others in World, and may move its padding.
make_module int32 15000
expect_kept 300
