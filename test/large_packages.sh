#!/bin/sh
# Runs the built program on 20,000 structs in 200 packages, and on one struct of 20,000 fields.
set -eu
export GOROOT="$(go env GOROOT)"
mkdir big
echo 'module big' > big/go.mod
echo 'type,count' > live.csv
for package in $(seq 200); do
  mkdir "big/p$package"
  awk -v package="$package" 'BEGIN {
    print "package p" package "\nimport \"big\""
    for (n = 0; n < 100; n++) {
      print "type T" n " struct { a bool; item big.Item; b bool }"
      print "var _ = T" n "{true, big.Item{true, " n ", false}, false}"
      print "p" package ".T" n ",1000000" >> "live.csv"
    }
  }' > "big/p$package/p.go"
done
awk 'BEGIN {
  print "package big\ntype Item struct { A bool; B int64; C bool }\ntype Wide struct {"
  for (n = 0; n < 10000; n++) print "a" n " bool\nb" n " int64" (n % 100 ? "" : " //padtrim:together g")
  print "}"
}' > big/big.go

# Half of the packages are excluded. They build Item by position, so that keeps its order too.
cp -R big half
"$PROGRAM" --write $(seq -f '--exclude p%g' 100) half live.csv > report
grep -q '^Reordering 10,001 structs saves 80,000,000,000 of 800,000,000,000 live bytes' report
grep -q '^Rewrote 101 files, and repaired 10,000 literals' report
test "$(grep -c '  in an excluded folder' report)" -eq 10000
for package in $(seq 100); do cmp "big/p$package/p.go" "half/p$package/p.go"; done

"$PROGRAM" --write big live.csv > report
grep -q '^Reordering 20,002 structs saves 320,000,000,000 of 800,000,000,000 live bytes' report
grep -q '^Rewrote 201 files, and repaired 40,000 literals' report
grep -Eq '^ +1  big.Item +20,000,000,000 +24 +16 +160,000,000,000 ' report
grep -Eq 'big.Wide +0 +160,000 +90,000 ' report
