#!/bin/sh
# Has Go's compiler judge what the built program does to random modules. The program's own checks
# share their sizes and their search for literals with what they check, and this shares nothing.
# Set SEEDS to try other modules.
set -eu
export GOROOT="$(go env GOROOT)" GOCACHE="$PWD/cache" LC_ALL=C
go build -o randomgame "$(dirname "$0")/../testdata/randomgame/main.go"

run_module() { (cd "$1" && go test -vet=off -c -o ../game.test) && ./game.test 2> /dev/null; }

# Prints the rows of the report's table whose heading begins with $1.
table() { awk -v heading="^$1" '/^$/ { on = 0 } on; $0 ~ heading { on = 1 }' report; }

# Prints each struct that the report says will shrink, with its old size and its new one.
reported_sizes() {
  { table Rank | awk '{ print $2, $4, $5 }'; table Shrinks | awk '{ print $1, $2, $3 }'; } |
    tr -d , | sort
}

# Takes the architecture, and then any other options.
rewrite() {
  rm -rf game
  cp -R original game
  "$PROGRAM" --write --arch "$@" game game/live.csv > report
  test "$(table Rank | wc -l)" -ge 20
  test "$(table Shrinks | grep -c '^box\.Box')" -ge 20
}

judge_by_running() {
  rewrite "$(go env GOARCH)" "$@"
  run_module original > before
  run_module game > after

  # Every field has its old value, and every byte of a fixed struct is where it was.
  grep -v '^type' before > kept
  grep -v '^type' after | diff kept -
  test "$(grep -c '^value' kept)" -eq 960
  grep -q '^fixed' kept

  # Each line has a struct's name, its old size and order, and its new size and order.
  grep '^type' before | cut -d ' ' -f 2- | sort > old_types
  grep '^type' after | cut -d ' ' -f 2- | sort | join old_types - > types
  awk '$3 != $5' types > moved

  # The report has every size and every order that changed, and no others.
  reported_sizes > expected
  awk '$2 != $4 { print $1, $2, $4 }' types | diff expected -
  table Reordered | sed 's/, /,/g' | awk '{ print $1, "(" $2 ")" }' | sort > expected
  awk '{ print $1, $5 }' moved | diff expected -

  # A struct that moved has shrunk, and has each group side by side in its old order.
  awk '$4 >= $2 { print "no smaller:", $0; exit 1 }' moved
  awk '{
    count = split($5, fields, /[(),]/)
    split("", last)
    for (at = 1; at <= count; at++) {
      if (split(fields[at], parts, "g") < 2) continue
      if (parts[2] in last && (last[parts[2]] != at - 1 || fields[at - 1] > fields[at])) {
        print "a group is broken:", $0
        exit 1
      }
      last[parts[2]] = at
    }
  }' moved

  # The total is what the compiler's sizes come to, and so is the sum of the credits.
  tr , ' ' < game/live.csv | sort | join types - |
    awk '{ saved += ($2 - $4) * $6; all += $2 * $6 } END { print saved, saved, all }' > expected
  credits=$(table Rank | tr -d , | awk '{ sum += $6 } END { print sum }')
  tr -d , < report | awk -v credits="$credits" '/^Reordering/ { print credits, $5, $7 }' |
    diff expected -
}

# Compiles the module $1 for 386, with an assertion of each size in column $2.
assert_sizes() {
  mkdir "$1/sizes"
  {
    echo 'package sizes; import ("unsafe"; "game/box"; "game/p0"; "game/p1"; "game/p2"; "game/p3")'
    reported_sizes | sed 's|game/||g' |
      awk -v column="$2" '{ print "var _ [" $column "]byte = [unsafe.Sizeof(" $1 "{})]byte{}" }'
  } > "$1/sizes/sizes.go"
  (cd "$1" && GOOS=linux GOARCH=386 go build ./sizes)
  rm -r "$1/sizes"
}

# A 32-bit program may not run here.
judge_by_compiling() {
  rewrite 386 "$@"
  assert_sizes original 2
  assert_sizes game 3
}

for seed in ${SEEDS:-1 2}; do
  echo "seed $seed"
  rm -rf original
  ./randomgame "$seed" original
  judge_by_running
  judge_by_compiling

  # The same has to hold when only some of the changes are made.
  judge_by_running --min-saving 1500
  test "$(grep -c 'under the minimum saving' report)" -ge 10
  judge_by_compiling --heap --min-saving 500
  test "$(grep -c 'under the minimum saving' report)" -ge 10

  # p1 stores p0's structs and builds some by position, and p2 does the same with p1's.
  judge_by_running --exclude p1 --min-saving 100
  diff -r original/p1 game/p1
  grep -q '^p1\..*  in an excluded folder (p1/' report
  grep -q '^p0\..*  built by position in an excluded folder (p1/' report
done
