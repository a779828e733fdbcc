#!/bin/sh
# Has the go command judge which folders count. A literal keeps its values wherever Go can build it,
# and a module is refused only where Go refuses it.
set -eu
export GOROOT="$(go env GOROOT)" GOCACHE="$PWD/cache"

# Prints every path of one or two of these names.
paths() {
  for outer in "$@"; do
    echo "$outer"
    for inner in "$@"; do echo "$outer/$inner"; done
  done
}

new_module() {
  rm -rf game
  mkdir game
  printf 'module game\ngo 1.24\n' > game/go.mod
  echo 'package game' > game/game.go
}

echo type,count > live.csv

# Each folder builds a struct of its own by position, and a program in $1 prints them all. $2 of the
# structs have to be reordered.
judge_literals() {
  new_module
  mkdir "game/$1"
  echo 'package main; func main() {}' > "game/$1/main.go"
  n=0
  for path in $(paths plain .dot _under testdata node_modules); do
    n=$((n + 1))
    mkdir -p "game/$path"
    echo "type T$n struct { A int8; B int64; C$n int8 }" >> game/game.go
    echo "package p; import \"game\"; var V = game.T$n{1, 2, 3}" > "game/$path/p.go"
    echo "package main; import \"game/$path\"; func init() { println(\"$path\", p.V.A, p.V.B) }" \
      > "game/$1/print$n.go"
  done

  (cd game && go run "./$1") 2> before
  "$PROGRAM" --write game live.csv > report
  (cd game && go run "./$1") 2> after
  diff before after
  test "$(grep -c ' B, A, C[0-9]*$' report)" -eq "$2"
}

# Go and the program each look at modules that have one broken folder.
judge_refusals() {
  others='topmost plain/anywhere2 plain/vendor/plain'
  for path in $(paths plain .dot _under testdata vendor top anywhere) $others; do
    new_module
    (cd game && go mod edit -ignore ./top -ignore anywhere) 2> /dev/null || true  # New in Go 1.25.
    mkdir -p "game/$path"
    echo 'package p; var x = y' > "game/$path/p.go"
    go_code=0 our_code=0
    (cd game && go build ./...) 2> /dev/null || go_code=$?
    "$PROGRAM" game live.csv > /dev/null 2>&1 || our_code=$?
    echo "$path $go_code" >> by_go
    echo "$path $our_code" >> by_us
  done

  diff by_go by_us
}

judge_literals _script 6
judge_literals server 30
judge_refusals
