#!/bin/sh
# Runs the built program on modules that have symbolic links, to files and to folders.
set -eu
export GOROOT="$(go env GOROOT)" GOCACHE="$PWD/cache"
echo type,count > live.csv

# A Go file that's a link can't be skipped, since it may have a literal to repair.
cp -R "$(dirname "$0")/../examples/arena" arena
ln -s ../main.go arena/world/linked.go
code=0
"$PROGRAM" arena arena/live.csv 2> error || code=$?
test "$code" = 2
grep -q linked.go error

# The go command judges which links to folders matter. A module is refused if it imports a package
# behind one, or if Go builds one there as the module's own and that imports the module. Any other
# link makes no difference to the report.
#
# $1 is the link, and $2 the package's folder behind it, which imports $3. $4 is a folder behind the
# link that has a go.mod, and $5 is true if the module imports the package.
judge() {
  rm -rf game outside further
  mkdir -p game/world game/inner "game/$(dirname "$1")" outside/sub further
  printf 'module game\ngo 1.24\n' > game/go.mod
  echo 'module inner' > game/inner/go.mod
  echo 'package world; type Item struct { A int8; B int64; C int8 }' > game/world/world.go
  "$PROGRAM" game live.csv > without_link

  ln -s "$PWD/outside" "game/$1"
  ln -s ../further outside/onward
  ln -s .. outside/sub/loop
  mkdir -p "outside/$2"
  echo "package tool; import _ \"$3\"" > "outside/$2/tool.go"
  if [ "$4" != none ]; then echo 'module other' > "outside/$4/go.mod"; fi
  package="$1/$2"
  package="${package%/.}"
  if $5; then echo "package game; import _ \"game/$package\"" > game/game.go; fi

  by_go="$(cd game && go list -f '{{.Module.Path}} {{.Imports}}' "./$package" 2> /dev/null)" || true
  cp game/world/world.go original
  code=0
  "$PROGRAM" --write game live.csv > report 2> error || code=$?
  if $5 || [ "$by_go" = 'game [game/world]' ]; then
    test "$code" = 2 && grep -q "^padtrim: game/$1: it's a symbolic link" error &&
      cmp original game/world/world.go
  else
    test "$code" = 0 && test "$(sed '$d' report)" = "$(sed '$d' without_link)"
  fi || { echo "wrong answer for: $*" >&2; exit 1; }
}

for link in tool cmd/tool testdata/_tool inner/tool; do
  for folder in . sub/_deep onward; do
    for manifest in none . sub; do
      judge "$link" "$folder" game/world "$manifest" false
    done
    judge "$link" "$folder" errors none false
    judge "$link" "$folder" errors none true
  done
done
