#!/bin/sh
# Has Go's compiler, with cgo and its real library, judge the code that go/types doesn't see. Each
# module has to print what it did before, though its Item is reordered.
set -eu
export GOROOT="$(go env GOROOT)" GOCACHE="$PWD/cache" CGO_ENABLED=1
echo type,count > live.csv

# $1 is the tag of the file that runs the statements $2. The tag cgo is in the build, and replay isn't.
judge() {
  rm -rf game
  mkdir -p game/wire
  printf 'module game\ngo 1.24\n' > game/go.mod
  cat > game/main.go <<END
package main
type Header struct { Kind uint8; Seq uint32; Flag uint8 }
type Item struct { A bool; B int64; C bool }
type Packet[T any] struct { Body T } //padtrim:fixed
func wrap[T any](v T, _ int) Packet[T] { return Packet[T]{v} }
var latest = Header{Kind: 1, Seq: 2, Flag: 3}
func main() { run() }
END
  cat > game/c.go <<END
package main
// enum { KEY = 87 };
// static struct { char kind; int seq; char flag; } shared = {1, 2, 3};
// void *region(void) { return &shared; }
import "C"
const Key = C.KEY
var region = C.region()
END
  cat > game/wire/wire.go <<END
//go:build $1
package wire
import ("encoding/binary"; "os")
func Put(v any) { binary.Write(os.Stdout, binary.BigEndian, v) }
END
  printf '//go:build !%s\npackage main\nfunc run() {}\n' "$1" > game/off.go
  cat > game/on.go <<END
//go:build $1
package main
import ("fmt"; "game/wire"${3:+; \"$3\"})
var _, _ = fmt.Print, wire.Put
func run() { $2 }
END
  (cd game && go run -tags replay .) > before
  "$PROGRAM" --write game live.csv > report
  (cd game && go run -tags replay .) > after
  test -s before
  cmp before after
  grep -q '^main.Item  B, A, C$' report
}

judge cgo 'fmt.Print(map[int]Header{Key: {1, 2, 3}}[Key].Seq)'
judge cgo 'fmt.Print((*Header)(unsafe.Pointer(region)).Seq)' unsafe
judge cgo 'map[int]func(){Key: func() { wire.Put(latest) }}[Key]()'
judge cgo 'fmt.Print(wrap(latest, Key))'
judge replay 'wire.Put(latest)'
judge replay 'fmt.Print(wrap(latest, 0))'
