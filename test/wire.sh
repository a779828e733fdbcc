#!/bin/sh
# Has Go's compiler and its real library judge that a message's bytes stay the same, by whichever
# way it gets to encoding/binary. Each way has a module of its own, since one loss would cover all.
set -eu
export GOROOT="$(go env GOROOT)" GOCACHE="$PWD/cache"
echo type,count > live.csv

# $1 is a package to import, and the statements $2 carry m to send.
judge() {
  rm -rf game
  mkdir game
  printf 'module game\ngo 1.24\n' > game/go.mod
  cat > game/main.go <<END
package main
import ("encoding/binary"; "os"; "$1")
type Move struct { Kind uint8; Tick int64; Dir uint8 }
type Item struct { Cursed bool; Weight int64; Count uint8 }
type Conn struct{}
func (Conn) Len() int { return 0 }
func (Conn) Less(int, int) bool { return false }
func (Conn) Swap(int, int) {}
func (Conn) Pop() any { return nil }
func (Conn) Push(v any) { ${3:-} }
func send(v any) { binary.Write(os.Stdout, binary.BigEndian, v) }
func main() { m := Move{1, 2, 3}; $2 }
END
  "$PROGRAM" --write game live.csv > report
  (cd game && go run .) | od -An -tu1 | tr -s ' ' > sent
  echo ' 1 0 0 0 0 0 0 0 2 3' | diff - sent
  grep -q '^Reordering 1 struct' report
}

judge sync 'var all sync.Map; all.Store(1, m); all.Range(func(_, v any) bool { send(v); return true })'
judge sync/atomic 'var last atomic.Value; last.Store(&m); send(last.Load())'
judge container/list 'all := list.New(); all.PushBack(m); send(all.Front().Value)'
judge container/heap 'heap.Push(Conn{}, m)' 'send(v)'
judge slices 'all := []any{nil}; _ = slices.Replace(all, 0, 1, any(m)); send(all[0])'
judge reflect 'send(reflect.ValueOf(struct{ N int; M Move }{1, m}).Field(1).Interface())'
judge encoding/gob 'type Envelope struct{ Body any }; var e Envelope; gob.Register(m)
  r, w, _ := os.Pipe(); gob.NewEncoder(w).Encode(struct{ N int; Body any }{1, m})
  gob.NewDecoder(r).Decode(&e); send(e.Body)'
