# Reviews
Fixed since: bugs 1 and 2 of the first review, and 1 to 4 of the second. The others are open.

## 2027-01-08, at 0e57e21
Six bugs. None is in `--exclude`, `--heap` or `--min-saving`.

### What was tried
- 4,000 random modules with `--write`, mixing `--exclude`, `--heap`, `--min-saving`, groups, marks and 386, against a separate model that tries every order. The changes, the totals and the excluded files' bytes all agreed.
- Odd FOLDERs, odd tables (a BOM, CRLF, pipes, counts at 2^63), CRLF source with comments, read-only and hard-linked files, 17 targets, copies of packages from Go's library, Go's own test/ as testdata, and a 556 MB vendor/ (5 s). None showed a bug.
- Small modules that Go ran before and after `--write`, for links, build tags, unsafe, dependencies and each gap that README.md names.

### Bugs, worst first
Each run is `padtrim --write . live.csv`, with `module m` and a table of just the header, unless it says otherwise. Each exited with 0 and gave no warning. Package clauses and imports are left out.

**1. A struct's encoded bytes change, if a file outside the build hands it to a generic helper.**
```go
// main.go
type Header struct { Kind uint8; Seq uint32; Flag uint8 }
func put[T any](v T) { var b bytes.Buffer; binary.Write(&b, binary.BigEndian, v); fmt.Printf("%x\n", b.Bytes()) }
func main() { record(Header{Kind: 1, Seq: 2, Flag: 3}) }
// on.go, with //go:build replay
func record(h Header) { put(h) }
// off.go, with //go:build !replay
func record(h Header) {}
```
- Right: Header is left alone, by rule 8 of NOTES.md. This isn't among the things that README.md says padtrim can't see.
- Seen: Header is reordered, and `go run -tags replay .` goes from `010000000203` to `000000020103`. The bytes change too if `put` takes a `*T`, and reads it by `unsafe.Slice((*byte)(unsafe.Pointer(v)), unsafe.Sizeof(*v))`.

**2. A literal in a linked folder gives its values to the wrong fields.** `tool` is a symbolic link to a folder outside the module's, which has no go.mod.
```go
// world/w.go
type Item struct { A int8; B int64; C int8 }
// tool/main.go
func main() { i := world.Item{1, 2, 3}; fmt.Println(i.A, i.B, i.C) }
```
- Right: the literal keeps its values (SPEC.md), or the module is refused, as it is for a linked Go file. Go builds `./tool` as a package of this module.
- Seen: Item is reordered with "repaired 0 literals", and `go run ./tool` goes from `1 2 3` to `2 1 3`.
- Also: if the module imports a linked folder, `go build` works, but padtrim exits with 1 and says `could not import m/phys (it isn't in Go's standard library. Is GOROOT right?)`.

**3. A row is counted for the wrong struct, if the module's path is also a package's name.** The module is `game`, the table has `game.State,1000000`, and there's no `--write`.
```go
// main.go, package main
type State struct { A bool; B int64; C bool }
// internal/game/g.go, package game
type State struct { A bool; B int64; C bool; D int64; E bool }
```
- Right: `%T` prints `game.State` for the second alone, which saves 16,000,000 of 40,000,000 bytes. Or else it's an error, since NOTES.md says so of a name that fits two structs.
- Seen: `main.State` gets the million objects, `game.State` is shown with 0, and the total is 8,000,000 of 24,000,000. With `--min-saving 1000`, it keeps the change that saves nothing, and drops the one that pays.

**4. A struct that's read through unsafe is reordered, if its first field's address goes by a variable.**
```go
type Header struct { Kind uint8; Seq uint32; Flag uint8 }
func (h *Header) Bytes() []byte { first := &h.Kind; return unsafe.Slice(first, unsafe.Sizeof(*h)) }
var H = Header{Kind: 1, Seq: 2, Flag: 3}
func main() { fmt.Printf("%x\n", H.Bytes()) }
```
- Right: Header is left alone. README.md says that it is where `unsafe` makes the layout matter, and doesn't list this as unseen.
- Seen: the output goes from `010000000200000003000000` to `0103000009000000`, whose last four bytes are from beyond the struct.

**5. With `--arch 386`, a dependency's atomic counter is misaligned.** The dependency is in ./stat, by a `replace`.
```go
// stat/s.go, in module ex.com/stat
type Counter struct{ n int64 }
func (c *Counter) Inc() int64 { return atomic.AddInt64(&c.n, 1) }
// main.go
type S struct { Up bool; ID int32; Hits stat.Counter; Away bool }
var s *S
func main() { s = new(S); fmt.Println(s.Hits.Inc()) }
```
- Right: S is left alone. NOTES.md says that on a 32-bit target, whatever stores the operand of a 64-bit atomic operation is.
- Seen: the order becomes ID, Hits, Up, Away. `GOARCH=386 go run .` printed `1`, and now ends in `panic: unaligned 64-bit atomic operation`.

**6. An edit that's made while the files are being saved is lost.** The module has f0000.go to f2999.go, each with one `struct { A int8; B int64; C int8 }`. Just after f0000.go changes on disk, add a function to f2999.go.
- Right: the function survives, or the run fails, as it does for an edit during the checks.
- Seen: f2999.go is overwritten without it, over a second later. The checks took 0.3 s and the saving 1.5 s, so most of this run was open to that.

### For the owner to decide
README.md or NOTES.md names each of these gaps. Each was tried, and `--write` did the harm with no warning. Should padtrim warn of any, or leave such structs alone?
- JSON's keys and `%v` change their order: `{1 2 3}` became `{2 1 3}`.
- A struct's encoded bytes change if a dependency calls encoding/binary, or if a file outside the build encodes a library's interface value.
- In a module outside the folder, `m.H{1, 2, 3}` still compiles, with two values swapped.
- C that follows a pointer in another struct read 769 where it had read 2.
- A run for amd64 made the 386 build panic in `atomic.AddInt64`.
- A Windows file's conversion to a library's struct stopped compiling.

These may be wanted, but could surprise:
- Padding with a name isn't respected. `Closed bool; head atomic.Int64; pad [56]byte; tail atomic.Int64; Full bool` gets head and tail side by side, in one cache line. Only a blank field counts as padding.
- A fixed struct's slice items are reordered.
- `--exclude third_party` doesn't protect a folder that `third_party/phys` links to, elsewhere in the module. So what's read by that path changes.
- A misplaced marker in an excluded folder stops the run, though the user can't mend that file. So does `type Mode C.int` with `int(m)`, which Go accepts (tried outside an excluded folder).
- A row for `type IntP P[int64]` or `type Stamp time.Time` is listed as "not a struct of this module", and is left out of the totals.
- With `--heap`, a column named `Batch` is ignored without a word, so each batch counts as 1.

## 2027-01-08, a second review, at 8383c6a
Eleven more bugs. The code is as it was above, so those six are still open.

### What was tried
- Small modules that Go ran before and after `--write`, for plain Go files that use cgo's constants and variables, assembly, `//go:linkname`, marks that meet build tags, and comments.
- Go's own cmd/ with `--write`: 60 structs and 872 literals, in 43 s. The rewritten toolchain built itself, and a separate check by go/types found no shrinkable struct that was missed.
- File names that aren't UTF-8 or have 253 bytes, a file's owner and mode, FIFOs, a linked MODULE, odd GOPATHs, methods in test files and generic aliases. None showed a bug.
- Times: 200,000 literals in one file (15 s), a 29 MB table of bytes (24 s, and 15 s for `go vet`), 2,000 packages (1 s), and 200 structs of 20 groups each (7 s with `--min-saving`).

### Bugs, worst first
Each run is `padtrim --write . live.csv`, with `module ex.com/m` and a table of just the header. Bugs 1 to 8 exit with 0 and give no warning, and none is among the things that README.md says padtrim can't see. Package clauses and imports are left out.

**1. A literal's values are swapped, if its key in a map is a constant from C.**
```go
// keys.go, which imports "C" with: enum { KEY_W = 87, KEY_S = 83 };
const KeyW, KeyS = C.KEY_W, C.KEY_S
// main.go, which doesn't import "C"
type Move struct { DX int8; Speed int64; DY int8 }
var moves = map[int]Move{KeyW: {1, 2, 3}, KeyS: {4, 5, 6}}
func main() { m := moves[KeyW]; fmt.Println(m.DX, m.Speed, m.DY) }
```
- Right: every literal keeps its values (SPEC.md), so these are repaired or Move is left alone.
- Seen: Move is reordered with "repaired 0 literals", and the output goes from `1 2 3` to `2 1 3`.

**2. A struct's bytes change, if encoding/binary or unsafe gets it beside a name from C.** Here and in bug 3, Header is `struct { Kind uint8; Seq uint32; Flag uint8 }`, and is declared in main.go.
```go
// c.go, which imports "C". C.region() returns a void * to a struct { char; int; char } of 1, 2, 3.
const Op = C.OP
var region = C.region()
// main.go, which doesn't import "C", with either of these
var send = map[int]func(Header){Op: func(h Header) { binary.Write(&b, order, h) }} // order = binary.BigEndian
func main() { h := (*Header)(unsafe.Pointer(region)); fmt.Println(h.Kind, h.Seq, h.Flag) }
```
- Right: Header is left alone, by rule 8 of NOTES.md for the first, and by what README.md says of `unsafe` for the second.
- Seen: with the first, `send[Op](Header{Kind: 1, Seq: 2, Flag: 3})` goes from `010000000203` to `000000020103`. With the second, the output goes from `1 2 3` to `2 1 0`.

**3. A struct's encoded bytes change, if the whole package that encodes it is outside the build.** Unlike bug 1 of the last review, this has no generics.
```go
// wire/wire.go, with //go:build replay, and the only file in its folder
func Put(v any) { var b bytes.Buffer; binary.Write(&b, binary.BigEndian, v); fmt.Printf("%x\n", b.Bytes()) }
// on.go, with //go:build replay. In off.go, with !replay, its body is empty.
func record(h Header) { wire.Put(h) }
// main.go
func main() { record(Header{Kind: 1, Seq: 2, Flag: 3}) }
```
- Right: Header is left alone, by rule 8 of NOTES.md.
- Seen: `go run -tags replay .` goes from `010000000203` to `000000020103`.

**4. A struct that's marked as fixed changes, if it's generic and a file outside the build makes the instance.**
```go
// main.go
//padtrim:fixed
type Packet[T any] struct { Body T }
type Head struct { A int8; B int64; C int8 }
func wrap[T any](v T) Packet[T] { return Packet[T]{Body: v} }
func main() { record(Head{A: 1, B: 2, C: 3}) }
// on.go, with //go:build replay. In off.go, with !replay, its body is empty.
func record(h Head) { fmt.Println(wrap(h)) }
```
- Right: Head is left alone, by rule 2 of NOTES.md. It is with `--tags replay`.
- Seen: Head is reordered, and `go run -tags replay .` goes from `{{1 2 3}}` to `{{2 1 3}}`.

**5. A struct that the module's assembly reads is reordered.**
```go
type State struct { On bool; Ticks int64; Mode bool }
var state = State{On: true, Ticks: 42, Mode: true}
func ticks() int64 // In t_amd64.s: MOVQ ·state+8(SB), AX; MOVQ AX, ret+0(FP); RET
```
- Right: State is left alone. NOTES.md says that assembly code protects all that it can reach.
- Seen: `ticks()` goes from 42 to 257.
- Also: with `type Bag struct { First *State }`, and an assembly `func first(b *Bag) int64` that reads `b.First.Ticks` and is declared only under `//go:build simd`, that build's answer goes from 42 to 1.

**6. Of two structs that `//go:linkname` joins, just one is reordered.**
```go
// a/a.go
type state struct { On bool; N int64; M bool }
var s = state{On: true, N: 42}
func get() *state { return &s }
// main.go, which imports _ "unsafe" and _ "ex.com/m/a"
type mirror struct { On bool; N int64; M bool }
//go:linkname get ex.com/m/a.get
func get() *mirror
```
- Right: both are left alone, since they're the same bytes. The report does leave mirror alone.
- Seen: a.state is reordered, and `get().N` in main.go goes from 42 to 1.

**7. A program that worked now crashes, where Go itself goes by the fields' order.** Both inputs are rare.
- With `type Base struct{ name [20]byte }`, `type Conn struct { Base; peer *Conn; open bool }` and a global `c = &Conn{}`, `runtime.SetFinalizer(&c.Base, func(*Base) {})` now ends in `fatal error: runtime.SetFinalizer: pointer not at beginning of allocated block`.
- With `type Key struct { Kind uint8; V any; Z bool }`, `Key{Kind: 1, V: []int{1}} == Key{Kind: 2, V: []int{1}}` was false, and now ends in `panic: runtime error: comparing uncomparable type []int`.
- Right: these structs are left alone, or README.md lists both among what has to be marked.

**8. A comment that runs on to a second line is cut in two, and its end goes to another field.**
```go
type Player struct {
	Online bool  // true once the handshake is done,
	             // and never reset afterwards
	Gold   int64 // in copper pieces
	Admin  bool
}
```
- Right: both lines stay with Online. README.md says that comments move with their fields.
- Seen: the struct begins with `// and never reset afterwards` above Gold, and Online's comment stops at its comma. That's so too once gofmt has taken the second line's indent away, though then it's harder to tell whose it is.

**9. One compile-time check of a size stops the whole run.** T and U are each `struct { A bool; B int64; … bool }`, and the module has `func _() { var x [1]struct{}; _ = x[unsafe.Sizeof(T{})-24] }`.
- Right: T is left alone and U is reordered, as they are if the size is checked in an array's length.
- Seen: exit 3 and no report, even without `--write`: `the module would no longer compile: main.go:16:40`. That line is in the rewritten text, and the user's file has 6 lines.

**10. A GOROOT whose src is a symbolic link can't be used.** The link leads out of GOROOT, to a readable copy of Go's library.
- Right: it works, as `go run .` does with that GOROOT. README.md says to set `GOROOT=$(go env GOROOT)`.
- Seen: exit 1, with `could not import fmt (open …/src/fmt: permission denied)`. Setting GOROOT to the folder that really holds src works.

**11. No row can name a type that's declared in a method, if another method of that name has one too.** `func (A) Run()` and `func (B) Run()` each declare a struct `job`, and the table has `main.Run.job,5`.
- Right: there's a name for each, as README.md promises one for a type that's declared in a function, or at least the error tells them apart.
- Seen: exit 1, with `main.Run.job could be ex.com/m.Run.job or ex.com/m.Run.job`.

### For the owner to decide
- A dependency's `func Bytes[T any](p *T) []byte`, which casts by unsafe, doesn't protect T. Header's bytes went from `010000000200000003000000` to `0200000001030000`, with no warning. README.md names only a dependency that calls an encoder.
- README.md says that a module is refused if it can't be checked without C's types. That takes in common code, and the messages don't mention C: a map with two keys such as `const W Key = C.KEY_W` (`duplicate key unknown in map literal`), a dependency's `const W = C.KEY_W` used as a map's key, and `unsafe.Pointer(f())` where f returns a `*C.struct_h`.
- Go accepts these too, and padtrim refuses them: a field of type `cgo.Incomplete` (`undefined`), and a doc.go in `package documentation`. One linked .go file in node_modules/ also stops the run.
- A row `http.Request,1000` is counted for the module's own internal/http.Request, with no warning, though the module also uses net/http's, which `%T` prints the same way. Should that be an error, as a name that fits two of the module's structs is?
