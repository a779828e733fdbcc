# Reviews

## 2027-01-08, at 0e57e21
Six bugs. None is in `--exclude`, `--heap` or `--min-saving`.

### What was tried
- 4,000 random modules with `--write`, mixing `--exclude`, `--heap`, `--min-saving`, groups, marks and 386, against a separate model that tries every order. The changes, the totals and the excluded files' bytes all agreed.
- Odd FOLDERs, odd tables (a BOM, CRLF, pipes, counts at 2^63), CRLF source with comments, read-only and hard-linked files, 17 targets, copies of packages from Go's library, Go's own test/ as testdata, and a 556 MB vendor/ (5 s). None showed a bug.
- Small modules that Go ran before and after `--write`, for links, build tags, unsafe, dependencies and each gap that README.md names.

### Bugs, worst first
Each run is `padtrim --write . live.csv`, with `module m` and a table of just the header, unless it says otherwise. Each exited with 0 and gave no warning. Package clauses and imports are left out.

**1. A struct's encoded bytes change, if a file outside the build hands it to a generic helper.**
```go
// main.go
type Header struct { Kind uint8; Seq uint32; Flag uint8 }
func put[T any](v T) { var b bytes.Buffer; binary.Write(&b, binary.BigEndian, v); fmt.Printf("%x\n", b.Bytes()) }
func main() { record(Header{Kind: 1, Seq: 2, Flag: 3}) }
// on.go, with //go:build replay
func record(h Header) { put(h) }
// off.go, with //go:build !replay
func record(h Header) {}
```
- Right: Header is left alone, by rule 8 of NOTES.md. This isn't among the things that README.md says padtrim can't see.
- Seen: Header is reordered, and `go run -tags replay .` goes from `010000000203` to `000000020103`. The bytes change too if `put` takes a `*T`, and reads it by `unsafe.Slice((*byte)(unsafe.Pointer(v)), unsafe.Sizeof(*v))`.

**2. A literal in a linked folder gives its values to the wrong fields.** `tool` is a symbolic link to a folder outside the module's, which has no go.mod.
```go
// world/w.go
type Item struct { A int8; B int64; C int8 }
// tool/main.go
func main() { i := world.Item{1, 2, 3}; fmt.Println(i.A, i.B, i.C) }
```
- Right: the literal keeps its values (SPEC.md), or the module is refused, as it is for a linked Go file. Go builds `./tool` as a package of this module.
- Seen: Item is reordered with "repaired 0 literals", and `go run ./tool` goes from `1 2 3` to `2 1 3`.
- Also: if the module imports a linked folder, `go build` works, but padtrim exits with 1 and says `could not import m/phys (it isn't in Go's standard library. Is GOROOT right?)`.

**3. A row is counted for the wrong struct, if the module's path is also a package's name.** The module is `game`, the table has `game.State,1000000`, and there's no `--write`.
```go
// main.go, package main
type State struct { A bool; B int64; C bool }
// internal/game/g.go, package game
type State struct { A bool; B int64; C bool; D int64; E bool }
```
- Right: `%T` prints `game.State` for the second alone, which saves 16,000,000 of 40,000,000 bytes. Or else it's an error, since NOTES.md says so of a name that fits two structs.
- Seen: `main.State` gets the million objects, `game.State` is shown with 0, and the total is 8,000,000 of 24,000,000. With `--min-saving 1000`, it keeps the change that saves nothing, and drops the one that pays.

**4. A struct that's read through unsafe is reordered, if its first field's address goes by a variable.**
```go
type Header struct { Kind uint8; Seq uint32; Flag uint8 }
func (h *Header) Bytes() []byte { first := &h.Kind; return unsafe.Slice(first, unsafe.Sizeof(*h)) }
var H = Header{Kind: 1, Seq: 2, Flag: 3}
func main() { fmt.Printf("%x\n", H.Bytes()) }
```
- Right: Header is left alone. README.md says that it is where `unsafe` makes the layout matter, and doesn't list this as unseen.
- Seen: the output goes from `010000000200000003000000` to `0103000009000000`, whose last four bytes are from beyond the struct.

**5. With `--arch 386`, a dependency's atomic counter is misaligned.** The dependency is in ./stat, by a `replace`.
```go
// stat/s.go, in module ex.com/stat
type Counter struct{ n int64 }
func (c *Counter) Inc() int64 { return atomic.AddInt64(&c.n, 1) }
// main.go
type S struct { Up bool; ID int32; Hits stat.Counter; Away bool }
var s *S
func main() { s = new(S); fmt.Println(s.Hits.Inc()) }
```
- Right: S is left alone. NOTES.md says that on a 32-bit target, whatever stores the operand of a 64-bit atomic operation is.
- Seen: the order becomes ID, Hits, Up, Away. `GOARCH=386 go run .` printed `1`, and now ends in `panic: unaligned 64-bit atomic operation`.

**6. An edit that's made while the files are being saved is lost.** The module has f0000.go to f2999.go, each with one `struct { A int8; B int64; C int8 }`. Just after f0000.go changes on disk, add a function to f2999.go.
- Right: the function survives, or the run fails, as it does for an edit during the checks.
- Seen: f2999.go is overwritten without it, over a second later. The checks took 0.3 s and the saving 1.5 s, so most of this run was open to that.

### For the owner to decide
README.md or NOTES.md names each of these gaps. Each was tried, and `--write` did the harm with no warning. Should padtrim warn of any, or leave such structs alone?
- JSON's keys and `%v` change their order: `{1 2 3}` became `{2 1 3}`.
- A struct's encoded bytes change if a dependency calls encoding/binary, or if a file outside the build encodes a library's interface value.
- In a module outside the folder, `m.H{1, 2, 3}` still compiles, with two values swapped.
- C that follows a pointer in another struct read 769 where it had read 2.
- A run for amd64 made the 386 build panic in `atomic.AddInt64`.
- A Windows file's conversion to a library's struct stopped compiling.

These may be wanted, but could surprise:
- Padding with a name isn't respected. `Closed bool; head atomic.Int64; pad [56]byte; tail atomic.Int64; Full bool` gets head and tail side by side, in one cache line. Only a blank field counts as padding.
- A fixed struct's slice items are reordered.
- `--exclude third_party` doesn't protect a folder that `third_party/phys` links to, elsewhere in the module. So what's read by that path changes.
- A misplaced marker in an excluded folder stops the run, though the user can't mend that file. So does `type Mode C.int` with `int(m)`, which Go accepts (tried outside an excluded folder).
- A row for `type IntP P[int64]` or `type Stamp time.Time` is listed as "not a struct of this module", and is left out of the totals.
- With `--heap`, a column named `Batch` is ignored without a word, so each batch counts as 1.
