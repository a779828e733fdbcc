// What's left alone when a value reaches encoding/binary or encoding/asn1, as it is or inside an
// interface.
import ./golang { Source }
import ./samples { fates, module_of, module_using, module_with, pinned, survey_of }

test "what an encoder or assembly code reads is pinned" {
  sources = module_using(
    "encoding/binary",
    `
      type Order struct{ n int }
      func (Order) String() string { return "" }
      func f(all []C) { binary.Append(nil, Order{}, &all) }
      func dot(a []A) *B
      `,
  )

  expect pinned(:encoded, sources) == "A B C"
  expect pinned(:assembly, sources) == "A B"
}

test "an encoder's arguments may all come from one call" {
  code = `func f(args func() ([]byte, binary.ByteOrder, *B)) { binary.Append(args()) }`
  expect pinned(:encoded, module_using("encoding/binary", code)) == "B"
}

test "an encoder is seen through a function that takes any value" {
  code = `func send(v any) { binary.Append(nil, nil, v) }; func f() { send(B{}) }`
  expect pinned(:encoded, module_using("encoding/binary", code)) == "B"
}

// Each passes v on to the function NEXT.
const handovers: List<Text> = [
  `NEXT(v)`,
  `NEXT(any(v))`,
  `w := v; NEXT(&w)`,
  `var _, w = 0, v; NEXT(w)`,
  `var w any; w = v; w = w; NEXT(w)`,
  `NEXT(v.(interface{ Kind() int }))`,
  `for _, w := range []any{1, v} { NEXT(w) }`,
  `var s struct{ w any }; s.w = v; NEXT(s.w)`,
  `s := struct{ w any }{w: v}; NEXT(s.w)`,
  `s := struct{ n int; w any }{1, v}; NEXT(s.w)`,
  `Conn[int]{}.NEXT(1, 2, v)`,
  `all := []any{1, v}; Conn[int]{}.NEXT(1, all...)`,
]

test "an encoder is seen through any two handovers of an interface value" {
  (outer, inner) = (each(handovers), each(handovers))
  code = `
    type Conn[T any] struct{}
    func (Conn[T]) relay(_ T, all ...any) { relay(all[1]) }
    func (Conn[T]) encode(_ T, all ...any) { encode(all[1]) }
    func encode(v any) { binary.Append(nil, nil, v) }
    func relay(v any) { INNER }
    func send(v any) { OUTER }
    func log(v any) {}
    func f() { send(&B{}); log(&A{}) }
    `
    .replace("OUTER", outer.replace("NEXT", "relay"))
    .replace("INNER", inner.replace("NEXT", "encode"))

  expect pinned(:encoded, module_using("encoding/binary", code)) == "B"
  expect pinned(:possibly_encoded, module_using("encoding/binary", code)) == ""
}

// Each of these structs could shrink. Shown is in an interface, and Kept never is.
const common = `
  import ("encoding/binary"; "fmt")
  type Move struct { kind uint8; tick int64; dir uint8 }
  type Shown struct { s uint8; n int64; t uint8 }
  type Kept struct { k uint8; n int64; l uint8 }
  func (Move) Kind() int { return 0 }
  var _, _ = fmt.Println(Shown{}, Kept{}.n)
  func encode(v any) { binary.Append(nil, nil, v) }
  `

// Each has some declarations, and statements that carry m to encode by a way that isn't followed.
const detours: List<(Text, Text)> = [
  ("", `c := make(chan any, 1); c <- m; encode(<-c)`),
  ("", `c := make(chan any, 1); c <- m; v, _ := <-c; encode(v)`),
  ("", `c := make(chan any, 1); c <- m; for v := range c { encode(v) }`),
  ("", `c := make(chan any, 1); select { case c <- m: case v := <-c: encode(v) }`),
  ("", `c := make(chan Move, 1); c <- m; var v any; for v = range c { encode(v) }`),
  ("", `encode(map[int]any{1: m}[1])`),
  ("", `all := map[int]any{}; all[1] = m; for _, v := range all { encode(v) }`),
  ("", `all := map[any]int{}; all[m]++; for v := range all { encode(v) }`),
  ("", `var all []any; all = append(all, m); encode(all[0])`),
  ("", `encode([]any{0: m}[0])`),
  ("", `encode([]any{1, m}[1:][0])`),
  ("", `encode([][]any{{m}}[0][0])`),
  ("", `all := []any{nil}; all[0] = m; encode(all[0])`),
  ("", `all := []any{nil}; same := all; same[0] = m; encode(all[0])`),
  ("", `all := []any{nil}; _ = append(all[:0], m); encode(all[0])`),
  ("", `all := []any{nil}; append([][]any{}, all)[0][0] = m; encode(all[0])`),
  ("", `var all [1]any; copy(all[:], []any{m}); encode(all[0])`),
  ("", `var all [1]any; p := &all; p[0] = m; encode(all[0])`),
  ("", `all := []any{nil}; var v any = all; v.([]any)[0] = m; encode(v.([]any)[0])`),
  ("", `var v any; p := &v; *p = m; encode(v)`),
  ("", `var v any = m; p := &v; encode(*p)`),
  ("", `var s struct{ v any }; p := &s.v; *p = m; encode(s.v)`),
  ("", `v, _ := any(m).(interface{ Kind() int }); encode(v)`),
  ("", `switch v := any(m).(type) { case int: default: encode(v) }`),
  ("", `defer func() { encode(recover()) }(); panic(m)`),
  ("", `encode(func() any { return m }())`),
  ("", `_ = func() (v any) { defer func() { encode(v) }(); return m }`),
  ("", `var send func(any) = encode; send(m)`),
  ("", `var send func(any) = func(v any) { encode(v) }; send(m)`),
  ("", `write := binary.Append; write(nil, nil, m)`),
  (`func fill(all []any, m Move) { all[0] = m }`, `all := []any{1}; fill(all, m); encode(all[0])`),
  (`func two(m Move) (int, Move) { return 1, m }`, `var v any; _, v = two(m); encode(v)`),
  (`func two(m Move) (int, any) { return 1, m }`, `var _, v = two(m); encode(v)`),
  (
    `func two(m Move) (int, Move) { return 1, m }; func send(_ int, v any) { encode(v) }`,
    `send(two(m))`,
  ),
  (
    `func args(m Move) ([]byte, binary.ByteOrder, any) { return nil, nil, m }`,
    `binary.Append(args(m))`,
  ),
  (`func all(yield func(int, Move) bool) {}`, `var v any; for _, v = range all { encode(v) }`),
  (`type Batch []any; func (b Batch) flush() { encode(b[0]) }`, `Batch{m}.flush()`),
  (
    `type Batch [1]any; func (b *Batch) set(m Move) { b[0] = m }`,
    `var b Batch; b.set(m); encode(b[0])`,
  ),
  (`type (A struct{ v any }; B struct{ v any })`, `encode(B(A{m}).v)`),
  (`type A struct{ v any }`, `var a A = struct{ v any }{m}; encode(a.v)`),
  (`type (A struct{ v any }; B struct{ v any })`, `var b B; *(*A)(&b) = A{m}; encode(b.v)`),
  (`func first[T any](c chan T) { encode(<-c) }`, `c := make(chan any, 1); c <- m; first(c)`),
  (
    `func push[C ~chan any, T any](c C, v T) { c <- v }`,
    `c := make(chan any, 1); push(c, m); encode(<-c)`,
  ),
  (`func (Conn) Send(v any) { encode(v) }`, `Sender(Conn{}).Send(m)`),
  (`func (*Conn) Send(v any) { encode(v) }; var SetByOthers Sender`, `SetByOthers.Send(m)`),
  (`func (Conn) Send(v any) { encode(v) }`, `send := (func(any))(Conn{}.Send); send(m)`),
  (`func (*Conn) Send(v any) { encode(v) }`, `any(&struct{ Conn }{}).(Sender).Send(m)`),
  (
    `func (Conn) Send(v any) { encode(v) }; func via[S Sender](s S, v any) { s.Send(v) }`,
    `via(Conn{}, m)`,
  ),
]

fn module_that_runs(declarations: Str, statements: Str) -> List<Source> {
  connection = `type (Conn struct{}; Sender interface{ Send(any) })`
  module_with("{common}\n{connection}\n{declarations}\nfunc run(m Move) \{ {statements} }")
}

test "by whatever way a struct gets to an encoder, it's left alone" {
  missed = detours.filter(((declarations, statements)) => {
    fates(["Move", "Shown", "Kept"], module_that_runs(declarations, statements))
      != "possibly_encoded possibly_encoded moved"
  })

  expect missed == []
}

// Each carries m to an encoder only by ways that are followed.
const direct_ways: List<(Text, Text)> = [
  ("", `encode(m); encode(nil); encode(1)`),
  ("", `c := make(chan Move, 1); c <- m; encode(<-c)`),
  ("", `c := make(chan any, 1); c <- m; encode((<-c).(Move))`),
  ("", `c := make(chan any, 1); c <- m; switch v := (<-c).(type) { case Move: encode(v) }`),
  (
    "",
    `encode(func() Move { return m }()); encode(map[int]Move{}[0]); encode(append([]Move{}, m))`,
  ),
  ("", `go func(v any) { encode(v) }(m)`),
  ("", `var v any = m; if v != nil { fmt.Println(v); _ = append([]any{}, v); encode(v) }`),
  ("", `var all [2]any; all[1] = m; encode(all[1])`),
  ("", `var v any; for _, v = range []Move{m} { encode(v) }`),
  ("", `encode(m); binary.Append(nil, nil, struct{ v any }{Shown{}}.v.(int))`),
  (
    `func send(all ...any) { fmt.Println(all...); for i := range len(all) { encode(all[i]) } }`,
    `send(m); other := append([]any{}, 1); other[0] = 2`,
  ),
  (`type (A struct{ v any }; B struct{ v any })`, `a := &A{v: m}; encode(a.v); _ = B{Shown{}}`),
  (`func first[T any](c chan T) { encode(<-c) }`, `first(make(chan Move))`),
  (`func send[T any](v T) { encode(v) }`, `send[any](m)`),
  (`func (Conn) Send(v any) { encode(v) }`, `Conn{}.Send(m); Conn.Send(Conn{}, m)`),
  (`func (Conn) Post(v any) { encode(v) }`, `Conn{}.Post(m); fmt.Println(Conn{})`),
  (
    `func (Conn) Send(v any) { encode(v) }; var logger interface{ Send(any); Flush() }`,
    `Conn{}.Send(m); logger.Send(1)`,
  ),
]

test "where nothing is lost, only what's encoded is left alone" {
  wrong = direct_ways.filter(((declarations, statements)) => {
    fates(["Move", "Shown"], module_that_runs(declarations, statements)) != "encoded moved"
  })

  expect wrong == []
}

// Each puts the value #, whose type is T, in an interface.
const ways_to_box: List<Text> = [
  `_ = any(#)`,
  `var _ any = #`,
  `var v any; _, v = 1, #; _ = v`,
  `var v any; v, _ = map[int]T{1: #}[1]; _ = v`,
  `var v any; for _, v = range []T{#} {}; _ = v`,
  `func(int, any) {}(1, #)`,
  `func(...any) {}(1, #)`,
  `func(int, any) {}(func() (int, T) { return 1, # }())`,
  `_ = func() (int, any) { _ = func() {}; return 1, # }`,
  `_ = func(g func() (int, T)) (int, any) { return g() }`,
  `make(chan any) <- #`,
  `_ = append([]any{}, #)`,
  `_ = [...]any{3: #}`,
  `_ = map[int]any{1: #}`,
  `_ = map[any]int{#: 1}`,
  `map[any]int{}[#] = 1`,
  `_ = []*struct{ n int; v any }{{1, #}}`,
  `_ = struct{ n int; v any }{v: #}`,
  `box(#)`,
  `Boxer[T]{}.box(#)`,
]

test "once an argument is lost, a struct is left alone however it's put in an interface" {
  (kind, value) = each(
    ("Move", "m"),
    ("*Move", "&m"),
    ("[]Move", "[]Move\{m}"),
    ("*[][2]Move", "&[][2]Move\{}"),
    ("struct\{ m [2]Move }", "struct\{ m [2]Move }\{}"),
  )

  declarations = `
    type Boxer[V any] struct{}
    func (Boxer[V]) box(v V) any { return v }
    func box[V any](v V) any { return v }
    func drain(queue chan any) { encode(<-queue) }
    type T =
    `

  missed = ways_to_box.filter(way => {
    sources = module_that_runs("{declarations} {kind}", way.replace("#", "({value})"))
    fates(["Move", "Kept"], sources) != "possibly_encoded moved"
  })

  expect missed == []
}

test "encoding/binary accepts only the structs of fixed size, and encoding/asn1 accepts all" {
  fixed: List<Text> = ["bool", "int8", "uint64", "float32", "complex128", "[2]rune", "Box[Tick]"]
  others: List<Text> = [
    "int", "uint", "uintptr", "string", "*int8", "[]byte", "any", "[0]int", "Box[int]", "func()",
  ]

  code = `
    import ("encoding/asn1"; "encoding/binary")
    type (Tick int64; Box[V any] struct{ v V }; T struct{ a bool; n int64; b bool; last KIND; c bool })
    var _, _ = asn1.Marshal(1)
    var _, _ = binary.Append(nil, nil, 1)
    func f(c chan any) { c <- T{}; CALL }
    `

  (call, expected) =
    each(("binary.Append(nil, nil, <-c)", fixed), ("asn1.Marshal(<-c)", fixed + others))
  accepted = (fixed + others).filter(kind => {
    fates(["T"], module_with(code.replace("KIND", kind).replace("CALL", call))) != "moved"
  })

  expect accepted == expected
}

test "what the encoder couldn't get at is still reordered" {
  statement = each(
    `_ = any(map[int]Kept{})`,
    `_ = any(make(chan Kept))`,
    `_ = any(func(Kept) {})`,
    `_ = any(struct{ name string; kept Kept }{})`,
    `_ = any(m) == Kept{}`,
    `same(Kept{})`,
  )

  declarations = `func drain(c chan any) { encode(<-c) }; func same[T any](v T) T { return v }`
  expect fates(["Shown", "Kept"], module_that_runs(declarations, statement))
    == "possibly_encoded moved"
}

test "encoding/asn1 looks into a struct's interfaces and slices" {
  code = `
    import "encoding/asn1"
    type (Envelope struct{ Body any }; Bag struct{ Items []Item; Owner *Player })
    type (Item struct{ A bool; N int; B bool }; Player struct{ C bool; N int; D bool })
    var _, _ = asn1.Marshal(Envelope{Bag{}})
    `

  expect fates(["Item", "Player"], module_with(code)) == "possibly_encoded moved"
}

test "the place is the first lost call of an encoder that accepts the struct" {
  survey = survey_of(module_with(`
    import ("encoding/asn1"; "encoding/binary")
    type (Fixed struct{ n int64 }; Named struct{ name string })
    var c, _ = make(chan any), []any{Fixed{}, Named{}}
    func known(v any) { binary.Append(nil, nil, v) }
    func first(v any) { binary.Append(nil, nil, v) }
    func second() { binary.Append(nil, nil, <-c); known(1); first(<-c) }
    func third() { asn1.Marshal(<-c) }
    `))

  expect survey.structs.map(each => each.pins.map(pin => pin.place.line)) == [[6], [8]]
}

// Makes a module of `common`, a second file and a vendored package.
fn module_beside(declarations: Str, path: Str, other: Str) -> List<Source> {
  dependency = `
    package dep
    func Box[T any](v T) any { return v }
    func Serve(peer interface{ Deliver(any) }, v any) { peer.Deliver(v) }
    var Last any
    `

  module_of([
    ("go.mod", "module game\nrequire example.com/dep v1.0.0"),
    ("vendor/example.com/dep/dep.go", dependency),
    ("game.go", "package game\n{common}\nvar m Move\n{declarations}"),
    (path, "package game; {other}"),
  ])
}

test "a library can't carry a struct to an encoder unnoticed" {
  ways: List<Text> = [
    `import "example.com/dep"; func f() { encode(dep.Box(m)) }`,
    `import "example.com/dep"; var _ = any(m); func f() { encode(dep.Last) }`,
    `import "example.com/dep"; func (Kept) Deliver(v any) { encode(v) }; func f() { dep.Serve(Kept{}, m) }`,
    `import "reflect"; func f() { encode(reflect.Zero(reflect.TypeFor[Move]()).Interface()) }`,
    `import "reflect"; func f(p struct{ N int; M Move }) { encode(reflect.ValueOf(p).Field(1).Interface()) }`,
    `import "encoding/gob"; func f(d *gob.Decoder, e struct{ V any }) { gob.Register(m); d.Decode(&e); encode(e.V) }`,
  ]

  expect ways.filter(way => fates(["Move"], module_beside("", "x.go", way)) != "possibly_encoded")
    == []
}

test "another target's file can't carry a struct to an encoder unnoticed, even without naming it" {
  ways: List<(Text, Text)> = [
    ("", `func f() { encode(m) }`),
    (`var c chan any; func f() { encode(<-c) }`, `func g() { c <- m }`),
    (`var last any; func f() { encode(last) }`, `func g() { last = m }`),
    (`var s struct{ v any }; func f() { encode(s.v) }`, `func g() { s.v = m }`),
    (`type Job struct{ v any }; func f(j Job) { encode(j.v) }`, `func g() { f(Job{m}) }`),
    (
      `var c chan any; func f() { c <- m }`,
      `import bin "encoding/binary"; func g() { bin.Append(nil, nil, <-c) }`,
    ),
    (
      `var _ = any(m)`,
      `import . "encoding/binary"; func send(v interface{}) { Append(nil, nil, v) }`,
    ),
  ]

  missed = ways.filter(((declarations, other)) => {
    fates(["Move"], module_beside(declarations, "x_windows.go", other)) != "possibly_encoded"
  })

  expect missed == []
}

test "code that's out of sight loses nothing unless it could carry an interface" {
  (path, other) = each(
    ("x_windows.go", `func g(v any) { println(m.kind, v) }`),
    ("x_windows.go", `import "encoding/binary"; func g(n uint8) { binary.Append(nil, nil, n) }`),
    (
      "x_windows.go",
      `import "encoding/binary"; func g(n uint8, _ any) { binary.Append(nil, nil, &n) }`,
    ),
    (
      "vendor/a/a.go",
      `import "encoding/binary"; func encode(v any) { binary.Append(nil, nil, v) }`,
    ),
    ("x.go", `import _ "reflect"; func f(e struct{ V any }) { encode(e.V) }`),
  )

  expect fates(["Shown"], module_beside("", path, other)) == "moved"
}

test "another target's encoder may get its interface from a second file" {
  sender = `import "encoding/binary"; func g() { binary.Append(nil, nil, <-queue) }`
  queue = module_of([("queue_windows.go", `package game; var queue chan any`)])[0]
  expect fates(["Shown"], module_beside("", "x_windows.go", sender) + [queue]) == "possibly_encoded"
}
