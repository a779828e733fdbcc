// What's left alone for the sake of code that the type checker doesn't see.
import ./golang { Source }
import ./samples { error_of, fate_of, fates, module_of, module_with, pinned, survey_of, twins }

test "a struct is pinned if code that isn't checked could build it" {
  (path, code, names) = each(
    ("x_windows.go", `package game; var _ = A{1, 2}`, "A"),
    ("x_windows.go", `package game; var _ = Index{{1, 2}: {{3, 4}}}`, "A B"),
    ("x_windows.go", `package game; func (a *A) f(b B) A { return *a }`, ""),
    ("x_windows.go", `package game; import "unsafe"; func f(b *B) { _ = unsafe.Pointer(b) }`, "B"),
    ("x.go", "//go:build debug\npackage game; func f[T A]() T \{ return T\{1, 2} }", "A"),
    ("x.go", `package game; import "C"; func f() { C.draw(B{1, 2}) }`, "B"),
    ("inner/x.go", `package inner; import g "game"; var _ = g.B{1, 2}`, "B"),
    ("other/x_windows.go", `package other; type A struct{ n int }`, ""),
  )

  expect pinned(:unchecked, module_of([
    ("game.go", "package game; {twins}; type Index map[A][]*B"),
    ("inner/go.mod", "module inner"),
    (path, code),
  ])) == names
}

test "unchecked code can build a struct through a constraint, in a signature or from vendor/" {
  (path, code, names) = each(
    ("x_windows.go", `package game; func f[S Rows]() S { return S{{1, 2}} }`, "A"),
    ("x_windows.go", `package game; func (*Pool[P]) f() P { return P{1, 2} }`, "B"),
    ("x_windows.go", `package game; func f([len([1]A{{1, 2}})]int) {}`, "A"),
    ("vendor/example.com/mod/x.go", `package mod; import "game"; var V = game.B{1, 2}`, "B"),
    ("vendor/example.com/mod/x.go", `package mod; type B struct{ n int }; var _ = "game"`, ""),
  )

  generics = `type Rows interface{ ~[]A }; type Pool[T B] struct{}`
  sources = module_of([("game.go", "package game; {twins}; {generics}"), (path, code)])
  expect pinned(:unchecked, sources) == names
}

test "a struct is pinned if a file for another target converts it" {
  expect pinned(:twinned, module_of([
    ("game.go", `package game; type A struct{ x, y int }`),
    ("x_windows.go", `package game; type W struct{ x, y int }; func f(a A) W { return W(a) }`),
  ])) == "A"
}

test "another checkout of the module pins nothing" {
  expect pinned(:unchecked, module_of([
    ("game.go", "package game; {twins}"),
    (".worktrees/next/go.mod", "module game"),
    (".worktrees/next/spawn/x.go", `package spawn; import "game"; var _ = game.A{1, 2}`),
  ])) == ""
}

fn module_beside_c(code: Str) -> List<Source> {
  module_of([
    ("game.go", "package game; {twins}; {code}"),
    ("c.go", `package game; import "C"; const N = C.N; type Table = C.table`),
  ])
}

test "a literal whose type is hidden by C is an error" {
  code = each(`var _ = [N]A{{1, 2}}`, `type Row [N]A; var _ = Row{{1, 2}}`)
  expect error_of(module_beside_c(code)).ends_with("missing type in composite literal")
}

test "a struct is pinned where something from C leaves it unchecked in a plain Go file" {
  (code, names) = each(
    (`func f() { type Local struct{ n int }; var _ [N]Local }`, "f.Local"),
    (`type Wire struct{ all [N]B } //padtrim:fixed`, "B"),
    (`var _ = Table{B{1, 2}.x: 1}`, "B"),
    (`var _, _, _ = [N]int{}, [...]A{{1, 2}}, []*B{{1, 2}}`, ""),
  )

  expect pinned(:unchecked, module_beside_c(code)) == names
}

test "a struct with a field from C has no known size, so it isn't surveyed" {
  survey = survey_of(module_with(`import "C"; type T struct { a bool; n C.long; c bool }`))
  expect survey.structs.is_empty()
}

// From here on, most modules are judged twice: once with that code hidden, and once with it in
// plain sight, which shows that it compiles and that it does depend on the struct.

// Header and Item could both shrink, and no sample depends on Item's layout.
const world = `
  package world
  type Header struct { Kind uint8; Seq uint32; Flag uint8 }
  type Item struct { A bool; B int64; C bool }
  func Latest() Header { return Header{} }
  var Loot Item
  `

const both: [Str] = ["Header", "Item"]

fn keeps_only_header(sources: [Source], tags: [Text] = []) -> Bool {
  survey = survey_of(sources, tags: tags)
  fate_of("Header", survey) is :kept(_, _, _, _) and fate_of("Item", survey) is :moved(_)
}

// Some declarations that need the tag replay, and code that uses them. In that code, @ stands for
// their package, and # for a Header.
data Part { declarations: Text, use: Text }

// The folders of the code that comes up with a Header, of the code that depends on its layout, and
// of the code that brings them together.
data Folders { giver: Text, taker: Text, caller: Text, have_built_files: Bool }

fn package_in(folder: Str) -> Str { folder.cut_last('/').1 else folder }

// Makes a file that needs the tag replay, and imports whichever packages its code names.
fn replay_file(folder: Str, name: Str, code: Str, others: [Text] = []) -> (Text, Text) {
  var text = "//go:build replay\npackage {package_in(folder)}\n"
  for path in ["encoding/binary", "structs", "unsafe", "game/world"]
      + others.map(other => "game/{other}") {
    if code.contains("{package_in(path)}.") { text.add("import \"{path}\"\n") }
  }

  ("{folder}/{name}.go", text + code)
}

fn replay_module(giver: Part, taker: Part, folders: Folders) -> List<Source> {
  prefixes: List<Text> = [folders.giver, folders.taker].map(folder => if folder == folders.caller {
    ""
  } else {
    "{package_in(folder)}."
  })

  call = taker.use.replace("@", prefixes[1]).replace("#", giver.use.replace("@", prefixes[0]))
  var files: List<(Text, Text)> = [
    ("world/world.go", world),
    replay_file(folders.giver, "giver", giver.declarations),
    replay_file(folders.taker, "taker", taker.declarations),
    replay_file(folders.caller, "caller", "func run() \{ {call} }", [folders.giver, folders.taker]),
  ]

  if folders.have_built_files {
    for folder in Set.of([folders.giver, folders.taker, folders.caller]) {
      files.push(("{folder}/built.go", "package {package_in(folder)}"))
    }
  }

  module_of(files.map(((path, text)) => (path[..], text[..])))
}

// Returns each way to lay the parts out that doesn't leave just Header alone, in both builds.
fn layouts_that_fail(giver: Part, taker: Part) -> List<Folders> {
  var failed = List<Folders>()
  for (giver_folder, taker_folder, caller) in [
    ("app", "app", "app"),
    ("app", "wire", "app"),
    ("state", "app", "app"),
    ("state", "wire", "app"),
    ("_old/state", "testdata/wire", "app"),
    ("_tools/app", "_tools/app", "_tools/app"),
  ] {
    for have_built_files in [false, true] {
      folders = Folders { giver: giver_folder, taker: taker_folder, caller, have_built_files }
      sources = replay_module(giver, taker, folders)
      if not keeps_only_header(sources, ["replay"]) or not keeps_only_header(sources) {
        failed.push(folders)
      }
    }
  }

  failed
}

const givers: List<Part> = [
  Part { declarations: `func Get() world.Header { return world.Latest() }`, use: "@Get()" },
  Part { declarations: `var Last = world.Latest()`, use: "@Last" },
  Part { declarations: `var Last = get(); func get() (h world.Header) { return }`, use: "@Last" },
  Part {
    declarations: `type Store int; func (Store) Get() (h []world.Header) { return }`,
    use: "@Store(0).Get()[0]",
  },
]

const encoders: List<Part> = [
  Part { declarations: "", use: `binary.Append(nil, nil, #)` },
  Part { declarations: `func Put(v any) { binary.Append(nil, nil, v) }`, use: `@Put(#)` },
  Part {
    declarations: `var Queue chan interface{}; func drain() { binary.Append(nil, nil, <-Queue) }`,
    use: `@Queue <- #`,
  },
  Part {
    declarations: `type Conn int; func (Conn) Put(all ...any) { binary.Append(nil, nil, all[0]) }`,
    use: `@Conn(0).Put(#)`,
  },
]

test "a struct that another build encodes is left alone, whichever folders that code is in" {
  expect layouts_that_fail(each(givers), each(encoders)) == []
}

test "a struct is left alone if another build's encoder gets it already in an interface" {
  giver = Part { declarations: `func Get() any { return world.Latest() }`, use: "@Get()" }
  expect layouts_that_fail(giver, each(encoders)) == []
}

test "an unbuilt package costs nothing if it's cut off from the rest, or encodes no interface" {
  (taker, call) = each(
    (`func Put(v any) { binary.Append(nil, nil, v) }`, `println(world.Latest().Seq)`),
    (`func Put(n uint32) { binary.Append(nil, nil, n) }`, `wire.Put(world.Latest().Seq)`),
  )

  files = [
    replay_file("wire", "taker", taker),
    replay_file("app", "caller", "func run() \{ {call} }", ["wire"]),
    ("world/world.go", world + "\nvar _ = any(Loot)"),
  ]

  expect fates(both, module_of(files.map(((path, text)) => (path[..], text[..])))) == "moved moved"
}

// Each depends on the layout of whatever a type parameter stands for.
const generic_takers: List<Part> = [
  Part {
    declarations: `
      type Packet[T any] struct{ Body [2]T } //padtrim:fixed
      func Wrap[T any](v T) Packet[T] { return Packet[T]{} }
      `,
    use: `@Wrap(#)`,
  },
  Part {
    declarations: `
      //padtrim:fixed
      type packet[T any] struct{ body T }
      func Send[K, V any](k K, all ...*V) { relay(all) }
      func relay[S ~[]*E, E any](S) { println(&packet[E]{}) }
      `,
    use: `v := #; @Send(1, &v)`,
  },
  Part {
    declarations: `func Pad[T any](v T) { println(&struct{ v T; _ [56]byte }{}) }`,
    use: `@Pad(#)`,
  },
  Part {
    declarations: `
      type host[T any] struct{ layout structs.HostLayout; v T }
      func Share[T any](v T) { println(&host[T]{}) }
      `,
    use: `@Share(#)`,
  },
  Part { declarations: `func Put[T any](v T) { binary.Append(nil, nil, v) }`, use: `@Put(#)` },
  Part {
    declarations: `func Put[T comparable](v T) { binary.Append(nil, nil, &v) }`,
    use: `@Put(#)`,
  },
  Part {
    declarations: `
      type Codec[T any] struct{ v T }
      func New[T any](v T) interface{ Flush() } { return &Codec[T]{v} }
      func (c *Codec[V]) Flush() { binary.Append(nil, nil, &c.v) }
      `,
    use: `@New(#).Flush()`,
  },
  Part {
    declarations: `func Bytes[T any](v T) *[12]byte { return (*[12]byte)(unsafe.Pointer(&v)) }`,
    use: `@Bytes(#)`,
  },
]

test "a struct that another build gives to its own generic code is left alone" {
  expect layouts_that_fail(each(givers), each(generic_takers)) == []
}

// Makes a module whose only unbuilt files are those in `unbuilt`, beside the built one.
fn beside_built(code: Str, unbuilt: [Text]) -> List<Source> {
  (_, tagged) = replay_file("app", "built", code)
  var files = List.filled_by(unbuilt.size, at => replay_file("app", "on{at}", unbuilt[at]))
  files.push(("app/built.go", tagged.replace("//go:build replay\n", "")))
  files.push(("world/world.go", world))
  module_of(files.map(((path, text)) => (path[..], text[..])))
}

test "a struct that another build gives to built generic code has that build's reason" {
  (giver, taker) = (each(givers), each(generic_takers))
  call = "func run() \{ {taker.use.replace("#", giver.use).replace("@", "")} }"
  sources = each(
    beside_built("{taker.declarations}\n{giver.declarations}", [call]),
    beside_built(taker.declarations, [giver.declarations, call]),
  )

  expect keeps_only_header(sources, ["replay"])
  expect fates(both, sources) == fates(both, sources, ["replay"])
}

const fixed_packet = `type Packet[T any] struct{ Body T } //padtrim:fixed`

test "a fixed struct keeps its contents however another build comes by the type argument" {
  (generic, source, call) = each(
    (`func on[T any](func(T)) (p Packet[T]) { return }`, `func f(world.Header) {}`, `on(f)`),
    (`func wrap[T any](T) { _ = Packet[T]{} }`, `func visit(func(world.Header)) {}`, `visit(wrap)`),
    (
      `type ID[T any] int; func find[T any](ID[T]) (p Packet[T]) { return }`,
      `var id ID[world.Header]`,
      `find(id)`,
    ),
    (
      `func from[T any](interface{ Next() T }) (p Packet[T]) { return }`,
      `type Feed int; func (Feed) Next() (h world.Header) { return }`,
      `from(Feed(0))`,
    ),
    (
      `func from[T any, F interface{ Next() T }](F) (p Packet[T]) { return }`,
      `type Feed int; func (Feed) Next() (h world.Header) { return }`,
      `from(Feed(0))`,
    ),
    (
      `func wrap[T any](T) (p Packet[T]) { return }`,
      `func relay[T any](v T) { wrap(v) }`,
      `relay(world.Latest())`,
    ),
  )

  run = "func run() \{ {call} }"
  sources = each(
    beside_built("{fixed_packet}\n{generic}\n{source}", [run]),
    beside_built("{fixed_packet}\n{generic}", [source, run]),
    beside_built(fixed_packet, [generic, source, run]),
  )

  expect keeps_only_header(sources, ["replay"]) and keeps_only_header(sources)
}

test "a struct that this build hands over is left alone, whatever another build declares for it" {
  (caller, off, on) = each(
    (`record(world.Latest())`, `func record[T any](T) {}`, `func record[T any](v T) { wrap(v) }`),
    (
      `record(world.Latest())`,
      `func record(world.Header) {}`,
      `func record[T any](v T) { wrap(v) }`,
    ),
    (
      `record(world.Latest())`,
      `func record[T any](T) {}`,
      `func record[T any](v T) { binary.Append(nil, nil, &v) }`,
    ),
    (
      `record(world.Latest())`,
      `func record(world.Header) {}`,
      `func record(v any) { binary.Append(nil, nil, v) }`,
    ),
    (
      `Box[world.Header]{}.dump()`,
      `func (Box[T]) dump() {}`,
      `func (b Box[V]) dump() { wrap(*b.v) }`,
    ),
    (
      `_ = Slot[world.Header]{}`,
      `type Slot[T any] struct{}`,
      `type Slot[T any] struct{ v T } //padtrim:fixed`,
    ),
    (`wrap(Slot[world.Header]{})`, `type Slot[T any] struct{}`, `type Slot[T any] struct{ v T }`),
    (`wrap(get())`, `func get() int { return 0 }`, `func get() (h world.Header) { return }`),
    (
      `binary.Append(nil, nil, get())`,
      `func get() int8 { return 0 }`,
      `func get() any { return world.Latest() }`,
    ),
    (
      `var m Message; binary.Append(nil, nil, fill(m))`,
      `type Message int8; func fill(m Message) Message { return m }`,
      `type Message interface{}; func fill(Message) Message { return world.Latest() }`,
    ),
    (
      `var s Slot; s.fill(); binary.Append(nil, nil, s.v)`,
      `type Slot struct{ v int8 }; func (*Slot) fill() {}`,
      `type Slot struct{ v any }; func (s *Slot) fill() { s.v = world.Latest() }`,
    ),
    (`wrap(last)`, `var last int`, `var last = world.Latest()`),
    (
      `wrap(Box[int]{}.get())`,
      `func (Box[T]) get() int { return 0 }`,
      `func (Box[T]) get() (h world.Header) { return }`,
    ),
  )

  common = `type Box[T any] struct{ v *T }; func wrap[T any](T) (p Packet[T]) { return }`
  (_, tagged) = replay_file("app", "off", off)
  var sources = beside_built("{fixed_packet}\n{common}\nfunc run() \{ {caller} }", [on])
  sources.push(Source { path: "app/off.go", contents: tagged.replace("replay", "!replay").bytes })
  expect keeps_only_header(sources, ["replay"]) and keeps_only_header(sources)
}

test "another build's generic code costs nothing unless it could give a struct to what's fixed" {
  built = `
    type Box[T any] struct{ v T }
    func wrap[T any](T) (p Packet[T]) { return }
    func same[T any](v T) T { return v }
    var _ = same(world.Loot)
    `

  unbuilt: List<Text> = each(
    [`func f(i world.Item) { same(i); _ = Box[int]{} }`],
    [`func f() { wrap(same(1)) }`],
    [`func f() { wrap(1) }`, `func g(i world.Item) { println(i.A) }`],
    [`func local[T any](v T) {}; func f() { local(world.Loot) }`],
  )

  expect fates(both, beside_built("{fixed_packet}\n{built}", unbuilt)) == "moved moved"
}

// The same names, from C and from plain Go.
const from_c = `import "C"; const Key, N = C.KEY, C.N; var region = C.region()`
const from_go = `import "unsafe"; const Key, N = 1, 2; var region unsafe.Pointer`

fn module_given(names: Str, code: Str) -> List<Source> {
  beside_built(code, []) + [Source { path: "app/names.go", contents: "package app; {names}".bytes }]
}

// go/types skips the statements at #, if Key is from C.
const hiding_places: List<Text> = [
  `_ = map[int]func(){Key: func() { # }}`,
  `_ = map[[1]int][]func(){{Key}: {func() { _ = map[int]func(){Key + 1: func() { # }} }}}`,
  `_ = []map[int]struct{ run func() }{{0: {}, int(Key): {run: func() { # }}}}`,
]

// These are outside the hiding place. Imports have to be used there, or the module is refused.
const helpers = `
  var _, _ = binary.BigEndian, unsafe.Sizeof(0)
  type Conn struct{ last *world.Header }
  var conn Conn
  var held any
  func put(v any) { binary.Append(nil, nil, v) }
  func (Conn) send(v any) { put(v) }
  func flush() { put(held) }
  func encode[T any](op int, v T) { binary.Append(nil, nil, &v) }
  func pick[T any](all []T, at int) T { return all[at] }
  func wrap[T any](T, int) (p Packet[T]) { return }
  `

fn run_beside(names: Str, declarations: Str, statements: Str) -> List<Source> {
  module_given(
    names,
    "{fixed_packet}\n{helpers}\n{declarations}\nfunc run[V any](h world.Header, v V) \{ {statements} }"
      + "\nvar _ = run[int]",
  )
}

test "what a skipped statement does with a struct's bytes leaves it alone" {
  statements: List<Text> = [
    `binary.Append(nil, nil, h)`,
    `binary.Append(nil, nil, conn.last)`,
    `x := world.Latest(); binary.Append(nil, nil, &x)`,
    `_ = func(v any) { binary.Append(nil, nil, v) }; held = h`,
    `_ = (*[12]byte)(unsafe.Pointer(&h))`,
    `_ = unsafe.Slice(&conn.last.Kind, 12)`,
    `put(h)`,
    `conn.send(&h)`,
    `held = h`,
    `encode(1, h)`,
    `wrap(*conn.last, 1)`,
    `type twin struct{ Kind uint8; Seq uint32; Flag uint8 }; _ = twin(h)`,
  ]

  place = each(hiding_places)
  missed = statements.filter(statement => [from_go, from_c].any(names => {
    not keeps_only_header(run_beside(names, "", place.replace("#", statement)))
  }))

  expect missed == []
}

// Each has some declarations, and statements that depend on a Header's layout beside a name from C.
const uses_beside_c: List<(Text, Text)> = [
  ("", `_ = (*world.Header)(unsafe.Pointer(region))`),
  ("", `p := unsafe.Add(region, 4); _ = (*[2]world.Header)(p)`),
  ("", `encode(Key, h)`),
  ("", `wrap(h, Key)`),
  (`func with(f func(int, world.Header), n int) {}`, `with(encode, Key)`),
  ("", `put(pick(conn.all(), Key))`),
  ("", `x := pick(conn.all(), Key); binary.Append(nil, nil, x)`),
  ("", `x := pick(conn.all(), Key); _ = unsafe.Pointer(&x)`),
  ("", `x := pick(conn.all(), Key); wrap(x, 0)`),
  ("", `c := (*Conn)(unsafe.Pointer(region)); put(c.last)`),
  ("", `c := (*Conn)(unsafe.Pointer(region)); c.send(h)`),
  (`var conns [N]*Conn`, `for _, c := range conns { binary.Append(nil, nil, c.last) }`),
  (`var queue [N]any`, `queue[0] = h; binary.Append(nil, nil, queue[0])`),
  (`var queues [N]chan any`, `queues[0] <- h; put(<-queues[0])`),
  (`var handlers [N]func(any)`, `handlers[0] = put; handlers[0](h)`),
  ("", `all := append([]any{h}, Key); put(all[0])`),
  ("", `var x any; _ = map[int]func(){Key: func() { x = h }}; put(x)`),
  ("", `put(map[int]any{Key: h}[1])`),
  (
    `type Box[T any] struct{ v *T }; func (b Box[U]) put() { _ = map[int]func(){Key: func() { put(b.v) }} }`,
    `Box[world.Header]{}.put()`,
  ),
  (
    `func (Conn) Next() *world.Header { return nil }; type Feed interface{ Next() *world.Header }`,
    `_ = map[int]func(Feed){Key: func(f Feed) { _ = unsafe.Pointer(f.Next()) }}`,
  ),
  (`var _ = run[world.Header]`, `_ = map[int]func(){Key: func() { binary.Append(nil, nil, &v) }}`),
  (
    `type Kinder interface{ Kind() }; var _ = any(world.Latest())`,
    `_ = map[int]func(Kinder){Key: func(k Kinder) { binary.Append(nil, nil, k) }}`,
  ),
]

test "a struct is left alone if its bytes are used through a value or a call that depends on C" {
  all = "func (Conn) all() []world.Header \{ return nil }"
  missed = uses_beside_c.filter(((declarations, statements)) => [from_go, from_c].any(names => {
    not keeps_only_header(run_beside(names, "{all}\n{declarations}", statements))
  }))

  expect missed == []
}

// Each has a type around #, and a literal of that type around #.
const literal_layers: List<(Text, Text)> = [
  ("[]#", "\{#}"),
  ("[]*#", "\{Key: #}"),
  ("map[int]#", "\{0: #}"),
  ("map[int]#", "\{Key: #}"),
  ("map[uint8]*#", "\{uint8(Key) + 1: #}"),
  ("map[*#]int", "\{#: Key}"),
]

test "a literal is found for repair or else its struct is left alone, wherever C's names are" {
  var missed = List<Text>()
  (outer_type, outer) = each(literal_layers)
  for (inner_type, inner) in literal_layers {
    kind = outer_type.replace("#", inner_type.replace("#", "world.Header"))
    value = outer.replace("#", inner.replace("#", "\{1, Key, 3}"))
    for code in ["var _ = {kind}{value}", "type T {kind}; func f[S T]() \{ _ = S{value} }"] {
      expect survey_of(module_given(from_go, code)).literals.size == 1
      sources = module_given(from_c, code)
      is_found = survey_of(sources).literals.size == 1
      if fates(both, sources) != (if is_found { "moved moved" } else { "unchecked moved" }) {
        missed.push(code)
      }
    }
  }

  expect missed == []
}

test "a name from C costs nothing where the struct is checked, or is only read" {
  statements: List<Text> = [
    `_ = world.Item{Key == 1, Key, true}`,
    `_ = []world.Item{Key: {true, 1, true}}`,
    `_ = map[int]world.Item{}[Key]; _ = make([]world.Item, N)`,
    `println(world.Loot.B + Key, world.Loot)`,
    `_ = map[int]func(){Key: func() { world.Loot.B++ }}`,
    `_ = map[int]func(){Key: func() { binary.Append(nil, nil, h) }, N: func() { world.Loot.B++ }}`,
    `_ = pick([]int64{world.Loot.B}, Key)`,
    `encode(Key, world.Loot.B)`,
    `_ = any(world.Loot); put(Key); binary.Append(nil, nil, uint32(Key))`,
    `c := (*Conn)(unsafe.Pointer(region)); c.last.Seq = uint32(world.Loot.B)`,
  ]

  expect statements.filter(
    statement => fates(["Item"], run_beside(from_c, "", statement)) != "moved"
  ) == []
}

test "unchecked code protects what encoding/asn1 or reflection leads to from a struct" {
  (imported, statement) = each(
    ("encoding/asn1", `asn1.Marshal(bag)`),
    ("encoding/asn1", `asn1.Marshal(envelope)`),
    ("reflect", `binary.Append(nil, nil, reflect.ValueOf(player).Field(1).Interface())`),
  )

  declarations = `
    var bag struct{ All []world.Header }
    var envelope struct{ Body any }
    var player struct{ Name string; Last world.Header }
    var _ = binary.BigEndian
    `

  boxed = if statement.contains("envelope") { "var _ = any(world.Latest())" } else { "" }
  used = if imported == "reflect" { "reflect.ValueOf" } else { "asn1.Marshal" }
  code = "import \"{imported}\"\nvar _ = {used}\nfunc run() \{ # }"
  unbuilt = beside_built("{declarations}\n{boxed}", [code.replace("#", statement)])
  expect keeps_only_header(unbuilt, ["replay"]) and keeps_only_header(unbuilt)

  hidden = code.replace("#", hiding_places[0].replace("#", statement))
  expect keeps_only_header(module_given(each(from_go, from_c), "{hidden}\n{declarations}\n{boxed}"))
}
