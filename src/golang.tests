// What Go's survey finds: sizes, imports, markers and pins. The pins for encoders and for unchecked
// code are tested in encoders.tests and unchecked.tests.
import ./reasons { Reason }
import ./samples {
  error_of, fates, index_of, module_of, module_using, module_with, pinned, struct_named, survey_of,
  twins,
}

test "fields have the sizes and alignments of the target" {
  sources = module_with(`type T struct { a bool; b int64; c string; d [3]uint16; e complex64 }`)
  wide = struct_named(survey_of(sources), "T")
  expect wide.size == 48
  expect wide.fields.map(f => (f.size, f.alignment)) == [(1, 1), (8, 8), (16, 8), (6, 2), (8, 4)]

  narrow = struct_named(survey_of(sources, "386"), "T")
  expect narrow.size == 36
  expect narrow.fields.map(f => (f.size, f.alignment)) == [(1, 1), (8, 4), (8, 4), (6, 2), (8, 4)]
}

test "a pointer has the size of the target's" {
  (arch, size) = each(("amd64", 8), ("arm64", 8), ("wasm", 8), ("386", 4), ("arm", 4))
  expect survey_of(module_with(""), arch).pointer_size == size
}

fn has_pointers(field: Str) -> Bool {
  code = `
    import "unsafe"
    type (Box[V any] struct{ v V }; Name string; Raw unsafe.Pointer)
    type T struct{ n int; FIELD }
    `

  struct_named(survey_of(module_with(code.replace("FIELD", field))), "T").has_pointers
}

test "a struct has pointers if the runtime would see any, at any depth" {
  for kind in ["*T", "Name", "Raw", "[]byte", "map[int]int", "chan int", "func()", "error"] {
    expect has_pointers("f {kind}") and has_pointers("f [2]struct\{ b Box[{kind}] }")
  }

  expect has_pointers("_ *int")
  for kind in ["uintptr", "complex128", "[0]*T", "[3][0]string", "Box[int]", "Box[[0]func()]"] {
    expect not has_pointers("f {kind}")
  }
}

test "a struct that's stored in another comes first, even from another package" {
  survey = survey_of(module_of([
    ("a.go", `package game; import "game/z"; type Outer struct { one z.T; six [2][3]z.T; p *z.T }`),
    ("z/z.go", `package z; type T struct { a bool }`),
  ]))

  expect survey.structs.map(each => each.names[0].full()) == ["game/z.T", "game.Outer"]
  expect survey.structs[1].fields.map(field => field.nested)
    == [some(Nested { index: 0, copies: 1 }), some(Nested { index: 0, copies: 6 }), none]
}

test "generic and unnamed structs are surveyed only for what they store" {
  survey = survey_of(module_with(`
    type T struct { a bool }
    type Box[V any] struct { full bool; v V }
    type Outer struct { a Box[T]; b Box[int]; c struct{ t T }; d struct{ n int } }
    `))

  expect survey.structs.map(each => each.declaration is not none) == [true, false, false, true]
  expect struct_named(survey, "Outer").fields.map(field => field.nested is not none)
    == [true, false, true, false]
}

test "a struct goes by each name that's declared for it" {
  survey = survey_of(module_with(`
    type A struct { x, y int; z bool }; type B A; type C = A
    func spawn() { type A struct { n int } }
    `))

  expect survey.structs.map(each => each.names.map(name => name.short()).join(" "))
    == ["game.A game.B game.C", "game.spawn.A"]
  expect survey.structs[index_of(survey, "B")].fields.map(field => field.group) == [0, 0, 2]
}

test "tests are checked too, and files for other targets aren't" {
  survey = survey_of(module_of([
    ("a/a.go", `package a; type A struct{}`),
    ("a/a_test.go", `package a; type Inside struct{}; func (A) Peek() {}`),
    ("a/b_test.go", `package a_test; import "game/b"; type Outside struct{}; var _ = b.A.Peek`),
    ("a/a_windows.go", `package a; type A int`),
    ("b/b.go", `package b; import "game/a"; var A a.A`),
  ]))

  expect survey.structs.map(each => each.names[0].short()) == ["a.A", "a.Inside", "a_test.Outside"]
}

test "a module that doesn't compile is refused with Go's own words" {
  expect error_of(module_with(`var x int = y`)) == "game.go:2:13: undefined: y"
  expect error_of(module_with(`type`)).starts_with("game.go:2:6: expected")
  expect error_of(module_with(`import _ "game"`)).contains("import cycle")
  expect error_of(module_with(`type T struct { a [1 << 60]int }`)).contains("too large")
  expect error_of([]) == "go.mod has no module line"
}

test "an unknown architecture is refused" {
  expect samples.checker("z80") fails glue.LibraryError { .. }
}

test "a standard type has the alignment that the compiler gives it" {
  survey = survey_of(module_with(`import "sync/atomic"; type T struct { n atomic.Int64 }`), "386")
  expect survey.structs.map(each => each.fields[0].alignment) == [8]
}

// Returns the size of a struct that holds a vector from another module.
fn vector_size(manifest: Str, more: [(Str, Str)] = []) -> Int {
  user = `package game; import "example.com/Maths/vec"; type T struct { v vec.Vec }`
  survey = survey_of(module_of([("go.mod", manifest), ("game.go", user)] + more))
  expect survey.structs.size == 1
  survey.structs[0].size
}

test "a dependency is found in the module cache, in vendor/ or where it's replaced" {
  required = "module game // ours\nrequire (\n\texample.com/Maths v1.2.0 // indirect\n)\n"
  flat = "package vec; type Vec struct \{ X, Y float32 }"
  expect vector_size(required) == 12
  expect vector_size(required, [("vendor/example.com/Maths/vec/vec.go", flat)]) == 8
  expect vector_size("{required}replace example.com/Maths => ./fork\n", [
    ("fork/go.mod", "module example.com/Maths"),
    ("fork/vec/vec.go", flat),
  ]) == 8
  expect vector_size(`
    module game
    require example.com/Maths v1.0.0
    replace example.com/Maths v1.0.0 => example.com/Maths v1.2.0
    `)
    == 12
}

test "an import that can't be found says where to look" {
  expect error_of(module_with(`import _ "example.com/gone"`)).contains("go mod vendor")
  expect error_of(module_with(`import _ "gone"`)).contains("GOROOT")
}

test "testdata and folders that begin with _ are checked only if they're imported" {
  survey = survey_of(module_of([
    ("game.go", `package game; import _ "game/_used"`),
    ("_used/a.go", `package used; type T struct{}`),
    ("_old/a.go", `package old; type T struct{}`),
    ("testdata/broken.go", `not Go`),
  ]))

  expect survey.structs.map(each => each.names[0].short()) == ["used.T"]
}

test "a folder that go.mod ignores needn't compile, and nor need an inner vendor folder" {
  broken = (each("scratch/a.go", "web/vendor/a/a.go"), "package a; var x = y")
  expect error_of(module_of([("go.mod", "module game\nignore ./scratch"), broken])) == ""
}

// Returns each type that's made by putting `inner` in one or two other kinds of type.
fn types_around(inner: Str) -> List<Text> {
  layers = ["*#", "[]#", "[2]#", "map[int]#", "map[*#]int", "chan #"]
  once = layers.map(layer => layer.replace("#", inner))
  once + once.flat_map(wrapped => layers.map(layer => layer.replace("#", wrapped)))
}

test "a type is marked as fixed above it, after it or above its block" {
  expect pinned(:marked, module_with(`
    // A is sent as it is.
    //
    //padtrim:fixed because clients read it
    type A struct{ n int }
    type B struct{ n int } // padtrim:fixed
    //padtrim:fixed
    type (
      C struct{ n int }
      D struct{ n int }
      Message interface{}
    )
    type (
      //padtrim:fixed
      E struct{ n int }
      Free struct{ n int }
    )
    `))
    == "A B C D E"
}

test "a mark on an array, a second name or a generic type reaches the structs in it" {
  expect pinned(:marked, module_with(`
    type (A struct{ n int }; B struct{ n int }; C struct{ n int }; D struct{ n int })
    type Free struct{ n int }
    //padtrim:fixed
    type (
      Row [4]A
      Wire B
      Packet[T any] struct { head C; body T; next *Free }
    )
    var _ Packet[D]
    `))
    == "A B C D"
}

test "a mark on a slice fixes its items" {
  code = "type Frame struct\{ n int }\ntype Frames []Frame //padtrim:fixed"
  expect pinned(:marked, module_with(code)) == "Frame"
}

test "a mark on any type around a struct either fixes it or is an error" {
  code = "type Wire struct\{ a bool; n int; b bool }\n//padtrim:fixed\ntype Marked {each("", "=")}"
  unprotected = types_around("Wire")
    .filter(marked => { fates(["Wire"], module_with("{code} {marked}")) != "marked" })

  expect unprotected == []
  for marked in [`func() Wire`, `interface{ Get() Wire }`, `any`] {
    expect error_of(module_with("{code} {marked}")).starts_with("game.go:3:1: expected")
  }
}

test "fields that are marked with the same name form a group" {
  survey = survey_of(module_with(`
    type T struct {
      a bool //padtrim:together hot
      b int  //padtrim:together cold
      //padtrim:together hot
      c, d int
      e bool
      f bool //padtrim:together cold
    }
    `))

  expect survey.structs[0].fields.map(field => field.group) == [0, 1, 0, 0, 4, 1]
}

test "a marker that's misspelled or misplaced is an error" {
  code = each(
    "//padtrim:fxed\ntype T struct\{}",
    "//padtrim:fixed\n\ntype T struct\{}",
    "type T struct \{ //padtrim:fixed\n}",
    "//padtrim:together hot\ntype T struct\{}",
    "type T struct \{ a int //padtrim:together\n}",
    "type T struct \{ a int /*padtrim:together x*/ //padtrim:together y\n}",
  )

  expect error_of(module_with(code)).starts_with("game.go:2:")
  expect error_of(module_with(code)).contains("expected //padtrim:fixed")
}

test "a slip anywhere in a marker is an error" {
  marker = each("padtrim:fixed", "padtrim:together")
  var slips = List<Text>()
  for at in 0..marker.size {
    (before, letter, after) = (marker[..at], marker[at..at + 1], marker[at + 1..])
    for wrong in ["", "q", "{letter}{letter}", letter.upper_ascii()] {
      slips.push("{before}{wrong}{after}")
    }

    if not after.is_empty() { slips.push("{before}{after[..1]}{letter}{after[1..]}") }
  }

  accepted = slips.filter(slip => {
    on_type = error_of(module_with("//{slip}\ntype T struct\{}"))
    on_field = error_of(module_with("type T struct \{ a int //{slip} hot\nb int //{slip} hot\n}"))
    slip != marker and (on_type == "" or on_field == "")
  })

  expect accepted == []
}

test "a marker with the wrong punctuation, or after other words, is an error" {
  comment = each(
    "//padtrim fixed",
    "//Padtrim:fixed",
    "// PADTRIM FIXED",
    "// padtrim : fixed",
    "//padtrim-fixed",
    "//padtrim_fixed",
    "//pad-trim:fixed",
    "// pad trim: fixed",
    "//pdtrm:fixd",
    "//padtrim fxed",
    "//padtirm:keep",
    "///padtrim:fixed",
    "// +padtrim=fixed",
    "/** padtrim:fixed */",
    "/* T is sent.\n * padtrim fixed\n */",
    "//go:padtrim:fixed",
    "//nolint:govet //padtrim:fixed",
    "// T is sent. padtrim:fixed",
  )

  expect error_of(module_with("{comment}\ntype T struct \{ A uint8; B int64; C uint8 }"))
    .starts_with("game.go:2:1: expected //padtrim:fixed")
}

test "a group's name has to be on two lines of its struct" {
  code = "type T struct \{\na bool //padtrim:together hot\nb int //padtrim:together Hot\n}"
  expect error_of(module_with(code))
    == "game.go:3:1: no other line of this struct is marked //padtrim:together hot"
}

test "a wrong name on any one line of a group is an error" {
  count = each(2..=4)
  (wrong_line, wrong_name) = (each(0..count), each("Hot", "ho", "hott", "for speed"))
  lines = List.filled_by(count, at => {
    field = ["a bool", "b, c int", "error", "d struct\{ e int }"][at]
    "{field} //padtrim:together {if at == wrong_line { wrong_name } else { "hot" }}\n"
  })

  expect error_of(module_with("type T struct \{\n{lines.join("")}}")).contains("no other line")
}

test "a remark can't stand in for a group's name, or hide a second group" {
  comment = each("//padtrim:together // for speed", "//padtrim:together x //padtrim:together y")
  expect error_of(module_with("type T struct \{ a int {comment}\n}"))
    .starts_with("game.go:2:23: expected //padtrim:fixed")
}

test "the punctuation before a remark isn't part of a group's name" {
  name = each("hot, for speed", "hot: for speed", "hot.", "hot// for speed", "hot // for speed")
  survey = survey_of(
    module_with(
      "type T struct \{\na bool //padtrim:together {name}\nb int //padtrim:together hot\n}"
    )
  )

  expect survey.structs[0].fields.map(field => field.group) == [0, 0]
}

test "prose and other tools' directives aren't taken for markers" {
  comment = each(
    "// padtrim may reorder this.",
    "// Padtrim fixes the order.",
    "// padtrim",
    "// Pad this fixed-size buffer.",
    "// padding: fixed",
    "// Patrik: ask me first.",
    "//go:generate padtrim --write . live.csv",
    `// T needs no "//padtrim:fixed".`,
    "// T needs no\n// `padtrim:fixed`.",
    "// Mark what's sent with //padtrim:fixed.\n",
  )

  expect pinned(:marked, module_with("{comment}\ntype T struct\{ n int }")) == ""
}

test "a struct that's laid out by hand is pinned" {
  sources = module_using(
    "structs",
    `
      type Host struct { _ structs.HostLayout; n int }
      type Padded struct { n int; _ [56]byte }
      type Unkeyable struct { _ [0]func(); n int }
      `,
  )

  expect pinned(:host_layout, sources) == "Host"
  expect pinned(:padded_by_hand, sources) == "Padded"
}

test "a struct that's reached through package unsafe is pinned" {
  (use, names) = each(
    ("unsafe.Pointer(&B\{})", "B"),
    ("(*[2]B)(unsafe.Pointer(nil))", "B"),
    ("unsafe.Pointer(&c.row[1])", "C"),
    ("unsafe.Pointer(&c.n)", "A C"),
    ("unsafe.Pointer(&c.b.n)", "B"),
    ("unsafe.Offsetof(c.b)", "C"),
    ("unsafe.Slice(&c.b.n, 2)", "B"),
    ("unsafe.Alignof(c)", ""),
  )

  expect pinned(:unsafe_access, module_using("unsafe", "func f(c C) \{ _ = {use} }")) == names
}

test "a slice that's cast to another kind of slice pins both kinds of item" {
  code = `func f(all []A) []B { return *(*[]B)(unsafe.Pointer(&all)) }`
  expect pinned(:unsafe_access, module_using("unsafe", code)) == "A B"
}

// Returns the types around Wire that hide it from a statement in the file `path`.
fn types_that_hide(path: Str, reason: Reason, statement: Str) -> List<Text> {
  declarations = `
    package game
    type (Wire struct{ a bool; n int; b bool }; Inner struct{ held # }; Conn struct{ *Inner })
    var (conn Conn; peeker interface{ peek() *# })
    func get() *# { return nil }
    func (*Conn) peek() *# { return nil }
    `

  user = `
    package game
    import ("syscall"; "unsafe")
    var _ = syscall.Syscall
    func address[E any, P ~*E](p P) unsafe.Pointer { return unsafe.Pointer(p) }
    func f() { # }
    `

  types_around("Wire").filter(held => {
    (declared, used) = (declarations.replace("#", held), user.replace("#", statement))
    fates(["Wire"], module_of([("game.go", declared), (path, used)])) != reason.name
  })
}

test "an unsafe pointer pins a struct, whichever types lie between them" {
  (path, reason) = each(("x.go", Reason.unsafe_access), ("x_windows.go", Reason.unchecked))
  pointer = each(
    `unsafe.Pointer(get())`,
    `unsafe.Pointer(&conn.held)`,
    `unsafe.Pointer(conn.peek())`,
    `unsafe.Pointer(peeker.peek())`,
    `address(get())`,
  )

  expect types_that_hide(path, reason, "_ = {pointer}") == []
}

test "a system call can follow any pointer, and so can a cast to a type that has pointers" {
  statement = each(
    `_ = (*struct{ raw *[8]byte })(unsafe.Pointer(conn.Inner))`,
    `syscall.Syscall(0, uintptr(unsafe.Pointer(&conn)), 0, 0)`,
  )

  expect types_that_hide("x.go", :unsafe_access, statement) == []
}

test "assembly code can follow any pointer" {
  missed = types_around("C").filter(held => {
    pinned(:assembly, module_using("unsafe", "func f({held}, unsafe.Pointer)")) != "A B C"
  })

  expect missed == []
}

test "taking a struct's address or bytes doesn't pin what it points to" {
  (path, reason) = each(("x.go", Reason.unsafe_access), ("x_windows.go", Reason.unchecked))
  use = each(`uintptr(unsafe.Pointer(p))`, `(*[8]byte)(unsafe.Pointer(p))`)
  expect pinned(reason, module_of([
    ("game.go", `package game; type (Player struct{ in *World }; World struct{ n int })`),
    (path, "package game; import \"unsafe\"; func f(p *Player) \{ println({use}) }"),
  ])) == "Player"
}

test "a struct is pinned if its size goes into a constant or a type, but not just into a value" {
  expect pinned(
    :measured,
    module_using(
      "unsafe",
      `
        const size = unsafe.Sizeof(A{})
        func f(b B, c C) { var _ [unsafe.Sizeof(b)]byte; println(unsafe.Sizeof(c)) }
        `,
    ),
  ) == "A B"
}

test "a 64-bit atomic operation pins its struct and the holders, on 32-bit targets only" {
  sources = module_using("sync/atomic", `func f(a *A) { atomic.AddInt64(&a.n, 1) }`)
  expect pinned(:atomic_counter, sources, "arm") == "A C"
  expect pinned(:atomic_counter, sources, "arm64") == ""
}

test "a 64-bit atomic operation is seen through a conversion" {
  code = `
    type (Ticks int64; T struct{ n Ticks })
    func f(t *T) { atomic.AddInt64((*int64)(&t.n), 1) }
    `

  expect pinned(:atomic_counter, module_using("sync/atomic", code), "386") == "T"
}

test "both sides of a conversion are pinned, unless they're one struct" {
  (code, names) = each(
    (`var _ = B(A{})`, "A B"),
    (`var _ = (*B)(&SameAsA{})`, "A B"),
    (`func f[T A | B](v T) A { return A(v) }`, "A B"),
    (`var _, _ = SameAsA(A{}), any(B{})`, ""),
  )

  expect pinned(:converted, module_with("{twins}\n{code}")) == names
}

test "a struct is pinned if another can stand in for it" {
  (code, names) = each(
    (`var _ A = struct{ x, y int }{1, 2}`, "A B"),
    (`type Alias = struct{ x, y int }`, "A B"),
    (`func f[T A | B]() T { return T{x: 1} }`, "A B"),
    (`func f[T A | SameAsA]() T { return T{1, 2} }`, ""),
    (`var _ struct{ y, x int }`, ""),
  )

  expect pinned(:twinned, module_with("{twins}\n{code}")) == names
}

test "generated code is never edited" {
  header = "// Code generated by a tool. DO NOT EDIT.\n\npackage game\n"
  expect pinned(:generated, module_of([
    ("game.go", "package game\n{twins}"),
    ("gen.go", header + `type G struct{ n int }; var _, _ = A{1, 2}, B{x: 1}`),
  ])) == "A G"
}

test "a value for a blank field can't be given a name" {
  expect pinned(:blank_value, module_with(`
    type (A struct{ _ struct{}; n int }; B struct{ _ struct{}; n int })
    var _, _ = A{struct{}{}, 1}, B{n: 1}
    `))
    == "A"
}

test "a pin on a type parameter reaches whatever is passed for it" {
  sources = module_using(
    "encoding/binary",
    `
      //padtrim:fixed
      type Packet[T any] struct { body [2]T }
      type Link[T, U any] struct { next *Packet[T]; other U }
      var _ Link[A, B]

      type Sender[T any] struct{}
      func (Sender[V]) Send(v V) { binary.Append(nil, nil, v) }
      func send[T any](v T) { Sender[T]{}.Send(v) }
      func f() { send(&B{}) }
      `,
  )

  expect pinned(:marked, sources) == "A"
  expect pinned(:encoded, sources) == "B"
}

test "a fixed struct of unknown size still pins what it stores" {
  expect pinned(:marked, module_with(`
    type (A struct{ n int }; B struct{ n int })
    func f[T any]() {
      type Wire struct { a A; v T } //padtrim:fixed
    }
    var _ = f[B]
    `))
    == "A B"
}

test "deeply nested structs are measured in good time" {
  var code = "import \"sync/atomic\"\ntype T0 struct \{ n atomic.Int64 }\n"
  for depth in 1..=200 {
    code.add("type T{depth} struct \{ a bool; inner T{depth - 1} }\n")
  }

  expect struct_named(survey_of(module_with(code), "386"), "T200").size == 8 * 201
}
