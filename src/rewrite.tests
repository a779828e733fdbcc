import random
import ./plan
import ./reasons
import ./samples { module_with, random_code }

fn rewritten(sources: [Source], arch: Str = "amd64") -> List<Source> {
  var checker = samples.checker(arch)
  survey = checker.survey(sources)
  rewrite = prepare(edit checker, sources, survey, plan.plan(survey))
  with_replaced(with_replaced(sources, rewrite.repaired), rewrite.reordered)
}

test "a module with nothing to gain isn't even formatted" {
  sources = module_with(`type T struct{a bool;b int};var _=T{true,1}`)
  expect rewritten(sources) == sources
}

test "a rewrite that breaks the module in a way that nobody foresaw is refused" {
  code = `
    import "unsafe"
    type T struct { a bool; b int; c bool }
    func f(all [24]bool) bool { return all[unsafe.Sizeof(T{})-24] }
    `

  expect rewritten(module_with(code)) fails BrokenPromise { .. }
}

test "Go confirms every prediction for random modules, and a second run changes nothing" {
  set_time_limit(120s)
  arch = each("amd64", "386")
  var rng = random.new(3)
  for _ in 0..100 {
    sources = module_with(random_code(edit rng))
    once = rewritten(sources, arch)
    expect rewritten(once, arch) == once
  }
}

test "a literal that goes unrepaired is caught, even though it compiles" {
  sources = module_with(`type T struct { a int8; b int; c int8 }; var _ = T{1, 2, 3}`)
  var checker = samples.checker(), survey = checker.survey(sources)

  // The literal is right until the fields move, so only the last survey can show this.
  survey.literals[0].unkeyed_starts = []
  expect prepare(edit checker, sources, survey, plan.plan(survey)) fails BrokenPromise {
    message: "the literal at game.go:2 would change its values",
  }
}

test "another target still compiles, however it gets a struct and whatever it turns it into" {
  common = `
    package game
    type (T struct{ a bool; *E; c, d bool }; Twin struct{ a bool; *E; c, d bool }; E struct{})
    type (Holder struct{ t *T }; Free struct{ x bool; y int; z bool })
    var global T
    func get() T { return global }
    `

  value = each("t", "global", "get()", "*holder.t")
  use = each(
    `_ = Twin(#)`,
    `type Own struct{ a bool; *E; c, d bool }; _ = Own(#)`,
    `type Own[P any] struct{ a P; *E; c, d P }; v := #; _ = (*Own[bool])(&v)`,
    `var _ struct{ a bool; *E; c bool; d bool } = #`,
  )

  other = "package game; func f(t T, holder Holder) \{ {use.replace("#", value)} }"
  sources = samples.module_of([("game.go", common), ("x_windows.go", other)])
  var windows = samples.checker(os: "windows")
  expect samples.struct_named(windows.survey(sources), "Free").size == 24
  expect samples.struct_named(windows.survey(rewritten(sources)), "Free").size == 16
}

test "on a 32-bit target, an atomic counter stays aligned wherever it's stored" {
  (kind, functions) = each(
    (`int64`, `func f() { atomic.AddInt64(&v.n, 1) }`),
    (`Ticks`, `func f() { atomic.AddInt64((*int64)(&v.n), 1) }`),
    (`Ticks`, `func f() { v.n.add() }; func (n *Ticks) add() { atomic.AddInt64((*int64)(n), 1) }`),
    (`int64`, `func f() { add(&v.n) }; func add(n *int64) { atomic.AddInt64(n, 1) }`),
    (`[2]int64`, `func f() { n := &v.n[1]; atomic.AddInt64(n, 1) }`),
    (`[2]int64`, `func f() { all := v.n[:]; atomic.AddInt64(&all[0], 1) }`),
    (`Tally[int]`, `func f() { v.n.add() }; func (t *Tally[E]) add() { atomic.AddInt64(&t.n, 1) }`),
  )

  holder = each(
    `type Holder struct{ a bool; x int32; n #; b bool }; var v Holder`,
    `type Holder struct{ head Loose; n # }; var v Holder`,
    `var v struct{ head Loose; n # }`,
    `type Holder[N any] struct{ head Loose; n N }; var v Holder[#]`,
  )

  common = `
    import ("sync/atomic"; "unsafe")
    type (Ticks int64; Tally[E any] struct{ n int64; last [2]E })
    type (Loose struct{ a bool; x, y int32; b bool }; Free struct{ a bool; n int64; c bool })
    var _ unsafe.Pointer
    `

  var sources = rewritten(module_with("{common}\n{holder.replace("#", kind)}\n{functions}"), "386")

  // This comes afterward, since it would pin the holder.
  sources[0].contents.extend(`var _ [0]int = [unsafe.Offsetof(v.n) % 8]int{}`)
  expect samples.struct_named(samples.survey_of(sources, "386"), "Free").size == 12
}

// Each has a dependency's declarations around the unnamed struct #, and a use of that part of it.
const meetings: List<(Text, Text)> = [
  (`func F(int, ...#) {}`, `dep.F(1, t)`),
  (`func F() (int, #)`, `_, t = dep.F()`),
  (`func F() func(#)`, `dep.F()(t)`),
  (`var V #`, `t = dep.V`),
  (`var V *#`, `_ = *dep.V == t`),
  (`var V map[int][]#`, `for _, t = range dep.V[1] {}`),
  (`var V map[#]int`, `delete(dep.V, t)`),
  (`var V chan #`, `dep.V <- t`),
  (`var V func(yield func(#) bool)`, `for t = range dep.V {}`),
  (`type Host struct{ V # }`, `host.V = t`),
  (`type Host struct{ V # }`, `host = dep.Host{V: t}`),
  (`type Host struct{ N int; V # }`, `_ = []*dep.Host{{1, t}}`),
  (`type (Host struct{ *inner }; inner struct{ V struct{ W [2]# } })`, `t = host.V.W[0]`),
  (`type Host struct{}; func (Host) M(#)`, `host.M(t)`),
  (`type Host interface{ M() # }`, `t = host.M()`),
  (`type List []#`, `_ = dep.List{t}`),
  (`type Handler func(#) Handler; var V Handler`, `dep.V(t)`),
  (`type Args = #; func F(Args)`, `dep.F(t)`),
  (`func F[S ~#](S) {}`, `dep.F(t)`),
  (`type Box[S interface{ int | ~# }] struct{}`, `_ = dep.Box[T]{}`),
  (`func F[X any](struct{ A X; B int64; C X }) {}`, `dep.F[uint8](t)`),
  (
    `type Box[X any] struct{}; var V Box[#]; func F[X any](Box[X]) (x X) { return }`,
    `t = dep.F(dep.V)`,
  ),
]

test "a module still compiles, wherever its struct meets a dependency's unnamed one" {
  (declarations, use) = each(meetings)
  host = if declarations.contains("Host") { "" } else { "type Host int" }

  // The dependency is also scanned as unchecked code if it happens to have the module's name in it.
  dependency = "package dep // {each("", "game")}"
  code = `
    package game
    import "example.com/dep"
    type (T struct{ A uint8; B int64; C uint8 }; Free struct{ x bool; y int; z bool })
    func f(t T, host dep.Host) {
      USE
      USE
    }
    `

  unnamed = `struct{ A uint8; B int64; C uint8 }`
  sources = samples.module_of([
    ("go.mod", "module game\nrequire example.com/dep v1.0.0"),
    ("vendor/example.com/dep/dep.go", "{dependency}\n{host}\n{declarations.replace("#", unnamed)}"),
    ("game.go", code.replace("USE", use)),
  ])

  expect samples.struct_named(samples.survey_of(rewritten(sources)), "Free").size == 16
  expect samples.struct_named(samples.survey_of(sources), "T").pins
    == [reasons.Pin { reason: :twinned, place: reasons.Place { path: "game.go", line: 5 } }]
}

test "a dependency's unnamed struct pins nothing unless that part is used and could match" {
  dependency = `
    package dep
    type Host struct{ N int; V struct{ A bool; B int; C bool } }
    func (Host) M(struct{ A bool; B int; C bool })
    var Hidden struct{ a bool; b int; c bool }
    `

  code = `
    package game
    import "example.com/dep"
    type (T struct{ A bool; B int; C bool }; U struct{ a bool; b int; c bool })
    var _, _ = dep.Host{N: 1}.N, dep.Hidden
    `

  sources = samples.module_of([
    ("go.mod", "module game\nrequire example.com/dep v1.0.0"),
    ("vendor/example.com/dep/dep.go", dependency),
    ("game.go", code),
  ])

  expect samples.survey_of(rewritten(sources)).structs.map(each => each.size) == [16, 16]
}

// Each is a field that has the literal # somewhere in its type.
const fields_with_literals: List<Text> = [
  `NAME [len([1]any{#})]KIND`,
  `NAME, NAME2 [len([2]any{#, Snug{#, 1}})]KIND`,
  `NAME struct{ z [len([1]any{#})]KIND; y [len([1]any{#})]KIND }`,
  `NAME [len([1]any{func() { _ = # }})]KIND`,
  `NAMEBox[[len([1]any{#})]KIND]`,
  `_ [len([1]any{#}) - 1]KIND //padtrim:together NAME` + "\nNAME KIND //padtrim:together NAME",
]

test "every literal keeps its values, wherever it is in the fields that move" {
  (first, second) = (each(fields_with_literals), each(fields_with_literals))
  code = `
    type (P struct{ x int8; y int64; z int8 }; Snug struct{ p P; n int })
    type (bBox[V any] struct{ v V }; aBox[V any] struct{ v V })
    type U struct {
      FIRST
      SECOND
      c int8
    }
    var _ = P{7, 8, 9}
    `
    .replace(
      "FIRST",
      first.replace("NAME", "b").replace("KIND", "int8").replace("#", "P\{1, 2, 3}"),
    )
    .replace(
      "SECOND",
      second.replace("NAME", "a").replace("KIND", "int64").replace("#", "P\{4, 5, 6}"),
    )

  sources = rewritten(module_with(code))
  expect samples.struct_named(samples.survey_of(sources), "U").fields[0].alignment == 8

  text = sources[0].contents.utf8_lossy()
  expect text.count("P\{x: 1, y: 2, z: 3}") == first.count("#")
  expect text.count("P\{x: 4, y: 5, z: 6}") == second.count("#")
}
