import ./reasons { Reason }
import ./samples { index_of, module_of, module_with, survey_of }

// Describes what happens to each named struct, as in "T 16 reordered b a c".
fn planned(code: Str, dropped: [Str] = []) -> List<Text> {
  survey = survey_of(module_with(code))
  var lines = List<Text>()
  for at, outcome in plan(survey, Set.of(dropped.map(name => index_of(survey, name)))) {
    subject = survey.structs[at]
    name = subject.names.first() else continue
    what = match outcome.decision {
      :already_tight => "tight"
      :pinned(pin, size) => "pinned at line {pin.place.line}, not {size}"
      :dropped(size) => "dropped, not {size}"
      :reordered(positions) =>
        "reordered " + positions.map(each => subject.fields[each].name).join(" ")
    }

    lines.push("{name.name} {outcome.size} {what}")
  }

  lines
}

test "a struct is reordered only if that makes it smaller" {
  expect planned(
    `type Loose struct { a bool; b int64; c bool }; type Snug struct { a bool; b int64 }`
  ) == ["Loose 16 reordered b a c", "Snug 16 tight"]
}

test "an outer struct shrinks with what it stores, through arrays and generic types" {
  expect planned(`
    type Outer struct { many [10]Inner; boxed Box[Inner] }
    type Box[T any] struct { a bool; v T; b bool }
    type Inner struct { a bool; b int64; c bool }
    `)
    == ["Inner 16 reordered b a c", "Outer 192 tight"]
}

test "an outer struct is judged by the new size of the inner one" {
  inner = `type Inner struct { a bool; b int32; c bool }`

  // With the old 12 bytes of Inner, moving n would save 8. With the new 8, it would save nothing.
  expect planned("{inner}; type Outer struct \{ in Inner; p *int; n int32 }")[1] == "Outer 24 tight"

  // Here it's the other way around.
  expect planned("{inner}; type Outer struct \{ a int32; p *int; in Inner; n int32 }")[1]
    == "Outer 24 reordered p a in n"
}

test "a fixed struct keeps everything that it stores, but not what it points to" {
  expect planned(`
    type Deep struct { a bool; b int64; c bool }
    type Middle struct { deep [2]struct{ d Deep } }
    type Far struct { a bool; b int64; c bool }
    type Wire struct { a bool; m Middle; far *Far; c bool } //padtrim:fixed
    `)
    == [
      "Deep 24 pinned at line 5, not 16",
      "Middle 48 tight",
      "Far 16 reordered b a c",
      "Wire 72 pinned at line 5, not 64",
    ]
}

test "a struct that stores a fixed one can still be reordered" {
  expect planned(`
    type Wire struct { a bool; b int64; c bool } //padtrim:fixed
    type Holder struct { a bool; w Wire; c bool }
    `)
    == ["Wire 24 pinned at line 2, not 16", "Holder 32 reordered w a c"]
}

test "a struct whose order is pinned still shrinks with what it stores" {
  expect planned(`
    type In struct { a bool; b int64; c bool }
    type A struct { a bool; in In; c bool }
    var _ A = struct { a bool; in In; c bool }{}
    `)
    == ["In 16 reordered b a c", "A 32 pinned at line 4, not 24"]
}

test "a dropped struct keeps its order, but not that of the structs inside it" {
  code = `type In struct { a bool; b int64; c bool }; type Out struct { a bool; in In; c bool }`
  expect planned(code, ["Out"]) == ["In 16 reordered b a c", "Out 32 dropped, not 24"]
}

test "a holder is judged by the size that a dropped struct really has" {
  code = `type In struct { a bool; b int32; c bool }; type Out struct { in In; p *int; n int32 }`
  expect planned(code, ["In"]) == ["In 12 dropped, not 8", "Out 24 reordered p in n"]
  expect planned(code, ["Out"]) == ["In 8 reordered b a c", "Out 24 tight"]
}

// A field for Outer, and a line of another file, that between them pin Outer for this reason alone.
table cause_of(reason: Reason) -> (Str, Str) {
  :marked                         => ("", `type Wire Outer //padtrim:fixed`)
  :host_layout                    => ("_ structs.HostLayout", "")
  :padded_by_hand                 => ("_ byte", "")
  :unsafe_access                  => ("", `import "unsafe"; var _ = unsafe.Pointer(&o)`)
  :measured                       => ("", `import "unsafe"; const _ = unsafe.Sizeof(o)`)
  :encoded                        => ("", `import "encoding/binary"; var _, _ = binary.Append(nil, nil, o)`)
  :assembly                       => ("", `func f(*Outer)`)
  :atomic_counter                 => ("", `import "sync/atomic"; var _ = atomic.AddInt64(&o.n, 1)`)
  :unchecked                      => ("", `import "C"; var _ Outer`)
  :generated                      => ("", `var _ = Outer{1, 2, o.m, 3}`)
  :converted                      => ("", `type B struct { a byte; n int64; m Middle; z byte }; var _ = B(o)`)
  :twinned                        => ("", `var _ struct { a byte; n int64; m Middle; z byte }`)
  :blank_value                    => ("_ [0]int", `var _ = Outer{[0]int{}, 1, 2, o.m, 3}`)
  :possibly_encoded               => ("", `import "encoding/binary"; func f(c chan any) { c <- o; binary.Append(nil, nil, <-c) }`)
  :excluded or :built_in_excluded => panic("Go doesn't find these, and exclusions.tests has them")
}

// Says whether the struct that's stored two levels down in a pinned one gets reordered.
fn do_contents_move(reason: Reason) -> Bool {
  (field, line) = cause_of(reason)
  header = if reason is :generated { "// Code generated by a tool. DO NOT EDIT.\n" } else { "" }
  types = `
    package game
    import "structs"
    type Inner struct { a bool; b int64; c bool }
    type Middle struct { row [2]Inner }
    type Outer struct {
      FIELD
      a byte; n int64; m Middle; z byte
    }
    var (o Outer; _ structs.HostLayout)
    `

  sources =
    module_of([("a.go", types.replace("FIELD", field)), ("b.go", "{header}package game; {line}")])
  survey = survey_of(sources, "386")
  outcomes = plan(survey)
  outer = index_of(survey, "Outer")
  expect survey.structs[outer].pins.map(pin => pin.reason) == [reason]
  expect outcomes[outer].decision is :pinned(_, _)
  outcomes[index_of(survey, "Inner")].decision is :reordered(_)
}

test "a struct whose bytes are read keeps its contents too, whatever reads them" {
  reason = each(Reason.all.filter(one => one is not :excluded | :built_in_excluded))
  expect do_contents_move(reason) == (reason is :generated | :converted | :twinned | :blank_value)
}
