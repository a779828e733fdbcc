import ./samples { module_with, survey_of }

// Describes what happens to each named struct, as in "T 16 reordered b a c".
fn planned(code: Str) -> List<Text> {
  survey = survey_of(module_with(code))
  var lines = List<Text>()
  for at, outcome in plan(survey) {
    subject = survey.structs[at]
    name = subject.names.first() else continue
    what = match outcome.decision {
      :already_tight => "tight"
      :pinned(pin, size) => "pinned at line {pin.place.line}, not {size}"
      :reordered(positions) =>
        "reordered " + positions.map(each => subject.fields[each].name).join(" ")
    }

    lines.push("{name.name} {outcome.size} {what}")
  }

  lines
}

test "a struct is reordered only if that makes it smaller" {
  expect planned(
    `type Loose struct { a bool; b int64; c bool }; type Snug struct { a bool; b int64 }`
  ) == ["Loose 16 reordered b a c", "Snug 16 tight"]
}

test "an outer struct shrinks with what it stores, through arrays and generic types" {
  expect planned(`
    type Outer struct { many [10]Inner; boxed Box[Inner] }
    type Box[T any] struct { a bool; v T; b bool }
    type Inner struct { a bool; b int64; c bool }
    `)
    == ["Inner 16 reordered b a c", "Outer 192 tight"]
}

test "an outer struct is judged by the new size of the inner one" {
  inner = `type Inner struct { a bool; b int32; c bool }`

  // With the old 12 bytes of Inner, moving n would save 8. With the new 8, it would save nothing.
  expect planned("{inner}; type Outer struct \{ in Inner; p *int; n int32 }")[1] == "Outer 24 tight"

  // Here it's the other way around.
  expect planned("{inner}; type Outer struct \{ a int32; p *int; in Inner; n int32 }")[1]
    == "Outer 24 reordered p a in n"
}

test "a fixed struct keeps everything that it stores, but not what it points to" {
  expect planned(`
    type Deep struct { a bool; b int64; c bool }
    type Middle struct { deep [2]struct{ d Deep } }
    type Far struct { a bool; b int64; c bool }
    type Wire struct { a bool; m Middle; far *Far; c bool } //padtrim:fixed
    `)
    == [
      "Deep 24 pinned at line 5, not 16",
      "Middle 48 tight",
      "Far 16 reordered b a c",
      "Wire 72 pinned at line 5, not 64",
    ]
}

test "a struct that stores a fixed one can still be reordered" {
  expect planned(`
    type Wire struct { a bool; b int64; c bool } //padtrim:fixed
    type Holder struct { a bool; w Wire; c bool }
    `)
    == ["Wire 24 pinned at line 2, not 16", "Holder 32 reordered w a c"]
}

test "a struct whose order is pinned still shrinks with what it stores" {
  expect planned(`
    type In struct { a bool; b int64; c bool }
    type A struct { a bool; in In; c bool }
    var _ A = struct { a bool; in In; c bool }{}
    `)
    == ["In 16 reordered b a c", "A 32 pinned at line 4, not 24"]
}
