import ./samples { module_of, survey_of }

// The structs are a/world.Player, a/world.Item, b/world.Item and b/world.Empty, in that order.
fn census(rows: Str) -> Census {
  survey = survey_of(module_of([
    (
      "a/world/w.go",
      `package world; type Player struct{ n int }; type Bot Player; type Item struct{ n int }`,
    ),
    ("b/world/w.go", `package world; type Item struct{ n int }; type Empty struct{}`),
  ]))

  census_of("type,count\n{rows}", survey)
}

test "a type goes by its import path or its package's name, and its rows add up" {
  expect census("world.Player,5\ngame/b/world.Item, 7\n world.Bot ,2\nworld.Player,1\n")
    == Census { live: [8, 0, 7, 0], unknown_names: [] }
}

test "names that aren't the module's structs are set aside" {
  expect census("string,9\nhttp.Request,2\nstring,1\n")
    == Census { live: [0, 0, 0, 0], unknown_names: ["string", "http.Request"] }
}

test "a name that fits two structs is refused" {
  expect census("world.Item,1") fails BadTable {
    message: "world.Item could be game/a/world.Item or game/b/world.Item",
  }
}

test "a count has to be a whole number of objects that could exist" {
  expect census(
    each(
      "world.Player,-1",
      "world.Player,1.5",
      "world.Player,",
      "world.Player,9223372036854775807",
      "world.Player,1000000000000000000\nworld.Bot,1000000000000000000",
      "world.Empty,9223372036854775807\nworld.Empty,1",
    )
  ) fails BadTable { .. }
}

test "the table needs its header" {
  expect census_of(each("", "world.Player,1\n"), Survey {
    structs: [],
    literals: [],
  }) fails BadTable { .. }
}
