import random
import ./counts
import ./plan
import ./samples { module_of, module_with, random_code, random_table, survey_of }

// Returns the names of the structs that are still reordered.
fn kept(sources: [golang.Source], rows: Str, minimum: Int, is_heap: Bool = false) -> Text {
  survey = survey_of(sources)
  census = counts.census_of("type,count\n{rows}", survey, is_heap)
  var names = List<Text>()
  for at, outcome in plan.plan(survey, dropped_changes(survey, census, Minimum {
    bytes: minimum,
  })) {
    if outcome.decision is :reordered(_) { names.push(survey.structs[at].names[0].name) }
  }

  names.sorted().join(" ")
}

const loose = "struct \{ a bool; b int64; c bool }"

test "a change stays if it's worth just the minimum, and 0 drops nothing" {
  (minimum, names) = each((0, "A B"), (1, "A"), (80, "A"), (81, ""))
  expect kept(module_with("type (A {loose}; B {loose})"), "game.A,10", minimum) == names
}

test "of two changes that would each do, the one that's declared last is dropped" {
  // Either change takes Shot from 56 bytes to 48, and both together reach no smaller class.
  shot = "package game; type Shot struct \{ a A; b B; id int64 }"
  (first, second, name) = each(
    (("x.go", "type A {loose}; type B {loose}"), ("y.go", ""), "A"),
    (("x.go", "type B {loose}; type A {loose}"), ("y.go", ""), "B"),
    (("x.go", "\n\ntype B {loose}"), ("y.go", "type A {loose}"), "B"),
    (("X.go", "type B {loose}"), ("b.go", "type A {loose}"), "B"),
  )

  sources = module_of([
    ("a.go", shot),
    (first.0, "package game; {first.1}"),
    (second.0, "package game; {second.1}"),
  ])

  expect kept(sources, "game.Shot,100", 1, is_heap: true) == name
}

test "a drop can take the worth from a change that had enough" {
  // Mob goes from 80 bytes to 64 only with both changes, so A is worth 16 + 8 until Mob is dropped.
  sources = module_with("type (A {loose}; Mob struct \{ a bool; x A; p [5]int64; c bool })")
  expect kept(sources, "game.Mob,1\ngame.A,1", 16, is_heap: true) == "A Mob"
  expect kept(sources, "game.Mob,1\ngame.A,1", 17, is_heap: true) == ""
}

test "a minimum is a whole number, of any size" {
  expect Minimum.read("0080") == Minimum { bytes: 80 }
  expect Minimum.read("9223372036854775808") == Minimum { bytes: Int.max_value() }
  expect Minimum.read(each("", "-1", "1.5", "1e3", "8K", "1,000", " 1")) is none
}

// The rule as it's worded, which makes the whole plan again for each worth.
fn dropped_by_rule(survey: Survey, census: Census, minimum: Minimum) -> Set<Size> {
  var dropped = Set<Size>()
  if minimum.bytes == 0 { return dropped }
  loop {
    changes = worths(survey, census, dropped)
    least = changes.map(((_, worth)) => worth).min() else return dropped
    if least >= minimum.bytes { return dropped }
    tied = changes.filter_map(((at, worth)) => if worth == least { at } else { none })
    last = tied.max_by(at => {
      declaration = survey.structs[at].declaration else panic("a change is to a declared struct")
      (copy declaration.place.path, declaration.body_start)
    })

    _ = dropped.add(last else panic("one change has the least worth"))
  }
}

// Returns each change of the plan that leaves out `dropped`, with its worth.
fn worths(survey: Survey, census: Census, dropped: Set<Size>) -> List<(Size, Int)> {
  var changes = List<(Size, Int)>()
  for at, outcome in plan.plan(survey, dropped) {
    if outcome.decision is not :reordered(_) { continue }
    without = bytes_without(survey, census, Set.of([Size(at)]).union(dropped))
    changes.push((at, without - bytes_without(survey, census, dropped)))
  }

  changes
}

fn bytes_without(survey: Survey, census: Census, dropped: Set<Size>) -> Int {
  var total = 0
  for at, outcome in plan.plan(survey, dropped) { total += census.bytes(at, outcome.size) }
  total
}

// Tries minimums at and around each change's first worth, and one that drops everything.
fn expect_as_by_rule(edit rng: random.Rng, survey: Survey) {
  census = counts.census_of(random_table(edit rng, survey), survey, is_heap: rng.below(3) > 0)
  edges = worths(survey, census, Set()).flat_map(((_, worth)) => [worth, worth + 1])
  for bytes in Set.of(edges + [Int.max_value()]) {
    dropped = dropped_changes(survey, census, Minimum { bytes })
    expect dropped == dropped_by_rule(survey, census, Minimum { bytes })
    expect worths(survey, census, dropped).all(((_, worth)) => worth >= bytes)
  }
}

test "the changes that are dropped are the rule's, and each that's left pays" {
  var rng = random.new(6)
  for _ in 0..150 {
    survey = survey_of(module_with(random_code(edit rng)), ["amd64", "386"][rng.below(2)])
    expect_as_by_rule(edit rng, survey)
  }
}

// Makes small structs that mostly store one another, and declares them in any order.
fn tangled_code(edit rng: random.Rng) -> Text {
  plain = ["bool", "bool", "bool", "int16", "int16", "int32", "int32", "*int", "struct\{}"]
  var declarations = List<Text>()
  for number in 0..10 {
    var body = ""
    group = if rng.below(3) == 0 { "//padtrim:together g" } else { "" }
    for field in 0..3 + rng.below(3) {
      kind = if rng.below(3) == 0 and number > 0 {
        "{["", "", "[3]"][rng.below(3)]}S{rng.below(number)}"
      } else {
        copy plain[rng.below(plain.size)]
      }

      body.add("f{field} {kind} {if field is 0 | 2 | 3 { group } else { "" }}\n")
    }

    declarations.push("type S{number} struct \{\n{body}}")
    if rng.below(10) == 0 {
      declarations.push(
        "var _ S{number} = struct \{\n{body.replace("//padtrim:together g", "")}}\{}"
      )
    }
  }

  rng.shuffle(edit declarations)
  declarations.join("\n")
}

test "the drops are the rule's even where each changes the worth of many others" {
  set_time_limit(120s)
  var rng = random.new(7)
  for _ in 0..300 {
    expect_as_by_rule(edit rng, survey_of(module_with(tangled_code(edit rng))))
  }
}

test "a change is dropped if it makes the search miss a holder's smallest order" {
  var rng = random.new(136), fields = ""
  for at in 0..90 {
    kind = "int{8 << rng.below(4)}"
    fields.add("f{at} [{1 + rng.below(3)}]{kind} //padtrim:together g{at / 3}\n")
  }

  // In saves 2 bytes of its own, but the best that's then found for Out is 8 bytes larger.
  sources =
    module_with("type In struct \{ a bool; b int16; c bool }; type Out struct \{\n{fields}in In }")
  rows = "game.In,100\ngame.Out,{each(25, 50)}"
  expect kept(sources, rows, 0) == "In Out"
  expect kept(sources, rows, 1) == "Out"
}
