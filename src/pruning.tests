import ./counts
import ./samples { module_of, module_with, survey_of }

// Returns the names of the structs that are still reordered.
fn kept(sources: [golang.Source], rows: Str, minimum: Int, is_heap: Bool = false) -> Text {
  survey = survey_of(sources)
  census = counts.census_of("type,count\n{rows}", survey, is_heap)
  var names = List<Text>()
  for at, outcome in plan.plan(survey, dropped_changes(survey, census, Minimum {
    bytes: minimum,
  })) {
    if outcome.decision is :reordered(_) { names.push(survey.structs[at].names[0].name) }
  }

  names.sorted().join(" ")
}

const loose = "struct \{ a bool; b int64; c bool }"

test "a change stays if it's worth just the minimum, and 0 drops nothing" {
  (minimum, names) = each((0, "A B"), (1, "A"), (80, "A"), (81, ""))
  expect kept(module_with("type (A {loose}; B {loose})"), "game.A,10", minimum) == names
}

test "of two changes that would each do, the one that's declared last is dropped" {
  // Either change takes Shot from 56 bytes to 48, and both together reach no smaller class.
  shot = "package game; type Shot struct \{ a A; b B; id int64 }"
  (first, second, name) = each(
    (("x.go", "type A {loose}; type B {loose}"), ("y.go", ""), "A"),
    (("x.go", "type B {loose}; type A {loose}"), ("y.go", ""), "B"),
    (("x.go", "\n\ntype B {loose}"), ("y.go", "type A {loose}"), "B"),
    (("X.go", "type B {loose}"), ("b.go", "type A {loose}"), "B"),
  )

  sources = module_of([
    ("a.go", shot),
    (first.0, "package game; {first.1}"),
    (second.0, "package game; {second.1}"),
  ])

  expect kept(sources, "game.Shot,100", 1, is_heap: true) == name
}

test "a drop can take the worth from a change that had enough" {
  // Mob goes from 80 bytes to 64 only with both changes, so A is worth 16 + 8 until Mob is dropped.
  sources = module_with("type (A {loose}; Mob struct \{ a bool; x A; p [5]int64; c bool })")
  expect kept(sources, "game.Mob,1\ngame.A,1", 16, is_heap: true) == "A Mob"
  expect kept(sources, "game.Mob,1\ngame.A,1", 17, is_heap: true) == ""
}

test "a minimum is a whole number, of any size" {
  expect Minimum.read("0080") == Minimum { bytes: 80 }
  expect Minimum.read("9223372036854775808") == Minimum { bytes: Int.max_value() }
  expect Minimum.read(each("", "-1", "1.5", "1e3", "8K", "1,000", " 1")) is none
}
