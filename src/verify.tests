import ./plan
import ./samples { module_with, survey_of }

const loose = `type T struct { a bool; b int; c bool }`
const tight = `type T struct { b int; a bool; c bool }`

// Returns the complaint about a module that was rewritten from `before` to `after`, or "".
fn complaint(before: Str, after: Str, planned_for: Str? = none) -> Text {
  was = survey_of(module_with(before))
  now = survey_of(module_with(after))
  outcomes = plan.plan(survey_of(module_with(planned_for else before)))
  check_structs(was, outcomes, now) catch e { return e.message }
  check_literals(was, now) catch e { return e.message }
  ""
}

test "a right rewrite passes, even if go/format respells a value" {
  expect complaint(
    "{loose}; var _ = T\{true, 0XF, false}",
    "{tight}; var _ = T\{a: true, b: 0xF, c: false}",
  ) == ""
}

test "a wrong size or order is caught" {
  expect complaint(loose, loose) == "game.T would have 24 bytes, and not 16"
  expect complaint(
    loose,
    each(`type T struct { b int; c, a bool }`, `type T struct { b int; a bool }`),
  ) == "game.T wouldn't have its fields in the planned order"
  expect complaint(loose, "") == "the number of structs would change"
}

test "a change to a fixed struct is caught, even if it was planned" {
  expect complaint("{loose} //padtrim:fixed", tight, loose)
    == "game.T would change, though its layout has to stay"

  wire = "\ntype Wire struct \{ t T }"
  expect complaint("{loose}{wire} //padtrim:fixed", "{tight}{wire}", "{loose}{wire}")
    == "game.Wire would change, though its layout has to stay"
}

test "a literal that still compiles, but swaps its values, is caught" {
  before = `type T struct { a int8; b int; c int8 }; var _ = T{1, 2, 3}`
  after = `type T struct { b int; a int8; c int8 }`
  expect complaint(before, "{after}; var _ = {each("T\{1, 2, 3}", "T\{a: 1, b: 3, c: 2}")}")
    == "the literal at game.go:2 would change its values"
  expect complaint(before, after) == "the number of struct literals would change"
}

test "a size from Go that the layout rule doesn't give is caught" {
  var survey = survey_of(module_with(loose))
  expect check_old_sizes(survey) succeeds

  survey.structs[0].size = 32
  expect check_old_sizes(survey) fails BrokenPromise { message: "game.T has 32 bytes, and not 24" }
}

test "a value is told from another by its names, its operators and the literals inside it" {
  (was, now) = each(
    ("x", "y"),
    ("x + y", "x - y"),
    ("-x", "^x"),
    (`"1"`, "1"),
    ("P\{1, 2}", "P\{2, 1}"),
    ("[]int\{0: 1}", "[]int\{1: 1}"),
  )

  code = `type T struct { v any }; type P = struct { m, n int }; var x, y int; var _ = T{VALUE}`
  expect complaint(code.replace("VALUE", was), code.replace("VALUE", now))
    == "the literal at game.go:2 would change its values"
}

test "a literal in a field's type may move with that field, but not to another" {
  point = `type P struct{ x, y int }; type T struct`
  before = `{ a [len([1]P{{1, 2}})]byte; b [len([1]P{{3, 4}})]int; c bool }`
  moved = `{ b [len([1]P{{3, 4}})]int; a [len([1]P{{1, 2}})]byte; c bool }`
  left_behind = `{ b [len([1]P{{1, 2}})]int; a [len([1]P{{3, 4}})]byte; c bool }`
  passed_on = `{ b [1]int; a [len([1]P{{1, 2}})]byte; c [len([1]P{{3, 4}})]bool }`
  expect complaint(point + before, point + moved) == ""
  expect complaint(
    point + before,
    point + each(left_behind, passed_on, moved.replace("3, 4", "4, 3")),
  ) == "the literal at game.go:2 would change its values"
}

test "an edit to an excluded file is caught" {
  sources = samples.module_of([("far/a.go", ""), ("farther/b.go", "")])
  excluded = Exclusions.new(["far"], sources)
  check_untouched(excluded, sources[1..])
  expect check_untouched(excluded, sources.reversed()) fails BrokenPromise {
    message: "far/a.go would change, though it's in an excluded folder",
  }
}
