import ./plan
import ./samples { module_with, survey_of }
import ./splice

const structs = `
  type T struct { a bool; b int; c bool }
  type Snug struct { t *T; n int }
  type Outer struct { on bool; T; off bool }
  type Second T
  type Alias = T
  type Ts []T
  `

// Returns what becomes of an expression, or none if its file isn't edited.
fn repaired(expression: Str) -> Text? {
  sources = module_with("{structs}\nfunc f[P T]() \{\n_ = {expression}\n}")
  survey = survey_of(sources)
  [file] = splice.edited_files(sources, repairs(survey, plan.plan(survey))) else return none
  text = file.contents.utf8_lossy()
  copy (try text.cut_text("_ = ").1).trim_suffix("\n}\n")
}

test "values get their fields' names, however the type is spelled" {
  (before, after) = each(
    (`T{true, 1 + 2, false}`, `T{a: true, b: 1 + 2, c: false}`),
    (`&Second{true, (1), false}`, `&Second{a: true, b: (1), c: false}`),
    (`Alias{true /* one */, 1, false}`, `Alias{a: true /* one */, b: 1, c: false}`),
    (`P{true, 1, false}`, `P{a: true, b: 1, c: false}`),
    (`Ts{{true, 1, false}}`, `Ts{{a: true, b: 1, c: false}}`),
    (`[]*T{3: {true, 1, false}}`, `[]*T{3: {a: true, b: 1, c: false}}`),
    (`map[T]int{{true, 1, false}: 2}`, `map[T]int{{a: true, b: 1, c: false}: 2}`),
    (`Snug{&T{true, 1, false}, 2}`, `Snug{&T{a: true, b: 1, c: false}, 2}`),
    (
      `Outer{true, T{true, 1, false}, true}`,
      `Outer{on: true, T: T{a: true, b: 1, c: false}, off: true}`,
    ),
  )

  expect repaired(before) == after
}

test "other literals aren't touched" {
  expect repaired(each(`T{}`, `T{c: true, a: false}`, `Snug{nil, 1}`, `[]int{1, 2}`)) is none
}
