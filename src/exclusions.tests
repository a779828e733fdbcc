import ./reasons { Reason }
import ./samples { fate_of, module_of, survey_of }

const paths: List<Text> = [
  "third.go",
  "third/a.go",
  "third/deep/er/b.go",
  "third_party/c.go",
  "x/third/d.go",
  "..x/e.go",
  ".third/f.go",
]

fn covered_by(folders: [Text]) -> List<Text> {
  exclusions = Exclusions.new(folders, module_of(paths.map(path => (path[..], ""))))
  paths.filter(path => exclusions.covers(path))
}

test "a folder covers all that's below it, by whole names from the root" {
  folder = each("third", "./third", "third/", "./third/", ".//third/.")
  expect covered_by([folder]) == ["third/a.go", "third/deep/er/b.go"]
}

test "a folder needs no source file of its own, and its name may begin with dots" {
  expect covered_by(["third/deep", "..x", ".third"])
    == ["third/deep/er/b.go", "..x/e.go", ".third/f.go"]
}

test "folders may repeat and overlap" {
  expect covered_by(["third/deep", "third", "third/"]) == covered_by(["third"])
}

test "a dot covers the whole module, and no folder covers nothing" {
  expect covered_by([each(".", "./")]) == paths
  expect covered_by([]).is_empty()
}

test "a bad folder is refused as it was written, even beside a good one" {
  (folder, problem) = each(
    ("", "it's empty"),
    (each("/", "/third"), "it has to be a path from the module's root"),
    (each("..", "../third", "x/../third", "third/../"), "it can't have a .. part"),
    (
      each("thir", "Third", "deep", "./gone/", "third.go", "third/a.go/", "go.mod", " "),
      "it isn't a folder with any of the module's source files",
    ),
  )

  _ = covered_by([".", folder]) catch e {
    expect e == BadFolder { folder, problem }
    return
  }

  expect false
}

const loose = "struct \{ A bool; B int64; C bool }"

// Takes the code of the packages "own" and "far".
fn excluding_far(own: Str, far: Str) -> Survey {
  sources = module_of([("own/a.go", "package own; {own}"), ("far/b.go", "package far; {far}")])
  Exclusions.new(["far"], sources).pinned(survey_of(sources))
}

test "an excluded struct keeps its order, even if it's local or has another name elsewhere" {
  (own, far, name) = each(
    ("", "type T {loose}", "T"),
    ("", "func f() \{ type T {loose} }", "f.T"),
    ("", "type T {loose}; var _ = T\{true, 1, true}", "T"),
    (`import "game/far"; type U far.T; var _ = U{true, 1, true}`, "type T {loose}", "U"),
  )

  expect fate_of(name, excluding_far(own, far))
    == :kept(:excluded, "far/b.go:1", size: 24, could_be: 16)
}

test "an excluded struct shrinks with what it stores from other folders" {
  far = `import "game/own"; type Out struct { A bool; In own.T; C bool }`
  expect fate_of("T", excluding_far("type T {loose}", far)) == :moved(size: 16)
  expect fate_of("Out", excluding_far("type T {loose}", far))
    == :kept(:excluded, "far/b.go:1", size: 32, could_be: 24)
}

test "a holder is judged by the size that an excluded struct really has" {
  own = `import "game/far"; type Out struct { in far.In; p *int; n int32 }`
  expect fate_of("Out", excluding_far(own, `type In struct { a bool; b int32; c bool }`))
    == :moved(size: 24)
}

test "a struct keeps its order if an excluded file builds it by position, but its contents needn't" {
  use = each(
    `var _ = own.Out{true, own.T{}, true}`,
    `var _ = []*own.Out{{true, own.T{}, true}}`,
    `type U own.Out; var _ = U{true, own.T{}, true}`,
    `func f[P own.Out]() P { return P{true, own.T{}, true} }`,
    `type U struct { a [len([1]own.Out{{true, own.T{}, true}})]int }`,
  )

  own = "type T {loose}; type Out struct \{ A bool; In T; C bool }"
  far = "import \"game/own\"\n{use}"
  expect fate_of("Out", excluding_far(own, far))
    == :kept(:built_in_excluded, "far/b.go:2", size: 32, could_be: 24)
  expect fate_of("T", excluding_far(own, far)) == :moved(size: 16)
}

test "a use in an excluded file that needs no edit doesn't keep a struct's order" {
  use = each(`var _ = own.T{A: true, B: 1}`, `var _ = own.T{}`, `type U own.T`)
  own = "type T {loose}; var _ = T\{true, 1, true}"
  expect fate_of("T", excluding_far(own, "import \"game/own\"; {use}")) == :moved(size: 16)
}

test "any other reason is shown before an excluded folder, even a holder's or a precaution" {
  lost = `func f(c chan any) { c <- #{}; binary.Append(nil, nil, <-c) }`
  (code, reason) = each(
    ("type W far.T //padtrim:fixed", Reason.marked),
    ("type W struct \{ t far.T } //padtrim:fixed", Reason.marked),
    ("var _ far.T = {loose}\{}", Reason.twinned),
    (lost.replace("#", each("far.T", "[1]struct\{ t far.T }")), Reason.possibly_encoded),
  )

  own = `import ("encoding/binary"; "game/far"); var _ binary.ByteOrder; ` + code
  expect fate_of("T", excluding_far(own, "type T {loose}; var _ = T\{true, 1, true}"))
    == :kept(reason, "own/a.go:1", size: 24, could_be: 16)
}
