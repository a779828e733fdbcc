// Helpers for tests that work on small Go modules.
import grants
import random
import ./golang { Checker, Source, Struct, Survey, Target }
import ./plan
import ./reasons { Reason }

// The folders in testdata/ stand in for Go's library and module cache. The scripts use the real
// ones.
pub fn checker(arch: Str = "amd64", os: Str = "linux", tags: [Text] = []) -> Checker {
  Checker.open(
    Target { os, arch, tags },
    grants.readable("testdata/goroot"),
    grants.readable("testdata/modcache"),
  )
}

// Makes the module "game" from its files' paths and text.
pub fn module_of(files: [(Str, Str)]) -> List<Source> {
  var sources = files.map(((path, text)) => Source { path, contents: text.bytes })
  if not files.any(((path, _)) => path == "go.mod") {
    sources.push(Source { path: "go.mod", contents: "module game\n".bytes })
  }

  sources
}

// Makes a module of one file, game.go, which has `code` from its second line on.
pub fn module_with(code: Str) -> List<Source> { module_of([("game.go", "package game\n{code}\n")]) }

// Makes a module that has the structs A, B and C as well as `code`. Only C stores another.
pub fn module_using(imported: Str, code: Str) -> List<Source> {
  structs = `type (A struct{ n int64 }; B struct{ n int64 }; C struct{ A; b *B; row [2]int64 })`
  module_with("import \"{imported}\"\n{structs}\n{code}")
}

// A and B have the same fields, and SameAsA is the same struct as A.
pub const twins = `type (A struct{ x, y int }; B struct{ x, y int }; SameAsA A)`

pub fn survey_of(sources: [Source], arch: Str = "amd64", tags: [Text] = []) -> Survey {
  var opened = checker(arch, tags: tags)
  opened.survey(sources)
}

// Returns the type checker's complaint, or "" if it has none.
pub fn error_of(sources: [Source]) -> Text {
  _ = survey_of(sources) catch e { return e.message }
  ""
}

pub fn index_of(survey: Survey, name: Str) -> Size {
  survey.structs.find_where(each => each.names.any(known => known.name == name))
    else panic("the sample has no such struct")
}

pub fn struct_named(survey: Survey, name: Str) -> Struct { survey.structs[index_of(survey, name)] }

// Returns the names of the structs that have a pin of their own for this reason.
pub fn pinned(reason: Reason, sources: [Source], arch: Str = "amd64") -> Text {
  structs = survey_of(sources, arch).structs
  structs
    .filter(each => each.pins.any(pin => pin.reason == reason))
    .filter_map(each => each.declaration?.name.name)
    .sorted()
    .join(" ")
}

// What the plan does with a struct. The reason to keep it may come from a struct that stores it.
pub type Fate =
  | moved(size: Size)
  | tight(size: Size)
  | kept(reason: Reason, place: Text, size: Size, could_be: Size)

pub fn fate_of(name: Str, survey: Survey) -> Fate {
  outcome = plan.plan(survey)[index_of(survey, name)]
  match outcome.decision {
    :reordered(_) => :moved(outcome.size)
    :already_tight => :tight(outcome.size)
    :pinned(pin, could_be) => :kept(pin.reason, pin.place.text(), outcome.size, could_be)
    :dropped(_) => panic("this plan drops nothing")
  }
}

// Returns a word for each struct's fate, which for one that's kept is the name of the reason.
pub fn fates(names: [Str], sources: [Source], tags: [Text] = []) -> Text {
  survey = survey_of(sources, tags: tags)
  names
    .map(name => match fate_of(name, survey) {
      :moved(_) => "moved"
      :tight(_) => "tight"
      :kept(reason, _, _, _) => reason.name
    })
    .join(" ")
}

const plain_types: List<Text> = [
  "bool",
  "int16",
  "int32",
  "int64",
  "string",
  "*int",
  "complex64",
  "[3]byte",
  "struct\{}",
  "[0]int64",
]

// Makes structs that store earlier ones, with marks here and there and a positional literal of
// each.
pub fn random_code(edit rng: random.Rng) -> Text {
  var code = "type Box[T any] struct \{ full bool; v T }\n"
  for number in 0..8 {
    var values = List<Text>(), body = ""
    if rng.below(8) == 0 { code.add("//padtrim:fixed\n") }
    for field in 0..rng.below(8) {
      kind = random_type(edit rng, number)
      mark = if rng.below(3) == 0 { "//padtrim:together g{rng.below(2)}" } else { "" }
      body.add("f{field} {kind} {mark}\n")
      values.push("value[{kind}]({field})")
    }

    for mark in ["//padtrim:together g0", "//padtrim:together g1"] {
      if body.count(mark) == 1 { body = body.replace(mark, "") }  // A group needs two lines.
    }

    code.add("type S{number} struct \{\n{body}}\nvar _ = S{number}\{{values.join(", ")}}\n")
  }

  code + "func value[T any](int) (v T) \{ return }"
}

fn random_type(edit rng: random.Rng, earlier: Int) -> Text {
  if earlier == 0 or rng.below(4) > 0 { return plain_types[rng.below(plain_types.size)] }
  inner = "S{rng.below(earlier)}"
  match rng.below(4) {
    0 => "[{rng.below(3)}]{inner}"
    1 => "Box[{inner}]"
    else => inner
  }
}

// Makes a table with up to two rows for each named struct. Small counts make for ties.
pub fn random_table(edit rng: random.Rng, survey: Survey) -> Text {
  var text = "type,count,batch\n"
  for subject in survey.structs {
    name = subject.names.first() else continue
    for _ in 0..rng.below(3) {
      batch = if rng.below(3) == 0 { "{1 + rng.below(1 << rng.below(11))}" } else { "" }
      text.add("{name.full()},{rng.below(1 << rng.below(8))},{batch}\n")
    }
  }

  text
}
