// Helpers for tests that work on small Go modules.
import grants
import ./golang { Checker, Source, Struct, Survey, Target }

// The folders in testdata/ stand in for Go's library and module cache. The scripts use the real
// ones.
pub fn checker(arch: Str = "amd64") -> Checker {
  Checker.open(
    Target { os: "linux", arch, tags: [] },
    grants.readable("testdata/goroot"),
    grants.readable("testdata/modcache"),
  )
}

// Makes the module "game" from its files' paths and text.
pub fn module_of(files: [(Str, Str)]) -> List<Source> {
  var sources = files.map(((path, text)) => Source { path, contents: text.bytes })
  if not files.any(((path, _)) => path == "go.mod") {
    sources.push(Source { path: "go.mod", contents: "module game\n".bytes })
  }

  sources
}

// Makes a module of one file, game.go, which has `code` from its second line on.
pub fn module_with(code: Str) -> List<Source> { module_of([("game.go", "package game\n{code}\n")]) }

pub fn survey_of(sources: [Source], arch: Str = "amd64") -> Survey {
  var opened = checker(arch)
  opened.survey(sources)
}

// Returns the type checker's complaint, or "" if it has none.
pub fn error_of(sources: [Source]) -> Text {
  _ = survey_of(sources) catch e { return e.message }
  ""
}

pub fn index_of(survey: Survey, name: Str) -> Size {
  survey.structs.find_where(each => each.names.any(known => known.name == name))
    else panic("the sample has no such struct")
}

pub fn struct_named(survey: Survey, name: Str) -> Struct { survey.structs[index_of(survey, name)] }
