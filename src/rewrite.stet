// Rewrites a module in memory, and has Go's type checker confirm the result.
import glue
import ./fields
import ./golang { Checker, Source, Survey }
import ./literals
import ./plan { Outcome }
import ./splice
import ./verify { BrokenPromise }

// The new files, in two stages. Only `prepare` makes one, so it has passed the checks.
//
// Naming a literal's fields is harmless by itself, and once every literal has its names, so is
// moving any struct's fields. So if all of `repaired` is saved before any of `reordered`, the
// module means the same wherever the saving stops.
pub type Rewrite { pub readonly repaired: List<Source>, pub readonly reordered: List<Source> }

pub fn prepare(
  edit checker: Checker,
  sources: [Source],
  survey: Survey,
  outcomes: [Outcome],
) -> Rewrite {
  claim if succeeds {
    verify.check_structs returned _ and verify.check_literals returned _
  }

  repaired = splice.edited_files(sources, literals.repairs(survey, outcomes))
  halfway = with_replaced(sources, repaired)

  // Formatting has moved the structs within these files, so their places are looked up again.
  halfway_survey = resurvey(edit checker, halfway, repaired, survey)
  reordered = splice.edited_files(halfway, fields.moves(halfway, halfway_survey, outcomes))
  final_survey =
    resurvey(edit checker, with_replaced(halfway, reordered), reordered, halfway_survey)

  verify.check_structs(survey, outcomes, final_survey)
  verify.check_literals(survey, final_survey)
  Rewrite { repaired, reordered }
}

fn resurvey(edit checker: Checker, sources: [Source], changed: [Source], last: Survey) -> Survey {
  if changed.is_empty() { return last }
  checker.survey(sources) catch glue.LibraryError(e) {
    fail BrokenPromise { message: "the module would no longer compile: {e.message}" }
  }
}

pub fn with_replaced(sources: [Source], replacements: [Source]) -> List<Source> {
  var by_path = Map<Text, Size>()
  for at, replacement in replacements { by_path[replacement.path] = at }
  sources.map(source => if by_path.get(source.path) is some(at) {
    replacements[at]
  } else {
    source
  })
}
