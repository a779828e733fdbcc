// Rewrites a module in memory, and has Go's type checker confirm the result.
import glue
import ./fields
import ./golang { Checker, Source, Survey }
import ./literals
import ./plan { Outcome }
import ./splice
import ./verify { BrokenPromise }

// The new files, in two stages. Only `prepare` makes one, so it has passed the checks.
//
// Naming a literal's fields is harmless by itself, and once every literal has its names, so is
// moving any struct's fields. So if all of `repaired` is saved before any of `reordered`, the
// module means the same wherever the saving stops.
pub type Rewrite { pub readonly repaired: List<Source>, pub readonly reordered: List<Source> }

pub fn prepare(
  edit checker: Checker,
  sources: [Source],
  survey: Survey,
  outcomes: [Outcome],
) -> Rewrite {
  claim if succeeds { result.is_confirmed(sources, survey, outcomes) }

  repaired = splice.edited_files(sources, literals.repairs(survey, outcomes))
  halfway = with_replaced(sources, repaired)

  // Formatting has moved the structs within these files, so their places are looked up again.
  halfway_survey = resurvey(edit checker, halfway, repaired, survey)
  reordered = splice.edited_files(halfway, fields.moves(halfway, halfway_survey, outcomes))
  final_survey =
    resurvey(edit checker, with_replaced(halfway, reordered), reordered, halfway_survey)

  verify.check_structs(survey, outcomes, final_survey)
  verify.check_literals(survey, halfway_survey)
  verify.check_literals(survey, final_survey)
  Rewrite { repaired, reordered }
}

// For each stage that changes a file, Go has surveyed exactly the module that it would leave on
// disk, and that survey is as promised. No file is new, so none was left out of those surveys.
pub spec fn Rewrite.is_confirmed(
  self,
  sources: [Source],
  before: Survey,
  outcomes: [Outcome],
) -> Bool {
  halfway = overlaid(sources, @repaired)
  are_repairs_right = any Checker.survey(_, files) returned after {
    files == halfway and verify.have_same_values(before.literals, after.literals)
  }

  are_moves_right = any Checker.survey(_, files) returned after {
    files == overlaid(halfway, @reordered) and verify.keeps_promises(before, outcomes, after)
  }

  if @repaired.is_empty() and @reordered.is_empty() {
    verify.keeps_promises(before, outcomes, before)
  } else {
    (@repaired.is_empty() or are_repairs_right)
      and are_moves_right
      and splice.are_among(@repaired, sources)
      and splice.are_among(@reordered, sources)
  }
}

// The module's files once each of `saved` has been written, in turn.
spec fn overlaid(sources: [Source], saved: [Source]) -> [Source] {
  sources.map(source => saved.last_where(file => file.path == source.path) else source)
}

fn resurvey(edit checker: Checker, sources: [Source], changed: [Source], last: Survey) -> Survey {
  if changed.is_empty() { return last }
  checker.survey(sources) catch glue.LibraryError(e) {
    fail BrokenPromise { message: "the module would no longer compile: {e.message}" }
  }
}

pub fn with_replaced(sources: [Source], replacements: [Source]) -> List<Source> {
  claim result == overlaid(sources, replacements)

  var by_path = Map<Text, Size>()
  for at, replacement in replacements {
    invariant every done in 0..at {
      by_path.get(replacements[done].path) is some(last) and done <= last
    }

    invariant every path, last in by_path { last < at and replacements[last].path == path }

    by_path[replacement.path] = at
  }

  sources.map(source => if by_path.get(source.path) is some(at) {
    replacements[at]
  } else {
    source
  })
}
