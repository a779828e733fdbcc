// Chooses the changes to drop for --min-saving. A change's worth is how many more bytes the table's
// objects would take if the plan were made again without it.
import ./counts { Census }
import ./golang { Survey }
import ./plan

pub data Minimum { bytes: Int }

pub Minimum is Shown {
  fn text(self) -> Text { "{@bytes}" }
}

pub Minimum is FromText {
  misfit = "must be a whole number of bytes"

  fn read(text: Str) -> Minimum? {
    if text.is_empty() or not text.bytes.all(byte => byte.is_digit()) { return none }

    // No change is worth as much as the largest Int, so any larger number means the same.
    Minimum { bytes: text.parse_digits(10) else Int.max_value() }
  }
}

// While any change is worth less than the minimum, drops the one that's worth least, or on a tie
// the one that's declared last.
pub fn dropped_changes(survey: Survey, census: Census, minimum: Minimum) -> Set<Size> {
  var dropped = Set<Size>()
  if minimum.bytes == 0 { return dropped }
  loop {
    changes = worths(survey, census, dropped)
    least = changes.map(((_, worth)) => worth).min() else return dropped
    if least >= minimum.bytes { return dropped }
    tied = changes.filter_map(((at, worth)) => if worth == least { at } else { none })
    last = tied.max_by(at => {
      declaration = survey.structs[at].declaration else panic("a change is to a declared struct")
      (copy declaration.place.path, declaration.body_start)
    })

    _ = dropped.add(last else panic("one change has the least worth"))
  }
}

// Returns each change of the plan that leaves out `dropped`, with its worth.
fn worths(survey: Survey, census: Census, dropped: Set<Size>) -> List<(Size, Int)> {
  var changes = List<(Size, Int)>()
  for at, outcome in plan.plan(survey, dropped) {
    if outcome.decision is not :reordered(_) { continue }
    without = bytes_without(survey, census, Set.of([Size(at)]).union(dropped))
    changes.push((at, without - bytes_without(survey, census, dropped)))
  }

  changes
}

fn bytes_without(survey: Survey, census: Census, dropped: Set<Size>) -> Int {
  var total = 0
  for at, outcome in plan.plan(survey, dropped) { total += census.bytes(at, outcome.size) }
  total
}
