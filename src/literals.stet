// Repairs the literals that depend on position, by naming their fields. The values stay where they
// are, so they're still evaluated in the same order, and the literal is right for any field order.
import ./golang { Survey }
import ./plan { Outcome }
import ./splice { Edit }

pub fn needs_repair(literal: golang.StructLiteral, outcomes: [Outcome]) -> Bool {
  not literal.unkeyed_starts.is_empty() and outcomes[literal.index].decision is :reordered(_)
}

pub fn repairs(survey: Survey, outcomes: [Outcome]) -> List<Edit> {
  var edits = List<Edit>()
  for literal in survey.literals {
    if not needs_repair(literal, outcomes) { continue }
    for at, start in literal.unkeyed_starts {
      key = "{literal.values[at].field}: "
      edits.push(Edit { path: literal.place.path, start, end: start, text: key.into_bytes() })
    }
  }

  edits
}
