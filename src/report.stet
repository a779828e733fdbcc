// Words the savings report.
import unicode
import ./counts { Census }
import ./golang { Declaration, Struct, Survey }
import ./literals
import ./plan { Outcome }
import ./rewrite { Rewrite }
import ./savings { Change, Savings }

pub fn report(survey: Survey, outcomes: [Outcome], savings: Savings, census: Census) -> Text {
  sections = [
    ranking(survey, outcomes, savings.ranked),
    new_orders(survey, outcomes, savings.ranked),
    smaller_holders(survey, outcomes),
    left_alone(survey, outcomes),
    section(
      ["In the table, but not a struct of this module"],
      census.unknown_names.map(name => [name]),
      [],
    ),
    total(savings, if census.heap is none { "live" } else { "heap" }),
  ]

  sections.filter(text => not text.is_empty()).join("\n")
}

// A table with no rows is left out.
fn section(take headings: List<Text>, take rows: List<List<Text>>, sides: [unicode.Align]) -> Text {
  if rows.is_empty() { return "" }
  rows.insert(0, headings)
  unicode.format_table(rows, sides)
}

fn declaration_of(subject: Struct) -> Declaration {
  subject.declaration else panic("only a declared struct gets a new order")
}

fn ranking(survey: Survey, outcomes: [Outcome], changes: [Change]) -> Text {
  var rows = List<List<Text>>()
  for at, change in changes {
    subject = survey.structs[change.index]
    declaration = declaration_of(subject)
    rows.push([
      "{at + 1}",
      declaration.name.short(),
      change.live.with_commas(),
      subject.size.with_commas(),
      outcomes[change.index].size.with_commas(),
      change.saved.with_commas(),
      declaration.place.text(),
    ])
  }

  section(["Rank", "Struct", "Live", "Size", "New size", "Bytes saved", "Declared at"], rows, [
    :right,
    :left,
    :right,
    :right,
    :right,
    :right,
  ])
}

fn new_orders(survey: Survey, outcomes: [Outcome], changes: [Change]) -> Text {
  rows: List<List<Text>> = changes.map(change => {
    subject = survey.structs[change.index]
    :reordered(order) = outcomes[change.index].decision else panic("a change is a reordering")
    [declaration_of(subject).name.short(), order.map(at => subject.fields[at].name).join(", ")]
  })

  section(["Reordered", "New order"], rows, [])
}

fn smaller_holders(survey: Survey, outcomes: [Outcome]) -> Text {
  var rows = List<List<Text>>()
  for at, subject in survey.structs {
    outcome = outcomes[at]
    if outcome.size == subject.size or outcome.decision is :reordered(_) { continue }
    name = subject.declaration?.name else subject.names.first() else continue
    rows.push([name.short(), subject.size.with_commas(), outcome.size.with_commas()])
  }

  section(["Shrinks with its contents", "Size", "New size"], rows, [:left, :right, :right])
}

fn left_alone(survey: Survey, outcomes: [Outcome]) -> Text {
  var rows = List<List<Text>>()
  for at, subject in survey.structs {
    (possible_size, why) = match outcomes[at].decision {
      :pinned(pin, size) => {
        whose = if subject.pins.has(pin) { "" } else { "stored in a struct that's " }
        (size, "{whose}{pin.reason.description} ({pin.place.text()})")
      }
      :dropped(size) => (size, "under the minimum saving ({declaration_of(subject).place.text()})")
      :already_tight | :reordered(_) => continue
    }

    rows.push([
      declaration_of(subject).name.short(),
      outcomes[at].size.with_commas(),
      possible_size.with_commas(),
      why,
    ])
  }

  section(["Left alone", "Size", "Could be", "Why"], rows, [:left, :right, :right])
}

fn total(savings: Savings, kind: Str) -> Text {
  if savings.ranked.is_empty() { return "There's nothing to reorder.\n" }
  structs = savings.ranked.size.with_noun("struct", "structs")
  saved = (savings.bytes_before - savings.bytes_after).with_commas()
  "Reordering {structs} saves {saved} of {savings.bytes_before.with_commas()} {kind} bytes.\n"
}

pub fn file_summary(survey: Survey, outcomes: [Outcome], changes: Rewrite, is_saved: Bool) -> Text {
  if changes.reordered.is_empty() { return "" }
  paths = Set.of((changes.repaired + changes.reordered).map(file => copy file.path))
  files = paths.size.with_noun("file", "files")
  repaired = survey.literals.count(literal => literals.needs_repair(literal, outcomes))
  repairs = repaired.with_noun("literal", "literals")
  if is_saved {
    "Rewrote {files}, and repaired {repairs}.\n"
  } else {
    "Nothing was saved. With --write, this rewrites {files} and repairs {repairs}.\n"
  }
}
