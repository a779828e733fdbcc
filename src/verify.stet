// Compares what the type checker says of the rewritten module with what was promised.
import ./exclusions { Exclusions }
import ./golang { Field, Source, Struct, StructLiteral, Survey }
import ./layout
import ./plan { Outcome }

pub data BrokenPromise { message: Text }

// All that's promised of the rewritten module, in terms of what the type checker says of it.
pub spec fn keeps_promises(before: Survey, outcomes: [Outcome], after: Survey) -> Bool {
  have_same_values(before.literals, after.literals) and are_as_promised(before, outcomes, after)
}

// The savings are worked out by the layout rule, starting from Go's sizes, so the two have to
// agree.
pub fn check_old_sizes(survey: Survey) {
  claim succeeds == is_sized_by_rule(survey)

  sizes = survey.structs.map(each => each.size)
  for each in survey.structs {
    expected = layout.size_of(plan.slots_of(each, sizes))
    if each.size != expected {
      fail BrokenPromise { message: "{name_of(each)} has {each.size} bytes, and not {expected}" }
    }
  }
}

pub spec fn is_sized_by_rule(survey: Survey) -> Bool {
  sizes = survey.structs.map(each => each.size)
  every each in survey.structs { each.size == plan.size_given(each, sizes) }
}

pub fn check_untouched(excluded: Exclusions, edited: [Source]) {
  claim succeeds == are_outside(excluded, edited)

  for file in edited {
    if excluded.covers(file.path) {
      fail BrokenPromise { message: "{file.path} would change, though it's in an excluded folder" }
    }
  }
}

pub spec fn are_outside(excluded: Exclusions, files: [Source]) -> Bool {
  every file in files { not excluded.covers(file.path) }
}

pub fn check_literals(before: Survey, after: Survey) {
  claim succeeds == have_same_values(before.literals, after.literals)

  if after.literals.size != before.literals.size {
    fail BrokenPromise { message: "the number of struct literals would change" }
  }

  for at, literal in before.literals {
    now = after.literals[at]
    if now.index != literal.index or now.within != literal.within or now.values != literal.values {
      fail BrokenPromise {
        message: "the literal at {literal.place.text()} would change its values",
      }
    }
  }
}

pub spec fn have_same_values(before: [StructLiteral], after: [StructLiteral]) -> Bool {
  after.size == before.size and every at, literal in before {
    after[at].index == literal.index
      and after[at].within == literal.within
      and after[at].values == literal.values
  }
}

pub fn check_structs(before: Survey, outcomes: [Outcome], after: Survey) {
  require outcomes.size == before.structs.size
  claim succeeds == are_as_promised(before, outcomes, after)

  if after.structs.size != before.structs.size {
    fail BrokenPromise { message: "the number of structs would change" }
  }

  for at, was in before.structs {
    if fault_in(was, outcomes[at], after.structs[at]) is some(fault) {
      fail BrokenPromise { message: "{name_of(was)} {fault}" }
    }
  }
}

spec fn are_as_promised(before: Survey, outcomes: [Outcome], after: Survey) -> Bool {
  outcomes.size == before.structs.size
    and after.structs.size == before.structs.size
    and every at, was in before.structs {
      is_as_planned(was, outcomes[at], after.structs[at]) and is_harmless(was, after.structs[at])
    }
}

spec fn is_as_planned(was: Struct, outcome: Outcome, now: Struct) -> Bool {
  now.size == outcome.size
    and if outcome.decision is :reordered(order) {
      now.fields.size == order.size and every at, old_at in order {
        old_at < was.fields.size and now.fields[at].name == was.fields[old_at].name
      }
    } else {
      keeps_names(was, now)
    }
}

// This doesn't look at the plan, so it holds even if the plan is wrong.
spec fn is_harmless(was: Struct, now: Struct) -> Bool {
  (keeps_names(was, now) or now.size < was.size and was.pins.is_empty())
    and if was.pins.any(pin => pin.reason.fixes_contents) {
      now.size == was.size
        and now.fields.map(field => field.size) == was.fields.map(field => field.size)
    }
}

spec fn keeps_names(was: Struct, now: Struct) -> Bool {
  now.fields.size == was.fields.size
    and every at, field in was.fields { now.fields[at].name == field.name }
}

fn fault_in(was: Struct, outcome: Outcome, now: Struct) -> Text? {
  claim (result is none) == (is_as_planned(was, outcome, now) and is_harmless(was, now))

  if now.size != outcome.size { return "would have {now.size} bytes, and not {outcome.size}" }

  old_names = names_of(was.fields)
  new_names = names_of(now.fields)
  planned_names = if outcome.decision is :reordered(order) {
    order.map(at => copy old_names[at])
  } else {
    copy old_names
  }

  if new_names != planned_names { return "wouldn't have its fields in the planned order" }
  if new_names != old_names and now.size >= was.size { return "would change without shrinking" }

  is_resized = now.size != was.size or sizes_of(now.fields) != sizes_of(was.fields)
  if new_names != old_names and not was.pins.is_empty()
      or is_resized and was.pins.any(pin => pin.reason.fixes_contents) {
    return "would change, though its layout has to stay"
  }

  none
}

fn name_of(subject: Struct) -> Text { subject.names.first()?.full() else "an unnamed struct" }

fn names_of(fields: [Field]) -> List<Text> { fields.map(field => copy field.name) }

fn sizes_of(fields: [Field]) -> List<Size> { fields.map(field => field.size) }
