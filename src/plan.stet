// Decides what happens to each struct, working outward so that each sees the new sizes of the
// structs that it stores.
import ./golang { Field, Struct, Survey }
import ./layout { Slot }
import ./order { has_each_field_once, keeps_groups, tighter_order }
import ./reasons { Pin, pin_for_contents, pin_to_show, surer_of }

pub type Decision =
  | already_tight
  | pinned(pin: Pin, size_if_reordered: Size)
  | dropped(size_if_reordered: Size)
  | reordered(List<Size>)

// What happens to one struct. Its slots are its fields as they're declared, with their new sizes.
pub type Outcome {
  pub readonly slots: List<Slot>,
  pub readonly decision: Decision,
  pub readonly size: Size,
}
  claim if @decision is :reordered(new_order) {
    has_each_field_once(new_order, @slots.size) and keeps_groups(@slots, new_order)
  }

  // The size is that of the order that will be written, and not of some other.
  claim if @decision is :reordered(new_order) {
    @size == layout.size_by_rule(new_order.map(at => @slots[at]))
  }

// Returns an outcome for each of the survey's structs. Those in `dropped` keep their order.
pub fn plan(survey: Survey, dropped: Set<Size> = Set()) -> List<Outcome> {
  claim result.size == survey.structs.size
  claim every at, outcome in result { are_slots_of(survey.structs[at], outcome.slots) }
  claim every at, outcome in result {
    if outcome.decision is :reordered(_) {
      survey.structs[at].pins.is_empty() and fixing_pins(survey)[at] is none and not dropped.has(at)
    }
  }

  claim every outcome in result {
    if outcome.decision is :reordered(_) { outcome.size < layout.size_of(outcome.slots) }
  }

  claim are_resized_by_rule(survey, result)

  // A plan that left everything alone would meet the claims above.
  claim every at, outcome in result {
    is_free = survey.structs[at].pins.is_empty() and fixing_pins(survey)[at] is none
    if is_free
        and survey.structs[at].declaration is not none
        and tighter_order(outcome.slots) is not none {
      if dropped.has(at) {
        outcome.decision is :dropped(_)
      } else {
        outcome.decision is :reordered(_)
      }
    }
  }

  fixed = fixing_pins(survey)
  var outcomes = List<Outcome>(), sizes = List<Size>()
  for at, each in survey.structs {
    pin = pin_to_show(each.pins, fixed[at])
    outcome = decide(each, slots_of(each, sizes), pin, dropped.has(at))
    sizes.push(outcome.size)
    outcomes.push(outcome)
  }

  outcomes
}

// Says of each struct whether the plan reorders it if that makes it smaller, and it isn't dropped.
pub fn free_structs(survey: Survey) -> List<Bool> {
  fixed = fixing_pins(survey)
  List.filled_by(fixed.size, at => {
    survey.structs[at].declaration is not none
      and pin_to_show(survey.structs[at].pins, fixed[at]) is none
  })
}

fn decide(subject: Struct, take slots: List<Slot>, pin: Pin?, is_dropped: Bool) -> Outcome {
  claim result.slots == old slots
  claim if result.decision is :reordered(_) {
    pin is none and not is_dropped and result.size < layout.size_of(result.slots)
  } else {
    result.size == layout.size_of(result.slots)
  }

  size = layout.size_of(slots)
  found = if subject.declaration is none { none } else { tighter_order(slots) }
  new_order = found else return Outcome { slots, decision: :already_tight, size }
  new_size = layout.size_in_order(slots, new_order)
  if pin is some(reason) {
    return Outcome { slots, decision: :pinned(reason, new_size), size }
  }

  if is_dropped { return Outcome { slots, decision: :dropped(new_size), size } }
  Outcome { slots, decision: :reordered(new_order), size: new_size }
}

// Returns, for each struct whose bytes have to stay where they are, the pin that says so. That may
// be the pin of a struct that stores it.
fn fixing_pins(survey: Survey) -> List<Pin?> {
  claim result.size == survey.structs.size
  claim every at, each in survey.structs {
    if each.pins.any(pin => pin.reason.fixes_contents) { result[at] is not none }
  }

  claim every at, each in survey.structs {
    if result[at] is not none { are_contents_fixed(each.fields, result) }
  }

  // No other struct is fixed.
  claim every at, each in survey.structs {
    if result[at] is not none {
      each.pins.any(pin => pin.reason.fixes_contents) or has_fixed_holder(survey, result, at)
    }
  }

  var fixed = survey.structs.map(each => pin_for_contents(each.pins))
  for at, each in reverse survey.structs {
    invariant every done in at..fixed.size {
      if fixed[done] is not none { are_contents_fixed(survey.structs[done].fields, fixed) }
    }

    if copy fixed[at] is some(pin) { fix_contents(each.fields, pin, edit fixed) }
  }

  fixed
}

fn fix_contents(fields: [Field], pin: Pin, edit fixed: List<Pin?>) {
  claim fixed.size == (old fixed).size and are_contents_fixed(fields, fixed)
  claim every at in 0..fixed.size {
    fixed[at] == (old fixed)[at] or fixed[at] is not none and is_stored_in(fields, at)
  }

  for field in fields {
    nested = field.nested else continue
    fixed[nested.index] = surer_of(fixed[nested.index], pin)
  }
}

spec fn has_fixed_holder(survey: Survey, fixed: [Pin?], index: Int) -> Bool {
  any at, holder in survey.structs {
    at < fixed.size and fixed[at] is not none and is_stored_in(holder.fields, index)
  }
}

spec fn is_stored_in(fields: [Field], index: Int) -> Bool {
  any field in fields { field.nested is some(nested) and nested.index == index }
}

spec fn are_contents_fixed(fields: [Field], fixed: [Pin?]) -> Bool {
  every field in fields {
    if field.nested is some(nested) {
      nested.index < fixed.size and fixed[nested.index] is not none
    }
  }
}

// Returns a struct's slots, given the sizes of the structs that come before it in the survey.
pub fn slots_of(subject: Struct, sizes: [Size]) -> List<Slot> {
  claim are_slots_of(subject, result)
  claim result == slots_by_rule(subject, sizes)

  subject.fields.map(field => {
    size = if field.nested is some(nested) {
      sizes[nested.index] * nested.copies
    } else {
      field.size
    }

    Slot { size, alignment: field.alignment, group: field.group }
  })
}

spec fn are_slots_of(subject: Struct, slots: [Slot]) -> Bool {
  slots.size == subject.fields.size
    and every at, field in subject.fields { slots[at].group == field.group }
}

spec fn slots_by_rule(subject: Struct, sizes: [Size]) -> [Slot] {
  subject.fields.map(field => {
    Slot { size: field_size(field, sizes), alignment: field.alignment, group: field.group }
  })
}

// It's 0 where the code would panic.
spec fn field_size(field: Field, sizes: [Size]) -> Size {
  nested = field.nested else return field.size
  Size.of((sizes.get(nested.index) else 0) * nested.copies) else 0
}

// A struct's size with its fields as they're declared, if the survey's structs have these sizes.
pub spec fn size_given(subject: Struct, sizes: [Size]) -> Int {
  layout.size_by_rule(slots_by_rule(subject, sizes))
}

pub proof fn size_follows_contents(subject: Struct, sizes: [Size], others: [Size]) {
  claim if subject.fields.all(
    field => field.nested is not some(nested) or sizes.get(nested.index) == others.get(nested.index)
  ) {
    size_given(subject, sizes) == size_given(subject, others)
  }
}

// Each struct is judged by the new sizes of those before it, and one that isn't reordered changes
// only as they do.
pub spec fn are_resized_by_rule(survey: Survey, outcomes: [Outcome]) -> Bool {
  sizes = outcomes.map(outcome => outcome.size)
  outcomes.size == survey.structs.size and every at, outcome in outcomes {
    as_declared = size_given(survey.structs[at], sizes[..at])
    if outcome.decision is :reordered(_) {
      outcome.size < as_declared
    } else {
      outcome.size == as_declared
    }
  }
}
