// Works out how many bytes each reordering saves, over all the live objects.
import ./counts { Count }
import ./golang { Survey }
import ./layout
import ./plan { Outcome, slots_of }

// The reordering of one struct. `live` includes the copies that other live objects store.
pub data Change { index: Size, live: Int, saved: Int }

pub data Savings { ranked: List<Change>, bytes_before: Int, bytes_after: Int }

// The changes are made one at a time from the inside out, and each is credited with the bytes that
// disappear at its turn, in whichever structs. So the credits add up to the total.
pub fn savings_of(survey: Survey, outcomes: [Outcome], live: [Count]) -> Savings {
  holders = holders_of(survey)
  copies = with_stored_copies(survey, live)
  var sizes = survey.structs.map(each => each.size), changes = List<Change>()
  bytes_before = live_bytes(sizes, live)
  for index, outcome in outcomes {
    if outcome.decision is not :reordered(_) { continue }
    var saved = live[index] * (sizes[index] - outcome.size)
    sizes[index] = outcome.size

    // These come later in the survey, so they haven't been reordered yet.
    for outer in all_holders(index, holders) {
      size = layout.size_of(slots_of(survey.structs[outer], sizes))
      saved += live[outer] * (sizes[outer] - size)
      sizes[outer] = size
    }

    changes.push(Change { index, live: copies[index], saved })
  }

  Savings {
    ranked: changes.sorted_by(change => (-change.saved, -change.live)),
    bytes_before,
    bytes_after: live_bytes(outcomes.map(outcome => outcome.size), live),
  }
}

fn live_bytes(sizes: [Size], live: [Count]) -> Int {
  var total = 0
  for at, size in sizes { total += size * live[at] }
  total
}

fn with_stored_copies(survey: Survey, live: [Count]) -> List<Count> {
  var copies = copy live
  for at, each in reverse survey.structs {
    for field in each.fields {
      if field.nested is some(nested) { copies[nested.index] += copies[at] * nested.copies }
    }
  }

  copies
}

// Returns, for each struct, those that have it in a field.
fn holders_of(survey: Survey) -> List<List<Size>> {
  var holders = List.filled(survey.structs.size, List<Size>())
  for at, each in survey.structs {
    for field in each.fields {
      if field.nested is some(nested) { holders[nested.index].push(at) }
    }
  }

  holders
}

// Returns the structs that store this one at any depth, innermost first.
fn all_holders(index: Size, holders: [List<Size>]) -> List<Size> {
  var found = Set<Size>(), pending: List<Size> = [index]
  while pending.pop() is some(inner) {
    for outer in holders[inner] {
      if found.add(outer) { pending.push(outer) }
    }
  }

  found.keys().sorted()
}
