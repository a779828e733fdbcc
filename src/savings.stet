// Works out how many bytes each reordering saves, over all the live objects.
import ./counts { Census }
import ./golang { Survey }
import ./layout
import ./live_table { Count }
import ./plan { Outcome, size_given, slots_of }
import ./verify

// The reordering of one struct. `live` includes the copies that other live objects store.
pub data Change { index: Size, live: Int, saved: Int }

pub data Savings { ranked: List<Change>, bytes_before: Int, bytes_after: Int }

// The changes are made one at a time from the inside out, and each is credited with the bytes that
// disappear at its turn, in whichever structs. So the credits add up to the total.
pub fn savings_of(survey: Survey, outcomes: [Outcome], census: Census) -> Savings {
  require census.live.size == survey.structs.size
  proved require verify.is_sized_by_rule(survey) and plan.are_resized_by_rule(survey, outcomes)
  claim result.adds_up(survey, outcomes, census)
  claim result.ranks(outcomes)

  holders = holders_of(survey)
  copies = with_stored_copies(survey, census.live)
  var sizes = survey.structs.map(each => each.size), changes = List<Change>()
  bytes_before = live_bytes(sizes, census)
  for index, outcome in outcomes {
    invariant sizes.size == outcomes.size
    invariant every change in changes { change.index < index }
    invariant every done in 0..index {
      changes.count(change => change.index == done)
        == if outcomes[done].decision is :reordered(_) { 1 } else { 0 }
    }

    invariant changes.sum(change => change.saved) == bytes_before - bytes_of(sizes, census)
    invariant every done in 0..index { sizes[done] == outcomes[done].size }
    invariant follow_contents(survey, sizes, index)

    proof plan.size_follows_contents(
      survey.structs[index],
      sizes,
      outcomes.map(each => each.size)[..index],
    )
    if outcome.decision is not :reordered(_) { continue }
    saved = shrink(survey, holders, census, edit sizes, index, outcome.size)
    changes.push(Change { index, live: copies[index], saved })
  }

  Savings {
    ranked: changes.sorted_by(change => (-change.saved, -change.live)),
    bytes_before,
    bytes_after: live_bytes(outcomes.map(outcome => outcome.size), census),
  }
}

// Gives one struct its new size, and returns the bytes that this saves in it and in its holders.
fn shrink(
  survey: Survey,
  holders: [List<Size>],
  census: Census,
  edit sizes: List<Size>,
  index: Size,
  new_size: Size,
) -> Int {
  proved require index < sizes.size
    and sizes.size == census.live.size
    and sizes.size == holders.size
  proved require are_holders(survey, holders) and follow_contents(survey, sizes, index + 1)
  claim sizes.size == (old sizes).size
    and sizes[index] == new_size
    and sizes[..index] == (old sizes)[..index]
  claim follow_contents(survey, sizes, index + 1)
  claim result == bytes_of(old sizes, census) - bytes_of(sizes, census)

  // These come later in the survey, so they haven't been reordered yet.
  outers = all_holders(index, holders)
  proof only_holders_change(survey, holders, sizes, index, new_size)
  var saved = resize(edit sizes, census, index, new_size)
  for turn, outer in outers {
    invariant sizes.size == (old sizes).size
      and sizes[index] == new_size
      and sizes[..index] == (old sizes)[..index]
    invariant saved == bytes_of(old sizes, census) - bytes_of(sizes, census)
    invariant every later in index + 1..sizes.size {
      sizes[later] == size_given(survey.structs[later], sizes)
        or turn < outers.size and later >= outers[turn] and outers.has(later)
    }

    size = Size(layout.size_of(slots_of(survey.structs[outer], sizes)))
    proof only_holders_change(survey, holders, sizes, outer, size)
    prove every later in holders[outer] { later > outer and outers.has(later) }
    prove every later in outers {
      later <= outer or turn + 1 < outers.size and later >= outers[turn + 1]
    }

    saved += resize(edit sizes, census, outer, size)
  }

  saved
}

fn resize(edit sizes: List<Size>, census: Census, index: Size, new_size: Size) -> Int {
  require index < sizes.size and index < census.live.size
  claim sizes == (old sizes).with_item_at(index, new_size)
  claim result == bytes_of(old sizes, census) - bytes_of(sizes, census)

  census.bytes(index, replace(edit sizes[index], new_size)) - census.bytes(index, new_size)
}

// The structs from `start` on are as they're declared, around contents of these sizes.
spec fn follow_contents(survey: Survey, sizes: [Size], start: Int) -> Bool {
  sizes.size == survey.structs.size and every at, each in survey.structs {
    if at >= start { sizes[at] == size_given(each, sizes) }
  }
}

// The totals are the bytes of the live objects at their old and new sizes, and the credits add up
// to the difference.
pub spec fn Savings.adds_up(self, survey: Survey, outcomes: [Outcome], census: Census) -> Bool {
  @bytes_before == bytes_of(survey.structs.map(each => each.size), census)
    and @bytes_after == bytes_of(outcomes.map(outcome => outcome.size), census)
    and @ranked.sum(change => change.saved) == @bytes_before - @bytes_after
}

// Each reordering is listed once, and nothing else is. The largest saving is first, and a tie goes
// to the struct with more live objects.
pub spec fn Savings.ranks(self, outcomes: [Outcome]) -> Bool {
  is_each_listed = every at, outcome in outcomes {
    @ranked.count(change => change.index == at)
      == if outcome.decision is :reordered(_) { 1 } else { 0 }
  }

  is_in_order = every at in 1..@ranked.size {
    (above, below) = (@ranked[at - 1], @ranked[at])
    above.saved > below.saved or above.saved == below.saved and above.live >= below.live
  }

  is_each_listed and is_in_order and every change in @ranked { change.index < outcomes.size }
}

spec fn bytes_of(sizes: [Size], census: Census) -> Int {
  last = sizes.last() else return 0
  bytes_of(sizes[..sizes.size - 1], census) + census.bytes_by_rule(sizes.size - 1, last)
}

fn live_bytes(sizes: [Size], census: Census) -> Int {
  claim result == bytes_of(sizes, census)

  var total = 0
  for at, size in sizes { total += census.bytes(at, size) }
  total
}

pub fn with_stored_copies(survey: Survey, live: [Count]) -> List<Count> {
  var copies = copy live
  for at, each in reverse survey.structs {
    for field in each.fields {
      if field.nested is some(nested) { copies[nested.index] += copies[at] * nested.copies }
    }
  }

  copies
}

// Returns, for each struct, those that have it in a field.
fn holders_of(survey: Survey) -> List<List<Size>> {
  claim are_holders(survey, result)

  var holders = List.filled(survey.structs.size, List<Size>())
  for at, each in survey.structs {
    for field in each.fields {
      if field.nested is some(nested) { holders[nested.index].push(at) }
    }
  }

  holders
}

spec fn are_holders(survey: Survey, holders: [List<Size>]) -> Bool {
  holders.size == survey.structs.size
    and point_outward(holders)
    and every outer, each in survey.structs {
      every field in each.fields {
        if field.nested is some(nested) { holders[nested.index].has(outer) }
      }
    }
}

spec fn point_outward(holders: [List<Size>]) -> Bool {
  every inner, outers in holders {
    every outer in outers { inner < outer < holders.size }
  }
}

// Returns the structs that store this one at any depth, innermost first.
fn all_holders(index: Size, holders: [List<Size>]) -> List<Size> {
  proved require index < holders.size and point_outward(holders)
  claim result.is_sorted() and every outer in result { index < outer < holders.size }
  claim every outer in holders[index] { result.has(outer) }
  claim every inner in result {
    every outer in holders[inner] { result.has(outer) }
  }

  var found = Set<Size>(), pending: List<Size> = [index]
  while pending.pop() is some(inner) {
    invariant every each in found { index < each < holders.size }
    invariant every each in pending { index <= each < holders.size }
    invariant every each, outers in holders {
      if (each == index or found.has(each)) and not pending.has(each) {
        every outer in outers { found.has(outer) }
      }
    }

    for at, outer in holders[inner] {
      invariant every each in holders[inner][..at] { found.has(each) }
      invariant every each, outers in holders {
        if (each == index or found.has(each)) and each != inner and not pending.has(each) {
          every other in outers { found.has(other) }
        }
      }

      if found.add(outer) { pending.push(outer) }
    }
  }

  found.keys().sorted()
}

proof fn only_holders_change(
  survey: Survey,
  holders: [List<Size>],
  sizes: [Size],
  index: Size,
  size: Size,
) {
  require are_holders(survey, holders) and sizes.size == holders.size and index < sizes.size
  claim every at, each in survey.structs {
    holders[index].has(at)
      or size_given(each, sizes.with_item_at(index, size)) == size_given(each, sizes)
  }
}
