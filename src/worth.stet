// Keeps track of each change's worth while others are dropped. That's how many more bytes the
// table's objects would take if the plan were made again without it.
//
// Leaving out a change affects only its struct and those that store it, so its worth is the sum of
// those effects. A drop makes the effects on the dropped struct and its holders stale. No effect
// saves bytes (but see `is_erratic`), so those that aren't stale give a lower bound, and the rest
// are worked out only when they're asked for.
import ./counts { Census }
import ./golang { Survey }
import ./layout { Alignment, max_alignment }
import ./order
import ./plan
import ./ruler { Ruler }
import ./savings
import ./search

// A field that stores a struct: whose it is, its position, and how many copies it holds.
data Holder { index: Size, field: Size, copies: Size }

// What's kept of each struct, in the plan as it stands.
data Node {
  is_free: Bool,  // It's reordered if that makes it smaller.
  always_packs: Bool,
  ruler: Ruler,
  copies: Int,                 // Its live objects, with those that are stored in others.
  widest_step: Alignment = 1,  // Among the structs that store it, at any depth.
  holders: List<Holder> = [],
  watchers: List<Size> = [],  // The changes whose effects on it aren't stale.
}

// A field that grows by a multiple of this adds just that much to the struct, in any order.
fn Node.step(self) -> Alignment {
  if @always_packs { @ruler.alignment } else { max_alignment }
}

// What leaving out a change would do to one struct.
data Effect {
  even_growth: Int = 0,  // The total for the fields that grow by a multiple of its step.
  uneven_growths: Map<Size, Int> = Map(),  // The others, by position.
  growth: Int = 0,
  cost: Int? = 0,  // It's none while the effect is stale.
}

// The plan without one struct's change. A struct that has no effect here keeps its size.
type Trial {
  effects: Map<Size, Effect> = Map(),
  stale: Heap<Size> = Heap(),
  known_cost: Int = 0,

  // The search gave up on a holder, so a larger field might lead it to a smaller order.
  is_erratic: Bool = false,
}

fn Trial.growth_of(self, index: Size) -> Int { @effects.get(index)?.growth else 0 }

fn Trial.make_stale(edit self, index: Size) {
  cost = @effects.get_or_insert(index, Effect {}).cost.take() else return
  @known_cost -= cost
  @stale.push(index, (a, b) => a < b)
}

pub type Worths {
  survey: read Survey,
  census: read Census,
  sizes: List<Size>,
  nodes: List<Node>,
  trials: List<Trial>,
}

// Starts from the plan that drops nothing.
pub fn Worths.new(survey: Survey, census: Census) -> Worths {
  var worths = Worths { survey, census, sizes: [], nodes: [], trials: [] }
  free = plan.free_structs(survey)
  copies = savings.with_stored_copies(survey, census.live)
  for index, outcome in plan.plan(survey) {
    worths.sizes.push(outcome.size)
    worths.nodes.push(Node {
      is_free: free[index],
      always_packs: search.always_packs(outcome.slots),
      ruler: Ruler.new(outcome.slots),
      copies: copies[index],
    })

    worths.trials.push(Trial {})
    worths.trials[index].make_stale(index)
    for at, field in survey.structs[index].fields {
      nested = field.nested else continue
      worths.nodes[nested.index].holders.push(Holder { index, field: at, copies: nested.copies })
    }

    _ = worths.mark_erratic_contents(index)
  }

  for index in reverse 0..worths.nodes.size {
    steps = worths.nodes[index].holders.map(holder => {
      max(worths.nodes[holder.index].step(), worths.nodes[holder.index].widest_step)
    })

    worths.nodes[index].widest_step = steps.max() else 1
  }

  worths
}

// Returns a lower bound on the worth, or none if it's known that the struct isn't reordered.
pub fn Worths.least(self, change: Size) -> Int? {
  trial = @trials[change]
  if not @nodes[change].is_free { return none }
  if @is_known(change) {
    return if trial.growth_of(change) > 0 { trial.known_cost } else { none }
  }

  if trial.is_erratic { Int.min_value() } else { max(trial.known_cost, @sure_cost(change)) }
}

// In live bytes, no padding can absorb a growth of whole steps, whatever else is dropped. Without
// this, each drop would have every other change in the same holder worked out again.
fn Worths.sure_cost(self, change: Size) -> Int {
  own = @trials[change].effects.get(change) else panic("a trial begins with its own struct")
  if @census.heap is not none or own.cost is none { return 0 }
  node = @nodes[change]
  (own.growth - own.growth % node.widest_step) * node.copies
}

// Returns true if `least` is exact.
pub fn Worths.is_known(self, change: Size) -> Bool { @trials[change].stale.is_empty() }

// Works out the innermost of a change's stale effects.
pub fn Worths.refine(edit self, change: Size) {
  index = @trials[change].stale.pop((a, b) => a < b) else panic("its worth isn't known yet")
  size = @size_without(change, index)
  cost = @census.bytes(index, size) - @census.bytes(index, @sizes[index])
  growth = size - @sizes[index]
  @nodes[index].watchers.push(change)

  edit trial = @trials[change]
  trial.known_cost += cost
  edit effect = trial.effects.get_or_insert(index, Effect {})
  effect.cost = cost
  old_growth = replace(edit effect.growth, growth)
  if growth == old_growth { return }

  for holder in @nodes[index].holders {
    trial.make_stale(holder.index)
    edit outer = trial.effects.get_or_insert(holder.index, Effect {})
    was_even = outer.uneven_growths.swap_remove(holder.field) is none
    if was_even { outer.even_growth -= old_growth * holder.copies }
    field_growth = growth * holder.copies
    if field_growth % @nodes[holder.index].step() == 0 {
      outer.even_growth += field_growth
    } else {
      outer.uneven_growths[holder.field] = field_growth
    }
  }
}

// A struct may have thousands of fields that change, so this seldom looks at them all.
fn Worths.size_without(self, change: Size, index: Size) -> Size {
  node = @nodes[index]
  effect = @trials[change].effects.get(index) else panic("a stale effect is one of the trial's")
  uneven = effect.uneven_growths
  size = if index == change or not node.is_free {
    node.ruler.size_with(uneven)
  } else if uneven.is_empty() {
    @sizes[index]
  } else if node.always_packs {
    (node.ruler.field_bytes + uneven.values().sum()).round_up(node.ruler.alignment)
  } else {
    order.tightest_size(node.ruler.slots_with(uneven))
  }

  Size(size + effect.even_growth)
}

// Makes the change's trial the plan, and returns the other changes whose bounds may have moved.
pub fn Worths.drop(edit self, change: Size) -> List<Size> {
  require @is_known(change)

  effects = replace(edit @trials[change].effects, Map())
  @nodes[change].is_free = false
  for index, effect in effects {
    if effect.growth == 0 { continue }
    @sizes[index] += effect.growth
    for holder in copy @nodes[index].holders {
      @nodes[holder.index].ruler.grow(holder.field, effect.growth * holder.copies)
    }
  }

  var moved = List<Size>()
  for index, effect in effects {
    if not effect.uneven_growths.is_empty() { moved.append(@mark_erratic_contents(index)) }
  }

  var seen = Set<Size>(), pending: List<Size> = [change]
  while pending.pop() is some(index) {
    for watcher in replace(edit @nodes[index].watchers, []) {
      if not @nodes[watcher].is_free { continue }
      @trials[watcher].make_stale(index)
      moved.push(watcher)
    }

    for holder in @nodes[index].holders {
      if seen.add(holder.index) { pending.push(holder.index) }
    }
  }

  moved
}

// If the search gives up on this struct, marks all that it stores, and returns those that are new.
fn Worths.mark_erratic_contents(edit self, index: Size) -> List<Size> {
  is_searched = @nodes[index].is_free and not @nodes[index].always_packs
  if not is_searched or not search.gives_up(@nodes[index].ruler.slots) { return [] }

  var marked = List<Size>(), pending: List<Size> = [index]
  while pending.pop() is some(outer) {
    for field in @survey.structs[outer].fields {
      nested = field.nested else continue
      if replace(edit @trials[nested.index].is_erratic, true) { continue }
      marked.push(nested.index)
      pending.push(nested.index)
    }
  }

  marked
}
