// Keeps track of each change's worth while others are dropped. That's how many more bytes the
// table's objects would take if the plan were made again without it.
//
// Leaving out a change affects only its struct and those that store it, so its worth is the sum of
// those effects. A drop makes the effects on the dropped struct and its holders stale. No effect
// saves bytes (but see `is_erratic`), so those that aren't stale give a lower bound, and the rest
// are worked out only when they're asked for.
import ./counts { Census }
import ./golang { Survey }
import ./layout { Alignment, Slot, max_alignment }
import ./order
import ./plan
import ./search

// A struct that has another in a field, and how many copies that field holds.
data Holder { index: Size, copies: Size }

// What's kept of each struct, in the plan as it stands.
data Node {
  is_free: Bool,  // It's reordered if that makes it smaller.
  always_packs: Bool,
  alignment: Alignment,
  field_bytes: Int,
  holders: List<Holder> = [],
  watchers: List<Size> = [],  // The changes whose effects on it aren't stale.
}

// Fields that grow by multiples of this don't change the struct's padding.
fn Node.step(self) -> Alignment {
  if @always_packs { @alignment } else { max_alignment }
}

// What leaving out a change would do to one struct.
data Effect {
  field_growth: Int = 0,
  uneven_fields: Int = 0,  // How many grow by other than a multiple of its step.
  growth: Int = 0,
  cost: Int? = 0,  // It's none while the effect is stale.
}

// The plan without one struct's change. A struct that has no effect here keeps its size.
type Trial {
  effects: Map<Size, Effect> = Map(),
  stale: Heap<Size> = Heap(),
  known_cost: Int = 0,

  // The search gave up on a holder, so a larger field might lead it to a smaller order.
  is_erratic: Bool = false,
}

fn Trial.growth_of(self, index: Size) -> Int { @effects.get(index)?.growth else 0 }

fn Trial.make_stale(edit self, index: Size) {
  cost = @effects.get_or_insert(index, Effect {}).cost.take() else return
  @known_cost -= cost
  @stale.push(index, (a, b) => a < b)
}

pub type Worths {
  survey: read Survey,
  census: read Census,
  sizes: List<Size>,
  nodes: List<Node>,
  trials: List<Trial>,
}

// Starts from the plan that drops nothing.
pub fn Worths.new(survey: Survey, census: Census) -> Worths {
  var worths = Worths { survey, census, sizes: [], nodes: [], trials: [] }
  free = plan.free_structs(survey)
  for index, outcome in plan.plan(survey) {
    worths.sizes.push(outcome.size)
    worths.nodes.push(Node {
      is_free: free[index],
      always_packs: search.always_packs(outcome.slots),
      alignment: layout.alignment_of(outcome.slots),
      field_bytes: outcome.slots.sum(slot => slot.size),
    })

    worths.trials.push(Trial {})
    worths.trials[index].make_stale(index)
    for field in survey.structs[index].fields {
      nested = field.nested else continue
      worths.nodes[nested.index].holders.push(Holder { index, copies: nested.copies })
    }

    _ = worths.mark_erratic_contents(index)
  }

  worths
}

// Returns a lower bound on the worth, or none if it's known that the struct isn't reordered.
pub fn Worths.least(self, change: Size) -> Int? {
  trial = @trials[change]
  if not @nodes[change].is_free { return none }
  if @is_known(change) {
    return if trial.growth_of(change) > 0 { trial.known_cost } else { none }
  }

  if trial.is_erratic { Int.min_value() } else { trial.known_cost }
}

// Returns true if `least` is exact.
pub fn Worths.is_known(self, change: Size) -> Bool { @trials[change].stale.is_empty() }

// Works out the innermost of a change's stale effects.
pub fn Worths.refine(edit self, change: Size) {
  index = @trials[change].stale.pop((a, b) => a < b) else panic("its worth isn't known yet")
  size = @size_without(change, index)
  cost = @census.bytes(index, size) - @census.bytes(index, @sizes[index])
  growth = size - @sizes[index]
  @nodes[index].watchers.push(change)

  edit trial = @trials[change]
  trial.known_cost += cost
  edit effect = trial.effects.get_or_insert(index, Effect {})
  effect.cost = cost
  old_growth = replace(edit effect.growth, growth)
  if growth == old_growth { return }

  for holder in @nodes[index].holders {
    trial.make_stale(holder.index)
    edit outer = trial.effects.get_or_insert(holder.index, Effect {})
    step = @nodes[holder.index].step()
    outer.field_growth += (growth - old_growth) * holder.copies
    if old_growth * holder.copies % step != 0 { outer.uneven_fields -= 1 }
    if growth * holder.copies % step != 0 { outer.uneven_fields += 1 }
  }
}

// A struct may have thousands of fields that change, so this seldom looks at them all.
fn Worths.size_without(self, change: Size, index: Size) -> Size {
  (node, trial) = (@nodes[index], @trials[change])
  if index == change { return Size(layout.size_of(@slots_in(trial, index))) }

  effect = trial.effects.get(index) else panic("a stale effect is one of the trial's")
  if effect.uneven_fields == 0 { return Size(@sizes[index] + effect.field_growth) }
  if not node.is_free { return Size(layout.size_of(@slots_in(trial, index))) }
  if not node.always_packs { return Size(order.tightest_size(@slots_in(trial, index))) }
  Size((node.field_bytes + effect.field_growth).round_up(node.alignment))
}

fn Worths.slots_in(self, trial: Trial, index: Size) -> List<Slot> {
  subject = @survey.structs[index]
  var slots = plan.slots_of(subject, @sizes)
  for at, field in subject.fields {
    nested = field.nested else continue
    slots[at].size += trial.growth_of(nested.index) * nested.copies
  }

  slots
}

// Makes the change's trial the plan, and returns the other changes whose bounds may have moved.
pub fn Worths.drop(edit self, change: Size) -> List<Size> {
  require @is_known(change)

  effects = replace(edit @trials[change].effects, Map())
  @nodes[change].is_free = false
  for index, effect in effects {
    @sizes[index] += effect.growth
    @nodes[index].field_bytes += effect.field_growth
  }

  var moved = List<Size>()
  for index, effect in effects {
    if effect.uneven_fields > 0 { moved.append(@mark_erratic_contents(index)) }
  }

  var seen = Set<Size>(), pending: List<Size> = [change]
  while pending.pop() is some(index) {
    for watcher in replace(edit @nodes[index].watchers, []) {
      if not @nodes[watcher].is_free { continue }
      @trials[watcher].make_stale(index)
      moved.push(watcher)
    }

    for holder in @nodes[index].holders {
      if seen.add(holder.index) { pending.push(holder.index) }
    }
  }

  moved
}

// If the search gives up on this struct, marks all that it stores, and returns those that are new.
fn Worths.mark_erratic_contents(edit self, index: Size) -> List<Size> {
  is_searched = @nodes[index].is_free and not @nodes[index].always_packs
  if not is_searched or not search.gives_up(plan.slots_of(@survey.structs[index], @sizes)) {
    return []
  }

  var marked = List<Size>(), pending: List<Size> = [index]
  while pending.pop() is some(outer) {
    for field in @survey.structs[outer].fields {
      nested = field.nested else continue
      if replace(edit @trials[nested.index].is_erratic, true) { continue }
      marked.push(nested.index)
      pending.push(nested.index)
    }
  }

  marked
}
