// Looks for the order of a struct's groups that wastes the least space.
//
// The first order that it tries puts the most strictly aligned groups first, which can't be beaten
// if each group is one field. A longer group can leave holes that only certain others fill, so it
// then backtracks. This module only proposes an order, and order.stet decides whether to use it.
import ./layout { Alignment, Slot, max_alignment }

// Backtracking can take exponential time, so after this many steps the best order so far will do.
const backtracking_steps = 200_000

// Groups of the same shape waste the same space wherever they go, so only one of them is tried.
data Shape {
  padding: List<Int>,  // The bytes wasted before and inside it, by its offset modulo max_alignment.
  size_remainder: Int,
  alignment: Alignment,
  is_empty: Bool,
  ends_empty: Bool,
}

data Group { id: Size, size: Int }

// The groups of one shape, in the order in which they're declared.
data Pile { shape: Shape, least_padding: Int, groups: List<Group> }

data Placement { pile: Size, id: Size, end: Int, least_span: Int }

type Search {
  piles: List<Pile>,
  alignment: Alignment,
  used: List<Size>,  // How many groups have been placed from each pile.
  placed: List<Placement> = [],
  least_span_left: Int,  // The other groups can't fit in fewer bytes than this.
  earliest_ends: Map<(List<Size>, Int), Int> = Map(),  // By `used`, and the end's remainder.
}

data Found { best: List<Size>?, is_complete: Bool }

// Returns the groups' ids in the best order found, or none if it found nothing smaller.
pub fn best_group_order(slots: [Slot]) -> List<Size>? { explore(slots).best }

// Returns true if the search runs out of steps, so that it may miss a smaller order.
pub fn gives_up(slots: [Slot]) -> Bool { not explore(slots).is_complete }

// Returns true if the first order tried leaves no hole between fields, even if those that aren't
// empty change their sizes. So it is if each group's fields are aligned alike, as in `x, y int`.
pub fn always_packs(slots: [Slot]) -> Bool {
  var kinds = Map<Size, (Alignment, Bool)>()
  slots.all(slot => {
    kind = (slot.alignment, slot.size == 0)
    kinds.get_or_insert(slot.group, kind) == kind
  })
}

fn explore(slots: [Slot]) -> Found {
  var search = Search.new(slots), best: List<Size>? = none, best_size = layout.size_of(slots)
  var steps_left = slots.size + backtracking_steps

  // For each placement, and for the one that comes next, the piles that are still to be tried.
  var untried: List<List<Size>> = [search.choices()]
  while steps_left > 0 and not untried.is_empty() {
    pile = untried[untried.size - 1].pop() else {
      _ = untried.pop()
      search.take_back()
      continue
    }

    steps_left -= 1
    search.place(pile)
    if search.finished_size() is some(size) and size < best_size {
      best_size = size
      best = search.placed.map(placement => placement.id)
    }

    is_promising = search.lower_bound() < best_size and search.record_if_earliest()
    untried.push(if is_promising { search.choices() } else { [] })
  }

  Found { best, is_complete: untried.is_empty() }
}

fn Search.new(slots: [Slot]) -> Search {
  var members = Map<Size, List<Slot>>()
  for slot in slots { members.get_or_insert(slot.group, []).push(slot) }

  var by_shape = Map<Shape, List<Group>>()
  for id, group in members {
    size = group.sum(slot => slot.size)
    by_shape.get_or_insert(shape_of(group, size), []).push(Group { id, size })
  }

  piles = by_shape.map((shape, groups) => {
    least_padding = shape.padding.min() else panic("a shape has a padding for every offset")
    Pile { shape, least_padding, groups }
  })

  Search {
    piles,
    alignment: layout.alignment_of(slots),
    used: List.filled(piles.size, Size(0)),
    least_span_left: piles.sum(pile => pile.groups.sum(group => group.size + pile.least_padding)),
  }
}

fn shape_of(group: [Slot], size: Int) -> Shape {
  Shape {
    padding: List.filled_by(max_alignment, start => layout.end_offset(group, start) - start - size),
    size_remainder: size % max_alignment,
    alignment: layout.alignment_of(group),
    is_empty: size == 0,
    ends_empty: layout.ends_empty(group),
  }
}

fn Search.end(self) -> Int { @placed.last()?.end else 0 }

fn Search.next_padding(self, pile: Size) -> Int {
  @piles[pile].shape.padding[@end() % max_alignment]
}

// Returns the piles that still have a group, with the most promising one last.
fn Search.choices(self) -> List<Size> {
  var choices = List<Size>()
  for at, pile in @piles {
    if @used[at] < pile.groups.size { choices.push(at) }
  }

  choices.sort_by(at => {
    pile = @piles[at]
    avoidable_padding = @next_padding(at) - pile.least_padding
    (pile.shape.is_empty, -avoidable_padding, pile.shape.alignment, -pile.groups[@used[at]].id)
  })

  choices
}

fn Search.place(edit self, pile: Size) {
  group = @piles[pile].groups[@used[pile]]
  least_span = group.size + @piles[pile].least_padding
  end = @end() + @next_padding(pile) + group.size
  @placed.push(Placement { pile, id: group.id, end, least_span })
  @used[pile] += 1
  @least_span_left -= least_span
}

fn Search.take_back(edit self) {
  last = @placed.pop() else return
  @used[last.pile] -= 1
  @least_span_left += last.least_span
}

// Returns the struct's size, or none if there are groups left to place.
fn Search.finished_size(self) -> Int? {
  for at, pile in @piles {
    if @used[at] < pile.groups.size { return none }
  }

  last = try @placed.last()
  layout.closed_size(last.end, @piles[last.pile].shape.ends_empty, @alignment)
}

fn Search.lower_bound(self) -> Int { (@end() + @least_span_left).round_up(@alignment) }

// Returns false if the same groups have already been placed at least as tightly.
fn Search.record_if_earliest(edit self) -> Bool {
  end = @end()
  key = (copy @used, end % max_alignment)
  if @earliest_ends.get(key) is some(earliest) and earliest <= end { return false }
  @earliest_ends[key] = end
  true
}
