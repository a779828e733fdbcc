// Chooses a tighter order for one struct's fields. An order lists the fields' old positions.
import ./layout { Slot }
import ./search

// Every field appears exactly once.
pub spec fn has_each_field_once(order: [Size], count: Int) -> Bool {
  order.size == count and every at in order { at < count } and order.all_distinct(at => at)
}

// Two fields of a group keep their order, and have only fields of that group between them.
pub spec fn keeps_groups(slots: [Slot], order: [Size]) -> Bool {
  every first in 0..order.size {
    every last in first + 1..order.size {
      if slots.get(order[first])?.group == slots.get(order[last])?.group {
        order[first] < order[last] and every between in first..last {
          slots.get(order[between])?.group == slots.get(order[first])?.group
        }
      }
    }
  }
}

// Returns none if no order was found that makes the struct smaller.
pub fn tighter_order(slots: [Slot]) -> List<Size>? {
  claim if result is some(order) {
    has_each_field_once(order, slots.size)
      and keeps_groups(slots, order)
      and layout.size_in_order(slots, order) < layout.size_of(slots)
  }

  var ranks = Map<Size, Int>()
  for rank, group in try search.best_group_order(slots) { ranks[group] = rank }

  order = arranged(slots, ranks)
  if layout.size_in_order(slots, order) < layout.size_of(slots) { order } else { none }
}

// Returns the size in the tighter order, or as declared if there's none.
pub fn tightest_size(slots: [Slot]) -> Int {
  order = tighter_order(slots) else return layout.size_of(slots)
  layout.size_in_order(slots, order)
}

// Sorting by group keeps the rules whatever the ranks are, so the search needs no proof.
fn arranged(slots: [Slot], ranks: Map<Size, Int>) -> List<Size> {
  claim has_each_field_once(result, slots.size)
  claim keeps_groups(slots, result)

  positions = List.filled_by(slots.size, at => Size(at))
  positions.sorted_by(at => {
    group = slots[at].group
    (ranks.get(group) else panic("the search ranks every group"), group, at)
  })
}
