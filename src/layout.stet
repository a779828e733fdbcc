// How Go's compiler lays out a struct. Every predicted size comes from here.

// Go aligns nothing more strictly than this, on any processor.
pub const max_alignment = 8

pub type Alignment = Int where it == 1 or it == 2 or it == 4 or it == 8

// What layout needs to know of a field. Fields of the same group have to stay together.
pub data Slot { size: Size, alignment: Alignment, group: Size }

// Returns the offset just past the last slot, if the first goes at `start` or as soon after as it
// can.
pub fn end_offset(slots: [Slot], start: Size) -> Int {
  claim result >= start + slots.sum(slot => slot.size)
  claim result == end_by_rule(slots, start)

  var offset: Int = start
  for slot in slots { offset = offset.round_up(slot.alignment) + slot.size }

  offset
}

pub fn alignment_of(slots: [Slot]) -> Alignment {
  claim every slot in slots { slot.alignment <= result }
  claim result == alignment_by_rule(slots)

  var strictest: Alignment = 1
  for slot in slots {
    if slot.alignment > strictest { strictest = slot.alignment }
  }

  strictest
}

// Returns the size of a struct whose last field ends at `end`. Go adds a byte after an empty last
// field, so that a pointer to that field can't point at the next object.
pub fn closed_size(end: Int, ends_empty: Bool, alignment: Alignment) -> Int {
  (if ends_empty and end > 0 { end + 1 } else { end }).round_up(alignment)
}

pub fn ends_empty(slots: [Slot]) -> Bool { slots.last()?.size == 0 }

pub fn size_of(slots: [Slot]) -> Int {
  // There's room for every field, and each one is still aligned in an array of these structs.
  claim result >= slots.sum(slot => slot.size)
  claim every slot in slots { result % slot.alignment == 0 }
  claim result == size_by_rule(slots)

  closed_size(end_offset(slots, 0), ends_empty(slots), alignment_of(slots))
}

// Returns the size of the struct that has `slots[order[0]]` first, and so on.
pub fn size_in_order(slots: [Slot], order: [Size]) -> Int { size_of(order.map(at => slots[at])) }

// Go's rule for a struct's size, for claims to use. It shares no code with the functions above.
pub spec fn size_by_rule(slots: [Slot]) -> Int {
  end = end_by_rule(slots, 0)
  needs_byte = end > 0 and slots.last() is some(last) and last.size == 0
  next_multiple(if needs_byte { end + 1 } else { end }, alignment_by_rule(slots))
}

spec fn end_by_rule(slots: [Slot], start: Int) -> Int {
  last = slots.last() else return start
  next_multiple(end_by_rule(slots[..slots.size - 1], start), last.alignment) + last.size
}

spec fn alignment_by_rule(slots: [Slot]) -> Alignment {
  last = slots.last() else return 1
  earlier = alignment_by_rule(slots[..slots.size - 1])
  if earlier < last.alignment { last.alignment } else { earlier }
}

spec fn next_multiple(offset: Int, alignment: Alignment) -> Int {
  (offset + alignment - 1) / alignment * alignment
}
