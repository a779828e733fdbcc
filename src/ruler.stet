// Measures a struct in its declared order as its fields change their sizes, without going through
// all of them each time. A field's size may go up or down, but not to or from 0.
import ./layout { Alignment, Slot, max_alignment }

// The bytes that a run of fields takes with its padding, by its offset modulo max_alignment.
type Span = [Int; max_alignment]

pub type Ruler {
  pub readonly slots: List<Slot>,
  pub readonly alignment: Alignment,
  pub readonly field_bytes: Int,

  // A binary tree, in which span n joins spans 2n and 2n + 1. The second half has the single
  // fields.
  spans: List<Span>,
}

pub fn Ruler.new(slots: [Slot]) -> Ruler {
  var leaves = 1
  while leaves < slots.size { leaves *= 2 }

  var spans = List.filled(2 * leaves, [0; max_alignment])
  for at, slot in slots { spans[leaves + at] = span_of(slot.size, slot.alignment) }
  for node in reverse 1..leaves { spans[node] = joined(spans[2 * node], spans[2 * node + 1]) }

  Ruler {
    slots,
    alignment: layout.alignment_of(slots),
    field_bytes: slots.sum(slot => slot.size),
    spans,
  }
}

pub fn Ruler.grow(edit self, field: Size, growth: Int) {
  @slots[field].size += growth
  @field_bytes += growth
  var node = @spans.size / 2 + field
  @spans[node] = span_of(@slots[field].size, @slots[field].alignment)
  while node > 1 {
    node /= 2
    @spans[node] = joined(@spans[2 * node], @spans[2 * node + 1])
  }
}

// Returns the slots as they'd be if the fields at these positions grew by this much.
pub fn Ruler.slots_with(self, growths: Map<Size, Int>) -> List<Slot> {
  var slots = copy @slots
  for field, growth in growths { slots[field].size += growth }
  slots
}

// Returns the size that the struct would then have. That's quick for up to one field.
pub fn Ruler.size_with(self, growths: Map<Size, Int>) -> Int {
  if growths.size > 1 { return layout.size_of(@slots_with(growths)) }
  var span = @spans[1]
  for field, growth in growths {
    var node = @spans.size / 2 + field
    span = span_of(@slots[field].size + growth, @slots[field].alignment)
    while node > 1 {
      span = if node % 2 == 0 {
        joined(span, @spans[node + 1])
      } else {
        joined(@spans[node - 1], span)
      }

      node /= 2
    }
  }

  layout.closed_size(span[0], layout.ends_empty(@slots), @alignment)
}

fn span_of(size: Int, alignment: Alignment) -> Span {
  var span: Span = [0; max_alignment]
  for start in 0..max_alignment { span[start] = start.round_up(alignment) - start + size }
  span
}

fn joined(first: Span, second: Span) -> Span {
  var span = first
  for start in 0..max_alignment {
    span[start] += second[(start + first[start]) % max_alignment]
  }

  span
}
