import random

test "a ruler agrees with the layout rule, whichever fields grow" {
  var rng = random.new(8)
  for _ in 0..1000 {
    var slots = List.filled_by(rng.below(20), at => {
      alignment = Alignment(1 << rng.below(4))
      Slot { size: alignment * rng.below(4), alignment, group: at }
    })

    var ruler = Ruler.new(slots)
    for _ in 0..5 {
      var growths = Map<Size, Int>()
      for at, edit slot in slots {
        if slot.size == 0 or rng.below(8) > 0 { continue }
        size = slot.alignment * (1 + rng.below(4))
        growths[at] = size - replace(edit slot.size, size)
      }

      expect ruler.slots_with(growths) == slots
      expect ruler.size_with(growths) == layout.size_of(slots)
      for field, growth in growths { ruler.grow(field, growth) }
      expect ruler.field_bytes == slots.sum(slot => slot.size)
    }
  }
}
