import random
import ./layout { Alignment }

fn slot(size: Size, alignment: Alignment, group: Size) -> Slot { Slot { size, alignment, group } }

test "the most strictly aligned fields go first, and equals keep their order" {
  slots = [slot(1, 1, 0), slot(8, 8, 1), slot(3, 1, 2), slot(16, 8, 3), slot(1, 1, 4)]
  expect tighter_order(slots) == [1, 3, 0, 2, 4]
}

test "a struct that can't shrink gets no order, even if it has holes" {
  expect tighter_order([slot(1, 1, 0), slot(8, 8, 1)]) is none
  expect tighter_order([]) is none
}

test "an empty field moves away from the end" {
  expect tighter_order([slot(8, 8, 0), slot(0, 1, 1)]) == [1, 0]
}

test "loose fields fill the hole at the start of a group" {
  slots = [slot(1, 1, 0), slot(8, 8, 0), slot(2, 2, 2), slot(4, 4, 3)]
  order = tighter_order(slots) else panic("it can shrink")
  expect layout.size_in_order(slots, order) == 16
}

test "a group's fields are gathered from wherever they are" {
  expect tighter_order([slot(1, 1, 0), slot(8, 8, 1), slot(1, 1, 0)]) == [1, 0, 2]
}

type Few = Int where 0 <= it <= 5
data Sample { power: Few, units: Few, group: Few }

fn Sample.slot(self) -> Slot {
  alignment = Alignment(1 << (@power % 4))
  slot(alignment * @units, alignment, @group)
}

// Tries every order of the groups in `rest` after the slots in `placed`.
fn smallest_size(placed: [Slot], rest: [Slot]) -> Int {
  sizes = Set.of(rest.map(each => each.group)).map(group => {
    smallest_size(
      placed + rest.filter(each => each.group == group),
      rest.filter(each => each.group != group),
    )
  })

  sizes.min() else layout.size_of(placed)
}

fn expect_smallest(slots: [Slot]) {
  expect tightest_size(slots) == min(layout.size_of(slots), smallest_size([], slots))
  expect not search.gives_up(slots)
}

test "no order of the groups is smaller than the one that's found" (samples: List<Sample>) {
  expect_smallest(samples.map(sample => sample.slot()))
}

test "the order that's found is the smallest even for structs that are crowded with groups" {
  var rng = random.new(1)
  for _ in 0..300 {
    expect_smallest(List.filled_by(9, _ => {
      Sample { power: rng.below(4), units: rng.below(4), group: rng.below(6) }.slot()
    }))
  }
}

test "a struct with hundreds of awkward groups still shrinks, in good time" {
  var rng = random.new(2)
  slots = List.filled_by(900, at => {
    Slot { ..Sample { power: rng.below(4), units: rng.below(4), group: 0 }.slot(), group: at / 3 }
  })

  expect tighter_order(slots) is not none
}

test "groups whose fields are aligned alike leave no holes" (samples: List<Sample>) {
  slots = samples.map(sample => sample.slot())
  if search.always_packs(slots) {
    total = slots.sum(each => each.size)
    expect tightest_size(slots) == total.round_up(layout.alignment_of(slots))
  }

  expect search.always_packs([slot(4, 4, 0), slot(1, 1, 1), slot(8, 4, 0)])
  expect not search.always_packs([slot(4, 4, 0), each(slot(1, 1, 0), slot(0, 4, 0))])
}

test "a field that grows by a multiple of 8 adds just that much, even if the search gives up" {
  var rng = random.new(3), given_up = 0
  for count in List.filled(200, 9) + List.filled(10, 40) {
    var slots = List.filled_by(count, at => {
      sample = Sample { power: rng.below(4), units: 1 + rng.below(3), group: 0 }
      Slot { ..sample.slot(), group: at / 2 }
    })

    if search.gives_up(slots) { given_up += 1 }
    before = tightest_size(slots)
    growth = 8 + 8 * rng.below(3)
    slots[rng.below(count)].size += growth
    expect tightest_size(slots) == before + growth
  }

  expect given_up > 0
}
