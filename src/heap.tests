import ./live_table { Batch, Count }

const plain = Kind { has_pointers: false, pointer_size: 8 }
const pointed = Kind { has_pointers: true, pointer_size: 8 }
const pointed_32 = Kind { has_pointers: true, pointer_size: 4 }

fn row_of(count: Count, batch: Batch) -> Row { Row { name: "T", count, batch } }

fn one(kind: Kind, size: Size) -> Int? { row_bytes(row_of(count: 1, batch: 1), kind, size) }

test "an allocation takes the smallest class that holds it" {
  (size, taken) = each((16, 16), (17, 24), (33, 48), (48, 48), (577, 640), (32_760, 32_768))
  expect one(each(plain, pointed), size) == taken
}

test "a large allocation takes whole pages, and has no header" {
  (size, taken) = each((32_761, 32_768), (32_768, 32_768), (32_769, 40_960), (40_960, 40_960))
  expect one(each(plain, pointed, pointed_32), size) == taken
}

test "an allocation with pointers gains a header, from a size that depends on the target" {
  expect [512, 568, 576].map(size => one(pointed, Size(size))) == [some(512), some(576), some(640)]
  expect [128, 136, 144].map(size => one(pointed_32, Size(size)))
    == [some(128), some(144), some(160)]
  expect one(pointed, 144) == 144 and one(plain, 576) == 576
  expect one(Kind { has_pointers: false, pointer_size: 4 }, 144) == 144
}

test "tiny allocations with no pointers share whole blocks" {
  (size, taken) = each((1, 1008), (3, 3216), (6, 8016), (8, 8016), (9, 16_016), (15, 16_016))
  expect row_bytes(row_of(count: 1001, batch: 1), plain, size) == taken
  expect one(plain, 8) == 16 and one(pointed, 8) == 8 and one(pointed_32, 12) == 16
}

test "a batch is one allocation, even if the last isn't full" {
  expect row_bytes(row_of(count: 250, batch: 100), plain, 48) == 3 * 4864
  expect row_bytes(row_of(count: 1, batch: 1000), plain, 48) == 49_152
  expect row_bytes(row_of(count: 9, batch: 2), plain, 2) == 32
  expect row_bytes(row_of(count: 24, batch: 24), pointed, 24) == 640
}

test "no objects, or empty ones, take nothing" (number: Batch, kind: Kind, size: Size) {
  expect row_bytes(row_of(count: 0, batch: number), kind, size) == 0
  expect row_bytes(row_of(count: number, batch: number), kind, 0) == 0
}

test "a row of 2^63 bytes or more has no answer" {
  most = Batch(Int.max_value())
  expect row_bytes(row_of(count: (1 << 59) - 1, batch: 1), plain, 9) == most - 15
  expect row_bytes(row_of(count: 1 << 59, batch: 1), plain, each(9, 16)) is none
  expect row_bytes(row_of(count: 1, batch: most), plain, each(1, 2)) is none
}

test "a larger struct never takes less" {
  kind = each(plain, pointed, pointed_32)
  row = row_of(count: 7, batch: each(1, 3))
  expect List.filled_by(50_000, size => row_bytes(row, kind, Size(size)) else -1).is_sorted()
}
