// How many bytes Go's allocator hands out for a struct's objects.
import ./live_table { Row }

// All that the allocator needs to know of a struct, but for its size.
pub data Kind { has_pointers: Bool, pointer_size: Size }

// A struct's rows in the table.
pub data Objects { kind: Kind, rows: List<Row> }

const tiny_block = 16
const largest_small = 32_760
const page = 8192
const header = 8

// These are the runtime's, which have been the same since Go 1.16.
const size_classes: [Int] = [
  8, 16, 24, 32, 48, 64, 80, 96, 112, 128, 144, 160, 176, 192, 208, 224, 240, 256, 288, 320, 352,
  384, 416, 448, 480, 512, 576, 640, 704, 768, 896, 1024, 1152, 1280, 1408, 1536, 1792, 2048, 2304,
  2688, 3072, 3200, 3456, 4096, 4864, 5376, 6144, 6528, 6784, 6912, 8192, 9472, 9728, 10240, 10880,
  12288, 13568, 14336, 16384, 18432, 19072, 20480, 21760, 24576, 27264, 28672, 32768,
]

// The table is refused unless its bytes fit in an Int at the old sizes.
pub fn Objects.bytes(self, size: Size) -> Int {
  claim result == @rows.sum(row => bytes_by_rule(row, @kind, size))

  var total = 0
  for row in @rows {
    total += row_bytes(row, @kind, size) else panic("no struct gets larger")
  }

  total
}

// Returns what the row takes if its struct has this size, or none if that's 2^63 bytes or more.
pub fn row_bytes(row: Row, kind: Kind, size: Size) -> Int? {
  claim if result is some(bytes) {
    bytes == bytes_by_rule(row, kind, size)
  } else {
    bytes_by_rule(row, kind, size) > Int.max_value()
  }

  // There's room for every object.
  claim if result is some(bytes) { bytes >= row.count * size }

  if row.count == 0 or size == 0 { return 0 }
  batch = row.batch else 1
  allocations = row.count.ceil_div(batch)
  wanted = try batch.checked_mul(size)
  if wanted < tiny_block and not kind.has_pointers {
    return allocations.ceil_div(tiny_block / wanted).checked_mul(tiny_block)
  }

  allocations.checked_mul(try allocation_bytes(wanted, kind))
}

fn allocation_bytes(wanted: Int, kind: Kind) -> Int? {
  claim if result is some(bytes) {
    bytes == allocation_by_rule(wanted, kind)
  } else {
    allocation_by_rule(wanted, kind) > Int.max_value()
  }

  if wanted > largest_small { return wanted.ceil_div(page).checked_mul(page) }
  most_without_header = if kind.pointer_size == 4 { 128 } else { 512 }
  needed = if kind.has_pointers and wanted > most_without_header { wanted + header } else { wanted }
  size_classes[size_classes.partition_point(class => class < needed)]
}

// The allocator's rule, for claims to use. It shares only the list of classes with the code above.
pub spec fn bytes_by_rule(row: Row, kind: Kind, size: Size) -> Int {
  batch = row.batch else 1
  allocations = row.count.ceil_div(batch)
  bytes = batch * size
  if bytes == 0 { return 0 }
  if bytes < 16 and not kind.has_pointers { return allocations.ceil_div(16 / bytes) * 16 }
  allocations * allocation_by_rule(bytes, kind)
}

spec fn allocation_by_rule(bytes: Int, kind: Kind) -> Int {
  claim result >= bytes

  if bytes > 32_760 { return (bytes + 8191) / 8192 * 8192 }
  has_header = kind.has_pointers and (bytes > 512 or kind.pointer_size == 4 and bytes > 128)
  needed = if has_header { bytes + 8 } else { bytes }
  size_classes.first_where(class => class >= needed) else 0
}
