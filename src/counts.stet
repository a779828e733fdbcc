// Counts the table's rows toward the structs that they name.
import ./golang { Struct, Survey }
import ./heap
import ./live_table { BadTable, Count, Row }

pub data Census {
  live: List<Count>,  // For each of the survey's structs, without the copies inside other structs.
  heap: List<heap.Objects>? = none,  // The same objects by row, if it's heap bytes that count.
  unknown_names: List<Text>,
}

// Returns the bytes that one struct's live objects take if it has this size.
pub fn Census.bytes(self, index: Size, size: Size) -> Int {
  claim result == @bytes_by_rule(index, size)

  if @heap is some(objects) { objects[index].bytes(size) } else { @live[index] * size }
}

pub spec fn Census.bytes_by_rule(self, index: Int, size: Size) -> Int {
  all_objects = @heap else return size * (@live.get(index) else 0)
  objects = all_objects.get(index) else return 0
  objects.rows.sum(row => heap.bytes_by_rule(row, objects.kind, size))
}

// Rows for the same type add up, so the rows of a whole fleet can go in one table.
pub fn census_of(text: Str, survey: Survey, is_heap: Bool = false) -> Census {
  names = Names.of(survey)
  var tally = Tally.new(survey, is_heap), unknown = Set<Text>()
  for row in live_table.read_rows(text, reads_batches: is_heap) {
    name = row.name.trim()
    if names.find(name) is some(index) {
      tally.add(row, index, survey.structs[index].size)
    } else {
      unknown.add(name)
    }
  }

  Census { live: tally.live, heap: tally.heap, unknown_names: unknown.keys() }
}

// The rows so far. Their bytes are checked to fit in an Int, and no saving can be more than that.
type Tally { live: List<Count>, heap: List<heap.Objects>?, bytes: Int = 0 }

fn Tally.new(survey: Survey, is_heap: Bool) -> Tally {
  Tally {
    live: List.filled(survey.structs.size, Count(0)),
    heap: if is_heap { survey.structs.map(each => no_objects(each, survey)) } else { none },
  }
}

fn no_objects(subject: Struct, survey: Survey) -> heap.Objects {
  kind = heap.Kind { has_pointers: subject.has_pointers, pointer_size: survey.pointer_size }
  heap.Objects { kind, rows: [] }
}

// `index` and `size` are those of the row's struct.
fn Tally.add(edit self, row: Row, index: Size, size: Size) {
  added = if edit @heap is some(objects) {
    objects[index].rows.push(row)
    heap.row_bytes(row, objects[index].kind, size)
  } else {
    row.count.checked_mul(size)
  }

  @bytes = @bytes.checked_add(added else fail too_many(row)) else fail too_many(row)
  @live[index] = @live[index].checked_add(row.count) else fail too_many(row)
}

fn too_many(row: Row) -> BadTable {
  BadTable { message: "with {row.name.trim()}, the counts come to more than 2^63 objects or bytes" }
}

// For each spelling, the structs that it may mean, with their full names.
type Names { full: Map<Text, Map<Size, Text>>, short: Map<Text, Map<Size, Text>> }

fn Names.of(survey: Survey) -> Names {
  var names = Names { full: Map(), short: Map() }
  for at, each in survey.structs {
    for name in each.names {
      names.full.get_or_insert(name.full(), Map()).put(at, name.full())
      names.short.get_or_insert(name.short(), Map()).put(at, name.full())
    }
  }

  for instance in survey.instances {
    names.full.get_or_insert(instance.name, Map()).put(instance.index, instance.full_name)
  }

  names
}

fn Names.find(self, name: Str) -> Size? {
  by_name = if @full.has(name) { @full } else { @short }
  meanings = try by_name.get(name)
  [only] = meanings.keys()
    else fail BadTable { message: "{name} could be {meanings.values().join(" or ")}" }

  only
}
