// Reads the table of how many objects of each type are alive.
import csv
import ./golang { Survey }
import ./heap { Batch, Count }

data Row { name: Text, count: Count }
Row is csv.Csv { name as "type" }

data BatchedRow { name: Text, count: Count, batch: Batch? }
BatchedRow is csv.Csv { name as "type" }

pub data Census {
  live: List<Count>,  // For each of the survey's structs, without the copies inside other structs.
  heap: List<heap.Objects>? = none,  // The same objects by row, if it's heap bytes that count.
  unknown_names: List<Text>,
}

// Returns the bytes that one struct's live objects take if it has this size.
pub fn Census.bytes(self, index: Size, size: Size) -> Int {
  claim result == @bytes_by_rule(index, size)

  if @heap is some(objects) { objects[index].bytes(size) } else { @live[index] * size }
}

pub spec fn Census.bytes_by_rule(self, index: Int, size: Size) -> Int {
  all_objects = @heap else return size * (@live.get(index) else 0)
  objects = all_objects.get(index) else return 0
  objects.rows.sum(row => heap.bytes_by_rule(row, objects.kind, size))
}

pub data BadTable { message: Text }

// Returns the names that have type arguments, which a survey has to look for. A table that can't be
// read has none, and census_of says what's wrong with it.
pub fn instance_names(text: Str) -> List<Text> {
  rows = csv.decode<Row>(text, ',') catch _ { return [] }
  Set.of(rows.filter(row => row.name.has('[')).map(row => copy row.name.trim())).keys()
}

// Rows for the same type add up, so the rows of a whole fleet can go in one table. The bytes of all
// the live objects are checked here to fit in an Int, and no saving can be more than that.
pub fn census_of(text: Str, survey: Survey, is_heap: Bool = false) -> Census {
  rows = read_rows(text, is_heap) catch e { fail BadTable { message: "{e}" } }
  names = Names.of(survey)
  var live = List.filled(survey.structs.size, Count(0)), unknown = Set<Text>(), total_bytes = 0
  var objects = survey.structs.map(each => {
    kind = heap.Kind { has_pointers: each.has_pointers, pointer_size: survey.pointer_size }
    heap.Objects { kind, rows: [] }
  })

  for row in rows {
    name = row.name.trim()
    at = names.find(name) else {
      _ = unknown.add(name)
      continue
    }

    size = survey.structs[at].size
    batches = heap.Row { count: row.count, batch: row.batch else 1 }
    objects[at].rows.push(batches)
    bytes = (if is_heap {
      heap.row_bytes(batches, objects[at].kind, size)
    } else {
      row.count.checked_mul(size)
    }) else fail too_many(name)

    total_bytes = total_bytes.checked_add(bytes) else fail too_many(name)
    live[at] = live[at].checked_add(row.count) else fail too_many(name)
  }

  Census { live, heap: if is_heap { objects } else { none }, unknown_names: unknown.keys() }
}

// Any table has to make sense without its batches, since that's how instance_names reads it.
fn read_rows(text: Str, has_batches: Bool) -> List<BatchedRow> {
  rows = csv.decode<Row>(text, ',')
  if not has_batches {
    return rows.map(row => BatchedRow { name: row.name, count: row.count, batch: none })
  }

  csv.decode<BatchedRow>(text, ',', csv.RecordOptions {
    allow_missing: ["batch"],
    trim_cells: true,
  })
}

fn too_many(name: Str) -> BadTable {
  BadTable { message: "with {name}, the counts come to more than 2^63 objects or bytes" }
}

// For each spelling, the structs that it may mean, with their full names.
type Names { full: Map<Text, Map<Size, Text>>, short: Map<Text, Map<Size, Text>> }

fn Names.of(survey: Survey) -> Names {
  var names = Names { full: Map(), short: Map() }
  for at, each in survey.structs {
    for name in each.names {
      names.full.get_or_insert(name.full(), Map()).put(at, name.full())
      names.short.get_or_insert(name.short(), Map()).put(at, name.full())
    }
  }

  for instance in survey.instances {
    names.full.get_or_insert(instance.name, Map()).put(instance.index, instance.full_name)
  }

  names
}

fn Names.find(self, name: Str) -> Size? {
  by_name = if @full.has(name) { @full } else { @short }
  meanings = try by_name.get(name)
  [only] = meanings.keys()
    else fail BadTable { message: "{name} could be {meanings.values().join(" or ")}" }

  only
}
