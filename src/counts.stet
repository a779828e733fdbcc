// Reads the table of how many objects of each type are alive.
import csv
import ./golang { Survey }

pub type Count = Int where it >= 0, "can't be negative"

data Row { name: Text, count: Count }
Row is csv.Csv { name as "type" }

pub data Census {
  live: List<Count>,  // For each of the survey's structs, without the copies inside other structs.
  unknown_names: List<Text>,
}

pub data BadTable { message: Text }

// Returns the names that have type arguments, which a survey has to look for. A table that can't be
// read has none, and census_of says what's wrong with it.
pub fn instance_names(text: Str) -> List<Text> {
  rows = csv.decode<Row>(text, ',') catch _ { return [] }
  Set.of(rows.filter(row => row.name.has('[')).map(row => copy row.name.trim())).keys()
}

// Rows for the same type add up, so the rows of a whole fleet can go in one table. The bytes of all
// the live objects are checked here to fit in an Int, and no saving can be more than that.
pub fn census_of(text: Str, survey: Survey) -> Census {
  rows = csv.decode<Row>(text, ',') catch e { fail BadTable { message: "{e}" } }
  names = Names.of(survey)
  var live = List.filled(survey.structs.size, Count(0)), unknown = Set<Text>(), total_bytes = 0
  for row in rows {
    name = row.name.trim()
    at = names.find(name) else {
      _ = unknown.add(name)
      continue
    }

    bytes = row.count.checked_mul(survey.structs[at].size) else fail too_many(name)
    total_bytes = total_bytes.checked_add(bytes) else fail too_many(name)
    live[at] = live[at].checked_add(row.count) else fail too_many(name)
  }

  Census { live, unknown_names: unknown.keys() }
}

fn too_many(name: Str) -> BadTable {
  BadTable { message: "with {name}, the counts come to more than 2^63 objects or bytes" }
}

// For each spelling, the structs that it may mean, with their full names.
type Names { full: Map<Text, Map<Size, Text>>, short: Map<Text, Map<Size, Text>> }

fn Names.of(survey: Survey) -> Names {
  var names = Names { full: Map(), short: Map() }
  for at, each in survey.structs {
    for name in each.names {
      names.full.get_or_insert(name.full(), Map()).put(at, name.full())
      names.short.get_or_insert(name.short(), Map()).put(at, name.full())
    }
  }

  for instance in survey.instances {
    names.full.get_or_insert(instance.name, Map()).put(instance.index, instance.full_name)
  }

  names
}

fn Names.find(self, name: Str) -> Size? {
  by_name = if @full.has(name) { @full } else { @short }
  meanings = try by_name.get(name)
  [only] = meanings.keys()
    else fail BadTable { message: "{name} could be {meanings.values().join(" or ")}" }

  only
}
