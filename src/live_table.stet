// Reads the table of how many objects of each type are alive.
import csv

pub type Count = Int where it >= 0, "can't be negative"
pub type Batch = Int where it >= 1, "has to be at least 1"

// `count` objects of the type `name`, of which `batch` share each allocation. None means 1.
pub data Row { name: Text, count: Count, batch: Batch? }
Row is csv.Csv { name as "type" }

// csv reads every field of a record, so it takes a second one to pass over the column "batch".
data RequiredColumns { name: Text, count: Count }
RequiredColumns is csv.Csv { name as "type" }

pub data BadTable { message: Text }

// Any table has to make sense without its batches, since that's how instance_names reads it.
pub fn read_rows(text: Str, reads_batches: Bool) -> List<Row> {
  {
    required = csv.decode<RequiredColumns>(text, ',')
    if reads_batches {
      csv.decode<Row>(text, ',', csv.RecordOptions { allow_missing: ["batch"], trim_cells: true })
    } else {
      required.map(row => Row { name: row.name, count: row.count, batch: none })
    }
  } catch e {
    fail BadTable { message: "{e}" }
  }
}

// Returns the names that have type arguments, which a survey has to look for. A table that can't be
// read has none, and is refused once the module has been checked.
pub fn instance_names(text: Str) -> List<Text> {
  rows = csv.decode<RequiredColumns>(text, ',') catch _ { return [] }
  Set.of(rows.filter(row => row.name.has('[')).map(row => copy row.name.trim())).keys()
}
