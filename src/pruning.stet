// Chooses the changes to drop for --min-saving.
import sorted { SortedSet }
import ./counts { Census }
import ./golang { Survey }
import ./worth { Worths }

pub data Minimum { bytes: Int }

pub Minimum is Shown {
  fn text(self) -> Text { "{@bytes}" }
}

pub Minimum is FromText {
  misfit = "must be a whole number of bytes"

  fn read(text: Str) -> Minimum? {
    if text.is_empty() or not text.bytes.all(byte => byte.is_digit()) { return none }

    // No change is worth as much as the largest Int, so any larger number means the same.
    Minimum { bytes: text.parse_digits(10) else Int.max_value() }
  }
}

// While any change is worth less than the minimum, drops the one that's worth least, or on a tie
// the one that's declared last.
pub fn dropped_changes(survey: Survey, census: Census, minimum: Minimum) -> Set<Size> {
  claim if minimum.bytes == 0 { result.is_empty() }

  var dropped = Set<Size>()
  if minimum.bytes == 0 { return dropped }

  // A change is queued by the least that it could be worth. So the first one really is worth least,
  // once its worth is known in full.
  var worths = Worths.new(survey, census), queue = Queue.new(survey)
  for index, _ in survey.structs { queue.put(index, worths.least(index)) }

  while queue.first() is some((least, change)) and least < minimum.bytes {
    if worths.is_known(change) {
      _ = dropped.add(change)
      for other in worths.drop(change) { queue.put(other, worths.least(other)) }
    } else {
      worths.refine(change)
    }

    queue.put(change, worths.least(change))
  }

  dropped
}

// Structs in the order of their worths, and then from the last that's declared to the first.
type Queue {
  last_first: List<Size>,
  ranks: List<Size>,  // Each struct's position in last_first.
  worths: List<Int?>,
  entries: SortedSet<(Int, Size)>,  // A worth and a rank.
}

fn Queue.new(survey: Survey) -> Queue {
  count = survey.structs.size
  last_first = List
    .filled_by(count, index => Size(index))
    .sorted_by(index => {
      declaration = survey.structs[index].declaration else return ("", Size(0))
      (copy declaration.place.path, declaration.body_start)
    })
    .reversed()

  var ranks = List.filled(count, Size(0))
  for rank, index in last_first { ranks[index] = rank }

  Queue { last_first, ranks, worths: List.filled(count, none), entries: SortedSet.new() }
}

// With none, this takes the struct out.
fn Queue.put(edit self, index: Size, worth: Int?) {
  if worth == @worths[index] { return }
  if replace(edit @worths[index], worth) is some(was) { _ = @entries.remove((was, @ranks[index])) }
  if worth is some(now) { _ = @entries.add((now, @ranks[index])) }
}

fn Queue.first(self) -> (Int, Size)? {
  (worth, rank) = try @entries.first()
  (worth, @last_first[rank])
}
