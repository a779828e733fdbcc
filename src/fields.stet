// Moves the lines that declare a struct's fields. A field takes along the comments above it and
// the one at the end of its line.
import ./golang { Declaration, Source, Survey }
import ./plan { Outcome }
import ./splice { Edit }

const separators = ascii_set(" \t\r;")
const separators_and_newlines = ascii_set(" \t\r\n;")

pub fn moves(sources: [Source], survey: Survey, outcomes: [Outcome]) -> List<Edit> {
  var by_path = Map<Text, Size>(), edits = List<Edit>()
  for at, source in sources { by_path[source.path] = at }

  for at, outcome in outcomes {
    :reordered(order) = outcome.decision else continue
    declaration = survey.structs[at].declaration else panic("only a declared struct is reordered")
    file = by_path.get(declaration.place.path) else panic("a struct comes from one of the sources")
    edits.push(reordered_body(sources[file].contents, declaration, order))
  }

  edits
}

fn reordered_body(contents: [u8], declaration: Declaration, order: [Size]) -> Edit {
  // Field n's text is from bounds[n] to bounds[n + 1]. In `x, y int`, x has all of it and y none.
  bounds = ([declaration.body_start] + declaration.field_ends).map(at => line_end(contents, at))
  var text = List<u8>(), last_end = bounds[0], was_commented = false
  for at in order {
    lines = contents[bounds[at]..bounds[at + 1]]
    if lines.is_empty() { continue }
    first = lines.skip(0, separators_and_newlines)
    is_commented = lines[first] == '/'

    // Old neighbors keep their spacing. New ones are set apart if a comment could seem to cover
    // both.
    is_set_apart = if bounds[at] == last_end {
      lines[..first].count(byte => byte == '\n') > 1
    } else {
      is_commented or was_commented
    }

    text.extend(if is_set_apart and not text.is_empty() { "\n\n" } else { "\n" })
    text.extend(lines[first..])
    last_end = bounds[at + 1]
    was_commented = is_commented
  }

  end = bounds[bounds.size - 1]
  if contents[end] != '\n' { text.push('\n') }
  Edit { path: declaration.place.path, start: bounds[0], end, text }
}

// Returns the offset after any semicolon and comments that follow `start` on its line.
fn line_end(contents: [u8], start: Size) -> Size {
  var at = contents.skip(start, separators)
  while contents[at..].starts_with("/*") {
    length = contents[at + 2..].find_bytes("*/") else panic("Go has parsed this file")
    at = contents.skip(at + 2 + length + 2, separators)
  }

  if contents[at..].starts_with("//") { at + contents[at..].find_or_end('\n') } else { at }
}
