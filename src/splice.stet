// Edits Go source as text, so that comments and tags go wherever their fields do.
import ./golang { Go, Source }

// Replaces the bytes from `start` to `end` of a file.
pub data Edit { path: Text, start: Size, end: Size, text: List<u8> }

// Returns just the files that have edits, after go/format. The edits mustn't overlap.
pub fn edited_files(sources: [Source], edits: [Edit]) -> List<Source> {
  claim if succeeds { are_among(result, sources) }

  by_path = edits.group_by(each => copy each.path)
  sources.filter_map(source => {
    in_file = try by_path.get(source.path)
    Source { path: source.path, contents: Go.format(spliced(source.contents, in_file)) }
  })
}

pub spec fn are_among(files: [Source], sources: [Source]) -> Bool {
  every file in files { sources.any(source => source.path == file.path) }
}

fn spliced(contents: [u8], edits: [Edit]) -> List<u8> {
  var out = List<u8>(), done = 0
  for each in edits.sorted_by(each => each.start) {
    out.extend(contents[done..each.start])
    out.extend(each.text)
    done = each.end
  }

  out.extend(contents[done..])
  out
}
