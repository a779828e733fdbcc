// Symbolic links to folders outside the module's. Go builds what's behind one as part of the
// module, but padtrim can't edit it. This is the only code that follows a link, and it only reads.
import io
import system
import ./file_names { file_name, is_go_file }
import ./golang { Go, Source }

// Returns the first link that has a package that the module imports, or a file that would be the
// module's own and imports one of its packages. `links` are paths from `root`.
pub fn first_in_use(root: Path, links: [Text], sources: [Source]) -> Text? {
  claim never uses files except [files.read]

  outward = links.filter(link => leads_to_outside_folder(root, link))
  if outward.is_empty() { return none }

  missing = Go.missing_folders(sources)
  importers = Go.importers(sources, outward.flat_map(link => sources_behind(root, link)))
  outward.first_where(link => {
    importers.any(path => is_behind(path, link))
      or missing.any(folder => is_behind(folder, link) and has_go_file(root, folder))
  })
}

fn is_behind(path: Str, link: Str) -> Bool { "{path}/".starts_with("{link}/") }

fn leads_to_outside_folder(root: Path, name: Str) -> Bool {
  place = following_links(root, name) else return false
  (io.stat(place)?.kind == :folder and not io.is_within(place, root)) catch e {
    pass_over(e)
    false
  }
}

fn has_go_file(root: Path, folder: Str) -> Bool {
  entries_of(root, folder).any(entry => entry.kind is :file and is_go_file(file_name(entry.name)))
}

// Reads the Go files in and below a linked folder, apart from those of other modules.
fn sources_behind(root: Path, link: Str) -> List<Source> {
  var found = List<Source>(), pending: List<Text> = [link], seen = Set<(Int, Int)>()
  while pending.pop() is some(folder) {
    entries = entries_of(root, folder)
    if entries.any(entry => entry.kind is :file and file_name(entry.name) == "go.mod") { continue }
    for entry in entries {
      name = file_name(entry.name)
      if entry.kind is :folder and name != ".git" and not seen.has(entry.identity) {
        seen.add(entry.identity)  // Links may form a loop.
        if leads_to_outside_folder(root, entry.name) { pending.push(entry.name) }
      } else if entry.kind is :file and is_go_file(name) {
        contents = io.read(entry.place) catch e {
          pass_over(e)
          continue
        }

        found.push(Source { path: entry.name, contents })
      }
    }
  }

  found
}

// For a link, `kind` and `identity` are those of what it leads to.
data Entry { name: Text, place: Path, kind: system.FileKind, identity: (Int, Int) }

fn entries_of(root: Path, folder: Str) -> List<Entry> {
  listed = following_links(root, folder) else return []
  names = io.list_names(listed) catch e {
    pass_over(e)
    return []
  }

  names.filter_map(each => {
    name = "{folder}/{each}"
    place = try following_links(root, name)
    stat = try (io.stat(place) catch e {
      pass_over(e)
      none
    })

    Entry { name, place, kind: stat.kind, identity: (stat.device, stat.inode) }
  })
}

fn following_links(root: Path, name: Str) -> Path? { root.inside(name)?.any_links() }

// Go can't build what's missing, is shut to this user or is behind an endless link, either.
fn pass_over(failure: io.Error) {
  if failure.reason is not :missing | :not_folder | :denied | :invalid { fail failure }
}
