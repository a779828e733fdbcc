// The module's files on disk.
import io
import ./file_names { file_name, is_source }
import ./golang { Source }
import ./links
import ./rewrite { Rewrite }

// Reads each go.mod and Go file below the folder, whose path is `root`. It fails on one that's a
// symbolic link, and on a link to a folder with more of the module's code, since a literal in a
// file that was skipped would go unrepaired.
pub fn read_sources(folder: io.Folder, root: Path) -> List<Source> {
  if not folder.exists("go.mod") { fail folder.error("go.mod", :missing) }
  entries = folder.walk(
    enter: path => file_name(path) != ".git",
    on_failure: (path, e) => skip_private(path, e),
  )
  sources = entries
    .filter(entry => entry.stat.kind is not :folder and is_source(file_name(entry.name)))
    .map(entry => Source { path: entry.name, contents: folder.read(entry.name) })

  linked = entries.filter(entry => entry.stat.kind is :link).map(entry => copy entry.name)
  if links.first_in_use(root, linked, sources) is some(link) { fail folder.error(link, :link) }
  sources
}

// A folder such as .cache may be another user's, and then this user can't build what's in it.
fn skip_private(path: Str, failure: io.Error) {
  is_hidden = path.split('/').any(name => name.starts_with("."))
  if not is_hidden or failure.reason is not :denied { fail failure }
}

// `sources` is what the rewrite was made from. Checking a large module takes a while, and an edit
// in that time might be overwritten or add a positional literal, so any edit cancels the save.
pub fn save(folder: io.Folder, root: Path, sources: [Source], changes: Rewrite) {
  claim before save_moves(_, _) { save_repairs returned _ }

  // Only the rewrite's own files are written, and no field moves until every repair is on disk.
  claim before io.Folder.save(_, path, contents, _, is_durable) {
    is_durable
      and (has_file(changes.repaired, path, contents)
        or has_file(changes.reordered, path, contents) and are_saved(changes.repaired))
  }

  claim before io.Folder.save(_, _, _, _, _) {
    last read_sources returned found and found == sources
  }

  claim if succeeds { are_saved(changes.repaired) and are_saved(changes.reordered) }
  claim never uses files except [files.read, io.Folder.save]

  if read_sources(folder, root) != sources { fail folder.error("", :changed) }
  save_repairs(folder, changes)
  save_moves(folder, changes)
}

spec fn has_file(files: [Source], path: Str, contents: [u8]) -> Bool {
  any file in files { file.path == path and file.contents == contents }
}

spec fn are_saved(files: [Source]) -> Bool {
  every file in files {
    io.Folder.save(path: file.path, data: file.contents) returned _
  }
}

fn save_repairs(folder: io.Folder, changes: Rewrite) {
  for file in changes.repaired { folder.save(file.path, file.contents) }
}

fn save_moves(folder: io.Folder, changes: Rewrite) {
  for file in changes.reordered { folder.save(file.path, file.contents) }
}
