// The folders that --exclude keeps out of.
import ./golang { Source }

pub data BadFolder { folder: Text, problem: Text }

// Each prefix is a folder's path with a slash after it, or is empty for the whole module.
pub type Exclusions { prefixes: List<Text> }

// Takes the folders as the user wrote them.
pub fn Exclusions.new(folders: [Text], sources: [Source]) -> Exclusions {
  Exclusions { prefixes: folders.map(folder => prefix_of(folder, sources)) }
}

fn prefix_of(folder: Str, sources: [Source]) -> Text {
  if folder.is_empty() { fail BadFolder { folder, problem: "it's empty" } }
  if folder.starts_with("/") {
    fail BadFolder { folder, problem: "it has to be a path from the module's root" }
  }

  var prefix = ""
  for name in folder.split('/') {
    if name == ".." {
      fail BadFolder { folder, problem: "it can't have a .. part" }
    }

    if name != "" and name != "." { prefix.add("{name}/") }
  }

  if not sources.any(source => source.path.starts_with(prefix)) {
    fail BadFolder { folder, problem: "it isn't a folder with any of the module's source files" }
  }

  prefix
}

// Takes a file's path from the module's root.
pub fn Exclusions.covers(self, path: Str) -> Bool {
  @prefixes.any(prefix => path.starts_with(prefix))
}
