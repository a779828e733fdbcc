// Which of a module's files count, going by their names.

pub fn file_name(path: Str) -> Str { path.cut_last('/').1 else path }

pub fn is_source(name: Str) -> Bool { name == "go.mod" or is_go_file(name) }

// Go ignores files whose names begin with a dot or an underscore.
pub fn is_go_file(name: Str) -> Bool {
  name.ends_with(".go") and not name.starts_with(".") and not name.starts_with("_")
}
