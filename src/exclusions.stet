// The folders that --exclude keeps out of.
import ./golang { Source, Struct, StructLiteral, Survey }
import ./reasons { Pin }

pub data BadFolder { folder: Text, problem: Text }

// Each prefix is a folder's path with a slash after it, or is empty for the whole module.
pub type Exclusions { prefixes: List<Text> }

// Takes the folders as the user wrote them.
pub fn Exclusions.new(folders: [Text], sources: [Source]) -> Exclusions {
  Exclusions { prefixes: folders.map(folder => prefix_of(folder, sources)) }
}

fn prefix_of(folder: Str, sources: [Source]) -> Text {
  if folder.is_empty() { fail BadFolder { folder, problem: "it's empty" } }
  if folder.starts_with("/") {
    fail BadFolder { folder, problem: "it has to be a path from the module's root" }
  }

  var prefix = ""
  for name in folder.split('/') {
    if name == ".." {
      fail BadFolder { folder, problem: "it can't have a .. part" }
    }

    if name != "" and name != "." { prefix.add("{name}/") }
  }

  if not sources.any(source => source.path.starts_with(prefix)) {
    fail BadFolder { folder, problem: "it isn't a folder with any of the module's source files" }
  }

  prefix
}

// Takes a file's path from the module's root.
pub fn Exclusions.covers(self, path: Str) -> Bool {
  @prefixes.any(prefix => path.starts_with(prefix))
}

// Pins each struct that couldn't be reordered without editing an excluded file, which is one that's
// declared there or built there by position.
pub fn Exclusions.pinned(self, take survey: Survey) -> Survey {
  claim only_adds_pins(old survey, result)
  claim every at, was in (old survey).structs {
    is_excluded = @declares(was) or @builds_by_position((old survey).literals, at)
    result.structs[at].pins.is_empty() == (was.pins.is_empty() and not is_excluded)
  }

  Survey { structs, literals, instances, pointer_size } = take survey
  var pinned = take structs
  for edit subject in pinned {
    if subject.declaration?.place is some(place) and @covers(place.path) {
      subject.pins.push(Pin { reason: :excluded, place })
    }
  }

  for literal in literals {
    if literal.unkeyed_starts.is_empty() or not @covers(literal.place.path) { continue }
    edit pins = pinned[literal.index].pins
    if not pins.any(pin => pin.reason is :built_in_excluded) {
      pins.push(Pin { reason: :built_in_excluded, place: literal.place })
    }
  }

  Survey { structs: pinned, literals, instances, pointer_size }
}

spec fn Exclusions.declares(self, subject: Struct) -> Bool {
  subject.declaration is some(declaration) and @covers(declaration.place.path)
}

spec fn Exclusions.builds_by_position(self, literals: [StructLiteral], index: Int) -> Bool {
  any literal in literals {
    literal.index == index and not literal.unkeyed_starts.is_empty() and @covers(literal.place.path)
  }
}

// All that Go found is still there, and the only additions are pins for excluded folders.
pub spec fn only_adds_pins(found: Survey, pinned: Survey) -> Bool {
  pinned.literals == found.literals
    and pinned.instances == found.instances
    and pinned.pointer_size == found.pointer_size
    and pinned.structs.size == found.structs.size
    and every at, was in found.structs { is_same_but_for_exclusion(was, pinned.structs[at]) }
}

spec fn is_same_but_for_exclusion(was: Struct, now: Struct) -> Bool {
  now == Struct { ..was, pins: now.pins }
    and now.pins.size >= was.pins.size
    and every at, pin in now.pins {
      if at < was.pins.size {
        pin == was.pins[at]
      } else {
        pin.reason is :excluded | :built_in_excluded
      }
    }
}
