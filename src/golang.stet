// What Go's own packages are asked to do. golang.go answers the port, with the help of gosource/.
import glue
import grants
import ./layout { Alignment }

// A file of the module, with its path from the module's root.
pub data Source { path: Text, contents: List<u8> }

pub data Target { os: Text, arch: Text, tags: List<Text> }

pub data Place { path: Text, line: Size }

pub data TypeName { import_path: Text, package_name: Text, name: Text }

// A field that stores another of the survey's structs, or an array of them.
pub data Nested { index: Size, copies: Size }

pub data Field {
  name: Text,
  size: Size,
  alignment: Alignment,
  group: Size,  // The position of the first field that this one has to stay with, or else its own.
  nested: Nested?,
}

// Where a struct's fields are written. Offsets count bytes from the start of the file.
pub data Declaration {
  name: TypeName,
  place: Place,
  body_start: Size,        // Just after the opening brace.
  field_ends: List<Size>,  // Fields that are declared together, as in `x, y int`, share an end.
}

// Why a struct can't be reordered. Where its bytes matter, and not just the order of its own
// fields, the structs that it stores can't be either. possibly_encoded is only a precaution, so it
// comes last of those that Go finds. exclusions.stet adds the two after it.
pub table Reason    | fixes_contents: Bool | description: Str {
  marked            | true                 | "marked as fixed"
  host_layout       | true                 | "marked with structs.HostLayout"
  padded_by_hand    | true                 | "padded by hand"
  unsafe_access     | true                 | "reached through package unsafe"
  measured          | true                 | "measured for a constant or a global"
  encoded           | true                 | "encoded in the order of its fields"
  assembly          | true                 | "passed to a function with no Go body"
  atomic_counter    | true                 | "laid out for a 64-bit atomic operation"
  unchecked         | true                 | "named in a file that uses C or isn't in this build"
  generated         | false                | "declared, or built by position, in generated code"
  converted         | false                | "converted to or from another struct"
  twinned           | false                | "interchangeable with another struct"
  blank_value       | false                | "built by position, with a value for a blank field"
  possibly_encoded  | true                 | "possibly encoded in the order of its fields"
  excluded          | false                | "in an excluded folder"
  built_in_excluded | false                | "built by position in an excluded folder"
}

// Only these six are about how or where a struct is written. Any other reason, even one that's
// added later, means that something reads its bytes, which would move if a struct inside it
// changed.
claim every reason: Reason {
  reason.fixes_contents
    == (reason is not :generated | :converted | :twinned | :blank_value | :excluded
      | :built_in_excluded)
}

pub data Pin { reason: Reason, place: Place }

pub data Struct {
  names: List<TypeName>,  // After `type B A`, both name the same struct.
  size: Size,
  has_pointers: Bool,  // As the runtime sees them, at any depth.
  fields: List<Field>,
  pins: List<Pin>,            // In the order of their reasons.
  declaration: Declaration?,  // An unnamed struct or an instance of a generic one has none.
}

// The field that the type checker gives a value to, and a hash of the value's expression.
pub data Value { field: Text, fingerprint: u64 }

pub data StructLiteral {
  index: Size,
  place: Place,
  within: Text,  // Identifies the fields in whose types it's written, if there are any.
  values: List<Value>,
  unkeyed_starts: List<Size>,  // Each value's offset, or nothing if the literal names its fields.
}

// A name that was looked for, and an instance of a generic struct that it may mean.
pub data Instance { name: Text, full_name: Text, index: Size }

// The module's structs, any others that store one of them, and the instances that were looked for.
// Reordering fields doesn't change which struct or literal is at which index.
pub data Survey {
  structs: List<Struct>,
  literals: List<StructLiteral>,
  instances: List<Instance>,
  pointer_size: Size,
} where are_inner_first(structs)

pub fn are_inner_first(structs: [Struct]) -> Bool {
  every at in 0..structs.size {
    structs[at].fields.all(field => field.nested is not some(nested) or nested.index < at)
  }
}

pub foreign type Checker

pub port Go {
  Checker.open(target: Target, go_root: grants.Readable, module_cache: grants.Readable) -> Checker
    fails glue.LibraryError

  // Has each survey include the instances of the module's generic structs that these names mean.
  Checker.look_for(edit self, names: [Text])

  // Type-checks the module and its tests with go/types, and fails with the first error.
  Checker.survey(edit self, sources: [Source]) -> Survey fails glue.LibraryError

  // Returns the folders in which Go would look for one of the module's imports, and which have none
  // of `sources`.
  missing_folders(sources: [Source]) readonly -> List<Text> fails glue.LibraryError

  // Returns the paths of those `others` that would be the module's own, and import its packages.
  importers(sources: [Source], others: [Source]) readonly -> List<Text> fails glue.LibraryError

  // Passes a file through go/format.
  format(source: [u8]) readonly -> List<u8> fails glue.LibraryError
}

pub fn TypeName.full(self) -> Text { "{@import_path}.{@name}" }

pub fn TypeName.short(self) -> Text { "{@package_name}.{@name}" }

pub fn Place.text(self) -> Text { "{@path}:{@line}" }
