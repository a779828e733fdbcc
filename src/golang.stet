// What Go's own packages are asked to do. golang.go answers the port, with the help of gosource/.
import glue
import grants
import ./layout { Alignment }
import ./reasons { Pin, Place }

// A file of the module, with its path from the module's root.
pub data Source { path: Text, contents: List<u8> }

pub data Target { os: Text, arch: Text, tags: List<Text> }

pub data TypeName { import_path: Text, package_name: Text, name: Text }

// A field that stores another of the survey's structs, or an array of them.
pub data Nested { index: Size, copies: Size }

pub data Field {
  name: Text,
  size: Size,
  alignment: Alignment,
  group: Size,  // The position of the first field that this one has to stay with, or else its own.
  nested: Nested?,
}

// Where a struct's fields are written. Offsets count bytes from the start of the file.
pub data Declaration {
  name: TypeName,
  place: Place,
  body_start: Size,        // Just after the opening brace.
  field_ends: List<Size>,  // Fields that are declared together, as in `x, y int`, share an end.
}

pub data Struct {
  names: List<TypeName>,  // After `type B A`, both name the same struct.
  size: Size,
  has_pointers: Bool,  // As the runtime sees them, at any depth.
  fields: List<Field>,
  pins: List<Pin>,            // At most one for each reason.
  declaration: Declaration?,  // An unnamed struct or an instance of a generic one has none.
}

// The field that the type checker gives a value to, and a hash of the value's expression.
pub data Value { field: Text, fingerprint: u64 }

pub data StructLiteral {
  index: Size,
  place: Place,
  within: Text,  // Identifies the fields in whose types it's written, if there are any.
  values: List<Value>,
  unkeyed_starts: List<Size>,  // Each value's offset, or nothing if the literal names its fields.
}

// A name that was looked for, and an instance of a generic struct that it may mean.
pub data Instance { name: Text, full_name: Text, index: Size }

// The module's structs, any others that store one of them, and the instances that were looked for.
// Reordering fields doesn't change which struct or literal is at which index.
pub data Survey {
  structs: List<Struct>,
  literals: List<StructLiteral>,
  instances: List<Instance>,
  pointer_size: Size,
} where are_inner_first(structs)

pub fn are_inner_first(structs: [Struct]) -> Bool {
  every at in 0..structs.size {
    structs[at].fields.all(field => field.nested is not some(nested) or nested.index < at)
  }
}

pub foreign type Checker

pub port Go {
  Checker.open(target: Target, go_root: grants.Readable, module_cache: grants.Readable) -> Checker
    fails glue.LibraryError

  // Has each survey include the instances of the module's generic structs that these names mean.
  Checker.look_for(edit self, names: [Text])

  // Type-checks the module and its tests with go/types, and fails with the first error.
  Checker.survey(edit self, sources: [Source]) -> Survey fails glue.LibraryError

  // Returns the folders in which Go would look for one of the module's imports, and which have none
  // of `sources`.
  missing_folders(sources: [Source]) readonly -> List<Text> fails glue.LibraryError

  // Returns the paths of those `others` that would be the module's own, and import its packages.
  importers(sources: [Source], others: [Source]) readonly -> List<Text> fails glue.LibraryError

  // Passes a file through go/format.
  format(source: [u8]) readonly -> List<u8> fails glue.LibraryError
}

pub fn TypeName.full(self) -> Text { "{@import_path}.{@name}" }

pub fn TypeName.short(self) -> Text { "{@package_name}.{@name}" }
