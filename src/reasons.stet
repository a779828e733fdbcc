// The reasons to leave a struct alone, and which of them the report shows if several apply.

// Where a struct's bytes matter, and not just the order of its own fields, the structs that it
// stores can't be reordered either. possibly_encoded is less sure than the reasons above it, since
// it's only a precaution, and the two below it hold only for this run.
pub table Reason    | fixes_contents: Bool | sureness: Int | description: Str {
  marked            | true                 | 2             | "marked as fixed"
  host_layout       | true                 | 2             | "marked with structs.HostLayout"
  padded_by_hand    | true                 | 2             | "padded by hand"
  unsafe_access     | true                 | 2             | "reached through package unsafe"
  measured          | true                 | 2             | "measured for a constant or a global"
  encoded           | true                 | 2             | "encoded in the order of its fields"
  assembly          | true                 | 2             | "passed to a function with no Go body"
  atomic_counter    | true                 | 2             | "laid out for a 64-bit atomic operation"
  unchecked         | true                 | 2             | "named in a file that uses C or isn't in this build"
  generated         | false                | 2             | "declared, or built by position, in generated code"
  converted         | false                | 2             | "converted to or from another struct"
  twinned           | false                | 2             | "interchangeable with another struct"
  blank_value       | false                | 2             | "built by position, with a value for a blank field"
  possibly_encoded  | true                 | 1             | "possibly encoded in the order of its fields"
  excluded          | false                | 0             | "in an excluded folder"
  built_in_excluded | false                | 0             | "built by position in an excluded folder"
}

// Only these six are about how or where a struct is written. Any other reason, even one that's
// added later, means that something reads its bytes, which would move if a struct inside it
// changed.
claim every reason: Reason {
  reason.fixes_contents
    == (reason is not :generated | :converted | :twinned | :blank_value | :excluded
      | :built_in_excluded)
}

// The table has the surest reasons first, so first_listed never passes over a surer one.
claim every above: Reason, below: Reason {
  if Int(above) < Int(below) { above.sureness >= below.sureness }
}

pub data Place { path: Text, line: Size }

pub fn Place.text(self) -> Text { "{@path}:{@line}" }

// A reason to leave one struct alone, and the first place where it applies.
pub data Pin { reason: Reason, place: Place }

// A struct's own pin is shown before one that it gets from a holder, unless that one is surer.
pub fn pin_to_show(own: [Pin], from_holder: Pin?) -> Pin? {
  claim (result is none) == (own.is_empty() and from_holder is none)

  other = from_holder else return first_listed(own)
  surer_of(first_listed(own), other)
}

// Returns the one of a struct's own pins that the structs stored in it get, if there is one.
pub fn pin_for_contents(own: [Pin]) -> Pin? {
  claim (result is not none) == own.any(pin => pin.reason.fixes_contents)

  first_listed(own.filter(pin => pin.reason.fixes_contents))
}

// A pin gives way only to a surer one.
pub fn surer_of(earlier: Pin?, later: Pin) -> Pin {
  if earlier is some(pin) and pin.reason.sureness >= later.reason.sureness { pin } else { later }
}

// A struct's own pins go by the order of the table, whichever was added first.
fn first_listed(pins: [Pin]) -> Pin? {
  claim (result is none) == pins.is_empty()

  pins.min_by(pin => Int(pin.reason))
}
