# Notes

## Open questions
None.

## Rules that must always hold
README.md's limits list the cases that padtrim is known to miss.

1. Every new size in the report is the size that Go's type checker gives that struct in the module as it's really rewritten.
2. A struct that's marked as fixed never changes, and nor does a struct that's stored inside it, in any of the module's builds.
3. A struct that wouldn't shrink is left as it is.
4. Every literal still gives each field its original value, even if a run is killed halfway through writing.
5. No field is lost or repeated, and in a struct that's reordered, fields that are marked to stay together end up side by side, in their old order.
6. No file changes without `--write`, or before the rewritten module has passed the type checker. What's saved is exactly what was checked.
7. The bytes that are credited to the changes add up to the total, with the rows for generic structs included, and in heap bytes too.
8. No struct whose bytes the module hands to encoding/binary changes its layout, in any of its builds, whichever interface value carries it there.
9. With `--min-saving`, leaving out any one change that's made would cost at least that many bytes.
10. No file in an excluded folder changes, by even a byte.
11. Excluded structs' live objects stay in the totals.

## Other rules
### Orders and edits
- Generic structs, unnamed structs and structs with a field from C are never reordered.
- Fields that are declared together, as in `x, y int`, stay together.
- With groups, the search for the smallest order stops after 200,000 steps of backtracking, and uses the best so far.
- A literal is repaired by naming its fields, and its values stay in their order.
- A file that's edited is formatted as a whole. Other files aren't touched.

### Markers
- Markers are read only in this module, and not in its dependencies.
- A marker that's misspelled or misplaced is an error. A comment's line counts as misspelled if it begins like a marker, but for its case, its punctuation or a wrong letter. On a type or a field, a marker after other words counts as misplaced, unless it's in double quotes or backticks.
- A second group for one field is an error, and so is a group's name on just one line, even on `x, y int`.
- A remark may follow a marker, and the punctuation before it isn't part of a group's name.
- `//padtrim:fixed` on a pointer, slice, map or channel type fixes the struct that it leads to. On an interface or a func type it's an error.
- A `structs.HostLayout` field, or a blank field that takes up space, counts as a mark of fixed layout.

### Reasons to leave a struct alone
- The report lists a struct as left alone only if it could have shrunk. src/reasons.stet has every reason, and says which is shown if several apply.
- The structs inside one that's left alone are left alone too, unless the only reason is generated code, a conversion, an interchangeable struct, a value for a blank field or an excluded folder.
- An unsafe pointer protects the first struct that it leads to, through any pointers, slices, maps and channels. The pointers in that struct are followed only if it goes straight to a system call, or is cast straight to another type that has pointers. An encoder's known argument, and the arguments and results of assembly code, protect all that they can reach.
- A struct counts as interchangeable if its fields have the same names, in order, as those of an unnamed struct, or of one that a file outside the build declares or names. A library's unnamed struct counts if the module uses the function, variable, field or type that has it, and the place is the first such use.
- On a 32-bit target, whatever stores the operand of a 64-bit atomic operation is left alone. If any such operation is handed its pointer, that covers every 64-bit field whose address is taken.

### Encoders
- An argument is lost if a value could come by a way that isn't followed, even if none does. So it's lost if its slice or its address is handed to other code, apart from fmt and log, or if it comes by an exported field that reflection could set, or by a function, variable or field that a file outside the build names.
- In a file outside the build, an interface value in any of that folder's unbuilt files loses the argument, unless that's an address for encoding/binary.
- An encoder that's used as a func value is lost where it's named. For encoding/asn1, so is a struct that has an interface in it, and the items of a possibly encoded struct's slices are left alone too.
- A struct counts as put in an interface if it's a type argument for a dependency or for reflect. If the module calls reflect's `Value.Interface`, so does all that an interface value leads to.
- A method counts as called through an interface if the module makes such a call and the receiver fits that interface, or if the receiver is put in an interface and any interface has a method like it.

### Unchecked code
- A struct is left alone if code that's never edited names it.
- A file outside the build that imports C, unsafe or an encoding package protects the structs that it names, and those that it can get by the functions, fields and methods that it names, even another unbuilt file's. With encoding/asn1 it protects all that those lead to, and with C or unsafe, all that its generic code may be given.
- In generic code outside the build, any blank field counts as padding.
- A folder with no built file counts if imports connect it to a built package, in either direction and at any remove. Otherwise its encoders protect nothing.
- If a file outside the build declares a function, method, field or variable that this build has too, any struct that only its version gives is left alone. So are the type arguments of a generic type that it declares again. If only its version gives an interface, every encoder's argument is lost.
- Code that can't be checked without C is judged an expression at a time. It protects the structs that it can get only if it names unsafe, an encoder or a system call itself.
- A value that has no type because of C may be anything that goes into an array, a conversion, a type assertion or a call that has lost its type, or that unchecked code can get from those.

### The table and the savings
- Rows for the same type add up, and have to come to less than 2^63 bytes, which with `--heap` are heap bytes. A name that fits two structs is an error, and one that fits none is listed in the report.
- A row for a generic struct's instance counts even if the module never makes that instance, so long as Go would accept it. If the generic struct is fixed, so is what that instance stores. If the instance gets smaller, it's listed as shrinking with its contents, after the declared structs and in the table's order.
- `main.Item` in a row's type arguments means the generic struct's own package if that's a command, and otherwise any of the module's commands.
- A change is credited with the bytes that disappear when it's made, from the inside out. Without `--min-saving`, it's made even if the struct has no live objects.
- With `--heap`, a row is count ÷ batch allocations, rounded up, of batch × size bytes each. An empty allocation takes nothing. Those under 16 bytes with no pointers share 16-byte blocks. One over 32,760 bytes takes whole pages of 8,192. Any other takes the smallest size class that holds it, after an 8-byte header if it has pointers and is over 512 bytes (128 on a 32-bit target).
- An array of no items has no pointers, and nor has a `uintptr`. A blank field's pointers count.
- A batch has to be a whole number from 1 to under 2^63, even in a row that names no struct. A cell of spaces counts as empty.

### `--min-saving`
- The minimum is written in digits alone, and may be of any size.
- Of two changes that are worth the same, the one that's declared last is dropped first, by the bytes of its file's path and then by its position.
- A dropped struct doesn't fix the structs inside it, and its holders are judged with the size that it really has. It doesn't come back, even if a later drop would make it pay.

### `--exclude`
- Names match by their bytes. Parts that are `.`, and extra slashes after the first part, make no difference.
- The go.mod or Go file that a folder needs may be one that padtrim would never edit, as in vendor/ or a module inside this one.
- A struct is declared where its fields are written. So `type B world.A` in an excluded folder doesn't keep A from being reordered, and B with it.
- A struct that an excluded file builds by position is left alone even if an excluded struct stores it. If it's declared in an excluded folder too, that's the reason that's shown.

### Files and folders
- The module and its tests have to compile for the target. go.work is ignored, and a `replace` that points outside the module needs `go mod vendor`.
- vendor/ and modules inside this one are never edited. Nor are the folders that `go build ./...` skips, unless they're imported: testdata, those that begin with a dot or `_`, and those that go.mod ignores.
- These are passed over altogether: .git, another checkout of the module, a dot folder that the user may not read, and files that begin with a dot or `_`, which Go never builds.
- For a linked folder, the imports of every build count, and so does a dependency that's reached by vendor/ or a `replace`. A file behind the link is another module's only if there's a go.mod on its path through the link. What the user may not read there is passed over.
- If a link that would be refused appears while the checks run, nothing is saved.
