package gosource

// Unchecked code is whatever go/types doesn't see. Nothing there can be repaired, so it's judged by
// the names in it, in a way that errs toward leaving a struct alone. It has four kinds:
//
//   - A cgo file is built and imports "C". It's among the module's Files, but is only partly checked.
//   - A skipped part is a piece of a built file that go/types gave up on, since it depends on a name
//     from C. Its file needn't be a cgo file.
//   - A joined file isn't built, but could share a program with a file that is. Imports connect their
//     folders, in either direction and at any remove.
//   - A detached file isn't built or joined. Only the struct types that it writes and the packages that
//     it imports count.
//
// Joined and detached files are together called unbuilt. They include the files for other targets, and
// those in testdata, vendor/ or an inner module that mention this module.
//
// The files beside this one each have one job:
//
//	unchecked_files.go         finds the three kinds of file
//	unchecked_skipped.go       finds the skipped parts, and what their names mean
//	unchecked_declarations.go  finds what joined files declare, and what this build has instead
//	unchecked_views.go         follows a passage's names to the types that they lead to
//	unchecked_access.go        keeps what that finds for each joined file and skipped part
//	unchecked_generics.go      allows for the instances that only unchecked code makes
//	unchecked_pins.go          pins the structs that it could build or read the bytes of
//	unchecked_losses.go        allows for what it could do with an encoder's arguments

import "go/ast"

// A passage is a part of a file, or the whole of one.
type passage struct {
	*File
	syntax ast.Node
}

// uncheckedCode has all that's known of a module's unchecked code.
type uncheckedCode struct {
	*viewer
	skipped        []skippedPart
	joinedAccess   []*access
	skippedAccess  []*access
	accessAt       map[ast.Node]*access // For each skipped part, by its syntax.
	passagesNaming map[string][]passage // The joined files and skipped parts that have each name.
	untyped        untypedValue
	redeclared     redeclarations
}

func (m *Module) findUncheckedCode(checked typeArguments) *uncheckedCode {
	skipped := m.findSkipped()
	u := &uncheckedCode{
		viewer:  &viewer{m, checked, m.findDeclarations(), m.lookUpSkipped(skipped)},
		skipped: skipped,
	}
	u.findAccess()
	u.redeclared = u.findRedeclarations()
	return u
}
