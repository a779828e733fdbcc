package gosource

// This file finds what each joined file and each skipped part has access to.

import (
	"cmp"
	"go/ast"
	"go/token"
	"go/types"
	"maps"
	"slices"
)

// An access has what a joined file or a skipped part can get hold of.
type access struct {
	passage
	names      map[string]bool          // Those that go/types didn't see.
	obtainable map[types.Type]token.Pos // The types of the values that it can get.
	inferable  []types.Type             // Those, and any others that Go could infer there.
	hasUntyped bool                     // It can get a value that has no type.
	parameters map[*types.TypeParam]bool
	demands    map[Reason]token.Pos
}

// An untypedValue is any value that has no type. Thousands of passages may have one, so they share this.
type untypedValue struct {
	types    map[types.Type]token.Pos // What it may be.
	standIn  types.Type
	isPinned [everything + 1]bool // For each reach, so that the types are gone through just once.
}

func (u *uncheckedCode) findAccess() {
	for _, file := range u.joinedFiles {
		u.joinedAccess = append(u.joinedAccess, u.accessOfJoined(file))
	}
	for _, part := range u.skipped {
		values, inferred := u.viewOfSkipped(part, ofValues), u.viewOfSkipped(part, ofInferable)
		u.skippedAccess = append(u.skippedAccess, newAccess(part.passage, values, inferred))
	}
	u.addUntyped()

	u.accessAt, u.passagesNaming = map[ast.Node]*access{}, map[string][]passage{}
	for _, code := range u.skippedAccess {
		u.accessAt[code.syntax] = code
	}
	for _, code := range u.allAccess() {
		for name := range code.names {
			u.passagesNaming[name] = append(u.passagesNaming[name], code.passage)
		}
	}
}

func (u *uncheckedCode) allAccess() []*access { return slices.Concat(u.joinedAccess, u.skippedAccess) }

func newAccess(code passage, values, inferred *view) *access {
	return &access{
		passage:    code,
		names:      values.names,
		obtainable: values.types(),
		inferable:  slices.Collect(maps.Keys(inferred.types())),
		parameters: inferred.parameters,
		demands:    inferred.demands,
	}
}

// The type parameters of a joined file's own declarations stand for all that this build's do.
func (u *uncheckedCode) accessOfJoined(file *File) *access {
	values, inferred := u.viewOfFile(file, ofValues), u.viewOfFile(file, ofInferable)
	var own []types.Type
	for _, d := range declarationsIn(file) {
		for _, parameter := range typeParameters(d.builtAs(cmp.Or(d.receiver, d.name))) {
			own = append(own, parameter)
			for _, argument := range u.checkedArguments.actual(parameter) {
				inferred.mentions = append(inferred.mentions, mention{argument, d.syntax.Pos()})
			}
		}
	}
	found := newAccess(passage{file, file.Syntax}, values, inferred)
	found.inferable = append(found.inferable, own...)
	return found
}

// addUntyped gives the untyped value to each passage that can get a value with no type.
func (u *uncheckedCode) addUntyped() {
	u.untyped = untypedValue{types: u.untypedValues(), standIn: newStandIn()}
	mayBeInterface := hasInterface(u.untyped.types)
	for _, code := range u.allAccess() {
		if slices.ContainsFunc(slices.Collect(maps.Keys(code.obtainable)), isUnknown) {
			code.hasUntyped, code.inferable = true, append(code.inferable, u.untyped.standIn)
			if mayBeInterface {
				code.obtainable[anyType] = code.syntax.Pos()
			}
		}
	}
}

// untypedValues returns what a value that has no type may be, if it isn't C's own. That's whatever
// goes into an expression where a Go type is lost, or unchecked code can get from there.
func (u *uncheckedCode) untypedValues() map[types.Type]token.Pos {
	v := u.newView(ofInferable)
	for _, part := range u.skipped {
		ast.Inspect(part.syntax, func(node ast.Node) bool {
			if u.losesType(node) {
				v.addSkipped(node)
			}
			return !u.isChecked(node) && !u.losesType(node)
		})
	}
	for _, code := range u.allAccess() {
		maps.Copy(v.names, code.names)
	}
	return v.types()
}

// accessOfValue returns that of the skipped part that a value is, or nil if the value is checked.
func (u *uncheckedCode) accessOfValue(value ast.Expr) *access { return u.accessAt[ast.Unparen(value)] }

func hasInterface(found map[types.Type]token.Pos) bool {
	for t := range found {
		if types.IsInterface(t) && t != types.Universe.Lookup("error").Type() {
			return true
		}
	}
	return false
}
