package gosource

// This file lists the code that the type checker didn't see, with what each piece of it can get.

import (
	"cmp"
	"go/ast"
	"go/token"
	"go/types"
	"maps"
	"slices"
)

// An unseenPassage is a skipped part of a built file, or else a file that's outside the build and
// could share a program with one that's in it.
type unseenPassage struct {
	passage
	names      map[string]bool          // Those that go/types didn't see.
	obtainable map[types.Type]token.Pos // The types of the values that it can get.
	inferable  []types.Type             // Those, and any others that Go could infer there.
	hasUntyped bool                     // It can get a value that has no type.
	parameters map[*types.TypeParam]bool
	demands    map[Reason]token.Pos
}

// An untypedValue is any value that has no type. Thousands of passages may have one, so they share this.
type untypedValue struct {
	types    map[types.Type]token.Pos // What it may be.
	standIn  types.Type
	isPinned [everything + 1]bool
}

func (p *pinner) findUnseen() []unseenPassage {
	var found []unseenPassage
	for _, file := range p.joinedFiles {
		found = append(found, p.examine(passage{file, file.Syntax}, declarationsIn(file)))
	}
	for _, part := range p.skipped {
		found = append(found, p.examine(part.passage, nil))
	}

	p.untyped.types = p.untypedValues(found)
	p.untyped.standIn = p.standInFor(slices.Collect(maps.Keys(p.untyped.types)))
	mayBeInterface := hasInterface(p.untyped.types)
	for at, code := range found {
		if slices.ContainsFunc(slices.Collect(maps.Keys(code.obtainable)), isUnknown) {
			found[at].hasUntyped, found[at].inferable = true, append(code.inferable, p.untyped.standIn)
			if mayBeInterface {
				code.obtainable[anyType] = code.syntax.Pos()
			}
		}
	}
	return found
}

func (p *pinner) indexUnseen() {
	p.unseenAt, p.unseenNames = map[ast.Node]unseenPassage{}, map[string][]passage{}
	for _, code := range p.unseen {
		p.unseenAt[code.syntax] = code
		for name := range code.names {
			p.unseenNames[name] = append(p.unseenNames[name], code.passage)
		}
	}
}

// The type parameters of an unbuilt file's own declarations stand for all that this build's do.
func (p *pinner) examine(code passage, own []declaration) unseenPassage {
	values, all := p.viewOf(code, false), p.viewOf(code, true)
	var inferable []types.Type
	for _, d := range own {
		for _, parameter := range typeParameters(d.builtAs(cmp.Or(d.receiver, d.name))) {
			inferable = append(inferable, parameter)
			for _, argument := range p.actual(parameter) {
				all.mentions = append(all.mentions, mention{argument, d.syntax.Pos()})
			}
		}
	}
	inferable = slices.AppendSeq(inferable, maps.Keys(all.types()))
	return unseenPassage{code, values.names, values.types(), inferable, false, all.parameters, all.demands}
}

// untypedValues returns what a value that has no type may be, if it isn't C's own. That's whatever
// goes into an expression where a Go type is lost, or any unseen code can get from there.
func (p *pinner) untypedValues(unseen []unseenPassage) map[types.Type]token.Pos {
	v := p.newView(true)
	for _, part := range p.skipped {
		ast.Inspect(part.syntax, func(node ast.Node) bool {
			if p.losesType(node) {
				v.add(passage{part.File, node}, token.NoPos)
			}
			return !p.isChecked(node) && !p.losesType(node)
		})
	}
	for _, code := range unseen {
		maps.Copy(v.names, code.names)
	}
	return v.types()
}

// pinObtainable pins all that a passage can get.
func (p *pinner) pinObtainable(code unseenPassage, reach reach) {
	p.pinEach(code.obtainable, reach)
	if code.hasUntyped && !p.untyped.isPinned[reach] {
		p.untyped.isPinned[reach] = true
		p.pinEach(p.untyped.types, reach)
	}
}

// skippedAt returns the skipped part that a value is, or else one that can get nothing.
func (p *pinner) skippedAt(value ast.Expr) unseenPassage { return p.unseenAt[ast.Unparen(value)] }

func hasInterface(found map[types.Type]token.Pos) bool {
	for t := range found {
		if types.IsInterface(t) && t != types.Universe.Lookup("error").Type() {
			return true
		}
	}
	return false
}
