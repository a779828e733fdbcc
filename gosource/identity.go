package gosource

// This file finds the structs that can't be reordered without breaking other code, though the
// structs inside them can.

import (
	"go/ast"
	"go/token"
	"go/types"
	"maps"
	"slices"
)

// pinOrder pins only t's own order, which can change only if t is declared in the module.
func (p *pinner) pinOrder(t *types.Struct, reason Reason, pos token.Pos) {
	if reason == Converted || reason == Twinned {
		p.interchanged[fieldNames(t)] = true
	}
	if _, isDeclared := p.declared[t]; isDeclared {
		p.record(t, reason, pos)
	}
}

func (p *pinner) pinOrderUses() {
	twins := p.unchecked.twins(p.pins.placesOf(Unchecked))
	maps.Copy(twins, p.libraryTwins())
	for _, file := range p.Files {
		isGenerated := ast.IsGenerated(file.Syntax)
		named := map[ast.Expr]bool{}
		ast.Inspect(file.Syntax, func(node ast.Node) bool {
			switch node := node.(type) {
			case *ast.TypeSpec:
				named[ast.Unparen(node.Type)] = !node.Assign.IsValid()
			case *ast.StructType:
				t, _ := p.Info.TypeOf(node).(*types.Struct)
				if t != nil && !named[node] {
					twins[fieldNames(t)] = node.Pos()
				} else if isGenerated {
					p.pinOrder(t, Generated, node.Pos())
				}
			case *ast.CallExpr:
				p.pinConverted(node)
			case *ast.CompositeLit:
				p.pinUnrepairable(node, isGenerated)
			}
			return true
		})
	}

	for names := range twins {
		p.interchanged[names] = true
	}

	// A value of an unnamed struct type can be assigned to its twin with no conversion in sight.
	for t := range p.declared {
		if pos, ok := twins[fieldNames(t)]; ok && pos != p.pins[t][Unchecked] { // It isn't its own twin.
			p.pinOrder(t, Twinned, pos)
		}
	}
}

// libraryTwins returns the fieldNames of each unnamed struct in the parts of libraries that the
// module uses, with the first use.
func (p *pinner) libraryTwins() map[string]token.Pos {
	own := map[*types.Package]bool{}
	for _, file := range p.Files {
		own[file.Package] = true
	}
	used := map[types.Type]token.Pos{}
	use := func(object types.Object, pos token.Pos) {
		if !own[object.Pkg()] {
			keepFirst(used, object.Type(), pos)
		}
	}
	for name, object := range p.Info.Uses {
		use(object, name.Pos())
	}
	for _, literal := range p.Literals() {
		if IsPositional(literal.Syntax) {
			for at, value := range literal.Syntax.Elts {
				use(literal.Struct.Field(at), value.Pos())
			}
		}
	}

	twins := map[string]token.Pos{}
	for t, pos := range used {
		for _, part := range p.reachable(partsInUse, t) {
			// Another package's unexported field is never the same as one of ours.
			if unnamed, ok := part.(*types.Struct); ok && !slices.ContainsFunc(slices.Collect(unnamed.Fields()), isUnexported) {
				keepFirst(twins, fieldNames(unnamed), pos)
			}
		}
	}
	return twins
}

func isUnexported(field *types.Var) bool { return !field.Exported() }

// Go converts between two structs only if their fields are in the same order.
func (p *pinner) pinConverted(call *ast.CallExpr) {
	if !p.Info.Types[call.Fun].IsType() || len(call.Args) != 1 {
		return
	}
	for _, from := range possibleStructs(p.Info.TypeOf(call.Args[0])) {
		for _, to := range possibleStructs(p.Info.TypeOf(call.Fun)) {
			if from != to {
				p.pinOrder(from, Converted, call.Pos())
				p.pinOrder(to, Converted, call.Pos())
			}
		}
	}
}

// A literal is repaired by adding its fields' names, which isn't always possible or lasting.
func (p *pinner) pinUnrepairable(literal *ast.CompositeLit, isGenerated bool) {
	structs := possibleStructs(p.Info.TypeOf(literal))
	for _, t := range structs {
		switch {
		case len(structs) > 1:
			p.pinOrder(t, Twinned, literal.Pos())
		case !IsPositional(literal):
		case isGenerated:
			p.pinOrder(t, Generated, literal.Pos())
		case slices.ContainsFunc(slices.Collect(t.Fields()), func(f *types.Var) bool { return f.Name() == "_" }):
			p.pinOrder(t, BlankValue, literal.Pos())
		}
	}
}
