package gosource

// This file finds the structs that can't be reordered without breaking other code, though the
// structs inside them can.

import (
	"go/ast"
	"go/token"
	"go/types"
	"maps"
	"slices"
)

// pinOrder pins only t's own order, which can change only if t is declared in the module.
func (p *pinner) pinOrder(t *types.Struct, reason Reason, pos token.Pos) {
	if _, isDeclared := p.declared[t]; isDeclared {
		p.record(t, reason, pos)
	}
}

// interchanges has the fieldNames of the structs that may turn into others.
type interchanges map[string]bool

// pinOrderUses takes the structs that have been pinned for unchecked code.
func (p *pinner) pinOrderUses(unchecked *uncheckedCode, uncheckedPins structPlaces) interchanges {
	interchanged := interchanges{}
	pinInterchanged := func(structs []*types.Struct, reason Reason, pos token.Pos) {
		for _, t := range structs {
			interchanged[fieldNames(t)] = true
			p.pinOrder(t, reason, pos)
		}
	}
	twins := unchecked.twins(uncheckedPins)
	maps.Copy(twins, p.libraryTwins())
	for _, file := range p.Files {
		isGenerated := ast.IsGenerated(file.Syntax)
		named := map[ast.Expr]bool{}
		ast.Inspect(file.Syntax, func(node ast.Node) bool {
			switch node := node.(type) {
			case *ast.TypeSpec:
				named[ast.Unparen(node.Type)] = !node.Assign.IsValid()
			case *ast.StructType:
				t, _ := p.Info.TypeOf(node).(*types.Struct)
				if t != nil && !named[node] {
					twins[fieldNames(t)] = node.Pos()
				} else if isGenerated {
					p.pinOrder(t, Generated, node.Pos())
				}
			case *ast.CallExpr:
				pinInterchanged(p.convertedBy(node), Converted, node.Pos())
			case *ast.CompositeLit:
				if structs := possibleStructs(p.Info.TypeOf(node)); len(structs) > 1 {
					pinInterchanged(structs, Twinned, node.Pos())
				} else if len(structs) == 1 && IsPositional(node) {
					p.pinUnrepairable(structs[0], node.Pos(), isGenerated)
				}
			}
			return true
		})
	}

	for names := range twins {
		interchanged[names] = true
	}

	// A value of an unnamed struct type can be assigned to its twin with no conversion in sight.
	for t := range p.declared {
		if pos, ok := twins[fieldNames(t)]; ok && pos != uncheckedPins[t] { // It isn't its own twin.
			p.pinOrder(t, Twinned, pos)
		}
	}
	return interchanged
}

// libraryTwins returns the fieldNames of each unnamed struct in the parts of libraries that the
// module uses, with the first use.
func (p *pinner) libraryTwins() map[string]token.Pos {
	own := map[*types.Package]bool{}
	for _, file := range p.Files {
		own[file.Package] = true
	}
	used := map[types.Type]token.Pos{}
	use := func(object types.Object, pos token.Pos) {
		if !own[object.Pkg()] {
			keepFirst(used, object.Type(), pos)
		}
	}
	for name, object := range p.Info.Uses {
		use(object, name.Pos())
	}
	for _, literal := range p.Literals() {
		if IsPositional(literal.Syntax) {
			for at, value := range literal.Syntax.Elts {
				use(literal.Struct.Field(at), value.Pos())
			}
		}
	}

	twins := map[string]token.Pos{}
	for t, pos := range used {
		for _, part := range p.reachable(partsInUse, t) {
			// Another package's unexported field is never the same as one of ours.
			if unnamed, ok := part.(*types.Struct); ok && !slices.ContainsFunc(slices.Collect(unnamed.Fields()), isUnexported) {
				keepFirst(twins, fieldNames(unnamed), pos)
			}
		}
	}
	return twins
}

func isUnexported(field *types.Var) bool { return !field.Exported() }

// convertedBy returns the structs that a call converts to or from another. Go does that only if their
// fields are in the same order.
func (m *Module) convertedBy(call *ast.CallExpr) []*types.Struct {
	if !m.Info.Types[call.Fun].IsType() || len(call.Args) != 1 {
		return nil
	}
	var found []*types.Struct
	for _, from := range possibleStructs(m.Info.TypeOf(call.Args[0])) {
		for _, to := range possibleStructs(m.Info.TypeOf(call.Fun)) {
			if from != to {
				found = append(found, from, to)
			}
		}
	}
	return found
}

// A positional literal is repaired by adding its fields' names, which isn't always possible or lasting.
func (p *pinner) pinUnrepairable(t *types.Struct, literal token.Pos, isGenerated bool) {
	if isGenerated {
		p.pinOrder(t, Generated, literal)
	} else if slices.ContainsFunc(slices.Collect(t.Fields()), func(f *types.Var) bool { return f.Name() == "_" }) {
		p.pinOrder(t, BlankValue, literal)
	}
}
