package gosource

// This file allows for the instances that only unchecked code makes. Their type arguments are
// inferred, and needn't be written anywhere, so they may be any type that the code comes across.

import (
	"go/ast"
	"go/token"
	"go/types"
	"maps"
	"slices"
)

// allArguments returns the checked code's type arguments together with those.
func (u *uncheckedCode) allArguments() typeArguments {
	all := maps.Clone(u.checkedArguments)
	all[u.untyped.standIn] = slices.Collect(maps.Keys(u.untyped.types))
	for _, code := range u.allAccess() {
		if len(code.parameters) == 0 {
			continue
		}

		// An interface would have an encoder's argument count as lost, so it takes a value of one.
		arguments := slices.DeleteFunc(slices.Clone(code.inferable), func(t types.Type) bool {
			return !is[*types.TypeParam](t) && slices.ContainsFunc(all.reachable(elements, t), types.IsInterface)
		})
		if hasInterface(code.obtainable) {
			arguments = append(arguments, anyType)
		}
		standIn := newStandIn()
		all[standIn] = arguments
		for parameter := range code.parameters {
			all[parameter] = append(all[parameter], standIn)
		}
	}
	return all
}

// A stand-in is a type parameter that's made up, so that one list of arguments can be shared.
func newStandIn() types.Type {
	return types.NewTypeParam(types.NewTypeName(token.NoPos, nil, "_", nil), anyType)
}

// addDemands adds the reasons that a joined file's generic code gives to keep its arguments' layout.
// An encoder isn't among them, since there its argument counts as lost.
func addDemands(declaration passage, demands map[Reason]token.Pos) {
	if declaration.imports("C") || declaration.imports("unsafe") {
		keepFirst(demands, Unchecked, declaration.syntax.Pos())
	}
	for node := range ast.Preorder(declaration.syntax) {
		switch node := node.(type) {
		case *ast.GenDecl:
			for _, spec := range node.Specs {
				if spec, ok := spec.(*ast.TypeSpec); ok && slices.ContainsFunc(comments(node.Doc, spec.Doc, spec.Comment), saysFixed) {
					keepFirst(demands, Marked, spec.Pos())
				}
			}
		case *ast.StructType:
			for _, field := range node.Fields.List {
				if slices.ContainsFunc(field.Names, func(name *ast.Ident) bool { return name.Name == "_" }) {
					keepFirst(demands, PaddedByHand, field.Pos())
				}
			}
		case *ast.Ident:
			if node.Name == "HostLayout" {
				keepFirst(demands, HostLayout, node.Pos())
			}
		}
	}
}
