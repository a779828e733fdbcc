package gosource

// This file allows for the instances that only unchecked code makes. Their type arguments are
// inferred, and needn't be written anywhere, so they may be any type that the code comes across.

import (
	"go/ast"
	"go/token"
	"go/types"
	"slices"
)

// addUnseenArguments lets the type parameters that such code uses stand for those types.
func (p *pinner) addUnseenArguments() {
	for _, code := range p.unseen {
		if len(code.parameters) == 0 {
			continue
		}

		// An interface would have an encoder's argument count as lost, so it takes a value of one.
		arguments := slices.DeleteFunc(slices.Clone(code.inferable), func(t types.Type) bool {
			return !is[*types.TypeParam](t) && slices.ContainsFunc(p.reachable(elements, t), types.IsInterface)
		})
		if hasInterface(code.obtainable) {
			arguments = append(arguments, anyType)
		}
		standIn := p.standInFor(arguments)
		for parameter := range code.parameters {
			p.arguments[parameter] = append(p.arguments[parameter], standIn)
		}
	}
}

// standInFor makes a type parameter that stands for any of these types.
func (p *pinner) standInFor(arguments []types.Type) types.Type {
	standIn := types.NewTypeParam(types.NewTypeName(token.NoPos, nil, "_", nil), anyType)
	p.arguments[standIn] = arguments
	return standIn
}

// pinUnbuiltGenerics does as much for generic code that's itself outside the build.
func (p *pinner) pinUnbuiltGenerics() {
	for _, code := range p.unseen {
		for reason, pos := range code.demands {
			for _, t := range code.inferable {
				p.pinLayout(t, stored, reason, pos)
			}
		}
	}
}

// addDemands adds the reasons that an unbuilt generic declaration gives to keep its arguments' layout.
// An encoder isn't among them, since there its argument counts as lost.
func addDemands(declaration passage, demands map[Reason]token.Pos) {
	if declaration.imports("C") || declaration.imports("unsafe") {
		keepFirst(demands, Unchecked, declaration.syntax.Pos())
	}
	for node := range ast.Preorder(declaration.syntax) {
		switch node := node.(type) {
		case *ast.GenDecl:
			for _, spec := range node.Specs {
				if spec, ok := spec.(*ast.TypeSpec); ok && slices.ContainsFunc(comments(node.Doc, spec.Doc, spec.Comment), saysFixed) {
					keepFirst(demands, Marked, spec.Pos())
				}
			}
		case *ast.StructType:
			for _, field := range node.Fields.List {
				if slices.ContainsFunc(field.Names, func(name *ast.Ident) bool { return name.Name == "_" }) {
					keepFirst(demands, PaddedByHand, field.Pos())
				}
			}
		case *ast.Ident:
			if node.Name == "HostLayout" {
				keepFirst(demands, HostLayout, node.Pos())
			}
		}
	}
}
