package gosource

// This file answers the questions about syntax that several analyses ask.

import (
	"go/ast"
	"go/types"
	"slices"
)

// has is true if there's a T at or below the node.
func has[T ast.Node](top ast.Node) bool {
	for node := range ast.Preorder(top) {
		if is[T](node) {
			return true
		}
	}
	return false
}

func comments(groups ...*ast.CommentGroup) []*ast.Comment {
	var all []*ast.Comment
	for _, group := range groups {
		if group != nil {
			all = append(all, group.List...)
		}
	}
	return all
}

// isGeneric is true of a generic function or type, and of a method of such a type.
func isGeneric(declaration ast.Node) bool {
	switch declaration := declaration.(type) {
	case *ast.FuncDecl:
		receiver := declaration.Recv
		return declaration.Type.TypeParams != nil || receiver != nil && (has[*ast.IndexExpr](receiver) || has[*ast.IndexListExpr](receiver))
	case *ast.GenDecl:
		return slices.ContainsFunc(declaration.Specs, func(spec ast.Spec) bool {
			return is[*ast.TypeSpec](spec) && spec.(*ast.TypeSpec).TypeParams != nil
		})
	}
	return false
}

// callee returns the function that a call names, or nil.
func (m *Module) callee(call *ast.CallExpr) types.Object {
	switch function := ast.Unparen(call.Fun).(type) {
	case *ast.Ident:
		return m.Info.Uses[function]
	case *ast.SelectorExpr:
		if m.Info.Selections[function] == nil {
			return m.Info.Uses[function.Sel]
		}
	}
	return nil
}

// unconverted returns the x in A(B(x)), and whether one of the conversions is to unsafe.Pointer.
func (m *Module) unconverted(expr ast.Expr) (ast.Expr, bool) {
	call, ok := ast.Unparen(expr).(*ast.CallExpr)
	if !ok || !m.Info.Types[call.Fun].IsType() {
		return ast.Unparen(expr), false
	}
	inner, isUnsafe := m.unconverted(call.Args[0])
	return inner, isUnsafe || isUnsafePointer(m.Info.TypeOf(call.Fun))
}

// variableAt returns the variable or field that an expression is, or is an item of, or else nil.
func (m *Module) variableAt(expr ast.Expr) *types.Var {
	switch expr := ast.Unparen(expr).(type) {
	case *ast.Ident:
		if variable, ok := m.Info.ObjectOf(expr).(*types.Var); ok {
			return variable.Origin()
		}
	case *ast.SelectorExpr:
		return m.variableAt(expr.Sel)
	case *ast.IndexExpr:
		if t := m.Info.TypeOf(expr.X); t != nil && is[*types.Array](t.Underlying()) {
			return m.variableAt(expr.X)
		}
	}
	return nil
}

// valueTypes returns the type of each value, or of each result if there's one call that has several.
func (m *Module) valueTypes(values []ast.Expr) []types.Type {
	var found []types.Type
	for _, value := range values {
		if results, ok := m.Info.TypeOf(value).(*types.Tuple); ok {
			return typesOf(results)
		}
		found = append(found, m.Info.TypeOf(value))
	}
	return found
}
