package gosource

// This file finds the parts of the built files that can't be checked without C. go/types gives up on
// those in silence, even in a file that doesn't import "C". It has no type for an expression that
// depends on a name from C, and never looks at a map's value if the key is one.

import (
	"go/ast"
	"go/token"
	"go/types"
	"slices"
)

// A skippedPart is a node that lacks a type. It's as large as it can be, though there may be checked
// expressions within it.
type skippedPart struct {
	passage
	within types.Type // If it's a literal that leaves its type out, that of the literal around it.
}

func (m *Module) findSkipped() []skippedPart {
	var found []skippedPart
	dependsOnC := map[*types.Package]bool{}
	for _, file := range m.Files {
		if _, ok := dependsOnC[file.Package]; !ok {
			dependsOnC[file.Package] = packagesOf(file)["C"] != nil
		}
		if !dependsOnC[file.Package] {
			continue
		}
		var isInPart []bool // For each node on the path.
		inspectPaths(file.Syntax, func(path nodePath) {
			isInPart = isInPart[:len(path)-1]
			isInside := len(isInPart) > 0 && isInPart[len(isInPart)-1]
			lacksType := m.lacksType(path.node())
			if lacksType && !isInside {
				found = append(found, skippedPart{passage{file, path.node()}, m.impliedBy(path)})
			}
			isInPart = append(isInPart, lacksType || isInside && !m.isChecked(path.node()))
		})
	}
	return found
}

func (m *Module) impliedBy(path nodePath) types.Type {
	if literal, ok := path.node().(*ast.CompositeLit); ok && literal.Type == nil {
		for _, outer := range slices.Backward(path.parent()) {
			if outer, ok := outer.(*ast.CompositeLit); ok {
				return m.Info.TypeOf(outer)
			}
		}
	}
	return nil
}

func isUnknown(t types.Type) bool { return t == nil || t.Underlying() == types.Typ[types.Invalid] }

// lacksType is true of an expression that has no type, and of a statement that stores a value in one.
func (m *Module) lacksType(node ast.Node) bool {
	switch node := node.(type) {
	case *ast.Ident:
		switch object := m.Info.Uses[node].(type) {
		case nil:
			_, isDefined := m.Info.Defs[node]
			return !isDefined && node.Name != "_"
		case *types.Var, *types.Const, *types.TypeName:
			return isUnknown(object.Type())
		}
	case *ast.AssignStmt:
		return slices.ContainsFunc(node.Lhs, func(target ast.Expr) bool { return m.lacksType(ast.Unparen(target)) })
	case *ast.SendStmt:
		return m.lacksType(ast.Unparen(node.Chan))
	case *ast.CallExpr:
		return isUnknown(m.Info.TypeOf(node)) || m.lacksInstance(node.Fun) || slices.ContainsFunc(node.Args, m.lacksInstance)
	case *ast.SelectorExpr:
		return m.lacksType(node.Sel)
	case *ast.BasicLit, *ast.Ellipsis, *ast.FuncType, *ast.KeyValueExpr, *ast.ParenExpr:
		// These needn't have a type of their own.
	case *ast.TypeAssertExpr:
		return node.Type != nil && isUnknown(m.Info.TypeOf(node))
	case ast.Expr:
		return isUnknown(m.Info.TypeOf(node))
	}
	return false
}

// isChecked is true of an expression whose type is known, though those of its parts may not be.
func (m *Module) isChecked(node ast.Node) bool {
	expr, ok := node.(ast.Expr)
	return ok && !isUnknown(m.Info.Types[expr].Type) && !m.lacksType(expr) && !m.lacksInstance(expr)
}

// losesType is true of an expression that has no type though it may have one in Go, such as [N]T,
// or a conversion or a generic call with an argument from C.
func (m *Module) losesType(node ast.Node) bool {
	switch node := node.(type) {
	case *ast.ArrayType:
		return m.Info.TypeOf(node) != nil && m.lacksType(node)
	case *ast.CallExpr:
		return isUnknown(m.Info.TypeOf(node)) && !m.lacksType(ast.Unparen(node.Fun))
	case *ast.TypeAssertExpr:
		return m.lacksType(node)
	}
	return false
}

// lacksInstance is true of a generic function whose type arguments couldn't be inferred.
func (m *Module) lacksInstance(expr ast.Expr) bool {
	switch expr := ast.Unparen(expr).(type) {
	case *ast.Ident:
		function, ok := m.Info.Uses[expr].(*types.Func)
		return ok && function.Signature().TypeParams() != nil && m.Info.Instances[expr].Type == nil
	case *ast.SelectorExpr:
		return m.lacksInstance(expr.Sel)
	case *ast.IndexExpr:
		return m.lacksInstance(expr.X)
	case *ast.IndexListExpr:
		return m.lacksInstance(expr.X)
	}
	return false
}

// lookUpSkipped returns what the names in those parts mean, going by their scopes where go/types
// didn't say. That leaves out a field or a method of a value that has no type.
func (m *Module) lookUpSkipped(parts []skippedPart) map[*ast.Ident]types.Object {
	found := map[*ast.Ident]types.Object{}
	for _, part := range parts {
		selectedFrom := map[*ast.Ident]*ast.Ident{}
		for node := range ast.Preorder(part.syntax) {
			switch node := node.(type) {
			case *ast.SelectorExpr:
				selectedFrom[node.Sel], _ = node.X.(*ast.Ident)
			case *ast.Ident:
				object := m.Info.ObjectOf(node)
				if from, isSelected := selectedFrom[node]; object == nil && !isSelected {
					object = lookUpAt(part.Package, node.Name, node.Pos())
				} else if imported, ok := found[from].(*types.PkgName); ok {
					object = imported.Imported().Scope().Lookup(node.Name)
				}
				found[node] = object
			}
		}
	}
	return found
}

func lookUpAt(pkg *types.Package, name string, pos token.Pos) types.Object {
	_, object := pkg.Scope().Innermost(pos).LookupParent(name, pos)
	return object
}
