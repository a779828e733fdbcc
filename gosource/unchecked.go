package gosource

// This file protects the code that the type checker doesn't see: files for other targets, modules
// inside this one, vendored code that imports it, examples in testdata, and whatever touches C.
// Nothing there can be repaired, so it goes by names, and errs toward leaving a struct alone.

import (
	"go/ast"
	"go/token"
	"go/types"
	"slices"
	"strconv"
	"strings"
)

// pinUncheckedNames pins the structs that such code could build by position.
func (p *pinner) pinUncheckedNames() {
	pinNames := func(file *File, nodes []ast.Node, readsBytes bool) {
		for _, name := range namesUsed(nodes, readsBytes) {
			for _, pkg := range file.visible {
				p.pinBuildable(pkg.Scope().Lookup(name.Name), name.Pos())
			}
			p.pinBuildable(p.Info.Uses[name], name.Pos())
		}
	}
	for _, file := range p.Unchecked {
		pinNames(file, []ast.Node{file.Syntax}, file.canReadBytes())
	}
	for _, file := range p.Files {
		pinNames(file, p.untyped(file), false)
	}
}

// pinUncheckedBytes pins those whose bytes it could depend on.
func (p *pinner) pinUncheckedBytes() {
	for _, file := range p.Unchecked {
		if file.canReadBytes() && (file.Package != nil || file.isJoined) {
			for t, pos := range p.viewOf(passage{file, file.Syntax}, false).types() {
				p.pinLayout(t, stored, Unchecked, pos)
			}
		}
		if file.isJoined {
			p.pinRedeclared(file)
		}
	}
	p.pinUnbuiltGenerics()
}

// uncheckedTwins returns the fieldNames of each struct that unchecked code declares or names. The
// code may convert a value to one of them, without ever naming the value's own type.
func (p *pinner) uncheckedTwins() map[string]token.Pos {
	twins := map[string]token.Pos{}
	for t, pins := range p.pins {
		if pos, ok := pins[Unchecked]; ok {
			keepFirst(twins, fieldNames(t), pos)
		}
	}
	for _, file := range p.Unchecked {
		for node := range ast.Preorder(file.Syntax) {
			if syntax, ok := node.(*ast.StructType); ok {
				keepFirst(twins, writtenFieldNames(syntax), syntax.Pos())
			}
		}
	}
	return twins
}

// writtenFieldNames is fieldNames for a struct that hasn't been type-checked.
func writtenFieldNames(syntax *ast.StructType) string {
	var names []string
	for _, field := range syntax.Fields.List {
		for _, name := range field.Names {
			names = append(names, name.Name)
		}
		if field.Names == nil { // An embedded *p.T[A] is named T.
			embedded, _, _ := strings.Cut(types.ExprString(field.Type), "[")
			names = append(names, embedded[strings.LastIndexAny(embedded, "*.")+1:])
		}
	}
	return strings.Join(names, " ")
}

func importPaths(file *ast.File) []string {
	var paths []string
	for _, spec := range file.Imports {
		importPath, _ := strconv.Unquote(spec.Path.Value)
		paths = append(paths, importPath)
	}
	return paths
}

func (file *File) canReadBytes() bool {
	return slices.ContainsFunc(importPaths(file.Syntax), func(importPath string) bool {
		return importPath == "C" || importPath == "unsafe" || strings.HasPrefix(importPath, "encoding/")
	})
}

// untyped returns the arrays and literals that the type checker gave up on in silence. It does so
// with [N]T if N comes from C, even in a file that doesn't import "C".
func (m *Module) untyped(file *File) []ast.Node {
	var found []ast.Node
	ast.Inspect(file.Syntax, func(node ast.Node) bool {
		switch node.(type) {
		case *ast.ArrayType, *ast.CompositeLit:
			if t := m.Info.TypeOf(node.(ast.Expr)); t == nil || t.Underlying() == types.Typ[types.Invalid] {
				found = append(found, node)
				return false
			}
		}
		return true
	})
	return found
}

// namesUsed leaves out the names in a function's signature, as a literal has to name its type
// again. That doesn't hold for a file that may get at a parameter's bytes, or for a generic
// receiver, which gives new names to its type parameters.
func namesUsed(nodes []ast.Node, readsBytes bool) []*ast.Ident {
	var names []*ast.Ident
	signatures := map[*ast.FieldList]bool{}
	for _, top := range nodes {
		ast.Inspect(top, func(node ast.Node) bool {
			switch node := node.(type) {
			case *ast.FuncDecl:
				signatures[node.Recv] = node.Recv != nil && !isGeneric(node)
				signatures[node.Type.Params], signatures[node.Type.Results] = node.Body != nil, node.Body != nil
			case *ast.FieldList:
				return readsBytes || !signatures[node] || has[*ast.CompositeLit](node)
			case *ast.Ident:
				names = append(names, node)
			}
			return true
		})
	}
	return names
}

// has is true if there's a T at or below the node.
func has[T ast.Node](top ast.Node) bool {
	for node := range ast.Preorder(top) {
		if is[T](node) {
			return true
		}
	}
	return false
}

// pinBuildable pins the structs that a literal of a type can build without naming them, as
// Players{{1, 2}} does. A constraint stands for every type that it allows.
func (p *pinner) pinBuildable(object types.Object, pos token.Pos) {
	if !is[*types.TypeName](object) {
		return
	}
	p.pinLayout(object.Type(), nearest, Unchecked, pos)
	if generic, ok := object.Type().(*types.Named); ok {
		for parameter := range generic.TypeParams().TypeParams() {
			p.pinLayout(parameter.Constraint(), nearest, Unchecked, pos)
		}
	}
}
