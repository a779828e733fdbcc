package gosource

// This file pins the structs that unchecked code could build by position, or read the bytes of.

import (
	"go/ast"
	"go/token"
	"go/types"
	"slices"
	"strings"
)

// pinNames pins the structs that it could build by position.
func (u *uncheckedCode) pinNames(p *pinner) {
	for _, file := range u.allUncheckedFiles() {
		namesIn := namesOutsideSignatures
		if file.canReadBytes() { // It may get at a parameter's bytes.
			namesIn = allNames
		}
		for _, name := range namesIn(file.Syntax) {
			for _, pkg := range file.visible {
				p.pinBuildable(pkg.Scope().Lookup(name.Name), name.Pos())
			}
			p.pinBuildable(u.Info.Uses[name], name.Pos())
		}
	}
	for _, part := range u.skipped {
		p.pinLayout(part.within, nearest, Unchecked, part.syntax.Pos())
		for _, name := range namesOutsideSignatures(part.syntax) {
			p.pinBuildable(u.meanings[name], name.Pos())
		}
	}
}

// pinBytes pins those whose bytes it could depend on.
func (u *uncheckedCode) pinBytes(p *pinner) {
	for _, file := range u.cgoFiles {
		p.pinEach(u.viewOfFile(file, ofValues).types(), file.reachOfBytes())
	}
	for _, code := range u.joinedAccess {
		if code.canReadBytes() {
			u.pinObtainable(p, code, code.reachOfBytes())
		}
	}
	p.pinEach(u.redeclared.gained, stored)
	for _, code := range u.skippedAccess {
		u.pinSkippedBytes(p, code)
	}

	// A joined file's generic code may be given any type that could be inferred where it's used.
	for _, code := range u.allAccess() {
		for reason, pos := range code.demands {
			for _, t := range code.inferable {
				p.pinLayout(t, stored, reason, pos)
			}
		}
	}
}

// A skipped part is judged by what it names, and not by what its file imports.
func (u *uncheckedCode) pinSkippedBytes(p *pinner, code *access) {
	for _, name := range allNames(code.syntax) {
		switch object := u.meanings[name]; {
		case object == nil:
		case encoderOf(object) == asn1Encoder, is[*types.Func](object) && isSystemCall(object):
			u.pinObtainable(p, code, everything)
		case encoderOf(object) != "", object.Pkg() == types.Unsafe, isUnsafePointer(object.Type()):
			u.pinObtainable(p, code, stored)
		}
	}
}

// pinObtainable pins all that a passage can get.
func (u *uncheckedCode) pinObtainable(p *pinner, code *access, reach reach) {
	p.pinEach(code.obtainable, reach)
	if code.hasUntyped && !u.untyped.isPinned[reach] {
		u.untyped.isPinned[reach] = true
		p.pinEach(u.untyped.types, reach)
	}
}

func (p *pinner) pinEach(found map[types.Type]token.Pos, reach reach) {
	for t, pos := range found {
		p.pinLayout(t, reach, Unchecked, pos)
	}
}

// twins returns the fieldNames of each struct that unchecked code declares, or that it has pinned.
// The code may convert a value to one of them, without ever naming the value's own type.
func (u *uncheckedCode) twins(pinned structPlaces) map[string]token.Pos {
	twins := map[string]token.Pos{}
	for t, pos := range pinned {
		keepFirst(twins, fieldNames(t), pos)
	}
	addWritten := func(top ast.Node) {
		for node := range ast.Preorder(top) {
			if syntax, ok := node.(*ast.StructType); ok {
				keepFirst(twins, writtenFieldNames(syntax), syntax.Pos())
			}
		}
	}
	for _, file := range u.allUncheckedFiles() {
		addWritten(file.Syntax)
	}
	for _, part := range u.skipped {
		addWritten(part.syntax)
	}
	return twins
}

// writtenFieldNames is fieldNames for a struct that hasn't been type-checked.
func writtenFieldNames(syntax *ast.StructType) string {
	var names []string
	for _, field := range syntax.Fields.List {
		for _, name := range field.Names {
			names = append(names, name.Name)
		}
		if field.Names == nil { // An embedded *p.T[A] is named T.
			embedded, _, _ := strings.Cut(types.ExprString(field.Type), "[")
			names = append(names, embedded[strings.LastIndexAny(embedded, "*.")+1:])
		}
	}
	return strings.Join(names, " ")
}

func (file *File) canReadBytes() bool {
	return slices.ContainsFunc(importPaths(file.Syntax), func(importPath string) bool {
		return importPath == "C" || importPath == "unsafe" || strings.HasPrefix(importPath, "encoding/")
	})
}

// reachOfBytes says how far a file that can read a value's bytes may go from there.
func (file *File) reachOfBytes() reach {
	if file.imports(asn1Encoder) { // It goes into a struct's slices.
		return everything
	}
	return stored
}

func allNames(top ast.Node) []*ast.Ident {
	var names []*ast.Ident
	ast.Inspect(top, func(node ast.Node) bool {
		if name, ok := node.(*ast.Ident); ok {
			names = append(names, name)
		}
		return true
	})
	return names
}

// namesOutsideSignatures leaves out the names in a function's signature, as a literal has to name its
// type again. That doesn't hold for a generic receiver, which gives new names to its type parameters.
func namesOutsideSignatures(top ast.Node) []*ast.Ident {
	var names []*ast.Ident
	signatures := map[*ast.FieldList]bool{}
	ast.Inspect(top, func(node ast.Node) bool {
		switch node := node.(type) {
		case *ast.FuncDecl:
			signatures[node.Recv] = node.Recv != nil && !isGeneric(node)
			signatures[node.Type.Params], signatures[node.Type.Results] = node.Body != nil, node.Body != nil
		case *ast.FieldList:
			return !signatures[node] || has[*ast.CompositeLit](node)
		case *ast.Ident:
			names = append(names, node)
		}
		return true
	})
	return names
}

// pinBuildable pins the structs that a literal of a type can build without naming them, as
// Players{{1, 2}} does. A constraint stands for every type that it allows.
func (p *pinner) pinBuildable(object types.Object, pos token.Pos) {
	if !is[*types.TypeName](object) {
		return
	}
	p.pinLayout(object.Type(), nearest, Unchecked, pos)
	if generic, ok := object.Type().(*types.Named); ok {
		for parameter := range generic.TypeParams().TypeParams() {
			p.pinLayout(parameter.Constraint(), nearest, Unchecked, pos)
		}
	}
}
