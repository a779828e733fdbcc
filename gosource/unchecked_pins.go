package gosource

// This file pins the structs that unchecked code could build by position, or read the bytes of.

import (
	"go/ast"
	"go/token"
	"go/types"
	"slices"
	"strings"
)

// pinUncheckedNames pins the structs that such code could build by position.
func (p *pinner) pinUncheckedNames() {
	for _, file := range p.allUncheckedFiles() {
		for _, name := range namesUsed(file.Syntax, file.canReadBytes()) {
			for _, pkg := range file.visible {
				p.pinBuildable(pkg.Scope().Lookup(name.Name), name.Pos())
			}
			p.pinBuildable(p.Info.Uses[name], name.Pos())
		}
	}
	for _, part := range p.skipped {
		p.pinLayout(part.within, nearest, Unchecked, part.syntax.Pos())
		for _, name := range namesUsed(part.syntax, false) {
			p.pinBuildable(p.meanings[name], name.Pos())
		}
	}
}

// pinUncheckedBytes pins those whose bytes it could depend on.
func (p *pinner) pinUncheckedBytes() {
	for _, file := range p.cgoFiles {
		p.pinEach(p.viewOf(passage{file, file.Syntax}, false).types(), file.reachOfBytes())
	}
	for _, file := range p.joinedFiles {
		if file.canReadBytes() {
			p.pinObtainable(p.unseenAt[file.Syntax], file.reachOfBytes())
		}
		p.pinRedeclared(file)
	}
	for _, code := range p.unseen {
		if code.isSkipped() {
			p.pinSkippedBytes(code)
		}
	}
	p.pinUnbuiltGenerics()
}

// A skipped part is judged by what it names, and not by what its file imports.
func (p *pinner) pinSkippedBytes(code unseenPassage) {
	for _, name := range namesUsed(code.syntax, true) {
		switch object := p.meanings[name]; {
		case object == nil:
		case encoderOf(object) == asn1Encoder, is[*types.Func](object) && isSystemCall(object):
			p.pinObtainable(code, everything)
		case encoderOf(object) != "", object.Pkg() == types.Unsafe, isUnsafePointer(object.Type()):
			p.pinObtainable(code, stored)
		}
	}
}

func (p *pinner) pinEach(found map[types.Type]token.Pos, reach reach) {
	for t, pos := range found {
		p.pinLayout(t, reach, Unchecked, pos)
	}
}

// uncheckedTwins returns the fieldNames of each struct that unchecked code declares or names. The
// code may convert a value to one of them, without ever naming the value's own type.
func (p *pinner) uncheckedTwins() map[string]token.Pos {
	twins := map[string]token.Pos{}
	for t, pins := range p.pins {
		if pos, ok := pins[Unchecked]; ok {
			keepFirst(twins, fieldNames(t), pos)
		}
	}
	addWritten := func(top ast.Node) {
		for node := range ast.Preorder(top) {
			if syntax, ok := node.(*ast.StructType); ok {
				keepFirst(twins, writtenFieldNames(syntax), syntax.Pos())
			}
		}
	}
	for _, file := range p.allUncheckedFiles() {
		addWritten(file.Syntax)
	}
	for _, part := range p.skipped {
		addWritten(part.syntax)
	}
	return twins
}

// writtenFieldNames is fieldNames for a struct that hasn't been type-checked.
func writtenFieldNames(syntax *ast.StructType) string {
	var names []string
	for _, field := range syntax.Fields.List {
		for _, name := range field.Names {
			names = append(names, name.Name)
		}
		if field.Names == nil { // An embedded *p.T[A] is named T.
			embedded, _, _ := strings.Cut(types.ExprString(field.Type), "[")
			names = append(names, embedded[strings.LastIndexAny(embedded, "*.")+1:])
		}
	}
	return strings.Join(names, " ")
}

func (file *File) canReadBytes() bool {
	return slices.ContainsFunc(importPaths(file.Syntax), func(importPath string) bool {
		return importPath == "C" || importPath == "unsafe" || strings.HasPrefix(importPath, "encoding/")
	})
}

// reachOfBytes says how far a file that can read a value's bytes may go from there.
func (file *File) reachOfBytes() reach {
	if file.imports(asn1Encoder) { // It goes into a struct's slices.
		return everything
	}
	return stored
}

// namesUsed leaves out the names in a function's signature, as a literal has to name its type
// again. That doesn't hold for a file that may get at a parameter's bytes, or for a generic
// receiver, which gives new names to its type parameters.
func namesUsed(top ast.Node, readsBytes bool) []*ast.Ident {
	var names []*ast.Ident
	signatures := map[*ast.FieldList]bool{}
	ast.Inspect(top, func(node ast.Node) bool {
		switch node := node.(type) {
		case *ast.FuncDecl:
			signatures[node.Recv] = node.Recv != nil && !isGeneric(node)
			signatures[node.Type.Params], signatures[node.Type.Results] = node.Body != nil, node.Body != nil
		case *ast.FieldList:
			return readsBytes || !signatures[node] || has[*ast.CompositeLit](node)
		case *ast.Ident:
			names = append(names, node)
		}
		return true
	})
	return names
}

// pinBuildable pins the structs that a literal of a type can build without naming them, as
// Players{{1, 2}} does. A constraint stands for every type that it allows.
func (p *pinner) pinBuildable(object types.Object, pos token.Pos) {
	if !is[*types.TypeName](object) {
		return
	}
	p.pinLayout(object.Type(), nearest, Unchecked, pos)
	if generic, ok := object.Type().(*types.Named); ok {
		for parameter := range generic.TypeParams().TypeParams() {
			p.pinLayout(parameter.Constraint(), nearest, Unchecked, pos)
		}
	}
}
