package gosource

// This file protects the code that the type checker doesn't see: files for other targets, modules
// inside this one, examples in testdata, and whatever touches C. Nothing there can be repaired, so
// it goes by names, and errs toward leaving a struct alone.

import (
	"go/ast"
	"go/token"
	"go/types"
	"path"
	"strconv"
	"strings"
)

func (p *pinner) pinUncheckedUses() {
	byFolder, byImportPath := map[string][]*types.Package{}, map[string]*types.Package{}
	for _, file := range p.Files {
		if byImportPath[file.Package.Path()] == nil {
			byImportPath[file.Package.Path()] = file.Package
			byFolder[path.Dir(file.Path)] = append(byFolder[path.Dir(file.Path)], file.Package)
		}
	}
	for _, file := range p.Unchecked {
		visible := append([]*types.Package{}, byFolder[path.Dir(file.Path)]...)
		readsBytes := false
		for _, spec := range file.Syntax.Imports {
			importPath, _ := strconv.Unquote(spec.Path.Value)
			if imported := byImportPath[importPath]; imported != nil {
				visible = append(visible, imported)
			}
			readsBytes = readsBytes || importPath == "C" || importPath == "unsafe" || strings.HasPrefix(importPath, "encoding/")
		}
		for _, name := range namesUsed(file.Syntax, readsBytes) {
			for _, pkg := range visible {
				if object := pkg.Scope().Lookup(name.Name); is[*types.TypeName](object) || object != nil && readsBytes {
					p.pinBuildable(object.Type(), name.Pos(), map[types.Type]bool{})
				}
			}
		}
	}
}

// namesUsed leaves out the names in a function's signature, as a literal has to name its type
// again. That doesn't hold for a file that may get at a parameter's bytes.
func namesUsed(file *ast.File, readsBytes bool) []*ast.Ident {
	var names []*ast.Ident
	signatures := map[*ast.FieldList]bool{}
	ast.Inspect(file, func(node ast.Node) bool {
		switch node := node.(type) {
		case *ast.FuncDecl:
			signatures[node.Recv] = true
			signatures[node.Type.Params], signatures[node.Type.Results] = node.Body != nil, node.Body != nil
		case *ast.FieldList:
			return readsBytes || !signatures[node]
		case *ast.Ident:
			names = append(names, node)
		}
		return true
	})
	return names
}

// pinBuildable pins the structs that a literal of type t can build without naming them, as
// Players{{1, 2}} does.
func (p *pinner) pinBuildable(t types.Type, pos token.Pos, seen map[types.Type]bool) {
	if seen[t] {
		return
	}
	seen[t] = true
	switch t := t.Underlying().(type) {
	case *types.Map:
		p.pinBuildable(t.Key(), pos, seen)
		p.pinBuildable(t.Elem(), pos, seen)
	case interface{ Elem() types.Type }:
		p.pinBuildable(t.Elem(), pos, seen)
	default:
		for _, each := range possibleStructs(t) {
			p.pinLayout(each, Unchecked, pos)
		}
	}
}
