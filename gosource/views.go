package gosource

// This file finds what code that isn't type-checked can get hold of. It goes by names, and follows
// them through the declarations of the other files outside the build.

import (
	"cmp"
	"go/ast"
	"go/token"
	"go/types"
	"iter"
	"path"
)

// A passage is a part of a file, or the whole of one.
type passage struct {
	*File
	syntax ast.Node
}

// A declaredName has no folder if it's a method's, since that needs no import.
type declaredName struct{ folder, name string }

// findDeclarations returns what the files outside the build declare at their top level.
func (m *Module) findDeclarations() map[declaredName][]passage {
	found := map[declaredName][]passage{}
	for _, file := range m.Unchecked {
		if !file.isJoined {
			continue
		}
		add := func(folder string, name *ast.Ident, syntax ast.Node) {
			if key := (declaredName{folder, name.Name}); name.Name != "_" {
				found[key] = append(found[key], passage{file, syntax})
			}
		}
		folder := path.Dir(file.Path)
		for _, top := range file.Syntax.Decls {
			switch top := top.(type) {
			case *ast.FuncDecl:
				if top.Recv == nil {
					add(folder, top.Name, top)
				} else {
					add("", top.Name, top)
				}
			case *ast.GenDecl:
				for _, spec := range top.Specs {
					switch spec := spec.(type) {
					case *ast.TypeSpec:
						add(folder, spec.Name, spec)
					case *ast.ValueSpec:
						for _, name := range spec.Names {
							add(folder, name, spec)
						}
					}
				}
			}
		}
	}
	return found
}

// A view has what a passage refers to, itself or by way of those declarations.
type view struct {
	*pinner
	names    map[string]bool
	mentions []mention
	entered  map[ast.Node]bool
}

// A mention has the type of something that's referred to, and the name in the passage that leads there.
type mention struct {
	t   types.Type
	pos token.Pos
}

var anyType = types.Universe.Lookup("any").Type()

func (p *pinner) viewOf(code passage) *view {
	v := &view{pinner: p, names: map[string]bool{}, entered: map[ast.Node]bool{}}
	v.add(code, token.NoPos)
	return v
}

// Within a declaration, via is the name that led to it.
func (v *view) add(code passage, via token.Pos) {
	for node := range ast.Preorder(code.syntax) {
		switch node := node.(type) {
		case *ast.InterfaceType:
			v.mentions = append(v.mentions, mention{anyType, cmp.Or(via, node.Pos())})
		case *ast.Ident:
			v.addName(code.File, node.Name, cmp.Or(via, node.Pos()))
		}
	}
}

func (v *view) addName(file *File, name string, pos token.Pos) {
	v.names[name] = true
	if name == "any" {
		v.mentions = append(v.mentions, mention{anyType, pos})
	}
	for _, pkg := range file.visible {
		if object := pkg.Scope().Lookup(name); object != nil {
			v.mentions = append(v.mentions, mention{object.Type(), pos})
		}
	}
	v.enter(declaredName{"", name}, pos)
	for _, folder := range file.folders {
		v.enter(declaredName{folder, name}, pos)
	}
}

func (v *view) enter(name declaredName, pos token.Pos) {
	for _, declaration := range v.declarations[name] {
		if v.entered[declaration.syntax] {
			continue
		}
		v.entered[declaration.syntax] = true
		if function, ok := declaration.syntax.(*ast.FuncDecl); !ok {
			v.add(declaration, pos)
		} else if function.Type.Results != nil {
			v.add(passage{declaration.File, function.Type.Results}, pos)
		}
	}
}

// obtainable returns each type that the passage can get, with the first name that leads to it.
func (v *view) obtainable() map[types.Type]token.Pos {
	found, seen := map[types.Type]token.Pos{}, map[types.Type]bool{}
	var follow func(t types.Type, pos token.Pos)
	follow = func(t types.Type, pos token.Pos) {
		if seen[t] {
			return
		}
		seen[t] = true
		if !is[*types.TypeParam](t) { // Its argument is named too, or comes from something that is.
			found[t] = pos
		}
		for _, inner := range v.stepsFrom(t) {
			follow(inner, pos)
		}
	}
	for _, mention := range v.mentions {
		follow(mention.t, mention.pos)
	}
	return found
}

// stepsFrom returns the types that the passage can get from a t, by calling it or through the
// fields and methods that it names, as in open().header.
func (v *view) stepsFrom(t types.Type) []types.Type {
	next := elements(t)
	switch t := t.Underlying().(type) {
	case *types.Struct:
		for field := range t.Fields() {
			if field.Embedded() || v.names[field.Name()] {
				next = append(next, field.Type())
			}
		}
	case *types.Signature:
		next = append(next, typesOf(t.Results())...)
	}
	for _, owner := range []types.Type{types.Unalias(t), t.Underlying()} {
		if owner, ok := owner.(interface{ Methods() iter.Seq[*types.Func] }); ok {
			for method := range owner.Methods() {
				if v.names[method.Name()] {
					next = append(next, method.Type())
				}
			}
		}
	}
	return next
}
