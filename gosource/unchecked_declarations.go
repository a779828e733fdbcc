package gosource

// This file finds what the joined files declare, and what this build has in its place.

import (
	"go/ast"
	"go/token"
	"go/types"
	"path"
	"slices"
)

// A declaration is one at the top level of a joined file.
type declaration struct {
	passage
	name     string
	receiver string // The name of a method's or a field's type.
}

// A declaredName has no folder if it's a method's, since that needs no import.
type declaredName struct{ folder, name string }

// A GenDecl is split into one for each of its lines, and each has the block's comment.
func declarationsIn(file *File) []declaration {
	var found []declaration
	for _, top := range file.Syntax.Decls {
		switch top := top.(type) {
		case *ast.FuncDecl:
			found = append(found, declaration{passage{file, top}, top.Name.Name, receiverName(top)})
		case *ast.GenDecl:
			for _, spec := range top.Specs {
				line := passage{file, &ast.GenDecl{Doc: top.Doc, TokPos: spec.Pos(), Specs: []ast.Spec{spec}}}
				switch spec := spec.(type) {
				case *ast.TypeSpec:
					found = append(found, declaration{line, spec.Name.Name, ""})
				case *ast.ValueSpec:
					if top.Tok == token.CONST && spec.Type == nil && !slices.ContainsFunc(spec.Values, isCall) {
						continue // It leads to no type, and a target's file may have thousands.
					}
					for _, name := range spec.Names {
						found = append(found, declaration{line, name.Name, ""})
					}
				}
			}
		}
	}
	return found
}

func isCall(expr ast.Expr) bool { return is[*ast.CallExpr](expr) }

func receiverName(function *ast.FuncDecl) string {
	if function.Recv != nil && len(function.Recv.List) > 0 {
		for node := range ast.Preorder(function.Recv.List[0].Type) {
			if name, ok := node.(*ast.Ident); ok {
				return name.Name
			}
		}
	}
	return ""
}

// findDeclarations lists a generic type's methods under its name too, since each instance has them.
func (m *Module) findDeclarations() map[declaredName][]declaration {
	found := map[declaredName][]declaration{}
	add := func(name declaredName, d declaration) { found[name] = append(found[name], d) }
	for _, file := range m.joinedFiles {
		folder := path.Dir(file.Path)
		for _, d := range declarationsIn(file) {
			switch {
			case d.name == "_":
			case d.receiver == "":
				add(declaredName{folder, d.name}, d)
			case isGeneric(d.syntax):
				add(declaredName{folder, d.receiver}, d)
				fallthrough
			default:
				add(declaredName{"", d.name}, d)
			}
		}
	}
	return found
}

// builtAs returns what a name means in the file's own package, as that's built, or else nil.
func (file *File) builtAs(name string) types.Object {
	for _, pkg := range file.visible {
		if pkg.Name() == file.Syntax.Name.Name {
			return pkg.Scope().Lookup(name)
		}
	}
	return nil
}

// fields returns those of a struct type, as if each were a declaration of its own.
func (d declaration) fields() []declaration {
	var found []declaration
	if line, ok := d.syntax.(*ast.GenDecl); ok && is[*ast.TypeSpec](line.Specs[0]) {
		if body, ok := line.Specs[0].(*ast.TypeSpec).Type.(*ast.StructType); ok {
			for _, field := range body.Fields.List {
				for _, name := range field.Names {
					found = append(found, declaration{passage{d.File, field.Type}, name.Name, d.name})
				}
			}
		}
	}
	return found
}

// namesake returns the function, method, field, variable or type that this build has instead, or nil.
func (d declaration) namesake() types.Object {
	if d.receiver == "" {
		return d.builtAs(d.name)
	}
	if receiver := d.builtAs(d.receiver); receiver != nil {
		method, _, _ := types.LookupFieldOrMethod(receiver.Type(), true, receiver.Pkg(), d.name)
		return method
	}
	return nil
}

// redeclarations has what the built code would get in another build, and doesn't in this one. That
// code was checked with this build's declarations, so it isn't known what it would do with them.
type redeclarations struct {
	gained         map[types.Type]token.Pos
	gainsInterface bool // Something is an interface in another build, and not in this one.
}

func (from *viewer) findRedeclarations() redeclarations {
	found := redeclarations{gained: map[types.Type]token.Pos{}}
	for _, file := range from.joinedFiles {
		all := declarationsIn(file)
		for _, d := range all {
			all = append(all, d.fields()...)
		}
		for _, d := range all {
			if namesake := d.namesake(); namesake != nil {
				found.add(d, namesake, from.newView(ofValues))
			}
		}
	}
	return found
}

// add takes an empty view.
func (found *redeclarations) add(d declaration, namesake types.Object, v *view) {
	v.enter(d, token.NoPos)
	there := v.types()
	v.mentions = []mention{{namesake.Type(), namesake.Pos()}}
	here := v.types()
	if hasInterface(there) && !hasInterface(here) && !is[*types.Struct](namesake.Type().Underlying()) {
		found.gainsInterface = true
	}
	if is[*types.TypeName](namesake) { // It may store its arguments there.
		for _, parameter := range typeParameters(namesake) {
			keepFirst(found.gained, types.Type(parameter), d.syntax.Pos())
		}
		return
	}
	for t, pos := range there {
		if !here[t].IsValid() {
			keepFirst(found.gained, t, pos)
		}
	}
}
