package gosource

// This file finds what code that isn't type-checked can get hold of. It goes by names, and follows
// them through the declarations of the other files outside the build.

import (
	"cmp"
	"go/ast"
	"go/token"
	"go/types"
	"iter"
	"slices"
)

// isSkipped is true of a part of a built file, where names have been looked up in their scopes.
func (code passage) isSkipped() bool { return code.Package != nil && code.syntax != code.Syntax }

// A view has what a passage refers to, itself or by way of those declarations.
type view struct {
	*pinner
	infers   bool // It takes in the types that Go could infer, and not just those of values.
	names    map[string]bool
	mentions []mention
	entered  map[ast.Node]bool

	// If it infers, these come from the generic code that it uses.
	parameters map[*types.TypeParam]bool // Of the code that's built.
	demands    map[Reason]token.Pos      // Of the code that isn't.
}

// A mention has the type of something that's referred to, and the name in the passage that leads there.
type mention struct {
	t   types.Type
	pos token.Pos
}

var anyType = types.Universe.Lookup("any").Type()

func (p *pinner) newView(infers bool) *view {
	return &view{
		pinner:     p,
		infers:     infers,
		names:      map[string]bool{},
		entered:    map[ast.Node]bool{},
		parameters: map[*types.TypeParam]bool{},
		demands:    map[Reason]token.Pos{},
	}
}

func (p *pinner) viewOf(code passage, infers bool) *view {
	v := p.newView(infers)
	v.add(code, token.NoPos)
	return v
}

// Within a declaration, via is the name that led to it.
func (v *view) add(code passage, via token.Pos) {
	ast.Inspect(code.syntax, func(node ast.Node) bool {
		if code.isSkipped() && v.isChecked(node) {
			for _, t := range v.valueTypes([]ast.Expr{node.(ast.Expr)}) {
				v.mentions = append(v.mentions, mention{t, node.Pos()})
			}
			return false
		}
		switch node := node.(type) {
		case *ast.InterfaceType:
			v.mentions = append(v.mentions, mention{anyType, cmp.Or(via, node.Pos())})
		case *ast.Ident:
			if code.isSkipped() {
				v.addLookedUp(node)
			} else {
				v.addName(code.File, node.Name, cmp.Or(via, node.Pos()))
			}
		}
		return true
	})
}

// A constant from C is never a struct, and doesn't lead to one.
func (v *view) addLookedUp(name *ast.Ident) {
	switch object := v.meanings[name].(type) {
	case *types.Var, *types.Func, *types.TypeName:
		v.addObject(object, name.Pos())
	case *types.Const:
		if !isUnknown(object.Type()) {
			v.addObject(object, name.Pos())
		}
	}
	if v.Info.ObjectOf(name) == nil {
		v.addMember(name.Name, name.Pos())
	}
}

func (v *view) addName(file *File, name string, pos token.Pos) {
	if name == "any" {
		v.mentions = append(v.mentions, mention{anyType, pos})
	}
	for _, pkg := range file.visible {
		if object := pkg.Scope().Lookup(name); object != nil {
			v.addObject(object, pos)
		}
	}
	v.addMember(name, pos)
	for _, folder := range file.folders {
		declarations := v.declarations[declaredName{folder, name}]
		isOwn := slices.ContainsFunc(declarations, func(d declaration) bool { return d.File == file && d.receiver == "" })
		for _, d := range declarations {
			// No build has the file together with another that declares the same name.
			if !isOwn || d.File == file || d.receiver != "" {
				v.enter(d, pos)
			}
		}
	}
}

// addMember takes a name that may be a field's or a method's.
func (v *view) addMember(name string, pos token.Pos) {
	if !v.names[name] {
		v.names[name] = true
		for _, d := range v.declarations[declaredName{"", name}] {
			v.enter(d, pos)
		}
	}
}

func (v *view) addObject(object types.Object, pos token.Pos) {
	v.mentions = append(v.mentions, mention{object.Type(), pos})
	parameters := typeParameters(object)
	if !v.infers || len(parameters) == 0 || v.parameters[parameters[0]] {
		return
	}
	for _, parameter := range parameters {
		v.parameters[parameter] = true
	}

	// Go infers the T of interface{ Next() T } from a method that the caller never names.
	for _, part := range v.reachable(partsInUse, object.Type()) {
		if part, ok := part.Underlying().(*types.Interface); ok {
			for method := range part.Methods() {
				v.addMember(method.Name(), pos)
			}
		}
	}
}

// Only a generic function's body depends on who calls it.
func (v *view) enter(d declaration, via token.Pos) {
	if v.entered[d.syntax] {
		return
	}
	v.entered[d.syntax] = true
	switch function, isFunction := d.syntax.(*ast.FuncDecl); {
	case v.infers && isGeneric(d.syntax):
		addDemands(d.passage, v.demands)
		v.add(d.passage, via)
	case !isFunction:
		v.add(d.passage, via)
	case v.infers:
		v.add(passage{d.File, function.Type}, via)
	case function.Type.Results != nil:
		v.add(passage{d.File, function.Type.Results}, via)
	}
}

// types returns each type that the passage can get, with the first name that leads to it.
func (v *view) types() map[types.Type]token.Pos {
	found, seen := map[types.Type]token.Pos{}, map[types.Type]bool{}
	var follow func(t types.Type, pos token.Pos)
	follow = func(t types.Type, pos token.Pos) {
		if seen[t] {
			return
		}
		seen[t] = true
		if !isOthersParameter(t, pos) {
			found[t] = pos
		}
		for _, inner := range v.stepsFrom(t) {
			follow(inner, pos)
		}
	}
	for _, mention := range v.mentions {
		follow(mention.t, mention.pos)
	}
	return found
}

// The argument for another declaration's type parameter is named too, or comes from something that is.
func isOthersParameter(t types.Type, pos token.Pos) bool {
	parameter, ok := t.(*types.TypeParam)
	return ok && (parameter.Obj().Parent() == nil || !parameter.Obj().Parent().Contains(pos))
}

// stepsFrom returns the types that the passage can get from a t, by calling it or through the
// fields and methods that it names, as in open().header.
func (v *view) stepsFrom(t types.Type) []types.Type {
	next := elements(t)
	switch t := t.Underlying().(type) {
	case *types.Struct:
		for field := range t.Fields() {
			if field.Embedded() || v.names[field.Name()] {
				next = append(next, field.Type())
			}
		}
	case *types.Signature:
		next = append(next, typesOf(t.Results())...)
		if v.infers {
			next = append(next, typesOf(t.Params())...)
		}
	}
	if named, ok := types.Unalias(t).(*types.Named); ok && v.infers {
		next = slices.AppendSeq(next, named.TypeArgs().Types())
	}
	for _, owner := range []types.Type{types.Unalias(t), t.Underlying()} {
		if owner, ok := owner.(interface{ Methods() iter.Seq[*types.Func] }); ok {
			for method := range owner.Methods() {
				if v.names[method.Name()] {
					next = append(next, method.Type())
				}
			}
		}
	}
	return next
}
