package gosource

// This file finds what a passage of unchecked code can get hold of. It goes by names, and follows them
// through the declarations of the joined files.

import (
	"cmp"
	"go/ast"
	"go/token"
	"go/types"
	"iter"
	"slices"
)

// A viewer has what it takes to follow a name.
type viewer struct {
	*Module
	checkedArguments typeArguments
	declarations     map[declaredName][]declaration // Those of the joined files.
	meanings         map[*ast.Ident]types.Object    // Of the names in the skipped parts.
}

// A viewKind says which types a view takes in.
type viewKind int

const (
	ofValues    viewKind = iota // Those of the values that the passage can get.
	ofInferable                 // Those, and any others that Go could infer there as type arguments.
)

// A view has what a passage refers to, itself or by way of those declarations.
type view struct {
	*viewer
	kind     viewKind
	names    map[string]bool
	mentions []mention
	entered  map[ast.Node]bool

	// In a view ofInferable, these come from the generic code that the passage uses.
	parameters map[*types.TypeParam]bool // Of the code that's built.
	demands    map[Reason]token.Pos      // Of the code that isn't.
}

// A mention has the type of something that's referred to, and the name in the passage that leads there.
type mention struct {
	t   types.Type
	pos token.Pos
}

var anyType = types.Universe.Lookup("any").Type()

func (from *viewer) newView(kind viewKind) *view {
	return &view{
		viewer:     from,
		kind:       kind,
		names:      map[string]bool{},
		entered:    map[ast.Node]bool{},
		parameters: map[*types.TypeParam]bool{},
		demands:    map[Reason]token.Pos{},
	}
}

func (from *viewer) viewOfFile(file *File, kind viewKind) *view {
	v := from.newView(kind)
	v.addByNames(passage{file, file.Syntax}, token.NoPos)
	return v
}

func (from *viewer) viewOfSkipped(part skippedPart, kind viewKind) *view {
	v := from.newView(kind)
	v.addSkipped(part.syntax)
	return v
}

// addByNames takes each name for anything that it could mean. Within a declaration, via is the name
// that led to it.
func (v *view) addByNames(code passage, via token.Pos) {
	ast.Inspect(code.syntax, func(node ast.Node) bool {
		switch node := node.(type) {
		case *ast.InterfaceType:
			v.mentions = append(v.mentions, mention{anyType, cmp.Or(via, node.Pos())})
		case *ast.Ident:
			v.addName(code.File, node.Name, cmp.Or(via, node.Pos()))
		}
		return true
	})
}

// addSkipped is for a skipped part or a piece of one, whose names have been looked up in their scopes.
func (v *view) addSkipped(syntax ast.Node) {
	ast.Inspect(syntax, func(node ast.Node) bool {
		if v.isChecked(node) {
			for _, t := range v.valueTypes([]ast.Expr{node.(ast.Expr)}) {
				v.mentions = append(v.mentions, mention{t, node.Pos()})
			}
			return false
		}
		switch node := node.(type) {
		case *ast.InterfaceType:
			v.mentions = append(v.mentions, mention{anyType, node.Pos()})
		case *ast.Ident:
			v.addLookedUp(node)
		}
		return true
	})
}

// A constant from C is never a struct, and doesn't lead to one.
func (v *view) addLookedUp(name *ast.Ident) {
	switch object := v.meanings[name].(type) {
	case *types.Var, *types.Func, *types.TypeName:
		v.addObject(object, name.Pos())
	case *types.Const:
		if !isUnknown(object.Type()) {
			v.addObject(object, name.Pos())
		}
	}
	if v.Info.ObjectOf(name) == nil {
		v.addMember(name.Name, name.Pos())
	}
}

func (v *view) addName(file *File, name string, pos token.Pos) {
	if name == "any" {
		v.mentions = append(v.mentions, mention{anyType, pos})
	}
	for _, pkg := range file.visible {
		if object := pkg.Scope().Lookup(name); object != nil {
			v.addObject(object, pos)
		}
	}
	v.addMember(name, pos)
	for _, folder := range file.folders {
		declarations := v.declarations[declaredName{folder, name}]
		isOwn := slices.ContainsFunc(declarations, func(d declaration) bool { return d.File == file && d.receiver == "" })
		for _, d := range declarations {
			// No build has the file together with another that declares the same name.
			if !isOwn || d.File == file || d.receiver != "" {
				v.enter(d, pos)
			}
		}
	}
}

// addMember takes a name that may be a field's or a method's.
func (v *view) addMember(name string, pos token.Pos) {
	if !v.names[name] {
		v.names[name] = true
		for _, d := range v.declarations[declaredName{"", name}] {
			v.enter(d, pos)
		}
	}
}

func (v *view) addObject(object types.Object, pos token.Pos) {
	v.mentions = append(v.mentions, mention{object.Type(), pos})
	parameters := typeParameters(object)
	if v.kind != ofInferable || len(parameters) == 0 || v.parameters[parameters[0]] {
		return
	}
	for _, parameter := range parameters {
		v.parameters[parameter] = true
	}

	// Go infers the T of interface{ Next() T } from a method that the caller never names.
	for _, part := range v.checkedArguments.reachable(partsInUse, object.Type()) {
		if part, ok := part.Underlying().(*types.Interface); ok {
			for method := range part.Methods() {
				v.addMember(method.Name(), pos)
			}
		}
	}
}

// Only a generic function's body depends on who calls it.
func (v *view) enter(d declaration, via token.Pos) {
	if v.entered[d.syntax] {
		return
	}
	v.entered[d.syntax] = true
	switch function, isFunction := d.syntax.(*ast.FuncDecl); {
	case v.kind == ofInferable && isGeneric(d.syntax):
		addDemands(d.passage, v.demands)
		v.addByNames(d.passage, via)
	case !isFunction:
		v.addByNames(d.passage, via)
	case v.kind == ofInferable:
		v.addByNames(passage{d.File, function.Type}, via)
	case function.Type.Results != nil:
		v.addByNames(passage{d.File, function.Type.Results}, via)
	}
}

// types returns each type that the passage can get, with the first name that leads to it.
func (v *view) types() map[types.Type]token.Pos {
	found, seen := map[types.Type]token.Pos{}, map[types.Type]bool{}
	var follow func(t types.Type, pos token.Pos)
	follow = func(t types.Type, pos token.Pos) {
		if seen[t] {
			return
		}
		seen[t] = true
		if !isOthersParameter(t, pos) {
			found[t] = pos
		}
		for _, inner := range v.stepsFrom(t) {
			follow(inner, pos)
		}
	}
	for _, mention := range v.mentions {
		follow(mention.t, mention.pos)
	}
	return found
}

// The argument for another declaration's type parameter is named too, or comes from something that is.
func isOthersParameter(t types.Type, pos token.Pos) bool {
	parameter, ok := t.(*types.TypeParam)
	return ok && (parameter.Obj().Parent() == nil || !parameter.Obj().Parent().Contains(pos))
}

// stepsFrom returns the types that the passage can get from a t, by calling it or through the
// fields and methods that it names, as in open().header.
func (v *view) stepsFrom(t types.Type) []types.Type {
	next := elements(t)
	switch t := t.Underlying().(type) {
	case *types.Struct:
		for field := range t.Fields() {
			if field.Embedded() || v.names[field.Name()] {
				next = append(next, field.Type())
			}
		}
	case *types.Signature:
		next = append(next, typesOf(t.Results())...)
		if v.kind == ofInferable {
			next = append(next, typesOf(t.Params())...)
		}
	}
	if named, ok := types.Unalias(t).(*types.Named); ok && v.kind == ofInferable {
		next = slices.AppendSeq(next, named.TypeArgs().Types())
	}
	for _, owner := range []types.Type{types.Unalias(t), t.Underlying()} {
		if owner, ok := owner.(interface{ Methods() iter.Seq[*types.Func] }); ok {
			for method := range owner.Methods() {
				if v.names[method.Name()] {
					next = append(next, method.Type())
				}
			}
		}
	}
	return next
}
