package gosource

// This file finds the values that the module puts in an interface. Go does that wherever a value is
// assigned, passed, returned, sent or stored, and go/types keeps no record of it.

import (
	"go/ast"
	"go/token"
	"go/types"
	"slices"
)

type boxFinder struct {
	*flows
	found []types.Type
}

// findBoxed returns the types of those values.
func (f *flows) findBoxed() []types.Type {
	b := &boxFinder{flows: f}
	for _, file := range f.Files {
		for node := range ast.Preorder(file.Syntax) {
			b.visit(node)
		}
	}
	return f.withHiddenBoxes(b.found)
}

func isBox(t types.Type) bool {
	return t != nil && types.IsInterface(t) && !is[*types.TypeParam](types.Unalias(t))
}

func (b *boxFinder) put(target types.Type, values ...ast.Expr) {
	if isBox(target) {
		b.found = append(b.found, b.valueTypes(values)...)
	}
}

func (b *boxFinder) putEach(targets []types.Type, values []ast.Expr) {
	if !slices.ContainsFunc(targets, isBox) {
		return
	}
	for at, value := range b.valueTypes(values) {
		if at < len(targets) && isBox(targets[at]) { // Code that uses C is only partly checked.
			b.found = append(b.found, value)
		}
	}
}

func (b *boxFinder) visit(node ast.Node) {
	typeOf := b.Info.TypeOf
	switch node := node.(type) {
	case *ast.AssignStmt:
		b.putEach(b.valueTypes(node.Lhs), node.Rhs)
	case *ast.ValueSpec:
		b.put(typeOf(node.Type), node.Values...)
	case *ast.RangeStmt:
		if node.Tok == token.ASSIGN && (isBox(typeOf(node.Key)) || isBox(typeOf(node.Value))) {
			b.visitRange(node)
		}
	case *ast.SendStmt:
		for _, channel := range b.actual(typeOf(node.Chan)) {
			if channel, ok := channel.Underlying().(*types.Chan); ok {
				b.put(channel.Elem(), node.Value)
			}
		}
	case *ast.IndexExpr:
		for _, table := range b.actual(typeOf(node.X)) {
			if table, ok := table.Underlying().(*types.Map); ok {
				b.put(table.Key(), node.Index)
			}
		}
	case *ast.CompositeLit:
		for _, t := range b.actual(typeOf(node)) {
			b.visitLiteral(node, t)
		}
	case *ast.CallExpr:
		b.visitCall(node)
	case *ast.FuncDecl:
		if node.Body != nil {
			b.visitReturns(node.Body, typeOf(node.Name))
		}
	case *ast.FuncLit:
		b.visitReturns(node.Body, typeOf(node))
	}
}

func (b *boxFinder) visitRange(loop *ast.RangeStmt) {
	for _, t := range b.actual(b.Info.TypeOf(loop.X)) {
		items := elements(t)
		if iterator, ok := t.Underlying().(*types.Signature); ok {
			items = typesOf(iterator.Params().At(0).Type().Underlying().(*types.Signature).Params())
		}
		b.found = append(b.found, items...)
	}
}

func (b *boxFinder) visitLiteral(literal *ast.CompositeLit, t types.Type) {
	if pointer, ok := t.Underlying().(*types.Pointer); ok { // As in []*T{{1, 2}}.
		t = pointer.Elem()
	}
	for at, value := range literal.Elts {
		var key ast.Expr
		if keyed, ok := value.(*ast.KeyValueExpr); ok {
			key, value = keyed.Key, keyed.Value
		}
		var target types.Type
		switch t := t.Underlying().(type) {
		case *types.Struct:
			if target = b.Info.TypeOf(key); key == nil {
				target = t.Field(at).Type()
			}
		case *types.Map:
			b.put(t.Key(), key)
			target = t.Elem()
		case interface{ Elem() types.Type }:
			target = t.Elem()
		}
		b.put(target, value)
	}
}

// go/types gives a call of a builtin, such as append, a signature of its own.
func (b *boxFinder) visitCall(call *ast.CallExpr) {
	callee := b.Info.Types[call.Fun]
	if callee.IsType() {
		b.put(callee.Type, call.Args...)
		return
	}
	for _, function := range b.actual(callee.Type) {
		if signature, ok := function.Underlying().(*types.Signature); ok {
			targets := typesOf(signature.Params())
			if last := len(targets) - 1; signature.Variadic() && !call.Ellipsis.IsValid() {
				targets = append(targets[:last], slices.Repeat(elements(targets[last]), len(b.valueTypes(call.Args)))...)
			}
			b.putEach(targets, call.Args)
		}
	}
}

func (b *boxFinder) visitReturns(body *ast.BlockStmt, function types.Type) {
	signature, ok := function.(*types.Signature)
	ast.Inspect(body, func(node ast.Node) bool {
		if statement, isReturn := node.(*ast.ReturnStmt); isReturn && ok {
			b.putEach(typesOf(signature.Results()), statement.Results)
		}
		return !is[*ast.FuncLit](node)
	})
}

// withHiddenBoxes adds the types that unchecked code, a dependency or reflection may put in an interface.
func (f *flows) withHiddenBoxes(boxed []types.Type) []types.Type {
	for _, code := range f.unchecked.allAccess() {
		boxed = append(boxed, code.inferable...)
	}
	for name, instance := range f.Info.Instances {
		if from := f.Info.Uses[name].Pkg().Path(); from == "reflect" || f.dependencies[from] != nil {
			boxed = slices.AppendSeq(boxed, instance.TypeArgs.Types())
		}
	}
	if f.imports("reflect") && f.unchecked.passagesNaming["Interface"] != nil {
		return f.reachable(contents, boxed...)
	}
	for _, selection := range f.Info.Selections {
		if qualifiedName(selection.Obj()) == "reflect.Interface" {
			return f.reachable(contents, boxed...)
		}
	}
	return boxed
}
