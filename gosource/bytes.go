package gosource

// This file finds the structs whose bytes the program depends on.

import (
	"go/ast"
	"go/token"
	"go/types"
	"slices"
)

func (p *pinner) pinByteUses(file *File) {
	for _, top := range file.Syntax.Decls {
		if function, ok := top.(*ast.FuncDecl); !ok {
			p.pinMeasured(top)
		} else if function.Body == nil {
			p.pinAssemblyArguments(function)
		}
	}
	ast.Inspect(file.Syntax, func(node ast.Node) bool {
		switch node := node.(type) {
		case *ast.StructType:
			p.pinHandLaid(node)
		case *ast.CallExpr:
			p.pinCall(node)
		case *ast.ArrayType:
			p.pinMeasured(node)
		case *ast.GenDecl:
			if node.Tok == token.CONST {
				p.pinMeasured(node)
			}
		}
		return true
	})
}

// pinHandLaid pins a struct whose author has chosen where its fields fall.
func (p *pinner) pinHandLaid(syntax *ast.StructType) {
	t, ok := p.Info.TypeOf(syntax).(*types.Struct)
	if !ok {
		return
	}
	for field := range t.Fields() {
		named, _ := types.Unalias(field.Type()).(*types.Named)
		if named != nil && qualifiedName(named.Obj()) == "structs.HostLayout" {
			p.pinLayout(t, stored, HostLayout, field.Pos())
		} else if field.Name() == "_" && (!HasSize(field.Type()) || p.Sizes.Sizeof(field.Type()) != 0) {
			p.pinLayout(t, stored, PaddedByHand, field.Pos())
		}
	}
}

func (p *pinner) pinCall(call *ast.CallExpr) {
	if len(call.Args) == 0 {
		return
	}
	first := call.Args[0]
	callee := p.callee(call)
	switch name := qualifiedName(callee); {
	case p.Info.Types[call.Fun].IsType():
		p.pinCast(call)
	case isSystemCall(callee):
		for _, argument := range call.Args {
			if pointer, isUnsafe := p.unconverted(argument); isUnsafe {
				p.pinLayout(p.Info.TypeOf(pointer), everything, Unsafe, argument.Pos())
			}
		}
	case name == "unsafe.Offsetof", name == "unsafe.Slice", name == "unsafe.String":
		p.pinContainers(first, Unsafe)
	}
}

func (p *pinner) pinCast(call *ast.CallExpr) {
	from, to := p.Info.TypeOf(call.Args[0]), p.Info.TypeOf(call.Fun)
	if isUnsafePointer(to) {
		p.pinLayout(from, nearest, Unsafe, call.Pos())
		p.pinContainers(call.Args[0], Unsafe)
	} else if isUnsafePointer(from) {
		p.pinLayout(to, nearest, Unsafe, call.Pos())

		// (*B)(unsafe.Pointer(a)) also casts each pointer in a to the one at that place in B.
		source, _ := p.unconverted(call)
		if from := p.Info.TypeOf(source); leadsOn(from) && leadsOn(to) && !types.Identical(from, to) {
			p.pinLayout(from, everything, Unsafe, call.Pos())
			p.pinLayout(to, everything, Unsafe, call.Pos())
		}
	}
}

// leadsOn is true of a pointer to something that may have pointers of its own.
func leadsOn(pointer types.Type) bool {
	return pointer != nil && slices.ContainsFunc(elements(pointer), mayHavePointers)
}

func mayHavePointers(t types.Type) bool {
	switch t := t.Underlying().(type) {
	case *types.Basic:
		return false
	case *types.Array:
		return mayHavePointers(t.Elem())
	case *types.Struct:
		return slices.ContainsFunc(fieldTypes(t), mayHavePointers)
	}
	return true
}

// pinMeasured pins the structs whose sizes are taken under node. Such a size may set an array's
// length or be asserted, and either would upset the predictions.
func (p *pinner) pinMeasured(node ast.Node) {
	ast.Inspect(node, func(node ast.Node) bool {
		if call, ok := node.(*ast.CallExpr); ok && qualifiedName(p.callee(call)) == "unsafe.Sizeof" {
			p.pinLayout(p.Info.TypeOf(call.Args[0]), stored, Measured, call.Pos())
		}
		return true
	})
}

func (p *pinner) pinAssemblyArguments(function *ast.FuncDecl) {
	signature := p.Info.Defs[function.Name].Type().(*types.Signature)
	for _, list := range []*types.Tuple{signature.Params(), signature.Results()} {
		for variable := range list.Variables() {
			p.pinLayout(variable.Type(), everything, Assembly, function.Pos())
		}
	}
}

// pinContainers pins a and a.b, given &a.b.c, since the address may be used to reach c's neighbors.
func (p *pinner) pinContainers(address ast.Expr, reason Reason) {
	for _, container := range p.containers(address) {
		p.pinLayout(container, stored, reason, address.Pos())
	}
}

// containers returns the structs in whose own bytes an expression such as &a.b[2].c lies.
func (m *Module) containers(expr ast.Expr) []*types.Struct {
	switch expr := ast.Unparen(expr).(type) {
	case *ast.UnaryExpr:
		return m.containers(expr.X)
	case *ast.IndexExpr:
		if t := m.Info.TypeOf(expr.X); t != nil && is[*types.Array](t.Underlying()) {
			return m.containers(expr.X)
		}
	case *ast.SelectorExpr:
		selection := m.Info.Selections[expr]
		if selection == nil || selection.Kind() != types.FieldVal {
			return nil
		}
		found, t := m.containers(expr.X), selection.Recv()
		for _, index := range selection.Index() {
			if pointer, ok := t.Underlying().(*types.Pointer); ok {
				found, t = nil, pointer.Elem()
			}
			container := t.Underlying().(*types.Struct)
			found, t = append(found, container), container.Field(index).Type()
		}
		return found
	}
	return nil
}
