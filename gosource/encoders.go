package gosource

// This file finds the structs that are encoded in the order of their fields. They often get there
// inside an interface, as in send(message any), so it traces those back through variables, fields
// and parameters. If the trace loses an argument (losses.go), that may be any struct that's put in
// an interface (boxes.go).

import (
	"go/ast"
	"go/token"
	"go/types"
	"maps"
	"slices"
)

// encoders has the functions of each package that go by the order of a struct's fields.
var encoders = map[string][]string{
	binaryEncoder: {"Append", "Decode", "Encode", "Read", "Write"},
	asn1Encoder:   {"Marshal", "MarshalWithParams", "Unmarshal", "UnmarshalWithParams"},
}

const binaryEncoder, asn1Encoder = "encoding/binary", "encoding/asn1"

// encoderOf returns the package of one of those functions, and "" for anything else.
func encoderOf(function types.Object) string {
	if function == nil || function.Pkg() == nil || !slices.Contains(encoders[function.Pkg().Path()], function.Name()) {
		return ""
	}
	return function.Pkg().Path()
}

// sources has the expressions that each variable, field or parameter gets its value or items from.
type sources map[*types.Var][]ast.Expr

// An encoding is a call's argument for an encoder's interface parameter.
type encoding struct {
	encoder string
	call    token.Pos
	value   ast.Expr // In f(g()), this is g(), and the type is that of one of its results.
	t       types.Type
}

func (p *pinner) pinEncoderArguments() {
	given := sources{}
	var encodings []encoding
	for _, file := range p.Files {
		for node := range ast.Preorder(file.Syntax) {
			p.addSources(node, given)
			if call, ok := node.(*ast.CallExpr); ok && encoderOf(p.callee(call)) != "" {
				encodings = append(encodings, p.encodingsIn(call)...)
			}
		}
	}
	untraced := maps.Clone(given)
	for _, e := range encodings {
		p.pinLayout(e.t, everything, Encoded, e.call)
		p.pinEncoded(e.value, e.call, untraced)
	}
	for encoder := range encoders {
		if !p.imports(encoder) {
			continue
		}
		if call := p.firstLoss(encoder, encodings, given); call.IsValid() {
			p.pinPossiblyEncoded(encoder, call)
		}
	}
}

func (p *pinner) encodingsIn(call *ast.CallExpr) []encoding {
	var found []encoding
	callee := p.callee(call)
	parameters := callee.Type().(*types.Signature).Params()

	// Arguments are missing if they come from a call to C.
	for at, t := range p.valueTypes(call.Args) {
		if at < parameters.Len() && isAny(parameters.At(at).Type()) {
			found = append(found, encoding{encoderOf(callee), call.Pos(), call.Args[min(at, len(call.Args)-1)], t})
		}
	}
	return found
}

// pinEncoded removes each variable from untraced as it comes to it.
func (p *pinner) pinEncoded(value ast.Expr, pos token.Pos, untraced sources) {
	p.pinLayout(p.Info.TypeOf(value), everything, Encoded, pos)
	if code := p.unchecked.accessOfValue(value); code != nil {
		p.unchecked.pinObtainable(p, code, everything)
	}
	if !isTraced(p.Info.TypeOf(value)) {
		return
	}
	earlier, variable := p.stepBack(value)
	if variable != nil {
		earlier = untraced[variable]
		delete(untraced, variable)
	}
	for _, source := range earlier {
		p.pinEncoded(source, pos, untraced)
	}
}

func isTraced(t types.Type) bool {
	return t != nil && (types.IsInterface(t) || slices.ContainsFunc(elements(t), types.IsInterface))
}

// stepBack returns the expressions or the variable that a value comes from, if that's followed.
func (p *pinner) stepBack(value ast.Expr) ([]ast.Expr, *types.Var) {
	switch value := ast.Unparen(value).(type) {
	case *ast.CallExpr:
		if p.Info.Types[value.Fun].IsType() {
			return value.Args, nil
		}
	case *ast.UnaryExpr:
		return []ast.Expr{value.X}, nil
	case *ast.IndexExpr:
		return []ast.Expr{value.X}, nil
	case *ast.TypeAssertExpr:
		return []ast.Expr{value.X}, nil
	case *ast.CompositeLit:
		return value.Elts, nil
	}
	return nil, p.variableAt(value)
}

// pinPossiblyEncoded pins the structs that are put in an interface, and that the encoder accepts.
func (p *pinner) pinPossiblyEncoded(encoder string, call token.Pos) {
	type step struct {
		t        types.Type
		isStored bool // It's inside a declared struct, so the planner will pin it.
	}
	seen := map[step]bool{}
	var pin func(t types.Type, isStored bool)
	pin = func(t types.Type, isStored bool) {
		if seen[step{t, isStored}] {
			return
		}
		seen[step{t, isStored}] = true
		for _, t := range p.actual(t) {
			switch t := t.Underlying().(type) {
			case *types.Struct:
				if encoder == binaryEncoder && !p.hasFixedSize(t) {
					continue
				}
				if !isStored {
					p.record(t, PossiblyEncoded, call)
				}
				_, isDeclared := p.declared[t]
				for field := range t.Fields() {
					if !is[*types.Pointer](field.Type().Underlying()) { // Neither encoder follows these.
						pin(field.Type(), isStored || isDeclared)
					}
				}
			case *types.Array:
				pin(t.Elem(), isStored)
			case *types.Pointer, *types.Slice:
				pin(elements(t)[0], false)
			}
		}
	}
	for _, t := range p.boxed() {
		pin(t, false)
	}
}

// hasFixedSize is true of what encoding/binary calls a fixed-size value.
func (p *pinner) hasFixedSize(t types.Type) bool {
	if answer, ok := p.fixedSizes[t]; ok {
		return answer
	}
	p.fixedSizes[t] = true // An argument may hold its own parameter, as in Box[Box[T]].
	p.fixedSizes[t] = slices.ContainsFunc(p.actual(t), func(t types.Type) bool {
		switch t := t.Underlying().(type) {
		case *types.Basic:
			isSizedByTarget := t.Kind() == types.Int || t.Kind() == types.Uint || t.Kind() == types.Uintptr
			return t.Info()&(types.IsBoolean|types.IsNumeric) != 0 && !isSizedByTarget || t.Kind() == types.Invalid // From C.
		case *types.Array:
			return p.hasFixedSize(t.Elem())
		case *types.Struct:
			return !slices.ContainsFunc(fieldTypes(t), func(field types.Type) bool { return !p.hasFixedSize(field) })
		}
		return false
	})
	return p.fixedSizes[t]
}

func (p *pinner) addSources(node ast.Node, given sources) {
	add := func(variable *types.Var, value ast.Expr) {
		if variable != nil {
			given[variable.Origin()] = append(given[variable.Origin()], value)
		}
	}
	switch node := node.(type) {
	case *ast.AssignStmt:
		for at, value := range node.Rhs {
			add(p.variableAt(node.Lhs[at]), value)
		}
	case *ast.ValueSpec:
		for at, value := range node.Values {
			add(p.variableAt(node.Names[at]), value)
		}
	case *ast.RangeStmt:
		add(p.variableAt(node.Value), node.X)
	case *ast.CompositeLit:
		if structs := possibleStructs(p.Info.TypeOf(node)); len(structs) == 1 {
			for at, value := range node.Elts {
				if keyed, ok := value.(*ast.KeyValueExpr); ok {
					add(p.variableAt(keyed.Key), keyed.Value)
				} else {
					add(structs[0].Field(at), value)
				}
			}
		}
	case *ast.CallExpr:
		if function := p.Info.Types[node.Fun]; function.IsValue() && is[*types.Signature](function.Type) {
			parameters := function.Type.(*types.Signature).Params()
			for at, value := range node.Args {
				add(parameters.At(min(at, parameters.Len()-1)), value) // The last may be variadic.
			}
		}
	}
}

func isAny(t types.Type) bool {
	methods, ok := t.Underlying().(*types.Interface)
	return ok && methods.Empty()
}
