package gosource

// This file finds the structs that are encoded in the order of their fields. They often get there
// inside an interface, as in send(message any), so it traces those back through variables, fields
// and parameters. If the trace loses an argument (losses.go), that may be any struct that's put in
// an interface (boxes.go).

import (
	"go/ast"
	"go/token"
	"go/types"
	"maps"
	"slices"
)

// encoders has the functions of each package that go by the order of a struct's fields.
var encoders = map[string][]string{
	binaryEncoder: {"Append", "Decode", "Encode", "Read", "Write"},
	asn1Encoder:   {"Marshal", "MarshalWithParams", "Unmarshal", "UnmarshalWithParams"},
}

const binaryEncoder, asn1Encoder = "encoding/binary", "encoding/asn1"

// encoderOf returns the package of one of those functions, and "" for anything else.
func encoderOf(function types.Object) string {
	if function == nil || function.Pkg() == nil || !slices.Contains(encoders[function.Pkg().Path()], function.Name()) {
		return ""
	}
	return function.Pkg().Path()
}

// sources has the expressions that each variable, field or parameter gets its value or items from.
type sources map[*types.Var][]ast.Expr

// An encoding is a call's argument for an encoder's interface parameter.
type encoding struct {
	encoder string
	call    token.Pos
	value   ast.Expr // In f(g()), this is g(), and the type is that of one of its results.
	t       types.Type
}

// encodings has each of those in the checked code, and the sources through which they're traced.
type encodings struct {
	all   []encoding
	given sources
}

func (m *Module) findEncodings() encodings {
	found := encodings{given: sources{}}
	for _, file := range m.Files {
		for node := range ast.Preorder(file.Syntax) {
			m.addSources(node, found.given)
			if call, ok := node.(*ast.CallExpr); ok && encoderOf(m.callee(call)) != "" {
				found.all = append(found.all, m.encodingsIn(call)...)
			}
		}
	}
	return found
}

func (m *Module) encodingsIn(call *ast.CallExpr) []encoding {
	var found []encoding
	callee := m.callee(call)
	parameters := callee.Type().(*types.Signature).Params()

	// Arguments are missing if they come from a call to C.
	for at, t := range m.valueTypes(call.Args) {
		if at < parameters.Len() && isAny(parameters.At(at).Type()) {
			found = append(found, encoding{encoderOf(callee), call.Pos(), call.Args[min(at, len(call.Args)-1)], t})
		}
	}
	return found
}

// pinEncodings pins the structs in each argument, and in each value that it's traced back to.
func (p *pinner) pinEncodings(found encodings, unchecked *uncheckedCode) {
	untraced := maps.Clone(found.given) // Each variable is removed as the trace comes to it.
	var pin func(value ast.Expr, call token.Pos)
	pin = func(value ast.Expr, call token.Pos) {
		p.pinLayout(p.Info.TypeOf(value), everything, Encoded, call)
		if code := unchecked.accessOfValue(value); code != nil {
			unchecked.pinObtainable(p, code, everything)
		}
		if !isTraced(p.Info.TypeOf(value)) {
			return
		}
		earlier, variable := p.stepBack(value)
		if variable != nil {
			earlier = untraced[variable]
			delete(untraced, variable)
		}
		for _, source := range earlier {
			pin(source, call)
		}
	}
	for _, e := range found.all {
		p.pinLayout(e.t, everything, Encoded, e.call)
		pin(e.value, e.call)
	}
}

func isTraced(t types.Type) bool {
	return t != nil && (types.IsInterface(t) || slices.ContainsFunc(elements(t), types.IsInterface))
}

// stepBack returns the expressions or the variable that a value comes from, if that's followed.
func (m *Module) stepBack(value ast.Expr) ([]ast.Expr, *types.Var) {
	switch value := ast.Unparen(value).(type) {
	case *ast.CallExpr:
		if m.Info.Types[value.Fun].IsType() {
			return value.Args, nil
		}
	case *ast.UnaryExpr:
		return []ast.Expr{value.X}, nil
	case *ast.IndexExpr:
		return []ast.Expr{value.X}, nil
	case *ast.TypeAssertExpr:
		return []ast.Expr{value.X}, nil
	case *ast.CompositeLit:
		return value.Elts, nil
	}
	return nil, m.variableAt(value)
}

// pinPossiblyEncoded pins the structs that are put in an interface, and that the encoder accepts.
func (p *pinner) pinPossiblyEncoded(encoder string, call token.Pos, boxed []types.Type) {
	type step struct {
		t        types.Type
		isStored bool // It's inside a declared struct, so the planner will pin it.
	}
	seen, fixedSizes := map[step]bool{}, map[types.Type]bool{}
	var pin func(t types.Type, isStored bool)
	pin = func(t types.Type, isStored bool) {
		if seen[step{t, isStored}] {
			return
		}
		seen[step{t, isStored}] = true
		for _, t := range p.actual(t) {
			switch t := t.Underlying().(type) {
			case *types.Struct:
				if encoder == binaryEncoder && !p.hasFixedSize(t, fixedSizes) {
					continue
				}
				if !isStored {
					p.record(t, PossiblyEncoded, call)
				}
				_, isDeclared := p.declared[t]
				for field := range t.Fields() {
					if !is[*types.Pointer](field.Type().Underlying()) { // Neither encoder follows these.
						pin(field.Type(), isStored || isDeclared)
					}
				}
			case *types.Array:
				pin(t.Elem(), isStored)
			case *types.Pointer, *types.Slice:
				pin(elements(t)[0], false)
			}
		}
	}
	for _, t := range boxed {
		pin(t, false)
	}
}

// hasFixedSize is true of what encoding/binary calls a fixed-size value. It keeps its answers in known.
func (arguments typeArguments) hasFixedSize(t types.Type, known map[types.Type]bool) bool {
	if answer, ok := known[t]; ok {
		return answer
	}
	known[t] = true // An argument may hold its own parameter, as in Box[Box[T]].
	known[t] = slices.ContainsFunc(arguments.actual(t), func(t types.Type) bool {
		switch t := t.Underlying().(type) {
		case *types.Basic:
			isSizedByTarget := t.Kind() == types.Int || t.Kind() == types.Uint || t.Kind() == types.Uintptr
			return t.Info()&(types.IsBoolean|types.IsNumeric) != 0 && !isSizedByTarget || t.Kind() == types.Invalid // From C.
		case *types.Array:
			return arguments.hasFixedSize(t.Elem(), known)
		case *types.Struct:
			return !slices.ContainsFunc(fieldTypes(t), func(field types.Type) bool { return !arguments.hasFixedSize(field, known) })
		}
		return false
	})
	return known[t]
}

func (m *Module) addSources(node ast.Node, given sources) {
	add := func(variable *types.Var, value ast.Expr) {
		if variable != nil {
			given[variable.Origin()] = append(given[variable.Origin()], value)
		}
	}
	switch node := node.(type) {
	case *ast.AssignStmt:
		for at, value := range node.Rhs {
			add(m.variableAt(node.Lhs[at]), value)
		}
	case *ast.ValueSpec:
		for at, value := range node.Values {
			add(m.variableAt(node.Names[at]), value)
		}
	case *ast.RangeStmt:
		add(m.variableAt(node.Value), node.X)
	case *ast.CompositeLit:
		if structs := possibleStructs(m.Info.TypeOf(node)); len(structs) == 1 {
			for at, value := range node.Elts {
				if keyed, ok := value.(*ast.KeyValueExpr); ok {
					add(m.variableAt(keyed.Key), keyed.Value)
				} else {
					add(structs[0].Field(at), value)
				}
			}
		}
	case *ast.CallExpr:
		if function := m.Info.Types[node.Fun]; function.IsValue() && is[*types.Signature](function.Type) {
			parameters := function.Type.(*types.Signature).Params()
			for at, value := range node.Args {
				add(parameters.At(min(at, parameters.Len()-1)), value) // The last may be variadic.
			}
		}
	}
}

func isAny(t types.Type) bool {
	methods, ok := t.Underlying().(*types.Interface)
	return ok && methods.Empty()
}
