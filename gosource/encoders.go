package gosource

// This file finds the structs that are encoded in the order of their fields. They often get there
// inside an interface, as in send(message any), so it traces those back through variables, fields
// and parameters. It loses a value that's returned, or is passed by a channel or a dynamic call.

import (
	"go/ast"
	"go/token"
	"go/types"
	"slices"
)

var encoders = []string{
	"encoding/binary.Append", "encoding/binary.Decode", "encoding/binary.Encode",
	"encoding/binary.Read", "encoding/binary.Write",
	"encoding/asn1.Marshal", "encoding/asn1.MarshalWithParams",
	"encoding/asn1.Unmarshal", "encoding/asn1.UnmarshalWithParams",
}

// sources has the expressions that each variable, field or parameter gets its value or items from.
type sources map[*types.Var][]ast.Expr

func (p *pinner) pinEncoderArguments() {
	given := sources{}
	var calls []*ast.CallExpr
	for _, file := range p.Files {
		for node := range ast.Preorder(file.Syntax) {
			p.addSources(node, given)
			if call, ok := node.(*ast.CallExpr); ok && slices.Contains(encoders, qualifiedName(p.callee(call))) {
				calls = append(calls, call)
			}
		}
	}
	for _, call := range calls {
		parameters := p.callee(call).Type().(*types.Signature).Params()
		for at := range parameters.Len() {
			if !isAny(parameters.At(at).Type()) {
				continue
			}
			// In f(g()), g's results are the arguments. Their types are unknown if g comes from C.
			if results, ok := p.Info.TypeOf(call.Args[0]).(*types.Tuple); ok {
				p.pinLayout(results.At(at).Type(), everything, Encoded, call.Pos())
			} else if at < len(call.Args) {
				p.pinEncoded(call.Args[at], call.Pos(), given)
			}
		}
	}
}

// pinEncoded removes each variable from untraced as it comes to it.
func (p *pinner) pinEncoded(value ast.Expr, pos token.Pos, untraced sources) {
	t := p.Info.TypeOf(value)
	p.pinLayout(t, everything, Encoded, pos)
	if t == nil || !types.IsInterface(t) && !slices.ContainsFunc(elements(t), types.IsInterface) {
		return
	}
	var earlier []ast.Expr
	switch value := ast.Unparen(value).(type) {
	case *ast.CallExpr:
		if p.Info.Types[value.Fun].IsType() {
			earlier = value.Args
		}
	case *ast.UnaryExpr:
		earlier = append(earlier, value.X)
	case *ast.IndexExpr:
		earlier = append(earlier, value.X)
	case *ast.TypeAssertExpr:
		earlier = append(earlier, value.X)
	case *ast.CompositeLit:
		earlier = value.Elts
	default:
		earlier = untraced[p.variableAt(value)]
		delete(untraced, p.variableAt(value))
	}
	for _, source := range earlier {
		p.pinEncoded(source, pos, untraced)
	}
}

func (p *pinner) addSources(node ast.Node, given sources) {
	add := func(variable *types.Var, value ast.Expr) {
		if variable != nil {
			given[variable.Origin()] = append(given[variable.Origin()], value)
		}
	}
	switch node := node.(type) {
	case *ast.AssignStmt:
		for at, value := range node.Rhs {
			add(p.variableAt(node.Lhs[at]), value)
		}
	case *ast.ValueSpec:
		for at, value := range node.Values {
			add(p.variableAt(node.Names[at]), value)
		}
	case *ast.RangeStmt:
		add(p.variableAt(node.Value), node.X)
	case *ast.CompositeLit:
		if structs := possibleStructs(p.Info.TypeOf(node)); len(structs) == 1 {
			for at, value := range node.Elts {
				if keyed, ok := value.(*ast.KeyValueExpr); ok {
					add(p.variableAt(keyed.Key), keyed.Value)
				} else {
					add(structs[0].Field(at), value)
				}
			}
		}
	case *ast.CallExpr:
		if function := p.Info.Types[node.Fun]; function.IsValue() && is[*types.Signature](function.Type) {
			parameters := function.Type.(*types.Signature).Params()
			for at, value := range node.Args {
				add(parameters.At(min(at, parameters.Len()-1)), value) // The last may be variadic.
			}
		}
	}
}

func isAny(t types.Type) bool {
	methods, ok := t.Underlying().(*types.Interface)
	return ok && methods.Empty()
}
