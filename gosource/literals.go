package gosource

import (
	"fmt"
	"go/ast"
	"go/constant"
	"go/types"
	"hash/fnv"
)

// A Literal is a struct literal that has at least one value.
type Literal struct {
	Syntax *ast.CompositeLit
	Struct *types.Struct
}

// Literals returns them in the order of the source, including those whose type is implied.
func (m *Module) Literals() []Literal {
	var found []Literal
	for _, file := range m.Files {
		ast.Inspect(file.Syntax, func(node ast.Node) bool {
			if syntax, ok := node.(*ast.CompositeLit); ok && len(syntax.Elts) > 0 {
				if structs := possibleStructs(m.Info.TypeOf(syntax)); len(structs) == 1 {
					found = append(found, Literal{syntax, structs[0]})
				}
			}
			return true
		})
	}
	return found
}

// Value returns one of the literal's values, and the name of the field that receives it.
func (l Literal) Value(at int) (string, ast.Expr) {
	if keyed, ok := l.Syntax.Elts[at].(*ast.KeyValueExpr); ok {
		return keyed.Key.(*ast.Ident).Name, keyed.Value
	}
	return l.Struct.Field(at).Name(), l.Syntax.Elts[at]
}

// Fingerprint hashes an expression's names, constants and operators. It leaves out what a rewrite
// may change: the formatting, the field names in literals, and the fields of struct types.
func (m *Module) Fingerprint(expr ast.Expr) uint64 {
	hash := fnv.New64a()
	var visit func(node ast.Node) bool
	visit = func(node ast.Node) bool {
		switch node := node.(type) {
		case *ast.StructType:
			return false
		case *ast.CompositeLit:
			if len(possibleStructs(m.Info.TypeOf(node))) == 0 {
				break
			}
			for _, value := range node.Elts {
				if keyed, ok := value.(*ast.KeyValueExpr); ok {
					value = keyed.Value
				}
				ast.Inspect(value, visit)
			}
			return false
		case *ast.Ident:
			fmt.Fprintln(hash, node.Name)
		case *ast.BasicLit:
			fmt.Fprintln(hash, constant.MakeFromLiteral(node.Value, node.Kind, 0).ExactString())
		case *ast.UnaryExpr:
			fmt.Fprintln(hash, node.Op)
		case *ast.BinaryExpr:
			fmt.Fprintln(hash, node.Op)
		}
		return true
	}
	ast.Inspect(expr, visit)
	return hash.Sum64()
}
