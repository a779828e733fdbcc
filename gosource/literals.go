package gosource

import (
	"fmt"
	"go/ast"
	"go/constant"
	"go/types"
	"hash/fnv"
	"slices"
	"strings"
)

// A Literal is a struct literal that has at least one value.
type Literal struct {
	Syntax *ast.CompositeLit
	Struct *types.Struct
	Within string // Identifies the fields in whose types it's written, as in an array's length.
}

// Literals includes those whose type is implied. They're in the order of the source, except that
// those within fields come last, in an order that moving the fields can't change.
func (m *Module) Literals() []Literal {
	var found []Literal
	for _, file := range m.Files {
		inspectPaths(file.Syntax, func(path nodePath) {
			if syntax, ok := path.node().(*ast.CompositeLit); ok && len(syntax.Elts) > 0 {
				if structs := possibleStructs(m.Info.TypeOf(syntax)); len(structs) == 1 {
					found = append(found, Literal{syntax, structs[0], m.fieldsOn(path)})
				}
			}
		})
	}
	slices.SortStableFunc(found, func(a, b Literal) int { return strings.Compare(a.Within, b.Within) })
	return found
}

// IsPositional is true for a struct literal that has values but no field names.
func IsPositional(literal *ast.CompositeLit) bool {
	return len(literal.Elts) > 0 && !is[*ast.KeyValueExpr](literal.Elts[0])
}

// A field that's embedded or blank is told from the others by its type.
func (m *Module) fieldsOn(path nodePath) string {
	fields := ""
	for _, node := range path {
		if field, ok := node.(*ast.Field); ok {
			fields += fmt.Sprint(field.Names, m.Fingerprint(field.Type))
		}
	}
	return fields
}

// Value returns one of the literal's values, and the name of the field that receives it.
func (l Literal) Value(at int) (string, ast.Expr) {
	if keyed, ok := l.Syntax.Elts[at].(*ast.KeyValueExpr); ok {
		return keyed.Key.(*ast.Ident).Name, keyed.Value
	}
	return l.Struct.Field(at).Name(), l.Syntax.Elts[at]
}

// Fingerprint hashes an expression's names, constants and operators. It leaves out what a rewrite
// may change: the formatting, the field names in literals, and the fields of struct types.
func (m *Module) Fingerprint(expr ast.Expr) uint64 {
	hash := fnv.New64a()
	var visit func(node ast.Node) bool
	visit = func(node ast.Node) bool {
		switch node := node.(type) {
		case *ast.StructType:
			return false
		case *ast.CompositeLit:
			if len(possibleStructs(m.Info.TypeOf(node))) == 0 {
				break
			}
			for _, value := range node.Elts {
				if keyed, ok := value.(*ast.KeyValueExpr); ok {
					value = keyed.Value
				}
				ast.Inspect(value, visit)
			}
			return false
		case *ast.Ident:
			fmt.Fprintln(hash, node.Name)
		case *ast.BasicLit:
			fmt.Fprintln(hash, constant.MakeFromLiteral(node.Value, node.Kind, 0).ExactString())
		case *ast.UnaryExpr:
			fmt.Fprintln(hash, node.Op)
		case *ast.BinaryExpr:
			fmt.Fprintln(hash, node.Op)
		}
		return true
	}
	ast.Inspect(expr, visit)
	return hash.Sum64()
}
