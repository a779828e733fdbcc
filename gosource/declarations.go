package gosource

import (
	"go/ast"
	"go/types"
)

// A TypeDeclaration is one `type Name …` in the module.
type TypeDeclaration struct {
	File   *File
	Spec   *ast.TypeSpec
	Object types.Object
	Name   string // A type that's declared in a function is named Function.Type.
}

// TypeDeclarations returns them in the order of the source.
func (m *Module) TypeDeclarations() []TypeDeclaration {
	var found []TypeDeclaration
	for _, file := range m.Files {
		for _, top := range file.Syntax.Decls {
			prefix := ""
			if function, ok := top.(*ast.FuncDecl); ok {
				prefix = function.Name.Name + "."
			}
			ast.Inspect(top, func(node ast.Node) bool {
				spec, ok := node.(*ast.TypeSpec)
				if ok && m.Info.Defs[spec.Name] != nil {
					name := prefix + spec.Name.Name
					found = append(found, TypeDeclaration{file, spec, m.Info.Defs[spec.Name], name})
				}
				return !ok
			})
		}
	}
	return found
}

// Body returns the list of fields that may be reordered, or nil if the declaration has none. A
// generic struct has no one layout, and an alias has to go on matching its unnamed twins.
func (d TypeDeclaration) Body() *ast.FieldList {
	syntax, ok := ast.Unparen(d.Spec.Type).(*ast.StructType)
	if !ok || d.Spec.TypeParams != nil || d.Spec.Assign.IsValid() {
		return nil
	}
	return syntax.Fields
}

// StoredStruct returns the struct that t is, or is an array of, and how many of it t holds.
func StoredStruct(t types.Type) (*types.Struct, int64) {
	switch t := t.Underlying().(type) {
	case *types.Struct:
		return t, 1
	case *types.Array:
		inner, copies := StoredStruct(t.Elem())
		return inner, copies * t.Len()
	}
	return nil, 0
}

// HasSize is false for a type whose size depends on a type parameter or on C.
func HasSize(t types.Type) bool {
	if _, ok := types.Unalias(t).(*types.TypeParam); ok {
		return false
	}
	switch t := t.Underlying().(type) {
	case *types.Basic:
		return t.Kind() != types.Invalid
	case *types.Array:
		return t.Len() >= 0 && HasSize(t.Elem())
	case *types.Struct:
		for field := range t.Fields() {
			if !HasSize(field.Type()) {
				return false
			}
		}
	}
	return true
}

// FieldCount returns how many fields one line of a struct declares. An embedded field has no name.
func FieldCount(field *ast.Field) int { return max(len(field.Names), 1) }
