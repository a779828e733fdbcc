package gosource

// This file answers the questions about types and objects that several analyses ask.

import (
	"go/types"
	"slices"
	"strings"
)

func qualifiedName(object types.Object) string {
	if object == nil || object.Pkg() == nil {
		return ""
	}
	return object.Pkg().Path() + "." + object.Name()
}

func isSystemCall(function types.Object) bool {
	name := qualifiedName(function)
	return strings.HasPrefix(name, "syscall.") || strings.HasPrefix(name, "golang.org/x/sys/")
}

func isUnsafePointer(t types.Type) bool {
	return t != nil && t.Underlying() == types.Typ[types.UnsafePointer]
}

func typeParameters(object types.Object) []*types.TypeParam {
	if is[*types.Func](object) || is[*types.TypeName](object) {
		if generic, ok := object.Type().(interface{ TypeParams() *types.TypeParamList }); ok {
			return slices.Collect(generic.TypeParams().TypeParams())
		}
	}
	return nil
}

// fieldNames is the same for any two structs that Go could convert between.
func fieldNames(t *types.Struct) string {
	var names []string
	for field := range t.Fields() {
		names = append(names, field.Name())
	}
	return strings.Join(names, " ")
}

// possibleStructs returns the struct that t is or points to. A type parameter may allow several.
func possibleStructs(t types.Type) []*types.Struct {
	var found []*types.Struct
	seen := map[types.Type]bool{}
	var visit func(t types.Type)
	visit = func(t types.Type) {
		if t == nil || seen[t.Underlying()] {
			return
		}
		seen[t.Underlying()] = true
		switch t := t.Underlying().(type) {
		case *types.Struct:
			found = append(found, t)
		case *types.Pointer:
			visit(t.Elem())
		case *types.Interface:
			for embedded := range t.EmbeddedTypes() {
				visit(embedded)
			}
		case *types.Union:
			for term := range t.Terms() {
				visit(term.Type())
			}
		}
	}
	visit(t)
	return found
}

// elements returns what t points to or is a collection of, or the types that a constraint allows.
func elements(t types.Type) []types.Type {
	var found []types.Type
	switch t := t.Underlying().(type) {
	case *types.Map:
		found = append(found, t.Key(), t.Elem())
	case interface{ Elem() types.Type }:
		found = append(found, t.Elem())
	case *types.Interface:
		found = slices.Collect(t.EmbeddedTypes())
	case *types.Union:
		for term := range t.Terms() {
			found = append(found, term.Type())
		}
	}
	return found
}

func fieldTypes(t *types.Struct) []types.Type {
	var found []types.Type
	for field := range t.Fields() {
		found = append(found, field.Type())
	}
	return found
}

// contents returns what a value of type t stores or leads to.
func contents(t types.Type) []types.Type {
	if t, ok := t.Underlying().(*types.Struct); ok {
		return fieldTypes(t)
	}
	return elements(t)
}

// components returns the types that t is made from, apart from its methods.
func components(t types.Type) []types.Type {
	if t, ok := t.Underlying().(*types.Signature); ok {
		return append(typesOf(t.Params()), typesOf(t.Results())...)
	}
	return contents(t)
}

func typesOf(list *types.Tuple) []types.Type {
	var found []types.Type
	for variable := range list.Variables() {
		found = append(found, variable.Type())
	}
	return found
}

// partsInUse returns the types that a use of t is also a use of. A field or a method is used only
// where it's named or given a value.
func partsInUse(t types.Type) []types.Type {
	var parts []types.Type
	if !is[*types.Struct](t.Underlying()) {
		parts = components(t)
	}
	if named, ok := t.(*types.Named); ok {
		parts = slices.AppendSeq(parts, named.TypeArgs().Types())
	}
	if generic, ok := t.(interface{ TypeParams() *types.TypeParamList }); ok {
		for parameter := range generic.TypeParams().TypeParams() {
			parts = append(parts, parameter.Constraint())
		}
	}

	// One use of a generic function has nothing to do with another's type arguments.
	return slices.DeleteFunc(parts, func(part types.Type) bool { return is[*types.TypeParam](part) })
}
