package gosource

import (
	"go/token"
	"go/types"
	"slices"
)

// rememberingSizes gives go/types' own answers, but asks for each struct's size only once. Left to
// itself, go/types takes twice as long for each level of nesting.
type rememberingSizes struct {
	types.Sizes
	standIns map[*types.Struct]types.Type
}

func (s rememberingSizes) Sizeof(t types.Type) int64 { return s.Sizes.Sizeof(s.standIn(t)) }

// standIn returns a type of the same size and alignment, in which no struct takes up any space.
func (s rememberingSizes) standIn(t types.Type) types.Type {
	switch underlying := t.Underlying().(type) {
	case *types.Array:
		return types.NewArray(s.standIn(underlying.Elem()), underlying.Len())
	case *types.Struct:
		if underlying.NumFields() == 0 {
			return t // go/types knows sync/atomic's align64 by its name.
		}
		if s.standIns[underlying] == nil {
			s.standIns[underlying] = s.flatten(underlying)
		}
		return s.standIns[underlying]
	}
	return t
}

func (s rememberingSizes) flatten(t *types.Struct) types.Type {
	var fields []types.Type
	for field := range t.Fields() {
		fields = append(fields, s.standIn(field.Type()))
	}
	shallow := StructOf(fields...)
	size := s.Sizes.Sizeof(shallow)
	if size < 0 {
		return shallow // It's too large, and so is whatever stores it.
	}
	return StructOf(types.NewArray(t, 0), types.NewArray(types.Typ[types.Byte], size))
}

// StructOf makes a struct of blank fields.
func StructOf(fieldTypes ...types.Type) *types.Struct {
	var fields []*types.Var
	for _, t := range fieldTypes {
		fields = append(fields, types.NewField(token.NoPos, nil, "_", t, false))
	}
	return types.NewStruct(fields, nil)
}

// Pointers remembers which structs have pointers that the garbage collector has to follow.
type Pointers map[*types.Struct]bool

// AreIn gives the runtime's answer for a type that has a size.
func (known Pointers) AreIn(t types.Type) bool {
	switch t := t.Underlying().(type) {
	case *types.Basic:
		return t.Kind() == types.String || t.Kind() == types.UnsafePointer
	case *types.Array:
		return t.Len() > 0 && known.AreIn(t.Elem())
	case *types.Struct:
		if _, ok := known[t]; !ok {
			known[t] = slices.ContainsFunc(fieldTypes(t), known.AreIn)
		}
		return known[t]
	}
	return true
}
