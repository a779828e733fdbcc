package gosource

// This file follows a pin from the type that the code names to the structs that it applies to.

import (
	"go/token"
	"go/types"
	"slices"
)

// A reach says how far a pin goes. Each includes the one before.
type reach int

const (
	stored     reach = iota // The structs in a value's own bytes.
	nearest                 // Through pointers, slices, maps and channels, as far as the first struct.
	everything              // Through the pointers in structs too.
)

type visit struct {
	t      types.Type
	reach  reach
	reason Reason
}

// pinLayout pins the structs within reach of t. A type parameter stands for its arguments, so if
// Packet[T] has a fixed layout, so does the Body in a Packet[Body].
func (p *pinner) pinLayout(t types.Type, reach reach, reason Reason, pos token.Pos) {
	if t == nil {
		return // The type comes from C.
	}
	if first, ok := p.visited[visit{t, reach, reason}]; ok && first <= pos {
		return
	}
	p.visited[visit{t, reach, reason}] = pos

	var next []types.Type
	switch t := t.Underlying().(type) {
	case *types.Struct:
		p.record(t, reason, pos)

		// The planner pins what's stored in a declared struct, but it may never hear of any other.
		if _, isDeclared := p.declared[t]; reach == everything {
			next = fieldTypes(t)
		} else if !isDeclared {
			next, reach = fieldTypes(t), stored
		}
	default:
		if reach != stored || is[*types.Array](t) {
			next = elements(t)
		}
	}
	for _, inner := range append(next, p.arguments[types.Unalias(t)]...) {
		p.pinLayout(inner, reach, reason, pos)
	}
}

// reachable returns the starts and the types that next leads to from them, at any depth. In place of
// a type parameter, it returns what that may stand for.
func (p *pinner) reachable(next func(types.Type) []types.Type, starts ...types.Type) []types.Type {
	var found []types.Type
	seen := map[types.Type]bool{nil: true} // A type that comes from C is nil.
	for pending := slices.Clone(starts); len(pending) > 0; pending = pending[1:] {
		t := types.Unalias(pending[0])
		if seen[t] {
			continue
		}
		seen[t] = true
		if is[*types.TypeParam](t) {
			pending = append(pending, p.arguments[t]...)
		} else {
			found, pending = append(found, t), append(pending, next(t)...)
		}
	}
	return found
}

// actual returns the types, with what each type parameter may stand for in its place.
func (p *pinner) actual(all ...types.Type) []types.Type {
	return p.reachable(func(types.Type) []types.Type { return nil }, all...)
}

// typeArguments returns what each type parameter may stand for, in the source or in a live instance.
func (m *Module) typeArguments(live []Instance) map[types.Type][]types.Type {
	arguments := map[types.Type][]types.Type{}
	for _, instance := range live {
		for _, part := range instance.parts {
			for parameter := range part.TypeParams().TypeParams() {
				arguments[parameter] = append(arguments[parameter], part.TypeArgs().At(parameter.Index()))
			}
		}
	}
	for name, instance := range m.Info.Instances {
		if generic, ok := m.Info.Uses[name].Type().(interface{ TypeParams() *types.TypeParamList }); ok {
			for at := range generic.TypeParams().Len() {
				parameter := generic.TypeParams().At(at)
				arguments[parameter] = append(arguments[parameter], instance.TypeArgs.At(at))
			}
		}
	}

	// A method has parameters of its own, which stand for those of its receiver's type.
	for _, object := range m.Info.Defs {
		if name, ok := object.(*types.TypeName); ok && is[*types.Named](name.Type()) {
			receiver := name.Type().(*types.Named)
			for method := range receiver.Methods() {
				for parameter := range method.Signature().RecvTypeParams().TypeParams() {
					arguments[parameter] = append(arguments[parameter], receiver.TypeParams().At(parameter.Index()))
				}
			}
		}
	}
	return arguments
}
