package gosource

// This file follows a type parameter to the types that it may stand for.

import (
	"go/types"
	"slices"
)

// typeArguments has what each type parameter may stand for.
type typeArguments map[types.Type][]types.Type

// findTypeArguments returns those of the checked code, and of the instances that the table names.
func (m *Module) findTypeArguments(live []Instance) typeArguments {
	arguments := typeArguments{}
	for _, instance := range live {
		for _, part := range instance.parts {
			for parameter := range part.TypeParams().TypeParams() {
				arguments[parameter] = append(arguments[parameter], part.TypeArgs().At(parameter.Index()))
			}
		}
	}
	for name, instance := range m.Info.Instances {
		if generic, ok := m.Info.Uses[name].Type().(interface{ TypeParams() *types.TypeParamList }); ok {
			for at := range generic.TypeParams().Len() {
				parameter := generic.TypeParams().At(at)
				arguments[parameter] = append(arguments[parameter], instance.TypeArgs.At(at))
			}
		}
	}

	// A method has parameters of its own, which stand for those of its receiver's type.
	for _, object := range m.Info.Defs {
		if name, ok := object.(*types.TypeName); ok && is[*types.Named](name.Type()) {
			receiver := name.Type().(*types.Named)
			for method := range receiver.Methods() {
				for parameter := range method.Signature().RecvTypeParams().TypeParams() {
					arguments[parameter] = append(arguments[parameter], receiver.TypeParams().At(parameter.Index()))
				}
			}
		}
	}
	return arguments
}

// reachable returns the starts and the types that next leads to from them, at any depth. In place of
// a type parameter, it returns what that may stand for.
func (arguments typeArguments) reachable(next func(types.Type) []types.Type, starts ...types.Type) []types.Type {
	var found []types.Type
	seen := map[types.Type]bool{nil: true} // A type that comes from C is nil.
	for pending := slices.Clone(starts); len(pending) > 0; pending = pending[1:] {
		t := types.Unalias(pending[0])
		if seen[t] {
			continue
		}
		seen[t] = true
		if is[*types.TypeParam](t) {
			pending = append(pending, arguments[t]...)
		} else {
			found, pending = append(found, t), append(pending, next(t)...)
		}
	}
	return found
}

// actual returns the types, with what each type parameter may stand for in its place.
func (arguments typeArguments) actual(all ...types.Type) []types.Type {
	return arguments.reachable(func(types.Type) []types.Type { return nil }, all...)
}
