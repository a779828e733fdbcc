package gosource

// This file judges whether a method may be called through an interface.

import (
	"go/types"
	"maps"
	"slices"
)

// The maps in a dispatch go by the ids of methods.
type dispatch struct {
	called    map[string][]*types.Interface // The interfaces on which the module calls each.
	declared  map[string][]*types.Signature // As any interface has it, even a library's.
	receivers []types.Type                  // What's put in an interface or is a type argument.
}

func (f *flows) findDispatch() dispatch {
	d := dispatch{called: map[string][]*types.Interface{}, declared: map[string][]*types.Signature{}}
	for _, selection := range f.Info.Selections {
		if method, ok := selection.Obj().(*types.Func); ok && method.Signature().Recv() != nil {
			if owner, ok := method.Signature().Recv().Type().Underlying().(*types.Interface); ok {
				d.called[method.Id()] = append(d.called[method.Id()], owner)
			}
		}
	}

	known := slices.Clone(f.expressionTypes())
	for _, pkg := range packagesOf(f.Files...) {
		for _, name := range pkg.Scope().Names() {
			known = append(known, pkg.Scope().Lookup(name).Type())
		}
	}
	for _, t := range f.reachable(components, known...) {
		if t, ok := t.Underlying().(*types.Interface); ok {
			for method := range t.Methods() {
				d.declared[method.Id()] = append(d.declared[method.Id()], method.Signature())
			}
		}
	}

	receivers := slices.Clone(f.boxed())
	for _, arguments := range f.typeArguments {
		receivers = append(receivers, arguments...)
	}
	d.receivers = f.actual(receivers...)
	return d
}

// mayPass is true if such a call may give the method an interface value for one of its parameters.
// Another module may supply the receiver, or a library may make the call.
func (d dispatch) mayPass(method *types.Func, at int) bool {
	receiver := types.Unalias(method.Signature().Recv().Type())
	if !is[*types.Pointer](receiver) {
		receiver = types.NewPointer(receiver) // This has all the methods.
	}
	fits := func(owner *types.Interface) bool { return types.Implements(receiver, owner) }
	isAlike := func(other *types.Signature) bool {
		return at < other.Params().Len() && isTraced(other.Params().At(at).Type())
	}
	hasMethod := func(t types.Type) bool {
		found, _, _ := types.LookupFieldOrMethod(t, true, method.Pkg(), method.Name())
		return is[*types.Func](found) && found.(*types.Func).Origin() == method
	}
	return slices.ContainsFunc(d.called[method.Id()], fits) ||
		slices.ContainsFunc(d.declared[method.Id()], isAlike) && slices.ContainsFunc(d.receivers, hasMethod)
}

func (m *Module) findExpressionTypes() []types.Type {
	found := map[types.Type]bool{}
	for _, expr := range m.Info.Types {
		found[expr.Type] = true
	}
	return slices.Collect(maps.Keys(found))
}
