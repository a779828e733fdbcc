package gosource

// This file judges whether the trace in encoders.go finds all that an encoder's argument can be. It
// lists what's known to be followed, so any way that nobody thought of counts as a loss.

import (
	"go/ast"
	"go/token"
	"go/types"
	"maps"
	"slices"
	"sync"
)

// flows has what's known of how values get around the module. It pins nothing.
type flows struct {
	*Module
	typeArguments
	unchecked     *uncheckedCode
	interchanged  interchanges
	uncheckedPins structPlaces

	// These are found once, if they're needed.
	boxed           func() []types.Type
	expressionTypes func() []types.Type
	dispatch        func() dispatch
}

func (m *Module) newFlows(arguments typeArguments, unchecked *uncheckedCode, interchanged interchanges, uncheckedPins structPlaces) *flows {
	f := &flows{Module: m, typeArguments: arguments, unchecked: unchecked, interchanged: interchanged, uncheckedPins: uncheckedPins}
	f.boxed = sync.OnceValue(f.findBoxed)
	f.expressionTypes = sync.OnceValue(m.findExpressionTypes)
	f.dispatch = sync.OnceValue(f.findDispatch)
	return f
}

// firstLosses returns, for each encoder that has a call whose argument is lost, the first such call.
func (f *flows) firstLosses(found encodings) map[string]token.Pos {
	losses := map[string]token.Pos{}
	for encoder := range encoders {
		if !f.imports(encoder) {
			continue
		}
		if call := f.firstLoss(encoder, found); call.IsValid() {
			losses[encoder] = call
		}
	}
	return losses
}

// A trace has what one encoder's arguments are traced to.
type trace struct {
	*flows
	encoder   string
	given     sources
	values    map[ast.Expr]bool
	variables map[*types.Var]token.Pos // With the first call that each leads to.
	defined   map[types.Object]bool    // Those of them that the module declares by name.
	names     map[string]bool          // See namesOfInterest.
	firstLost token.Pos
}

// firstLoss returns the first call of the encoder whose argument is lost, or NoPos.
func (f *flows) firstLoss(encoder string, found encodings) token.Pos {
	t := &trace{
		flows:     f,
		encoder:   encoder,
		given:     found.given,
		values:    map[ast.Expr]bool{},
		variables: map[*types.Var]token.Pos{},
		defined:   map[types.Object]bool{},
	}
	byCall := func(a, b encoding) int { return int(a.call - b.call) }
	for _, e := range slices.SortedFunc(slices.Values(found.all), byCall) {
		if e.encoder == encoder && f.unchecked.redeclared.gainsInterface {
			t.loseCall(e.call)
		} else if e.encoder == encoder && (t.hidesType(e.t) || t.hidesInterface(e.value)) {
			t.follow(e.value, e.call)
		}
	}
	t.names = t.namesOfInterest()
	for _, file := range f.Files {
		inspectPaths(file.Syntax, t.check)
	}
	for variable := range t.variables {
		// It's a library's or a type switch's, or its own methods may change it.
		named, _ := types.Unalias(variable.Type()).(*types.Named)
		if !t.defined[variable] || named != nil && named.NumMethods() > 0 {
			t.lose(variable)
		}
	}
	if slices.ContainsFunc(slices.Collect(maps.Keys(t.variables)), (*types.Var).IsField) {
		t.checkTwins()
		t.checkReflection()
	}
	t.checkUnchecked()
	return t.firstLost
}

func (t *trace) loseCall(call token.Pos) {
	if !t.firstLost.IsValid() || call < t.firstLost {
		t.firstLost = call
	}
}

// lose is for variables that may get a value unnoticed, whether or not the trace came to them.
func (t *trace) lose(variables ...*types.Var) {
	for _, variable := range variables {
		if call, ok := t.variables[variable.Origin()]; ok {
			t.loseCall(call)
		}
	}
}

func (t *trace) loseAll(list *types.Tuple) { t.lose(slices.Collect(list.Variables())...) }

// hidesType is true if a value's type doesn't say what's encoded. Only asn1 accepts an interface
// that's in a struct.
func (t *trace) hidesType(value types.Type) bool {
	next := elements
	if t.encoder == asn1Encoder {
		next = contents
	}
	return slices.ContainsFunc(t.reachable(next, value), types.IsInterface)
}

// isShared is true of a slice or a pointer through which an interface may be changed.
func (t *trace) isShared(value ast.Expr) bool {
	return slices.ContainsFunc(t.actual(t.Info.TypeOf(value)), func(actual types.Type) bool {
		return (is[*types.Slice](actual.Underlying()) || is[*types.Pointer](actual.Underlying())) && t.hidesType(actual)
	})
}

func (t *trace) isList(value ast.Expr) bool {
	return !slices.ContainsFunc(t.actual(t.Info.TypeOf(value)), func(actual types.Type) bool {
		return !is[*types.Slice](actual.Underlying()) && !is[*types.Array](actual.Underlying())
	})
}

func (t *trace) follow(value ast.Expr, call token.Pos) {
	t.values[value] = true
	earlier, variable := t.stepBack(value)
	if !isTraced(t.Info.TypeOf(value)) || variable == nil && !t.isFollowed(value) {
		t.loseCall(call)
		return
	}
	if _, isKnown := t.variables[variable]; variable != nil && !isKnown {
		t.variables[variable], earlier = call, t.given[variable]
	}
	for _, source := range earlier {
		if t.hidesType(t.Info.TypeOf(source)) || t.hidesInterface(source) {
			t.follow(source, call)
		}
	}
}

// isFollowed is true if all of a value comes from the expressions that stepBack gives.
func (t *trace) isFollowed(value ast.Expr) bool {
	switch value := ast.Unparen(value).(type) {
	case *ast.CallExpr:
		return t.Info.Types[value.Fun].IsType()
	case *ast.UnaryExpr:
		return value.Op == token.AND
	case *ast.IndexExpr:
		return t.isList(value.X)
	case *ast.TypeAssertExpr:
		return !t.isShared(value)
	case *ast.CompositeLit:
		return !slices.ContainsFunc(value.Elts, func(item ast.Expr) bool { return is[*ast.KeyValueExpr](item) })
	}
	return false
}

// namesOfInterest returns the names of the traced variables, of the functions that have one as a
// parameter, and of the encoder's own. Looking up every other name would take seconds.
func (t *trace) namesOfInterest() map[string]bool {
	names := map[string]bool{}
	for variable := range t.variables {
		names[variable.Name()] = true
	}
	for _, file := range t.Files {
		for _, top := range file.Syntax.Decls {
			if function, ok := top.(*ast.FuncDecl); ok {
				for parameter := range t.Info.TypeOf(function.Name).(*types.Signature).Params().Variables() {
					if t.variables[parameter].IsValid() {
						names[function.Name.Name] = true
					}
				}
			}
		}
	}
	for _, name := range encoders[t.encoder] {
		names[name] = true
	}
	return names
}

// check looks for a value that gets into a variable and isn't among its sources.
func (t *trace) check(path nodePath) {
	switch node := path.node().(type) {
	case *ast.Ident:
		if !t.names[node.Name] {
			return
		}
		switch object := t.Info.ObjectOf(node).(type) {
		case *types.Var:
			if _, ok := t.variables[object.Origin()]; ok {
				t.defined[t.Info.Defs[node]] = true
				if !t.isFollowedUse(path) {
					t.lose(object)
				}
			}
		case *types.Func:
			if t.Info.Uses[node] != nil && !path.isCalled() {
				t.loseAll(object.Signature().Params())
				if encoderOf(object) == t.encoder {
					t.loseCall(node.Pos())
				}
			}
		}
	case *ast.FuncDecl:
		if function, ok := t.Info.Defs[node.Name].(*types.Func); ok {
			t.loseAll(function.Signature().Results())
			if t.names[function.Name()] && t.isNamedUnchecked(function) {
				t.loseAll(function.Signature().Params())
			}
			if function.Signature().Recv() != nil {
				t.checkMethod(function)
			}
		}
	case *ast.FuncLit:
		if signature, ok := t.Info.TypeOf(node).(*types.Signature); ok {
			t.loseAll(signature.Results())
			if !path.isCalled() {
				t.loseAll(signature.Params())
			}
		}
	case *ast.CallExpr:
		// In f(g()), the parameters get g's results.
		if len(node.Args) == 1 && is[*ast.CallExpr](ast.Unparen(node.Args[0])) && len(t.valueTypes(node.Args)) > 1 {
			if signature, ok := t.Info.TypeOf(node.Fun).(*types.Signature); ok {
				t.loseAll(signature.Params())
			}
		}
	}
}

// isFollowedUse is true if one mention of a variable only reads it, or gives it one of its sources.
func (t *trace) isFollowedUse(path nodePath) bool {
	path = path.outermost()
	use := path.node().(ast.Expr)
	switch parent := path.parent().node().(type) {
	case *ast.Field:
		return true
	case *ast.ValueSpec:
		if slices.ContainsFunc(parent.Names, func(name *ast.Ident) bool { return name == use }) {
			return len(parent.Values) == 0 || len(parent.Values) == len(parent.Names)
		}
	case *ast.AssignStmt:
		if slices.Contains(parent.Lhs, use) {
			return len(parent.Rhs) == len(parent.Lhs) && t.variableAt(use) != nil
		}
	case *ast.RangeStmt:
		return use == parent.X || use == parent.Value && t.variableAt(use) != nil && t.isList(parent.X)
	case *ast.KeyValueExpr:
		if use == parent.Key && is[*ast.Ident](use) && t.variableAt(use).IsField() {
			return true
		}
	case *ast.BinaryExpr:
		return true
	case *ast.CallExpr:
		if t.onlyReads(parent, use) {
			return true
		}
	}
	return t.values[use] || !t.isShared(use)
}

func (t *trace) onlyReads(call *ast.CallExpr, argument ast.Expr) bool {
	callee := t.callee(call)
	if is[*types.Builtin](callee) {
		isCopiedFrom := argument != call.Args[0] && (callee.Name() == "copy" || call.Ellipsis.IsValid())
		return callee.Name() == "len" || callee.Name() == "cap" || isCopiedFrom
	}
	return callee != nil && callee.Pkg() != nil && (callee.Pkg().Path() == "fmt" || callee.Pkg().Path() == "log")
}

func (t *trace) checkMethod(method *types.Func) {
	t.lose(method.Signature().Recv())
	for at, parameter := range slices.Collect(method.Signature().Params().Variables()) {
		if t.variables[parameter].IsValid() && t.dispatch().mayPass(method, at) {
			t.lose(parameter)
		}
	}
}

// A field may have got its value as a field of its struct's twin, which is a variable of its own.
func (t *trace) checkTwins() {
	type place struct {
		fieldNames string
		at         int
	}
	twins := map[place][]*types.Var{}
	for _, known := range t.reachable(components, t.expressionTypes()...) {
		if holder, ok := known.Underlying().(*types.Struct); ok && t.interchanged[fieldNames(holder)] {
			names := fieldNames(holder)
			for at := range holder.NumFields() {
				twins[place{names, at}] = append(twins[place{names, at}], holder.Field(at).Origin())
			}
		}
	}
	for _, fields := range twins {
		if slices.ContainsFunc(fields, func(field *types.Var) bool { return !t.variables[field].IsValid() }) {
			t.lose(fields...)
		}
	}
}

// A decoder that's given a pointer in an interface can set the exported fields behind it.
func (t *trace) checkReflection() {
	if !t.imports("reflect") && !t.imports("encoding/gob") && len(t.dependencies) == 0 {
		return
	}
	var pointers []types.Type
	for _, boxed := range t.actual(t.boxed()...) {
		if !is[*types.Struct](boxed.Underlying()) {
			pointers = append(pointers, boxed)
		}
	}
	for _, reached := range t.reachable(contents, pointers...) {
		if holder, ok := reached.Underlying().(*types.Struct); ok {
			for field := range holder.Fields() {
				if field.Exported() {
					t.lose(field)
				}
			}
		}
	}
}
