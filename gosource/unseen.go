package gosource

// This file allows for what happens to interface values out of the type checker's sight: in
// reflection, in a dependency's functions, and in the files that aren't built for the target.

import (
	"go/ast"
	"go/token"
	"go/types"
	"maps"
	"path"
	"slices"
	"strconv"
	"strings"
)

// An unbuiltFile is one that's outside the build, and could share a program with one that's in it.
type unbuiltFile struct {
	*File
	names      map[string]bool
	obtainable []types.Type
}

func (p *pinner) findUnbuilt() []unbuiltFile {
	var found []unbuiltFile
	for _, file := range p.Unchecked {
		if file.isJoined {
			view := p.viewOf(passage{file, file.Syntax})
			found = append(found, unbuiltFile{file, view.names, slices.Collect(maps.Keys(view.obtainable()))})
		}
	}
	return found
}

// withUnseenBoxes adds the types that such code may put in an interface.
func (p *pinner) withUnseenBoxes(boxed []types.Type) []types.Type {
	for _, file := range p.unbuilt() {
		boxed = append(boxed, file.obtainable...)
	}
	for name, instance := range p.Info.Instances {
		if from := p.Info.Uses[name].Pkg().Path(); from == "reflect" || p.dependencies[from] != nil {
			boxed = slices.AppendSeq(boxed, instance.TypeArgs.Types())
		}
	}
	for _, selection := range p.Info.Selections {
		if qualifiedName(selection.Obj()) == "reflect.Interface" {
			return p.reachable(contents, boxed...)
		}
	}
	return boxed
}

// A decoder that's given a pointer in an interface can set the exported fields behind it.
func (t *trace) checkReflection() {
	if !t.imports("reflect") && !t.imports("encoding/gob") && len(t.dependencies) == 0 {
		return
	}
	var pointers []types.Type
	for _, boxed := range t.actual(t.boxed()...) {
		if !is[*types.Struct](boxed.Underlying()) {
			pointers = append(pointers, boxed)
		}
	}
	for _, reached := range t.reachable(contents, pointers...) {
		if holder, ok := reached.Underlying().(*types.Struct); ok {
			for field := range holder.Fields() {
				if field.Exported() {
					t.lose(field)
				}
			}
		}
	}
}

// An unbuilt file may call or assign to whatever it names, and may call the encoder itself.
func (t *trace) checkUnbuilt() {
	for holder, pins := range t.pins {
		if pins[Unchecked].IsValid() { // A literal can set its fields without naming them.
			t.lose(slices.Collect(holder.Fields())...)
		}
	}
	for variable := range t.variables {
		if t.isNamedUnseen(variable) {
			t.lose(variable)
		}
	}
	for _, file := range t.unbuilt() {
		mayGiveInterface := func(other unbuiltFile) bool {
			return path.Dir(other.Path) == path.Dir(file.Path) && other.mayHaveInterface()
		}
		if pos := file.firstEncoding(t.encoder); pos.IsValid() && slices.ContainsFunc(t.unbuilt(), mayGiveInterface) {
			t.loseCall(pos)
		}
	}
}

func (t *trace) isNamedUnseen(object types.Object) bool {
	isMember := object.Parent() == nil // It's a field or a method, so it needs no import.
	return (isMember || object.Parent() == object.Pkg().Scope()) && slices.ContainsFunc(t.unbuilt(), func(file unbuiltFile) bool {
		return file.names[object.Name()] && (slices.Contains(file.visible, object.Pkg()) || isMember && object.Exported())
	})
}

func (file unbuiltFile) mayHaveInterface() bool {
	return slices.ContainsFunc(file.obtainable, func(t types.Type) bool {
		return types.IsInterface(t) && t != types.Universe.Lookup("error").Type()
	})
}

// firstEncoding leaves out a call that gives encoding/binary an address, as in Read(r, order, &x),
// since that can't encode an interface that's behind a pointer.
func (file unbuiltFile) firstEncoding(encoder string) token.Pos {
	var functions []string
	for _, spec := range file.Syntax.Imports {
		if importPath, _ := strconv.Unquote(spec.Path.Value); importPath == encoder {
			name := path.Base(encoder)
			if spec.Name != nil {
				name = spec.Name.Name
			}
			for _, function := range encoders[encoder] {
				functions = append(functions, strings.TrimLeft(name+"."+function, "."))
			}
		}
	}
	if functions == nil {
		return token.NoPos
	}
	givenAddress := map[ast.Node]bool{}
	for node := range ast.Preorder(file.Syntax) {
		switch node := node.(type) {
		case *ast.CallExpr:
			if len(node.Args) == 3 && encoder == binaryEncoder {
				last, ok := node.Args[2].(*ast.UnaryExpr)
				givenAddress[node.Fun] = ok && last.Op == token.AND
			}
		case *ast.Ident, *ast.SelectorExpr:
			if !givenAddress[node] && slices.Contains(functions, types.ExprString(node.(ast.Expr))) {
				return node.Pos()
			}
		}
	}
	return token.NoPos
}
