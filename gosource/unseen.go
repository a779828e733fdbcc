package gosource

// This file allows for what happens to interface values out of the type checker's sight: in
// reflection, in a dependency's functions, and in the files that aren't built for the target.

import (
	"cmp"
	"go/ast"
	"go/token"
	"go/types"
	"maps"
	"path"
	"slices"
	"strconv"
	"strings"
)

// An unseenPassage is a file that's outside the build, and could share a program with one that's in it.
type unseenPassage struct {
	passage
	names      map[string]bool
	obtainable map[types.Type]token.Pos // The types of the values that it can get.
	inferable  []types.Type             // Those, and any others that Go could infer there.
	parameters map[*types.TypeParam]bool
	demands    map[Reason]token.Pos
}

func (p *pinner) findUnseen() []unseenPassage {
	var found []unseenPassage
	for _, file := range p.Unchecked {
		if file.isJoined {
			found = append(found, p.examine(passage{file, file.Syntax}, declarationsIn(file)))
		}
	}
	return found
}

// The type parameters of the passage's own declarations stand for all that this build's do.
func (p *pinner) examine(code passage, own []declaration) unseenPassage {
	values, all := p.viewOf(code, false), p.viewOf(code, true)
	var inferable []types.Type
	for _, d := range own {
		for _, parameter := range typeParameters(d.builtAs(cmp.Or(d.receiver, d.name))) {
			inferable = append(inferable, parameter)
			for _, argument := range p.actual(parameter) {
				all.mentions = append(all.mentions, mention{argument, d.syntax.Pos()})
			}
		}
	}
	inferable = slices.AppendSeq(inferable, maps.Keys(all.types()))
	return unseenPassage{code, values.names, values.types(), inferable, all.parameters, all.demands}
}

// withUnseenBoxes adds the types that such code may put in an interface.
func (p *pinner) withUnseenBoxes(boxed []types.Type) []types.Type {
	for _, code := range p.unseen {
		boxed = append(boxed, code.inferable...)
	}
	for name, instance := range p.Info.Instances {
		if from := p.Info.Uses[name].Pkg().Path(); from == "reflect" || p.dependencies[from] != nil {
			boxed = slices.AppendSeq(boxed, instance.TypeArgs.Types())
		}
	}
	for _, selection := range p.Info.Selections {
		if qualifiedName(selection.Obj()) == "reflect.Interface" {
			return p.reachable(contents, boxed...)
		}
	}
	return boxed
}

// A decoder that's given a pointer in an interface can set the exported fields behind it.
func (t *trace) checkReflection() {
	if !t.imports("reflect") && !t.imports("encoding/gob") && len(t.dependencies) == 0 {
		return
	}
	var pointers []types.Type
	for _, boxed := range t.actual(t.boxed()...) {
		if !is[*types.Struct](boxed.Underlying()) {
			pointers = append(pointers, boxed)
		}
	}
	for _, reached := range t.reachable(contents, pointers...) {
		if holder, ok := reached.Underlying().(*types.Struct); ok {
			for field := range holder.Fields() {
				if field.Exported() {
					t.lose(field)
				}
			}
		}
	}
}

// An unbuilt file may call or assign to whatever it names, and may call the encoder itself.
func (t *trace) checkUnbuilt() {
	for holder, pins := range t.pins {
		if pins[Unchecked].IsValid() { // A literal can set its fields without naming them.
			t.lose(slices.Collect(holder.Fields())...)
		}
	}
	for variable := range t.variables {
		if t.isNamedUnseen(variable) {
			t.lose(variable)
		}
	}
	hasInterface := map[string]bool{} // By folder.
	for _, code := range t.unseen {
		hasInterface[path.Dir(code.Path)] = hasInterface[path.Dir(code.Path)] || code.mayHaveInterface()
	}
	for _, code := range t.unseen {
		for _, top := range code.Syntax.Decls {
			if !isGeneric(top) && !hasInterface[path.Dir(code.Path)] {
				continue
			}
			if pos := (passage{code.File, top}).firstEncoding(t.encoder); pos.IsValid() {
				t.loseCall(pos)
			}
		}
	}
}

func (t *trace) isNamedUnseen(object types.Object) bool {
	isMember := object.Parent() == nil // It's a field or a method, so it needs no import.
	return (isMember || object.Parent() == object.Pkg().Scope()) && slices.ContainsFunc(t.unseen, func(code unseenPassage) bool {
		return code.names[object.Name()] && (slices.Contains(code.visible, object.Pkg()) || isMember && object.Exported())
	})
}

func (code unseenPassage) mayHaveInterface() bool {
	for t := range code.obtainable {
		if types.IsInterface(t) && t != types.Universe.Lookup("error").Type() {
			return true
		}
	}
	return false
}

// firstEncoding leaves out a call that gives encoding/binary an address, as in Read(r, order, &x),
// since that can't encode an interface that's behind a pointer. In generic code, x may be anything.
func (code passage) firstEncoding(encoder string) token.Pos {
	var functions []string
	for _, spec := range code.Syntax.Imports {
		if importPath, _ := strconv.Unquote(spec.Path.Value); importPath == encoder {
			name := path.Base(encoder)
			if spec.Name != nil {
				name = spec.Name.Name
			}
			for _, function := range encoders[encoder] {
				functions = append(functions, strings.TrimLeft(name+"."+function, "."))
			}
		}
	}
	if functions == nil {
		return token.NoPos
	}
	givenAddress := map[ast.Node]bool{}
	for node := range ast.Preorder(code.syntax) {
		switch node := node.(type) {
		case *ast.CallExpr:
			if len(node.Args) == 3 && encoder == binaryEncoder && !isGeneric(code.syntax) {
				last, ok := node.Args[2].(*ast.UnaryExpr)
				givenAddress[node.Fun] = ok && last.Op == token.AND
			}
		case *ast.Ident, *ast.SelectorExpr:
			if !givenAddress[node] && slices.Contains(functions, types.ExprString(node.(ast.Expr))) {
				return node.Pos()
			}
		}
	}
	return token.NoPos
}
