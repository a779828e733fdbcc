package gosource

// This file allows for what happens to interface values out of the type checker's sight: in
// reflection, in a dependency's functions, in the files that aren't built for the target, and in
// the code that can't be checked without C.

import (
	"go/ast"
	"go/token"
	"go/types"
	"path"
	"slices"
	"strings"
)

// withUnseenBoxes adds the types that such code may put in an interface.
func (p *pinner) withUnseenBoxes(boxed []types.Type) []types.Type {
	for _, code := range p.unseen {
		boxed = append(boxed, code.inferable...)
	}
	for name, instance := range p.Info.Instances {
		if from := p.Info.Uses[name].Pkg().Path(); from == "reflect" || p.dependencies[from] != nil {
			boxed = slices.AppendSeq(boxed, instance.TypeArgs.Types())
		}
	}
	if p.imports("reflect") && p.unseenNames["Interface"] != nil {
		return p.reachable(contents, boxed...)
	}
	for _, selection := range p.Info.Selections {
		if qualifiedName(selection.Obj()) == "reflect.Interface" {
			return p.reachable(contents, boxed...)
		}
	}
	return boxed
}

// A decoder that's given a pointer in an interface can set the exported fields behind it.
func (t *trace) checkReflection() {
	if !t.imports("reflect") && !t.imports("encoding/gob") && len(t.dependencies) == 0 {
		return
	}
	var pointers []types.Type
	for _, boxed := range t.actual(t.boxed()...) {
		if !is[*types.Struct](boxed.Underlying()) {
			pointers = append(pointers, boxed)
		}
	}
	for _, reached := range t.reachable(contents, pointers...) {
		if holder, ok := reached.Underlying().(*types.Struct); ok {
			for field := range holder.Fields() {
				if field.Exported() {
					t.lose(field)
				}
			}
		}
	}
}

// Unseen code may call or assign to whatever it names, and may call the encoder itself.
func (t *trace) checkUnseen() {
	for holder, pins := range t.pins {
		if pins[Unchecked].IsValid() { // A literal can set its fields without naming them.
			t.lose(slices.Collect(holder.Fields())...)
		}
	}
	for variable := range t.variables {
		if t.isNamedUnseen(variable) {
			t.lose(variable)
		}
	}
	givesInterface := map[string]bool{} // By folder, for the files outside the build.
	for _, code := range t.unseen {
		if !code.isSkipped() && t.mayGiveInterface(code) {
			givesInterface[path.Dir(code.Path)] = true
		}
	}
	for _, code := range t.unseen {
		if code.isSkipped() {
			if pos := code.firstEncoding(t.encoder); pos.IsValid() && t.mayGiveInterface(code) {
				t.loseCall(pos)
			}
			continue
		}
		for _, top := range code.Syntax.Decls {
			if pos := (passage{code.File, top}).firstEncoding(t.encoder); pos.IsValid() && (isGeneric(top) || givesInterface[path.Dir(code.Path)]) {
				t.loseCall(pos)
			}
		}
	}
}

// encoding/asn1 also looks into a struct's interfaces.
func (t *trace) mayGiveInterface(code unseenPassage) bool {
	for known := range code.obtainable {
		if is[*types.Struct](known.Underlying()) && t.hidesType(known) {
			return true
		}
	}
	return hasInterface(code.obtainable) || t.encoder == asn1Encoder && code.hasUntyped && t.hidesType(t.untyped.standIn)
}

func (t *trace) isNamedUnseen(object types.Object) bool {
	isMember := object.Parent() == nil // It's a field or a method, so it needs no import.
	return slices.ContainsFunc(t.unseenNames[object.Name()], func(code passage) bool {
		if isMember || object.Parent() == object.Pkg().Scope() {
			return slices.Contains(code.visible, object.Pkg()) || isMember && object.Exported()
		}
		return object.Parent().Contains(code.syntax.Pos())
	})
}

// firstEncoding leaves out a call that gives encoding/binary an address, as in Read(r, order, &x),
// since that can't encode an interface that's behind a pointer. In generic code, x may be anything.
func (code passage) firstEncoding(encoder string) token.Pos {
	var functions []string
	for _, spec := range code.Syntax.Imports {
		if importPathOf(spec) == encoder {
			name := path.Base(encoder)
			if spec.Name != nil {
				name = spec.Name.Name
			}
			for _, function := range encoders[encoder] {
				functions = append(functions, strings.TrimLeft(name+"."+function, "."))
			}
		}
	}
	if functions == nil {
		return token.NoPos
	}
	givenAddress := map[ast.Node]bool{}
	for node := range ast.Preorder(code.syntax) {
		switch node := node.(type) {
		case *ast.CallExpr:
			if len(node.Args) == 3 && encoder == binaryEncoder && !isGeneric(code.syntax) {
				last, ok := node.Args[2].(*ast.UnaryExpr)
				givenAddress[node.Fun] = ok && last.Op == token.AND
			}
		case *ast.Ident, *ast.SelectorExpr:
			if !givenAddress[node] && slices.Contains(functions, types.ExprString(node.(ast.Expr))) {
				return node.Pos()
			}
		}
	}
	return token.NoPos
}
