package gosource

// This file allows for what unchecked code could do with an encoder's arguments.

import (
	"go/ast"
	"go/token"
	"go/types"
	"path"
	"slices"
	"strings"
)

// Unchecked code may call or assign to whatever it names, and may call the encoder itself.
func (t *trace) checkUnchecked() {
	for holder := range t.uncheckedPins { // A literal can set its fields without naming them.
		t.lose(slices.Collect(holder.Fields())...)
	}
	for variable := range t.variables {
		if t.isNamedUnchecked(variable) {
			t.lose(variable)
		}
	}
	t.checkUncheckedCalls()
}

// A call of the encoder is lost if an interface could get to it, or if it's in a joined file's generic code.
func (t *trace) checkUncheckedCalls() {
	givesInterface := map[string]bool{} // By folder.
	for _, code := range t.unchecked.joinedAccess {
		if t.mayGiveInterface(code) {
			givesInterface[path.Dir(code.Path)] = true
		}
	}
	for _, file := range t.joinedFiles {
		for _, top := range file.Syntax.Decls {
			if pos := (passage{file, top}).firstEncoding(t.encoder); pos.IsValid() && (isGeneric(top) || givesInterface[path.Dir(file.Path)]) {
				t.loseCall(pos)
			}
		}
	}
	for _, code := range t.unchecked.skippedAccess {
		if pos := code.firstEncoding(t.encoder); pos.IsValid() && t.mayGiveInterface(code) {
			t.loseCall(pos)
		}
	}
}

// hidesInterface is true of a value that's a skipped part, and may be an interface.
func (t *trace) hidesInterface(value ast.Expr) bool {
	code := t.unchecked.accessOfValue(value)
	return code != nil && t.mayGiveInterface(code)
}

// encoding/asn1 also looks into a struct's interfaces.
func (t *trace) mayGiveInterface(code *access) bool {
	for known := range code.obtainable {
		if is[*types.Struct](known.Underlying()) && t.hidesType(known) {
			return true
		}
	}
	return hasInterface(code.obtainable) || t.encoder == asn1Encoder && code.hasUntyped && t.hidesType(t.unchecked.untyped.standIn)
}

func (t *trace) isNamedUnchecked(object types.Object) bool {
	isMember := object.Parent() == nil // It's a field or a method, so it needs no import.
	return slices.ContainsFunc(t.unchecked.passagesNaming[object.Name()], func(code passage) bool {
		if isMember || object.Parent() == object.Pkg().Scope() {
			return slices.Contains(code.visible, object.Pkg()) || isMember && object.Exported()
		}
		return object.Parent().Contains(code.syntax.Pos())
	})
}

// firstEncoding leaves out a call that gives encoding/binary an address, as in Read(r, order, &x),
// since that can't encode an interface that's behind a pointer. In generic code, x may be anything.
func (code passage) firstEncoding(encoder string) token.Pos {
	var functions []string
	for _, spec := range code.Syntax.Imports {
		if importPathOf(spec) == encoder {
			name := path.Base(encoder)
			if spec.Name != nil {
				name = spec.Name.Name
			}
			for _, function := range encoders[encoder] {
				functions = append(functions, strings.TrimLeft(name+"."+function, "."))
			}
		}
	}
	if functions == nil {
		return token.NoPos
	}
	givenAddress := map[ast.Node]bool{}
	for node := range ast.Preorder(code.syntax) {
		switch node := node.(type) {
		case *ast.CallExpr:
			if len(node.Args) == 3 && encoder == binaryEncoder && !isGeneric(code.syntax) {
				last, ok := node.Args[2].(*ast.UnaryExpr)
				givenAddress[node.Fun] = ok && last.Op == token.AND
			}
		case *ast.Ident, *ast.SelectorExpr:
			if !givenAddress[node] && slices.Contains(functions, types.ExprString(node.(ast.Expr))) {
				return node.Pos()
			}
		}
	}
	return token.NoPos
}
