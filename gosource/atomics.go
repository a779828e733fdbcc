package gosource

// On a 32-bit target, atomic.AddInt64(&s.n, 1) panics unless its author has put n at a multiple of
// 8 bytes, in s and in whatever stores s. This file finds those counters, and pins their holders.

import (
	"go/ast"
	"go/token"
	"go/types"
	"maps"
	"strings"
)

// counters has a place where each counter's address is taken, by the field as it's declared.
type counters map[*types.Var]token.Pos

func (p *pinner) pinCounterHolders() {
	if p.Sizes.Alignof(types.Typ[types.Int64]) == 8 {
		return
	}
	found, seen := p.findCounters(), map[types.Type]bool{}
	for _, expr := range p.Info.Types {
		if !seen[expr.Type] {
			seen[expr.Type] = true
			if pos, ok := found.storedIn(expr.Type); ok {
				p.pinLayout(expr.Type, stored, Atomic, pos)
			}
		}
	}
}

// If an operation is handed its pointer, that may be any 64-bit field whose address is taken.
func (m *Module) findCounters() counters {
	found, addressed, isAnyHanded := counters{}, counters{}, false
	for _, file := range m.Files {
		for node := range ast.Preorder(file.Syntax) {
			switch node := node.(type) {
			case *ast.CallExpr:
				if name := qualifiedName(m.callee(node)); strings.HasPrefix(name, "sync/atomic.") && strings.HasSuffix(name, "64") {
					address, _ := m.unconverted(node.Args[0])
					if variable := m.addressedBy(address); variable != nil {
						found[variable] = node.Pos()
					} else {
						isAnyHanded = true
					}
				}
			case ast.Expr:
				if variable := m.addressedBy(node); variable != nil && mayBe64Bit(variable.Type()) {
					addressed[variable] = node.Pos()
				}
			}
		}
	}
	if isAnyHanded {
		maps.Copy(found, addressed)
	}
	return found
}

// addressedBy returns the variable or field n, given &s.n, s.n[:] or s.n.Method, and otherwise nil.
func (m *Module) addressedBy(expr ast.Expr) *types.Var {
	switch expr := expr.(type) {
	case *ast.UnaryExpr:
		if expr.Op == token.AND {
			return m.variableAt(expr.X)
		}
	case *ast.SliceExpr:
		return m.variableAt(expr.X)
	case *ast.SelectorExpr:
		if method := m.Info.Selections[expr]; method != nil && method.Kind() == types.MethodVal {
			receiver, t := m.variableAt(expr.X), method.Recv()
			for _, embedded := range method.Index()[:len(method.Index())-1] {
				field := possibleStructs(t)[0].Field(embedded)
				receiver, t = field.Origin(), field.Type()
			}
			return receiver
		}
	}
	return nil
}

func mayBe64Bit(t types.Type) bool {
	if array, ok := t.Underlying().(*types.Array); ok {
		return mayBe64Bit(array.Elem())
	}
	return t.Underlying() == types.Typ[types.Int64] || t.Underlying() == types.Typ[types.Uint64] ||
		is[*types.TypeParam](t)
}

func (c counters) storedIn(t types.Type) (token.Pos, bool) {
	if holder, _ := StoredStruct(t); holder != nil {
		for field := range holder.Fields() {
			if pos, ok := c[field.Origin()]; ok {
				return pos, true
			}
			if pos, ok := c.storedIn(field.Type()); ok {
				return pos, true
			}
		}
	}
	return token.NoPos, false
}
