package gosource

// This file follows a pin from the type that the code names to the structs that it applies to.

import (
	"go/token"
	"go/types"
)

// A reach says how far a pin goes. Each includes the one before.
type reach int

const (
	stored     reach = iota // The structs in a value's own bytes.
	nearest                 // Through pointers, slices, maps and channels, as far as the first struct.
	everything              // Through the pointers in structs too.
)

// A pinner adds to Pins. It passes over a type that it has already been through, so its type arguments
// mustn't change.
type pinner struct {
	*Module
	typeArguments
	declared map[*types.Struct]TypeDeclaration
	pins     Pins
	visited  map[visit]token.Pos
}

type visit struct {
	t      types.Type
	reach  reach
	reason Reason
}

func (m *Module) newPinner(pins Pins, declared map[*types.Struct]TypeDeclaration, arguments typeArguments) *pinner {
	return &pinner{Module: m, typeArguments: arguments, declared: declared, pins: pins, visited: map[visit]token.Pos{}}
}

func (p *pinner) record(t *types.Struct, reason Reason, pos token.Pos) {
	if p.pins[t] == nil {
		p.pins[t] = map[Reason]token.Pos{}
	}
	keepFirst(p.pins[t], reason, pos)
}

// pinLayout pins the structs within reach of t. A type parameter stands for its arguments, so if
// Packet[T] has a fixed layout, so does the Body in a Packet[Body].
func (p *pinner) pinLayout(t types.Type, reach reach, reason Reason, pos token.Pos) {
	if t == nil {
		return // The type comes from C.
	}
	if first, ok := p.visited[visit{t, reach, reason}]; ok && first <= pos {
		return
	}
	p.visited[visit{t, reach, reason}] = pos

	var next []types.Type
	switch t := t.Underlying().(type) {
	case *types.Struct:
		p.record(t, reason, pos)

		// The planner pins what's stored in a declared struct, but it may never hear of any other.
		if _, isDeclared := p.declared[t]; reach == everything {
			next = fieldTypes(t)
		} else if !isDeclared {
			next, reach = fieldTypes(t), stored
		}
	default:
		if reach != stored || is[*types.Array](t) {
			next = elements(t)
		}
	}
	for _, inner := range append(next, p.typeArguments[types.Unalias(t)]...) {
		p.pinLayout(inner, reach, reason, pos)
	}
}
