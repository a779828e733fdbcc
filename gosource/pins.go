package gosource

import (
	"go/token"
	"go/types"
)

// A Reason is the name of a case of Reason in src/golang.stet, which describes it.
type Reason string

const (
	Marked       Reason = "marked"
	HostLayout   Reason = "host_layout"
	PaddedByHand Reason = "padded_by_hand"
	Unsafe       Reason = "unsafe_access"
	Measured     Reason = "measured"
	Encoded      Reason = "encoded"
	Assembly     Reason = "assembly"
	Atomic       Reason = "atomic_counter"
	Unchecked    Reason = "unchecked"
	Generated    Reason = "generated"
	Converted    Reason = "converted"
	Twinned      Reason = "twinned"
	BlankValue   Reason = "blank_value"
)

// Pins holds the reasons to leave each struct as it is, with the first place where each applies.
type Pins map[*types.Struct]map[Reason]token.Pos

type pinner struct {
	*Module
	declared map[*types.Struct]TypeDeclaration
	pins     Pins
	counters map[*types.Struct]token.Pos // The structs that have a field for a 64-bit atomic operation.
}

func (m *Module) FindPins(declared map[*types.Struct]TypeDeclaration, markers Markers) Pins {
	p := &pinner{m, declared, Pins{}, map[*types.Struct]token.Pos{}}
	for _, object := range markers.Fixed {
		p.pinLayout(object.Type(), Marked, object.Pos())
	}
	for _, file := range m.Files {
		p.pinByteUses(file)
	}
	p.pinCounterHolders()
	p.pinUncheckedUses()
	p.pinInstances()
	p.pinOrderUses()
	return p.pins
}

// pinLayout pins the struct that t stores. The planner pins what's inside a declared struct, but
// it may never hear of any other, so those pass the pin on to their fields here.
func (p *pinner) pinLayout(t types.Type, reason Reason, pos token.Pos) {
	stored, _ := StoredStruct(t)
	if stored == nil || !p.record(stored, reason, pos) {
		return
	}
	if _, isDeclared := p.declared[stored]; !isDeclared {
		for field := range stored.Fields() {
			p.pinLayout(field.Type(), reason, pos)
		}
	}
}

// record returns false if the struct already had this pin, from the same place or an earlier one.
func (p *pinner) record(t *types.Struct, reason Reason, pos token.Pos) bool {
	if first, ok := p.pins[t][reason]; ok && first <= pos {
		return false
	}
	if p.pins[t] == nil {
		p.pins[t] = map[Reason]token.Pos{}
	}
	p.pins[t][reason] = pos
	return true
}

// If Packet[T] has a fixed layout, so does the Body in a Packet[Body].
func (p *pinner) pinInstances() {
	for _, instance := range p.Info.Instances {
		if named, ok := types.Unalias(instance.Type).(*types.Named); ok {
			origin, _ := StoredStruct(named.Origin())
			for reason, pos := range p.pins[origin] {
				p.pinLayout(named, reason, pos)
			}
		}
	}
}
