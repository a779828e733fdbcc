package gosource

import (
	"go/token"
	"go/types"
)

// A Reason is the name of a case of Reason in src/golang.stet, which describes it.
type Reason string

const (
	Marked       Reason = "marked"
	HostLayout   Reason = "host_layout"
	PaddedByHand Reason = "padded_by_hand"
	Unsafe       Reason = "unsafe_access"
	Measured     Reason = "measured"
	Encoded      Reason = "encoded"
	Assembly     Reason = "assembly"
	Atomic       Reason = "atomic_counter"
	Unchecked    Reason = "unchecked"
	Generated    Reason = "generated"
	Converted    Reason = "converted"
	Twinned      Reason = "twinned"
	BlankValue   Reason = "blank_value"
)

// Pins holds the reasons to leave each struct or type parameter as it is, with the first place
// where each applies.
type Pins map[types.Type]map[Reason]token.Pos

type pinner struct {
	*Module
	declared map[*types.Struct]TypeDeclaration
	pins     Pins
	counters map[*types.Struct]token.Pos // The structs that have a field for a 64-bit atomic operation.
	pending  []*types.TypeParam          // Those with pins that their arguments don't have yet.
}

func (m *Module) FindPins(declared map[*types.Struct]TypeDeclaration, markers Markers) Pins {
	p := &pinner{m, declared, Pins{}, map[*types.Struct]token.Pos{}, nil}
	for _, object := range markers.Fixed {
		p.pinLayout(object.Type(), Marked, object.Pos())
	}
	for _, file := range m.Files {
		p.pinByteUses(file)
	}
	p.pinCounterHolders()
	p.pinUncheckedUses()
	p.pinTypeArguments()
	p.pinOrderUses()
	return p.pins
}

// pinLayout pins the struct that t stores. The planner pins what's inside a declared struct, but
// it may never hear of any other, so those pass the pin on to their fields here.
func (p *pinner) pinLayout(t types.Type, reason Reason, pos token.Pos) {
	if t == nil {
		return // The type comes from C.
	}
	if parameter, ok := types.Unalias(t).(*types.TypeParam); ok && p.record(parameter, reason, pos) {
		p.pending = append(p.pending, parameter)
	}
	switch t := t.Underlying().(type) {
	case *types.Array:
		p.pinLayout(t.Elem(), reason, pos)
	case *types.Struct:
		if _, isDeclared := p.declared[t]; p.record(t, reason, pos) && !isDeclared {
			for field := range t.Fields() {
				p.pinLayout(field.Type(), reason, pos)
			}
		}
	}
}

// record returns false if t already had this pin, from the same place or an earlier one.
func (p *pinner) record(t types.Type, reason Reason, pos token.Pos) bool {
	if first, ok := p.pins[t][reason]; ok && first <= pos {
		return false
	}
	if p.pins[t] == nil {
		p.pins[t] = map[Reason]token.Pos{}
	}
	p.pins[t][reason] = pos
	return true
}

// pinTypeArguments passes each type parameter's pins on to its arguments, which may be type
// parameters too. If Packet[T] has a fixed layout, so does the Body in a Packet[Body].
func (p *pinner) pinTypeArguments() {
	arguments := p.typeArguments()
	for len(p.pending) > 0 {
		parameter := p.pending[0]
		p.pending = p.pending[1:]
		for reason, pos := range p.pins[parameter] {
			for _, argument := range arguments[parameter] {
				if reason == Encoded {
					p.pinEncoded(argument, pos, map[types.Type]bool{})
				} else {
					p.pinLayout(argument, reason, pos)
				}
			}
		}
	}
}

// typeArguments returns what each type parameter may stand for.
func (m *Module) typeArguments() map[*types.TypeParam][]types.Type {
	arguments := map[*types.TypeParam][]types.Type{}
	for name, instance := range m.Info.Instances {
		if generic, ok := m.Info.Uses[name].Type().(interface{ TypeParams() *types.TypeParamList }); ok {
			for at := range generic.TypeParams().Len() {
				parameter := generic.TypeParams().At(at)
				arguments[parameter] = append(arguments[parameter], instance.TypeArgs.At(at))
			}
		}
	}

	// A method has parameters of its own, which stand for those of its receiver's type.
	for _, object := range m.Info.Defs {
		if name, ok := object.(*types.TypeName); ok && is[*types.Named](name.Type()) {
			receiver := name.Type().(*types.Named)
			for method := range receiver.Methods() {
				for parameter := range method.Signature().RecvTypeParams().TypeParams() {
					arguments[parameter] = append(arguments[parameter], receiver.TypeParams().At(parameter.Index()))
				}
			}
		}
	}
	return arguments
}
