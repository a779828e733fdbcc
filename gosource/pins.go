package gosource

import (
	"go/token"
	"go/types"
	"sync"
)

// A Reason is the name of a case of Reason in src/reasons.stet, which describes it.
type Reason string

const (
	Marked          Reason = "marked"
	HostLayout      Reason = "host_layout"
	PaddedByHand    Reason = "padded_by_hand"
	Unsafe          Reason = "unsafe_access"
	Measured        Reason = "measured"
	Encoded         Reason = "encoded"
	Assembly        Reason = "assembly"
	Atomic          Reason = "atomic_counter"
	Unchecked       Reason = "unchecked"
	Generated       Reason = "generated"
	Converted       Reason = "converted"
	Twinned         Reason = "twinned"
	BlankValue      Reason = "blank_value"
	PossiblyEncoded Reason = "possibly_encoded"
)

// Pins holds the reasons to leave each struct as it is, with the first place where each applies.
type Pins map[*types.Struct]map[Reason]token.Pos

// structPlaces has a place for each of some structs.
type structPlaces map[*types.Struct]token.Pos

// placesOf returns the structs that have been pinned for a reason so far.
func (pins Pins) placesOf(reason Reason) structPlaces {
	places := structPlaces{}
	for t, reasons := range pins {
		if pos, ok := reasons[reason]; ok {
			places[t] = pos
		}
	}
	return places
}

type pinner struct {
	*Module
	declared map[*types.Struct]TypeDeclaration
	typeArguments
	unchecked    *uncheckedCode
	pins         Pins
	visited      map[visit]token.Pos
	interchanged map[string]bool // The fieldNames of the structs that may turn into others.
	fixedSizes   map[types.Type]bool

	// These are found once, if they're needed.
	boxed           func() []types.Type
	expressionTypes func() []types.Type
	dispatch        func() dispatch
}

func (m *Module) FindPins(declared map[*types.Struct]TypeDeclaration, markers Markers, live []Instance) Pins {
	checked := m.findTypeArguments(live)
	unchecked := m.findUncheckedCode(checked)
	p := &pinner{
		Module:        m,
		declared:      declared,
		typeArguments: checked,
		unchecked:     unchecked,
		pins:          Pins{},
		visited:       map[visit]token.Pos{},
		interchanged:  map[string]bool{},
		fixedSizes:    map[types.Type]bool{},
	}
	p.boxed = sync.OnceValue(p.findBoxed)
	p.expressionTypes, p.dispatch = sync.OnceValue(m.findExpressionTypes), sync.OnceValue(p.findDispatch)
	unchecked.pinNames(p) // A literal has to name its type, so this needs no inferred arguments.
	p.typeArguments = unchecked.allArguments()
	clear(p.visited)

	for _, object := range markers.Fixed {
		p.pinLayout(object.Type(), nearest, Marked, object.Pos())
	}
	for _, file := range m.Files {
		p.pinByteUses(file)
	}
	p.pinCounterHolders()
	unchecked.pinBytes(p)
	p.pinOrderUses()
	p.pinEncoderArguments() // This needs p.interchanged.
	return p.pins
}

func (p *pinner) record(t *types.Struct, reason Reason, pos token.Pos) {
	if p.pins[t] == nil {
		p.pins[t] = map[Reason]token.Pos{}
	}
	keepFirst(p.pins[t], reason, pos)
}
