package gosource

import (
	"go/token"
	"go/types"
)

// A Reason is the name of a case of Reason in src/reasons.stet, which describes it.
type Reason string

const (
	Marked          Reason = "marked"
	HostLayout      Reason = "host_layout"
	PaddedByHand    Reason = "padded_by_hand"
	Unsafe          Reason = "unsafe_access"
	Measured        Reason = "measured"
	Encoded         Reason = "encoded"
	Assembly        Reason = "assembly"
	Atomic          Reason = "atomic_counter"
	Unchecked       Reason = "unchecked"
	Generated       Reason = "generated"
	Converted       Reason = "converted"
	Twinned         Reason = "twinned"
	BlankValue      Reason = "blank_value"
	PossiblyEncoded Reason = "possibly_encoded"
)

// Pins holds the reasons to leave each struct as it is, with the first place where each applies.
type Pins map[*types.Struct]map[Reason]token.Pos

// structPlaces has a place for each of some structs.
type structPlaces map[*types.Struct]token.Pos

// placesOf returns the structs that have been pinned for a reason so far.
func (pins Pins) placesOf(reason Reason) structPlaces {
	places := structPlaces{}
	for t, reasons := range pins {
		if pos, ok := reasons[reason]; ok {
			places[t] = pos
		}
	}
	return places
}

// FindPins runs each analysis in turn. One that needs another's results gets them as arguments.
func (m *Module) FindPins(declared map[*types.Struct]TypeDeclaration, markers Markers, live []Instance) Pins {
	pins, checked := Pins{}, m.findTypeArguments(live)
	unchecked := m.findUncheckedCode(checked)

	// A literal has to name its type, so the type arguments that unchecked code could infer don't
	// count for this step. They do for all the rest.
	unchecked.pinNames(m.newPinner(pins, declared, checked))
	all := unchecked.allArguments()
	p := m.newPinner(pins, declared, all)

	for _, object := range markers.Fixed {
		p.pinLayout(object.Type(), nearest, Marked, object.Pos())
	}
	for _, file := range m.Files {
		p.pinByteUses(file)
	}
	p.pinCounterHolders()
	unchecked.pinBytes(p)

	// Unchecked code may convert a value to any struct that the steps above have pinned for it.
	interchanged := p.pinOrderUses(unchecked, pins.placesOf(Unchecked))

	// An encoder's argument may be a skipped part, so this pins more for unchecked code.
	encodings := m.findEncodings()
	p.pinEncodings(encodings, unchecked)

	// A traced field may get a value from an interchanged struct's field, or from unchecked code.
	flows := m.newFlows(all, unchecked, interchanged, pins.placesOf(Unchecked))
	for encoder, call := range flows.firstLosses(encodings) {
		p.pinPossiblyEncoded(encoder, call, flows.boxed())
	}
	return pins
}
