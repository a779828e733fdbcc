package gosource

import (
	"go/ast"
	"go/token"
	"go/types"
	"sync"
)

// A Reason is the name of a case of Reason in src/reasons.stet, which describes it.
type Reason string

const (
	Marked          Reason = "marked"
	HostLayout      Reason = "host_layout"
	PaddedByHand    Reason = "padded_by_hand"
	Unsafe          Reason = "unsafe_access"
	Measured        Reason = "measured"
	Encoded         Reason = "encoded"
	Assembly        Reason = "assembly"
	Atomic          Reason = "atomic_counter"
	Unchecked       Reason = "unchecked"
	Generated       Reason = "generated"
	Converted       Reason = "converted"
	Twinned         Reason = "twinned"
	BlankValue      Reason = "blank_value"
	PossiblyEncoded Reason = "possibly_encoded"
)

// Pins holds the reasons to leave each struct as it is, with the first place where each applies.
type Pins map[*types.Struct]map[Reason]token.Pos

type pinner struct {
	*Module
	declared     map[*types.Struct]TypeDeclaration
	arguments    map[types.Type][]types.Type    // What each type parameter may stand for.
	declarations map[declaredName][]declaration // Those of the files outside the build.
	skipped      []skippedPart
	meanings     map[*ast.Ident]types.Object // Of the names in those parts.
	unseen       []unseenPassage
	unseenAt     map[ast.Node]unseenPassage // The same, by their syntax.
	unseenNames  map[string][]passage       // And by each of their names.
	untyped      untypedValue
	pins         Pins
	visited      map[visit]token.Pos
	interchanged map[string]bool // The fieldNames of the structs that may turn into others.
	fixedSizes   map[types.Type]bool

	gainsInterface bool // Something is an interface in another build, and not in this one.

	// These are found once, if they're needed.
	boxed           func() []types.Type
	expressionTypes func() []types.Type
	dispatch        func() dispatch
}

func (m *Module) FindPins(declared map[*types.Struct]TypeDeclaration, markers Markers, live []Instance) Pins {
	p := &pinner{
		Module:       m,
		declared:     declared,
		arguments:    m.typeArguments(live),
		declarations: m.findDeclarations(),
		pins:         Pins{},
		visited:      map[visit]token.Pos{},
		interchanged: map[string]bool{},
		fixedSizes:   map[types.Type]bool{},
	}
	p.boxed = sync.OnceValue(p.findBoxed)
	p.expressionTypes, p.dispatch = sync.OnceValue(m.findExpressionTypes), sync.OnceValue(p.findDispatch)
	p.skipped = m.findSkipped()
	p.meanings = m.lookUpSkipped(p.skipped)
	p.unseen = p.findUnseen()
	p.indexUnseen()
	p.pinUncheckedNames() // A literal has to name its type, so this needs no unseen arguments.
	p.addUnseenArguments()
	clear(p.visited)

	for _, object := range markers.Fixed {
		p.pinLayout(object.Type(), nearest, Marked, object.Pos())
	}
	for _, file := range m.Files {
		p.pinByteUses(file)
	}
	p.pinCounterHolders()
	p.pinUncheckedBytes()
	p.pinOrderUses()
	p.pinEncoderArguments() // This needs p.interchanged.
	return p.pins
}

func (p *pinner) record(t *types.Struct, reason Reason, pos token.Pos) {
	if p.pins[t] == nil {
		p.pins[t] = map[Reason]token.Pos{}
	}
	keepFirst(p.pins[t], reason, pos)
}
