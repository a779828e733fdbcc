// The Go side of golang.stet. stet adds its types and a main function to this package.
package main

import (
	"cmp"
	"fmt"
	"go/format"
	"go/token"
	"go/types"
	"slices"
	"strings"

	"padtrim/gosource"
)

// Go's compiler refuses a type of this size or more, though go/types doesn't.
const tooLarge = 1 << 50

type Checker struct {
	loader *gosource.Loader
	wanted []string
}

func CheckerOpen(target Target, goRoot, moduleCache string) (*Checker, error) {
	libraries := gosource.Libraries{GoRoot: goRoot, ModuleCache: moduleCache}
	loader, err := gosource.NewLoader(target.Os, target.Arch, target.Tags, libraries)
	return &Checker{loader: loader}, err
}

func (c *Checker) LookFor(names []string) { c.wanted = names }

func (c *Checker) Survey(sources []Source) (Survey, error) {
	module, err := c.loader.Load(byPath(sources))
	if err != nil {
		return Survey{}, err
	}
	markers, err := module.ReadMarkers()
	if err != nil {
		return Survey{}, err
	}
	s := &surveyor{
		Module:   module,
		markers:  markers,
		declared: map[*types.Struct]gosource.TypeDeclaration{},
		indexes:  map[*types.Struct]*int{},
		pointers: gosource.Pointers{},
	}
	declarations := s.TypeDeclarations()
	live := s.FindInstances(c.wanted, declarations)
	if err := s.addDeclaredTypes(declarations, live); err != nil {
		return Survey{}, err
	}
	instances := s.addInstances(live)
	pointerSize := int(s.Sizes.Sizeof(types.Typ[types.UnsafePointer]))
	return Survey{Structs: s.structs, Literals: s.literals(), Instances: instances, PointerSize: pointerSize}, nil
}

func Format(source []byte) ([]byte, error) { return format.Source(source) }

func MissingFolders(sources []Source) ([]string, error) {
	return gosource.MissingFolders(byPath(sources))
}

func Importers(sources, others []Source) ([]string, error) {
	return gosource.Importers(byPath(sources), byPath(others))
}

func byPath(sources []Source) map[string][]byte {
	contents := map[string][]byte{}
	for _, source := range sources {
		contents[source.Path] = source.Contents
	}
	return contents
}

type surveyor struct {
	*gosource.Module
	markers  gosource.Markers
	pins     gosource.Pins
	pointers gosource.Pointers
	declared map[*types.Struct]gosource.TypeDeclaration
	indexes  map[*types.Struct]*int // Holds nil for a struct that doesn't belong in the survey.
	structs  []Struct
}

func (s *surveyor) addDeclaredTypes(declarations []gosource.TypeDeclaration, live []gosource.Instance) error {
	for _, d := range declarations {
		if t, ok := d.Object.Type().Underlying().(*types.Struct); ok && d.Body() != nil && gosource.HasSize(t) {
			s.declared[t] = d
		}
	}
	s.pins = s.FindPins(s.declared, s.markers, live)
	for _, d := range declarations {
		t, ok := d.Object.Type().Underlying().(*types.Struct)
		if !ok || d.Spec.TypeParams != nil || !gosource.HasSize(t) {
			continue
		}
		if size := s.Sizes.Sizeof(t); size < 0 || size >= tooLarge {
			return fmt.Errorf("%s: %s is too large for Go to compile", s.Position(d.Spec.Pos()), d.Name)
		}
		if index := s.add(t); index != nil {
			s.structs[*index].Names = append(s.structs[*index].Names, nameOf(d))
		}
	}
	return nil
}

// Several instances may have the same struct, so each is added as one of its own that stores that.
func (s *surveyor) addInstances(live []gosource.Instance) []Instance {
	var instances []Instance
	indexes := map[string]int{}
	for _, found := range live {
		size := s.Sizes.Sizeof(found.Type)
		if size < 0 || size >= tooLarge {
			continue // No program has one.
		}
		if _, ok := indexes[found.FullName]; !ok {
			printed := nameOf(found.Generic)
			printed.Name += found.Arguments
			fields := s.fieldsOf(gosource.StructOf(found.Type))
			indexes[found.FullName] = len(s.structs)
			added := Struct{Names: []TypeName{printed}, Size: int(size), HasPointers: s.pointers.AreIn(found.Type), Fields: fields}
			s.structs = append(s.structs, added)
		}
		instances = append(instances, Instance{Name: found.Name, FullName: found.FullName, Index: indexes[found.FullName]})
	}
	return instances
}

// add returns a struct's index, after adding it and the structs inside it if they're new.
func (s *surveyor) add(t *types.Struct) *int {
	if index, ok := s.indexes[t]; ok {
		return index
	}
	fields := s.fieldsOf(t)
	d, isDeclared := s.declared[t]
	if !isDeclared && !slices.ContainsFunc(fields, func(f Field) bool { return f.Nested != nil }) {
		s.indexes[t] = nil
		return nil
	}
	added := Struct{Size: int(s.Sizes.Sizeof(t)), HasPointers: s.pointers.AreIn(t), Fields: fields, Pins: s.pinsOf(t)}
	if isDeclared {
		added.Declaration = s.declarationOf(d)
		for at, group := range s.markers.Groups(d.Body()) {
			fields[at].Group = group
		}
	}
	index := len(s.structs)
	s.structs = append(s.structs, added)
	s.indexes[t] = &index
	return &index
}

func (s *surveyor) fieldsOf(t *types.Struct) []Field {
	var fields []Field
	var byName []int
	for at := range t.NumFields() {
		field := t.Field(at)
		size, alignment := s.Sizes.Sizeof(field.Type()), s.Sizes.Alignof(field.Type())
		fields = append(fields, Field{Name: field.Name(), Size: int(size), Alignment: int(alignment), Group: at})
		byName = append(byName, at)
	}

	// Inner structs are added in an order that reordering the fields can't change.
	slices.SortStableFunc(byName, func(a, b int) int { return strings.Compare(fields[a].Name, fields[b].Name) })
	for _, at := range byName {
		if inner, copies := gosource.StoredStruct(t.Field(at).Type()); inner != nil && fields[at].Size > 0 {
			if index := s.add(inner); index != nil {
				fields[at].Nested = &Nested{Index: *index, Copies: int(copies)}
			}
		}
	}
	return fields
}

func (s *surveyor) pinsOf(t *types.Struct) []Pin {
	var pins []Pin
	for reason, pos := range s.pins[t] {
		pins = append(pins, Pin{Reason: Reason(reason), Place: s.placeOf(pos)})
	}

	// This only keeps a map's random order out of the survey. reasons.stet chooses the pin to show.
	slices.SortFunc(pins, func(a, b Pin) int { return cmp.Compare(a.Reason, b.Reason) })
	return pins
}

func (s *surveyor) declarationOf(d gosource.TypeDeclaration) *Declaration {
	declaration := &Declaration{
		Name:      nameOf(d),
		Place:     s.placeOf(d.Spec.Pos()),
		BodyStart: s.Position(d.Body().Opening).Offset + 1,
	}
	for _, field := range d.Body().List {
		for range gosource.FieldCount(field) {
			declaration.FieldEnds = append(declaration.FieldEnds, s.Position(field.End()).Offset)
		}
	}
	return declaration
}

func (s *surveyor) literals() []StructLiteral {
	var literals []StructLiteral
	for _, found := range s.Literals() {
		index := s.indexes[found.Struct]
		if index == nil {
			continue
		}
		literal := StructLiteral{Index: *index, Place: s.placeOf(found.Syntax.Pos()), Within: found.Within}
		for at := range found.Syntax.Elts {
			field, value := found.Value(at)
			literal.Values = append(literal.Values, Value{Field: field, Fingerprint: s.Fingerprint(value)})
			if gosource.IsPositional(found.Syntax) {
				literal.UnkeyedStarts = append(literal.UnkeyedStarts, s.Position(value.Pos()).Offset)
			}
		}
		literals = append(literals, literal)
	}
	return literals
}

func (s *surveyor) placeOf(pos token.Pos) Place {
	position := s.Position(pos)
	return Place{Path: position.Filename, Line: position.Line}
}

func nameOf(d gosource.TypeDeclaration) TypeName {
	return TypeName{ImportPath: d.File.Package.Path(), PackageName: d.File.Package.Name(), Name: d.Name}
}
