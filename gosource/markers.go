package gosource

import (
	"fmt"
	"go/ast"
	"go/types"
	"strings"
)

// Markers holds what the module's //padtrim: comments say.
type Markers struct {
	Fixed    []types.Object
	together map[*ast.Field]string
}

// ReadMarkers fails on a marker that's misspelled or misplaced, which would protect nothing.
func (m *Module) ReadMarkers() (Markers, error) {
	markers := Markers{together: map[*ast.Field]string{}}
	understood := map[*ast.Comment]bool{} // It has a key for each comment on a type or a field.
	for _, file := range m.Files {
		ast.Inspect(file.Syntax, func(node ast.Node) bool {
			switch node := node.(type) {
			case *ast.GenDecl:
				for _, spec := range node.Specs {
					if spec, ok := spec.(*ast.TypeSpec); ok {
						markers.readType(m.Info.Defs[spec.Name], comments(node.Doc, spec.Doc, spec.Comment), understood)
					}
				}
			case *ast.StructType:
				for _, field := range node.Fields.List {
					markers.readField(field, understood)
				}
			}
			return true
		})
		for _, comment := range comments(file.Syntax.Comments...) {
			if hasUnreadMarker(comment, understood) {
				return markers, fmt.Errorf(
					"%s: expected //padtrim:fixed above a type (not an interface or a func), "+
						"or one //padtrim:together NAME on a field",
					m.Position(comment.Pos()))
			}
		}
		if field := markers.loneField(file); field != nil {
			return markers, fmt.Errorf("%s: no other line of this struct is marked //padtrim:together %s",
				m.Position(field.Pos()), markers.together[field])
		}
	}
	return markers, nil
}

// loneField returns a field that's alone in its group, as it is after a slip in the name, or nil.
func (markers Markers) loneField(file *File) *ast.Field {
	for node := range ast.Preorder(file.Syntax) {
		if syntax, ok := node.(*ast.StructType); ok {
			lines := map[string]int{}
			for _, field := range syntax.Fields.List {
				lines[markers.together[field]]++
			}
			for _, field := range syntax.Fields.List {
				if name, isMarked := markers.together[field]; isMarked && lines[name] == 1 {
					return field
				}
			}
		}
	}
	return nil
}

// Away from types and fields, a sentence is free to mention a marker.
func hasUnreadMarker(comment *ast.Comment, understood map[*ast.Comment]bool) bool {
	isUnderstood, isAttached := understood[comment]
	if isUnderstood {
		return markerCount(comment.Text) > 1
	}
	return resemblesMarker(comment.Text) || isAttached && markerCount(comment.Text) > 0
}

// A comment above a block of types is understood if it fixes any of them.
func (markers *Markers) readType(object types.Object, attached []*ast.Comment, understood map[*ast.Comment]bool) {
	for _, comment := range attached {
		isFixed := saysFixed(comment) && object != nil && hasLayout(object.Type())
		understood[comment] = understood[comment] || isFixed
		if isFixed {
			markers.Fixed = append(markers.Fixed, object)
		}
	}
}

func saysFixed(comment *ast.Comment) bool {
	words := markerWords(comment)
	return len(words) >= 1 && words[0] == "fixed"
}

// A mark on an interface might be thought to fix the structs that implement it.
func hasLayout(t types.Type) bool {
	return !is[*types.Interface](t.Underlying()) && !is[*types.Signature](t.Underlying())
}

func (markers *Markers) readField(field *ast.Field, understood map[*ast.Comment]bool) {
	for _, comment := range comments(field.Doc, field.Comment) {
		name := groupName(markerWords(comment))
		understood[comment] = name != "" && markers.together[field] == ""
		if understood[comment] {
			markers.together[field] = name
		}
	}
}

// markerWords returns the words after "padtrim:", if a comment begins with that. A marker may end
// with a remark of its own.
func markerWords(comment *ast.Comment) []string {
	text := strings.TrimSpace(strings.TrimSuffix(comment.Text[len("//"):], "*/"))
	if rest, isMarker := strings.CutPrefix(text, "padtrim:"); isMarker {
		return strings.Fields(rest)
	}
	return nil
}

// groupName returns "" if there's none. The punctuation before a remark isn't part of a name.
func groupName(words []string) string {
	if len(words) < 2 || words[0] != "together" {
		return ""
	}
	name, _, _ := strings.Cut(words[1], "//")
	return strings.TrimRight(name, ".,:;")
}

// Groups returns, for each field, the position of the first one that it has to stay with.
func (markers Markers) Groups(body *ast.FieldList) []int {
	var groups []int
	firsts := map[string]int{}
	for _, field := range body.List {
		group := len(groups)
		if name, isMarked := markers.together[field]; isMarked {
			if first, ok := firsts[name]; ok {
				group = first
			}
			firsts[name] = group
		}
		for range FieldCount(field) {
			groups = append(groups, group)
		}
	}
	return groups
}
