package gosource

// This file finds the instance of a generic struct that a name such as w.Entry[int32,m/w.Item]
// means. It builds the instance from the name, since one that's made only inside other generic code
// appears nowhere in the source.

import (
	"go/types"
	"maps"
	"net/url"
	"path"
	"slices"
	"strconv"
	"strings"
)

type Instance struct {
	Name      string // As it was looked for.
	FullName  string // With an import path for every package, even a command.
	Generic   TypeDeclaration
	Arguments string // In brackets, as %T prints them.
	Type      *types.Named
	parts     []*types.Named // It and the instances among its arguments.
}

// FindInstances returns each instance that each name may mean, perhaps more than once.
func (m *Module) FindInstances(names []string, declarations []TypeDeclaration) []Instance {
	byFullName, byShortName := map[string][]TypeDeclaration{}, map[string][]TypeDeclaration{}
	for _, d := range declarations {
		if d.Spec.TypeParams != nil && !d.Spec.Assign.IsValid() && is[*types.Struct](d.Object.Type().Underlying()) {
			full, short := d.File.Package.Path()+"."+d.Name, d.File.Package.Name()+"."+d.Name
			byFullName[full], byShortName[short] = append(byFullName[full], d), append(byShortName[short], d)
		}
	}
	packages := packagesOf(m.Files...)
	packages["unsafe"] = types.Unsafe
	var commands []*types.Package
	for _, importPath := range slices.Sorted(maps.Keys(packages)) {
		if packages[importPath].Name() == "main" {
			commands = append(commands, packages[importPath])
		}
	}

	var found []Instance
	for _, name := range names {
		head, _, _ := strings.Cut(name, "[")
		generics := byFullName[head]
		if generics == nil {
			generics = byShortName[head]
		}
		for _, generic := range generics {
			// %T calls every command's package "main", and no program has more than one.
			home, candidates := generic.File.Package, commands
			if home.Name() == "main" || commands == nil {
				candidates = []*types.Package{home}
			}
			for _, command := range candidates {
				r := &nameReader{packages: packages, command: command, rest: name[len(head):]}
				if t, ok := r.readInstance(generic.Object.Type()).(*types.Named); ok && r.rest == "" && HasSize(t) {
					fullName := home.Path() + "." + generic.Name + spellArguments(t, (*types.Package).Path)
					found = append(found, Instance{name, fullName, generic, spellArguments(t, printedPath), t, r.made})
				}
			}
		}
	}
	return found
}

// A nameReader's methods return nil for what isn't a type, or isn't one of the kinds that it reads.
type nameReader struct {
	packages map[string]*types.Package
	command  *types.Package
	rest     string
	made     []*types.Named
}

func (r *nameReader) skip(mark string) (found bool) {
	r.rest, found = strings.CutPrefix(strings.TrimLeft(r.rest, " "), mark)
	return found
}

func (r *nameReader) readWord() string {
	end := strings.IndexAny(r.rest+",", "[], ")
	word := r.rest[:end]
	r.rest = r.rest[end:]
	return word
}

func (r *nameReader) readType() types.Type {
	switch {
	case r.skip("*"):
		if t := r.readType(); t != nil {
			return types.NewPointer(t)
		}
	case r.skip("[]"):
		if t := r.readType(); t != nil {
			return types.NewSlice(t)
		}
	case r.skip("["):
		if length, err := strconv.ParseUint(r.readWord(), 10, 63); err == nil && r.skip("]") {
			if t := r.readType(); t != nil {
				return types.NewArray(t, int64(length))
			}
		}
	default:
		if name, ok := r.lookUp(r.readWord()).(*types.TypeName); ok && !is[*types.Alias](name.Type()) {
			if named, ok := name.Type().(*types.Named); ok && named.TypeParams() != nil {
				return r.readInstance(named)
			}
			return name.Type()
		}
	}
	return nil
}

func (r *nameReader) lookUp(name string) types.Object {
	dot := strings.LastIndex(name, ".")
	if dot < 0 {
		return types.Universe.Lookup(name)
	}
	importPath, _ := url.PathUnescape(name[:dot])
	pkg := r.packages[importPath]
	if importPath == "main" && r.command.Name() == "main" {
		pkg = r.command
	}
	if pkg == nil {
		return nil
	}
	return pkg.Scope().Lookup(name[dot+1:])
}

func (r *nameReader) readInstance(generic types.Type) types.Type {
	var arguments []types.Type
	for more := r.skip("["); more; more = r.skip(",") {
		arguments = append(arguments, r.readType())
	}
	if arguments == nil || slices.Contains(arguments, nil) || !r.skip("]") {
		return nil
	}
	instance, err := types.Instantiate(nil, generic, arguments, true)
	if err != nil {
		return nil
	}
	r.made = append(r.made, instance.(*types.Named))
	return instance
}

// spell writes a type that a nameReader has read.
func spell(t types.Type, pathOf types.Qualifier) string {
	switch t := t.(type) {
	case *types.Pointer:
		return "*" + spell(t.Elem(), pathOf)
	case *types.Slice:
		return "[]" + spell(t.Elem(), pathOf)
	case *types.Array:
		return "[" + strconv.FormatInt(t.Len(), 10) + "]" + spell(t.Elem(), pathOf)
	case *types.Basic:
		return types.Typ[t.Kind()].String() // A byte is a uint8.
	case *types.Named:
		if t.Obj().Pkg() != nil {
			return pathOf(t.Obj().Pkg()) + "." + t.Obj().Name() + spellArguments(t, pathOf)
		}
	}
	return t.String()
}

func spellArguments(t *types.Named, pathOf types.Qualifier) string {
	var arguments []string
	for argument := range t.TypeArgs().Types() {
		arguments = append(arguments, spell(argument, pathOf))
	}
	if arguments == nil {
		return ""
	}
	return "[" + strings.Join(arguments, ",") + "]"
}

// In a type argument, %T names a package as the linker does, which escapes the dots in its last part.
func printedPath(pkg *types.Package) string {
	if pkg.Name() == "main" {
		return "main"
	}
	parent, last := path.Split(pkg.Path())
	return parent + strings.ReplaceAll(last, ".", "%2e")
}
