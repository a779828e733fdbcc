package gosource

// This file knows how a module's folders are laid out: which are its own, and where an import is
// looked for.

import (
	"path"
	"slices"
	"strings"
)

// A folder holds the source of each of its Go files, by path.
type folder map[string][]byte

// A tree has a module's go.mod files and Go files, by their paths from its root.
type tree struct {
	manifest manifest
	folders  map[string]folder
	sources  map[string][]byte
}

func newTree(sources map[string][]byte) (tree, error) {
	folders := map[string]folder{}
	for name, source := range sources {
		if dir := path.Dir(name); strings.HasSuffix(name, ".go") {
			if folders[dir] == nil {
				folders[dir] = folder{}
			}
			folders[dir][name] = source
		}
	}
	manifest, err := parseManifest(sources["go.mod"])
	return tree{manifest, folders, sources}, err
}

// isOwn is false for a vendored folder, or one that belongs to a module inside this one.
func (t tree) isOwn(dir string) bool {
	for ; dir != "."; dir = path.Dir(dir) {
		if _, hasManifest := t.sources[dir+"/go.mod"]; hasManifest || path.Dir(dir) == "vendor" {
			return false
		}
	}
	return true
}

// The go command builds these folders only if they're imported.
func (t tree) isHiddenFromPatterns(dir string) bool {
	if t.manifest.ignores(dir) || strings.Contains(dir, "/vendor/") {
		return true
	}
	return slices.ContainsFunc(strings.Split(dir, "/"), func(name string) bool {
		return name == "testdata" || strings.HasPrefix(name, "_") || strings.HasPrefix(name, ".") && name != "."
	})
}

// hasOwnCode is true of a folder of the module's own that has a Go file.
func (t tree) hasOwnCode(dir string) bool { return t.folders[dir] != nil && t.isOwn(dir) }

// An importSearch says where an import is looked for. That's in the module if it could be there, and
// then either in Go's standard library or among the dependencies.
type importSearch struct {
	mayBeOwn   bool // Its path is below the module's.
	ownFolder  string
	isRequired bool       // Its path is below that of a module that go.mod requires.
	providers  []provider // In Go's order, which begins with vendor/. A standard package has none.
}

func (t tree) searchFor(importPath string) importSearch {
	required := t.manifest.providers(importPath)
	search := importSearch{isRequired: required != nil}
	search.ownFolder, search.mayBeOwn = below(t.manifest.module, importPath)
	if search.isRequired || !looksStandard(importPath) {
		vendored := provider{moduleVersion{path: "vendor"}, importPath}
		search.providers = append([]provider{vendored}, required...)
	}
	return search
}

// folders returns the places to look that are below the module's root. They're the module's own
// folder if no required module could have the package, and otherwise those of the dependencies.
func (search importSearch) folders() []string {
	if search.mayBeOwn && !search.isRequired {
		return []string{search.ownFolder}
	}
	var dirs []string
	for _, provider := range search.providers {
		if dir, ok := provider.folder(); ok {
			dirs = append(dirs, dir)
		}
	}
	return dirs
}

// below returns the folder of a package within a module.
func below(module, importPath string) (string, bool) {
	if importPath == module {
		return ".", true
	}
	return strings.CutPrefix(importPath, module+"/")
}

func looksStandard(importPath string) bool {
	first, _, _ := strings.Cut(importPath, "/")
	return !strings.Contains(first, ".")
}
