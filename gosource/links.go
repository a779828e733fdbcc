package gosource

// This file says whether code that isn't among the module's files, such as that behind a symbolic
// link, is part of its builds. Every file of the module's own counts, whichever build it's in.

import (
	"go/parser"
	"go/token"
	"iter"
	"maps"
	"path"
	"slices"
	"strings"
)

// MissingFolders returns the folders, from the module's root, in which Go would look for one of the
// module's imports and which have none of these files.
func MissingFolders(sources map[string][]byte) ([]string, error) {
	t, err := newTree(sources)
	if err != nil {
		return nil, err
	}
	missing := map[string]bool{}
	for _, importPath := range t.ownImports(sources) {
		for _, dir := range t.searchFor(importPath).folders() {
			if t.folders[dir] != nil {
				break
			}
			missing[dir] = true
		}
	}
	return slices.Sorted(maps.Keys(missing)), nil
}

// Importers returns those of the other files that would be the module's own, and import one of its
// packages.
func Importers(sources, others map[string][]byte) ([]string, error) {
	all := maps.Clone(sources)
	maps.Copy(all, others)
	t, err := newTree(all)
	if err != nil {
		return nil, err
	}
	var found []string
	for name, importPath := range t.ownImports(others) {
		if dir, ok := below(t.manifest.module, importPath); ok && t.hasOwnCode(dir) {
			found = append(found, name)
		}
	}
	return slices.Compact(found), nil
}

// ownImports yields the path and each import of those files that are the module's own.
func (t tree) ownImports(files map[string][]byte) iter.Seq2[string, string] {
	return func(yield func(string, string) bool) {
		for _, name := range slices.Sorted(maps.Keys(files)) {
			if !strings.HasSuffix(name, ".go") || !t.isOwn(path.Dir(name)) {
				continue
			}
			syntax, _ := parser.ParseFile(token.NewFileSet(), name, files[name], parser.ImportsOnly)
			for _, importPath := range importPaths(syntax) {
				if !yield(name, importPath) {
					return
				}
			}
		}
	}
}
