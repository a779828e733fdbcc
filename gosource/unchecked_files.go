package gosource

// This file finds a module's cgo files, joined files and detached files.

import (
	"bytes"
	"go/parser"
	"go/types"
	"maps"
	"path"
	"slices"
	"strings"
)

type uncheckedFiles struct{ cgoFiles, joinedFiles, detachedFiles []*File }

func (files uncheckedFiles) allUncheckedFiles() []*File {
	return slices.Concat(files.cgoFiles, files.joinedFiles, files.detachedFiles)
}

// A fileFinder starts from a load whose built files have been checked.
type fileFinder struct {
	*load
	built   map[string][]*types.Package // By folder.
	isAdded map[string]bool             // By path.
	unbuilt []*File
}

func (l *load) findUncheckedFiles() uncheckedFiles {
	f := &fileFinder{load: l, built: map[string][]*types.Package{}, isAdded: map[string]bool{}}
	for _, file := range l.module.Files {
		f.isAdded[file.Path] = true
		if dir := path.Dir(file.Path); !slices.Contains(f.built[dir], file.Package) {
			f.built[dir] = append(f.built[dir], file.Package)
		}
	}

	var found uncheckedFiles
	for _, file := range l.module.Files {
		f.setSurroundings(file)
		if file.usesCgo() {
			found.cgoFiles = append(found.cgoFiles, file)
		}
	}
	for _, name := range slices.Sorted(maps.Keys(l.sources)) {
		if strings.HasSuffix(name, ".go") && !f.isAdded[name] && l.mayUseModule(name) {
			f.addUnbuilt(name)
		}
	}
	found.joinedFiles, found.detachedFiles = f.join()
	return found
}

func (f *fileFinder) addUnbuilt(name string) {
	if !f.isAdded[name] {
		// A template or a test's input needn't be valid Go, and gives what can be parsed of it.
		syntax, _ := parser.ParseFile(f.fset, name, f.sources[name], parseMode|parser.AllErrors)
		file := &File{Path: name, Syntax: syntax}
		f.setSurroundings(file)
		f.unbuilt, f.isAdded[name] = append(f.unbuilt, file), true
	}
}

// join divides the unbuilt files by whether imports connect them to a built one. It adds the other
// files of a joined file's folders, which may never mention the module.
func (f *fileFinder) join() (joined, detached []*File) {
	folders := map[string]bool{}
	isJoined := func(dir string) bool { return folders[dir] }
	for before := -1; before < len(folders); {
		before, joined, detached = len(folders), nil, nil
		for _, file := range f.unbuilt {
			if len(file.visible) == 0 && !slices.ContainsFunc(file.folders, isJoined) {
				detached = append(detached, file)
				continue
			}
			joined = append(joined, file)
			for _, dir := range file.folders {
				if !folders[dir] && f.isOwn(dir) {
					folders[dir] = true
					for _, name := range slices.Sorted(maps.Keys(f.folders[dir])) {
						f.addUnbuilt(name)
					}
				}
			}
		}
	}
	return joined, detached
}

func (f *fileFinder) setSurroundings(file *File) {
	file.folders = []string{path.Dir(file.Path)}
	file.visible = slices.Clone(f.built[path.Dir(file.Path)])
	for _, importPath := range importPaths(file.Syntax) {
		if dir, ok := below(f.manifest.module, importPath); ok && f.folders[dir] != nil {
			file.folders = append(file.folders, dir)
			if f.built[dir] != nil {
				file.visible = append(file.visible, f.own[dir].types)
			}
		}
	}
}

// mayUseModule is false for most of vendor/ or of a cache, which never mention this module, and for
// another checkout of it, as in .worktrees/, whose imports mean its own packages.
func (l *load) mayUseModule(name string) bool {
	for dir := path.Dir(name); dir != "."; dir = path.Dir(dir) {
		if inner, _ := parseManifest(l.sources[dir+"/go.mod"]); inner.module == l.manifest.module {
			return false
		}
	}
	return l.own[path.Dir(name)] != nil || bytes.Contains(l.sources[name], []byte(l.manifest.module))
}
