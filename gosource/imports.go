package gosource

// This file says what files and modules import.

import (
	"go/ast"
	"go/types"
	"slices"
	"strconv"
)

func importPathOf(spec *ast.ImportSpec) string {
	importPath, _ := strconv.Unquote(spec.Path.Value)
	return importPath
}

func importPaths(file *ast.File) []string {
	var paths []string
	for _, spec := range file.Imports {
		paths = append(paths, importPathOf(spec))
	}
	return paths
}

func (file *File) imports(importPath string) bool {
	return slices.Contains(importPaths(file.Syntax), importPath)
}

// usesCgo goes by the import's spelling, as cgo does. It knows "C", and not the same in backticks.
func (file *File) usesCgo() bool {
	return slices.ContainsFunc(file.Syntax.Imports, func(spec *ast.ImportSpec) bool { return spec.Path.Value == `"C"` })
}

// imports is true if any of the module's files imports the package, even an unbuilt one.
func (m *Module) imports(importPath string) bool {
	return slices.ContainsFunc(slices.Concat(m.Files, m.joinedFiles, m.detachedFiles), func(file *File) bool {
		return file.imports(importPath)
	})
}

// packagesOf returns the files' packages, and all that those import at any depth, by their import paths.
func packagesOf(files ...*File) map[string]*types.Package {
	found := map[string]*types.Package{}
	var add func(pkg *types.Package)
	add = func(pkg *types.Package) {
		if found[pkg.Path()] == nil {
			found[pkg.Path()] = pkg
			for _, imported := range pkg.Imports() {
				add(imported)
			}
		}
	}
	for _, file := range files {
		add(file.Package)
	}
	return found
}
