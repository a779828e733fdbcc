// Package gosource type-checks a Go module that's held in memory, and answers questions about it.
// It runs in a sandbox that can't start the go command, so it resolves imports by itself.
package gosource

import (
	"bytes"
	"errors"
	"fmt"
	"go/ast"
	"go/build"
	"go/parser"
	"go/token"
	"go/types"
	"io"
	"maps"
	"path"
	"slices"
	"strings"
)

// A Loader loads modules for one target.
type Loader struct {
	fset      *token.FileSet
	context   build.Context
	sizes     types.Sizes
	libraries Libraries
	standard  map[string]*types.Package
}

// A Module has passed the type checker, along with its tests.
type Module struct {
	Fset  *token.FileSet
	Sizes types.Sizes
	Info  *types.Info
	Files []*File // Those that are built for the target, sorted by path.

	uncheckedFiles
	dependencies map[string]*types.Package // The imports that are neither its own nor standard.
}

type File struct {
	Path    string
	Syntax  *ast.File
	Package *types.Package // An unbuilt file has none.

	folders []string         // Its own folder, and those of the module's that it imports.
	visible []*types.Package // The packages that are built from those folders.
}

// A load is one call of Load.
type load struct {
	*Loader
	tree
	module       *Module
	own          map[string]*ownPackage // By folder.
	dependencies map[string]*types.Package
}

type ownPackage struct {
	types                *types.Package
	checker              *types.Checker
	tests, externalTests []*File
}

func NewLoader(goos, goarch string, tags []string, libraries Libraries) (*Loader, error) {
	sizes := types.SizesFor("gc", goarch)
	if sizes == nil {
		return nil, fmt.Errorf("Go has no architecture named %q", goarch)
	}
	if !isKnownOS(goos) {
		return nil, fmt.Errorf("Go has no operating system named %q", goos)
	}
	context := build.Default
	context.GOOS, context.GOARCH, context.BuildTags, context.CgoEnabled = goos, goarch, tags, true
	if goarch != build.Default.GOARCH {
		// These tags describe this machine's processor, and would pick the wrong standard files.
		context.ToolTags = slices.DeleteFunc(slices.Clone(context.ToolTags), func(tag string) bool {
			return strings.HasPrefix(tag, "goexperiment.regabi") || strings.HasPrefix(tag, build.Default.GOARCH+".")
		})
	}
	return &Loader{token.NewFileSet(), context, sizes, libraries, map[string]*types.Package{}}, nil
}

// go/build keeps its list of systems private, but skips a file that's named for one of them.
func isKnownOS(goos string) bool {
	context := build.Context{GOOS: "none", GOARCH: "none"}
	context.OpenFile = func(string) (io.ReadCloser, error) {
		return io.NopCloser(strings.NewReader("package p")), nil
	}
	isBuilt, _ := context.MatchFile(".", "p_"+goos+".go")
	return !isBuilt && types.SizesFor("gc", goos) == nil
}

// Load takes the module's go.mod files and Go files, by their paths from its root.
func (loader *Loader) Load(sources map[string][]byte) (*Module, error) {
	tree, err := newTree(sources)
	if err != nil {
		return nil, err
	}
	info := &types.Info{
		Types:      map[ast.Expr]types.TypeAndValue{},
		Defs:       map[*ast.Ident]types.Object{},
		Uses:       map[*ast.Ident]types.Object{},
		Instances:  map[*ast.Ident]types.Instance{},
		Selections: map[*ast.SelectorExpr]*types.Selection{},
	}
	sizes := rememberingSizes{loader.sizes, map[*types.Struct]types.Type{}}
	l := &load{
		Loader:       loader,
		module:       &Module{Fset: loader.fset, Sizes: sizes, Info: info},
		tree:         tree,
		own:          map[string]*ownPackage{},
		dependencies: map[string]*types.Package{},
	}
	if err := l.checkAll(); err != nil {
		return nil, err
	}
	slices.SortFunc(l.module.Files, func(a, b *File) int { return strings.Compare(a.Path, b.Path) })
	l.module.uncheckedFiles = l.findUncheckedFiles()
	l.module.dependencies = l.dependencies
	return l.module, nil
}

// Tests may import packages that import their own, so they're added once every package is whole.
func (l *load) checkAll() error {
	for _, dir := range slices.Sorted(maps.Keys(l.folders)) {
		if !l.isOwn(dir) || l.isHiddenFromPatterns(dir) {
			continue
		}
		if _, err := l.checkOwn(dir); err != nil {
			return err
		}
	}
	dirs := slices.Sorted(maps.Keys(l.own))
	for _, dir := range dirs {
		if err := l.addFiles(l.own[dir], l.own[dir].tests); err != nil {
			return err
		}
	}
	for _, dir := range dirs {
		external := l.newOwnPackage(l.own[dir].types.Path() + "_test")
		if err := l.addFiles(external, l.own[dir].externalTests); err != nil {
			return err
		}
	}
	return nil
}

func (l *load) checkOwn(dir string) (*types.Package, error) {
	if known := l.own[dir]; known != nil {
		if !known.types.Complete() {
			return nil, errors.New("import cycle")
		}
		return known.types, nil
	}
	files, err := l.parseFolder(l.context, l.folders[dir])
	if err != nil {
		return nil, err
	}
	own := l.newOwnPackage(path.Join(l.manifest.module, dir))
	l.own[dir] = own
	var code []*File
	for _, file := range files {
		switch {
		case !strings.HasSuffix(file.Path, "_test.go"):
			code = append(code, file)
		case strings.HasSuffix(file.Syntax.Name.Name, "_test"):
			own.externalTests = append(own.externalTests, file)
		default:
			own.tests = append(own.tests, file)
		}
	}
	return own.types, l.addFiles(own, code)
}

func (l *load) newOwnPackage(importPath string) *ownPackage {
	config := &types.Config{Importer: l, Sizes: l.sizes, FakeImportC: true}
	pkg := types.NewPackage(importPath, "")
	return &ownPackage{types: pkg, checker: types.NewChecker(config, l.fset, pkg, l.module.Info)}
}

func (l *load) addFiles(own *ownPackage, files []*File) error {
	for _, file := range files {
		file.Package = own.types
	}
	l.module.Files = append(l.module.Files, files...)
	return own.checker.Files(syntaxOf(files))
}

// Import makes a load a types.Importer.
func (l *load) Import(importPath string) (*types.Package, error) {
	switch search := l.searchFor(importPath); {
	case search.mayBeOwn && l.hasOwnCode(search.ownFolder):
		return l.checkOwn(search.ownFolder)
	case search.providers == nil:
		return l.importStandard(importPath)
	default:
		return l.importDependency(importPath, search.providers)
	}
}

// parseFolder parses the files that are built for the target.
func (loader *Loader) parseFolder(context build.Context, sources folder) ([]*File, error) {
	context.JoinPath = path.Join
	context.OpenFile = func(name string) (io.ReadCloser, error) {
		return io.NopCloser(bytes.NewReader(sources[name])), nil
	}
	var files []*File
	for _, name := range slices.Sorted(maps.Keys(sources)) {
		isBuilt, err := context.MatchFile(path.Split(name))
		if err != nil {
			return nil, err
		}
		if !isBuilt {
			continue
		}
		syntax, err := parser.ParseFile(loader.fset, name, sources[name], parseMode)
		if err != nil {
			return nil, err
		}
		files = append(files, &File{Path: name, Syntax: syntax})
	}
	return files, nil
}

const parseMode = parser.ParseComments | parser.SkipObjectResolution

func syntaxOf(files []*File) []*ast.File {
	var syntax []*ast.File
	for _, file := range files {
		syntax = append(syntax, file.Syntax)
	}
	return syntax
}

// Position ignores //line comments, since it has to point into the real file.
func (m *Module) Position(pos token.Pos) token.Position { return m.Fset.PositionFor(pos, false) }
