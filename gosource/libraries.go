package gosource

import (
	"errors"
	"go/build"
	"go/types"
	"os"
	"path/filepath"
	"slices"
	"strings"
)

// Libraries says where the packages that a module imports are installed.
type Libraries struct{ GoRoot, ModuleCache string }

type importerFunc func(importPath string) (*types.Package, error)

func (f importerFunc) Import(importPath string) (*types.Package, error) { return f(importPath) }

// importStandard imports a package of the standard library, which is kept from load to load.
func (loader *Loader) importStandard(importPath string) (*types.Package, error) {
	if importPath == "unsafe" {
		return types.Unsafe, nil
	}
	return once(loader.standard, importPath, func() (*types.Package, error) {
		dir := filepath.Join(loader.libraries.GoRoot, "src", importPath)
		if !looksStandard(importPath) {
			dir = filepath.Join(loader.libraries.GoRoot, "src", "vendor", importPath)
		}
		sources, err := readFolder(dir)
		if errors.Is(err, os.ErrNotExist) {
			return nil, errors.New("it isn't in Go's standard library. Is GOROOT right?")
		} else if err != nil {
			return nil, err
		}
		context := loader.context
		context.CgoEnabled = false
		return loader.checkLibrary(importPath, context, sources, importerFunc(loader.importStandard))
	})
}

// importDependency imports a package that's neither the module's own nor a standard one.
func (l *load) importDependency(importPath string, providers []provider) (*types.Package, error) {
	return once(l.dependencies, importPath, func() (*types.Package, error) {
		sources, err := l.readDependency(providers)
		if errors.Is(err, os.ErrNotExist) {
			return nil, errors.New(`it isn't vendored or in the module cache. Try "go mod vendor"`)
		} else if err != nil {
			return nil, err
		}
		return l.checkLibrary(importPath, l.context, sources, l)
	})
}

// readDependency returns a package's files from the first provider that has any.
func (l *load) readDependency(providers []provider) (folder, error) {
	for _, provider := range providers {
		if dir, ok := provider.folder(); ok {
			if sources := l.folders[dir]; sources != nil {
				return sources, nil
			}
			continue
		}
		root := escapeCapitals(provider.path + "@" + provider.version)
		sources, err := readFolder(filepath.Join(l.libraries.ModuleCache, root, provider.dir))
		if !errors.Is(err, os.ErrNotExist) {
			return sources, err
		}
	}
	return nil, os.ErrNotExist
}

// checkLibrary checks a package's declarations, which are all that its importers need.
func (loader *Loader) checkLibrary(importPath string, context build.Context, sources folder, importer types.Importer) (*types.Package, error) {
	files, err := loader.parseFolder(context, sources)
	if err != nil {
		return nil, err
	}
	files = slices.DeleteFunc(files, func(file *File) bool {
		return strings.HasSuffix(file.Path, "_test.go") || !context.CgoEnabled && file.usesCgo()
	})
	if len(files) == 0 {
		return nil, errors.New("it has no files for this target")
	}
	config := types.Config{Importer: importer, Sizes: loader.sizes, FakeImportC: true, IgnoreFuncBodies: true}
	return config.Check(importPath, loader.fset, syntaxOf(files), nil)
}

// once remembers a package. While it's being checked, its entry is nil.
func once(known map[string]*types.Package, importPath string, check func() (*types.Package, error)) (*types.Package, error) {
	if pkg, ok := known[importPath]; ok {
		if pkg == nil {
			return nil, errors.New("import cycle")
		}
		return pkg, nil
	}
	known[importPath] = nil
	pkg, err := check()
	if err != nil {
		delete(known, importPath)
		return nil, err
	}
	known[importPath] = pkg
	return pkg, nil
}

// readFolder fails with os.ErrNotExist if dir has no Go code.
func readFolder(dir string) (folder, error) {
	entries, err := os.ReadDir(dir)
	if err != nil {
		return nil, err
	}
	sources := folder{}
	for _, entry := range entries {
		name := filepath.Join(dir, entry.Name())
		if !entry.IsDir() && strings.HasSuffix(name, ".go") && !strings.HasSuffix(name, "_test.go") {
			if sources[name], err = os.ReadFile(name); err != nil {
				return nil, err
			}
		}
	}
	if len(sources) == 0 {
		return nil, os.ErrNotExist
	}
	return sources, nil
}

// The module cache writes a capital as "!" and the small letter.
func escapeCapitals(name string) string {
	var escaped strings.Builder
	for _, letter := range name {
		if 'A' <= letter && letter <= 'Z' {
			escaped.WriteByte('!')
			letter += 'a' - 'A'
		}
		escaped.WriteRune(letter)
	}
	return escaped.String()
}
