package gosource

import (
	"errors"
	"path"
	"slices"
	"strings"
)

// A manifest is what's needed of go.mod.
type manifest struct {
	module       string
	required     []moduleVersion
	replacements map[moduleVersion]moduleVersion // A key with no version stands for any.
	ignored      []string
}

// A moduleVersion with no version is a folder, by its path from the module's root.
type moduleVersion struct{ path, version string }

// A provider is a place where a package may be.
type provider struct {
	moduleVersion
	dir string
}

// folder returns the package's folder from the module's root, unless it's in the module cache.
func (p provider) folder() (string, bool) { return path.Join(p.path, p.dir), p.version == "" }

func parseManifest(source []byte) (manifest, error) {
	m := manifest{replacements: map[moduleVersion]moduleVersion{}}
	for _, words := range directives(string(source)) {
		switch arrow := slices.Index(words, "=>"); {
		case words[0] == "module" && len(words) == 2:
			m.module = words[1]
		case words[0] == "require" && len(words) == 3:
			m.required = append(m.required, versionOf(words[1:]))
		case words[0] == "ignore" && len(words) == 2:
			m.ignored = append(m.ignored, words[1])
		case words[0] == "replace" && 1 < arrow && arrow < len(words)-1:
			m.replacements[versionOf(words[1:arrow])] = versionOf(words[arrow+1:])
		}
	}
	if m.module == "" {
		return m, errors.New("go.mod has no module line")
	}
	return m, nil
}

func versionOf(words []string) moduleVersion {
	return moduleVersion{words[0], strings.Join(words[1:], " ")}
}

// An ignored path is from the module's root if it begins with ./, and otherwise at any depth.
func (m manifest) ignores(dir string) bool {
	return slices.ContainsFunc(m.ignored, func(ignored string) bool {
		at := strings.Index("/"+dir+"/", "/"+path.Clean(ignored)+"/")
		return at == 0 || at > 0 && !strings.HasPrefix(ignored, "./")
	})
}

// providers returns a place for each required module whose path begins the package's.
func (m manifest) providers(importPath string) []provider {
	var found []provider
	for _, module := range m.required {
		dir, ok := below(module.path, importPath)
		if !ok {
			continue
		}
		if replacement, ok := m.replacements[module]; ok {
			module = replacement
		} else if replacement, ok := m.replacements[moduleVersion{path: module.path}]; ok {
			module = replacement
		}
		found = append(found, provider{module, dir})
	}
	return found
}

// directives returns the words of each line. A line in a block begins with the block's verb.
func directives(source string) [][]string {
	var lines [][]string
	var block []string
	for line := range strings.Lines(source) {
		line, _, _ = strings.Cut(line, "//")
		words := strings.Fields(strings.NewReplacer(`"`, "", "(", " ( ").Replace(line))
		switch {
		case len(words) == 2 && words[1] == "(":
			block = []string{words[0]}
		case len(words) == 1 && words[0] == ")":
			block = nil
		case len(words) > 0:
			lines = append(lines, append(block[:len(block):len(block)], words...))
		}
	}
	return lines
}
