package gosource

import (
	"errors"
	"strings"
)

// A manifest is what's needed of go.mod.
type manifest struct {
	module string
}

func parseManifest(source []byte) (manifest, error) {
	var m manifest
	for _, words := range directives(string(source)) {
		if len(words) == 2 && words[0] == "module" {
			m.module = words[1]
		}
	}
	if m.module == "" {
		return m, errors.New("go.mod has no module line")
	}
	return m, nil
}

// directives returns the words of each line. A line in a block begins with the block's verb.
func directives(source string) [][]string {
	var lines [][]string
	var block []string
	for line := range strings.Lines(source) {
		line, _, _ = strings.Cut(line, "//")
		words := strings.Fields(strings.NewReplacer(`"`, "", "(", " ( ").Replace(line))
		switch {
		case len(words) == 2 && words[1] == "(":
			block = []string{words[0]}
		case len(words) == 1 && words[0] == ")":
			block = nil
		case len(words) > 0:
			lines = append(lines, append(block[:len(block):len(block)], words...))
		}
	}
	return lines
}
