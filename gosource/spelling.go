package gosource

// This file tells a comment that was meant as a marker from prose. A marker that's taken for prose
// lets a struct change, while the opposite mistake only asks for a comment to be reworded.

import (
	"regexp"
	"strings"
)

var (
	// A line's first two words and what's between them, unless they're in quotes.
	opening = regexp.MustCompile("^[^a-z\"`]*(pad[-_ ]trim|[a-z]+)([^a-z]*)([a-z]*)")

	// A marker anywhere in a line, unless it's in quotes.
	unquoted = regexp.MustCompile("(?i)(^|[^\"`/])/*padtrim:\\s*(fixed|together)")
)

// resemblesMarker is true if one of a comment's lines begins with a marker, or with a slip for one.
func resemblesMarker(comment string) bool {
	for line := range strings.Lines(strings.ToLower(comment)) {
		match := opening.FindStringSubmatch(line)
		if match == nil {
			continue
		}
		name, hasColon, verb := match[1], strings.Contains(match[2], ":"), match[3]
		if joined, ok := strings.CutPrefix(name, "padtrim"); ok && resemblesVerb(joined) {
			return true
		}
		if isWithin(1, name, "padtrim") && (hasColon || resemblesVerb(verb)) ||
			isWithin(2, name, "padtrim") && hasColon && resemblesVerb(verb) {
			return true
		}
	}
	return false
}

// A sentence may well begin with "padtrim fixes".
func resemblesVerb(word string) bool {
	return word != "fixes" && isWithin(1, word, "fixed") || isWithin(1, word, "together")
}

// isWithin is true if a becomes b after that many slips: letters added, dropped, changed or swapped.
func isWithin(slips int, a, b string) bool {
	for a != "" && b != "" && a[0] == b[0] {
		a, b = a[1:], b[1:]
	}
	if slips == 0 || a == "" || b == "" {
		return len(a)+len(b) <= slips
	}
	isSwap := len(a) > 1 && len(b) > 1 && a[0] == b[1] && a[1] == b[0]
	return isWithin(slips-1, a[1:], b) || isWithin(slips-1, a, b[1:]) || isWithin(slips-1, a[1:], b[1:]) ||
		isSwap && isWithin(slips-1, a[2:], b[2:])
}

// markerCount includes the markers that come after other words, where they have no effect.
func markerCount(comment string) int { return len(unquoted.FindAllString(comment, -1)) }
