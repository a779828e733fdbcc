package gosource

// This file has the helpers that are about neither syntax.go's nodes nor types.go's types.

import "go/token"

func is[T any](value any) bool {
	_, ok := value.(T)
	return ok
}

// keepFirst records a place for the key, unless it already has an earlier one.
func keepFirst[K comparable](places map[K]token.Pos, key K, pos token.Pos) {
	if first, ok := places[key]; !ok || pos < first {
		places[key] = pos
	}
}
