// Package world is a small game's state, with its fields in no careful order.
package world

import (
	"sync"
	"time"
)

type Item struct {
	Cursed bool
	Weight float64 // In kilograms.
	Count  uint16
}

type Player struct {
	Online bool

	mu     sync.Mutex //padtrim:together guarded
	Health int16      //padtrim:together guarded

	Name string
	Team uint8
	Bag  [8]Item
	Seen time.Time
	Away bool
}

type Projectile struct {
	Kind   int8
	Owner  int32
	Bounce int8
}

// Old clients read a Packet byte for byte.
//
//padtrim:fixed
type Packet struct {
	Head Header
	Body [32]byte
}

type Header struct {
	Kind  uint8
	Tick  uint32
	Flags uint8
}

type Snapshot struct {
	Paused bool
	Tick   uint64
	Phase  uint8
}

var Loot = []Item{{false, 0.5, 20}, {true, 12, 1}}
