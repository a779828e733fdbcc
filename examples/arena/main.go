// Arena prints some of its values, and the sizes of its structs.
package main

import (
	"encoding/binary"
	"fmt"
	"unsafe"

	"example.com/arena/world"
)

var rolls int8

func roll() int8 {
	rolls++
	return rolls
}

func main() {
	// This would still compile if the fields moved and it weren't repaired.
	arrow := world.Projectile{roll(), 7, roll()}
	fmt.Println("arrow", arrow.Kind, arrow.Owner, arrow.Bounce)
	for _, item := range world.Loot {
		fmt.Println("loot", item.Cursed, item.Weight, item.Count)
	}

	sent, err := binary.Append(nil, binary.BigEndian, world.Snapshot{true, 9, 2})
	fmt.Println("sent", sent, err)
	fmt.Println("packet", unsafe.Sizeof(world.Packet{}))

	fmt.Println("size world.Item", unsafe.Sizeof(world.Item{}))
	fmt.Println("size world.Player", unsafe.Sizeof(world.Player{}))
	fmt.Println("size world.Projectile", unsafe.Sizeof(world.Projectile{}))
}
