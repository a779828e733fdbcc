// This goes into the module of test/heap.sh, which declares the rows. It prints the bytes that Go's
// runtime hands out for each of them.
package main

import (
	"fmt"
	"reflect"
	"runtime"
	"runtime/debug"
)

type row struct {
	pointer      any
	count, batch int
}

var kept reflect.Value

func main() {
	debug.SetGCPercent(-1)
	for at, r := range rows {
		if at%500 == 0 {
			runtime.GC()
		}
		t := reflect.TypeOf(r.pointer).Elem()
		batch := reflect.ArrayOf(r.batch, t)
		allocations := (r.count + r.batch - 1) / r.batch

		// The first try also allocates for reflect, and any may be charged for the runtime's own work.
		least := measure(batch, allocations)
		for range 3 {
			least = min(least, measure(batch, allocations))
		}
		fmt.Println(t, least)
	}
}

func measure(t reflect.Type, allocations int) uint64 {
	var before, after runtime.MemStats
	runtime.ReadMemStats(&before)
	for range allocations {
		kept = reflect.New(t)
	}
	runtime.ReadMemStats(&after)
	return after.TotalAlloc - before.TotalAlloc
}
