// A stand-in for the standard package.
package atomic

type align64 struct{}

type Int64 struct {
	_ align64
	v int64
}

func AddInt64(addr *int64, delta int64) int64
