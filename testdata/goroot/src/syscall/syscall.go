// A stand-in for the standard package.
package syscall

func Syscall(trap, a1, a2, a3 uintptr) (r1, r2 uintptr, err error)
