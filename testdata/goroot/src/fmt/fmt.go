// A stand-in for the standard package.
package fmt

func Println(a ...any) (int, error)

func Printf(format string, a ...any) (int, error)
