// A stand-in for the standard package.
package fmt

func Println(a ...any) (int, error)
