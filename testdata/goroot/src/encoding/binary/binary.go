// A stand-in for the standard package.
package binary

type ByteOrder interface{ String() string }

func Append(buf []byte, order ByteOrder, data any) ([]byte, error)
