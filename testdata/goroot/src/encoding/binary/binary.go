// A stand-in for the standard package.
package binary

type ByteOrder interface{ String() string }

var BigEndian ByteOrder

func Append(buf []byte, order ByteOrder, data any) ([]byte, error)

func Write(w interface{ Write([]byte) (int, error) }, order ByteOrder, data any) error
