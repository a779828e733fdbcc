// A stand-in for the standard package.
package bytes

type Buffer struct{}

func (*Buffer) Bytes() []byte

func (*Buffer) Write(p []byte) (int, error)
