// A stand-in for the standard package.
package os

type File struct{}

var Stdout *File

func (*File) Write(b []byte) (int, error)
