// A stand-in for the standard package.
package gob

type Decoder struct{}

func Register(value any)

func (*Decoder) Decode(e any) error
