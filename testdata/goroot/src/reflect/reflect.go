// A stand-in for the standard package.
package reflect

type Type interface{ Size() uintptr }

type Value struct{}

func TypeFor[T any]() Type { return nil }

func ValueOf(i any) Value

func Zero(typ Type) Value

func (Value) Field(i int) Value

func (Value) Interface() any
