// A stand-in for the standard package.
package asn1

func Marshal(val any) ([]byte, error)
