// A stand-in for the standard package.
package structs

type HostLayout struct{}
