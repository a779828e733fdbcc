// Package base goes into each random module, and prints what the compiler made of it.
package base

import (
	"fmt"
	"game/box"
	"reflect"
	"slices"
	"strings"
)

// Value prints each field by its name, so the line doesn't depend on their order.
func Value(label string, value any) bool {
	fmt.Println("value", label, contents(reflect.ValueOf(value)))
	return true
}

// Type prints a struct's size and the order of its fields.
func Type[T any]() bool {
	t := reflect.TypeFor[T]()
	var names []string
	for at := range t.NumField() {
		names = append(names, t.Field(at).Name)
	}
	fmt.Println("type", t, t.Size(), "("+strings.Join(names, ",")+")")
	return true
}

// Boxes does that for some instances of a generic struct.
func Boxes[T any]() bool {
	return Type[box.Box[T]]() && Type[box.Box[[3]box.Box[T]]]() && Type[box.Box[[]*T]]()
}

// Fixed prints where each of a struct's bytes is, at every depth.
func Fixed[T any]() bool {
	fmt.Println("fixed", reflect.TypeFor[T](), offsets(reflect.TypeFor[T]()))
	return true
}

func contents(value reflect.Value) string {
	var parts []string
	switch value.Kind() {
	case reflect.Struct:
		for at := range value.NumField() {
			parts = append(parts, value.Type().Field(at).Name+":"+contents(value.Field(at)))
		}
		slices.Sort(parts)
	case reflect.Array, reflect.Slice, reflect.Map:
		for key, item := range value.Seq2() {
			parts = append(parts, contents(key)+":"+contents(item))
		}
	case reflect.Pointer, reflect.Interface:
		return contents(value.Elem())
	default:
		return fmt.Sprint(value)
	}
	return fmt.Sprint(parts)
}

func offsets(t reflect.Type) string {
	text := fmt.Sprint(t.Size())
	switch {
	case t.Size() == 0:
	case t.Kind() == reflect.Array:
		text += " of " + offsets(t.Elem())
	case t.Kind() == reflect.Struct:
		for at := range t.NumField() {
			field := t.Field(at)
			text += fmt.Sprintf(" (%s at %d: %s)", field.Name, field.Offset, offsets(field.Type))
		}
	}
	return text
}
