package main

import (
	"reflect"
	"strings"
	"testing"

	"borderpost"
)

// Otherwise a field that the library gains could be set by a Go caller, but not by a file.
func TestEveryFieldHasItsKeyInTheSameOrder(t *testing.T) {
	expectKeysOf(t, reflect.TypeFor[borderpost.Scenario]())
}

func expectKeysOf(t *testing.T, kind reflect.Type) {
	object := reflect.New(kind)
	keys := keysOf(object.Interface())
	if len(keys) != kind.NumField() {
		t.Fatalf("%v has %d fields, and %d keys", kind, kind.NumField(), len(keys))
	}
	for index, key := range keys {
		field := kind.Field(index)
		if !strings.EqualFold(key.name, field.Name) || key.field != object.Elem().Field(index).Addr().Interface() {
			t.Errorf("%q isn't the key for %v.%s", key.name, kind, field.Name)
		}
		isList := field.Type.Kind() == reflect.Slice
		if isList != (key.itemNoun != "") {
			t.Errorf("%q in %v should have a noun just if it's a list", key.name, kind)
		}
		if isList && field.Type.Elem().Kind() == reflect.Struct {
			expectKeysOf(t, field.Type.Elem())
		}
	}
}
