package main

import (
	"encoding/json"
	"errors"
	"fmt"
	"io"
	"reflect"
	"slices"
	"strconv"
	"strings"

	"borderpost"
)

// readScenario reads a file by README.md's rules. If it has several faults, this alone decides which
// one the refusal names.
func readScenario(in io.Reader) (borderpost.Scenario, error) {
	var scenario borderpost.Scenario
	data, err := io.ReadAll(in)
	if err != nil {
		return scenario, err
	}
	text := strings.TrimPrefix(string(data), "\ufeff") // Some editors begin with a byte order mark.

	// Broken syntax comes ahead of any slip against the rules, and the first slip ahead of the rest.
	fault := checkSyntax(text)
	if fault == nil {
		fault = readValues(text, &scenario)
	}
	if fault == nil {
		return scenario, nil
	}

	// But a wrong encoding can look like either, so it's named in their place. If the first slip was
	// itself in the encoding, that's kept, since it also says where.
	if flaw := checkUTF8(text); flaw != nil && !errors.Is(fault, errNotUTF8) {
		return scenario, fmt.Errorf("the file %w", flaw)
	}
	return scenario, fault
}

// checkSyntax refuses a text that isn't just one JSON value.
func checkSyntax(text string) error {
	if json.Valid([]byte(text)) {
		return nil
	}
	// Valid is quick, but doesn't say what's wrong. So a bad file is gone through again, for the
	// decoder's words. The decoder stops after one value, so if that's good, the fault comes later.
	if err := json.NewDecoder(strings.NewReader(text)).Decode(new(json.RawMessage)); err != nil {
		return err
	}
	return errors.New("there's more after the scenario")
}

// readValues fills in a scenario from valid JSON, and stops at the first slip. Go's decoder won't do,
// since it would take a missing value to be zero, and read a repeated key over the first.
func readValues(text string, scenario *borderpost.Scenario) error {
	file := reader{rest: text}
	return file.value(file.next(), reflect.ValueOf(scenario).Elem(), &place{})
}

// A reader goes once through a text that's known to be valid JSON.
type reader struct{ rest string }

// value reads the value that begins with the token.
func (r *reader) value(token string, into reflect.Value, at *place) error {
	switch into.Kind() {
	case reflect.Struct:
		if token != "{" {
			return fmt.Errorf("%s has to be an object", at)
		}
		return r.object(keysOf(into.Addr().Interface()), at)
	case reflect.Slice:
		if token != "[" {
			return fmt.Errorf("%s has to be a list", at)
		}
		return r.list(into, at)
	case reflect.String:
		if token[0] != '"' {
			return fmt.Errorf("%s has to be a string", at)
		}
		name, err := unquote(token)
		if err != nil {
			return fmt.Errorf("%s %w", at, err)
		}
		into.SetString(name)
	case reflect.Bool:
		if token != "true" && token != "false" {
			return fmt.Errorf("%s has to be true or false", at)
		}
		into.SetBool(token == "true")
	default:
		number, err := strconv.ParseInt(token, 10, into.Type().Bits())
		if errors.Is(err, strconv.ErrRange) {
			return fmt.Errorf("%s is out of range", at)
		} else if err != nil {
			return fmt.Errorf("%s has to be a whole number", at)
		}
		into.SetInt(number)
	}
	return nil
}

func (r *reader) object(keys []key, at *place) error {
	seen, given := make([]bool, len(keys)), make([]bool, len(keys))
	for token := r.next(); token != "}"; token = r.next() {
		spelling, err := unquote(token)
		if err != nil {
			return fmt.Errorf("a key in %s %w", at.entry(), err)
		}
		index := slices.IndexFunc(keys, func(k key) bool { return strings.EqualFold(k.name, spelling) })
		if index < 0 { // A misspelled "validFor" would make a permit last forever.
			return fmt.Errorf("%s has an unknown key, %q", at.entry(), spelling)
		}
		if seen[index] {
			return fmt.Errorf("%s has %q twice", at.entry(), keys[index].name)
		}
		seen[index] = true

		start, field := r.next(), reflect.ValueOf(keys[index].field).Elem()
		if start == "null" { // That's an empty list, or else the same as leaving the key out.
			given[index] = field.Kind() == reflect.Slice
			continue
		}
		if err := r.value(start, field, &place{owner: at, key: &keys[index]}); err != nil {
			return err
		}
		given[index] = true
	}

	for index, key := range keys {
		if !given[index] && !key.isOptional {
			return fmt.Errorf("%s has no %q", at.entry(), key.name)
		}
	}
	return nil
}

func (r *reader) list(into reflect.Value, at *place) error {
	into.Set(reflect.MakeSlice(into.Type(), 0, 0))
	for token := r.next(); token != "]"; token = r.next() {
		index := into.Len()
		into.Grow(1)
		into.SetLen(index + 1)
		if err := r.value(token, into.Index(index), &place{at.owner, at.key, index + 1}); err != nil {
			return err
		}
	}
	return nil
}

// next returns the next bracket, quoted string, number or word. A json.Decoder's Token would do, but
// it makes reading three times slower.
func (r *reader) next() string {
	text, size := strings.TrimLeft(r.rest, " \t\r\n,:"), 1
	switch text[0] {
	case '{', '}', '[', ']':
	case '"':
		for ; text[size] != '"'; size++ {
			if text[size] == '\\' {
				size++
			}
		}
		size++
	default:
		for size < len(text) && strings.IndexByte(" \t\r\n,]}", text[size]) < 0 {
			size++
		}
	}
	r.rest = text[size:]
	return text[:size]
}

// A place is where a value is in the file. The zero place is the whole scenario.
type place struct {
	owner *place // The object that has the key.
	key   *key
	item  int // This counts from 1 for an item of the key's list, and is 0 for the key's whole value.
}

// entry names the scenario or an item, as in "correction 1 of truck 2".
func (p *place) entry() string {
	switch {
	case p.owner == nil:
		return "the scenario"
	case p.owner.owner == nil:
		return fmt.Sprintf("%s %d", p.key.itemNoun, p.item)
	default:
		return fmt.Sprintf("%s %d of %s", p.key.itemNoun, p.item, p.owner.entry())
	}
}

// String names both the key and the entry.
func (p *place) String() string {
	switch {
	case p.owner == nil:
		return p.entry()
	case p.item == 0:
		return fmt.Sprintf("%q in %s", p.key.name, p.owner.entry())
	default:
		return fmt.Sprintf("%s, in %q,", p.entry(), p.key.name)
	}
}
