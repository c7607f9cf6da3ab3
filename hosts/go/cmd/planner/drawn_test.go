package main

import (
	"bytes"
	"encoding/json"
	"errors"
	"fmt"
	"math/rand/v2"
	"reflect"
	"slices"
	"strings"
	"testing"

	"borderpost"
)

// These tests draw files that keep README.md's rules, and then make every slip of a kind in each.
// They have their own account of the keys, and share nothing with the reader.

// An object's values are lists, or else JSON text. So are a list's items, unless they're objects.
type (
	object struct {
		entry   string // Such as "correction 1 of truck 2".
		members []member
	}
	member struct {
		key, spelling      string
		value              any
		isList, isOptional bool
	}
	list struct {
		items   []any
		entries []string
	}
)

func write(value any) string {
	var parts []string
	switch value := value.(type) {
	case *object:
		for _, member := range value.members {
			parts = append(parts, `"`+member.spelling+`": `+write(member.value))
		}
		return "{" + strings.Join(parts, ",\n") + "}"
	case *list:
		for _, item := range value.items {
			parts = append(parts, write(item))
		}
		return "[" + strings.Join(parts, ", ") + "]"
	}
	return value.(string)
}

type drawing struct {
	*rand.Rand
	objects []*object
}

func (d *drawing) oneOf(texts ...string) string { return texts[d.IntN(len(texts))] }

func (d *drawing) number() any {
	return d.oneOf("0", "-0", "-7", "9007199254740993", fmt.Sprint(d.IntN(10_000)))
}

func (d *drawing) text() any {
	return d.oneOf(`""`, `"null"`, `"name"`, `"\"}], \\"`, `"caf\u00e9"`, `"café"`, fmt.Sprintf(`"n%d"`, d.IntN(100)))
}

func (d *drawing) spell(key string) string {
	escaped := fmt.Sprintf(`\u%04x%s`, key[0], key[1:])
	longS := strings.ReplaceAll(key, "s", "ſ") // Its capital is S.
	return d.oneOf(key, key, strings.ToUpper(key), strings.ToLower(key), escaped, longS)
}

// Each key that ends with "?" is optional, and may be left out or null.
func (d *drawing) object(entry string, keysAndValues ...any) *object {
	drawn := &object{entry: entry}
	for pair := range slices.Chunk(keysAndValues, 2) {
		key, isOptional := strings.CutSuffix(pair[0].(string), "?")
		value := pair[1]
		items, isList := value.(*list)
		if isOptional && (!isList || len(items.items) == 0) && d.IntN(3) == 0 {
			continue
		}
		if (isList && len(items.items) == 0 || !isList && isOptional) && d.IntN(2) == 0 {
			value = "null"
		}
		added := member{key, d.spell(key), value, isList, isOptional}
		drawn.members = slices.Insert(drawn.members, d.IntN(len(drawn.members)+1), added)
	}
	d.objects = append(d.objects, drawn)
	return drawn
}

// The pattern names an item, as in "shift %d of office 2".
func (d *drawing) list(pattern string, item func(entry string) any) *list {
	drawn := &list{}
	for i := range d.IntN(4) {
		drawn.entries = append(drawn.entries, fmt.Sprintf(pattern, i+1))
		drawn.items = append(drawn.items, item(drawn.entries[i]))
	}
	return drawn
}

func (d *drawing) scenario() *object {
	name := func(string) any { return d.text() }
	shift := func(entry string) any { return d.object(entry, "opens", d.number(), "closes", d.number()) }
	filing := func(entry string) any { return d.object(entry, "document", d.text(), "at", d.number()) }
	office := func(entry string) any {
		return d.object(entry, "name", d.text(), "officers", d.number(),
			"hours", d.list("shift %d of "+entry, shift))
	}
	approval := func(entry string) any {
		return d.object(entry, "name", d.text(), "office", d.text(), "minutes", d.number(),
			"isInspection?", d.oneOf("true", "false"), "validFor?", d.number(), "renewalMinutes?", d.number(),
			"documents?", d.list("document %d of "+entry, name),
			"reliesOn?", d.list("prerequisite %d of "+entry, name))
	}
	cargo := func(entry string) any {
		return d.object(entry, "name", d.text(), "approvals", d.list("approval %d of "+entry, name))
	}
	lane := func(entry string) any {
		return d.object(entry, "name", d.text(), "cargoes", d.list("cargo %d of "+entry, name),
			"spaces", d.number(), "isPriority?", d.oneOf("true", "false"))
	}
	truck := func(entry string) any {
		return d.object(entry, "name", d.text(), "cargo", d.text(), "arrives", d.number(),
			"lodged?", d.list("lodged document %d of "+entry, filing),
			"corrections?", d.list("correction %d of "+entry, filing))
	}
	return d.object("the scenario", "yardSpaces", d.number(), "until", d.number(),
		"offices", d.list("office %d", office), "approvals", d.list("approval %d", approval),
		"cargoes", d.list("cargo %d", cargo), "trucks", d.list("truck %d", truck),
		"lanes?", d.list("lane %d", lane), "gateHours?", d.list("gate shift %d", shift))
}

func forDrawnFiles(check func(d *drawing, file *object)) {
	for seed := range uint64(100) {
		d := &drawing{Rand: rand.New(rand.NewPCG(seed, 1))}
		check(d, d.scenario())
	}
}

// forEachKey lets its check change the object, and then undoes that.
func forEachKey(check func(d *drawing, file, owner *object, index int)) {
	forDrawnFiles(func(d *drawing, file *object) {
		for _, owner := range d.objects {
			members := owner.members
			for index := range members {
				owner.members = slices.Clone(members)
				check(d, file, owner, index)
			}
			owner.members = members
		}
	})
}

func expectReadAsGoReadsIt(t *testing.T, text string) {
	t.Helper()
	var want borderpost.Scenario
	if err := json.Unmarshal([]byte(text), &want); err != nil {
		t.Fatalf("%v in:\n%s", err, text)
	}
	if got, err := readScenario(strings.NewReader(text)); err != nil || !reflect.DeepEqual(got, want) {
		t.Fatalf("got %v and %+v from:\n%s", err, got, text)
	}
}

func expectSlip(t *testing.T, file *object, want string) {
	t.Helper()
	text := write(file)
	if _, err := readScenario(strings.NewReader(text)); err == nil || err.Error() != want {
		t.Fatalf("got %v, want: %s\n%s", err, want, text)
	}
}

func TestAFileThatKeepsTheRulesIsReadInFull(t *testing.T) {
	forDrawnFiles(func(_ *drawing, file *object) { expectReadAsGoReadsIt(t, write(file)) })
}

func TestNoKeyCanBeGivenTwice(t *testing.T) {
	forEachKey(func(d *drawing, file, owner *object, index int) {
		again := owner.members[index]
		again.spelling = d.spell(again.key)
		if d.IntN(3) == 0 {
			again.value = "null"
		}
		owner.members = slices.Insert(owner.members, d.IntN(len(owner.members)+1), again)
		expectSlip(t, file, fmt.Sprintf("%s has %q twice", owner.entry, again.key))
	})
}

func TestNoObjectTakesAnUnknownKey(t *testing.T) {
	forEachKey(func(d *drawing, file, owner *object, index int) {
		key := owner.members[index].key + "x"
		unknown := member{spelling: key, value: d.oneOf("null", "0", "[]")}
		owner.members = slices.Insert(owner.members, index, unknown)
		expectSlip(t, file, fmt.Sprintf("%s has an unknown key, %q", owner.entry, key))
	})
}

func TestOnlyAnOptionalKeyCanBeLeftOut(t *testing.T) {
	forEachKey(func(_ *drawing, file, owner *object, index int) {
		left := owner.members[index]
		owner.members = slices.Delete(owner.members, index, index+1)
		if left.isOptional {
			expectReadAsGoReadsIt(t, write(file))
		} else {
			expectSlip(t, file, fmt.Sprintf("%s has no %q", owner.entry, left.key))
		}
	})
}

func TestOnlyAListOrAnOptionalKeyCanBeNull(t *testing.T) {
	forEachKey(func(_ *drawing, file, owner *object, index int) {
		nulled := &owner.members[index]
		nulled.value = "null"
		if nulled.isList || nulled.isOptional {
			expectReadAsGoReadsIt(t, write(file))
		} else {
			expectSlip(t, file, fmt.Sprintf("%s has no %q", owner.entry, nulled.key))
		}
	})
}

func TestNoItemCanBeNull(t *testing.T) {
	forEachKey(func(_ *drawing, file, owner *object, index int) {
		member := &owner.members[index]
		whole, ok := member.value.(*list)
		if !ok {
			return
		}
		for i, item := range whole.items {
			kind := "a string"
			if _, ok := item.(*object); ok {
				kind = "an object"
			}
			member.value = &list{items: slices.Replace(slices.Clone(whole.items), i, i+1, "null")}
			expectSlip(t, file, fmt.Sprintf("%s, in %q, has to be %s", whole.entries[i], member.key, kind))
		}
	})
}

// Whatever the damage, the planner accepts only a file that Go's decoder does, with the same values.
func TestADamagedFileIsRefusedOrReadInFull(t *testing.T) {
	accepted := 0
	forDrawnFiles(func(d *drawing, file *object) {
		whole := write(file)
		for range 300 {
			from := d.IntN(len(whole))
			patch := d.oneOf("", " ", "\t", "\r\n", ",", ":", `"`, `\`, `\"`, "{", "}", "[", "]", "0", "e1", "null", "\xff")
			text := whole[:from] + patch + whole[min(from+d.IntN(4), len(whole)):]
			if _, err := readScenario(strings.NewReader(text)); err == nil {
				expectReadAsGoReadsIt(t, text)
				accepted++
			}
		}
	})
	if accepted < 1000 {
		t.Errorf("only %d damaged files were still good", accepted)
	}
}

func TestBlanksBetweenTokensChangeNothing(t *testing.T) {
	forDrawnFiles(func(d *drawing, file *object) {
		var packed, spread bytes.Buffer
		text, blank := []byte(write(file)), d.oneOf(" ", "\t", "\r")
		if err := errors.Join(json.Compact(&packed, text), json.Indent(&spread, text, blank, blank)); err != nil {
			t.Fatal(err)
		}
		expectReadAsGoReadsIt(t, packed.String())
		expectReadAsGoReadsIt(t, blank+strings.NewReplacer(",\n", blank+",\n", ": ", blank+":").Replace(spread.String()))
	})
}
