package main

import (
	"encoding/json"
	"errors"
	"fmt"
	"slices"
	"strings"
	"testing"
	"unicode"
	"unicode/utf16"

	"borderpost"
)

// These tests draw a name first and spell it afterwards, so they know it without asking a decoder.

var shortEscapes = map[rune]string{
	'"': `\"`, '\\': `\\`, '/': `\/`, '\b': `\b`, '\f': `\f`, '\n': `\n`, '\r': `\r`, '\t': `\t`,
}

func (d *drawing) escape(unit int) string { return fmt.Sprintf(d.oneOf(`\u%04x`, `\u%04X`), unit) }

func (d *drawing) spellCharacter(character rune) (spelling string) {
	if short, ok := shortEscapes[character]; ok && d.IntN(3) > 0 {
		return short
	}
	if character >= ' ' && character != '"' && character != '\\' && d.IntN(3) > 0 {
		return string(character)
	}
	for _, unit := range utf16.Encode([]rune{character}) {
		spelling += d.escape(int(unit))
	}
	return spelling
}

// name returns a proper name, and how a file spells each of its characters.
func (d *drawing) name() (name string, spellings []string) {
	for range d.IntN(6) {
		name += d.oneOf(`\`, `\ud83d`, `\udce9`, "dce9", `"`, "/", "\n", "\x00", " ", "A", "a", "é", "e\u0301",
			"\ud7ff", "\ue000", "\ufeff", "\ufffd", "\uffff", "\U00010000", "🚚", "\U0010ffff")
	}
	for _, character := range name {
		spellings = append(spellings, d.spellCharacter(character))
	}
	return name, spellings
}

// badBytes returns bytes that are stray, cut short, overlong, a surrogate, or past Unicode's end.
func (d *drawing) badBytes() string {
	return d.oneOf(string([]byte{byte(0x80 + d.IntN(0x80))}), "\xef\xbf", "\xf0\x9f\x9a", "\xc0\xaf",
		"\xed\xa0\xbd\xed\xba\x9a", "\xf4\x90\x80\x80")
}

// flaw returns something that spells no character, whatever whole ones come before and after it.
func (d *drawing) flaw() string {
	high, low := d.escape(0xd800+d.IntN(0x400)), d.escape(0xdc00+d.IntN(0x400))
	return d.oneOf(d.badBytes(), d.badBytes(), high, low, low+high, high+high, low+low, high+" "+low,
		`\ud800`, `\udbff`, `\udc00`, `\udfff`)
}

// forEachName gives its check the place of a name, and the file with other text between its quotes.
func forEachName(check func(d *drawing, place string, fileWith func(spelling string) string)) {
	forEachKey(func(d *drawing, file, owner *object, index int) {
		visit := func(value *any, place string) {
			if text, ok := (*value).(string); ok && text[0] == '"' {
				check(d, place, func(spelling string) string {
					*value = `"` + spelling + `"`
					return write(file)
				})
				*value = text
			}
		}
		member := &owner.members[index]
		visit(&member.value, fmt.Sprintf("%q in %s", member.key, owner.entry))
		if names, ok := member.value.(*list); ok {
			for i := range names.items {
				visit(&names.items[i], fmt.Sprintf("%s, in %q,", names.entries[i], member.key))
			}
		}
	})
}

func TestEveryProperNameIsReadExactly(t *testing.T) {
	forEachName(func(d *drawing, place string, fileWith func(string) string) {
		name, spellings := d.name()
		text := fileWith(strings.Join(spellings, ""))
		got, err := readScenario(strings.NewReader(text))

		var plain borderpost.Scenario
		err = errors.Join(err, json.Unmarshal([]byte(fileWith("HERE")), &plain))
		want := strings.Replace(fmt.Sprintf("%#v", plain), `"HERE"`, fmt.Sprintf("%#v", name), 1)
		if err != nil || fmt.Sprintf("%#v", got) != want {
			t.Fatalf("%s should be %q, but got %v and %#v from:\n%s", place, name, err, got, text)
		}
	})
}

func TestEveryOtherNameIsRefusedInItsPlace(t *testing.T) {
	forEachName(func(d *drawing, place string, fileWith func(string) string) {
		_, spellings := d.name()
		spelling := strings.Join(slices.Insert(spellings, d.IntN(len(spellings)+1), d.flaw()), "")
		_, err := readScenario(strings.NewReader(fileWith(spelling)))
		if err == nil || !strings.HasPrefix(err.Error(), place+" isn't UTF-8") {
			t.Fatalf("got %v when %s was spelled %q", err, place, spelling)
		}
	})
}

func expectNotUTF8(t *testing.T, text string) {
	t.Helper()
	if _, err := readScenario(strings.NewReader(text)); err == nil || !strings.Contains(err.Error(), "UTF-8") {
		t.Fatalf("got %v from %q", err, text)
	}
}

// A flaw makes a key unknown, or a file no longer JSON, but that isn't what the planner should say.
func TestAFlawOutsideANameIsRefusedAsNotUTF8(t *testing.T) {
	forEachKey(func(d *drawing, file, owner *object, index int) {
		if member := &owner.members[index]; d.IntN(2) == 0 {
			member.spelling += d.flaw()
		} else {
			member.value = `"` + d.flaw() + `"`
		}
		expectNotUTF8(t, write(file))
	})
	forDrawnFiles(func(d *drawing, file *object) {
		whole := []rune(write(file))
		for range 50 {
			at := d.IntN(len(whole) + 1)
			expectNotUTF8(t, string(whole[:at])+d.badBytes()+string(whole[at:]))
		}
	})
}

func TestEveryCharacterReachesTheReport(t *testing.T) {
	var name, escaped strings.Builder
	for character := range rune(unicode.MaxRune + 1) {
		if !utf16.IsSurrogate(character) {
			name.WriteRune(character)
			for _, unit := range utf16.Encode([]rune{character}) {
				fmt.Fprintf(&escaped, `\u%04x`, unit)
			}
		}
	}
	plain, _ := json.Marshal(name.String())
	for _, spelling := range []string{string(plain), `"` + escaped.String() + `"`} {
		got := runPlanner(t, teaPost.with(`"name": "A"`, `"name": `+spelling))
		if got.code != 0 || !strings.HasPrefix(got.stdout, name.String()+": arrived") {
			t.Errorf("the name was changed, or refused with %.200q", got.stderr)
		}
	}
}
