package main

import (
	"encoding/binary"
	"testing"
	"unicode/utf16"
)

// These test a file's encoding, and the names in it.

func TestTwoProperNamesStayTwo(t *testing.T) {
	for _, names := range [][2]string{
		{invoice, bill}, {`\ud83d\ude9a`, `\ud83d\ude9b`}, {`\\udce9`, `\\udce8`}, {"invoice", "Invoice"},
	} {
		expectReleaseToStand(t, twoPapers.withEvery(invoice, names[0]).with(bill, names[1]), "T1")
	}
}

func TestANameMayHaveTheReplacementCharacter(t *testing.T) {
	for _, name := range []string{`T\ufffd`, "T\ufffd"} {
		expectReleaseToStand(t, twoPapers.with("T1", name), "T\ufffd")
	}
}

func TestANameInAnotherEncodingIsRefused(t *testing.T) {
	windows1256 := twoPapers.withEvery(invoice, "\xdd\xc7\xca\xe6\xd1\xc9").with(bill, "\xc8\xe6\xe1\xed\xd5\xc9")
	expectRefusal(t, windows1256, `document 1 of approval 1, in "documents", isn't UTF-8`)

	latin1 := twoPapers.with(`"name": "tea"`, "\"name\": \"th\xe9\"").with(`"cargo": "tea"`, "\"cargo\": \"th\xe8\"")
	expectRefusal(t, latin1, `"name" in cargo 1 isn't UTF-8`)
	expectRefusal(t, twoPapers.with("T1", "T\xe9"), `"name" in truck 1 isn't UTF-8`)
}

func TestHalfOfASurrogatePairIsRefused(t *testing.T) {
	expectRefusal(t, twoPapers.withEvery(invoice, `\udce9`).with(bill, `\udce8`),
		`document 1 of approval 1, in "documents", isn't UTF-8: \udce9 is half of a surrogate pair`)
	expectRefusal(t, twoPapers.with("T1", `T\ud83d`),
		`"name" in truck 1 isn't UTF-8: \ud83d is half of a surrogate pair`)
	expectRefusal(t, twoPapers.with("T1", `\ude9a\ud83d`),
		`"name" in truck 1 isn't UTF-8: \ude9a is half of a surrogate pair`)
}

func TestAFileInUTF16IsRefused(t *testing.T) {
	for _, order := range []binary.AppendByteOrder{binary.LittleEndian, binary.BigEndian} {
		var file []byte
		for _, unit := range utf16.Encode([]rune("\ufeff" + twoPapers)) {
			file = order.AppendUint16(file, unit)
		}
		expectRefusal(t, post(file), "the file isn't UTF-8")
	}
}

// In Shift JIS, this name ends with a backslash's byte, so the file isn't even JSON.
func TestAWrongEncodingIsNamedAheadOfTheSyntaxThatItBreaks(t *testing.T) {
	expectRefusal(t, twoPapers.with("T1", "\x95\x5c"), "the file isn't UTF-8")
}

func TestARefusalSaysUTF8WhereverTheFlawIs(t *testing.T) {
	expectRefusal(t, twoPapers.with("arrives", "arriv\xe9s"), "a key in truck 1 isn't UTF-8")
	expectRefusal(t, twoPapers.with("T1", `T\ud83d`).with("until", "till"),
		`the file isn't UTF-8: \ud83d is half of a surrogate pair`)
}

const mark = "\xef\xbb\xbf"

func TestOneByteOrderMarkAtTheStartIsIgnored(t *testing.T) {
	expectReleaseToStand(t, mark+twoPapers, "T1")
	expectRefusal(t, mark, "EOF") // That's what an empty file gets.
	expectRefusal(t, mark+twoPapers.with("T1", "T\xe9"), `"name" in truck 1 isn't UTF-8`)
}

func TestAnyOtherByteOrderMarkIsKept(t *testing.T) {
	expectRefusal(t, mark+mark+twoPapers, "invalid character 'ï' looking for beginning of value")
	expectRefusal(t, " "+mark+twoPapers, "invalid character 'ï' looking for beginning of value")
	expectRefusal(t, twoPapers+mark, "there's more after the scenario")
	expectReleaseToStand(t, twoPapers.with("T1", mark+"T1"), mark+"T1")
}
