package main

import (
	"encoding/binary"
	"strings"
	"testing"
	"unicode/utf16"
)

// These are "invoice" and "bill of lading" in Arabic.
const invoice, bill = "فاتورة", "بوليصة"

// Only the invoice is corrected, and "release" doesn't read that.
const twoPapers = `{"yardSpaces": 1, "until": 1440,
 "offices": [{"name": "customs", "officers": 2, "hours": [{"opens": 0, "closes": 10080}]}],
 "approvals": [
  {"name": "entry", "office": "customs", "minutes": 30, "documents": ["` + invoice + `"]},
  {"name": "release", "office": "customs", "minutes": 300, "documents": ["` + bill + `"]}],
 "cargoes": [{"name": "tea", "approvals": ["entry", "release"]}],
 "trucks": [{"name": "T1", "cargo": "tea", "arrives": 0,
  "corrections": [{"at": 200, "document": "` + invoice + `"}]}]}`

// twoPapersWith takes pairs of a text and what to put in its place.
func twoPapersWith(changes ...string) string {
	return strings.NewReplacer(changes...).Replace(twoPapers)
}

func expectReleaseToStand(t *testing.T, text, truck string) {
	t.Helper()
	want := outcome{stdout: truck + `: arrived Mon 00:00, left Mon 05:00 after 5h00
  Mon 00:00    5h00  review: release

Where the time went:
     5h00  review: customs
`}
	if got := runPlanner(t, text); got != want {
		t.Errorf("got  %#v\nwant %#v", got, want)
	}
}

func TestTwoProperNamesStayTwo(t *testing.T) {
	for _, names := range [][2]string{
		{invoice, bill}, {`\ud83d\ude9a`, `\ud83d\ude9b`}, {`\\udce9`, `\\udce8`}, {"invoice", "Invoice"},
	} {
		expectReleaseToStand(t, twoPapersWith(invoice, names[0], bill, names[1]), "T1")
	}
}

func TestANameMayHaveTheReplacementCharacter(t *testing.T) {
	for _, name := range []string{`T\ufffd`, "T\ufffd"} {
		expectReleaseToStand(t, twoPapersWith("T1", name), "T\ufffd")
	}
}

func TestANameInAnotherEncodingIsRefused(t *testing.T) {
	windows1256 := twoPapersWith(invoice, "\xdd\xc7\xca\xe6\xd1\xc9", bill, "\xc8\xe6\xe1\xed\xd5\xc9")
	expectRefusal(t, windows1256, `document 1 of approval 1, in "documents", isn't UTF-8`)

	latin1 := twoPapersWith(`"name": "tea"`, "\"name\": \"th\xe9\"", `"cargo": "tea"`, "\"cargo\": \"th\xe8\"")
	expectRefusal(t, latin1, `"name" in cargo 1 isn't UTF-8`)
	expectRefusal(t, twoPapersWith("T1", "T\xe9"), `"name" in truck 1 isn't UTF-8`)
}

func TestHalfOfASurrogatePairIsRefused(t *testing.T) {
	expectRefusal(t, twoPapersWith(invoice, `\udce9`, bill, `\udce8`),
		`document 1 of approval 1, in "documents", isn't UTF-8: \udce9 is half of a surrogate pair`)
	expectRefusal(t, twoPapersWith("T1", `T\ud83d`),
		`"name" in truck 1 isn't UTF-8: \ud83d is half of a surrogate pair`)
	expectRefusal(t, twoPapersWith("T1", `\ude9a\ud83d`),
		`"name" in truck 1 isn't UTF-8: \ude9a is half of a surrogate pair`)
}

func TestAFileInUTF16IsRefused(t *testing.T) {
	for _, order := range []binary.AppendByteOrder{binary.LittleEndian, binary.BigEndian} {
		var file []byte
		for _, unit := range utf16.Encode([]rune("\ufeff" + twoPapers)) {
			file = order.AppendUint16(file, unit)
		}
		expectRefusal(t, string(file), "the file isn't UTF-8")
	}
}

// In Shift JIS, this name ends with a backslash's byte, so the file isn't even JSON.
func TestAWrongEncodingIsNamedAheadOfTheSyntaxThatItBreaks(t *testing.T) {
	expectRefusal(t, twoPapersWith("T1", "\x95\x5c"), "the file isn't UTF-8")
}

func TestARefusalSaysUTF8WhereverTheFlawIs(t *testing.T) {
	expectRefusal(t, twoPapersWith("arrives", "arriv\xe9s"), "a key in truck 1 isn't UTF-8")
	expectRefusal(t, twoPapersWith("T1", `T\ud83d`, "until", "till"),
		`the file isn't UTF-8: \ud83d is half of a surrogate pair`)
}

const mark = "\xef\xbb\xbf"

func TestOneByteOrderMarkAtTheStartIsIgnored(t *testing.T) {
	expectReleaseToStand(t, mark+twoPapers, "T1")
	expectRefusal(t, mark, "EOF") // That's what an empty file gets.
	expectRefusal(t, mark+twoPapersWith("T1", "T\xe9"), `"name" in truck 1 isn't UTF-8`)
}

func TestAnyOtherByteOrderMarkIsKept(t *testing.T) {
	expectRefusal(t, mark+mark+twoPapers, "invalid character 'ï' looking for beginning of value")
	expectRefusal(t, " "+mark+twoPapers, "invalid character 'ï' looking for beginning of value")
	expectRefusal(t, twoPapers+mark, "there's more after the scenario")
	expectReleaseToStand(t, twoPapersWith("T1", mark+"T1"), mark+"T1")
}
