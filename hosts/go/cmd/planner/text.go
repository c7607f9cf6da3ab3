package main

import (
	"encoding/json"
	"errors"
	"fmt"
	"strconv"
	"strings"
	"unicode/utf16"
	"unicode/utf8"
)

// Every error from checkUTF8 wraps this. Its words follow the thing that's at fault, such as "the file".
var errNotUTF8 = errors.New("isn't UTF-8")

// unquote returns just what a JSON string says, or else fails.
func unquote(token string) (string, error) {
	if err := checkUTF8(token); err != nil {
		return "", err
	}
	if !strings.Contains(token, `\`) {
		return token[1 : len(token)-1], nil
	}
	var text string
	err := json.Unmarshal([]byte(token), &text)
	return text, err
}

// checkUTF8 refuses a bad byte, or an escape for half of a surrogate pair. Go's decoder would read
// them all as U+FFFD, and so make two names one. The text needn't be valid JSON.
func checkUTF8(text string) error {
	if !utf8.ValidString(text) {
		return errNotUTF8
	}
	for at := 0; at < len(text); at++ {
		if text[at] != '\\' {
			continue
		}
		if unit := escapedUnit(text[at:]); utf16.IsSurrogate(unit) {
			next := at + escapeSize
			if utf16.DecodeRune(unit, escapedUnit(text[next:])) == utf8.RuneError {
				return fmt.Errorf("%w: %s is half of a surrogate pair", errNotUTF8, text[at:next])
			}
			at = next
		}
		at++ // What follows a backslash doesn't begin an escape, even if it's another.
	}
	return nil
}

const escapeSize = len(`\u0000`)

// escapedUnit returns the number in the \u escape that begins the text, or 0 if none does.
func escapedUnit(text string) rune {
	if len(text) < escapeSize || !strings.HasPrefix(text, `\u`) {
		return 0
	}
	unit, _ := strconv.ParseUint(text[2:escapeSize], 16, 16)
	return rune(unit)
}
