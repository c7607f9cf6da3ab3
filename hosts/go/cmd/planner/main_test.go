package main

import (
	"os"
	"strings"
	"testing"

	"borderpost"
)

func TestSample(t *testing.T) {
	want, err := os.ReadFile("sample.txt")
	if err != nil {
		t.Fatal(err)
	}
	var got strings.Builder
	if err := plan("sample.json", &got); err != nil || got.String() != string(want) {
		t.Errorf("got %v and:\n%s", err, got.String())
	}
}

func TestMalformedScenariosAreRefused(t *testing.T) {
	for _, text := range []string{``, `{} {}`, `{"until": 1.5}`, `{"approvals": [{"validFr": 5}]}`} {
		if _, err := readScenario(strings.NewReader(text)); err == nil {
			t.Errorf("accepted %q", text)
		}
	}
}

func TestATruckThatNeverLeft(t *testing.T) {
	var got strings.Builder
	from := borderpost.Week + borderpost.Day
	chain := []borderpost.Link{{Kind: borderpost.YardFull, From: from, To: from + 90}}
	writeCrossing(&got, borderpost.Crossing{Truck: "A", Arrived: from, Stay: 90, Chain: chain})
	want := "A: arrived week 2 Tue 00:00, still here after 1h30\n  week 2 Tue 00:00    1h30  yard full\n\n"
	if got.String() != want {
		t.Errorf("got %q", got.String())
	}
}
