// Planner reads a scenario from a JSON file, and prints how each truck fared and where the time went.
package main

import (
	"fmt"
	"io"
	"os"
	"strings"

	"borderpost"
)

func main() {
	if len(os.Args) != 2 {
		fmt.Fprintln(os.Stderr, "usage: planner SCENARIO.json")
		os.Exit(2)
	}
	if err := plan(os.Args[1], os.Stdout); err != nil {
		// A refusal is one line, even if it quotes a name that has a line break.
		fmt.Fprintln(os.Stderr, "planner:", strings.NewReplacer("\n", `\n`, "\r", `\r`).Replace(err.Error()))
		os.Exit(1)
	}
}

func plan(path string, out io.Writer) error {
	file, err := os.Open(path)
	if err != nil {
		return err
	}
	defer file.Close()

	scenario, err := readScenario(file)
	if err != nil {
		return fmt.Errorf("%s: %w", path, err)
	}
	report, err := borderpost.Run(scenario)
	if err != nil {
		return fmt.Errorf("%s: %w", path, err)
	}
	_, err = io.WriteString(out, format(report))
	return err
}
