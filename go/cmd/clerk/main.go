// Clerk divides one family's plot, and prints each relative's share with its explanation.
//
//	clerk TABLE.json FAMILY.json
//
// It exits with 1 if the case goes back to the clerk, and with 2 for any other trouble.
package main

import (
	"errors"
	"fmt"
	"io"
	"os"

	"landshare"
)

func main() {
	os.Exit(run(os.Args[1:], os.Stdout, os.Stderr))
}

func run(args []string, stdout, stderr io.Writer) int {
	if len(args) != 2 {
		fmt.Fprintln(stderr, "usage: clerk TABLE.json FAMILY.json")
		return 2
	}

	division, err := divideFiles(args[0], args[1])
	var referral *landshare.Referral
	switch {
	case errors.As(err, &referral):
		fmt.Fprintf(stdout, "Back to the clerk (%s): %s\n", referral.Kind, referral.Message)
		return 1
	case err != nil:
		fmt.Fprintln(stderr, "clerk:", err)
		return 2
	}

	for _, share := range division.Shares {
		if share.Standing == landshare.Inherits {
			fmt.Fprintf(stdout, "%s: %s (%v of %v parts)\n", share.Name, share.Fraction.RatString(), share.Parts, division.Whole)
		} else {
			fmt.Fprintf(stdout, "%s: nothing\n", share.Name)
		}
		for _, reason := range share.Reasons {
			fmt.Fprintf(stdout, "  %s\n", reason.Text)
		}
	}
	return 0
}

func divideFiles(tablePath, familyPath string) (*landshare.Division, error) {
	table, err := os.ReadFile(tablePath)
	if err != nil {
		return nil, err
	}
	family, err := os.ReadFile(familyPath)
	if err != nil {
		return nil, err
	}
	return landshare.DivideJSON(table, family)
}
