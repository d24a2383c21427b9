// Clerk divides one family's plot, and prints each relative's share with its explanation. If
// the family has later births or deaths, the chain of title comes first.
//
//	clerk TABLE.json FAMILY.json
//
// It exits with 1 if the case goes back to the clerk, and with 2 for any other trouble.
package main

import (
	"errors"
	"fmt"
	"io"
	"math/big"
	"os"
	"strconv"
	"strings"
	"unicode"

	"landshare"
)

func main() {
	os.Exit(run(os.Args[1:], os.Stdout, os.Stderr))
}

func run(args []string, stdout, stderr io.Writer) int {
	if len(args) != 2 {
		fmt.Fprintln(stderr, "usage: clerk TABLE.json FAMILY.json")
		return 2
	}

	var lines []string
	code := 0
	division, err := divideFiles(args[0], args[1])
	var referral *landshare.Referral
	switch {
	case errors.As(err, &referral):
		lines, code = []string{fmt.Sprintf("Back to the clerk (%s): %s", referral.Kind, referral.Message)}, 1
	case err != nil:
		fmt.Fprintln(stderr, "clerk:", err)
		return 2
	default:
		lines = append(chainOfTitle(division.Estates), describe(division)...)
	}

	for _, line := range lines {
		if _, err := fmt.Fprintln(stdout, escaped(line)); err != nil {
			fmt.Fprintln(stderr, "clerk:", err)
			return 2
		}
	}
	return code
}

// chainOfTitle has a paragraph for each estate.
func chainOfTitle(estates []landshare.Estate) (lines []string) {
	for _, estate := range estates {
		lines = append(lines, fmt.Sprintf("Estate of %s, who held %s", label(estate.Name, estate.ID), ofThePlot(estate.Held)))
		for _, heir := range estate.Heirs {
			lines = append(lines, fmt.Sprintf("  %s to %s", ofThePlot(heir.Fraction), label(heir.Name, heir.ID)))
		}
		lines = append(lines, "")
	}
	return lines
}

func ofThePlot(fraction *big.Rat) string {
	if fraction.RatString() == "1" {
		return "the whole plot"
	}
	return fraction.RatString() + " of the plot"
}

func describe(division *landshare.Division) (lines []string) {
	for _, share := range division.Shares {
		amount := "nothing"
		if share.Standing == landshare.Inherits {
			amount = fmt.Sprintf("%s (%v of %v parts)", share.Fraction.RatString(), share.Parts, division.Whole)
			if share.Area != nil {
				amount += fmt.Sprintf(", %d m²", *share.Area)
			}
		}
		lines = append(lines, label(share.Name, share.ID)+": "+amount)
		for _, reason := range share.Reasons {
			lines = append(lines, "  "+reason.Text)
		}
	}
	return lines
}

// label always gives the ID, since a name may be shared or blank.
func label(name, id string) string {
	name = strings.TrimSpace(name)
	if name == "" {
		return id
	}
	return fmt.Sprintf("%s (%s)", name, id)
}

// escaped spells out the characters by which a name could add a line, or change how one reads.
func escaped(line string) string {
	var safe strings.Builder
	for _, char := range line {
		if unicode.In(char, unicode.Cc, unicode.Zl, unicode.Zp, unicode.Bidi_Control) {
			safe.WriteString(strings.Trim(strconv.QuoteRune(char), "'"))
		} else {
			safe.WriteRune(char)
		}
	}
	return safe.String()
}

func divideFiles(tablePath, familyPath string) (*landshare.Division, error) {
	table, err := os.ReadFile(tablePath)
	if err != nil {
		return nil, err
	}
	family, err := os.ReadFile(familyPath)
	if err != nil {
		return nil, err
	}
	return landshare.DivideJSON(table, family)
}
