// Package landshare divides an inherited plot among a family, in exact fractions, under a table of
// rules. It keeps nothing between calls, and any number of goroutines may call it at once.
package landshare

import (
	"encoding/json"
	"fmt"
	"maps"
	"math/big"
	"slices"
	"unicode/utf8"
)

// A Family includes the deceased, and any dead relative who links a living one to them.
type Family struct {
	Deceased string   `json:"deceased"` // an ID
	People   []Person `json:"people,omitempty"`
	Since    []Event  `json:"since,omitempty"` // later births and deaths, earliest first
	Area     *int64   `json:"area,omitempty"`  // of the plot, from 1 to 1,000,000,000 square metres; nil if it isn't given
}

type Person struct {
	ID       string   `json:"id"`
	Name     string   `json:"name"`
	Survived Survival `json:"survived,omitempty"` // has to be set, even for the deceased
	Parents  []string `json:"parents,omitempty"`  // IDs
	Spouses  []string `json:"spouses,omitempty"`  // IDs; one side of a marriage is enough
	Facts    []string `json:"facts,omitempty"`    // from the table's list, such as "renounced"; for the first estate alone
}

// An Event is one birth or one death after the deceased's death, so set either Born or Died. That
// person is among the People, with Survived set to Yes.
type Event struct {
	Born  string              `json:"born,omitempty"`  // an ID
	Died  string              `json:"died,omitempty"`  // an ID
	Facts map[string][]string `json:"facts,omitempty"` // by ID, for this death's estate alone
}

// MarshalJSON writes a nil list of facts as an empty one, since the library refuses a null.
func (e Event) MarshalJSON() ([]byte, error) {
	type plain Event
	e.Facts = maps.Clone(e.Facts)
	for id, facts := range e.Facts {
		if facts == nil {
			e.Facts[id] = []string{}
		}
	}
	return json.Marshal(plain(e))
}

// Survival says whether someone outlived the deceased. Its zero value is neither Yes nor No, so a
// family goes back to the clerk if it's left unset.
type Survival int

const (
	Yes Survival = iota + 1
	No
)

// SurvivalOf converts an answer that the service knows.
func SurvivalOf(survived bool) Survival {
	if survived {
		return Yes
	}
	return No
}

func (s Survival) MarshalJSON() ([]byte, error) {
	if s != Yes && s != No {
		return []byte("null"), nil // The library refuses this.
	}
	return json.Marshal(s == Yes)
}

func (s *Survival) UnmarshalJSON(data []byte) error {
	var survived *bool
	if err := json.Unmarshal(data, &survived); err != nil {
		return err
	}
	*s = 0
	if survived != nil {
		*s = SurvivalOf(*survived)
	}
	return nil
}

// A Division has a share for everyone but the deceased, in order of ID. The shares are today's.
type Division struct {
	Whole   Parts    `json:"whole"`          // the least common denominator of the shares
	Area    *int64   `json:"area,omitempty"` // of the plot, in square metres; nil if the family has no Area
	Shares  []Share  `json:"shares"`
	Estates []Estate `json:"estates,omitempty"` // the chain of title; nil if the family has no Since
}

// An Estate is the land that one person held at their death. Its fractions are of the whole plot.
type Estate struct {
	ID    string   `json:"id"` // of the dead person
	Name  string   `json:"name"`
	Held  *big.Rat `json:"held"`
	Heirs []Heir   `json:"heirs"` // in order of ID
}

type Heir struct {
	ID       string   `json:"id"`
	Name     string   `json:"name"`
	Fraction *big.Rat `json:"fraction"`
}

type Share struct {
	ID       string   `json:"id"`
	Name     string   `json:"name"`
	Standing Standing `json:"standing"`
	Fraction *big.Rat `json:"fraction"`
	Parts    Parts    `json:"parts"`          // the same amount, out of the division's Whole
	Area     *int64   `json:"area,omitempty"` // the same in whole square metres, rounded as README.md says; nil if the family has no Area
	Reasons  []Reason `json:"reasons"`        // never empty
}

type Standing string

const (
	Inherits      Standing = "inherits"
	Excluded      Standing = "excluded"
	DidNotSurvive Standing = "did_not_survive"
	NoShare       Standing = "no_share"
	DiedSince     Standing = "died_since"
)

// A Reason is one sentence of an explanation. README.md lists the kinds.
type Reason struct {
	Kind   string   `json:"kind"`
	Text   string   `json:"text"`
	Rule   string   `json:"rule,omitempty"`   // the ID of the rule behind it, if there's one
	Gives  *big.Rat `json:"gives,omitempty"`  // how much of the whole plot was received, or nil
	Estate string   `json:"estate,omitempty"` // the ID of the person whose estate it was, if the family has Since
}

// Parts is a whole number of any size. In JSON it's a string, so that no reader rounds it.
type Parts struct{ *big.Int }

func (p Parts) MarshalJSON() ([]byte, error) { return json.Marshal(p.String()) }

func (p *Parts) UnmarshalJSON(data []byte) error {
	var digits string
	if err := json.Unmarshal(data, &digits); err != nil {
		return err
	}
	p.Int = new(big.Int)
	return p.UnmarshalText([]byte(digits))
}

// A Referral sends the case back to the clerk undivided.
type Referral struct {
	Kind    ReferralKind `json:"kind"`
	Message string       `json:"message"`
	Rules   []string     `json:"rules"`            // the IDs of the rules that it's about
	People  []string     `json:"people"`           // and of the people
	Estate  string       `json:"estate,omitempty"` // whose estate couldn't be divided, if the family has Since
}

func (r *Referral) Error() string { return r.Message }

type ReferralKind string

const (
	InvalidFamily ReferralKind = "invalid_family"
	InvalidTable  ReferralKind = "invalid_table"
	RulesConflict ReferralKind = "rules_conflict"
	NoHeir        ReferralKind = "no_heir"
)

// Divide applies a table of rules, given as JSON, to a family. If the case has to go back to the
// clerk, the error is a *Referral. Any other error is a fault in the library, or a lack of memory.
func Divide(table []byte, family Family) (*Division, error) {
	// encoding/json would replace such bytes, and so could make two different IDs equal.
	if !family.isUTF8() {
		return nil, &Referral{Kind: InvalidFamily, Message: "The family has text that isn't UTF-8."}
	}
	request, err := json.Marshal(family)
	if err != nil {
		return nil, fmt.Errorf("landshare: writing the family: %w", err)
	}
	return DivideJSON(table, request)
}

// DivideJSON is Divide for a family that's already JSON. Prefer it to decoding a Family, since
// encoding/json skips a misspelled field and lets a repeated one win, and the library refuses both.
func DivideJSON(table, family []byte) (*Division, error) {
	reply, err := call(table, family)
	if err != nil {
		return nil, err
	}

	var answer struct {
		Division *Division `json:"division"`
		Referral *Referral `json:"referral"`
	}
	if err := json.Unmarshal(reply, &answer); err != nil {
		return nil, fmt.Errorf("landshare: reading the answer: %w", err)
	}
	if answer.Referral != nil {
		return nil, answer.Referral
	}
	return answer.Division, nil
}

func (f Family) isUTF8() bool {
	for _, p := range f.People {
		if !areUTF8(slices.Concat([]string{p.ID, p.Name}, p.Parents, p.Spouses, p.Facts)...) {
			return false
		}
	}
	for _, e := range f.Since {
		if !areUTF8(e.Born, e.Died) {
			return false
		}
		for id, facts := range e.Facts {
			if !areUTF8(id) || !areUTF8(facts...) {
				return false
			}
		}
	}
	return areUTF8(f.Deceased)
}

func areUTF8(texts ...string) bool {
	return !slices.ContainsFunc(texts, func(text string) bool { return !utf8.ValidString(text) })
}
