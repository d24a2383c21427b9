# Reviews

## 2027-01-06, at 1fd5bb9
**No bug found.**

### What was tried
All of it went through the Go package or `clerk`, on a release build.
- 60,000 made-up tables and families, against a model written for this review, with later deaths,
  intermarriage and areas. Shares, exclusions, chains of title, square metres and kinds of referral
  all agreed, but for the circles of exclusions that NOTES.md allows to be conflicts. Shuffling the
  people changed nothing, and shuffling the rules changed no share.
- About 100 odd inputs: areas of every JSON type and size, repeated and escaped keys, nulls, malformed
  fractions, Unicode blanks, control characters, and empty or cut files. Each was refused or read
  rightly. A full disk made `clerk` exit with 2.
- 200,000 calls from 2,000 goroutines at once. Each gave the right answer, and memory levelled off.
- Size: 80,000 tied namesakes, 100,000 generations and 50,000 reduced fixed shares each took under 2 s.
  A clan of 1,205 people with 534 deaths took 0.8 s, and one of 4,211 with 1,874 took 10 s and 600 MB.

### For the owner to decide
These follow README.md and NOTES.md, but each can cost someone land with no warning. They use the
valley table, and the worst come first.

1. **A fact in a place where it can't count is accepted.** In later.json, give Jana, who was born
   since, `"facts": ["renounced"]`. She still has 89/384, since her own facts concern an estate from
   before her birth. Or write `{"died": "p3", "facts": {"p3": ["renounced"]}}`, meaning that Clara had
   renounced. That's ignored too, and Fenna has 89/384, where the fact on Clara's own entry gives her
   15/32. Neither entry can ever change an answer. Should they go back to the clerk?
2. **A deceased's child who is born after the death gets nothing, and no table can change that.** Add
   Jana to family.json as a child of Anton and Berta. She has 7/24, but with
   `"since": [{"born": "p10"}]` she has 0. Should a table be able to provide for such a child?
3. **One forgotten parent moves a whole branch's land.** In family.json, enter Clara with only Berta
   as a parent. She goes from 7/16 to 0, and is told "No rule in the table gives Clara a share."
4. **A group that nobody can be in switches its exclusion off.** Add `"lacking": ["renounced"]` to
   "those who renounced". The table is accepted, and a Clara who has renounced keeps 7/16. A condition
   that can never be met is refused. Should this be too?
5. **The odd square metres can all go to one branch.** Two equal branches of eight heirs each, named
   A0 to A7 and B0 to B7, get 504 and 496 of 1,000 m², though 500 each is possible. Ties go by
   bytes, so "Zed" comes before "de Wit" and "Émile". This is the open question in NOTES.md.

Undated marriages were tried too. They work as README.md says, and the owner has accepted that limit.

## 2027-01-06, again, at 12e31f4
**One small bug, in wording. No share was found to be wrong.**

### The bug
**Some names that differ only in case or in spacing aren't told apart.**
- Input: the valley table and family.json, with Goran renamed "Işık" and Hana "IŞIK". Or rename them
  "Mary Ann" and "MaryAnn".
- Right answer: Dario's portion "passes down to Işık (p7) and IŞIK (p8)", as it does for "Isik" and
  "ISIK". NOTES.md says that explanations add the id to a shared name, and that names are the same "if
  they differ only in case, in spacing or in how an accent was typed".
- What it did: "passes down to Işık and IŞIK", and "passes down to Mary Ann and MaryAnn", with no ids.
  "İpek" and "ipek", and "山田 太郎" and "山田太郎", get none either.

### What was tried
This looked where the review above didn't, through the Go package or `clerk`, on a release build.
- Explanations: 60,000 made-up cases against a new model. Every reason's words, rule, amount and
  estate agreed, with none missing or extra. So did the rules, people and estate that referrals name.
  Exclusions went back as a conflict only where they had a circle.
- Big numbers: 5,000 tables whose shares had thousands of digits, many at the edges of 64-bit words.
  All the fractions were exact and in lowest terms.
- Every Unicode character as a name and in an id, which all came back unchanged. About 40 odd tables
  and families, such as nulls, extreme ranks, a million nested brackets and the two files swapped.
- In a host: the race detector, strict cgo checks, profiling signals, a 128 KB stack, and a division
  saved as JSON and read back. A call that ran out of memory gave an error, and the next one worked.
- Time: 200 siblings who inherit from each other in turn, ten intermarried generations of 80, and
  1,000 chained exclusions each took under 2 s.

### For the owner to decide
These are in addition to the five above. None breaks README.md or NOTES.md, but the first four move
land with no warning. They use the valley table.

1. **A relative who is entered twice gets two shares.** In family.json, add a second Clara with the id
   p10 and the same parents. The two have 7/12 together, where she should have 7/16, and Goran and Hana
   fall from 7/32 to 7/48. Should the same name with the same parents go back to the clerk?
2. **A birth may be listed after the death of the child's only parent.** In later.json, swap Jana's
   birth and Clara's death. Jana falls from 89/384 to 19/384. The library can't tell a mother from a
   father, so this may be a slip or item 2 above. Should the clerk have to confirm it?
3. **A service that decodes a `Family` itself loses a misspelled field.** Write Emil's `facts` as
   `fact`, and pass family.json through `json.Unmarshal` and `Divide`. Though disinherited, he has 7/24.
   README.md warns of this. Should the Go type refuse it?
4. **Two conditions that can't both be met switch an exclusion off.** Give E1 both `at_least` 1 and
   `at_most` 0 of "spouses", as two conditions. A Clara who has renounced keeps 7/16. The same limits
   in one condition are refused. This is the other half of item 4 above.
5. **A service that uses `go mod vendor` doesn't build.** It stops with "lib/landshare.h: No such file
   or directory". README.md's `replace` works without vendoring. Does the registry's service vendor?
