# Reviews

## 2027-01-06, at 1fd5bb9
**No bug found.**

### What was tried
All of it went through the Go package or `clerk`, on a release build.
- 60,000 made-up tables and families, against a model written for this review, with later deaths,
  intermarriage and areas. Shares, exclusions, chains of title, square metres and kinds of referral
  all agreed, but for the circles of exclusions that NOTES.md allows to be conflicts. Shuffling the
  people changed nothing, and shuffling the rules changed no share.
- About 100 odd inputs: areas of every JSON type and size, repeated and escaped keys, nulls, malformed
  fractions, Unicode blanks, control characters, and empty or cut files. Each was refused or read
  rightly. A full disk made `clerk` exit with 2.
- 200,000 calls from 2,000 goroutines at once. Each gave the right answer, and memory levelled off.
- Size: 80,000 tied namesakes, 100,000 generations and 50,000 reduced fixed shares each took under 2 s.
  A clan of 1,205 people with 534 deaths took 0.8 s, and one of 4,211 with 1,874 took 10 s and 600 MB.

### For the owner to decide
These follow README.md and NOTES.md, but each can cost someone land with no warning. They use the
valley table, and the worst come first.

1. **A fact in a place where it can't count is accepted.** In later.json, give Jana, who was born
   since, `"facts": ["renounced"]`. She still has 89/384, since her own facts concern an estate from
   before her birth. Or write `{"died": "p3", "facts": {"p3": ["renounced"]}}`, meaning that Clara had
   renounced. That's ignored too, and Fenna has 89/384, where the fact on Clara's own entry gives her
   15/32. Neither entry can ever change an answer. Should they go back to the clerk?
2. **A deceased's child who is born after the death gets nothing, and no table can change that.** Add
   Jana to family.json as a child of Anton and Berta. She has 7/24, but with
   `"since": [{"born": "p10"}]` she has 0. Should a table be able to provide for such a child?
3. **One forgotten parent moves a whole branch's land.** In family.json, enter Clara with only Berta
   as a parent. She goes from 7/16 to 0, and is told "No rule in the table gives Clara a share."
4. **A group that nobody can be in switches its exclusion off.** Add `"lacking": ["renounced"]` to
   "those who renounced". The table is accepted, and a Clara who has renounced keeps 7/16. A condition
   that can never be met is refused. Should this be too?
5. **The odd square metres can all go to one branch.** Two equal branches of eight heirs each, named
   A0 to A7 and B0 to B7, get 504 and 496 of 1,000 m², though 500 each is possible. Ties go by
   bytes, so "Zed" comes before "de Wit" and "Émile". This is the open question in NOTES.md.

Undated marriages were tried too. They work as README.md says, and the owner has accepted that limit.
