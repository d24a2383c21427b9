# Notes

## Open questions
SPEC.md leaves these open. Each has the answer that the library gives today.

- **Should a Go `Family` refuse loose JSON too?** It doesn't. If the service decodes one itself, with `json.Unmarshal`, a misspelled `"fact": ["renounced"]` is dropped and that person inherits, and the last of two `survived` fields wins. The library never sees either slip, so rule 8 can't catch it. `DivideJSON` refuses both. A strict `Family` would too, but it would also refuse records that have fields of the service's own.
- **Is a circle of exclusions a conflict even if just one outcome fits it?** It can be. "Exclude the minors if exactly one child is eligible" sends a family of two minors back to the clerk, although the count is 0 or 2 either way. The library could try every outcome, and divide if just one fits. Today the table can avoid it with `counts_excluded`.
- **Should a table be refused for a rule that contradicts itself?** Only if a single condition does. A group with one fact in both `having` and `lacking`, or two conditions that can't both be met, is accepted. An exclusion that uses one never applies, so those whom it was meant for inherit, with no warning.
- **Do the children of an excluded relative inherit in their place?** Yes, unless the exclusion says `descendants_too`. Then they're excluded outright, even if they also descend from the deceased by another line.
- **May one person hold two fixed shares?** No. That's a conflict, even if the two are equal, since the table doesn't say whether they add up. A fixed share and part of the remainder do add up.
- **Does someone who descends by two branches inherit from both?** Yes, as when cousins marry.
- **May branches get unequal parts, as where an eldest child takes double?** Not of the remainder. A table can favor someone by a fixed share.
- **What about an heir who outlived the deceased, and has died since?** They count as a survivor. Dividing their share is a case of its own.

## What must always hold
1. The shares add up to exactly the whole plot, with nothing rounded away.
2. Nobody who died first, or whom a rule excludes, gets any land.
3. The answer is the same whatever order the relatives were entered in.
4. Every relative is listed once and gets an explanation, and anyone excluded is told which rule did it.
5. Fixed shares that exceed the whole are all reduced in the same proportion, and otherwise they're given in full.
6. The branches of a family that have an heir get equal parts, however many people are in each.
7. If the rules conflict or leave land without an heir, nothing is divided, and the clerk is told why.
8. Whether someone survived is never guessed, in Stet or in Go.

## Other rules
- A family goes back to the clerk if two people share an id, an id is blank, a link names nobody, someone is their own ancestor or spouse, or the deceased is missing or entered as a survivor.
- So does one with a person whom no parent or marriage links to the deceased, or with a fact that the table doesn't list. Either is likely a slip that would move land. A forgotten link isn't noticed if the person has another, so a child who is entered with only the widow as a parent is taken for a stepchild.
- So does one that doesn't say whether someone survived, or whose JSON has an unknown or repeated field, or text after its end.
- A table is refused for an unknown field, group or fact, a repeated rule id, a share that's 0 or above 1, or a condition that sets no limit or can never be met.
- A conflict is reported only if it arises in the family at hand. A tie between remainder rules doesn't matter if the fixed shares leave nothing.
- Only the first problem that's found is reported.
- Ids and facts are compared exactly, including case. A link that's entered twice counts once.
- Every marriage that's entered counts, so leave out one that ended in divorce. A person may have any number of parents and spouses.
- A fixed share never passes down. If its group has nobody eligible, it stays in the remainder.
- The dead are reported as not surviving, even if an exclusion names them. With `descendants_too`, it still bars their line.
- Explanations add a person's id to a name that someone else has too, and use the id for a blank name. Names count as the same if they differ only in case, in spacing or in how an accent was typed.
- `clerk` prints a line break or other control character in what was entered as an escape, such as `\n`. It exits with 1 for a referral, and with 2 for other trouble, such as an answer that it can't write in full.
