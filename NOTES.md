# Notes

## Open questions
- **Does an empty list count as no facts at a birth too?** The owner has only said so of deaths. A birth with `"facts": {"p3": []}` goes back to the clerk.

## What must always hold
1. The shares add up to exactly the whole plot, with nothing rounded away. All that a person held at their death passes on, so the living hold all of it. If the plot has an area, the shares' square metres add up to exactly that.
2. Nobody receives from an estate unless they were alive at that death, and no rule excludes them from it.
3. The answer is the same whatever order the relatives were entered in.
4. Every relative is listed once and gets an explanation, and anyone excluded is told which rule did it, in every estate.
5. Fixed shares that exceed their estate are all reduced in the same proportion, and otherwise they're given in full.
6. The branches of a family that have an heir get equal parts, however many people are in each.
7. If the rules conflict or leave land without an heir, in any estate, nothing is divided, and the clerk is told why.
8. Whether someone survived is never guessed, in Stet or in Go.
9. Giving an area never changes anyone's fraction or standing.
10. Only someone who holds land has any square metres.
11. A family always goes back to the clerk if it gives a fact, for any death, about the person who died then or about someone not yet born then.
12. A table always goes back to the clerk if a group has one fact in both `having` and `lacking`, or a rule has two conditions on one group where one's `at_least` is above the other's `at_most`, unless only the `at_least` one counts the excluded.
13. Every person and every branch is less than 1 m² from their exact share. README.md says what a branch is for this purpose. Rules 5 and 6 hold of the fractions, which stay exact.

## Other rules
- A family goes back to the clerk if two people share an id, an id is blank, a link names nobody, someone is their own ancestor or spouse, or the deceased is missing or entered as a survivor.
- So does one with a person whom no parent or marriage links to the deceased, or with a fact that the table doesn't list. Either is likely a slip that would move land. A forgotten link isn't noticed if the person has another.
- So does one that doesn't say whether someone survived, or whose JSON has an unknown or repeated field, or text after its end.
- So does one whose `since` names an unknown id or fact, even at a death that leaves no estate. So does one where someone born or dying there has `survived` false, is born twice, dies twice or dies before being born, or where someone's birth is listed and a child of theirs isn't born later in the list. An entry must be one birth or one death, and only a death has facts, though an empty `facts` counts as none.
- So does one whose `area` is `null`, or is written with a point or an exponent, even as `3200.0`. A clerk's `3.000` could mean three thousand.
- The service's own `json.Unmarshal` into a Go `Family` isn't strict, since its records may have other fields. Only `DivideJSON` refuses a misspelled or repeated one.
- A table is refused for an unknown field, group or fact, a repeated rule id, a share that's 0 or above 1, or a condition that sets no limit or can never be met.
- A circle of exclusions can be a conflict even if just one outcome fits it. The table can avoid that with `counts_excluded`.
- A conflict is reported only if it arises in the family at hand. A tie between remainder rules doesn't matter if the fixed shares leave nothing.
- Only the first problem that's found is reported. All of `since` is checked before any estate is divided.
- Ids and facts are compared exactly, including case. A link that's entered twice counts once.
- Every marriage that's entered counts, so leave out one that ended in divorce. A person may have any number of parents and spouses.
- A path goes through someone who isn't born yet, as it does through the dead. That's part of the limit that marriages have no dates.
- A fixed share never passes down. If its group has nobody eligible, it stays in the remainder.
- A fixed share and part of the remainder add up, and someone who descends by two branches inherits from both. But `descendants_too` excludes a descendant outright, even one who has another line.
- The dead are reported as not surviving, even if an exclusion names them. With `descendants_too`, it still bars their line.
- With any `since`, even one of births alone, the answer has `estates`, and reasons and referrals name the first estate too. A referral's amounts are fractions of the whole plot.
- "No rule in the table gives" and "did not survive" are only said of the first estate. Every other reason is given for each estate that it applies to, in the order of the deaths.
- Names come before ids in the queue for odd square metres, because a service may number the relatives as they're entered. Other ids can still move 1 m² between two with the very same name.
- Explanations add a person's id to a name that someone else has too, and use the id for a blank name. Names count as the same if they differ only in case, in spacing or in how an accent was typed. Spacing includes a space that's missing or has no width, and I, i, İ and ı are one letter.
- `clerk` prints a line break or other control character in what was entered as an escape, such as `\n`. It exits with 1 for a referral, and with 2 for other trouble, such as an answer that it can't write in full.
