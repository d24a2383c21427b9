# Notes

## What must always hold
1. The shares add up to exactly the whole plot, with nothing rounded away. All that a person held at their death passes on, so the living hold all of it.
2. Nobody receives from an estate unless they were alive at that death, and no rule excludes them from it.
3. The answer is the same whatever order the relatives were entered in.
4. Every relative is listed once and gets an explanation, and anyone excluded is told which rule did it, in every estate.
5. Fixed shares that exceed their estate are all reduced in the same proportion, and otherwise they're given in full.
6. The branches of a family that have an heir get equal fractions, however many people are in each.
7. If the rules conflict or leave land without an heir, in any estate, nothing is divided, and the clerk is told why.
8. Whether someone survived is never guessed, in Stet or in Go. A family that doesn't say goes back to the clerk.
9. If the plot has an area, the shares' square metres add up to exactly that, and only someone who holds land has any. Every person and every branch, as README.md defines one for this purpose, is less than 1 m² from their exact share. An area never changes anyone's fraction or standing.
10. A family always goes back to the clerk if it gives a fact, for any death, about the person who died then or about someone not yet born then.
11. A table always goes back to the clerk if a group has one fact in both `having` and `lacking`, or a rule has two conditions on one group where one's `at_least` is above the other's `at_most`, unless only the `at_least` one counts the excluded.

## Other rules

### What goes back to the clerk
- A table or a family goes back if its JSON has an unknown or repeated field, or text after its end.
- A table goes back for an unknown group or fact, a repeated rule id, a share that's 0 or above 1, or a condition that sets no limit or can never be met.
- A family goes back if two people share an id, an id is blank, a link names nobody, someone is their own ancestor or spouse, or the deceased is missing or entered as a survivor.
- So does one with a person whom no parent or marriage links to the deceased. A forgotten link isn't noticed if the person has another.
- So does one with a fact that the table doesn't list, whether on a person's own entry or at a later death.
- So does one whose `area` is `null`, or is written with a point or an exponent, even as `3200.0`. A clerk's `3.000` could mean three thousand.
- So does one whose `since` names an unknown id, or in which someone born or dying has `survived` false, is born twice, dies twice or dies before being born, or in which someone's birth is listed and a child of theirs isn't born later in the list.
- Each entry of `since` must be one birth or one death, and only a death has facts. A birth may have `"facts": {}`, but goes back if its `facts` names anyone, even with an empty list, as in `{"p3": []}`.
- Only the first problem that's found is reported. All of `since` is checked before any estate is divided, including a death that leaves no estate.
- A conflict is reported only if it arises in the family at hand. A tie between remainder rules doesn't matter if the fixed shares leave nothing.
- A circle of exclusions can be a conflict even if just one outcome fits it. The table can avoid that with `counts_excluded`.

### Who inherits
- Ids and facts are compared exactly, including case. A link that's entered twice counts once.
- A person may have any number of parents and spouses. A marriage that ended in divorce has to be left out, or it counts.
- A fixed share never passes down. If its group has nobody eligible, it stays in the remainder.
- A fixed share and part of the remainder add up, and someone who descends by two branches inherits from both. But `descendants_too` excludes a descendant outright, even one who has another line.

### What the answer says
- The dead are reported as not surviving, even if an exclusion names them. With `descendants_too`, it still bars their line.
- If `since` has any entry, even a birth alone, the answer has `estates`, and reasons and referrals name the first estate too. A referral's amounts are fractions of the whole plot.
- "No rule in the table gives" and "did not survive" are only said of the first estate. Every other reason is given for each estate that it applies to, in the order of the deaths.
- Explanations add a person's id to a name that someone else has too, and use the id for a blank name. Names count as the same if they differ only in case, in spacing or in how an accent was typed. Spacing includes a space that's missing or has no width, and I, i, İ and ı are one letter.
- `clerk` prints a line break or other control character in what was entered as an escape, such as `\n`. It exits with 1 for a referral, and with 2 for other trouble, such as a wrong number of arguments or an answer that it can't write in full.
