# Notes

## Open questions
SPEC.md leaves these open. Each has the answer that the library gives today.

- **Do the children of an excluded relative inherit in their place?** Yes, unless the exclusion says `descendants_too`. Then they're excluded outright, even if they also descend from the deceased by another line.
- **May one person hold two fixed shares?** No. That's a conflict, even if the two are equal, since the table doesn't say whether they add up. A fixed share and part of the remainder do add up.
- **Does someone who descends by two branches inherit from both?** Yes, as when cousins marry.
- **What about an heir who outlived the deceased, and has died since?** They count as a survivor. Dividing their share is a case of its own.

## What must always hold
1. The shares add up to exactly the whole plot, with nothing rounded away.
2. Nobody who died first, or whom a rule excludes, gets any land.
3. The answer is the same whatever order the relatives were entered in.
4. Every relative gets an explanation, and anyone excluded is told which rule did it.
5. Fixed shares that exceed the whole are all reduced in the same proportion, and otherwise they're given in full.
6. The branches of a family that have an heir get equal parts, however many people are in each.
7. If the rules conflict or leave land without an heir, nothing is divided, and the clerk is told why.
