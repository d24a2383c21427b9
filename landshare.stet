// Divides an inherited plot among a family, in exact fractions, under a table of rules.
