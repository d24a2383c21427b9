import ./sketch { tree_of }

const clan = "ed <pa <ma +flo; pa <gran !dead; ma; gran; aunt <gran; sis <pa <ma; half <pa; "
  + "niece <sis #minor; flo; step <flo; bo <ed <flo !dead; cy <bo #minor #abroad; di <ed"

fn table_with(group: Group) -> Table {
  Table { facts: ["minor", "abroad"], groups: Map.of_pairs([("g", group)]) }
}

fn found(group: Group) -> Text {
  tree = tree_of(clan)
  tree.ids(Groups.new(table_with(group), tree).members("g")).sorted().join(" ")
}

test "each step leads to the relatives that it names" {
  expect found(Group { path: [:spouse] }) == "flo"
  expect found(Group { path: [:child] }) == "bo di"
  expect found(Group { path: [:parent] }) == "ma pa"
  expect found(Group { path: [:sibling] }) == "half sis"
  expect found(Group { path: [:descendant] }) == "bo cy di"
  expect found(Group { path: [:ancestor] }) == "gran ma pa"
  expect found(Group { path: [:anyone] }) == "aunt bo cy di flo gran half ma niece pa sis step"
}

test "steps follow one another" {
  expect found(Group { path: [:parent, :sibling] }) == "aunt"
  expect found(Group { path: [:sibling, :child] }) == "niece"
  expect found(Group { path: [:spouse, :child] }) == "bo step"
}

test "a path that has reached nobody leads to nobody" {
  expect found(Group { path: [:spouse, :parent, each(Step.all)] }) == ""
}

test "a path doesn't come back through the deceased" {
  expect found(Group { path: [:parent, :descendant] }) == "half niece sis"
  expect found(Group { path: [:parent, :child, :child] }) == "niece"
  expect found(Group { path: [:child, :ancestor] }) == "flo"
}

test "facts narrow a group" {
  expect found(Group { path: [:anyone], having: ["minor"] }) == "cy niece"
  expect found(Group { path: [:anyone], having: ["minor", "abroad"] }) == "cy"
  expect found(Group { path: [:descendant], lacking: ["abroad"] }) == "bo di"
}

test "a condition counts the excluded only if it says so, and never the dead" {
  tree = tree_of("ed; bo <ed; cy <ed; di <ed !dead")
  groups = Groups.new(table_with(Group { path: [:child] }), tree)
  is_eligible = [false, true, false, false]
  expect groups.count(Condition { group: "g" }, tree, is_eligible) == 1
  expect groups.count(Condition { group: "g", counts_excluded: true }, tree, is_eligible) == 2
}
