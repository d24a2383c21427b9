import ./sketch { tree_of }

test "parents come before their children, and links go both ways" {
  tree = tree_of("ed; cy <bo; bo <ed <flo <ed; flo +ed")
  expect tree.ids([0, 1, 2, 3]) == ["ed", "flo", "bo", "cy"]
  expect tree.members[0].children == [2] and tree.members[0].spouses == [1]
  expect tree.members[2].parents == [0, 1]
}

test "a marriage that's entered on both sides counts once" {
  expect tree_of("ed +flo; flo +ed").members[0].spouses == [1]
}
