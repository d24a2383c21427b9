// Finds the branches among which square metres are evened out.

import ./family { Tree }

// Which of the deceased's children someone is, or descends from.
type Heads = nobody | just(Size) | several

// Returns each person's branch. That's a child of the deceased with all their descendants, and goes
// by that child's place. Anyone in no such branch, or in several, is alone, and goes by their own.
pub fn branches_of(tree: Tree) -> List<Size> {
  claim result.size == tree.members.size
  claim every at, branch in result { branch == branch_of(at, tree) }

  var heads = List<Heads>()
  for at in 0..tree.size() { heads.push(heads_from_parents(at, heads, tree)) }

  List.filled_by(tree.size(), at => if heads[at] is :just(head) { head } else { at })
}

fn heads_from_parents(at: Size, earlier: [Heads], tree: Tree) -> Heads {
  parents = tree.members[at].parents
  var heads = if parents.has(tree.deceased) { Heads.just(at) } else { Heads.nobody }
  for parent in parents { heads = heads.joined_with(earlier[parent]) }

  heads
}

fn Heads.joined_with(self, other: Heads) -> Heads {
  if self is :nobody { return other }
  if other is :nobody or other == self { self } else { :several }
}

pub spec fn branch_of(at: Size, tree: Tree) -> Size {
  tree.members[tree.deceased].children.first_where(head => is_only_head(head, at, tree)) else at
}

spec fn is_only_head(head: Size, at: Size, tree: Tree) -> Bool {
  is_head(head, at, tree) and every other: Size { other == head or not is_head(other, at, tree) }
}

spec fn is_head(head: Size, at: Size, tree: Tree) -> Bool {
  tree.members[tree.deceased].children.has(head) and (at == head or tree.descends(at, head))
}
