// Finds the branches among which square metres are evened out.

import ./tree { Tree }

// Which of the deceased's children someone is, or descends from.
type Heads = nobody | just(Size) | several

// Returns each person's branch. That's a child of the deceased with all their descendants, and goes
// by that child's place. Anyone in no such branch, or in several, is alone, and goes by their own.
pub fn branch_of_each(tree: Tree) -> List<Size> {
  claim result.size == tree.members.size
  claim every at, branch in result { branch == branch_of(at, tree) }

  var heads = List<Heads>()
  for at in 0..tree.size() { heads.push(heads_from_parents(at, heads, tree)) }

  prove every at, own in heads { own.branch(at) == branch_of(at, tree) }

  List.filled_by(tree.size(), at => heads[at].branch(at))
}

fn Heads.branch(self, at: Size) -> Size {
  if self is :just(head) { head } else { at }
}

fn heads_from_parents(at: Size, earlier: [Heads], tree: Tree) -> Heads {
  proved require earlier.size == at and at < tree.members.size
  proved require every i, own in earlier { own.are_of(i, tree) }
  claim result.are_of(at, tree)

  parents = tree.members[at].parents
  var heads = if parents.has(tree.deceased) { Heads.just(at) } else { Heads.nobody }
  for done, parent in parents {
    invariant every head: Size {
      if is_head_through(done, head, at, tree) { heads is :several or heads == :just(head) }
    }

    // No head is missed, as above, and none is made up.
    invariant heads.are_among_those_of(at, tree)

    inherited = earlier[parent]
    prove every head: Size {
      if is_head(head, parent, tree) { is_head(head, at, tree) }
    } by {
      heads_are_inherited(head, parent, at, tree)
    }

    heads = heads.joined_with(inherited)
  }

  prove every head: Size {
    if is_head(head, at, tree) { is_head_through(parents.size, head, at, tree) }
  }

  heads
}

fn Heads.joined_with(self, other: Heads) -> Heads {
  if self is :nobody { return other }
  if other is :nobody or other == self { self } else { :several }
}

pub spec fn branch_of(at: Size, tree: Tree) -> Size {
  tree.members[tree.deceased].children.first_where(head => is_only_head(head, at, tree)) else at
}

spec fn is_only_head(head: Size, at: Size, tree: Tree) -> Bool {
  is_head(head, at, tree) and every other: Size { other == head or not is_head(other, at, tree) }
}

spec fn is_head(head: Size, at: Size, tree: Tree) -> Bool {
  tree.members[tree.deceased].children.has(head) and (at == head or tree.descends(at, head))
}

// Whether someone is that child, or descends from them through one of their first `done` parents.
spec fn is_head_through(done: Int, head: Size, at: Size, tree: Tree) -> Bool {
  member = tree.members.get(at) else return false
  (head == at and member.parents.has(tree.deceased))
    or any i, parent in member.parents { i < done and is_head(head, parent, tree) }
}

spec fn Heads.are_of(self, at: Size, tree: Tree) -> Bool {
  @are_among_those_of(at, tree) and every head: Size {
    if is_head(head, at, tree) { self is :several or self == :just(head) }
  }
}

spec fn Heads.are_among_those_of(self, at: Size, tree: Tree) -> Bool {
  match self {
    :nobody => true
    :just(head) => is_head(head, at, tree)
    :several => any one: Size {
      any other: Size {
        one != other and is_head(one, at, tree) and is_head(other, at, tree)
      }
    }
  }
}

proof fn heads_are_inherited(head: Size, parent: Size, at: Size, tree: Tree) {
  require parent < at < tree.members.size, tree.members[at].parents.has(parent)
  claim if is_head(head, parent, tree) { is_head(head, at, tree) }

  forebears_come_first(parent, head, tree)
}

proof fn forebears_come_first(last: Int, forebear: Int, tree: Tree) {
  decreases last + 1
  claim every at in 0..=last {
    if tree.descends(at, forebear) { forebear < at }
  }

  if last >= 0 { forebears_come_first(last - 1, forebear, tree) }
}
