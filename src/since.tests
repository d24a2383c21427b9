import ./sketch { events_of, tree_of }

test "the list's order says who was alive at each death, and facts don't carry over" {
  since = events_of("died al cy#renounced; born kid; died cy")
  tree = tree_of("ed; al <ed #renounced; kid <al; bo <ed !dead; cy <bo")
  (done, id, expected) = each(
    (0, "ed", "al:alive#renounced bo:dead cy:alive ed:dead kid:unborn"),
    (1, "al", "al:dead bo:dead cy:alive#renounced ed:dead kid:unborn"),
    (3, "cy", "al:dead bo:dead cy:dead ed:dead kid:alive"),
  )

  then = tree_after(done, since, tree.place_of(id) else panic("it's in the sketch"), tree)
  expect then.ids([then.deceased]) == [id]
  states = then.members.map(member => {
    "{member.label}:{member.life.name}{member.facts.map(fact => "#{fact}").join("")}"
  })

  expect states.sorted().join(" ") == expected
}
