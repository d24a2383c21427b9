import ./samples { valley }
import ./sketch { events_of, tree_of }

const clan = "ed +flo; flo; al <ed <flo; kid <al; bo <ed <flo !dead; cy <bo; inlaw +cy"

fn title_of(sketch: Str) -> Title {
  table = valley()
  since = events_of(sketch)
  tree = tree_of(clan)
  phrases = Phrases.for_estate_of(tree.members[tree.deceased])
  first = Case.new(table, tree_after(0, since, tree.deceased, tree), Fraction.one(), phrases)
  title_today(table, first, since)
}

fn chain(sketch: Str) -> List<Text> {
  title_of(sketch).estates.map(estate => {
    heirs = estate.heirs.map(heir => "{heir.id}={heir.fraction}")
    "{estate.id} held {estate.held}: {heirs.join(" ")}"
  })
}

fn reasons_of(id: Str, sketch: Str) -> List<Reason> {
  title_of(sketch).reasons[tree_of(clan).place_of(id) else panic("it's in the sketch")]
}

fn kinds(id: Str, sketch: Str) -> Text {
  reasons_of(id, sketch).map(reason => "{reason.estate else "-"}:{reason.kind.name}").join(" ")
}

test "an estate is all that the person held by then, from every earlier one" {
  expect chain("died al; died flo") == [
    "ed held 1: al=7/16 cy=7/16 flo=1/8",
    "al held 7/16: flo=7/96 kid=35/96",
    "flo held 19/96: cy=19/192 kid=19/192",
  ]
}

test "someone who died since is told what they held, and who took it" {
  expect reasons_of("flo", "died flo").last() == Reason {
    kind: :died_since,
    text: "flo has since died, and flo's estate, 1/8 of the plot, passed to al and cy.",
    estate: "flo",
  }
}

test "someone who dies holding nothing has no estate, so needs no heir" {
  expect chain("died inlaw").size == 1
  expect reasons_of("inlaw", "died inlaw").last() == Reason {
    kind: :died_since,
    text: "inlaw has since died, holding nothing, so there was no estate to divide.",
  }
}

test "reasons follow the deaths, without repeating that there's no rule or that someone is dead" {
  expect kinds("inlaw", "died al; died flo") == "ed:no_rule"
  expect kinds("bo", "died flo") == "ed:did_not_survive ed:passed_down flo:passed_down"
  expect kinds("al", "died al; died flo") == "ed:remainder al:died_since flo:passed_down"
  expect kinds("kid", "died flo; born kid; died al")
    == "ed:not_yet_born flo:not_yet_born al:remainder"
}
