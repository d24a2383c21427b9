import ./src/samples { anton_json, hill, hill_json, later_json, valley, valley_json }
import ./src/sketch { family_of }

fn summary(table: Table, sketch: Str) -> Text {
  division = divide(table, family_of(sketch))
  division.shares
    .map(share => {
      if share.standing is :inherits {
        "{share.id}={share.fraction}"
      } else {
        "{share.id}:{share.standing.name}"
      }
    })
    .join(" ")
}

test "exclusions, a fixed share and the branches work together" {
  sketch = "ed <pa +flo; pa !dead; sis <pa; flo; al <ed; kid <al; bo <ed !dead; cy <bo; di <bo; "
    + "gus <ed #disinherited; hal <gus"
  expect summary(valley(), sketch)
    == "al=7/16 bo:did_not_survive cy=7/32 di=7/32 flo=1/8 gus:excluded hal:excluded kid:no_share "
      + "pa:did_not_survive sis:excluded"
}

test "fixed shares of 7/6 are reduced to sevenths" {
  expect summary(valley(), "ed <pa <ma +flo; pa; ma; flo; sis <pa")
    == "flo=3/7 ma=1/7 pa=1/7 sis=2/7"
}

test "a fixed share and a part of the remainder add up" {
  expect summary(valley(), "ed <ma +flo; ma; flo") == "flo=1/2 ma=1/2"
}

test "one family fares differently under each table" {
  sketch = "ed +flo; flo; al <ed; gus <ed #disinherited; hal <gus"
  expect summary(valley(), sketch) == "al=7/8 flo=1/8 gus:excluded hal:excluded"
  expect summary(hill(), sketch) == "al=1/3 flo=1/3 gus:excluded hal=1/3"
}

test "a lone widow is the heir under one table, and leaves land without one under the other" {
  expect summary(hill(), "ed +flo; flo") == "flo=1"
  expect summary(valley(), "ed +flo; flo") fails Referral { kind: :no_heir, .. }
}

test "the shares are also given as parts of the least whole" {
  division = divide(valley(), family_of("ed <ma +flo; ma; flo; al <ed; bo <ed"))
  expect "{division.shares.map(share => share.parts)} of {division.whole}" == "[17, 17, 6, 8] of 48"
}

test "a case and its answer travel as JSON" {
  people =
    `{"id":"1","name":"Ed","survived":false},{"id":"2","name":"Al","survived":true,"parents":["1"]}`
  expect divide_json(valley_json, `{"deceased":"1","people":[` + people + "]}")
    == `{"division":{"whole":"1","shares":[{"id":"2","name":"Al","standing":"inherits","fraction":"1",`
      + `"parts":"1","reasons":[{"kind":"remainder","text":"Al receives the whole plot, which is all of `
      + `the remainder, under rule R1: The remainder goes to the children's branches equally.",`
      + `"rule":"R1","gives":"1"}]}]}}`
}

// This also gives real input for `stet test --thorough` to damage.
test "the sample family is read and divided under each table" {
  (source, whole) = each((valley_json, 32), (hill_json, 9))
  expect divide_json(source, anton_json).starts_with(`{"division":{"whole":"` + "{whole}\",")
}

test "so is the sample with later deaths" {
  expect divide_json(valley_json, later_json).starts_with(`{"division":{"whole":"384",`)
}

fn with_grandchildren_named(goran: Str, hana: Str) -> Text {
  divide_json(valley_json, anton_json.replace("Goran", goran).replace("Hana", hana))
}

test "explanations tell namesakes apart, whatever the spacing or the kind of i" {
  (one, other) =
    each(("Işık", "IŞIK"), ("Mary Ann", "MaryAnn"), ("İpek", "ipek"), ("山田 太郎", "山田太郎"))

  expect with_grandchildren_named(one, other).contains("passes down to {one} (p7) and {other} (p8)")
}

test "an accent makes a different name" {
  expect with_grandchildren_named("Rene", "René").contains("passes down to Rene and René under")
}

test "what can't be read comes back as a referral" {
  expect divide_json("", "\{}").starts_with(`{"referral":{"kind":"invalid_table"`)

  // Whether someone survived is never guessed, and an unknown field is never skipped.
  entry = each(`{"id":"1","name":"Ed"}`, `{"id":"1","name":"Ed","survived":false,"parent":"2"}`)
  expect divide_json(valley_json, `{"deceased":"1","people":[` + entry + "]}")
    .starts_with(`{"referral":{"kind":"invalid_family"`)
}
