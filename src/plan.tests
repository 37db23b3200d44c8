import ./picture
import ./samples { Sample }
import ./search

fn plan_of(sample: Sample) -> (Counts, Text) {
  job = sample.job(200.0)
  choice = search.choose(job, search.positions(5, 4))
  (Counts(choice.floor), svg(Outcome(job, choice, seed: 5)))
}

fn texts_in(page: Str, group: Str) -> List<Text> {
  picture.named(picture.elements(page), "text", group).map(text => text.words)
}

test "the key gives the floor's counts" {
  (counts, page) = plan_of(each(Sample.rectangle, Sample.partitioned))
  (thick, thin) = (counts.thick, counts.thin)
  expected: List<Text> = [
    "Thick (72° and 108°)",
    "{thick.whole} whole",
    "{thick.cut} cut",
    "{thick.whole + thick.cut} thick",
    "Thin (36° and 144°)",
    "{thin.whole} whole",
    "{thin.cut} cut",
    "{thin.whole + thin.cut} thin",
    "Slivers",
    "{counts.slivers} (pieces under 20% of a tile)",
    "{thick.whole + thick.cut + thin.whole + thin.cut} tiles in all",
  ]

  expect texts_in(page, "key") == expected
}

fn lengths_in(sample: Sample) -> Text {
  texts_in(plan_of(sample).1, "wall-lengths")
    .filter_map(words => words.strip_suffix(" mm"))
    .join(" ")
}

test "each wall shows its length, if there's space" {
  expect lengths_in(:triangle) == "2000 2267 1530"
  expect lengths_in(:partitioned) == "990 990 1500 2000 1500"
}

test "an obstacle shows the lengths that fit inside it" {
  expect lengths_in(:island) == "2000 1500 2000 1500 500 800 500 800"

  // Each arm of the L has space for one length, and the pipe and the screen for none.
  expect lengths_in(:cluttered) == "2000 1500 2000 1500 440 400 300 447"
}

test "the plan says where to start, and marks both points" {
  texts = texts_in(plan_of(:rectangle).1, "start")
  expect texts[0].starts_with("Start at A, ") and texts[2] == "A" and texts[3] == "O"
  expect texts[1] == "The dashed line is parallel to the x axis."
}
