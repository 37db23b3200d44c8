// The counts and the search's outcome, in words.
import ./counts { Counts }
import ./job { Job }
import ./search { Choice }
import ./start

pub fn sliver_rule(job: Job) -> Text { "pieces under {job.sliver_percent}% of a tile" }

pub fn search_outcome(choice: Choice, seed: Int) -> Text {
  slivers = choice.scores.map(score => score.slivers).sorted()
  if slivers.size == 1 { return "One position was tried, from seed {seed}." }

  "Position {choice.winner + 1} is the best of {slivers.size} from seed {seed}. "
    + "They left {slivers[0]} to {slivers[slivers.size - 1]} slivers."
}

pub fn report(job: Job, choice: Choice, seed: Int) -> Text {
  counts = Counts(choice.floor)
  var lines: List<Text> = [
    row("", ["whole", "cut", "total"]),
    count_row("Thick", counts.thick.whole, counts.thick.cut),
    count_row("Thin", counts.thin.whole, counts.thin.cut),
    count_row("All", counts.whole(), counts.cut()),
    "Slivers: {counts.slivers} ({sliver_rule(job)})",
  ]

  if not job.room.obstacles.is_empty() { lines.push("Obstacles: {job.room.obstacles.size}") }
  lines.push(search_outcome(choice, seed))
  lines.push(start.find(job, choice.floor)?.directions(job) else start.no_directions)

  lines.join("\n")
}

fn count_row(label: Str, whole: Int, cut: Int) -> Text {
  row(label, ["{whole}", "{cut}", "{whole + cut}"])
}

fn row(label: Str, cells: [Text]) -> Text {
  label.pad_end(5) + cells.map(cell => " " + cell.pad_start(7)).join("")
}
