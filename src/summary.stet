// The outcome in words: the report, and the lines that the plan shares with it.
import ./job { Job }
import ./outcome { Outcome }

pub fn sliver_rule(job: Job) -> Text { "pieces under {job.sliver_percent}% of a tile" }

pub fn search_line(outcome: Outcome) -> Text {
  Outcome { choice, seed, .. } = outcome
  slivers = choice.scores.map(score => score.slivers).sorted()
  if slivers.size == 1 { return "One position was tried, from seed {seed}." }

  "Position {choice.winner + 1} is the best of {slivers.size} from seed {seed}. "
    + "They left {slivers[0]} to {slivers[slivers.size - 1]} slivers."
}

pub fn report(outcome: Outcome) -> Text {
  Outcome { job, counts, .. } = outcome
  var lines: List<Text> = [
    row("", ["whole", "cut", "total"]),
    count_row("Thick", counts.thick.whole, counts.thick.cut),
    count_row("Thin", counts.thin.whole, counts.thin.cut),
    count_row("All", counts.whole(), counts.cut()),
    "Slivers: {counts.slivers} ({sliver_rule(job)})",
  ]

  if not job.room.obstacles.is_empty() { lines.push("Obstacles: {job.room.obstacles.size}") }
  lines.push(search_line(outcome))
  lines.push(outcome.directions())

  lines.join("\n")
}

fn count_row(label: Str, whole: Int, cut: Int) -> Text {
  row(label, ["{whole}", "{cut}", "{whole + cut}"])
}

fn row(label: Str, cells: [Text]) -> Text {
  label.pad_end(5) + cells.map(cell => " " + cell.pad_start(7)).join("")
}
