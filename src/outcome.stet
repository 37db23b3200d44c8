// All that a run has worked out. The plan and the report both show one of these, so they agree.
import ./counts { Counts }
import ./job { Job }
import ./search { Choice }
import ./start { Start }

pub type Outcome {
  pub readonly job: Job,
  pub readonly seed: Int,
  pub readonly choice: Choice,
  pub readonly counts: Counts,
  pub readonly start: Start?,  // a small floor may have no place for A
}

pub fn Outcome.new(take job: Job, take choice: Choice, seed: Int) -> Outcome {
  counts = Counts(choice.floor)
  found = start.find(job, choice.floor)
  Outcome { job, seed, choice, counts, start: found }
}

// Says where to start, or else how to choose a point.
pub fn Outcome.directions(self) -> Text {
  @start?.directions(@job) else "This plan has no starting point. Choose one with --start X,Y."
}
