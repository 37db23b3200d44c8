// Tries seeded positions for the pattern, and keeps the best.
import parallel
import random
import vectors { vec2 }
import ./counts { Counts }
import ./floor { Floor, lay }
import ./job { Job, Position }

pub type Tries = Int where 1 <= it <= 1_000_000, "has to be from 1 to 1,000,000"

// Positions are spread over a square this many tile sides wide. It's wide enough for the walls to
// meet different stretches of the pattern, and not just the same tiles moved a little.
const spread = 200.0

// A seed's positions always come in the same order, so more tries never give a worse floor.
pub fn positions(seed: Int, tries: Tries) -> List<Position> {
  claim result.size == tries

  // They're all in memory at once, and so are their scores.
  claim result.size <= 1_000_000

  List.filled_by(tries, index => {
    var rng = random.stream(seed, index)
    x = rng.float() - 0.5
    y = rng.float() - 0.5
    vec2(x, y).scale(spread)
  })
}

pub data Score { slivers: Int, cuts: Int }

fn score(job: Job, position: Position) -> Score {
  counts = Counts(lay(job, position))
  Score { slivers: counts.slivers, cuts: counts.cut() }
}

fn Score.beats(self, other: Score) -> Bool { (@slivers, @cuts) < (other.slivers, other.cuts) }

// Returns the index of the best score, or of the earliest if several are equal.
fn winner_of(scores: [Score]) -> Int {
  require not scores.is_empty()

  claim 0 <= result < scores.size
  claim every other in scores { not other.beats(scores[result]) }
  claim every earlier in scores[..result] { scores[result].beats(earlier) }

  var best = 0
  for index, candidate in scores {
    if candidate.beats(scores[best]) { best = index }
  }

  best
}

// The winning floor, and every position's score in the order that they were tried.
pub data Choice { floor: Floor, winner: Int, scores: List<Score> }

// Whether a floor has fewer slivers than another, or as few slivers and fewer cut tiles.
spec fn is_better(one: Floor, other: Floor) -> Bool {
  one.sliver_count() < other.sliver_count()
    or (one.sliver_count() == other.sliver_count() and one.cut_count() < other.cut_count())
}

pub fn choose(job: Job, candidates: [Position]) -> Choice {
  require not candidates.is_empty()

  claim 0 <= result.winner < candidates.size
  claim identical(result.floor, lay(job, candidates[result.winner]))

  // No position lays a better floor, and each that was tried earlier lays a worse one.
  claim every position in candidates { not is_better(lay(job, position), result.floor) }
  claim every position in candidates[..result.winner] {
    is_better(result.floor, lay(job, position))
  }

  claim result.scores.size == candidates.size
  claim every i, position in candidates {
    laid = lay(job, position)
    result.scores[i].slivers == laid.sliver_count() and result.scores[i].cuts == laid.cut_count()
  }

  // Only the scores are kept, since all of the floors at once could fill the memory.
  scores = parallel.map(candidates, position => score(job, position))
  winner = winner_of(scores)
  Choice { floor: lay(job, candidates[winner]), winner, scores }
}
