import ./samples { Across, Sample, Star, Up, with_stars, with_start }

fn winner_among(pairs: [(Int, Int)]) -> Int {
  winner_of(pairs.map(((slivers, cuts)) => Score { slivers, cuts }))
}

test "fewer slivers win, even with more cuts" {
  expect winner_among([(5, 10), (4, 99), (6, 1)]) == 1
}

test "a tie in slivers goes to fewer cuts" { expect winner_among([(4, 30), (5, 1), (4, 29)]) == 2 }

test "a full tie goes to the earlier position" {
  expect winner_among([(5, 9), (4, 9), (4, 9)]) == 1
}

test "more tries begin with the same positions, and another seed has others" (seed: i32) {
  expect positions(seed, 9)[..4] == positions(seed, 4)[..]
  expect positions(seed, 9).all(position => not positions(Int(seed) + 1, 9).has(position))
}

test "no position lays a better floor than the winner" (sample: Sample, seed: Int) {
  job = sample.job(250.0)
  candidates = positions(seed, 6)
  best = Counts(choose(job, candidates).floor)
  for position in candidates {
    other = Counts(lay(job, position))
    expect best.slivers <= other.slivers
    if best.slivers == other.slivers { expect best.cut() <= other.cut() }
  }
}

test "no position is better with the obstacles in place" (stars: [Star; 4], seed: Int) {
  job = with_stars(Sample.rectangle.job(250.0), stars)
  candidates = positions(seed, 6)
  best = Counts(choose(job, candidates).floor)
  for position in candidates {
    other = Counts(lay(job, position))
    expect (best.slivers, best.cut()) <= (other.slivers, other.cut())
  }
}

test "positions are compared once they've slid to the start" (right: Across, up: Up, seed: Int) {
  job = with_start(Sample.island.job(250.0), right, up)
  candidates = positions(seed, 6)
  best = Counts(choose(job, candidates).floor)
  for position in candidates {
    other = Counts(lay(job, lay(job, position).site.outline[0]))
    expect (best.slivers, best.cut()) <= (other.slivers, other.cut())
  }
}

test "searching is worth it" {
  choice = choose(Sample.rectangle.job(150.0), positions(1, 100))
  average = choice.scores.sum(tried => tried.slivers) / 100
  expect choice.scores[choice.winner].slivers * 3 < average * 2
}
