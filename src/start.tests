import vectors { vec2 }
import ./room { Room }
import ./samples { Sample }

test "measuring from the first corner finds a tile's edge along the x axis" (x: i16, y: i16) {
  job = each(Sample.rectangle, Sample.ell, Sample.triangle).job(150.0)
  position = vec2(F64(x) / 7.0, F64(y) / 7.0)
  floor = job.lay(position)
  start = find(job, floor) else panic("these rooms are large enough")
  left = position + start.offset.scale(1.0 / 150.0)
  expect polygon.contains(floor.outline, start.spot)
  expect floor.tiles.any(laid => {
    [left, left + vec2(1.0, 0.0)].all(
      end => laid.tile.shape().any(corner => (corner - end).length() < 1e-9)
    )
  })
}

test "the directions say which way to measure" {
  job = Job { room: Room.read("70 80\n0 0\n90 0"), side: 10.0, sliver_percent: 20 }
  start = Start { spot: vec2(0.0, 0.0), offset: vec2(-12.4, -30.6) }
  expect start.directions(job)
    == "Start at A, 12 mm left and 31 mm down from O, the corner at (70, 80)."
}

test "a room inside one tile has no starting point" {
  job = Sample.speck.job(500.0)
  expect find(job, job.lay(vec2(3.3, 7.1))) is none
}

test "a floor that's only a narrow rim around an obstacle has no starting point" {
  room = Room.read("0 0\n900 0\n900 900\n0 900\nobstacle\n1 1\n899 1\n899 899\n1 899")
  job = Job { room, side: 200.0, sliver_percent: 20 }
  expect find(job, job.lay(vec2(3.3, 7.1))) is none
}
