// Why no triangle has a loose border, except at the wheel's rim.
//
// A border of a child lies either inside its parent, where a sibling faces it, or along one of the
// parent's borders. How that border is split depends only on its mark and direction, so the
// triangles on its two sides split it alike.
part of penrose

proof fn children_match_each_other(parent: Triangle, child: Triangle, border: Border) {
  require parent.children().has(child), child.has(border)

  claim parent.children().any(sibling => sibling.has(border.facing()))
    or parent.gold_leg().pieces().has(border)
    or parent.blue_leg().pieces().has(border)
    or parent.base().pieces().has(border)
}

// Where two triangles matched along a border, their children match along all of it.
proof fn neighbors_still_match(other: Triangle, border: Border, piece: Border) {
  require other.has(border.facing()), border.pieces().has(piece)

  claim other.children().any(child => child.has(piece.facing()))
}

proof fn spokes_match(triangle: Triangle, border: Border) {
  require level(0).has(triangle), triangle.has(border)

  claim border.is_matched_in(0)

  if range_list(0, 10).first_where(n => spoke(n) == triangle) is some(n) {
    prove level(0).has(spoke((n + 1) % 10)) and level(0).has(spoke((n + 9) % 10))
    prove border == triangle.base()
        or spoke((n + 1) % 10).has(border.facing())
        or spoke((n + 9) % 10).has(border.facing()) by {
      cases n
    }
  }
}

proof fn pieces_stay_matched(times: Int, border: Border, piece: Border) {
  require times >= 0, border.is_matched_in(times), border.pieces().has(piece)

  claim piece.is_matched_in(times + 1)

  if level(times).first_where(other => other.has(border.facing())) is some(other) {
    neighbors_still_match(other, border, piece)
    has_every_child(times, other)
  }
}
