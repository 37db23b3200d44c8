// Why subdividing keeps halves edge to edge, with marks that match.
//
// An edge of a child lies either inside its parent, where a sibling faces it, or along one of the
// parent's edges. How that edge is split depends only on its mark and direction, so the halves on
// its two sides split it alike.
part of halves

// Whether `piece` is one of the edges that subdividing makes of `edge`.
fn is_piece_of(piece: Edge, edge: Edge) -> Bool {
  from = edge.from.inflated()
  to = edge.to.inflated()
  between = from.plus(edge.to.minus(edge.from))
  forward = edge.is_on_left
  backward = not edge.is_on_left
  match edge.mark {
    :blue => piece == Edge { mark: :thick_base, from: to, to: from, is_on_left: backward }
    :thin_base => piece == Edge { mark: :blue, from: to, to: from, is_on_left: backward }
    :gold => piece == Edge { mark: :blue, from: between, to: from, is_on_left: backward }
      or piece == Edge { mark: :thin_base, from: between, to, is_on_left: forward }
    :thick_base => piece
        == Edge { mark: :thick_base, from: between, to: from, is_on_left: backward }
      or piece == Edge { mark: :gold, from: to, to: between, is_on_left: backward }
  }
}

// No child has a loose edge.
pub proof fn children_match_each_other(parent: Half, child: Half, edge: Edge) {
  require parent.subdivided().has(child), child.has_edge(edge)

  claim parent.subdivided().any(sibling => sibling.has_edge(edge.facing()))
      or is_piece_of(edge, parent.gold_leg())
      or is_piece_of(edge, parent.blue_leg())
      or is_piece_of(edge, parent.base()) by {
    cases parent.kind
    cases parent.toward_gold
  }
}

proof fn children_have_every_piece(parent: Half, edge: Edge, piece: Edge) {
  require parent.has_edge(edge), is_piece_of(piece, edge)

  claim parent.subdivided().any(child => child.has_edge(piece))
}

// Where two halves matched along an edge, their children match along all of it.
pub proof fn neighbors_still_match(one: Half, other: Half, edge: Edge, piece: Edge) {
  require one.has_edge(edge), other.has_edge(edge.facing()), is_piece_of(piece, edge)

  claim one.subdivided().any(child => child.has_edge(piece))
  claim other.subdivided().any(child => child.has_edge(piece.facing()))

  children_have_every_piece(one, edge, piece)
  children_have_every_piece(other, edge.facing(), piece.facing())
}
