// How many tiles and slivers a floor has.
import ./floor { Floor }
import ./halves { Kind }

pub data TileCount { whole: Int, cut: Int }
pub data Counts { thick: TileCount, thin: TileCount, slivers: Int }

pub fn Counts.whole(self) -> Int { @thick.whole + @thin.whole }
pub fn Counts.cut(self) -> Int { @thick.cut + @thin.cut }

pub fn Counts.new(floor: Floor) -> Counts {
  // Each tile is counted once, so the setter orders neither too few nor too many.
  claim result.thick.whole + result.thick.cut + result.thin.whole + result.thin.cut
    == floor.tiles.size
  claim result.thick.whole + result.thick.cut
    == floor.tiles.count(laid => laid.tile.kind() == :thick)
  claim result.thick.whole + result.thin.whole == floor.tiles.count(laid => laid.fit is :whole)
  claim result.thin.cut
    == floor.tiles.count(laid => laid.tile.kind() == :thin and laid.fit is not :whole)
  claim result.cut() == floor.cut_count() and result.whole() == floor.tiles.size - floor.cut_count()
  claim result.slivers == floor.sliver_count()

  Counts { thick: count(floor, :thick), thin: count(floor, :thin), slivers: count_slivers(floor) }
}

fn count(floor: Floor, kind: Kind) -> TileCount {
  TileCount {
    whole: floor.tiles.count(laid => laid.tile.kind() == kind and laid.fit is :whole),
    cut: floor.tiles.count(laid => laid.tile.kind() == kind and laid.fit is :cut(_)),
  }
}

// Every position's slivers are counted, so this doesn't copy them out as `Floor.slivers` does.
fn count_slivers(floor: Floor) -> Int {
  claim result == floor.sliver_count()

  var slivers = 0
  for laid in floor.tiles {
    if laid.fit is :cut(pieces) { slivers += pieces.count(piece => piece.is_sliver) }
  }

  slivers
}
