// The card's edges divide a piece of paper into bands, each of which has had its own light.
import ./card { Card }
import ./easel { Patch, Share, notch_height, notch_width, notches, unshaded, width }
import ./enlarger { Aperture, Exposure, Filter }
import ./paper { Paper }
import ./tool { Center, Tool }

// All the time that a place has had at one lens opening and one filter, in tenths of a second. Time
// in a soft shadow counts in part.
pub data Total { aperture: Aperture, filter: Filter, tenths: Int }

// Its edges are in notches from the easel's top left corner. Its totals are for its middle, away
// from the round tools, so the wand's time counts in full, and the hole's not at all.
pub data Band { left: Int, right: Int, top: Int, bottom: Int, totals: List<Total> }

pub fn of(piece: Paper) -> List<Band> {
  first_row = piece.cut.top() / notch_height
  across = edges(piece.exposures, true, 0, notches)
  down = edges(piece.exposures, false, first_row, first_row + piece.cut.rows() / notch_height)
  var found = List<Band>()
  for row in 1..down.size {
    for column in 1..across.size {
      (left, right, top, bottom) = (across[column - 1], across[column], down[row - 1], down[row])
      middle = Patch { x: (left + right) * notch_width / 2, y: (top + bottom) * notch_height / 2 }
      totals = add_up(piece.exposures, held => held.share_away(middle))
      found.push(Band { left, right, top, bottom, totals })
    }
  }

  found
}

// The notches from `first` to `last` at which the paper ends, or the card's edge has been.
fn edges(exposures: [Exposure], is_sideways: Bool, first: Int, last: Int) -> List<Int> {
  cards = exposures
    .filter_map(exposure => exposure.tool.as_card())
    .filter(held => held.side.is_sideways == is_sideways)
  List.filled_by(last - first + 1, i => first + i).filter(notch => {
    notch == first or notch == last or cards.any(held => edge_of(held) == notch)
  })
}

fn edge_of(held: Card) -> Int {
  if held.side is :left | :top { held.reach } else { notches - held.reach }
}

// Each place on the paper or its edge where a round tool has been centered, once.
pub fn centers(piece: Paper) -> List<Center> {
  used = Set.of(piece.exposures.filter_map(exposure => exposure.tool.circle()?.center))
  used.keys().filter(center => 0 <= center.y() - piece.cut.top() <= piece.cut.rows())
}

// All that a center really had. One on the right or the bottom edge is read just inside it.
pub fn totals_at(piece: Paper, center: Center) -> List<Total> {
  last_row = piece.cut.top() + piece.cut.rows() - 1
  patch = Patch { x: min(center.x(), width - 1), y: min(center.y(), last_row) }
  add_up(piece.exposures, held => held.share_at(patch))
}

fn add_up(exposures: [Exposure], share_past: fn(Tool) -> Share) -> List<Total> {
  var shares = Map<(Aperture, Filter), Int>()
  for exposure in exposures {
    share = share_past(exposure.tool)
    if share > 0 {
      shares.get_or_insert((exposure.aperture, exposure.filter), 0) += exposure.seconds * share
    }
  }

  shares.map((setting, total) => {
    tenths = (10 * total + unshaded / 2) / unshaded
    Total { aperture: setting.0, filter: setting.1, tenths }
  })
}
