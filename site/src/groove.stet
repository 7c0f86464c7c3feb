// The groove that a closing wall cuts in a cell's outline. It's only for show, since the patches
// stay linked until the cell divides.
import shading { smoothstep }
import ./cell { Cell, Wall, pinching_time }
import ./necks
import ./outline { Outline }
import ./shape { Shape }

// At a `depth` of 1.0, each spot in the outline's bounds loses as much cover as `dents` says.
pub data Groove { dents: List<F32> = [], depth: F32 = 0, is_closing: Bool = false }

// This leaves the wall's last gap open until the daughters part.
const deepest: F32 = 0.88

// A cell's skin is drawn just outside its edge, so a part still shows with this much less cover.
const skin: F32 = 0.03

pub fn Groove.dent_at(self, number: Int) -> F32 { (@dents.get(number) else 0) * @depth }

// Deepens the groove as the cell's wall closes, and heals it when there's none.
pub fn Groove.follow(edit self, cell: Cell, whole: Outline) {
  if cell.wall is some(wall) {
    if not @is_closing {
      self = Groove { dents: dents_of(wall, cell, whole), is_closing: true }
    }

    @depth = deepest * smoothstep(-0.3, 1, F32(wall.age) / F32(pinching_time))
  } else {
    (@depth, @is_closing) = (@depth * 0.96, false)
  }
}

// The dents are deepest where the two daughters' blurs overlap the most. They spare a daughter's
// thin neck, which runs beside the wall.
fn dents_of(wall: Wall, cell: Cell, whole: Outline) -> List<F32> {
  daughters = [true, false].map(side => cell.spots_on(wall.sides, side))
  first = Outline.of(daughters[0], whole.bounds).cover
  second = Outline.of(daughters[1], whole.bounds).cover
  spared = Outline.of(daughters.flat_map(spots => necks.widen(spots).necks), whole.bounds).cover
  dents = List.filled_by(first.size, k => {
    dent = 2.3 * first[k] * second[k] / (first[k] + second[k] + 0.01)
    min(dent, max(whole.cover[k] - spared[k], 0))
  })

  short_of_parting(dents, deepest, whole)
}

// Where a cell is already narrow, full dents would cut right through it. These are made shallower
// until they don't.
fn short_of_parting(take dents: List<F32>, depth: F32, whole: Outline) -> List<F32> {
  var groove = Groove { dents, depth }
  uncut = Groove {}.parts_of(whole)
  while groove.parts_of(whole) > uncut {
    for edit dent in groove.dents { dent *= 0.9 }
  }

  groove.dents
}

// How many separate bodies an outline shows with this groove.
fn Groove.parts_of(self, whole: Outline) -> Int {
  cover = List.filled_by(whole.cover.size, k => whole.cover[k] - @dent_at(k) + skin)
  shown = Shape(Outline { bounds: whole.bounds, cover }.spots())
  shape.pieces(shown.spots.size, shown.links).count
}

// The groove that makes a new daughter look just as her half of her mother did.
pub fn Groove.inherited(self, mother: Outline, daughter: Outline) -> Groove {
  dents = List.filled_by(daughter.cover.size, k => {
    number = mother.bounds.number_of(daughter.bounds.spot(k)) else return F32(0)
    max(daughter.cover[k] - mother.cover[number] + (@dents.get(number) else 0), 0)
  })

  Groove { dents: short_of_parting(dents, 1, daughter), depth: 1 }
}
