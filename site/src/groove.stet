// The groove that a closing wall cuts in a cell's outline. It's only for show, since the patches
// stay linked until the cell divides.
import shading { smoothstep }
import ./cell { Cell, Wall, pinching_time }
import ./outline { Outline }

// At a `depth` of 1.0, each spot in the outline's bounds loses as much cover as `dents` says.
pub data Groove { dents: List<F32> = [], depth: F32 = 0, is_closing: Bool = false }

// This leaves a neck open until the daughters part.
const deepest: F32 = 0.88

pub fn Groove.dent_at(self, number: Int) -> F32 { (@dents.get(number) else 0) * @depth }

// Deepens the groove as the cell's wall closes, and heals it when there's none.
pub fn Groove.follow(edit self, cell: Cell, whole: Outline) {
  if cell.wall is some(wall) {
    if not @is_closing {
      self = Groove { dents: dents_of(wall, cell, whole), is_closing: true }
    }

    @depth = deepest * smoothstep(-0.3, 1, F32(wall.age) / F32(pinching_time))
  } else {
    (@depth, @is_closing) = (@depth * 0.96, false)
  }
}

// The dents are deepest where the two daughters' blurs overlap the most.
fn dents_of(wall: Wall, cell: Cell, whole: Outline) -> List<F32> {
  first = Outline.of(cell.spots_on(wall.sides, true), whole.bounds).cover
  List.filled_by(
    first.size,
    k => 2.3 * first[k] * (whole.cover[k] - first[k]) / (whole.cover[k] + 0.01),
  )
}

// The groove that makes a new daughter look just as her half of her mother did.
pub fn Groove.inherited(self, mother: Outline, daughter: Outline) -> Groove {
  dents = List.filled_by(daughter.cover.size, k => {
    number = mother.bounds.number_of(daughter.bounds.spot(k)) else return F32(0)
    max(daughter.cover[k] - mother.cover[number] + (@dents.get(number) else 0), 0)
  })

  Groove { dents, depth: 1 }
}
