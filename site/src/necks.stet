// A wall can leave a daughter whose parts are joined by a neck that's too thin to outlast an
// outline's blur. Such a neck is shown wider than it is, so that every cell shows as one body.
import ./figure
import ./outline { Bounds, Outline }
import ./shape { Spot }

// A part starts to show at a little more cover than `faint`, and a neck is plain to see at `firm`.
const faint: F32 = 0.4
const firm: F32 = 0.6

// A dab of this size is enough to make its own middle firm, so no spot is ever widened twice.
const dab_radius: F32 = 2.9

// How a shape is shown. `outline` is round its spots and `necks` together, and most have no necks.
pub data Widened { outline: Outline, necks: List<Spot> }

// The spots have to be in one piece.
pub fn widen(spots: [Spot]) -> Widened {
  var shown = spots.list()
  loop {
    smooth = Outline.of(shown, Bounds.around(shown))
    deepest = spots.max_by(spot => smooth.at(spot)) else panic("a cell has spots")
    stray = stray_among(spots, deepest, smooth)
      else return Widened { outline: smooth, necks: shown[spots.size..].list() }
    for spot in way_between(deepest, stray, spots, smooth) {
      if smooth.at(spot) < firm { shown.append(figure.disc(figure.point_of(spot), dab_radius)) }
    }
  }
}

// A spot of a part that seems to lie apart from the deepest. It shows, but on any way to it the
// cover sinks to less than firm, and then rises again.
fn stray_among(spots: [Spot], deepest: Spot, smooth: Outline) -> Spot? {
  (bounds, cover) = (smooth.bounds, smooth.cover)
  start = bounds.number_of(deepest) else panic("it's in its bounds")
  var is_joined = List.filled(cover.size, false), waiting: List<Int> = [start]
  is_joined[start] = true
  while waiting.pop() is some(number) {
    for next in [number - 1, number + 1, number - bounds.width, number + bounds.width] {
      if is_joined[next] or cover[next] <= faint or min(cover[next], firm) > cover[number] {
        continue
      }

      is_joined[next] = true
      waiting.push(next)
    }
  }

  spots
    .filter(spot => bounds.number_of(spot) is some(at) and cover[at] > faint and not is_joined[at])
    .max_by(spot => smooth.at(spot))
}

// A way through these spots, on which as few as can be are less than firm.
fn way_between(from: Spot, to: Spot, spots: [Spot], smooth: Outline) -> List<Spot> {
  var unseen = Set.of(spots), came_from = Map<Spot, Spot>(), waiting = Deque<Spot>()
  _ = unseen.swap_remove(from)
  waiting.push_back(from)
  while waiting.pop_front() is some(spot) {
    for next in spot.neighbors() {
      if not unseen.swap_remove(next) { continue }
      came_from[next] = spot
      if smooth.at(next) < firm { waiting.push_back(next) } else { waiting.push_front(next) }
    }
  }

  var way: List<Spot> = [to], at = to
  while at != from {
    at = came_from.get(at) else panic("a cell is in one piece")
    way.push(at)
  }

  way
}
