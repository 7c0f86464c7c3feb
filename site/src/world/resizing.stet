// Fitting the dish to the window.
part of world

// The dish is at least this large, lying down or standing up, and stretches to fit the window.
const long_side: F32 = 150
const short_side: F32 = 110

// `aspect` is the picture's width over its height.
pub fn World.resize(edit self, aspect: F32) {
  claim @is_refitted(old self)

  if aspect == @aspect { return }
  usual = usual_size(aspect)

  // A side that closed in on the cells would push them through each other, so it stops short of
  // them. It doesn't move out for one that's already leaning on it.
  smallest = @size_to_hold_cells().min(@size)
  @size = usual.max(smallest)

  // If that leaves the dish larger than usual, the picture takes in more, and has bare bench.
  @view = enlarged_to_cover(usual, @size)
  @aspect = aspect
}

// The dish that fills a picture of these proportions, when no cell is in the way.
fn usual_size(aspect: F32) -> Vec2 {
  least = if aspect >= 1 { vec2(long_side, short_side) } else { vec2(short_side, long_side) }
  enlarged_to_cover(vec2(aspect, 1), least)
}

// The smallest rectangle that has the proportions of `shape`, and that `inner` fits in.
fn enlarged_to_cover(shape: Vec2, inner: Vec2) -> Vec2 {
  shape * max(inner.x / shape.x, inner.y / shape.y)
}

// The smallest dish that leaves every cell where it lies, and a rinsed one's place too.
fn World.size_to_hold_cells(self) -> Vec2 {
  var size = if @belongings is some(away) { jostle.size_to_hold(away.body) } else { Vec2.zero() }
  for _, body in @bodies { size = size.max(jostle.size_to_hold(body)) }

  size
}

// Nothing differs but the sizes of the dish and its picture.
pub spec fn World.is_refitted(self, before: World) -> Bool {
  identical(self, World { ..before, size: @size, view: @view, aspect: @aspect })
}
