// Fitting the dish to the window.
part of world

// The dish is at least this large, lying down or standing up, and stretches to fit the window.
const long_side: F32 = 150
const short_side: F32 = 110

// A side that closed in on the cells would push them through each other. So it stops short of them,
// and of a rinsed cell's place, and the picture takes in more.
pub fn World.resize(edit self, aspect: F32) {
  claim @is_refitted(old self)

  if aspect == @aspect { return }
  least = if aspect >= 1 { vec2(long_side, short_side) } else { vec2(short_side, long_side) }
  usual = vec2(aspect, 1) * max(least.x / aspect, least.y)
  var needed = if @belongings is some(away) { jostle.size_to_hold(away.body) } else { Vec2.zero() }
  for _, body in @bodies { needed = needed.max(jostle.size_to_hold(body)) }

  @size = usual.max(needed.min(@size))
  (@view, @aspect) = (usual * max(@size.x / usual.x, @size.y / usual.y), aspect)
}

// Nothing differs but the sizes of the dish and its picture.
pub spec fn World.is_refitted(self, before: World) -> Bool {
  identical(self, World { ..before, size: @size, view: @view, aspect: @aspect })
}
