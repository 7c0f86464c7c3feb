// Rings of light, which spread where a drop lands or a cell parts, and mark the tip of the tool.
import shading { Quad, Rgb, Rgba, Vec2, smoothstep }
import ./stain { Scope, line }

pub data Ring { at: Vec2, radius: F32, color: Rgb }

// `age` runs from 0.0 to 1.0, while the ripple spreads out to its `widest`.
pub data Ripple { widest: Ring, age: F32 = 0 }

pub fn spread(edit ripples: List<Ripple>) {
  for edit ripple in ripples { ripple.age += 0.02 }

  ripples.retain(ripple => ripple.age < 1)
}

pub fn Ripple.ring(self) -> Ring {
  left = (1 - @age).powi(2)
  Ring { at: @widest.at, radius: @widest.radius * (1 - left), color: @widest.color * left }
}

pub fn Ring.quad(self) -> Quad { Quad.square(@at, @radius + 3) }

pub fn Ring.color_at(self, place: Vec2, dish_size: Vec2, scope: Scope) -> Rgba {
  room = dish_size / 2 - place.abs()
  in_dish = smoothstep(1, 3, min(room.x, room.y))
  outside = (place - @at).length() - @radius
  (@color * in_dish).with_alpha(
    line(outside, max(0.16, scope.pixel)) * 0.8 + line(outside + 0.6, 1.3) * 0.1
  )
}
