// Rings of light, which spread where a drop lands or a cell parts, and mark the tip of the tool.
import shading { Quad, Rgb, Rgba, Vec2 }
import ./stain { Scope, line }

pub data Ring { at: Vec2, radius: F32, color: Rgb }

// `age` runs from 0.0 to 1.0, while the ripple spreads out to its `widest`.
pub data Ripple { widest: Ring, age: F32 = 0 }

pub fn spread(edit ripples: List<Ripple>) {
  for edit ripple in ripples { ripple.age += 0.02 }

  ripples.retain(ripple => ripple.age < 1)
}

pub fn Ripple.ring(self) -> Ring {
  left = (1 - @age).powi(2)
  Ring { at: @widest.at, radius: @widest.radius * (1 - left), color: @widest.color * left }
}

pub fn Ring.quad(self) -> Quad { Quad.square(@at, @radius + 3) }

pub fn Ring.color_at(self, place: Vec2, scope: Scope) -> Rgba {
  outside = (place - @at).length() - @radius
  @color.with_alpha(line(outside, max(0.16, scope.pixel)) * 0.8 + line(outside + 0.6, 1.3) * 0.1)
}
