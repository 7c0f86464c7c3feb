// What a cell has that the rules don't care about: where it lies in the dish, and how it looks.
import shading { Vec2, direction, vec2 }
import ./figure
import ./outline { Bounds, Outline }
import ./shape { Spot }

// Places a cell's own lattice in the dish: its point `pivot` is at `at`, and it's turned about
// that.
pub data Pose { at: Vec2 = Vec2.zero(), angle: F32 = 0, pivot: Vec2 = Vec2.zero() }

pub fn Pose.to_dish(self, point: Vec2) -> Vec2 { @at + (point - @pivot).rotate(direction(@angle)) }

pub fn Pose.to_cell(self, place: Vec2) -> Vec2 { @pivot + (place - @at).rotate(direction(-@angle)) }

// `nearest` gives a patch for each spot in the outline's bounds.
pub data Body { pose: Pose, outline: Outline, nearest: List<Int> }

// The spots stay where `pose` puts them, but the body turns about their middle.
pub fn Body.new(spots: [Spot], pose: Pose) -> Body {
  (bounds, pivot) = (Bounds.around(spots), figure.middle_of(spots))
  Body {
    pose: Pose { at: pose.to_dish(pivot), angle: pose.angle, pivot },
    outline: Outline.of(spots, bounds),
    nearest: outline.nearest_spots(spots, bounds),
  }
}
