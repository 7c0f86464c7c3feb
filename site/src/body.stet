// What a cell has that the rules don't care about: where it lies in the dish, how it looks, and a
// record of its pulse.
import shading { Vec2, direction, vec2 }
import ./cell { grown_size }
import ./course
import ./figure
import ./groove { Groove }
import ./necks
import ./outline { Outline }
import ./rhythm { Rhythm }
import ./shape { Spot }

// Places a cell's own lattice in the dish: its point `pivot` is at `at`, and it's turned about
// that.
pub data Pose { at: Vec2 = Vec2.zero(), angle: F32 = 0, pivot: Vec2 = Vec2.zero() }

pub fn Pose.to_dish(self, point: Vec2) -> Vec2 { @at + (point - @pivot).rotate(direction(@angle)) }

pub fn Pose.to_cell(self, place: Vec2) -> Vec2 { @pivot + (place - @at).rotate(direction(-@angle)) }

// A spot with less cover than this is on a body's edge.
const rim: F32 = 0.68

// A point on a body's edge, with which it feels its neighbors, and the way in from there.
pub data Feeler { point: Vec2, inward: Vec2 }

pub data Body {
  pose: Pose,
  outline: Outline,
  nearest: List<Int>,  // A patch for each spot in the outline's bounds.
  feelers: List<Feeler>,
  reach: F32,  // How far it extends from its pivot.
  area: F32,
  rhythm: Rhythm,
  courses: List<List<Spot>>,  // The spots that each end has yet to grow into.
  label: Vec2 = Vec2.zero(),  // Where its number is shown, in its own lattice.
  groove: Groove = Groove {},
  velocity: Vec2 = Vec2.zero(),  // In patches for each step.
  spin: F32 = 0,                 // In radians for each step.
}

// The spots stay where `pose` puts them, but the body turns about their middle.
pub fn Body.new(spots: [Spot], pose: Pose) -> Body {
  var body = Body.of(spots, pose, Rhythm(spots), course.courses_of(spots, grown_size - spots.size))
  body.label = body.place_for_label(spots)
  body
}

// It's well inside the cell, even a ring or a coil, and too near a tip to hide a wall.
fn Body.place_for_label(self, spots: [Spot]) -> Vec2 {
  tip = figure.point_of(spots[@rhythm.tip])
  aim = tip + (@pose.pivot - tip).normalize_or_zero() * 7
  deepest = spots.map(spot => @outline.at(spot)).max() else panic("a cell has spots")
  spots
      .filter(spot => @outline.at(spot) >= deepest * 0.98)
      .map(figure.point_of)
      .min_by(point => (point - aim).length())
    else panic("the deepest spot is left")
}

fn Body.of(spots: [Spot], pose: Pose, take rhythm: Rhythm, take courses: List<List<Spot>>) -> Body {
  (shown, pivot) = (necks.widen(spots), figure.middle_of(spots))
  smooth = shown.outline
  feelers = (spots + Set.of(shown.necks).into_list().filter(spot => not spots.has(spot)))
    .filter(spot => has_feeler(spot, smooth))
    .map(spot => feeler_at(figure.point_of(spot), smooth))
  Body {
    pose: Pose { at: pose.to_dish(pivot), angle: pose.angle, pivot },
    outline: smooth,
    nearest: outline.nearest_spots(spots, smooth.bounds),
    reach: feelers.map(feeler => (feeler.point - pivot).length()).max() else 0,
    feelers,
    area: F32(spots.size),
    rhythm,
    courses,
  }
}

// Takes in the last of the spots, which the cell has just grown. Its trace and its drifting go on,
// and its number glides after its tip.
pub fn Body.grow(edit self, spots: [Spot]) {
  @rhythm.follow_tip(spots)
  for edit ahead in @courses { ahead.retain(spot => spot != spots.last()) }

  grown = Body.of(spots, @pose, @rhythm, @courses)
  label = @label.mix(grown.place_for_label(spots), 0.1)
  self = Body { ..grown, label, velocity: @velocity, spin: @spin }
}

// The body of a daughter, who starts out just where her spots were.
pub fn Body.daughter(self, spots: [Spot]) -> Body {
  var daughter = Body(spots, @pose)
  daughter.groove = @groove.inherited(@outline, daughter.outline)
  daughter
}

// Every other spot of the edge has one, as on a checkerboard. But a diagonal edge may be all of the
// other color, and then its spots have their own.
fn has_feeler(spot: Spot, smooth: Outline) -> Bool {
  if smooth.at(spot) >= rim { return false }
  (spot.x + spot.y) % 2 == 0
    or not spot.neighbors().any(other => outline.edge < smooth.at(other) < rim)
}

fn feeler_at(point: Vec2, smooth: Outline) -> Feeler {
  slope = vec2(
    smooth.sample(point + vec2(1, 0)) - smooth.sample(point - vec2(1, 0)),
    smooth.sample(point + vec2(0, 1)) - smooth.sample(point - vec2(0, 1)),
  )
  Feeler { point, inward: slope.normalize_or_zero() }
}

// How much this body covers a place in the dish, as an Outline measures it.
pub fn Body.cover_at(self, place: Vec2) -> F32 { @outline.sample(@pose.to_cell(place)) }

// A quick test, which is true if this body has any cover within `distance` of the place.
pub fn Body.may_reach(self, place: Vec2, distance: F32) -> Bool {
  (place - @pose.at).length() < @reach + distance + 5
}
