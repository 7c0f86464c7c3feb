// Cells drift in the dish, and nudge each other and its sides out of the way. None of this affects
// their chemistry.
import shading { Vec2, direction, noise, vec2 }
import ./body { Body }
import ./outline

// A feeler is pushed away once it finds this much cover, which leaves a gap between cells.
pub const touching: F32 = 0.06

// Feelers are kept this far from the dish's sides, and its corners have this radius.
const margin: F32 = 4
const corner_radius: F32 = 6

const stiffness: F32 = 2.4
const drag: F32 = 0.1
const top_speed: F32 = 0.3

// All the pushes on one body: their sum, and how they turn it.
data Shove { force: Vec2 = Vec2.zero(), torque: F32 = 0 }

// `size` is the dish's.
pub fn step(edit bodies: Map<Int, Body>, size: Vec2, seconds: F32) {
  shoves = bodies.map((id, _) => shove_on(id, bodies, size, seconds))
  var position = 0
  for _, edit body in bodies {
    move(edit body, shoves[position])
    position += 1
  }
}

// An overlap that lasts this many steps, which is five seconds, is taken to be stuck.
const longest_overlap = 300

// Tries out whether a body that's put among these would be nudged clear of them. It mostly is, in
// about a second. But one that lies across or inside another is pressed evenly, and stays there.
pub fn would_make_room(
  bodies: Map<Int, Body>,
  id: Int,
  body: Body,
  size: Vec2,
  seconds: F32,
) -> Bool {
  var trial = copy bodies
  trial[id] = body
  for _ in 0..longest_overlap {
    if is_clear(id, trial) { return true }
    step(edit trial, size, seconds)
  }

  false
}

fn is_clear(id: Int, bodies: Map<Int, Body>) -> Bool {
  body = bodies.get(id) else panic("it's among them")
  bodies.all(
    (other_id, other) => other_id == id or not (enters(body, other) or enters(other, body))
  )
}

// Whether any of a body's edge is inside the other.
fn enters(body: Body, other: Body) -> Bool {
  body.feelers.any(feeler => other.cover_at(body.pose.to_dish(feeler.point)) > outline.edge)
}

// Neighbors press straight in on a body's edge, as a fluid would. That always lessens an overlap,
// however deep it is.
fn shove_on(id: Int, bodies: Map<Int, Body>, size: Vec2, seconds: F32) -> Shove {
  body = bodies.get(id) else return Shove {}
  places = body.feelers.map(feeler => body.pose.to_dish(feeler.point))
  var pressures = List.filled(places.size, F32(0))
  for other_id, other in bodies {
    if other_id == id or not other.may_reach(body.pose.at, body.reach) { continue }
    for k, place in places {
      if other.may_reach(place, 0) { pressures[k] += max(other.cover_at(place) - touching, 0) }
    }
  }

  var shove = current(id, seconds)
  turn = direction(body.pose.angle)
  for k, place in places {
    force = body.feelers[k].inward.rotate(turn) * pressures[k] + push_from_sides(place, size)
    shove.force += force
    shove.torque += (place - body.pose.at).cross(force)
  }

  shove
}

pub fn push_from_sides(place: Vec2, size: Vec2) -> Vec2 {
  inner = size / 2 - margin - corner_radius
  beyond = place - place.min(inner).max(-inner)
  beyond.normalize_or_zero() * (-0.3 * max(beyond.length() - corner_radius, 0))
}

// The smallest dish whose straight sides leave this body where it lies.
pub fn size_to_hold(body: Body) -> Vec2 {
  var farthest = Vec2.zero()
  for feeler in body.feelers {
    farthest = farthest.max(body.pose.to_dish(feeler.point).abs())
  }

  (farthest + margin) * 2
}

// A growing end may lean this far into the gap that's kept round another cell, and this many
// patches into the one at the dish's sides. That's short of touching either, and it lets a cell
// push for room. Otherwise one with a sister at each end would never grow.
pub const leaning: F32 = 0.2
const leaning_on_sides: F32 = 1

pub fn can_grow_to(place: Vec2, size: Vec2) -> Bool {
  push_from_sides(place, size + 2 * leaning_on_sides) == Vec2.zero()
}

// The nearest place that's no closer to the dish's sides than cells come.
pub fn within_sides(place: Vec2, size: Vec2) -> Vec2 {
  inner = size / 2 - margin
  place.min(inner).max(-inner)
}

// A slow wandering, which is different for each cell.
fn current(id: Int, seconds: F32) -> Shove {
  (lane, time) = (F32(id % 1000) * 7.3, seconds * 0.09)
  Shove {
    force: (vec2(noise(vec2(lane, time)), noise(vec2(lane + 2.4, time))) - 0.5) * 0.2,
    torque: (noise(vec2(lane + 4.8, time)) - 0.5) * 1.2,
  }
}

fn move(edit body: Body, shove: Shove) {
  inertia = body.area * (body.reach.powi(2) * 0.4 + 10)
  body.velocity += shove.force * (stiffness / body.area) - body.velocity * drag
  body.spin += shove.torque * (stiffness / inertia) - body.spin * drag
  body.velocity = body.velocity * (top_speed / max(body.velocity.length(), top_speed))
  body.pose.at += body.velocity
  body.pose.angle += body.spin
}
