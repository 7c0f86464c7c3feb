// Where a growing cell puts its new patches. Each end pushes out a round cap along the cell's
// longest direction, and that cap is as wide as the end that it comes from.
import math { pi }
import shading { Vec2, direction }
import ./figure { point_of }
import ./shape { Spot }

// A cell's width is measured in this many directions, 3 degrees apart.
const directions = 60

// An end is this many of a cell's outermost patches, which is a little more than a rod's cap.
const end_patches = 100

// Patches seldom lie on the very edge of a slanting end. Without this, each generation of such
// cells would be a little thinner.
const leeway: F32 = 0.1

// The spots that each end would grow into, in order. Each is beside the cell or an earlier one.
// The blunter end is first, so that a daughter rounds off the end where she was cut.
pub fn courses_of(spots: [Spot], count: Int) -> List<List<Spot>> {
  if count <= 0 { return [] }
  along = longest_direction(spots)
  [End(spots, along), End(spots, -along)]
    .sorted_by(end => -end.bluntness(spots))
    .map(end => end.course(spots, count))
}

// This is square to where the shape is narrowest. The line between its farthest points would run
// from corner to corner of a short daughter, and she'd grow crooked.
pub fn longest_direction(spots: [Spot]) -> Vec2 {
  List
      .filled_by(directions, k => direction(F32(pi) * F32(k) / F32(directions)))
      .min_by(along => span_of(spots, along.perpendicular()).length())
    else panic("there are directions")
}

// How far some spots extend in one direction.
pub data Span { low: F32, high: F32 }

pub fn Span.length(self) -> F32 { @high - @low }

pub fn span_of(spots: [Spot], heading: Vec2) -> Span {
  offsets = spots.map(spot => point_of(spot).dot(heading))
  Span { low: offsets.min() else 0, high: offsets.max() else 0 }
}

data End { outward: Vec2, along: Span, across: Span }

fn End.new(spots: [Spot], outward: Vec2) -> End {
  var outermost = spots.sorted_by(spot => -point_of(spot).dot(outward))
  outermost.truncate(min(end_patches, spots.size.ceil_div(2)))
  End {
    outward,
    along: span_of(outermost, outward),
    across: span_of(outermost, outward.perpendicular()),
  }
}

// A cap that has covered a blunt end's corners is well past its tip.
fn End.bluntness(self, spots: [Spot]) -> F32 {
  (spots.filter_map(spot => @reaches(spot)).max() else panic("an end has spots")) - @along.high
}

// How far the cap has moved when it covers this spot, or none if it never does.
fn End.reaches(self, spot: Spot) -> F32? {
  ahead = point_of(spot).dot(@outward)
  aside = point_of(spot).dot(@outward.perpendicular()) - (@across.low + @across.high) / 2
  half_width = @across.length() / 2
  if ahead < @along.low or aside.abs() > half_width + leeway { return none }
  ahead - ((half_width + 0.5).powi(2) - aside.powi(2)).sqrt()
}

// Of the spots beside what's there so far, it always takes the one that the cap covers first.
fn End.course(self, own: [Spot], count: Int) -> List<Spot> {
  var seen = Set.of(own), waiting = List<(F32, Spot)>(), course = List<Spot>()
  var newest = own.list()
  while course.size < count {
    for spot in newest.flat_map(spot => spot.neighbors()) {
      if @reaches(spot) is some(distance) and seen.add(spot) { waiting.push((distance, spot)) }
    }

    waiting.sort_by(((distance, _)) => -distance)
    (_, next) = waiting.pop() else break
    course.push(next)
    newest = [next]
  }

  course
}
