import random
import shading { vec2 }
import ./figure
import ./outline { Bounds, Outline }
import ./samples { box, is_one_piece, stroke_along }
import ./world_helpers { rod_path }

test "a dab grows into a rod of its own width, at either end" {
  dab = figure.disc(vec2(0, 0), 6.8)
  grown = dab + courses_of(dab, 420 - dab.size)[each(0, 1)]
  sides = [vec2(1, 0), vec2(0, 1)].map(heading => span_of(grown, heading).length() + 1)
  expect grown.size == 420 and sides.min() == 13 and (sides.max() else 0) >= 34
}

test "a daughter grows first where she was cut, and straight on even if the cut was slanting" {
  slant = each(-1, 0, 1)
  rod = stroke_along(rod_path())
  half = rod.filter(spot => spot.x * 4 + spot.y * slant < 0)
  [first, second] = courses_of(half, 200) else panic("a cell has two ends")
  expect first.all(spot => spot.x > -3) and second.all(spot => spot.x < -12)
  expect (first + second).all(spot => spot.y.abs() <= 6)
}

test "a square end is rounded off as it grows" {
  grown = box(15, 13) + courses_of(box(15, 13), 200)[0]
  tip = grown.map(spot => spot.x).max() else 0
  rows = List.filled_by(8, k => grown.count(spot => spot.x == tip - k))
  expect tip > 28 and rows[0] <= 7 and rows[7] == 13 and rows == rows.sorted()
}

test "a bent cell grows from its tip, and doesn't fill in its bend" {
  bent = figure.stroke([vec2(-8, 0), vec2(0, 7), vec2(8, 0)], 5)
  for course in courses_of(bent, 100) { expect course.all(spot => spot.x.abs() >= 3) }
}

test "twenty generations of halving and growing leave a rod about as wide as it was" {
  along = direction(each(0, 0.1, 0.3, 0.6, 0.785, 1.1))
  var spots = figure.stroke([along * -12, along * 12], 6.8)
  for _ in 0..20 {
    // The newer half is kept.
    heading = longest_direction(spots)
    newest = (point_of(spots[spots.size - 1]) - figure.middle_of(spots)).dot(heading)
    spots.sort_by(spot => -point_of(spot).dot(heading) * newest)
    spots.truncate(210)
    spots.extend(courses_of(spots, 210)[0])
    expect 12 <= span_of(spots, longest_direction(spots).perpendicular()).length() <= 14
  }
}

test "whatever its shape, a cell stays in one piece as it grows, and gets no wider" (seed: u64) {
  var rng = random.new(seed)
  path = List.filled_by(1 + rng.below(4), _ => vec2(F32(rng.float()), F32(rng.float())) * 22)
  own = figure.stroke(path, F32(3.0 + rng.float() * 4.0))
  across = longest_direction(own).perpendicular()
  for course in courses_of(own, 150) {
    grown = own + course[..rng.below(151)]
    expect course.size == 150 and Set.of(own + course).size == own.size + 150
    expect is_one_piece(grown) and is_one_piece(Outline.of(grown, Bounds.around(grown)).spots())
    expect span_of(grown, across).length() < span_of(own, across).length() + 0.25
  }
}
