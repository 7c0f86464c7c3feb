// Dishes that are ready to watch.
import math { pi, tau }
import shading { Vec2, direction, vec2 }
import ./figure { point_of, stroke }
import ./shape { Spot }
import ./stock { Amounts }
import ./world { Specimen, World }

pub table Slide | label: Str {
  sampler       | "Sampler"
  rods          | "Rods"
  spiral        | "Spiral"
  rings         | "Rings"
  starfish      | "Starfish"
  coil          | "Coil"
  colony        | "Colony"
}

// A wide cell needs this much MinD to keep a spiral turning.
const rich_dose = Amounts { min_d: 1600, min_e: 800 }

// These are laid out for a dish that's lying down.
pub fn specimens_on(slide: Slide) -> List<Specimen> {
  match slide {
    :sampler => [
      Specimen { spots: whirl(32.5), at: vec2(35, -16), dose: rich_dose },
      Specimen { spots: arc(52, 1.4), at: vec2(32, -11), angle: 0.85 },
      Specimen { spots: star(3, 24, 7.5), at: vec2(-42, 20), angle: 0.2 },
      Specimen { spots: rod(38), at: vec2(-46, -34), angle: -0.3 },
      Specimen { spots: rod(36), at: vec2(-15, -24), angle: 1.2 },
    ]
    :rods => [
      Specimen { spots: rod(24), at: vec2(-52, -34), angle: -0.4 },
      Specimen { spots: rod(35), at: vec2(-10, -34), angle: 0.15 },
      Specimen { spots: rod(40), at: vec2(42, -31), angle: -0.2 },
      Specimen { spots: rod(38), at: vec2(-44, -2), angle: 0.2 },
      Specimen { spots: rod(68), at: vec2(25, -1), angle: -0.1 },
      Specimen { spots: rod(118), at: vec2(0, 31), angle: 0.04 },
    ]
    :spiral => [Specimen { spots: whirl(43.5), at: vec2(0, 0), dose: rich_dose }]
    :rings => [
      Specimen { spots: arc(35, tau), at: vec2(-24, 0) },
      Specimen { spots: whirl(13.5), at: vec2(-24, 0) },
      Specimen { spots: arc(17, tau), at: vec2(45, 18) },
      Specimen { spots: rod(36), at: vec2(43, -27), angle: 0.4 },
    ]
    :starfish => [Specimen { spots: star(5, 36, 11), at: vec2(0, 3), angle: -0.5 * F32(pi) }]
    :coil => [Specimen { spots: coil(), at: vec2(0, 2) }]
    :colony => [Specimen { spots: rod(38), at: vec2(0, 0), angle: -0.3 }]
  }
}

// A new dish with this slide, for a picture of these proportions. In a tall one, it's turned.
pub fn lay_out(slide: Slide, aspect: F32) -> World {
  turn: F32 = if aspect >= 1 { 0 } else { 0.5 * F32(pi) }
  specimens = specimens_on(slide)
    .map(one => Specimen { ..one, at: one.at.rotate(direction(turn)), angle: one.angle + turn })
  World(aspect: aspect, cells_grow: slide == :colony, specimens: specimens)
}

const girth: F32 = 6.8

fn rod(length: F32) -> List<Spot> {
  reach = vec2(length / 2 - girth, 0)
  stroke([-reach, reach], girth)
}

fn arc(radius: F32, sweep: F32) -> List<Spot> {
  stroke(List.filled_by(49, k => direction(sweep * F32(k) / 48) * radius), girth)
}

fn coil() -> List<Spot> {
  path = List.filled_by(100, k => direction(F32(k) * 0.118) * vec2(1.25, 1) * (6 + F32(k) * 0.39))
  stroke(path, girth)
}

fn star(arms: Int, reach: F32, radius: F32) -> List<Spot> {
  var path = List<Vec2>()
  for arm in 0..arms {
    path.extend([direction(F32(tau) * F32(arm) / F32(arms)) * reach, vec2(0, 0)])
  }

  stroke(path, radius)
}

// A disc whose spots are in the order of a turning spiral, so that filling it starts one.
fn whirl(radius: F32) -> List<Spot> {
  figure.disc(vec2(0, 0), radius).sorted_by(spot => {
    point = point_of(spot)
    shading.modulo(point.y.atan2(point.x) + point.length() * 0.11, F32(tau))
  })
}
