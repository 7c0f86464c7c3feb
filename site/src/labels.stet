// The number that's shown on each cell.
import shading { Vec2 }
import ./world { World }

// `at` runs from (0, 0) to (1, 1) across the picture.
pub data Label { key id: Int, at: Vec2 }

pub fn labels_on(world: World) -> List<Label> {
  world.bodies.map((id, body) => Label { id, at: body.pose.to_dish(body.label) / world.view + 0.5 })
}
