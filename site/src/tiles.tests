import ./world_helpers { wall_age, with_placed_rod }

test "the shaders see a groove where a wall is closing, and a whole cell elsewhere" {
  var world = with_placed_rod()
  while wall_age(world, 1) < 1000 { world.step() }

  sheet = sheet_of(world, none)
  texels = gpu.Buffer.of(sheet.texels)
  covers = List.filled_by(21, k => sheet.tiles[0].sample(texels, vec2(F32(k - 10), 0)).cover)
  expect 0.5 < (covers[8..13].min() else 0) < 0.65
  expect covers[0] > 0.98 and covers[20] > 0.98
}

test "a tile's quad turns with its cell" {
  pose = Pose { at: vec2(10, 20), angle: 0.7, pivot: vec2(3, 4) }
  quad =
    Tile { pose, corner: vec2(-6, -6), first: 0, width: 60, height: 20, is_chosen: false }.quad()
  expect (quad.center - quad.across - quad.down - pose.to_dish(vec2(-5, -5))).length() < 0.001
  expect (quad.center + quad.across - quad.down - pose.to_dish(vec2(52, -5))).length() < 0.001
}
