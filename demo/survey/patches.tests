test "a point's patch has that point in it, and only one kind of tile" {
  for row in 0..height {
    for column in 0..width {
      tile = tile_at(course.middle_of(column, row))
      if tile is :wall { continue }
      patch = patch_at(course.middle_of(column, row))
      expect patch.left <= column < patch.right and patch.top <= row < patch.bottom
      for y in patch.top..patch.bottom {
        for x in patch.left..patch.right { expect course.plan[y][x] == tile.symbol }
      }
    }
  }
}
