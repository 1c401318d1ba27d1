test "the plan is a rectangle, with the tee and the cup on grass" {
  expect plan.all(row => row.size == width)
  expect tile_at(tee) == :grass and tile_at(cup) == :grass
}

test "everything outside the map is wall" {
  expect tile_at(middle_of(each(-1, width, 32_767), 5)) == :wall
  expect tile_at(middle_of(5, each(-32_768, -1, height))) == :wall
}

test "every slope runs out onto grass" {
  for row in 0..height {
    for column in 0..width {
      var point = middle_of(column, row)
      start = tile_at(point)
      if start is :wall | :grass { continue }
      while tile_at(point) == start { point = point.add(start.downhill) }
      expect tile_at(point) == :grass
    }
  }
}
