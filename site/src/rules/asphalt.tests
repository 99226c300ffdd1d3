import ./helpers { road }

fn shape_at(left: Int, top: Int) -> List<Point> {
  [(0, 0), (300, 0), (300, 300), (0, 300)].map(((x, y)) => Point { x: left + x, y: top + y })
}

fn is_clear(corners: [Point], street: Road) -> Bool {
  clears_road(corners, street, Bounds.around(street.points))
}

test "a shape clears a lane from its curb outward, and touches it as far as the sidewalk goes" {
  lane = road(:lane, [(1000, 2000), (5000, 2000)])
  expect not is_clear(shape_at(2000, 2089), lane) and is_clear(shape_at(2000, 2090), lane)
  expect touches(shape_at(2050, 2130), lane) and not touches(shape_at(2050, 2131), lane)
}

test "a shape that straddles a road isn't clear, though all of its corners are" {
  expect not is_clear(shape_at(2000, 1850), road(:lane, [(1000, 2000), (5000, 2000)]))
}

test "a shape clears a disc that its corner just misses" {
  middle = Point { x: 1000, y: 1000 }
  expect clears(shape_at(1120, 1160), Patch { from: middle, to: middle, radius: 200 })
  expect not clears(shape_at(1120, 1160), Patch { from: middle, to: middle, radius: 201 })
}

test "the sidewalk goes round both ends of a road, whichever way it was drawn" {
  drawn = road(:lane, [(1000, 2000), (5000, 2000)])
  lane = each(drawn, drawn.reversed())

  // A corner that's 50 across and 120 down from the end is 130 from it.
  expect touches(shape_at(5050, 2120), lane) and not touches(shape_at(5051, 2120), lane)
}
