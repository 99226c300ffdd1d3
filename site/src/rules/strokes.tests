import ./helpers { through }

test "a wobbly line is straightened, and a real bend is kept" {
  wobbly = smoothed(through([(1000, 1000), (2000, 1070), (3000, 940), (5000, 1000)]), :lane)
  expect wobbly is some(line) and line.points.all(place => place.y == 1000.0)
  bent = smoothed(through([(1000, 1000), (3000, 2000), (5000, 1000)]), :lane)
  expect bent is some(bend) and bend.approach(Vector(3000.0, 2000.0)).gap < 100.0
}

test "a dot, a twitch or a line beyond the corner is no road" {
  expect smoothed([], :lane) is none
  expect smoothed([Vector(900.0, 900.0)], :lane) is none
  expect smoothed(through([(1000, 1000), (1200, 1000)]), :lane) is none
  expect smoothed(through([(-1000, -1000), (-5000, -200)]), :lane) is none
}

test "a stroke that runs off the mat stops short of its edge" {
  expect smoothed(through([(2000, 1000), (-900, 1000)]), :lane) is some(line)
    and line.end().place.x.is_near(margin, 0.001)
}

test "only a line that comes back to itself is cut" {
  expect untangled(through([(1000, 1000), (3000, 1000), (3000, 3000)]), :lane).size == 1
  noose = through([(1000, 2000), (4000, 2000), (4000, 1000), (3000, 1000), (3000, 4000)])
  expect untangled(noose, :lane).size == 2
}
