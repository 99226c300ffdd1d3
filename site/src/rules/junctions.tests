fn arms(kind: RoadKind, bearings: [Bearing]) -> List<Arm> {
  bearings.map(bearing => Arm { kind, bearing })
}

test "one road ends, and two make a bend" {
  expect kind_of(arms(:highway, [10])) == :dead_end
  expect kind_of(arms(:highway, [10]) + arms(:lane, [30])) == :bend
}

test "a lane crosses or joins a lane or an avenue on the level" {
  expect kind_of(arms(each(RoadKind.lane, RoadKind.avenue), [0, 180]) + arms(:lane, [90, 270]))
    == :crossing
  expect kind_of(arms(:avenue, [0, 180]) + arms(:lane, [90])) == :crossing
}

test "avenues, or five roads, meet at a roundabout" {
  expect kind_of(arms(:avenue, [0, 90, 180])) == :roundabout
  expect kind_of(arms(:avenue, [0, 90, 180, 270])) == :roundabout
  expect kind_of(arms(:lane, [0, 72, 144, 216, 288])) == :roundabout
}

test "a highway bridges a road that goes through, and has a roundabout for one that ends" {
  highway = arms(:highway, [0, 180])
  expect kind_of(highway + arms(each(RoadKind.all), [90, 270])) == :bridge
  expect kind_of(highway + arms(:lane, [90])) == :roundabout
  expect kind_of(highway + arms(:lane, [90]) + arms(:avenue, [270])) == :roundabout
  expect kind_of(highway + arms(:lane, [50, 130])) == :roundabout
}

test "a sharp angle is one under 45 degrees, even across east" {
  expect kind_of(arms(:lane, [0, 180, 45, 225])) == :crossing
  expect kind_of(arms(:lane, [0, 180, 44, 224])) == :bridge
  expect kind_of(arms(:lane, [340, 160, 25])) == :crossing
  expect kind_of(arms(:lane, [340, 160, 24])) == :roundabout
}

test "roads that lie exactly on each other don't make a bridge" {
  expect kind_of(arms(:highway, [30, 210, 30, 210])) == :roundabout
}

test "a road that bends as it crosses gets a bridge, but not one that stays on its own side" {
  expect kind_of(arms(:highway, [0, 180, 50, 310])) == :bridge
  expect kind_of(arms(:highway, [0, 180, 50, 130])) == :roundabout
  expect kind_of(arms(:lane, [0, 185, 30, 150])) == :roundabout
}
