// What gets built where roads meet. The choice is given nothing but the kind and the direction of
// each road, so it can't depend on where the junction is, or on what else is on the mat.
import ./mat { Point }
import ./roads { Road, RoadKind }

// Whole degrees, clockwise from east.
pub type Bearing = Int where 0 <= it < 360

// One road leaving a junction. A road that goes right through makes two arms.
pub data Arm { kind: RoadKind, bearing: Bearing }

pub type JunctionKind = dead_end | bend | crossing | roundabout | bridge

// Roads that meet at less than this many degrees are too close for a plain crossing.
pub const sharp_angle = 45

// Two roads that meet at this many degrees or more are one road.
pub const nearly_straight = 140

pub fn kind_of(arms: [Arm]) -> JunctionKind {
  // A bridge never cuts a road off, since each arm carries on at the far side.
  claim if result == :bridge {
    arms.size == 4 and every arm in arms { stands_apart(arms, arm) and carries_on(arms, arm) }
  }

  // Nobody has to drive across a highway, or round a hairpin, at a plain crossing.
  claim if result == :crossing {
    every arm in arms { arm.kind != :highway and not is_crowded(arms, arm) }
  }

  if arms.size <= 1 { return :dead_end }
  if arms.size == 2 { return :bend }
  choose(is_risky(arms), both_go_through(arms), is_busy(arms))
}

fn is_risky(arms: [Arm]) -> Bool {
  arms.any(arm => arm.kind == :highway or is_crowded(arms, arm))
}

fn both_go_through(arms: [Arm]) -> Bool {
  arms.size == 4
    and arms.all(arm => stands_apart(arms, arm) and carries_on(arms, arm))
    and arms.any(arm => goes_straightest(arms, arm))
}

// If the two arms that are most nearly in line are neighbors, one road only touches the other.
fn goes_straightest(arms: [Arm], arm: Arm) -> Bool {
  arms.any(to => is_straight_on(arms, arm, to) and is_widest(arms, angle_between(arm, to)))
}

fn is_widest(arms: [Arm], angle: Int) -> Bool {
  arms.all(a => arms.all(b => angle_between(a, b) <= angle))
}

fn is_busy(arms: [Arm]) -> Bool {
  arms.size >= 5 or arms.count(arm => arm.kind == :avenue) >= 3
}

table choose(risky: Bool, through: Bool, busy: Bool) -> JunctionKind {
  true  | true  | _     => :bridge
  true  | false | _     => :roundabout
  false | _     | true  => :roundabout
  false | _     | false => :crossing
}

// The angle from one arm round to another.
pub fn clockwise(from: Arm, to: Arm) -> Bearing {
  if to.bearing >= from.bearing {
    to.bearing - from.bearing
  } else {
    to.bearing - from.bearing + 360
  }
}

pub fn angle_between(a: Arm, b: Arm) -> Int { min(clockwise(a, b), clockwise(b, a)) }

// The count includes the arm itself.
fn is_crowded(arms: [Arm], arm: Arm) -> Bool {
  arms.count(other => angle_between(arm, other) < sharp_angle) > 1
}

// With two arms exactly on top of each other, there's no telling which one is straight on.
fn stands_apart(arms: [Arm], arm: Arm) -> Bool {
  arms.count(other => clockwise(arm, other) == 0) == 1
}

fn carries_on(arms: [Arm], arm: Arm) -> Bool { arms.any(other => is_straight_on(arms, arm, other)) }

// Whether two of four arms are one road going through: they're of one kind, and `to` is the second
// arm round from `from`.
pub fn is_straight_on(arms: [Arm], from: Arm, to: Arm) -> Bool {
  from.kind == to.kind and arms.count(other => clockwise(from, other) < clockwise(from, to)) == 2
}

// The arm that a road makes at its start. It looks two points ahead, to see past a wobble.
pub fn arm_of(road: Road) -> Arm {
  Arm { kind: road.kind, bearing: bearing(road.start(), road.points[min(2, road.points.size - 1)]) }
}

pub fn bearing(from: Point, to: Point) -> Bearing {
  heading = to.vector() - from.vector()
  heading.angle().to_degrees().round().to_int_clamped(-180, 180).floor_mod(360)
}

// Going straight on never means taking the arm to either side, or turning back.
pub proof fn straight_on_is_opposite(a: Arm, b: Arm, c: Arm, d: Arm) {
  require 0 < clockwise(a, b) < clockwise(a, c) < clockwise(a, d)

  claim every to in [a, b, d] { not is_straight_on([a, b, c, d], a, to) }
  claim is_straight_on([a, b, c, d], a, c) == (a.kind == c.kind)
}

// A straight road is never cut in two by a bridge to roads that are both on one side of it.
pub proof fn touching_makes_no_bridge(a: Arm, b: Arm, c: Arm, d: Arm) {
  require 0 < clockwise(a, b) < clockwise(a, c) < clockwise(a, d) <= 180

  claim kind_of([a, b, c, d]) != :bridge
}

// It doesn't matter which road was drawn first.
pub proof fn order_is_ignored(arms: [Arm], shuffled: [Arm]) {
  require is_permutation(arms, shuffled)

  claim kind_of(arms) == kind_of(shuffled)

  prove every from: Arm {
    every to: Arm {
      is_straight_on(arms, from, to) == is_straight_on(shuffled, from, to)
    }
  }

  prove every arm: Arm { stands_apart(arms, arm) == stands_apart(shuffled, arm) }
  prove every angle: Int { is_widest(arms, angle) == is_widest(shuffled, angle) }
  prove every arm: Arm {
    goes_straightest(arms, arm) == goes_straightest(shuffled, arm)
  }

  prove every arm: Arm { carries_on(arms, arm) == carries_on(shuffled, arm) }
  prove every arm: Arm { arms.has(arm) == shuffled.has(arm) }
  prove arms.any(arm => goes_straightest(arms, arm))
    == shuffled.any(arm => goes_straightest(shuffled, arm))
  prove both_go_through(arms) == both_go_through(shuffled)
}

// Only the angles between the roads matter, and not which way the whole junction faces.
pub proof fn facing_is_ignored(arms: [Arm], turned: [Arm]) {
  require arms.size == turned.size
  require every i in 0..arms.size { arms[i].kind == turned[i].kind }
  require every i in 0..arms.size {
    every j in 0..arms.size {
      clockwise(arms[i], arms[j]) == clockwise(turned[i], turned[j])
    }
  }

  claim kind_of(arms) == kind_of(turned)

  prove every i in 0..arms.size { is_crowded(arms, arms[i]) == is_crowded(turned, turned[i]) }

  prove every i in 0..arms.size {
    every j in 0..arms.size {
      is_straight_on(arms, arms[i], arms[j]) == is_straight_on(turned, turned[i], turned[j])
    }
  }

  prove every i in 0..arms.size {
    stands_apart(arms, arms[i]) == stands_apart(turned, turned[i])
  }

  prove every i in 0..arms.size { carries_on(arms, arms[i]) == carries_on(turned, turned[i]) }
  prove every angle: Int { is_widest(arms, angle) == is_widest(turned, angle) }
  prove every i in 0..arms.size {
    goes_straightest(arms, arms[i]) == goes_straightest(turned, turned[i])
  }
}
