// A convex part of the slate. A curve whose ends and handles are in a room stays in it, so branches
// that have rooms of their own can't cross.
import ../slate/plane { Point, heading, point }

// A wall has the room on its left. It keeps its own direction, since a cut can leave it too short
// for that to be worked out from its ends.
data Wall { from: Point, along: Point }

// How far a point is on the room's side of the wall.
fn Wall.clearance(self, at: Point) -> F64 { @along.cross(at - @from) }

pub type Room { walls: List<Wall> }

// The vertices go counterclockwise.
pub fn Room.new(vertices: [Point]) -> Room {
  Room {
    walls: List.filled_by(vertices.size, at => {
      Wall { from: vertices[at], along: heading(vertices[(at + 1) % vertices.size] - vertices[at]) }
    }),
  }
}

fn Room.vertex(self, at: Int) -> Point { @walls[at % @walls.size].from }

// The part that's to the left of a line.
pub fn Room.left_of(self, from: Point, along: Point) -> Room {
  cut = Wall { from, along }
  var walls = List<Wall>()
  for at, wall in @walls {
    next = @vertex(at + 1)
    (here, there) = (cut.clearance(wall.from), cut.clearance(next))
    if here >= 0 { walls.push(wall) }
    if (here >= 0) != (there >= 0) {
      crossing = wall.from.mix(next, here / (here - there))
      walls.push(Wall { from: crossing, along: if here >= 0 { along } else { wall.along } })
    }
  }

  Room { walls }
}

// The part that's in front of someone who stands at a point and faces this way.
pub fn Room.ahead_of(self, at: Point, facing: Point) -> Room {
  @left_of(at, -facing.perpendicular())
}

// The area of the triangle between a point and the wall at this position.
fn Room.slice(self, hub: Point, at: Int) -> F64 {
  (@vertex(at) - hub).cross(@vertex(at + 1) - hub) / 2
}

pub fn Room.area(self) -> F64 {
  var area = 0.0
  for at in 1..@walls.size { area += @slice(@vertex(0), at) }
  area
}

// The center of gravity.
pub fn Room.middle(self) -> Point {
  hub = @vertex(0)
  var moment = point(0, 0)
  for at in 1..@walls.size {
    moment += (@vertex(at) + @vertex(at + 1) - hub * 2) * @slice(hub, at)
  }

  hub + moment * (1 / (3 * @area()))
}

// The t at which `from + step * t + bend * t * t` first leaves the room.
pub fn Room.reach(self, from: Point, step: Point, bend: Point = point(0, 0)) -> F64 {
  var reach = F64.infinity()
  for wall in @walls {
    (clearance, retreat) = (max(wall.clearance(from), 0), wall.along.cross(step))
    discriminant = retreat * retreat - 4 * wall.along.cross(bend) * clearance
    if discriminant < 0 { continue }
    approach = discriminant.sqrt() - retreat
    if approach > 0 { reach = min(reach, 2 * clearance / approach) }
  }

  reach
}

// How far the room goes beyond a point, in this direction, at its farthest vertex.
pub fn Room.extent(self, from: Point, way: Point) -> F64 {
  @walls.map(wall => (wall.from - from).dot(way)).max() else panic("a room has walls")
}

// Cuts the part ahead of `hub` like a pie, into slices with areas in these proportions, from left
// to right. Returns the direction of each cut.
pub fn Room.cuts(self, hub: Point, facing: Point, weights: [F64]) -> List<Point> {
  pie = @ahead_of(hub, facing)
  base =
    pie.walls.find_min_by(wall => facing.cross(wall.along)) else panic("the hub is in the room")
  scale = pie.area() / weights.sum()

  // The walls go from right to left, so the slices are taken in reverse.
  var cuts = List<Point>(), at = base + 1, due = 0.0
  for weight in reverse weights[1..] {
    due += weight * scale
    while due > pie.slice(hub, at) and at < base + pie.walls.size - 1 {
      due -= pie.slice(hub, at)
      at += 1
    }

    cuts.push(heading(pie.vertex(at).mix(pie.vertex(at + 1), due / pie.slice(hub, at)) - hub))
  }

  cuts.reversed()
}
