// The course that one branch of a study takes through its room.
import ./grammar { Gesture }
import ./plane { Point, heading }
import ./room { Room }
import ./routes { Joint, Knot }

// Where a branch leaves its fork. It first runs straight on for the length of `stub`, which rounds
// off its turn, and only then is in its own room.
pub data Outset { fork: Joint, stub: F64, gesture: Gesture }

pub fn Outset.door(self) -> Point { @fork.at + @fork.heading * @stub }

// The angle from one direction to another, counterclockwise.
pub fn angle(from: Point, to: Point) -> F64 { from.cross(to).atan2(from.dot(to)) }

pub fn turned(way: Point, angle: F64) -> Point { way.rotate(plane.point(angle.cos(), angle.sin())) }

// Goes from a point in the room toward another, and stops short of any wall.
fn toward(room: Room, from: Point, to: Point) -> Point {
  from.mix(to, min(0.9 * room.reach(from, to - from), 1))
}

// The point that a course bows toward. A split sets out the way its fork faces and bends away, a
// fan goes out and then up, and a spray is straight.
fn bow(room: Room, outset: Outset, goal: Point) -> Point {
  door = outset.door()
  halfway = door.mix(goal, 0.5)
  slant = angle(goal - door, outset.fork.heading)
  inward = (goal - door).perpendicular() * (0.55 * slant).clamp(-0.32, 0.32)
  match outset.gesture {
    :split => toward(room, halfway, halfway + inward)
    :fan => toward(room, halfway, halfway - inward)
    :spray => halfway
  }
}

// One curve to the goal. It turns no farther than `most_turn` from the straight way as it arrives,
// and all of it is behind the line across its end.
pub fn sweep(room: Room, outset: Outset, goal: Point, most_turn: F64) -> List<Knot> {
  door = outset.door()
  straight = heading(goal - door)
  turn = angle(straight, goal - bow(room, outset, goal))
  arrival = turned(straight, turn.clamp(-most_turn, most_turn))
  handle = bow(room.ahead_of(goal, -arrival), outset, goal)
  last_handle = toward(room, goal, goal - arrival * ((goal - door).length() * 0.35))
  [
    Knot { at: outset.fork.at },
    Knot { at: door, ahead: (handle - door) * (2.0 / 3) },
    Knot { at: goal, back: last_handle - goal },
  ]
}

// The courses of twigs that all leave one fork, from left to right. They share its room, since slim
// rooms of their own would leave them no space to bend. Each is the same parabola, stretched less
// far to the left than the one before it, so they nest.
pub fn tuft(room: Room, hub: Point, outsets: [Outset]) -> List<List<Knot>> {
  facing = outsets[0].fork.heading
  (left, count) = (facing.perpendicular(), F64(outsets.size))
  ahead = room.ahead_of(hub, facing)
  height = ahead.extent(hub, facing)
  breadths = [left, -left].map(way => {
    min(ahead.extent(hub, way), min(2.2 * room.reach(hub, way), 1.5 * height))
  })

  // A crowd of twigs would lie on one another as they set out, if they bent as much as a few do.
  curl = plane.mix(0.95, 0.6, plane.ease(30, 300, count))
  List.filled_by(outsets.size, nth => {
    outset = outsets[nth]

    // A twig that lay flat would look straight.
    widest_slant = match outset.gesture {
      :split => 1.34
      :fan => 1.12
      :spray => 1.52
    }

    slant = widest_slant * (count - 1 - 2 * F64(nth)) / count
    out = left * (slant.sin() * breadths[if slant > 0 { 0 } else { 1 }])
    onward = facing * (slant.cos() * height)
    bend = match outset.gesture {
      :split => out * curl
      :fan => onward * curl
      :spray => plane.point(0, 0)
    }

    (door, step) = (outset.door(), out + onward - bend)
    t = 0.92 * min(room.reach(door, step, bend), 1.2)
    knots: List<Knot> = [
      Knot { at: outset.fork.at },
      Knot { at: door, ahead: step * (t / 3) },
      Knot { at: door + step * t + bend * (t * t), back: (step + bend * (2 * t)) * (-t / 3) },
    ]
    knots
  })
}

// The first part of a twig's course.
pub fn shortened(knots: [Knot], kept: F64) -> List<Knot> {
  (door, end) = (knots[1], knots[2])
  at = routes.along(door, end, kept)
  first_handle = door.at + door.ahead
  last_handle = door.at.mix(first_handle, kept).mix(first_handle.mix(end.at + end.back, kept), kept)
  [knots[0], Knot { ..door, ahead: door.ahead * kept }, Knot { at, back: last_handle - at }]
}

// Points that the course lies among.
pub fn hull(knots: [Knot]) -> List<Point> {
  knots.flat_map(knot => {
    near: List<Point> = [knot.at + knot.back, knot.at, knot.at + knot.ahead]
    near
  })
}
