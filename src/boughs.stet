// The course that one branch of a study takes through its room.
import ./grammar { Gesture }
import ./plane { Point, heading }
import ./room { Room }
import ./routes { Joint, Knot }

// Where a branch leaves its fork. It first runs straight on for the length of `stub`, which rounds
// off its turn, and only then is in its own room.
pub data Outset { fork: Joint, stub: F64, gesture: Gesture }

pub fn Outset.door(self) -> Point { @fork.at + @fork.heading * @stub }

// The angle from one direction to another, counterclockwise.
pub fn angle(from: Point, to: Point) -> F64 { from.cross(to).atan2(from.dot(to)) }

pub fn turned(way: Point, angle: F64) -> Point { way.rotate(plane.point(angle.cos(), angle.sin())) }

// Goes from a point in the room toward another, and stops short of any wall.
fn toward(room: Room, from: Point, to: Point) -> Point {
  from.mix(to, min(0.9 * room.reach(from, to - from), 1))
}

// The point that a course bows toward. A split sets out the way its fork faces and bends away, a
// fan goes out and then up, and a spray is straight.
fn bow(room: Room, outset: Outset, goal: Point) -> Point {
  door = outset.door()
  onward = outset.fork.heading * max((goal - door).dot(outset.fork.heading), 0)
  halfway = door.mix(goal, 0.5)
  match outset.gesture {
    :split => toward(room, halfway, door + onward * 0.6)
    :fan => toward(room, halfway, door.mix(goal - onward, 0.8))
    :spray => halfway
  }
}

// One curve to the goal. It turns no farther than `most_turn` from the straight way as it arrives,
// and all of it is behind the line across its end.
pub fn sweep(room: Room, outset: Outset, goal: Point, most_turn: F64) -> List<Knot> {
  door = outset.door()
  straight = heading(goal - door)
  turn = angle(straight, goal - bow(room, outset, goal))
  arrival = turned(straight, turn.clamp(-most_turn, most_turn))
  handle = bow(room.ahead_of(goal, -arrival), outset, goal)
  last_handle = toward(room, goal, goal - arrival * ((goal - door).length() * 0.35))
  [
    Knot { at: outset.fork.at },
    Knot { at: door, ahead: (handle - door) * (2.0 / 3) },
    Knot { at: goal, back: last_handle - goal },
  ]
}

// The courses of twigs that all leave one fork, from left to right. They share its room, since slim
// rooms of their own would leave them no space to bend. Each is the same parabola, stretched less
// far to the left than the one before it, so they nest.
pub fn tuft(room: Room, hub: Point, outsets: [Outset]) -> List<List<Knot>> {
  facing = outsets[0].fork.heading
  (left, count) = (facing.perpendicular(), F64(outsets.size))
  ahead = room.ahead_of(hub, facing)
  height = ahead.extent(hub, facing)
  (to_left, to_right) = (ahead.extent(hub, left), ahead.extent(hub, -left))
  List.filled_by(outsets.size, nth => {
    outset = outsets[nth]

    // A twig that lay flat would look straight.
    widest_slant = if outset.gesture == :spray { 1.52 } else { 1.34 }
    slant = widest_slant * (count - 1 - 2 * F64(nth)) / count
    out = left * (slant.sin() * min(if slant > 0 { to_left } else { to_right }, 1.5 * height))
    onward = facing * (slant.cos() * height)
    bend = match outset.gesture {
      :split => out * 0.95
      :fan => onward * 0.9
      :spray => plane.point(0, 0)
    }

    (door, step) = (outset.door(), out + onward - bend)
    t = 0.92 * min(room.reach(door, step, bend), 1.2)
    knots: List<Knot> = [
      Knot { at: outset.fork.at },
      Knot { at: door, ahead: step * (t / 3) },
      Knot { at: door + step * t + bend * (t * t), back: (step + bend * (2 * t)) * (-t / 3) },
    ]
    knots
  })
}

// Points that the course lies among.
pub fn hull(knots: [Knot]) -> List<Point> {
  knots.flat_map(knot => {
    near: List<Point> = [knot.at + knot.back, knot.at, knot.at + knot.ahead]
    near
  })
}
