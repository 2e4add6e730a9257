// The course that one branch of a study takes through its room.
import ../grammar { Gesture }
import ../slate/curves { Joint, Knot }
import ../slate/plane { Point, angle, heading, point, turned }
import ./room { Room }

// Where a branch leaves its fork. It first runs straight on for the length of `stub`, which rounds
// off its turn, and only then is in its own room.
pub data Outset { fork: Joint, stub: F64, gesture: Gesture }

pub fn Outset.door(self) -> Point { @fork.at + @fork.heading * @stub }

// Goes from a point in the room toward another, and stops short of any wall.
fn toward(room: Room, from: Point, to: Point) -> Point {
  from.mix(to, min(0.9 * room.reach(from, to - from), 1))
}

// The point that a course bows toward. A split sets out the way its fork faces and bends away, a
// fan goes out and then up, and a spray is straight.
fn bow(room: Room, outset: Outset, goal: Point) -> Point {
  door = outset.door()
  halfway = door.mix(goal, 0.5)
  slant = angle(goal - door, outset.fork.heading)
  inward = (goal - door).perpendicular() * (0.55 * slant).clamp(-0.32, 0.32)
  match outset.gesture {
    :split => toward(room, halfway, halfway + inward)
    :fan => toward(room, halfway, halfway - inward)
    :spray => halfway
  }
}

// One curve to the goal. It turns no farther than `most_turn` from the straight way as it arrives,
// and all of it is behind the line across its end.
pub fn sweep(room: Room, outset: Outset, goal: Point, most_turn: F64) -> List<Knot> {
  door = outset.door()
  straight = heading(goal - door)
  turn = angle(straight, goal - bow(room, outset, goal))
  arrival = turned(straight, turn.clamp(-most_turn, most_turn))
  handle = bow(room.ahead_of(goal, -arrival), outset, goal)
  last_handle = toward(room, goal, goal - arrival * ((goal - door).length() * 0.35))
  [
    Knot { at: outset.fork.at },
    Knot { at: door, ahead: (handle - door) * (2.0 / 3) },
    Knot { at: goal, back: last_handle - goal },
  ]
}

// The courses of twigs that all leave one fork, from left to right. They share its room, since slim
// rooms of their own would leave them no space to bend. Each is the same parabola, stretched less
// far to the left than the one before it, so they nest.
pub fn tuft(room: Room, hub: Point, outsets: [Outset]) -> List<List<Knot>> {
  facing = outsets[0].fork.heading
  (left, count) = (facing.perpendicular(), F64(outsets.size))
  ahead = room.ahead_of(hub, facing)
  height = ahead.extent(hub, facing)
  breadths = [left, -left].map(way => {
    breadth = min(ahead.extent(hub, way), 1.5 * height)

    // Only a split sets out upright, and so gets past the wall beside it.
    if outsets[0].gesture == :split { breadth } else { min(breadth, 2.2 * room.reach(hub, way)) }
  })

  // A crowd of twigs would lie on one another as they set out, if they bent as much as a few do.
  curl = plane.mix(0.95, 0.6, plane.ease(30, 300, count))
  List.filled_by(outsets.size, nth => {
    outset = outsets[nth]

    // A twig that lay flat would look straight.
    widest_slant = match outset.gesture {
      :split => 1.34
      :fan => 1.12
      :spray => 1.52
    }

    slant = widest_slant * (count - 1 - 2 * F64(nth)) / count
    out = left * (slant.sin() * breadths[if slant > 0 { 0 } else { 1 }])
    onward = facing * (slant.cos() * height)
    bend = match outset.gesture {
      :split => out * curl
      :fan => onward * curl
      :spray => point(0, 0)
    }

    (door, step) = (outset.door(), out + onward - bend)
    t = 0.92 * min(room.reach(door, step, bend), 1.2)
    knots: List<Knot> = [
      Knot { at: outset.fork.at },
      Knot { at: door, ahead: step * (t / 3) },
      Knot { at: door + step * t + bend * (t * t), back: (step + bend * (2 * t)) * (-t / 3) },
    ]
    knots
  })
}

// A route with up to this many handoffs has them all open enough to count.
pub const countable = 20

// A course with a corner at each handoff. It sets out as its fork's other shares do, and then
// swings from side to side of the straight way, always getting nearer to the goal.
pub fn zigzag(room: Room, outset: Outset, goal: Point, handoffs: Size, is_tip: Bool) -> List<Knot> {
  door = outset.door()
  (way, length, count) = (heading(goal - door), (goal - door).length(), F64(handoffs))
  left = way.perpendicular()

  // In a slim room the corners keep to the far end, where they can be sharp. The last leg is
  // longer, to straighten up for a fork or to get clear of the monkey.
  far = door.mix(goal, 0.75)
  last_leg = if is_tip { 1.6 } else { 1.4 }
  stride = min(
    length / (count - 1 + last_leg + max(0.25 * count, 1.2)),
    min(room.reach(far, left), room.reach(far, -left)),
  )

  widest = max(1.1 * stride, length * if is_tip { 0.6 } else { 0.16 })
  var side = if way.cross(bow(room, outset, goal) - door) < -1e-9 { 1.0 } else { -1.0 }
  var knots: List<Knot> = [Knot { at: outset.fork.at }, Knot { at: door }]
  for to_come in reverse 0..handoffs {
    middle = goal - way * (stride * (F64(to_come) + last_leg))
    knots.push(Knot {
      at: middle + left * (side * min(widest, 0.62 * room.reach(middle, left * side))),
    })

    side = -side
  }

  first = knots[2].at
  handle = bow(room.ahead_of(first, -way), outset, first)
  knots[1].ahead = (handle - door) * (2.0 / 3)
  knots[2].back = (handle - first) * (2.0 / 3)
  knots.push(Knot { at: goal, back: way * if is_tip { 0.0 } else { -0.8 * stride } })
  knots
}

// A zigzag's corner, which points this way. `depth` is from the line between the corners on either
// side of it, and `stride` is half of that line.
pub data Corner { at: Point, outward: Point, depth: F64, stride: F64 }

pub fn Corner.opening(self) -> F64 { min(@depth, @stride) }

// One zigzag's paw prints are alike. They're smaller if its corners are close together, or if it
// swings so little that they'd reach the next branch's.
pub fn paw_size(corners: [Corner]) -> F64 {
  var stride = F64.infinity(), depth = 0.0
  for corner in corners {
    stride = min(stride, corner.stride)
    depth = max(depth, corner.depth)
  }

  min(min(stride / 34, depth / 85), 1.6)
}

pub fn corners(knots: [Knot]) -> List<Corner> {
  List.filled_by(knots.size - 3, nth => {
    (before, at, after) = (knots[nth + 1].at, knots[nth + 2].at, knots[nth + 3].at)
    Corner {
      at,
      outward: heading(heading(at - before) + heading(at - after)),
      depth: heading(after - before).cross(at - before).abs(),
      stride: (after - before).length() / 2,
    }
  })
}

// Where a twig would end if it were shortened.
pub fn short_end(knots: [Knot], kept: F64) -> Point {
  if knots.size == 3 { return curves.along(knots[1], knots[2], kept) }
  knots[1].at.mix(knots[knots.size - 1].at, kept.sqrt())
}

// The first part of a twig's course. A zigzag keeps all of its corners, so it shrinks instead, and
// by less.
pub fn shortened(knots: [Knot], kept: F64) -> List<Knot> {
  (door, end) = (knots[1], knots[2])
  if knots.size > 3 {
    scale = kept.sqrt()
    return [knots[0]] + knots[1..].map(knot => {
      Knot { at: door.at.mix(knot.at, scale), back: knot.back * scale, ahead: knot.ahead * scale }
    })
  }

  at = short_end(knots, kept)
  first_handle = door.at + door.ahead
  last_handle = door.at.mix(first_handle, kept).mix(first_handle.mix(end.at + end.back, kept), kept)
  [knots[0], Knot { ..door, ahead: door.ahead * kept }, Knot { at, back: last_handle - at }]
}

// Points that the course lies among.
pub fn hull(knots: [Knot]) -> List<Point> {
  knots.flat_map(knot => {
    near: List<Point> = [knot.at + knot.back, knot.at, knot.at + knot.ahead]
    near
  })
}
