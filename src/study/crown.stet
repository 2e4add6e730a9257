// Spreads one platter's getaway over the slate. The trunk has all of it for its room. A branch goes
// part of the way into its room and forks, and what's left is cut up among its shares, so that no
// branch can cross another.
import math { pi }
import ../banquet { Banquet }
import ../getaway { Branch }
import ../slate/curves { Joint, Knot }
import ../slate/limbs { Limb, width_of }
import ../slate/plane { Point, angle, heading, mix, point, turned, up }
import ../slate/tables { Place, table_top }
import ./boughs { Outset, countable }
import ./room { Room }
import ./seats { Seat }

pub const place = Place { at: point(0, table_top + 26), width: 520 }

pub data Crown { mouthful_width: F64, limbs: List<Limb>, seats: List<Seat> }

// A dome, which comes to a point at the platter and leaves the slate's corners for the captions.
fn whole_room() -> Room {
  var vertices: List<Point> = [place.at]
  for degrees in -36..=216 by 12 {
    way = turned(point(1, 0), F64(degrees).to_radians())
    squared = way.map(part => if part < 0 { -(-part).pow(0.75) } else { part.pow(0.75) })
    vertices.push(point(1410 * squared.x, 630 + 1110 * squared.y))
  }

  Room(vertices)
}

// What a branch needs, with all that grows from it. `room` is in monkeys' worths, and `handoffs` is
// the most on any route.
data Needs { room: F64, handoffs: Int, shares: List<Needs> }

fn Needs.room_above(self) -> F64 { @shares.sum(share => share.room) }

fn Needs.new(branch: Branch) -> Needs {
  shares = branch.shares.map(share => Needs(share))
  Needs {
    room: max(shares.sum(share => share.room), 1) + 0.2 * F64(min(branch.load.handoffs, countable)),
    handoffs: branch.load.handoffs + (shares.map(share => share.handoffs).max() else 0),
    shares,
  }
}

// How far into their rooms branches usually go, if they end in a tuft of twigs and if they don't,
// and how far they may turn as they arrive. The handsomest habit is first.
table Habit | to_tuft: F64 | to_fork: F64 | turn: F64 {
  graceful  | 0.42         | 0.34         | 0.4
  upright   | 0.35         | 0.34         | 0.2
  bushy     | 0.27         | 0.34         | 0.2
  compact   | 0.33         | 0.28         | 0.2
  leggy     | 0.27         | 0.42         | 0.2
  tall      | 0.35         | 0.40         | 0.1
  squat     | 0.24         | 0.27         | 0.1
  stiff     | 0.31         | 0.31         | 0
  wiry      | 0.20         | 0.37         | 0.1
}

// A crown at one width of a mouthful, which has to be divided by `strain` if that's above 1.
type Draft {
  platter: Size,
  habit: Habit,
  mouthful_width: F64,
  limbs: List<Limb> = [],
  strain: F64 = 0,
}

// If some monkey has to be drawn small, another habit may leave it more room.
pub fn plan(meal: Banquet, platter: Size) -> Crown uses nothing {
  trunk = meal.trunks[platter]
  needs = Needs(trunk)
  var tried = List<Crown>()
  for habit in Habit.all {
    crown = fit(trunk, needs, platter, habit)
    if seats.are_roomy(crown.seats) { return crown }
    tried.push(crown)
  }

  tried.max_by(crown => seats.least_height(crown.seats)) else panic("there are habits")
}

// The branches are as stout as they can be while every fork fits in its room, and zigzags are open.
fn fit(trunk: Branch, needs: Needs, platter: Size, habit: Habit) -> Crown {
  stoutest_trunk = min(30 * F64(trunk.monkeys()).pow(0.45), 190)
  var mouthful_width =
    min(stoutest_trunk / F64(trunk.load.mouthfuls), 80 / F64(largest_helping(trunk)))
  loop {
    var draft = Draft { platter, habit, mouthful_width }
    outset = Outset { fork: Joint { at: place.at, heading: up }, stub: 40, gesture: :split }
    draft.add(trunk, needs, whole_room(), Attachment { parent: none, outset, is_mirrored: false })
    seated = seats.settle(edit draft.limbs)

    // A tree isn't thinned to nothing for the sake of zigzags that are too long to count.
    trunk_width = draft.limbs[0].width
    for_zigzags = draft.zigzag_strain()
    strain = max(
      draft.strain,
      if needs.handoffs > countable { min(for_zigzags, trunk_width / 14) } else { for_zigzags },
    )
    if strain <= 1 {
      return Crown { mouthful_width, limbs: draft.limbs, seats: seated }
    }

    mouthful_width *= max(0.93 / strain, 0.2)
  }
}

fn largest_helping(branch: Branch) -> Size {
  branch.shares.map(share => largest_helping(share)).max() else branch.load.mouthfuls
}

// A zigzag is open if it's no more than half as thick as the opening of each corner.
fn Draft.zigzag_strain(self) -> F64 {
  var strain = 0.0
  for limb in @limbs {
    for corner in boughs.corners(limb.knots) {
      strain = max(strain, 2 * limb.width / corner.opening())
    }
  }

  strain
}

// Where a branch joins the tree. Its shares go from left to right, unless it's mirrored.
data Attachment { parent: Size?, outset: Outset, is_mirrored: Bool }

// One share of a fork. `part` is its fraction of the fork's room.
data Shoot { at: Size, part: F64, outset: Outset, width: F64 }

// This goes by room, which mostly follows the monkeys above a share, and not by food.
fn Shoot.takes_most_of_room(self) -> Bool { @part > 0.8 }

fn Draft.add(edit self, branch: Branch, needs: Needs, room: Room, attachment: Attachment) {
  width = width_of(branch.load, @mouthful_width)
  knots = @course(branch, needs, room, attachment.outset)
  parent = @limbs.size
  @limbs.push(Limb {
    platter: @platter,
    parent: attachment.parent,
    load: branch.load,
    width,
    knots,
  })

  gesture = branch.load.gesture else return
  fork = Joint { at: knots[knots.size - 1].at, heading: curves.final_heading(knots) }
  length = (fork.at - attachment.outset.door()).length()
  stub = min(min(width, length), room.reach(fork.at, fork.heading)) * 0.02
  outset = Outset { fork, stub, gesture }

  // A fork that's too wide is squeezed, so that the rest of this draft can still be measured.
  allowed = widest_fork(room, outset)
  @strain = max(@strain, width / allowed)
  shoots = line_up(branch, needs, outset, min(width, allowed), attachment.is_mirrored)
  if ends_in_tuft(branch) {
    for nth, twig in boughs.tuft(room, outset.door(), shoots.map(shoot => shoot.outset)) {
      load = branch.shares[shoots[nth].at].load
      twig_width = width_of(load, @mouthful_width)
      @limbs.push(Limb { platter: @platter, parent, load, width: twig_width, knots: twig })
    }

    return
  }

  // A clearing around the platter leaves room for the trunk's name.
  var stem = boughs.hull(knots)
  if attachment.parent is none {
    stem.extend([place.at - point(290, 0), place.at + point(290, 0)])
  }

  for nth, own_room in carve_rooms(room, outset, shoots, stem) {
    shoot = shoots[nth]

    // A trunk that's only nibbled would otherwise have all of its twigs on one side.
    share = branch.shares[shoot.at]
    is_mirrored = shoot.takes_most_of_room()
      and passes_on_three_quarters_of_food(share)
      and not attachment.is_mirrored
    onward = Attachment { parent, outset: shoot.outset, is_mirrored }
    @add(share, needs.shares[shoot.at], own_room, onward)
  }
}

// One share gets that much at this branch's own fork. The fork that it came from has no say.
fn passes_on_three_quarters_of_food(branch: Branch) -> Bool {
  branch.shares.any(share => 4 * share.load.mouthfuls >= 3 * branch.load.mouthfuls)
}

fn ends_in_tuft(branch: Branch) -> Bool {
  branch.shares.all(share => share.is_tip() and share.load.handoffs == 0)
}

// A branch heads for the middle of its room.
fn Draft.course(self, branch: Branch, needs: Needs, room: Room, outset: Outset) -> List<Knot> {
  door = outset.door()
  way = heading(room.middle() - door)
  depth = room.reach(door, way)
  handoffs = branch.load.handoffs
  if branch.is_tip() {
    goal = door + way * (0.88 * depth)
    if handoffs > 0 { return boughs.zigzag(room, outset, goal, handoffs, true) }
    return boughs.sweep(room, outset, goal, 1)
  }

  // It forks later in a slim room, and sooner if little is taken from it.
  slimness = (depth * depth / room.area() / 1.6).pow(0.35).clamp(0.8, 1.2)
  taken =
    1 - (needs.shares.map(share => share.room).max() else panic("it forks")) / needs.room_above()
  var usual = slimness * min(taken * (1 + 3.6 * taken), 1)
  usual *= if ends_in_tuft(branch) { @habit.to_tuft } else { @habit.to_fork }

  // A tuft doesn't reach back, so one that's the whole tree has to start low to fill the slate.
  is_trunk = @limbs.is_empty()
  if is_trunk and ends_in_tuft(branch) { usual /= 2 }

  // A thick branch needs some length to turn in, and the trunk has to rise clear of its platter.
  width = width_of(branch.load, @mouthful_width)
  turn = angle(outset.fork.heading, way).abs()
  least = if is_trunk { 240 } else { 1.2 * width * turn }
  length = min(max(usual * depth, least), 0.6 * depth)
  if handoffs > 0 {
    wanted = depth * min(F64(handoffs) / F64(needs.handoffs + 5), 0.48)
    return boughs.zigzag(room, outset, door + way * max(length, wanted), handoffs, false)
  }

  // A fork that faced a wall would leave its shares cramped.
  most_turn = min(0.4 * length / width, @habit.turn * if ends_in_tuft(branch) { 0.35 } else { 1.0 })
  boughs.sweep(room, outset, door + way * length, most_turn)
}

fn widest_fork(room: Room, outset: Outset) -> F64 {
  left = outset.fork.heading.perpendicular()
  beside =
    [outset.fork.at, outset.door()].map(at => min(room.reach(at, left), room.reach(at, -left)))
  1.7 * min(beside[0], beside[1])
}

// Sets the shares edge to edge across a branch's end, from left to right.
fn line_up(
  branch: Branch,
  needs: Needs,
  outset: Outset,
  width: F64,
  is_mirrored: Bool,
) -> List<Shoot> {
  (count, all_room) = (branch.shares.size, needs.room_above())
  var edge = width / 2
  List.filled_by(count, nth => {
    at = if is_mirrored { count - 1 - nth } else { nth }
    food = F64(branch.shares[at].load.mouthfuls) / F64(branch.load.mouthfuls)
    start = outset.fork.at + outset.fork.heading.perpendicular() * (edge - food * width / 2)
    edge -= food * width
    Shoot {
      at,
      part: mix(needs.shares[at].room / all_room, food, 0.1),
      outset: Outset { ..outset, fork: Joint { ..outset.fork, at: start } },
      width: food * width,
    }
  })
}

// Gives each share a slice of the room ahead of the fork. The two outermost also get what they can
// of the room behind it, on their own side of `stem`, whose points enclose the way to the fork.
fn carve_rooms(room: Room, outset: Outset, shoots: [Shoot], stem: [Point]) -> List<Room> {
  (hub, facing, last) = (outset.door(), outset.fork.heading, shoots.size - 1)
  ahead = room.ahead_of(hub, facing)
  var weights = shoots.map(shoot => shoot.part)
  behind = [(0, 1.0), (last, -1.0)].map(((nth, side)) => {
    swept_back(room, shoots[nth], side, stem, widest_sweep).ahead_of(hub, -facing).area()
  })

  area = ahead.area() + behind.sum()
  weights[0] = max(weights[0] - behind[0] / area, 0.4 * weights[0])
  weights[last] = max(weights[last] - behind[1] / area, 0.4 * weights[last])
  cuts = room.cuts(hub, facing, weights)
  List.filled_by(shoots.size, nth => {
    own = shoots[nth].outset
    to_edge = facing.perpendicular() * (shoots[nth].width / 2)

    // A room is convex, so it can't go more than half a turn back from its cut.
    if nth == 0 {
      swept_back(room, shoots[nth], 1, stem, pi + angle(facing, cuts[0]))
        .left_of(own.door() - to_edge, cuts[0])
    } else {
      wide = if nth == last {
        swept_back(room, shoots[nth], -1, stem, pi - angle(facing, cuts[nth - 1]))
      } else {
        ahead.left_of(own.door() - to_edge, cuts[nth])
      }

      wide.left_of(own.door() + to_edge, -cuts[nth - 1])
    }
  })
}

const widest_sweep = 2.8

// Cuts the room along a line from an outermost share's door, which points back on its side (1 for
// left, and -1 for right) by no more than this angle, and keeps clear of the stem.
fn swept_back(room: Room, shoot: Shoot, side: F64, stem: [Point], most: F64) -> Room {
  (outset, facing) = (shoot.outset, shoot.outset.fork.heading)

  // A share with most of the room forks again so soon that it needs its wall to be square.
  var sweep = if shoot.takes_most_of_room() { pi / 2 } else { min(most, widest_sweep) }
  for at in stem {
    sweep = min(sweep, pi + side * angle(-facing, at - outset.door()) - 0.3)
  }

  room.left_of(outset.door(), turned(facing, side * max(sweep, pi / 2)) * -side)
}
