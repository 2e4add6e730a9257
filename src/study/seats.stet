// Shortens a study's twigs, where that gives their monkeys more room, and sizes each monkey so that
// it hides no other.
import ../slate/limbs { Limb }
import ../slate/plane { Point }
import ./boughs

// `tip` is a position in the list of limbs.
pub data Seat { tip: Size, height: F64 }

// The greatest height at which monkeys at these two points are clear of each other. With its tail
// and its lean, a monkey is 1.25 times its height across, and 1.45 times from top to bottom.
fn headroom(one: Point, other: Point) -> F64 {
  max((one.x - other.x).abs() / 1.25, (one.y - other.y).abs() / 1.45)
}

fn headroom_in_frame(at: Point) -> F64 { min((1450 - at.x.abs()) / 0.63, 1795 - at.y) }

// Each monkey is compared with all the others, which would be slow for more than this many.
const most_compared = 1000

// A twig keeps enough of its length to show its shape.
const shortest_twig = 0.36
const stops = 17

fn kept_at(stop: Int) -> F64 { plane.mix(1, shortest_twig, F64(stop) / F64(stops - 1)) }

fn wanted_height(monkeys: Size) -> F64 {
  min(780 / F64(monkeys).sqrt(), 170 / F64(monkeys).pow(0.14))
}

pub fn least_height(seats: [Seat]) -> F64 {
  seats.map(seat => seat.height).min_by(it => it) else panic("a getaway has a monkey")
}

pub fn are_roomy(seats: [Seat]) -> Bool {
  seats.size > most_compared or least_height(seats) > 0.75 * wanted_height(seats.size)
}

pub fn settle(edit limbs: [Limb]) -> List<Seat> {
  var tips = List<Size>()
  for at, limb in limbs {
    if limb.is_tip() { tips.push(at) }
  }

  wanted = wanted_height(tips.size)
  is_compared = tips.size <= most_compared
  kept = if is_compared {
    places = tips.map(
      tip => List.filled_by(stops, stop => boughs.short_end(limbs[tip].knots, kept_at(stop)))
    )

    // A monkey that moved in among zigzags would hide them, so there they settle for less.
    spread(
      places,
      tips.map(tip => limbs[tip].start()),
      if tips.any(tip => limbs[tip].load.handoffs > 0) { wanted / 2 } else { wanted },
    ).map(kept_at)
  } else {
    // Steps of the golden ratio keep neighbors apart, and never repeat.
    List.filled_by(tips.size, nth => {
      turns = F64(nth) * 0.618033988749895
      plane.mix(1, shortest_twig, turns - turns.floor())
    })
  }

  for nth, tip in tips {
    limbs[tip].knots = boughs.shortened(limbs[tip].knots, kept[nth])
  }

  if not is_compared { return tips.map(tip => Seat { tip, height: 0.7 * wanted }) }
  most = tallest(limbs, tips.map(tip => limbs[tip].end()), wanted)

  // Those with room to spare don't tower over the rest.
  usual = 1.1 * most.sorted_by(it => it)[most.size / 2]
  List.filled_by(tips.size, nth => Seat { tip: tips[nth], height: min(most[nth], usual) })
}

// How tall the monkey at each place may be. It also shrinks, up to a point, to show a zigzag's
// corner.
fn tallest(limbs: [Limb], places: [Point], wanted: F64) -> List<F64> {
  corners = limbs
    .filter(limb => 0 < limb.load.handoffs <= boughs.countable)
    .flat_map(limb => boughs.corners(limb.knots))
  List.filled_by(places.size, nth => {
    var height = wanted
    for corner in corners {
      step = corner.at - places[nth]
      height = min(height, max(step.x.abs() / 0.62, max(step.y, step.y / -0.45)))
    }

    height = min(max(height, 0.3 * wanted), headroom_in_frame(places[nth]))
    for other, at in places {
      if other != nth { height = min(height, headroom(places[nth], at)) }
    }

    height
  })
}

// Chooses one of each monkey's places. They take turns to move to where they're least crowded,
// and would rather not sit on their own forks.
fn spread(places: [List<Point>], forks: [Point], wanted: F64) -> List<Int> {
  var chosen = places.map(_ => 0), taken = places.map(own => own[0])
  for _ in 0..8 {
    for nth, own in places {
      near = neighbors(taken, nth, own, 2 * wanted)
      costs = List.filled_by(own.size, stop => {
        var cost = 0.1 * F64(stop) + crowding(headroom_in_frame(own[stop]), wanted)
        cost += min(crowding(headroom(own[stop], forks[nth]), wanted), 2)
        for at in near { cost += crowding(headroom(own[stop], at), wanted) }
        cost
      })

      chosen[nth] = costs.find_min_by(it => it) else panic("a twig has its stops")
      taken[nth] = own[chosen[nth]]
    }
  }

  chosen
}

// The other monkeys that might be within this distance of one monkey's places.
fn neighbors(taken: [Point], nth: Size, own: [Point], distance: F64) -> List<Point> {
  var low = own[0], high = own[0], near = List<Point>()
  for at in own {
    low = low.min(at)
    high = high.max(at)
  }

  for other, at in taken {
    is_near =
      low.x - distance < at.x < high.x + distance and low.y - distance < at.y < high.y + distance
    if is_near and other != nth { near.push(at) }
  }

  near
}

// It rises so steeply that the tightest squeeze outweighs the others.
fn crowding(headroom: F64, wanted: F64) -> F64 {
  if headroom > 1.3 * wanted { 0 } else { (wanted / headroom).powi(8) }
}
