// In a small temple every route is there to be followed, so those that would run along together are
// nudged apart. Their forks and perches stay where they are.
import ../getaway { Load }
import ../slate/curves { Knot }
import ../slate/limbs { Limb }
import ../slate/plane { Point, ease, heading, point, up }
import ./climb { Climb }
import ./temple { Temple, most_followed }

// A short, straight piece of a branch.
pub data Dash { at: Point, way: Point, length: F64, width: F64 }

// Cuts a course into dashes of about this length.
pub fn dashes(knots: [Knot], width: F64, length: F64) -> List<Dash> {
  var cut = List<Dash>(), from = knots[0].at
  for nth in 1..knots.size {
    (before, after) = (knots[nth - 1], knots[nth])

    // A very fine zigzag is taken several corners at a time.
    if (after.at - from).length() < length / 2 and nth < knots.size - 1 { continue }
    count = ((after.at - before.at).length() / length).to_int() else panic("it's on the slate")
    for step in 1..=count + 1 {
      to = curves.along(before, after, F64(step) / F64(count + 1))
      way = heading(to - from)
      cut.push(Dash { at: from.mix(to, 0.5), way, length: (to - from).dot(way), width })
      from = to
    }
  }

  cut
}

// How far a point is to the side of this dash's middle line. It's none if it isn't level with it.
pub fn Dash.aside(self, at: Point, overhang: F64 = 0) -> F64? {
  step = at - @at
  if step.dot(@way).abs() > @length / 2 + overhang { none } else { @way.cross(step).abs() }
}

// Dashes in order of height. None of them reaches farther than `reach` from its middle.
pub type Traffic { dashes: List<Dash>, reach: F64 }

pub fn Traffic.new(take all: List<Dash>) -> Traffic {
  all.sort_by(dash => dash.at.y)
  reach = all.map(dash => (dash.width + dash.length) / 2).max() else 0
  Traffic { dashes: all, reach }
}

// These include all the dashes that come within this distance of a point.
pub fn Traffic.near(self, at: Point, distance: F64) -> [Dash] {
  first = @dashes.partition_point(dash => dash.at.y < at.y - distance - @reach)
  @dashes[first..@dashes.partition_point(dash => dash.at.y < at.y + distance + @reach)]
}

const dash_length = 36.0

// The routes take turns to move out of the others' way, by this much in each round.
const nudges: List<F64> = [50, 32, 20, 12, 16, 7, 4, 2]

pub fn spread(edit plan: Climb) {
  if plan.temple.monkeys > most_followed { return }
  lanes = plan.limbs.map(limb => {
    Lane { temple: plan.temple, load: limb.load, width: limb.width, home: with_midpoints(limb) }
  })

  var courses = lanes.map(lane => lane.home), taken = lanes.map(lane => lane.taken_by(lane.home))
  for nudge in nudges {
    for at, lane in lanes {
      var others = List<Dash>()
      for other in 0..lanes.size {
        if not lanes[other].load.overlaps(lane.load) { others.extend(taken[other]) }
      }

      lane.improve(edit courses[at], lane.in_sight(courses[at], others), nudge)
      taken[at] = lane.taken_by(courses[at])
    }
  }

  for at, course in courses {
    if course != lanes[at].home { plan.limbs[at].knots = course }
  }
}

// The same course, with a knot to move halfway along each long curve.
fn with_midpoints(limb: Limb) -> List<Knot> {
  if limb.load.handoffs > 0 { return limb.knots }
  var knots: List<Knot> = [limb.knots[0]]
  for next in limb.knots[1..] {
    last = knots[knots.size - 1]
    if (next.at - last.at).length() < 150 {
      knots.push(next)
      continue
    }

    ahead = ((next.at - last.at) * 2 + next.back - last.ahead) * 0.125
    knots[knots.size - 1].ahead = last.ahead * 0.5
    knots.push(Knot { at: curves.along(last, next, 0.5), back: -ahead, ahead })
    knots.push(Knot { ..next, back: next.back * 0.5 })
  }

  knots
}

// One branch, and the course that it would take if it were alone.
data Lane { temple: Temple, load: Load, width: F64, home: List<Knot> }

// What the others have to keep clear of: the branch, and any monkey at its end.
fn Lane.taken_by(self, knots: [Knot]) -> List<Dash> {
  var taken = dashes(knots, @width, dash_length)
  if @load.is_tip() {
    taken.push(Dash { at: knots[knots.size - 1].at + up * 25, way: up, length: 70, width: 40 })
  }

  taken
}

fn Lane.in_sight(self, knots: [Knot], others: [Dash]) -> Traffic {
  var left = F64.infinity(), right = -F64.infinity()
  for knot in knots {
    left = min(left, knot.at.x)
    right = max(right, knot.at.x)
  }

  Traffic(others.filter(dash => left - 250 < dash.at.x < right + 250))
}

// The knots from `first` up to `end` may move together, in any of these directions.
data Run { first: Int, end: Int, ways: List<Point> }

// A course's inner knots move all together, and then by ones and twos. A zigzag still leaves and
// reaches its forks as it did, though it may turn sooner or later.
fn Lane.runs(self) -> List<Run> {
  is_zigzag = @load.handoffs > 0
  low = if is_zigzag { 2 } else { 1 }
  high = @home.size - if is_zigzag and not @load.is_tip() { 2 } else { 1 }
  any_way: List<Point> = [point(1, 0), point(-1, 0), up, -up]
  var runs: List<Run> = [Run { first: low, end: high, ways: any_way }]
  if is_zigzag {
    onward = heading(@home[1].at - @home[0].at)
    runs.push(Run { first: 1, end: 2, ways: [onward, -onward] })
  }

  // A very fine zigzag is as good as a line, and has too many corners to try.
  if @load.handoffs > 100 { return runs }
  for first in low..high {
    for end in first + 1..=min(first + 2, high) {
      aside = heading(@home[end].at - @home[first - 1].at).perpendicular()
      runs.push(Run { first, end, ways: if is_zigzag { any_way } else { [aside, -aside] } })
    }
  }

  runs
}

fn Lane.improve(self, edit knots: List<Knot>, traffic: Traffic, nudge: F64) {
  for run in @runs() {
    var least = @trouble(knots, run, traffic)
    if least < 1 { continue }
    for way in run.ways {
      moved = nudged(knots, run, way * nudge)
      trouble = @trouble(moved, run, traffic)
      if trouble < least {
        least = trouble
        knots = moved
      }
    }
  }
}

// Knots near the ends of a course move less.
fn nudged(knots: [Knot], run: Run, step: Point) -> List<Knot> {
  var moved = copy knots
  for edit knot in moved[run.first..run.end] {
    from_ends = min((knot.at - knots[0].at).length(), (knot.at - knots[knots.size - 1].at).length())
    knot.at += step * ease(0, 120, from_ends)
  }

  moved
}

// How badly placed the legs on either side of a run of knots are.
fn Lane.trouble(self, knots: [Knot], run: Run, traffic: Traffic) -> F64 {
  var trouble = 0.0
  for at in run.first..=run.end {
    (leg, was) = (knots[at].at - knots[at - 1].at, @home[at].at - @home[at - 1].at)

    // A route still climbs, stays on the slate, and keeps any swing that's wide enough to show.
    if leg.y < min(was.y, was.y / 4) or knots[at].at.x.abs() > 1400 { return F64.infinity() }
    if @load.handoffs > 0 and was.x.abs() > @width and leg.x / was.x < 0.6 { return F64.infinity() }
    trouble += 0.6 * (leg - was).length_squared() / (was.length() + 1)
    trouble += 0.0003 * (knots[at].at - @home[at].at).length() * was.length()
  }

  for dash in dashes(knots[run.first - 1..run.end + 1], @width, dash_length) {
    in_the_sky = (@temple.draw_in(dash.at, @width) - dash.at).length()
    trouble += dash.length * (0.2 * in_the_sky + dash.crowding(traffic))
  }

  trouble
}

// Routes that cross are hardly crowded. Those that run along together are, and most of all if
// they're as wide as each other, since one then hides the other altogether.
fn Dash.crowding(self, traffic: Traffic) -> F64 {
  var crowding = 0.0
  for other in traffic.near(@at, 0.7 * @width + 30) {
    apart = other.aside(@at) else continue
    closeness = 1 - apart / (0.7 * (@width + other.width) + 12)
    if closeness < 0 { continue }
    likeness = min(@width, other.width) / max(@width, other.width)
    crowding += (closeness + 8 * likeness * closeness.powi(8)) * @way.dot(other.way).powi(8)
  }

  crowding
}
