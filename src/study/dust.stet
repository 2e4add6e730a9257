// The dust under a study's branches, which shows what their widths and their bends can't.
import markup
import math { tau }
import ../grammar { Chalk, Gesture }
import ../slate/curves { Knot }
import ../slate/limbs { Limb }
import ../slate/plane { Point, point, turned }
import ../slate/svg { number, pair }
import ./boughs
import ./crown { Crown }

// A twig may be too thin to see or to point at, so it leaves a faint trail with the same title. In
// a crowd the trails would run together, and in a great one there's no dust at all.
pub fn draw(plan: Crown, chalk: Chalk, title: fn(Limb) -> Text) -> Html {
  widest = min(50 / F64(plan.seats.size).sqrt(), 5)
  if widest < 0.5 { return "" }
  var trails = List<Html>()
  for limb in plan.limbs {
    var width = widest
    for corner in boughs.corners(limb.knots) { width = min(width, corner.opening() / 3) }
    if width <= limb.width { continue }
    trails.push("""
      <path stroke-width="{number(width, 3)}" d="{svg.course(limb.knots, 1, 3)}"><title>{title(limb)}</title></path>

      """)
  }

  var marks = List<Html>()
  for parent, shares in plan.limbs[1..].group_by(limb => limb.parent) {
    stem = plan.limbs[parent else panic("it's a share")]
    gesture = stem.load.gesture else panic("it forks")
    marks.push(fork_mark(gesture, stem.end(), stem.width, shares.map(it => it.knots)))
  }

  """
    <g id="dust" color="{chalk.color}" stroke-linejoin="round">
    <g pointer-events="none">{marks}</g>
    <g id="trails" fill="none" stroke="currentColor" opacity=".24">{trails}</g></g>
    """
}

// Where a fork has many shares, they have little room to bend. So a fan is also webbed between its
// fingers, and a spray has a burst around it.
pub fn fork_mark(gesture: Gesture, hub: Point, width: F64, shares: [List<Knot>]) -> Html {
  lengths = shares.map(knots => (knots[2].at - knots[1].at).length())
  usual = lengths.sorted_by(it => it)[(lengths.size - 1) / 2]
  match gesture {
    :split => ""
    :fan => web(shares, lengths.map(length => min(min(0.5 * usual, 380) / length, 0.7)))
    // On a thick stem that forks again at once, the bursts would run together.
    :spray if usual < 0.6 * width => ""
    :spray => burst(hub, max(0.62 * width, min(0.08 * usual, largest_spark)))
  }
}

// It goes out along the first share, across the others, and back along the last.
fn web(shares: [List<Knot>], reaches: [F64]) -> Html {
  var edge = List<Point>(), last = shares.size - 1
  for step in 0..6 { edge.push(out_on(shares[0], reaches[0] * F64(step) / 6)) }
  for nth, knots in shares { edge.push(out_on(knots, reaches[nth])) }
  for step in reverse 0..6 {
    edge.push(out_on(shares[last], reaches[last] * F64(step) / 6))
  }

  path = edge.map(at => pair(at)).join(" ")
  "<path class=\"web\" d=\"M{path}z\" fill=\"currentColor\" stroke=\"none\" opacity=\".2\"/>\n"
}

fn out_on(knots: [Knot], t: F64) -> Point { curves.along(knots[1], knots[2], t) }

const largest_spark = 30.0

// How far a burst can reach from the end of a branch that's this wide.
pub fn burst_reach(width: F64) -> F64 { max(0.62 * width, largest_spark) + largest_spark }

fn burst(hub: Point, radius: F64) -> Html {
  sparks = List.filled_by(14, nth => {
    way = turned(point(1, 0), tau * F64(nth) / 14)
    length = min(radius, largest_spark) * if nth % 2 == 0 { 1.0 } else { 0.55 }
    spark: Text = "M{pair(hub + way * radius)}l{pair(way * length)}"
    spark
  })

  """
    <path class="burst" d="{sparks.join("")}" stroke="{Chalk.white.color}" stroke-width="{number(min(radius / 6, 4.5), 2)}" stroke-linecap="round" opacity=".8"/>

    """
}
