// Where a route in a small temple still runs in or against another, the thicker one is rubbed out
// along both sides of it, so that it's plain to see there.
import markup
import ../banquet { Banquet }
import ../slate/svg { number, pair }
import ./climb { Climb }
import ./lanes { Dash, Traffic }
import ./temple { most_followed }

const dash_length = 6.0

// How much is rubbed out on each side of a route. It spares most of the branch that it runs in, and
// is too slight to show for a route that's too thin to see.
fn margin(width: F64, host_width: F64) -> F64 { min(min(host_width / 6, 3 * width), 5) }

// The branches are gone over again from the thickest to the thinnest, and each is rubbed out for
// those that are still to come. So a seam never hides a route that's thinner than its own branch.
pub fn draw(meal: Banquet, plan: Climb) -> Html {
  if plan.temple.monkeys > most_followed { return "" }
  limbs = plan.limbs.sorted_by(limb => (-limb.load.mouthfuls, -limb.end().y))
  courses = List.filled_by(limbs.size, at => {
    lanes.dashes(limbs[at].knots, limbs[at].width, dash_length)
  })

  rubbed = List.filled_by(limbs.size, at => {
    (host, traffic) = (limbs[at], Traffic(courses[at]))
    var strokes = List<Html>()
    for later in at + 1..limbs.size {
      width = limbs[later].width
      aside = margin(width, host.width)
      if aside < 0.5 or limbs[later].load.overlaps(host.load) { continue }
      strokes.extend(seams(courses[later], traffic, width + 2 * aside))
    }

    strokes
  })

  if rubbed.all(strokes => strokes.is_empty()) { return "" }
  var marks = List<Html>()
  for at, limb in limbs {
    (color, unit) = (meal.platters[limb.platter].chalk.color, plan.mouthful_width)
    marks.push("""
      <path stroke="{color}" stroke-width="{limb.load.mouthfuls}" transform="scale({unit})" d="{svg.course(limb.knots, unit)}"/>
      {rubbed[at]}
      """)
  }

  "<g id=\"seams\" fill=\"none\" stroke=\"#1d2427\" stroke-linejoin=\"round\">\n{marks}</g>"
}

// A stroke of this width, over each stretch of a course where that would touch its host.
fn seams(course: [Dash], host: Traffic, width: F64) -> List<Html> {
  touches = course.map(dash => {
    host.near(dash.at, width / 2).any(other => {
      other.aside(dash.at, overhang: dash_length / 2) is some(apart)
        and apart < (width + other.width) / 2
    })
  })

  var strokes = List<Html>(), path = ""
  for at, dash in course {
    if not touches[at] { continue }
    half = dash.way * (dash.length / 2)
    if path.is_empty() { path.add("M{pair(dash.at - half)}") }
    path.add("L{pair(dash.at + half)}")
    if touches.get(at + 1) != true {
      strokes.push("<path stroke-width=\"{number(width, 2)}\" d=\"{path}\"/>\n")
      path.clear()
    }
  }

  strokes
}
