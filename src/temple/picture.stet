// The picture of the whole banquet's getaway up the temple, as SVG.
import markup
import random { Rng }
import ../banquet { Banquet }
import ../slate/lettering
import ../slate/plane { point }
import ../slate/slate { Picture }
import ../slate/svg
import ../slate/tables { Place }
import ../slate/trace
import ./climb { Climb }
import ./crowd
import ./prints
import ./seams
import ./smudges

// If a mouthful is traced, the tree is dimmed and that one route is gone over in white.
pub fn draw(meal: Banquet, seed: Int, traced: Int? = none) -> Text uses nothing {
  plan = climb.plan(meal, seed)
  paw_prints = prints.place(plan)
  var rng = random.stream(seed, 2)
  picture = Picture {
    subject: meal.summary(),
    backdrop: [slate.background(edit rng), smudges.draw(plan, edit rng)],
    branches: [tree(meal, plan), seams.draw(meal, plan)],
    figures: [
      draw_tables(meal, plan.places, edit rng),
      trace.highlight(plan.limbs, traced),
      prints.draw(paw_prints),
      crowd.draw(meal, plan, paw_prints, traced, edit rng),
    ],
  }

  picture.into_svg(traced)
}

// The tree is drawn in units of one mouthful's width, so a branch's stroke-width is exactly the
// number of mouthfuls that it carries.
fn tree(meal: Banquet, plan: Climb) -> Html {
  var getaways = meal.platters.map(_ => List<Html>())
  for limb in plan.limbs {
    path = svg.course(limb.knots, plan.mouthful_width)
    getaways[limb.platter].push("<path stroke-width=\"{limb.load.mouthfuls}\" d=\"{path}\"/>\n")
  }

  groups = List.filled_by(getaways.size, at => {
    group: Html =
      "<g stroke=\"{meal.platters[at].chalk.color}\" opacity=\".92\">\n{getaways[at]}</g>\n"
    group
  })

  """
    <g id="tree" fill="none" stroke-linejoin="round" transform="scale({plan.mouthful_width})">
    {groups}</g>
    """
}

const usual_table = 560.0

fn draw_tables(meal: Banquet, places: [Place], edit rng: Rng) -> Html {
  var parts = List<Html>(), left = places[0].left()
  for at, place in places {
    // A table ends between two platters, unless that would leave a stub of a table at the end.
    is_last = at == places.size - 1
    if is_last or (place.right() - left > usual_table and place.right() < 1050) {
      parts.push(tables.table_between(left + 7, place.right() - 7, edit rng))
      left = place.right()
    }
  }

  for at, place in places { parts.push(tables.platter(meal, at, place, edit rng)) }

  tables.group(parts + captions(meal, edit rng))
}

fn captions(meal: Banquet, edit rng: Rng) -> List<Html> {
  var lines: List<Html> = [
    lettering.write("the great", point(-950, 1685), 62, edit rng),
    lettering.write("fruit getaway", point(-950, 1583), 70, edit rng),
    lettering.write("phra prang sam yot, lopburi", point(960, 1712), 34, edit rng),
  ]

  for at, count in meal.counts() {
    lines.push(lettering.write(count, point(960, 1650 - 44 * F64(at)), 25, edit rng))
  }

  lines
}
