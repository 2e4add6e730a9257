// The picture, as SVG.
import markup
import random
import ./banquet { Banquet }
import ./climb { Climb }
import ./grammar { Chalk }
import ./monkeys
import ./seams
import ./slate { Picture }
import ./svg
import ./tables
import ./trace

// If a mouthful is traced, the tree is dimmed and that one route is gone over in white.
pub fn draw(meal: Banquet, seed: Int, traced: Int? = none) -> Text uses nothing {
  plan = climb.plan(meal, seed)
  prints = slate.place_prints(plan)
  var rng = random.stream(seed, 2)
  picture = Picture {
    subject: meal.summary(),
    backdrop: [slate.background(edit rng), slate.dust(plan, edit rng)],
    branches: [tree(meal, plan), seams.draw(meal, plan)],
    figures: [
      tables.draw(meal, plan.places, edit rng),
      trace.highlight(plan.limbs, traced),
      slate.paw_prints(prints),
      monkeys.draw(meal, plan, prints, traced, edit rng),
    ],
  }

  picture.into_svg(traced)
}

// The tree is drawn in units of one mouthful's width, so a branch's stroke-width is exactly the
// number of mouthfuls that it carries.
fn tree(meal: Banquet, plan: Climb) -> Html {
  var getaways = meal.platters.map(_ => List<Html>())
  for limb in plan.limbs {
    path = svg.course(limb.knots, plan.mouthful_width)
    getaways[limb.platter].push("<path stroke-width=\"{limb.load.mouthfuls}\" d=\"{path}\"/>\n")
  }

  groups = List.filled_by(getaways.size, at => {
    group: Html =
      "<g stroke=\"{meal.platters[at].chalk.color}\" opacity=\".92\">\n{getaways[at]}</g>\n"
    group
  })

  """
    <g id="tree" fill="none" stroke-linejoin="round" transform="scale({plan.mouthful_width})">
    {groups}</g>
    """
}
