// The picture, as SVG.
import markup
import random
import ./banquet { Banquet }
import ./climb { Climb }
import ./grammar { Chalk }
import ./limbs { Limb }
import ./monkeys
import ./seams
import ./slate
import ./svg
import ./tables

// If a mouthful is traced, the tree is dimmed and that one route is gone over in white.
pub fn draw(meal: Banquet, seed: Int, traced: Int? = none) -> Text uses nothing {
  plan = climb.plan(meal, seed)
  prints = slate.place_prints(plan)
  var rng = random.stream(seed, 2)
  route: Html = if traced is some(mouthful) { highlight(plan.limbs, mouthful) } else { "" }

  picture: Html = """
    <svg xmlns="http://www.w3.org/2000/svg" viewBox="-1500 -1850 3000 2400">
    <title>The Great Fruit Getaway: {meal.summary()}</title>
    <defs>{slate.definitions}{monkeys.definitions()}</defs>
    {slate.background(edit rng)}
    {slate.dust(plan, edit rng)}
    <g filter="url(#dragged)" opacity="{if traced is none { 1.0 } else { 0.5 }}">{tree(meal, plan)}{seams.draw(meal, plan)}</g>
    <g filter="url(#pointed)">
    {tables.draw(meal, plan.places, edit rng)}
    {route}
    {slate.paw_prints(prints)}
    {monkeys.troop(meal, plan, prints, traced, edit rng)}
    </g>
    {slate.frame}
    </svg>

    """
  picture.into_text()
}

// The tree is drawn in units of one mouthful's width, so a branch's stroke-width is exactly the
// number of mouthfuls that it carries.
fn tree(meal: Banquet, plan: Climb) -> Html {
  var getaways = meal.platters.map(_ => List<Html>())
  for limb in plan.limbs {
    path = svg.course(limb.knots, plan.mouthful_width)
    getaways[limb.platter].push("<path stroke-width=\"{limb.load.mouthfuls}\" d=\"{path}\"/>\n")
  }

  groups = List.filled_by(getaways.size, at => {
    group: Html =
      "<g stroke=\"{meal.platters[at].chalk.color}\" opacity=\".92\">\n{getaways[at]}</g>\n"
    group
  })

  """
    <g id="tree" fill="none" stroke-linejoin="round" transform="scale({plan.mouthful_width})">
    {groups}</g>
    """
}

// The branches that carry a mouthful. A twig is gone over more thickly than it's drawn, so that it
// can be found.
pub fn highlight(limbs: [Limb], mouthful: Int) -> Html {
  var marks = List<Html>()
  for limb in limbs {
    if not limb.load.carries(mouthful) { continue }
    width = svg.number(max(limb.width, 5))
    marks.push("<path stroke-width=\"{width}\" d=\"{svg.course(limb.knots)}\"/>\n")
  }

  """
    <g id="route" fill="none" stroke="{Chalk.white.color}" stroke-linejoin="round">
    {marks}</g>
    """
}
