// The picture of one platter's getaway, as SVG.
import markup
import random { Rng }
import ./banquet { Banquet }
import ./boughs
import ./climb { Limb }
import ./crown { Crown }
import ./getaway { Load }
import ./grammar { Chalk }
import ./lettering
import ./monkeys
import ./plane { point }
import ./slate
import ./svg
import ./tables

// Draws the platter at this position.
pub fn draw(meal: Banquet, at: Size, seed: Int) -> Text uses nothing {
  plan = crown.plan(meal, at)
  var rng = random.stream(seed, 3)
  picture: Html = """
    <svg xmlns="http://www.w3.org/2000/svg" viewBox="-1500 -1850 3000 2400">
    <title>The Great Fruit Getaway: a study of {meal.platter_label(at)}</title>
    <defs>{slate.definitions}{monkeys.definitions()}</defs>
    {slate.background(edit rng)}
    <g filter="url(#dragged)">{tree(plan, meal.platters[at].chalk)}</g>
    <g filter="url(#pointed)">
    {tables.draw_one(meal, at, crown.place, captions(meal, at, edit rng), edit rng)}
    {paw_prints(plan)}
    {troop(meal, plan, edit rng)}
    </g>
    {slate.frame}
    </svg>

    """
  picture.into_text()
}

fn branch_title(load: Load) -> Text {
  rule: Text = if load.choice is some(choice) { "line {choice.line}" } else { "no rule" }
  amount = load.mouthfuls.with_noun("mouthful", "mouthfuls")
  "{load.piece} ({amount}), {banquet.mouthfuls_label(load)}, {rule}"
}

// As in the temple, a branch's stroke-width is the number of mouthfuls that it carries.
fn tree(plan: Crown, chalk: Chalk) -> Html {
  branches = plan.limbs.map(limb => {
    // The more corners there are, the more places it takes to keep them apart.
    path = svg.course(limb.knots, plan.mouthful_width, 2 + "{limb.load.handoffs}".size)
    branch: Html = """
      <path stroke-width="{limb.load.mouthfuls}" d="{path}"><title>{branch_title(limb.load)}</title></path>

      """
    branch
  })

  """
    <g id="tree" fill="none" stroke-linejoin="round" transform="scale({plan.mouthful_width})">
    <g stroke="{chalk.color}">
    {branches}</g>
    </g>
    """
}

// A print stands outside each corner of a zigzag, and is smaller where they're close together.
fn paw_prints(plan: Crown) -> Html {
  var prints = List<Html>()
  for limb in plan.limbs {
    for corner in boughs.corners(limb.knots) {
      edge = corner.at + corner.outward * (plan.width_of(limb.load) / 2)
      size = min(corner.opening / 48, 1.7)
      facing = if corner.outward.x < 0 { -1.0 } else { 1.0 }
      tilt = svg.number(-boughs.angle(point(facing, 0), corner.outward).to_degrees(), 0)
      scale = "{svg.number(size * facing, 6)} {svg.number(size, 6)}"
      place = "translate({svg.pair(edge, 3)}) rotate({tilt}) scale({scale})"
      prints.push("<use href=\"#sore-paw\" transform=\"{place}\"/>")
    }
  }

  """
    <g id="paws" fill="{Chalk.white.color}" stroke="{Chalk.white.color}" opacity=".85" pointer-events="none">{prints}</g>
    """
}

fn troop(meal: Banquet, plan: Crown, edit rng: Rng) -> Html {
  figures =
    plan.seats.map(seat => monkeys.seated(meal, plan.limbs[seat.tip], seat.height, edit rng))
  monkeys.gathered(figures, [], false)
}

// The platter is named to the left of its table, and counted to the right.
fn captions(meal: Banquet, at: Size, edit rng: Rng) -> List<Html> {
  (fruit, trunk) = (meal.platters[at].fruit, meal.trunks[at])
  fed = trunk.monkeys().with_noun("satisfied monkey", "satisfied monkeys")
  [
    lettering.write("platter {at + 1}", point(-900, -322), 44, edit rng),
    lettering.write(fruit, point(-900, -445), min(1000 / lettering.width(fruit), 84), edit rng),
    lettering.write("the great fruit getaway", point(900, -322), 44, edit rng),
    lettering.write(
      trunk.load.mouthfuls.with_noun("mouthful", "mouthfuls"),
      point(900, -390),
      32,
      edit rng,
    ),
    lettering.write(fed, point(900, -445), 32, edit rng),
  ]
}
