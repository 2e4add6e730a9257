// The picture of one platter's getaway, as SVG.
import markup
import random { Rng }
import ../banquet { Banquet }
import ../getaway { Load }
import ../grammar { Chalk, Gesture }
import ../slate/curves { Joint }
import ../slate/lettering
import ../slate/monkeys { Troop }
import ../slate/paws
import ../slate/plane { angle, point, up }
import ../slate/slate { Picture }
import ../slate/stances { Pose, any_stance }
import ../slate/svg
import ../slate/tables
import ../slate/trace
import ./boughs { Outset }
import ./crown { Crown }
import ./dust
import ./labels
import ./room { Room }

// Draws the platter at this position. If a mouthful is traced, the rest is dimmed, as in the
// temple.
pub fn draw(meal: Banquet, at: Size, seed: Int, traced: Int? = none) -> Text uses nothing {
  plan = crown.plan(meal, at)
  chalk = meal.platters[at].chalk
  var rng = random.stream(seed, 3)
  picture = Picture {
    subject: "a study of {meal.platter_label(at)}",
    backdrop: [slate.background(edit rng)],
    branches: slate.on_own_lines([
      key(chalk, edit rng),
      dust.draw(plan, chalk, limb => branch_title(limb.load)),
      tree(plan, chalk),
    ]),
    figures: [
      "<g pointer-events=\"none\">{trace.highlight(plan.limbs, traced)}</g>",
      draw_table(meal, at, edit rng),
      names(plan, edit rng),
      paw_prints(plan),
      draw_monkeys(meal, plan, traced, edit rng),
    ],
  }

  picture.into_svg(traced)
}

fn branch_title(load: Load) -> Text {
  rule: Text = if load.choice is some(choice) { "line {choice.line}" } else { "no rule" }
  amount = load.mouthfuls.with_noun("mouthful", "mouthfuls")
  "{load.piece} ({amount}), {banquet.mouthfuls_label(load)}, {rule}"
}

// As in the temple, a branch's stroke-width is the number of mouthfuls that it carries.
fn tree(plan: Crown, chalk: Chalk) -> Html {
  branches = plan.limbs.map(limb => {
    // The more corners there are, the more places it takes to keep them apart.
    path = svg.course(limb.knots, plan.mouthful_width, 2 + "{limb.load.handoffs}".size)
    branch: Html = """
      <path stroke-width="{limb.load.mouthfuls}" d="{path}"><title>{branch_title(limb.load)}</title></path>

      """
    branch
  })

  """
    <g id="tree" fill="none" stroke-linejoin="round" transform="scale({plan.mouthful_width})">
    <g stroke="{chalk.color}">
    {branches}</g>
    </g>
    """
}

// A print stands outside each corner of a zigzag.
fn paw_prints(plan: Crown) -> Html {
  var prints = List<Html>()
  for limb in plan.limbs {
    corners = boughs.corners(limb.knots)
    size = boughs.paw_size(corners)
    for corner in corners {
      edge = corner.at + corner.outward * (limb.width / 2)
      facing = if corner.outward.x < 0 { -1.0 } else { 1.0 }
      tilt = svg.number(-angle(point(facing, 0), corner.outward).to_degrees(), 0)
      scale = "{svg.number(size * facing, 6)} {svg.number(size, 6)}"
      place = "translate({svg.pair(edge, 3)}) rotate({tilt}) scale({scale})"
      prints.push(paws.print(place))
    }
  }

  paws.group(prints, catches_pointer: false)
}

fn names(plan: Crown, edit rng: Rng) -> Html {
  written = labels.place(plan).map(label => {
    name = lettering.write(
      label.piece,
      label.middle - point(0, label.height / 2),
      label.height,
      edit rng,
    )
    (from, to) = (svg.pair(label.from), svg.pair(label.to))
    line: Html = "<path d=\"M{from}L{to}\"/><path d=\"M{from}h.1\" stroke-width=\"8\"/>{name}"
    line
  })

  """
    <g id="labels" fill="none" stroke="{Chalk.white.color}" stroke-width="2.4" stroke-linecap="round" stroke-linejoin="round" pointer-events="none">
    {written}</g>
    """
}

// Each monkey sits on top of its tip, nearly upright. The traced one keeps its size, since a larger
// one might hide another.
fn draw_monkeys(meal: Banquet, plan: Crown, traced: Int?, edit rng: Rng) -> Html {
  odds = Pose.all.map(it => if it == :hanging { 0 } else { it.likelihood })
  var troop = Troop(traced, places: 3)  // In a vast study, tips can be very close.
  for seat in plan.seats {
    tip = plan.limbs[seat.tip]
    troop.add(meal, tip, any_stance(tip.end(), seat.height, odds, 4, edit rng))
  }

  troop.draw()
}

// The platter has a table of its own.
fn draw_table(meal: Banquet, at: Size, edit rng: Rng) -> Html {
  words = captions(meal, at, edit rng)
  parts: List<Html> = [
    tables.table_between(crown.place.left(), crown.place.right(), edit rng),
    tables.platter(meal, at, crown.place, edit rng),
  ]
  tables.group(parts + words)
}

// The platter is named and counted to the left of its table.
fn captions(meal: Banquet, at: Size, edit rng: Rng) -> List<Html> {
  (fruit, trunk) = (meal.platters[at].fruit, meal.trunks[at])
  food = trunk.load.mouthfuls.with_noun("mouthful", "mouthfuls")
  fed = trunk.monkeys().with_noun("satisfied monkey", "satisfied monkeys")
  [
    lettering.write("the great", point(-1250, 1742), 30, edit rng),
    lettering.write("fruit getaway", point(-1250, 1694), 32, edit rng),
    lettering.write("platter {at + 1}", point(-900, -300), 40, edit rng),
    lettering.write(fruit, point(-900, -410), min(1000 / lettering.width(fruit), 80), edit rng),
    lettering.write("{food}, {fed}", point(-900, -468), 26, edit rng),
  ]
}

// To the right of the table there's a sprig with each kind of fork, and its name.
fn key(chalk: Chalk, edit rng: Rng) -> Html {
  var figures = List<Html>()
  for nth, gesture in Gesture.all {
    hub = point(600 + 300 * F64(nth), -385)
    outset = Outset { fork: Joint { at: hub, heading: up }, stub: 0, gesture }
    space =
      Room([point(-125, -1), point(125, -1), point(125, 135), point(-125, 135)].map(it => hub + it))
    twigs = boughs.tuft(space, hub, List.filled(5, outset))
    sprig = twigs.map(knots => svg.course(knots)).join("")
    figures.push(dust.fork_mark(gesture, hub, 20, twigs))
    figures.push(
      "<path d=\"{sprig}M{svg.pair(hub)}v34\" stroke=\"currentColor\" stroke-width=\"4\"/>"
    )
    figures.push(lettering.write(gesture.name, hub - point(0, 83), 26, edit rng))
  }

  """
    <g id="key" color="{chalk.color}" fill="none" stroke="{Chalk.white.color}" stroke-linecap="round">{figures}</g>
    """
}
