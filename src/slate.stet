// The slate, and the dust and smudges on it. The chalk's texture comes from the filters in
// chalk.svg.
import markup
import random { Rng }
import ./climb { Climb }
import ./grammar { Chalk }
import ./plane { point, wobble }
import ./routes
import ./svg { number, pair }

pub const definitions: Html = embed "chalk.svg"

pub fn background(edit rng: Rng) -> Html {
  var wipes = List<Html>()
  for _ in 0..9 {
    from = point(wobble(edit rng, 1500) - 400, 800 + wobble(edit rng, 1000))
    step = point(800 + wobble(edit rng, 300), wobble(edit rng, 300))
    arc = "M{pair(from)}q{pair(step * 0.5 + point(0, 220))} {pair(step)}"
    wipes.push("<path d=\"{arc}\" stroke-width=\"{rng.between(90, 220)}\"/>")
  }

  """
    <rect x="-1500" y="-1850" width="3000" height="2400" fill="url(#slate)"/>
    <rect x="-1500" y="-1850" width="3000" height="2400" filter="url(#haze)"/>
    <g fill="none" stroke="#fff" stroke-opacity=".025" stroke-linecap="round" filter="url(#rubbed)">{wipes}</g>
    """
}

// Each monkey rubs a smudge where it sits, and drops a few crumbs.
pub fn dust(plan: Climb, edit rng: Rng) -> Html {
  reach = min(plan.temple.spacing * 0.6, 46)
  var smudges = "", crumbs = ""
  for limb in plan.limbs {
    if limb.load.gesture is not none { continue }
    smudges.add("M{pair(limb.end() - point(reach, 0))}h{number(2 * reach)}")
    fall = rng.float().powi(3) * (limb.end().y - climb.table_top)
    crumbs.add("M{pair(limb.end() + point(rng.normal() * (20 + fall * 0.1), -fall))}h.1")
  }

  """
    <g fill="none" stroke="{Chalk.white.color}" stroke-linecap="round">
    <path d="{smudges}" stroke-width="{number(reach * 0.6)}" opacity=".2" filter="url(#rubbed)"/>
    <path d="{crumbs}" stroke-width="2.2" opacity=".3"/>
    </g>
    """
}

// The routes can still be followed under this many paw prints of size 1.
const room_for_paws = 80.0

// A sore paw's print at each corner of a zigzag. The more there are, the smaller they're made.
pub fn paw_prints(plan: Climb) -> Html {
  paws = plan.limbs.sum(limb => limb.load.handoffs)
  size = min((plan.temple.spacing / 60).clamp(0.75, 1.3), (room_for_paws / F64(paws)).sqrt())
  var prints = List<Html>()
  for limb in plan.limbs {
    for corner in routes.corners(limb.knots, limb.load.handoffs) {
      edge = corner.at + corner.heading * (plan.width_of(limb.load) / 2)
      place =
        "translate({pair(edge)}) scale({number(size * corner.heading.x, 4)} {number(size, 4)})"
      prints.push("<use href=\"#sore-paw\" transform=\"{place}\"/>")
    }
  }

  """
    <g id="paws" fill="{Chalk.white.color}" stroke="{Chalk.white.color}" opacity=".85">{prints}</g>
    """
}

pub const frame: Html = """
  <g fill="none">
  <rect x="-1500" y="-1850" width="3000" height="2400" stroke="#0c0f11" stroke-width="66"/>
  <rect x="-1500" y="-1850" width="3000" height="2400" stroke="#8a6540" stroke-width="56"/>
  <rect x="-1500" y="-1850" width="3000" height="2400" stroke="#684a2d" stroke-width="44"/>
  </g>
  """
