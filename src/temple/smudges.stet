// The dust that the monkeys leave on the temple.
import markup
import random { Rng }
import ../grammar { Chalk }
import ../slate/plane { point }
import ../slate/svg { number, pair }
import ../slate/tables { table_top }
import ./climb { Climb }

// Each monkey rubs a smudge where it sits, and drops a few crumbs.
pub fn draw(plan: Climb, edit rng: Rng) -> Html {
  reach = min(plan.temple.spacing * 0.6, 46)
  var smudges = "", crumbs = ""
  for limb in plan.limbs {
    if not limb.is_tip() { continue }
    smudges.add("M{pair(limb.end() - point(reach, 0))}h{number(2 * reach)}")
    fall = rng.float().powi(3) * (limb.end().y - table_top)
    crumbs.add("M{pair(limb.end() + point(rng.normal() * (20 + fall * 0.1), -fall))}h.1")
  }

  """
    <g fill="none" stroke="{Chalk.white.color}" stroke-linecap="round">
    <path d="{smudges}" stroke-width="{number(reach * 0.6)}" opacity=".2" filter="url(#rubbed)"/>
    <path d="{crumbs}" stroke-width="2.2" opacity=".3"/>
    </g>
    """
}
