// The white line along a traced mouthful's route.
import markup
import ../grammar { Chalk }
import ./limbs { Limb }
import ./svg

// A twig is gone over more thickly than it's drawn, so that it can be found.
pub fn highlight(limbs: [Limb], traced: Int?) -> Html {
  if traced is none { return "" }
  var marks = List<Html>()
  for limb in limbs {
    if not limb.is_traced(traced) { continue }
    width = svg.number(max(limb.width, 5))
    marks.push("<path stroke-width=\"{width}\" d=\"{svg.course(limb.knots)}\"/>\n")
  }

  """
    <g id="route" fill="none" stroke="{Chalk.white.color}" stroke-linejoin="round">
    {marks}</g>
    """
}
