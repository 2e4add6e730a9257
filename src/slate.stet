// The slate, and the dust and smudges on it. The chalk's texture comes from the filters in
// chalk.svg.
import markup
import random { Rng }
import ./climb { Climb }
import ./grammar { Chalk }
import ./monkeys
import ./paws
import ./plane { Point, point, wobble }
import ./svg { number, pair }
import ./tables { table_top }
import ./zigzags

const definitions: Html = embed "chalk.svg"

// A picture's layers, from the back to the front. The branches are drawn with the side of the
// chalk, and the figures with its point. Each layer is in parts, since joining vast ones is slow.
pub data Picture { subject: Text, backdrop: List<Html>, branches: List<Html>, figures: List<Html> }

// If a mouthful is traced, the branches are dimmed, so that its route stands out.
pub fn Picture.into_svg(take self, traced: Int?) -> Text {
  Picture { subject, backdrop, branches, figures } = take self
  whole: Html = """
    <svg xmlns="http://www.w3.org/2000/svg" viewBox="-1500 -1850 3000 2400">
    <title>The Great Fruit Getaway: {subject}</title>
    <defs>{definitions}{monkeys.definitions()}</defs>{on_own_lines(backdrop)}<g filter="url(#dragged)" opacity="{if traced is none { 1.0 } else { 0.5 }}">{branches}</g>
    <g filter="url(#pointed)">{on_own_lines(figures)}</g>
    {frame}
    </svg>

    """
  whole.into_text()
}

// Puts a line break before each part, and after the last.
pub fn on_own_lines(take parts: List<Html>) -> List<Html> {
  var lines: List<Html> = ["\n"]
  for part in take parts {
    lines.push(part)
    lines.push("\n")
  }

  lines
}

pub fn background(edit rng: Rng) -> Html {
  var wipes = List<Html>()
  for _ in 0..9 {
    from = point(wobble(edit rng, 1500) - 400, 800 + wobble(edit rng, 1000))
    step = point(800 + wobble(edit rng, 300), wobble(edit rng, 300))
    arc = "M{pair(from)}q{pair(step * 0.5 + point(0, 220))} {pair(step)}"
    wipes.push("<path d=\"{arc}\" stroke-width=\"{rng.between(90, 220)}\"/>")
  }

  """
    <rect x="-1500" y="-1850" width="3000" height="2400" fill="url(#slate)"/>
    <rect x="-1500" y="-1850" width="3000" height="2400" filter="url(#haze)"/>
    <g fill="none" stroke="#fff" stroke-opacity=".025" stroke-linecap="round" filter="url(#rubbed)">{wipes}</g>
    """
}

// Each monkey rubs a smudge where it sits, and drops a few crumbs.
pub fn dust(plan: Climb, edit rng: Rng) -> Html {
  reach = min(plan.temple.spacing * 0.6, 46)
  var smudges = "", crumbs = ""
  for limb in plan.limbs {
    if not limb.is_tip() { continue }
    smudges.add("M{pair(limb.end() - point(reach, 0))}h{number(2 * reach)}")
    fall = rng.float().powi(3) * (limb.end().y - table_top)
    crumbs.add("M{pair(limb.end() + point(rng.normal() * (20 + fall * 0.1), -fall))}h.1")
  }

  """
    <g fill="none" stroke="{Chalk.white.color}" stroke-linecap="round">
    <path d="{smudges}" stroke-width="{number(reach * 0.6)}" opacity=".2" filter="url(#rubbed)"/>
    <path d="{crumbs}" stroke-width="2.2" opacity=".3"/>
    </g>
    """
}

// The routes can still be followed under this many paw prints of size 1.
const room_for_paws = 80.0

// Each print is compared with all the others, which would be slow for more than this many. So many
// are small already.
const most_compared = 1000

// A sore paw's print. It stands beside a zigzag's corner, and faces left (-1) or right (1).
pub data Print { platter: Size, at: Point, facing: F64, size: F64 }

// The circle around its palm and fingers.
pub fn Print.middle(self) -> Point { @at + point(20 * @facing, 3) * @size }
pub fn Print.radius(self) -> F64 { 14 * @size }

// The greatest size at which two prints are clear of each other. One of size 1 is 42 high, and
// reaches 50 ahead.
fn Print.room_beside(self, other: Print) -> F64 {
  step = other.at - @at
  reaching = [step.x * @facing, -step.x * other.facing].count(it => it >= 0)
  if reaching == 0 { return F64.infinity() }
  max(step.y.abs() / 42, step.x.abs() / (50 * F64(reaching)))
}

// There's a print at each corner of a zigzag. The more there are, the smaller they're made.
pub fn place_prints(plan: Climb) -> List<Print> {
  paws = plan.limbs.sum(limb => limb.load.handoffs)
  size = min((plan.temple.spacing / 60).clamp(0.75, 1.3), (room_for_paws / F64(paws)).sqrt())
  var all = List<Print>()
  for limb in plan.limbs {
    for corner in zigzags.corners(limb.knots, limb.load.handoffs) {
      at = corner.at + corner.heading * (limb.width / 2)
      all.push(Print { platter: limb.platter, at, facing: corner.heading.x, size })
    }
  }

  if paws > most_compared { return all }

  // Where one getaway's prints would run together they shrink further, but never to nothing.
  List.filled_by(paws, nth => {
    var room = size
    for at, other in all {
      if at != nth and other.platter == all[nth].platter {
        room = min(room, all[nth].room_beside(other))
      }
    }

    Print { ..all[nth], size: max(room, 0.2) }
  })
}

pub fn paw_prints(prints: [Print]) -> Html {
  marks = prints.map(print => {
    scale = "{number(print.size * print.facing, 4)} {number(print.size, 4)}"
    paws.print("translate({pair(print.at)}) scale({scale})")
  })

  paws.group(marks, catches_pointer: true)
}

const frame: Html = """
  <g fill="none">
  <rect x="-1500" y="-1850" width="3000" height="2400" stroke="#0c0f11" stroke-width="66"/>
  <rect x="-1500" y="-1850" width="3000" height="2400" stroke="#8a6540" stroke-width="56"/>
  <rect x="-1500" y="-1850" width="3000" height="2400" stroke="#684a2d" stroke-width="44"/>
  </g>
  """
