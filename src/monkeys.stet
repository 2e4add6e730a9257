// The monkey at each tip. The poses and the fruits are drawn in monkeys.svg.
import markup
import random { Rng }
import ./banquet { Banquet }
import ./climb { Climb, Limb }
import ./plane { wobble }
import ./svg { number }

// Each pose holds its food at this point of its drawing.
table Pose | paw_x: Int | paw_y: Int | likelihood: F64 {
  munching | 0          | -44        | 4
  dangling | 27         | -60        | 3
  lounging | 0          | -68        | 1.5
  toasting | 39         | -78        | 2
  hanging  | -36        | 34         | 0.6
}

const figures: Html = embed "monkeys.svg"

pub fn definitions() -> Html {
  """
    <style>.limb,.tail\{fill:none;stroke:#ebe3d1;stroke-width:7.5}.tail\{stroke-width:5}</style>
    {figures}
    """
}

// The monkey who eats the traced mouthful is drawn large, and the rest are dimmed.
pub fn troop(meal: Banquet, plan: Climb, traced: Int?, edit rng: Rng) -> Html {
  usual_share = F64(meal.mouthfuls) / F64(plan.temple.monkeys)
  usual_height = min(plan.temple.spacing * 0.68, 64)

  // The lower monkeys are drawn last, so that they sit in front.
  tips = plan.limbs.filter(limb => limb.load.gesture is none).sorted_by(tip => -tip.end().y)
  var monkeys = List<Html>(), in_front = List<Html>()
  for tip in tips {
    plumpness = (F64(tip.load.mouthfuls) / usual_share).pow(0.25).clamp(0.8, 1.8)
    height = min(usual_height * plumpness, 90) * (1 + wobble(edit rng, 0.08))
    if traced is some(mouthful) and tip.load.carries(mouthful) {
      in_front.push(monkey(meal, tip, 105, edit rng))
    } else {
      monkeys.push(monkey(meal, tip, height, edit rng))
    }
  }

  gathered(monkeys, in_front, traced is not none)
}

pub fn gathered(monkeys: [Html], in_front: [Html], is_dimmed: Bool) -> Html {
  opacity = if is_dimmed { 0.4 } else { 1.0 }
  """
    <g id="troop" fill="#ebe3d1" stroke="#1d2427" stroke-width="1.6" stroke-linecap="round" stroke-linejoin="round">
    <g opacity="{opacity}">{monkeys}</g>{in_front}</g>
    """
}

fn monkey(meal: Banquet, tip: Limb, height: F64, edit rng: Rng) -> Html {
  pose = Pose.all[rng.weighted(Pose.all.map(it => it.likelihood)) else panic("they're positive")]
  figure(meal, tip, height, Manner { pose, most_lean: 9, places: 1 }, edit rng)
}

// A monkey who sits on top of its tip, nearly upright. In a vast study, tips can be very close.
pub fn seated(meal: Banquet, tip: Limb, height: F64, edit rng: Rng) -> Html {
  odds = Pose.all.map(it => if it == :hanging { 0 } else { it.likelihood })
  pose = Pose.all[rng.weighted(odds) else panic("some are positive")]
  figure(meal, tip, height, Manner { pose, most_lean: 4, places: 3 }, edit rng)
}

// `places` is how many decimal places its position has.
data Manner { pose: Pose, most_lean: F64, places: Int }

fn figure(meal: Banquet, tip: Limb, height: F64, manner: Manner, edit rng: Rng) -> Html {
  Manner { pose, most_lean, places } = manner
  platter = meal.platters[tip.platter]
  size = height / 100
  facing = if rng.chance(0.5) { size } else { -size }
  lean = number(wobble(edit rng, most_lean), 0)
  place = "translate({svg.pair(tip.end(), places)}) rotate({lean}) scale({number(facing, 3)} {number(size, 3)})"
  title = "{banquet.mouthfuls_label(tip.load)}, from {meal.platter_label(tip.platter)}"
  """
    <g transform="{place}" color="{platter.chalk.color}"><title>{title}</title><use href="#pose-{pose}"/><use href="#fruit-{platter.shape}" x="{pose.paw_x}" y="{pose.paw_y}"/></g>

    """
}
