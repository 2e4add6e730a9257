// The monkey at each tip. The poses and the fruits are drawn in monkeys.svg.
import markup
import random { Rng }
import ./banquet { Banquet }
import ./climb { Climb }
import ./limbs { Limb }
import ./plane { wobble }
import ./slate { Print }
import ./stances { Pose, Stance, any_stance }
import ./svg { number }

const figures: Html = embed "monkeys.svg"

pub fn definitions() -> Html {
  """
    <style>.limb,.tail\{fill:none;stroke:#ebe3d1;stroke-width:7.5}.tail\{stroke-width:5}</style>
    {figures}
    """
}

// The monkey who eats the traced mouthful is drawn large, and the rest are dimmed.
pub fn troop(meal: Banquet, plan: Climb, prints: [Print], traced: Int?, edit rng: Rng) -> Html {
  usual_share = F64(meal.mouthfuls) / F64(plan.temple.monkeys)
  usual_height = min(plan.temple.spacing * 0.68, 64)

  // The lower monkeys are drawn last, so that they sit in front.
  tips = plan.limbs.filter(limb => limb.is_tip()).sorted_by(tip => -tip.end().y)
  odds = Pose.all.map(it => it.likelihood)
  var crowd = List<Stance>()
  for tip in tips {
    plumpness = (F64(tip.load.mouthfuls) / usual_share).pow(0.25).clamp(0.8, 1.8)
    height = min(usual_height * plumpness, 90) * (1 + wobble(edit rng, 0.08))
    crowd.push(any_stance(tip.end(), height, odds, 9, edit rng))
  }

  stances.make_room(edit crowd, prints)
  var monkeys = List<Html>(), in_front = List<Html>()
  for nth, tip in tips {
    if traced is some(mouthful) and tip.load.carries(mouthful) {
      in_front.push(figure(meal, tip, stances.enlarged(crowd, nth, 105), places: 1))
    } else {
      monkeys.push(figure(meal, tip, crowd[nth], places: 1))
    }
  }

  gathered(monkeys, in_front, traced is not none)
}

pub fn gathered(monkeys: [Html], in_front: [Html], is_dimmed: Bool) -> Html {
  opacity = if is_dimmed { 0.4 } else { 1.0 }
  """
    <g id="troop" fill="#ebe3d1" stroke="#1d2427" stroke-width="1.6" stroke-linecap="round" stroke-linejoin="round">
    <g opacity="{opacity}">{monkeys}</g>{in_front}</g>
    """
}

// A monkey who sits on top of its tip, nearly upright. In a vast study, tips can be very close.
pub fn seated(meal: Banquet, tip: Limb, height: F64, edit rng: Rng) -> Html {
  odds = Pose.all.map(it => if it == :hanging { 0 } else { it.likelihood })
  figure(meal, tip, any_stance(tip.end(), height, odds, 4, edit rng), places: 3)
}

// `places` is how many decimal places its position has.
fn figure(meal: Banquet, tip: Limb, stance: Stance, places: Int) -> Html {
  (platter, pose, size) = (meal.platters[tip.platter], stance.pose, stance.size())
  scale = "{number(size * stance.facing, 3)} {number(size, 3)}"
  place = "translate({svg.pair(stance.at, places)}) rotate({number(stance.lean, 0)}) scale({scale})"
  title = "{banquet.mouthfuls_label(tip.load)}, from {meal.platter_label(tip.platter)}"
  """
    <g transform="{place}" color="{platter.chalk.color}"><title>{title}</title><use href="#pose-{pose}"/><use href="#fruit-{platter.shape}" x="{pose.paw.x}" y="{pose.paw.y}"/></g>

    """
}
