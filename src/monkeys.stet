// The monkey at each tip. The poses and the fruits are drawn in monkeys.svg.
import markup
import random { Rng }
import ./banquet { Banquet }
import ./climb { Climb }
import ./limbs { Limb }
import ./plane { wobble }
import ./slate { Print }
import ./stances { Pose, Stance, any_stance }
import ./svg { number }

const figures: Html = embed "monkeys.svg"

pub fn definitions() -> Html {
  """
    <style>.limb,.tail\{fill:none;stroke:#ebe3d1;stroke-width:7.5}.tail\{stroke-width:5}</style>
    {figures}
    """
}

// The monkey who eats the traced mouthful is drawn large.
pub fn draw(meal: Banquet, plan: Climb, prints: [Print], traced: Int?, edit rng: Rng) -> Html {
  usual_share = F64(meal.mouthfuls) / F64(plan.temple.monkeys)
  usual_height = min(plan.temple.spacing * 0.68, 64)

  // The lower monkeys are drawn last, so that they sit in front.
  tips = plan.limbs.filter(limb => limb.is_tip()).sorted_by(tip => -tip.end().y)
  odds = Pose.all.map(it => it.likelihood)
  var crowd = List<Stance>()
  for tip in tips {
    plumpness = (F64(tip.load.mouthfuls) / usual_share).pow(0.25).clamp(0.8, 1.8)
    height = min(usual_height * plumpness, 90) * (1 + wobble(edit rng, 0.08))
    crowd.push(any_stance(tip.end(), height, odds, 9, edit rng))
  }

  stances.make_room(edit crowd, prints)
  var troop = Troop(traced, places: 1)
  for nth, tip in tips {
    stance = if tip.is_traced(traced) { stances.enlarged(crowd, nth, 105) } else { crowd[nth] }
    troop.add(meal, tip, stance)
  }

  troop.draw()
}

// The monkey who eats the traced mouthful is drawn in front, and the others are dimmed.
pub type Troop { traced: Int?, places: Int, others: List<Html>, in_front: List<Html> }

// `places` is how many decimal places the monkeys' positions have.
pub fn Troop.new(traced: Int?, places: Int) -> Troop {
  Troop { traced, places, others: [], in_front: [] }
}

pub fn Troop.add(edit self, meal: Banquet, tip: Limb, stance: Stance) {
  edit row = if tip.is_traced(@traced) { @in_front } else { @others }
  row.push(figure(meal, tip, stance, @places))
}

pub fn Troop.draw(self) -> Html {
  opacity = if @traced is none { 1.0 } else { 0.4 }
  """
    <g id="troop" fill="#ebe3d1" stroke="#1d2427" stroke-width="1.6" stroke-linecap="round" stroke-linejoin="round">
    <g opacity="{opacity}">{@others}</g>{@in_front}</g>
    """
}

fn figure(meal: Banquet, tip: Limb, stance: Stance, places: Int) -> Html {
  (platter, pose, size) = (meal.platters[tip.platter], stance.pose, stance.size())
  scale = "{number(size * stance.facing, 3)} {number(size, 3)}"
  place = "translate({svg.pair(stance.at, places)}) rotate({number(stance.lean, 0)}) scale({scale})"
  title = "{banquet.mouthfuls_label(tip.load)}, from {meal.platter_label(tip.platter)}"
  """
    <g transform="{place}" color="{platter.chalk.color}"><title>{title}</title><use href="#pose-{pose}"/><use href="#fruit-{platter.shape}" x="{pose.paw.x}" y="{pose.paw.y}"/></g>

    """
}
