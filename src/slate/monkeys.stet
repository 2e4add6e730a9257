// The monkey at each tip. The poses and the fruits are drawn in monkeys.svg.
import markup
import ../banquet { Banquet }
import ./limbs { Limb }
import ./stances { Stance }
import ./svg { number }

const figures: Html = embed "monkeys.svg"

pub fn definitions() -> Html {
  """
    <style>.limb,.tail\{fill:none;stroke:#ebe3d1;stroke-width:7.5}.tail\{stroke-width:5}</style>
    {figures}
    """
}

// The monkey who eats the traced mouthful is drawn in front, and the others are dimmed.
pub type Troop { traced: Int?, places: Int, others: List<Html>, in_front: List<Html> }

// `places` is how many decimal places the monkeys' positions have.
pub fn Troop.new(traced: Int?, places: Int) -> Troop {
  Troop { traced, places, others: [], in_front: [] }
}

pub fn Troop.add(edit self, meal: Banquet, tip: Limb, stance: Stance) {
  edit row = if tip.is_traced(@traced) { @in_front } else { @others }
  row.push(figure(meal, tip, stance, @places))
}

pub fn Troop.draw(self) -> Html {
  opacity = if @traced is none { 1.0 } else { 0.4 }
  """
    <g id="troop" fill="#ebe3d1" stroke="#1d2427" stroke-width="1.6" stroke-linecap="round" stroke-linejoin="round">
    <g opacity="{opacity}">{@others}</g>{@in_front}</g>
    """
}

fn figure(meal: Banquet, tip: Limb, stance: Stance, places: Int) -> Html {
  (platter, pose, size) = (meal.platters[tip.platter], stance.pose, stance.size())
  scale = "{number(size * stance.facing, 3)} {number(size, 3)}"
  place = "translate({svg.pair(stance.at, places)}) rotate({number(stance.lean, 0)}) scale({scale})"
  title = "{banquet.mouthfuls_label(tip.load)}, from {meal.platter_label(tip.platter)}"
  """
    <g transform="{place}" color="{platter.chalk.color}"><title>{title}</title><use href="#pose-{pose}"/><use href="#fruit-{platter.shape}" x="{pose.paw.x}" y="{pose.paw.y}"/></g>

    """
}
