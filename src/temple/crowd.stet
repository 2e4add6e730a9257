// The monkeys on the temple, who shift about until every face shows.
import markup
import random { Rng }
import ../banquet { Banquet }
import ../slate/monkeys { Troop }
import ../slate/plane { wobble }
import ../slate/stances { Pose, Stance, any_stance }
import ./climb { Climb }
import ./prints { Print }
import ./temple { most_shown }

// The monkey who eats the traced mouthful is drawn large.
pub fn draw(meal: Banquet, plan: Climb, prints: [Print], traced: Int?, edit rng: Rng) -> Html {
  usual_share = F64(meal.mouthfuls) / F64(plan.temple.monkeys)
  usual_height = min(plan.temple.spacing * 0.68, 64)

  // The lower monkeys are drawn last, so that they sit in front.
  tips = plan.limbs.filter(limb => limb.is_tip()).sorted_by(tip => -tip.end().y)
  odds = Pose.all.map(it => it.likelihood)
  var crowd = List<Stance>()
  for tip in tips {
    plumpness = (F64(tip.load.mouthfuls) / usual_share).pow(0.25).clamp(0.8, 1.8)
    height = min(usual_height * plumpness, 90) * (1 + wobble(edit rng, 0.08))
    crowd.push(any_stance(tip.end(), height, odds, 9, edit rng))
  }

  make_room(edit crowd, prints)
  var troop = Troop(traced, places: 1)
  for nth, tip in tips {
    stance = if tip.is_traced(traced) { enlarged(crowd, nth, 105) } else { crowd[nth] }
    troop.add(meal, tip, stance)
  }

  troop.draw()
}

// The monkeys are in order from the back to the front. They turn, or take another pose, to show one
// another's faces and the paw prints. Where no pose will show a face, the larger monkey shrinks.
fn make_room(edit crowd: [Stance], prints: [Print]) {
  if crowd.size > most_shown { return }
  everyone = List.filled_by(crowd.size, nth => nth)
  neighbors = crowd.map(it => everyone.filter(other => it.is_beside(crowd[other])))

  // Prints that come by the thousand are too small to move for.
  large = prints.filter(print => print.size > 0.3)
  underfoot = crowd.map(it => large.filter(print => (print.at - it.at).length() < it.height + 70))
  loop {
    var is_settled = true
    for nth, near in neighbors {
      best = crowd[nth].choices().min_by(it => {
        covered = underfoot[nth].count(print => it.touches(print.middle(), print.radius()))
        (clashes(crowd, nth, it, near).size, covered)
      })

      crowd[nth] = best else panic("it has choices")
      rivals = clashes(crowd, nth, crowd[nth], near)
      if rivals.is_empty() { continue }
      is_settled = false
      if rivals.any(other => crowd[other].height <= crowd[nth].height) { crowd[nth].height *= 0.95 }
    }

    if is_settled { return }
  }
}

// The neighbors that one monkey would hide in this stance, or be hidden by.
fn clashes(crowd: [Stance], nth: Size, stance: Stance, near: [Int]) -> List<Int> {
  near.filter(other => if other < nth {
    stance.hides(crowd[other])
  } else {
    crowd[other].hides(stance)
  })
}

// A monkey who's drawn large, and in front of all the others, hides as few of them as it can.
fn enlarged(crowd: [Stance], nth: Size, height: F64) -> Stance {
  large = Stance { ..crowd[nth], height }
  near = crowd.filter(other => large.is_beside(other))
  large.choices().min_by(it => near.count(other => it.hides(other))) else panic("it has choices")
}
