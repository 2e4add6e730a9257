// Gives each branch its place on the temple. It's dealt a patch of perches, and forks just below.
import random { Rng }
import ../banquet { Banquet }
import ../getaway { Branch, Load }
import ../grammar { Gesture }
import ../slate/curves { Joint, Knot }
import ../slate/limbs { Limb, width_of }
import ../slate/plane { Point, mix, point, up }
import ../slate/tables { Place, table_top }
import ./forks { Approach, Base }
import ./lanes
import ./patches { Patch, Perch }
import ./routes
import ./temple { Temple, most_followed }
import ./zigzags { Zigzag }

pub data Climb { temple: Temple, mouthful_width: F64, places: List<Place>, limbs: List<Limb> }

pub fn plan(meal: Banquet, seed: Int) -> Climb {
  require not meal.trunks.is_empty()

  var rng = random.stream(seed, 1)
  temple = Temple(meal.monkeys())
  places = set_places(meal)

  // The trunks take up about half of the tables, unless that would make them too stout to bend.
  // A few routes take less, so that there's room to follow each.
  all_trunks = if temple.monkeys <= most_followed { 800.0 } else { 1450.0 }
  stoutest = meal.trunks.map(trunk => trunk.load.mouthfuls).max() else panic("there's a trunk")
  mouthful_width = min(min(all_trunks / F64(meal.mouthfuls), 130 / F64(stoutest)), 0.6)
  var climb = Climb { temple, mouthful_width, places, limbs: [] }
  var perches = patches.perches_on(temple, edit rng)
  for at, span in patches.deal_to_trunks(temple, meal.trunks, places, edit perches, edit rng) {
    patch = patches.deal_to_branch(meal.trunks[at], span, edit perches, edit rng)
    start = Joint { at: places[at].at, heading: up }
    origin = Origin { platter: at, parent: none, forks: 0, start, gesture: :split, drift: 0 }
    climb.add(meal.trunks[at], patch, perches, origin, edit rng)
  }

  lanes.spread(edit climb)
  climb
}

// A platter's room grows with its food, which puts it roughly below the patch that it will climb.
fn set_places(meal: Banquet) -> List<Place> {
  count = F64(meal.trunks.size)
  tables_width = min(2700, 800 * count)
  var places = List<Place>(), left = -tables_width / 2
  for trunk in meal.trunks {
    width = tables_width * mix(F64(trunk.load.mouthfuls) / F64(meal.mouthfuls), 1 / count, 0.4)
    places.push(Place { at: point(left + width / 2, table_top + min(width * 0.12, 26)), width })
    left += width
  }

  places
}

// Where a branch ends: at its perch, or at a fork from which its shares can reach their patch.
fn Climb.goal(self, load: Load, patch: Patch, perches: [Perch], origin: Origin) -> Point {
  own = perches[patch.span.first..patch.span.end]
  gesture = load.gesture else return own[0].at
  base: Base = match origin.parent {
    none => :fruit(origin.foot().y)
    some(at) => :fork(@limbs[at].end().y, origin.forks)
  }

  approach = Approach {
    base,
    from: if load.handoffs > 0 { origin.foot() } else { origin.start.at },
    drift: origin.drift,
    width: width_of(load, @mouthful_width),
    handoffs: load.handoffs,
    gesture,
  }

  forks.place(@temple, patch, own, approach)
}

// `drift` holds a branch to one side, so that shares bound the same way run beside each other and
// don't hide each other's width. `forks` is how many its route has passed.
data Origin {
  platter: Size,
  parent: Size?,
  forks: Size,
  start: Joint,
  gesture: Gesture,
  drift: F64,
}

// Where a branch comes into view. A trunk first has to clear the fruit on its platter.
fn Origin.foot(self) -> Point {
  if @parent is none { @start.at + up * 60 } else { @start.at }
}

// A zigzag takes up the swing of one just below, so that a cob's prints are on each side in turn.
fn Climb.first_side(self, origin: Origin, edit rng: Rng) -> F64 {
  if origin.parent is some(at) and @limbs[at].load.handoffs > 0 {
    return -zigzags.last_handoff(@limbs[at].knots).heading.x
  }

  if rng.chance(0.5) { 1.0 } else { -1.0 }
}

fn Climb.course(
  self,
  branch: Branch,
  origin: Origin,
  goal: Point,
  perches: [Perch],
  edit rng: Rng,
) -> List<Knot> {
  handoffs = branch.load.handoffs
  if handoffs == 0 {
    return routes.sweep(@temple, origin.start, goal, origin.gesture, branch.is_tip())
  }

  // It zigzags from where it comes into view, but still begins at its fork or its platter.
  start = Joint { ..origin.start, at: origin.foot() }
  zigzag = Zigzag { start, goal, handoffs, width: width_of(branch.load, @mouthful_width) }
  side = @first_side(origin, edit rng)
  var knots = zigzag.lay(@temple, side, perches, edit rng)
  knots[0].at = origin.start.at
  knots
}

fn Climb.add(
  edit self,
  branch: Branch,
  patch: Patch,
  perches: [Perch],
  origin: Origin,
  edit rng: Rng,
) {
  load = branch.load
  goal = @goal(load, patch, perches, origin)
  knots = @course(branch, origin, goal, perches, edit rng)
  parent = @limbs.size
  onward = curves.final_heading(knots)
  width = width_of(load, @mouthful_width)
  @limbs.push(Limb { platter: origin.platter, parent: origin.parent, load, width, knots })
  gesture = load.gesture else return

  // The shares leave side by side across the end of this branch, in the order of their patches.
  in_order = List.filled_by(branch.shares.size, at => at).sorted_by(at => patch.shares[at].bearing)
  var edge = -F64(load.mouthfuls) / 2
  for at in in_order {
    share = branch.shares[at]
    aside = (edge + F64(share.load.mouthfuls) / 2) * @mouthful_width
    start = Joint { at: goal + point(onward.y, -onward.x) * aside, heading: onward }
    drift = origin.drift * 0.6 + aside * 1.3
    fork = Origin { ..origin, parent, forks: origin.forks + 1, start, gesture, drift }
    @add(share, patch.shares[at], perches, fork, edit rng)
    edge += F64(share.load.mouthfuls)
  }
}
