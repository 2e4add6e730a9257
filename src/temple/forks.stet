// Where a branch forks on the temple, so that its shares can reach their patch.
import ../grammar { Gesture }
import ../slate/plane { Point, mix, point }
import ./patches { Patch, Perch }
import ./temple { Rib, Temple, Tower, cornice_rib, crossing_height }

// A route's first forks are more than 5 apart, however many come after them.
const spaced_forks = 40
const least_step = 5.2

// They're at least this far apart where there's room.
const roomy_step = 15.0

// What a branch grows from: the fruit on a platter, or the nth fork of its route.
pub type Base = fruit(top: F64) | fork(y: F64, nth: Size)

// A branch on its way to a fork. `drift` is how far it's held to the right of its patch.
pub data Approach {
  base: Base,
  from: Point,
  drift: F64,
  width: F64,
  handoffs: Size,
  gesture: Gesture,
}

// `own` has the patch's perches.
pub fn place(temple: Temple, patch: Patch, own: [Perch], branch: Approach) -> Point {
  y = choose_y(temple, patch, branch)
  temple.draw_in(point(choose_x(temple, patch, own, branch, y), y), branch.width)
}

// A limit on a fork's height.
type Limit = at_least(F64) | at_most(F64) | anywhere

fn Limit.apply(self, y: F64) -> F64 {
  match self {
    :at_least(low) => max(y, low)
    :at_most(high) => min(y, high)
    :anywhere => y
  }
}

fn choose_y(temple: Temple, patch: Patch, branch: Approach) -> F64 {
  tower = temple.rib_at(branch.from).tower
  headroom = min(0.4 * temple.spacing, 60)  // A fork stays this far below its lowest monkey.
  step = step_between_forks(patch, tower, headroom, branch.from.y)

  // These go from the weakest to the strongest. Where two of them clash, the later one wins.
  limits = [
    clear_of_gaps(temple, patch, tower, branch),
    room_for_zigzag(patch, tower, branch),
    :at_most(latest(patch, tower, headroom, step)),  // It leaves a step for each later fork.
    :at_least(branch.from.y + step),                 // It takes a step of its own.
    clear_of_base(branch.base),
  ]

  var y = preferred_y(temple, patch, branch)
  for limit in limits { y = limit.apply(y) }
  y
}

// Forks are spaced evenly along the climb, but a fan or a spray holds off to open more widely.
fn preferred_y(temple: Temple, patch: Patch, branch: Approach) -> F64 {
  even = mix(branch.from.y, patch.bounds.low.y, 1 / (F64(patch.forks) * 0.8 + 1))
  late = patch.bounds.low.y - 0.3 * patch.bounds.width() - 0.4 * temple.spacing
  patience = match branch.gesture {
    :split => 0.0
    :fan => 0.7
    :spray => 1.0
  }

  mix(even, max(even, late), patience)
}

// Shares that are bound for both sides of a doorway or a gap have to part before they reach it, and
// a branch that has yet to get to its tower has to stay below the sky. Shares that are bound for
// both sides of a tower, above its doorway, stay together until they're past it.
fn clear_of_gaps(temple: Temple, patch: Patch, tower: Tower, branch: Approach) -> Limit {
  bounds = patch.bounds
  if bounds.spans_door() {
    :at_most(mix(branch.from.y, 0, 0.4))
  } else if not bounds.is_on(tower) {
    :at_most(mix(branch.from.y, crossing_height, 0.4))
  } else if bounds.spans_middle() {
    :at_least(min(temple.door_top(tower) + 30, bounds.low.y - 30))
  } else {
    :anywhere
  }
}

// A zigzag needs room for its corners, but not the sky.
fn room_for_zigzag(patch: Patch, tower: Tower, branch: Approach) -> Limit {
  lowest_perch = patch.bounds.low.y
  top = if patch.bounds.is_on(tower) { lowest_perch } else { min(lowest_perch, crossing_height) }
  wanted = branch.from.y + F64(branch.handoffs) * branch.width
  :at_least(min(wanted, mix(branch.from.y, top, 0.7)))
}

fn clear_of_base(base: Base) -> Limit {
  match base {
    :fruit(top) => :at_least(top + roomy_step)
    :fork(y, nth) => if nth < spaced_forks { :at_least(y + least_step) } else { :anywhere }
  }
}

fn is_long_stem(patch: Patch) -> Bool { patch.forks > 6 and patch.has_stem() }

// A long stem's steps are as long as there's room for.
fn step_between_forks(patch: Patch, tower: Tower, headroom: F64, y: F64) -> F64 {
  longest = max(pace(patch, tower, headroom, y), 0.01)
  if is_long_stem(patch) { longest } else { min(longest, roomy_step) }
}

// The highest that a patch's fork can be, for a branch that's on this tower. It's below all of its
// monkeys, and below the sky if any of them is on another tower.
fn ceiling(patch: Patch, tower: Tower, headroom: F64) -> F64 {
  below = patch.bounds.low.y - headroom
  if patch.bounds.is_on(tower) { below } else { min(below, crossing_height) }
}

// The longest even step by which all of a patch's forks can climb from this height. Its first fork
// is this many steps up.
fn pace(patch: Patch, tower: Tower, headroom: F64, y: F64, steps: F64 = 1) -> F64 {
  if patch.forks == 0 { return F64.infinity() }
  var longest = (ceiling(patch, tower, headroom) - y) / steps
  for share in patch.shares {
    longest = min(longest, pace(share, tower, headroom, y, steps + 1))
  }

  longest
}

// The highest that a patch's first fork can be, and leave this step for each of the later ones.
fn latest(patch: Patch, tower: Tower, headroom: F64, step: F64) -> F64 {
  if patch.forks == 0 { return F64.infinity() }
  var highest = ceiling(patch, tower, headroom)
  for share in patch.shares {
    highest = min(highest, latest(share, tower, headroom, step) - step)
  }

  highest
}

// A fork at this height is below the middle of its patch, as nearly as its branch can get there.
fn choose_x(temple: Temple, patch: Patch, own: [Perch], branch: Approach, y: F64) -> F64 {
  below_patch = own.sum(perch => temple.on_rib(perch.rib, y).x) / F64(own.size)
  var aim = below_patch + branch.drift

  // Where there's sky beside a tower, drift takes a branch no farther out than a cornice goes.
  if y > crossing_height {
    bounds = patch.bounds
    left = temple.on_rib(Rib { ..bounds.left, across: min(bounds.left.across, -cornice_rib) }, y)
    right = temple.on_rib(Rib { ..bounds.right, across: max(bounds.right.across, cornice_rib) }, y)
    aim = aim.clamp(left.x, right.x)
  }

  // A thick branch can't turn sharply, so it leaves some of the way across to its shares. But it
  // has to turn before it gets to the sky. A long stem's short steps add up to a slant.
  rise = y - branch.from.y
  least_slant = if is_long_stem(patch) { 1.0 } else { 0.0 }
  sidestep = rise * (rise / branch.width * 0.5).clamp(least_slant, 2.4)
  aim.clamp(branch.from.x - sidestep, branch.from.x + sidestep)
}
