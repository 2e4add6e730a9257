// Deals the temple's perches out down the tree, so that every branch has a patch of the temple with
// one perch for each of its monkeys.
import random { Rng }
import ../getaway { Branch }
import ../slate/plane { Point }
import ../slate/tables { Place }
import ./temple { Rib, Temple, Tower }

// A perch is dealt to one monkey, so it can't be copied.
pub unique type Perch { pub readonly at: Point, pub readonly rib: Rib }

pub fn perches_on(temple: Temple, edit rng: Rng) -> List<Perch> {
  temple.perches(edit rng).map(at => Perch { at, rib: temple.rib_at(at) })
}

// Where one branch's patch is, in a list of perches.
pub data Span { first: Int, end: Int }

fn Span.size(self) -> Size { @end - @first }

// A branch's perches. Its shares' spans are within its own, and `forks` is the most on any route up
// from it.
pub data Patch { span: Span, bounds: Bounds, bearing: F64, forks: Size, shares: List<Patch> }

pub fn Patch.has_stem(self) -> Bool {
  @shares.any(it => keeps_four_fifths_of_monkeys(it.span.size(), @span.size()))
}

// A fruit that's never shared has only one route to show for itself, so it gets a top perch.
pub fn deal_to_trunks(
  temple: Temple,
  trunks: [Branch],
  places: [Place],
  edit perches: [Perch],
  edit rng: Rng,
) -> List<Span> {
  // The three summits tie, and the one nearest to the first whole fruit's platter wins.
  home = if trunks.find_where(trunk => trunk.is_tip()) is some(at) { places[at].at.x } else { 0 }
  perches.sort_by(
    perch => (perch.at.y / temple.height(perch.rib.tower), -(perch.at.x - home).abs())
  )
  first_whole = perches.size - trunks.count(trunk => trunk.is_tip())
  perches[first_whole..].sort_by(perch => -perch.at.x)
  shared = trunks.filter_map(trunk => if trunk.is_tip() { none } else { trunk.monkeys() })
  deal(shared, edit perches[..first_whole], edit rng)
  var for_shared = spans_of(shared).reversed(), end = perches.size
  trunks.map(trunk => {
    if not trunk.is_tip() {
      return for_shared.pop() else panic("each shared fruit was counted")
    }

    end -= 1
    Span { first: end, end: end + 1 }
  })
}

// Deals the perches in a span to a branch's shares, and so on up to its tips.
pub fn deal_to_branch(branch: Branch, span: Span, edit perches: [Perch], edit rng: Rng) -> Patch {
  edit own = perches[span.first..span.end]
  sizes = branch.shares.map(share => share.monkeys())
  var spans = spans_of(sizes)
  if sizes.find_where(size => keeps_four_fifths_of_monkeys(size, own.size)) is some(stem) {
    var bites = copy sizes
    bites[stem] = 0
    shed = bites.sum()
    sort_for_shedding(edit own)
    deal(bites.filter(size => size > 0), edit own[..shed], edit rng)
    spans = spans_of(bites)
    spans[stem] = Span { first: shed, end: own.size }
  } else {
    deal(sizes, edit own, edit rng)
  }

  (bounds, overall) = (Bounds(own), bearing(own))
  var shares = List<Patch>()
  for at, part in spans {
    within = Span { first: span.first + part.first, end: span.first + part.end }
    shares.push(deal_to_branch(branch.shares[at], within, edit perches, edit rng))
  }

  forks = shares.map(share => share.forks + 1).max() else 0
  Patch { span, bounds, bearing: overall, forks, shares }
}

// A stem is a share that keeps most of its fork's monkeys, as a cob does when it's bitten. Its food
// has no say, since there's one perch for each monkey.
fn keeps_four_fifths_of_monkeys(kept: Size, monkeys: Size) -> Bool { 5 * kept >= 4 * monkeys }

// A stem can't climb its tower while it has monkeys to leave on another, or to leave lower down. So
// it first sheds the other towers' perches, from the outside in, and then its own from the bottom.
fn sort_for_shedding(edit perches: [Perch]) {
  middle = bearing(perches)
  home = (perches.min_by(it => (it.rib.order() - middle).abs()) else panic("it has some")).rib.tower
  lean = perches.sum(perch => (Int(perch.rib.tower) - Int(home)).sign())
  perches.sort_by(perch => {
    if perch.rib.tower == home { return (1, perch.at.y) }
    (0, if lean > 0 { -perch.rib.order() } else { perch.rib.order() })
  })
}

// Puts the perches in an order where runs of the given sizes are compact patches, by halving again
// and again.
fn deal(sizes: [Size], edit perches: [Perch], edit rng: Rng) {
  if sizes.size < 2 { return }
  patch = Bounds(perches)
  if patch.spans_towers() or patch.spans_door() or patch.height() < 1.15 * patch.width() {
    perches.sort_by(perch => perch.rib.order())
  } else {
    direction = if rng.chance(0.5) { 1.0 } else { -1.0 }
    perches.sort_by(perch => perch.at.y * direction + perch.at.x * 0.3)
  }

  half = sizes.size / 2
  middle = sizes[..half].sum()
  deal(sizes[..half], edit perches[..middle], edit rng)
  deal(sizes[half..], edit perches[middle..], edit rng)
}

// Runs of the given sizes, one after another.
fn spans_of(sizes: [Size]) -> List<Span> {
  var end = 0
  sizes.map(size => {
    end += size
    Span { first: end - size, end }
  })
}

// How far to the right a patch is, on the whole.
fn bearing(patch: [Perch]) -> F64 { patch.sum(perch => perch.rib.order()) / F64(patch.size) }

pub data Bounds { low: Point, high: Point, left: Rib, right: Rib }

fn Bounds.new(perches: [Perch]) -> Bounds {
  first = perches[0]
  var bounds = Bounds { low: first.at, high: first.at, left: first.rib, right: first.rib }
  for perch in perches {
    bounds.low = bounds.low.min(perch.at)
    bounds.high = bounds.high.max(perch.at)
    if perch.rib.order() < bounds.left.order() { bounds.left = perch.rib }
    if perch.rib.order() > bounds.right.order() { bounds.right = perch.rib }
  }

  bounds
}

pub fn Bounds.width(self) -> F64 { @high.x - @low.x }
fn Bounds.height(self) -> F64 { @high.y - @low.y }
fn Bounds.spans_towers(self) -> Bool { @left.tower != @right.tower }
pub fn Bounds.is_on(self, tower: Tower) -> Bool { @left.tower == tower and @right.tower == tower }
pub fn Bounds.spans_middle(self) -> Bool { @left.across < 0 and @right.across > 0 }

pub fn Bounds.spans_door(self) -> Bool {
  (@spans_middle() or @right.order() - @left.order() > 4) and @low.y < 620
}
