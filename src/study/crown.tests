import random
import ../banquet { Order }
import ../getaway { Load }
import ../grammar
import ../helpers { check_edge_to_edge, points_along }
import ../notation
import ../samples { any_fruit, banquet_of }

// Rules that strain a layout, each for a fig of 500 mouthfuls.
const hard_rules: List<Text> = [
  "fig -> split 2*fig",
  "fig -> split fig:1000 pip\npip -> eat",
  "fig -> fan pip fig:200 pip\npip -> eat",
  "fig -> fan 500*fig",
  "fig over 2 -> spray 250*fig\nfig -> fan 2*fig",
  "fig over 400 -> split 30*fig fig:270\nfig -> spray fig:9 fig",
  "fig -> fan lump:4 100*pip\nlump -> eat\npip -> eat",
  "fig -> zigzag 2 split 2*fig",
  "fig -> zigzag 1 fan fig:1000 pip\npip -> zigzag 3 eat",
  "fig -> spray 500*pip\npip -> zigzag 20 eat",
  "fig -> zigzag 300 fan 3*pip\npip -> zigzag 300 eat",
  "fig -> zigzag 1 split bite=3 fig\nbite -> eat",
]

fn fig_crown(mouthfuls: Int, rules: Str, seed: Int = 1) -> Crown {
  plan(banquet_of("fig", seed, "fruit fig {mouthfuls} blue round\n{rules}"), 0)
}

fn any_crown(seed: Int, has_fixed: Bool = false) -> Crown {
  var rng = random.new(seed)
  var fruit = any_fruit("fig", [12, 100, 500][rng.below(3)], edit rng)
  if has_fixed { samples.fix_some_shares(edit fruit, edit rng) }
  plan(banquet.lay([Order { fruit, platters: 1 }], seed), 0)
}

data Stroke { from: Point, to: Point }

fn Stroke.parts(self, other: Stroke) -> Bool {
  way = @to - @from
  way.cross(other.from - @from) * way.cross(other.to - @from) < 0
}

fn Crown.crossings(self, fineness: Int) -> Int {
  var strokes = List<Stroke>(), crossings = 0
  for limb in @limbs {
    marks = points_along(limb, per_curve: fineness, per_line: 1)
    for at in 1..marks.size { strokes.push(Stroke { from: marks[at - 1], to: marks[at] }) }
  }

  strokes.sort_by(stroke => min(stroke.from.y, stroke.to.y))
  for at, stroke in strokes {
    for other in strokes[at + 1..] {
      if min(other.from.y, other.to.y) > max(stroke.from.y, stroke.to.y) { break }
      boxes_meet = min(other.from.x, other.to.x) <= max(stroke.from.x, stroke.to.x)
        and min(stroke.from.x, stroke.to.x) <= max(other.from.x, other.to.x)
      if boxes_meet and stroke.parts(other) and other.parts(stroke) { crossings += 1 }
    }
  }

  crossings
}

fn Crown.check(self) {
  // The chords of hundreds of nested curves can cross where the curves don't, so look more closely.
  if @crossings(12) > 0 { expect @crossings(400) == 0 }
  for limb in @limbs {
    marks = points_along(limb, per_curve: 12, per_line: 1)
    expect marks.all(mark => mark.x.abs() < 1420 and place.at.y <= mark.y < 1750)
  }

  // Every tip has a monkey, whose box is in the frame and clear of the others.
  expect @seats.map(seat => @limbs[seat.tip]) == @limbs.filter(limb => limb.is_tip())
  boxes = @seats.map(seat => {
    at = @limbs[seat.tip].end()
    (at - point(0.62, 0.45) * seat.height, at + point(0.62, 0.99) * seat.height)
  })

  for at, (low, high) in boxes {
    expect low.x > -1460 and high.x < 1460 and high.y < 1810
    expect not boxes[..at].any(
      it => low.x < it.1.x and it.0.x < high.x and low.y < it.1.y and it.0.y < high.y
    )
  }

  // Nor is it a speck.
  expect seats.least_height(@seats) * F64(@seats.size).sqrt() > 50

  // A fork goes from left to right as written. It may be turned round only if one of its own shares
  // keeps three quarters of its food.
  for at, limb in @limbs {
    lineup = @lineup(at)
    firsts = lineup.map(share => share.first)
    may_turn = lineup.any(share => F64(share.mouthfuls) >= 0.75 * F64(limb.load.mouthfuls))
    expect firsts.is_sorted() or (may_turn and firsts.reversed().is_sorted())
  }

  // It all grows from one trunk.
  expect @limbs[1..].all(limb => limb.parent is not none)
  check_edge_to_edge(@limbs, @mouthful_width)
}

test "made-up rules give a tree that joins up, and never crosses itself" (seed: Int) {
  any_crown(seed).check()
}

test "made-up fixed shares give a tree that joins up, and never crosses itself" (seed: Int) {
  any_crown(seed, has_fixed: true).check()
}

test "the deepest, widest and most lopsided trees join up, and never cross themselves" {
  set_time_limit(120s)
  fig_crown(500, hard_rules[each(0..hard_rules.size)]).check()
}

test "a trunk that's nibbled away is stout, and has twigs on both sides" {
  crown = fig_crown(300, "fig -> split fig:1000 pip\npip -> eat")
  expect crown.limbs[0].width > 100
  expect 100 < crown.seats.count(seat => crown.limbs[seat.tip].end().x < 0) < 200
}

// The shares of the limb at this position, from left to right for someone who's climbing it.
fn Crown.lineup(self, at: Size) -> List<Load> {
  left = curves.final_heading(@limbs[at].knots).perpendicular()
  @limbs.filter(limb => limb.parent == at).sorted_by(it => -it.start().dot(left)).map(it => it.load)
}

test "a fan beside a stone goes from left to right" {
  rules = """
    fig -> split stone={each(70, 4)} flesh
    stone -> eat
    flesh -> fan skin=10 10*slice
    skin -> eat
    slice -> eat
    """
  crown = fig_crown(100, rules)
  fan = crown.limbs.find_where(limb => limb.load.piece == "flesh") else panic("there's flesh")
  expect crown.lineup(fan)[0].piece == "skin"
}

test "a cob sheds its bites on both sides" {
  crown = fig_crown(each(40, 100), "fig over 4 -> zigzag 1 split bite=3 fig\nbite -> eat")
  forks = List.filled_by(crown.limbs.size, at => crown.lineup(at)).filter(it => not it.is_empty())
  expect forks.size / 3 < forks.count(shares => shares[0].piece == "bite") <= forks.size * 2 / 3
}

test "a house fruit spreads over the slate" (seed: u8) {
  crown = plan(
    banquet_of(each("watermelon", "banana", "longan", "mango", "rambutan", "mangosteen"), seed),
    0,
  )
  crown.check()
  marks = crown.limbs.flat_map(limb => points_along(limb, per_curve: 12, per_line: 1))
  expect marks.any(it => it.x < -1100)
    and marks.any(it => it.x > 1100)
    and marks.any(it => it.y > 1450)
}

// How far a share swerves from the straight line between its ends, toward the way that its fork
// faces, as a fraction of that line's length. It's none for a share that goes nearly straight on.
fn Crown.swerve(self, share: Limb) -> F64? {
  chord = share.end() - share.start()
  slant = angle(heading(chord), curves.final_heading(@limbs[try share.parent].knots))
  if slant.abs() < 0.3 { return none }
  middle = curves.along(share.knots[1], share.knots[2], 0.5) - share.knots[1].at
  chord.cross(middle) / chord.dot(chord) * if slant > 0 { 1.0 } else { -1.0 }
}

test "a split bends away, a fan goes out and then up, and a spray is straight, to the twigs" {
  gesture = each(grammar.Gesture.all)
  (ways, mouthfuls) = each((2, 64), (3, 81), (5, 125), (13, 169), (40, 40))
  crown = fig_crown(mouthfuls, "fig -> {gesture.name} {ways}*fig")
  twigs = crown.limbs.filter(limb => limb.is_tip()).filter_map(it => crown.swerve(it))
  expect twigs.size > mouthfuls / 4
  match gesture {
    :split => { expect twigs.all(it => it > 0.04) }
    :fan => { expect twigs.all(it => it < -0.04) }
    :spray => { expect twigs.all(it => it.abs() < 0.01) }
  }

  lower = crown.limbs.filter(limb => not limb.is_tip()).filter_map(it => crown.swerve(it))
  if ways > 5 { return }
  usual = lower.sum() / F64(lower.size)
  match gesture {
    :split => { expect usual > 0.04 }
    :fan => { expect usual < -0.04 }
    :spray => { expect usual.abs() < 0.01 }
  }
}

// In the house feast, a durian's monkey is up to 37 tall, and the others are up to 22.5.
test "a house fruit's monkeys are twice as tall as in the feast" {
  for fruit in ["watermelon", "banana", "mango", "rambutan", "durian"] {
    expect seats.least_height(plan(banquet_of(fruit), 0).seats)
      > if fruit == "durian" { 74.0 } else { 45.0 }
  }

  for seed in 0..100 {
    meal = banquet_of("longan mangosteen", seed)
    expect [0, 1].all(at => seats.least_height(plan(meal, at).seats) > 45)
  }
}

// Each leg goes back the other way, and there's more bare slate than chalk between every other
// corner.
fn Crown.check_zigzags(self) {
  for limb in @limbs {
    expect limb.knots.size == limb.load.handoffs + 3
    (stops, width) = (limb.knots[1..].map(knot => knot.at), limb.width)
    way = heading(limb.end() - stops[0])
    asides = stops.map(at => way.cross(at - stops[0]))
    for at in 1..=limb.load.handoffs {
      expect asides[at] * asides[at + 1] < 1e-6
      if at < limb.load.handoffs {
        expect (asides[at] - asides[at + 1]).abs() > width
      } else {
        // The last leg only returns to the middle, so see how far its corner stands out.
        chord = heading(stops[at + 1] - stops[at - 1])
        expect chord.cross(stops[at] - stops[at - 1]).abs() >= 2 * width
      }

      expect (stops[at + 1] - stops[at - 1]).length() > 3 * width
    }
  }
}

// Even the last leg, which only returns to the middle, moves sideways by the branch's full width.
// Made-up rules can miss this with a corner that's still easy to count.
fn Crown.check_last_legs(self) {
  for limb in @limbs.filter(limb => limb.load.handoffs > 0) {
    way = heading(limb.end() - limb.knots[1].at)
    last_leg = limb.end() - limb.knots[limb.knots.size - 2].at
    expect way.cross(last_leg).abs() > limb.width
  }
}

test "the house's zigzags are open enough to count" {
  crown = plan(banquet_of(notation.house_fruits()[each(0..notation.house_fruits().size)].name), 0)
  crown.check_zigzags()
  crown.check_last_legs()
}

test "up to 20 handoffs on a route are open enough to count" {
  rules = each(
    "fig -> zigzag 6 eat",
    "fig -> zigzag 20 eat",
    "fig -> zigzag 6 split 4*hand\nhand -> fan 5*pip\npip -> eat",
    "fig -> zigzag 20 spray 9*pip\npip -> eat",
    "fig over 50 -> zigzag 6 split 2*fig",
    "fig -> zigzag 2 split 2*fig",
    "fig -> fan 40*pip\npip -> zigzag 20 eat",
    "fig over 380 -> zigzag 1 split fig:1000 pip\npip -> eat",
    "fig -> zigzag 1 split bite=20 fig\nbite -> eat",
  )
  crown = fig_crown(400, rules)
  crown.check_zigzags()
  crown.check_last_legs()

  // That isn't done by thinning the tree to a hair.
  expect crown.limbs[0].width > 12
}

test "made-up rules' zigzags are open enough to count, with up to 20 handoffs" (seed: Int) {
  crown = any_crown(seed, has_fixed: each(false, true))
  var on_route = List<Int>()
  for limb in crown.limbs {
    on_route.push(limb.load.handoffs + (limb.parent.map(at => on_route[at]) else 0))
  }

  if on_route.all(handoffs => handoffs <= 20) { crown.check_zigzags() }
}

test "a last corner that's close to the middle of its zigzag is open enough to count" {
  (seed, has_fixed) = each((44, true), (590, true), (1605, false), (2318, false))
  any_crown(seed, has_fixed).check_zigzags()
}

test "a lone durian swings across the slate" {
  marks = points_along(plan(banquet_of("durian"), 0).limbs[0], per_curve: 12, per_line: 1)
  expect marks.any(it => it.x < -800)
    and marks.any(it => it.x > 800)
    and marks.any(it => it.y > 1400)
}

test "paw prints are large enough to see, on a trunk or on a crowd of twigs" {
  (rules, least) = each(
    ("fig over 50 -> zigzag 6 split 2*fig", 1.0),
    ("fig -> fan 40*pip\npip -> zigzag 6 eat", 0.5),
  )
  zigzags = fig_crown(400, rules).limbs.filter(limb => limb.load.handoffs > 0)
  expect zigzags.all(limb => boughs.paw_size(boughs.corners(limb.knots)) > least)
}
